// Measures how well two codings of a trial agree, millisecond by millisecond.
import json { Json }
import ./looks { Gaze, Timeline, Times, by_ms, length }
import ./protocol { Ms }

// How many of the first `count` milliseconds have the same gaze in both.
pub spec fn ms_alike(first: [Gaze], second: [Gaze], count: Int) -> Int {
  range_list(0, count).count(now => first.get(now) == second.get(now))
}

proof fn stretch_alike(first: [Gaze], second: [Gaze], start: Int, end: Int, is_alike: Bool) {
  require 0 <= start <= end
  require every now in start..end { (first.get(now) == second.get(now)) == is_alike }
  claim ms_alike(first, second, end)
    == ms_alike(first, second, start) + if is_alike { end - start } else { 0 }
}

// The milliseconds to which both timelines give the same gaze.
pub fn agreed_ms(first: Timeline, second: Timeline) -> Ms {
  require first.duration_ms == second.duration_ms
  claim result == ms_alike(by_ms(first.spans), by_ms(second.spans), first.duration_ms)

  // Each timeline has a current span, which began at that timeline's `start`.
  var agreed = 0, i = 0, j = 0, first_start = 0, second_start = 0
  while i < first.spans.size and j < second.spans.size {
    invariant 0 <= i <= first.spans.size and first_start == length(first.spans[..i])
    invariant 0 <= j <= second.spans.size and second_start == length(second.spans[..j])
    invariant max(first_start, second_start) <= first.duration_ms

    // All that comes before the later of the two starts has been compared.
    invariant agreed
      == ms_alike(by_ms(first.spans), by_ms(second.spans), max(first_start, second_start))

    (first_end, second_end) = (first_start + first.spans[i].ms, second_start + second.spans[j].ms)
    proof looks.span_covers(first.spans, i)
    proof looks.span_covers(second.spans, j)
    proof stretch_alike(
      by_ms(first.spans),
      by_ms(second.spans),
      max(first_start, second_start),
      min(first_end, second_end),
      first.spans[i].gaze == second.spans[j].gaze,
    )
    if first.spans[i].gaze == second.spans[j].gaze {
      agreed += min(first_end, second_end) - max(first_start, second_start)
    }

    if first_end <= second_end {
      first_start = first_end
      i += 1
    } else {
      second_start = second_end
      j += 1
    }
  }

  agreed
}

// `percent` is rounded down, so one that fell short of a study's minimum never appears to meet it.
// `kappa` is Cohen's, and is none if both observers used one and the same gaze throughout.
pub data Score { compared_ms: Int, agreed_ms: Int, percent: F64?, kappa: F64? }
pub Score is Json { writes_null = true }

// Pools one pair of observers' comparisons, over any number of trials.
pub type Tally {
  agreed_ms: Int = 0,
  first_ms: [Int; 4] = [0; 4],  // Each observer's time on each gaze.
  second_ms: [Int; 4] = [0; 4],
}

pub fn Tally.new() -> Tally { Tally {} }

pub fn Tally.add(edit self, first: Times, second: Times, agreed: Ms) {
  @agreed_ms += agreed
  for gaze, ms in by_gaze(first) { @first_ms[gaze] += ms }
  for gaze, ms in by_gaze(second) { @second_ms[gaze] += ms }
}

fn by_gaze(times: Times) -> [Int; 4] {
  [times.left_ms, times.right_ms, times.away_ms, times.uncodable_ms]
}

fn Tally.compared_ms(self) -> Int { @first_ms.sum() }

pub fn Tally.score(self) -> Score {
  claim result.compared_ms == @compared_ms() and result.agreed_ms == @agreed_ms

  overall_score([self])
}

// Chance is worked out within each pair, from those two observers' own times. Pooling the times of
// several pairs would make kappa depend on which of each was called the first.
pub fn overall_score(pairs: [Tally]) -> Score {
  compared_ms = pairs.sum(pair => pair.compared_ms())
  agreed_ms = pairs.sum(pair => pair.agreed_ms)
  if compared_ms == 0 {
    return Score { compared_ms, agreed_ms, percent: none, kappa: none }
  }

  // The agreement that there was beyond chance, and the most that there could have been.
  var achieved = 0.0, possible = 0.0
  for pair in pairs {
    // These three shares are scaled by the square of the pair's time, which can overflow an Int.
    whole = i128(pair.compared_ms()) * i128(pair.compared_ms())
    observed = i128(pair.agreed_ms) * i128(pair.compared_ms())
    var by_chance = i128(0)
    for gaze, ms in pair.first_ms { by_chance += i128(ms) * i128(pair.second_ms[gaze]) }
    if by_chance == whole { continue }

    // This makes each pair count in proportion to its time, and not to the square.
    weight = F64(compared_ms) / F64(pair.compared_ms())
    achieved += weight * F64(observed - by_chance)
    possible += weight * F64(whole - by_chance)
  }

  Score {
    compared_ms,
    agreed_ms,
    percent: F64(agreed_ms * 10_000 / compared_ms) / 100.0,
    kappa: if possible > 0.0 { some(achieved / possible) } else { none },
  }
}
