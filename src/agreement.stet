// Measures how well two codings of a trial agree, millisecond by millisecond.
import json { Json }
import ./looks { Gaze, Timeline, Times, by_ms, length }
import ./protocol { Ms }

// How many of the first `count` milliseconds have the same gaze in both.
pub spec fn ms_alike(first: [Gaze], second: [Gaze], count: Int) -> Int {
  range_list(0, count).count(now => first.get(now) == second.get(now))
}

proof fn stretch_alike(first: [Gaze], second: [Gaze], start: Int, end: Int, is_alike: Bool) {
  require 0 <= start <= end
  require every now in start..end { (first.get(now) == second.get(now)) == is_alike }
  claim ms_alike(first, second, end)
    == ms_alike(first, second, start) + if is_alike { end - start } else { 0 }
}

// The milliseconds to which both timelines give the same gaze.
pub fn agreed_ms(first: Timeline, second: Timeline) -> Ms {
  require first.duration_ms == second.duration_ms
  claim result == ms_alike(by_ms(first.spans), by_ms(second.spans), first.duration_ms)

  // Each timeline has a current span, which began at that timeline's `start`.
  var agreed = 0, i = 0, j = 0, first_start = 0, second_start = 0
  while i < first.spans.size and j < second.spans.size {
    invariant 0 <= i <= first.spans.size and first_start == length(first.spans[..i])
    invariant 0 <= j <= second.spans.size and second_start == length(second.spans[..j])
    invariant max(first_start, second_start) <= first.duration_ms

    // All that comes before the later of the two starts has been compared.
    invariant agreed
      == ms_alike(by_ms(first.spans), by_ms(second.spans), max(first_start, second_start))

    (first_end, second_end) = (first_start + first.spans[i].ms, second_start + second.spans[j].ms)
    proof looks.span_covers(first.spans, i)
    proof looks.span_covers(second.spans, j)
    proof stretch_alike(
      by_ms(first.spans),
      by_ms(second.spans),
      max(first_start, second_start),
      min(first_end, second_end),
      first.spans[i].gaze == second.spans[j].gaze,
    )
    if first.spans[i].gaze == second.spans[j].gaze {
      agreed += min(first_end, second_end) - max(first_start, second_start)
    }

    if first_end <= second_end {
      first_start = first_end
      i += 1
    } else {
      second_start = second_end
      j += 1
    }
  }

  agreed
}

// `percent` is rounded down, so one that fell short of a study's minimum never appears to meet it.
// `kappa` is Cohen's, and is none if both observers used one and the same gaze throughout.
pub data Score { compared_ms: Int, agreed_ms: Int, percent: F64?, kappa: F64? }
pub Score is Json { writes_null = true }

// Pools the comparisons of any number of trials.
pub type Tally {
  agreed_ms: Int = 0,
  first_ms: [Int; 4] = [0; 4],  // Each observer's time on each gaze.
  second_ms: [Int; 4] = [0; 4],
}

pub fn Tally.new() -> Tally { Tally {} }

pub fn Tally.add(edit self, first: Times, second: Times, agreed: Ms) {
  @agreed_ms += agreed
  for gaze, ms in by_gaze(first) { @first_ms[gaze] += ms }
  for gaze, ms in by_gaze(second) { @second_ms[gaze] += ms }
}

fn by_gaze(times: Times) -> [Int; 4] {
  [times.left_ms, times.right_ms, times.away_ms, times.uncodable_ms]
}

pub fn Tally.score(self) -> Score {
  compared_ms = @first_ms.sum()
  percent = if compared_ms > 0 {
    some(F64(@agreed_ms * 10_000 / compared_ms) / 100.0)
  } else {
    none
  }

  // These three shares are scaled by the square of the time, which a large study takes past an Int.
  whole = i128(compared_ms) * i128(compared_ms)
  observed = i128(@agreed_ms) * i128(compared_ms)
  var by_chance = i128(0)
  for gaze, ms in @first_ms { by_chance += i128(ms) * i128(@second_ms[gaze]) }

  kappa = if by_chance < whole {
    some(F64(observed - by_chance) / F64(whole - by_chance))
  } else {
    none
  }

  Score { compared_ms, agreed_ms: @agreed_ms, percent, kappa }
}
