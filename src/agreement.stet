// Measures how well two codings of a trial agree, millisecond by millisecond.
import json { Json }
import ./looks { Gaze, Timeline, Times, by_ms, length }
import ./protocol { Ms }

// How two codings of a trial line up.
pub data Overlap {
  agreed_ms: Ms,       // Both give the same gaze.
  same_side_ms: Ms,    // Both give left, or both give right.
  either_side_ms: Ms,  // At least one gives left or right.
  both_uncodable_ms: Ms,
}

type Measure = agreed | same_side | either_side | both_uncodable

// Whether a millisecond with these two gazes counts for the measure.
spec fn counts(measure: Measure, first: Gaze?, second: Gaze?) -> Bool {
  match measure {
    :agreed => first == second
    :same_side => (first, second) is (some(:left), some(:left)) | (some(:right), some(:right))
    :either_side => first is some(:left | :right) or second is some(:left | :right)
    :both_uncodable => first is some(:uncodable) and second is some(:uncodable)
  }
}

// How many of the milliseconds before `end` count for the measure.
spec fn measured(measure: Measure, first: [Gaze], second: [Gaze], end: Int) -> Int {
  range_list(0, end).count(now => counts(measure, first.get(now), second.get(now)))
}

// Whether this is the overlap of the milliseconds before `end`.
pub spec fn is_overlap_of(overlap: Overlap, first: [Gaze], second: [Gaze], end: Int) -> Bool {
  overlap.agreed_ms == measured(:agreed, first, second, end)
    and overlap.same_side_ms == measured(:same_side, first, second, end)
    and overlap.either_side_ms == measured(:either_side, first, second, end)
    and overlap.both_uncodable_ms == measured(:both_uncodable, first, second, end)
}

// While neither gaze changes, every millisecond counts for the same measures.
proof fn steady_stretch(first: [Gaze], second: [Gaze], start: Int, end: Int, gazes: (Gaze, Gaze)) {
  require 0 <= start <= end
  require every now in start..end {
    first.get(now) == some(gazes.0) and second.get(now) == some(gazes.1)
  }

  claim every measure: Measure {
    measured(measure, first, second, end)
      == measured(measure, first, second, start)
        + if counts(measure, gazes.0, gazes.1) { end - start } else { 0 }
  }
}

pub fn Overlap.new() -> Overlap {
  Overlap { agreed_ms: 0, same_side_ms: 0, either_side_ms: 0, both_uncodable_ms: 0 }
}

fn Overlap.add(edit self, first: Gaze, second: Gaze, ms: Int) {
  if first is :left | :right or second is :left | :right { @either_side_ms += ms }
  if first != second { return }

  @agreed_ms += ms
  match first {
    :left | :right => @same_side_ms += ms
    :uncodable => @both_uncodable_ms += ms
    :away => {}
  }
}

pub fn overlap_of(first: Timeline, second: Timeline) -> Overlap {
  require first.duration_ms == second.duration_ms
  claim is_overlap_of(result, by_ms(first.spans), by_ms(second.spans), first.duration_ms)

  // Each timeline has a current span, which began at that timeline's `start`.
  var overlap = Overlap(), i = 0, j = 0, first_start = 0, second_start = 0
  while i < first.spans.size and j < second.spans.size {
    invariant 0 <= i <= first.spans.size and first_start == length(first.spans[..i])
    invariant 0 <= j <= second.spans.size and second_start == length(second.spans[..j])
    invariant max(first_start, second_start) <= first.duration_ms

    // All that comes before the later of the two starts has been compared.
    invariant is_overlap_of(
      overlap,
      by_ms(first.spans),
      by_ms(second.spans),
      max(first_start, second_start),
    )

    (first_end, second_end) = (first_start + first.spans[i].ms, second_start + second.spans[j].ms)
    proof looks.span_covers(first.spans, i)
    proof looks.span_covers(second.spans, j)
    proof steady_stretch(
      by_ms(first.spans),
      by_ms(second.spans),
      max(first_start, second_start),
      min(first_end, second_end),
      (first.spans[i].gaze, second.spans[j].gaze),
    )
    shared_ms = min(first_end, second_end) - max(first_start, second_start)
    overlap.add(first.spans[i].gaze, second.spans[j].gaze, shared_ms)

    if first_end <= second_end {
      first_start = first_end
      i += 1
    } else {
      second_start = second_end
      j += 1
    }
  }

  overlap
}

// `look_percent` is the share of either one's looking that both gave to the same side.
// `kappa` is Cohen's, without the time that both found uncodable. It's none if that leaves nothing,
// or if both observers used one and the same gaze in all that it leaves.
pub data Score { compared_ms: Int, agreed_ms: Int, percent: F64?, look_percent: F64?, kappa: F64? }
pub Score is Json { writes_null = true }

// Two observers' names, and how well they agree.
pub data PairScore { first: Text, second: Text, score: Score }

// Pools one pair of observers' comparisons, over any number of trials.
pub type Tally {
  agreed_ms: Int = 0,
  same_side_ms: Int = 0,
  either_side_ms: Int = 0,
  both_uncodable_ms: Int = 0,
  first_ms: [Int; 4] = [0; 4],  // Each observer's time on each gaze.
  second_ms: [Int; 4] = [0; 4],
}

pub fn Tally.new() -> Tally { Tally {} }

pub fn Tally.add(edit self, first: Times, second: Times, overlap: Overlap) {
  @agreed_ms += overlap.agreed_ms
  @same_side_ms += overlap.same_side_ms
  @either_side_ms += overlap.either_side_ms
  @both_uncodable_ms += overlap.both_uncodable_ms
  for gaze, ms in by_gaze(first) { @first_ms[gaze] += ms }
  for gaze, ms in by_gaze(second) { @second_ms[gaze] += ms }
}

// These are in the order of `Gaze`.
fn by_gaze(times: Times) -> [Int; 4] {
  [times.left_ms, times.right_ms, times.away_ms, times.uncodable_ms]
}

fn Tally.compared_ms(self) -> Int { @first_ms.sum() }

// What the tally would be if the milliseconds that both found uncodable weren't there.
fn Tally.without_unseen(self) -> Tally {
  var seen = Tally { ..self, agreed_ms: @agreed_ms - @both_uncodable_ms, both_uncodable_ms: 0 }
  seen.first_ms[Int(Gaze.uncodable)] -= @both_uncodable_ms
  seen.second_ms[Int(Gaze.uncodable)] -= @both_uncodable_ms
  seen
}

pub fn Tally.score(self) -> Score {
  claim result.compared_ms == @compared_ms() and result.agreed_ms == @agreed_ms

  overall_score([self])
}

pub fn overall_score(pairs: [Tally]) -> Score {
  compared_ms = pairs.sum(pair => pair.compared_ms())
  agreed_ms = pairs.sum(pair => pair.agreed_ms)
  Score {
    compared_ms,
    agreed_ms,
    percent: percent_of(agreed_ms, compared_ms),
    look_percent: percent_of(
      pairs.sum(pair => pair.same_side_ms),
      pairs.sum(pair => pair.either_side_ms),
    ),
    kappa: kappa_of(pairs.map(pair => pair.without_unseen())),
  }
}

// This rounds down, so a share that fell short of a study's minimum never appears to meet it.
fn percent_of(part_ms: Int, whole_ms: Int) -> F64? {
  if whole_ms == 0 { return none }
  F64(part_ms * 10_000 / whole_ms) / 100.0
}

// Chance is worked out within each pair, from those two observers' own times. Pooling the times of
// several pairs would make kappa depend on which of each was called the first.
fn kappa_of(pairs: [Tally]) -> F64? {
  compared_ms = pairs.sum(pair => pair.compared_ms())

  // The agreement that there was beyond chance, and the most that there could have been.
  var achieved = 0.0, possible = 0.0
  for pair in pairs {
    // These three shares are scaled by the square of the pair's time, which can overflow an Int.
    whole = i128(pair.compared_ms()) * i128(pair.compared_ms())
    observed = i128(pair.agreed_ms) * i128(pair.compared_ms())
    var by_chance = i128(0)
    for gaze, ms in pair.first_ms { by_chance += i128(ms) * i128(pair.second_ms[gaze]) }
    if by_chance == whole { continue }

    // This makes each pair count in proportion to its time, and not to the square.
    weight = F64(compared_ms) / F64(pair.compared_ms())
    achieved += weight * F64(observed - by_chance)
    possible += weight * F64(whole - by_chance)
  }

  if possible > 0.0 { some(achieved / possible) } else { none }
}
