// Decides whether a trial is included, is excluded or needs another coding. A verdict is never
// stored. It follows from the protocol and the finished codings, so nobody can set one by hand.
import json { Json }
import server/store
import ./agreement { Overlap, Score, Tally }
import ./looks { Times }
import ./protocol { Criteria, Ms, Percent, Protocol, Shows }

// A finished coding, without its key presses. `overlaps` has an item for each earlier coding.
pub data Summary { observer: Text, times: Times, overlaps: List<Overlap> }

// A trial's finished codings, in the order that they were finished. A stale panel is one that an
// earlier build saved. upgrade.stet works it out again before any request is served.
pub type Panel { pub readonly codings: List<Summary> = [], pub readonly is_stale: Bool = false }
  claim every turn, coding in @codings { coding.overlaps.size == turn }

pub Panel is store.Row {
  version = 2

  // The figures that a PanelV1 lacks take the key presses, which are in another table.
  fn upgrade(take old: PanelV1) -> Panel {
    codings = old.codings.map(coding => Summary {
      observer: coding.observer,
      times: coding.times,
      overlaps: coding.agreed_ms.map(agreed_ms => Overlap { ..Overlap(), agreed_ms }),
    })

    Panel { codings }.as_stale()
  }
}

data SummaryV1 { observer: Text, times: Times, agreed_ms: List<Ms> }

type PanelV1 { codings: List<SummaryV1> = [] }
  claim every turn, coding in @codings { coding.agreed_ms.size == turn }

pub PanelV1 is store.Row

pub fn Panel.new() -> Panel { Panel {} }

pub fn Panel.as_stale(take self) -> Panel { Panel { codings: @codings, is_stale: true } }

pub fn Panel.add(edit self, take coding: Summary) {
  require coding.overlaps.size == @codings.size
  claim @codings == old @codings + [old coding] and @is_stale == old @is_stale

  @codings.push(coding)
}

pub fn Panel.observers(self) -> List<Text> { @codings.map(coding => coding.observer) }

// How well the codings at these two positions agree.
pub fn Panel.score(self, earlier: Size, later: Size) -> Score {
  require earlier < later < @codings.size
  claim result.agreed_ms == @codings[later].overlaps[earlier].agreed_ms
  claim result.compared_ms == @codings[earlier].times.duration_ms

  var tally = Tally()
  tally.add(@codings[earlier].times, @codings[later].times, @codings[later].overlaps[earlier])
  tally.score()
}

// Each reason is named for the criterion that the trial failed.
pub type Reason =
  | max_uncodable_percent(Uncodable)
  | min_test_looking_ms(Looking)
  | max_codings(Disagreement)

pub data Uncodable { uncodable_ms: Ms, duration_ms: Ms, limit: Percent }
pub data Looking { looking_ms: Ms, limit: Ms }

pub data Disagreement {
  min_agreement_percent: Percent,
  min_look_agreement_percent: Percent,
  limit: Int,
}

pub Reason is Json { tag = :member("criterion") }

// `accepted` is the coding whose times count for the trial. It's none if no two agreed.
pub type Verdict =
  | too_few_codings
  | disputed
  | included(accepted: Summary)
  | excluded(accepted: Summary?, reasons: List<Reason>)

// Whether two codings that overlap like this meet both of the study's minimums.
spec fn is_enough(protocol: Protocol, overlap: Overlap, duration_ms: Int) -> Bool {
  overlap.agreed_ms * 100 >= protocol.min_agreement_percent * duration_ms
    and (overlap.either_side_ms == 0
      or overlap.same_side_ms * 100 >= protocol.min_look_agreement_percent * overlap.either_side_ms)
}

// Whether these two codings agree, and came soon enough to count.
spec fn agree(protocol: Protocol, panel: Panel, earlier: Int, later: Int) -> Bool {
  0 <= earlier < later < protocol.exclusion.max_codings
    and panel.codings.get(later) is some(coding)
    and coding.overlaps.get(earlier) is some(overlap)
    and is_enough(protocol, overlap, coding.times.duration_ms)
}

spec fn has_agreement(protocol: Protocol, panel: Panel) -> Bool {
  any later in 0..panel.codings.size {
    any earlier in 0..later { agree(protocol, panel, earlier, later) }
  }
}

spec fn is_codable(criteria: Criteria, times: Times) -> Bool {
  times.uncodable_ms * 100 <= criteria.max_uncodable_percent * times.duration_ms
}

spec fn has_looked_enough(criteria: Criteria, shows: Shows, times: Times) -> Bool {
  shows == :repeated or times.left_ms + times.right_ms >= criteria.min_test_looking_ms
}

spec fn meets(criteria: Criteria, shows: Shows, times: Times) -> Bool {
  is_codable(criteria, times) and has_looked_enough(criteria, shows, times)
}

// Whether `later` is the first coding to agree with an earlier one, and `earlier` is the closest of
// those that it agrees with, or the first of those in a tie.
spec fn settles(protocol: Protocol, panel: Panel, earlier: Int, later: Int) -> Bool {
  agree(protocol, panel, earlier, later)
    and every sooner in 0..later {
      every other in 0..sooner { not agree(protocol, panel, other, sooner) }
    }
    and every other, overlap in panel.codings[later].overlaps {
      best_ms = panel.codings[later].overlaps[earlier].agreed_ms
      if agree(protocol, panel, other, later) {
        if other < earlier { overlap.agreed_ms < best_ms } else { overlap.agreed_ms <= best_ms }
      }
    }
}

spec fn is_backed(protocol: Protocol, panel: Panel, coding: Summary) -> Bool {
  any later in 0..panel.codings.size {
    any earlier in 0..later {
      settles(protocol, panel, earlier, later) and panel.codings[earlier] == coding
    }
  }
}

// Whether the trial did fail this criterion, and the reason quotes the right numbers.
spec fn is_true(reason: Reason, criteria: Criteria, shows: Shows, times: Times) -> Bool {
  match reason {
    :max_uncodable_percent(found) => found.limit == criteria.max_uncodable_percent
      and found.uncodable_ms == times.uncodable_ms
      and found.duration_ms == times.duration_ms
      and found.uncodable_ms * 100 > found.limit * found.duration_ms
    :min_test_looking_ms(found) => shows != :repeated
      and found.limit == criteria.min_test_looking_ms
      and found.looking_ms == times.left_ms + times.right_ms
      and found.looking_ms < found.limit
    :max_codings(_) => false
  }
}

// Whether there's one reason for each criterion that the trial failed.
spec fn gives_each_failure(
  reasons: [Reason],
  criteria: Criteria,
  shows: Shows,
  times: Times,
) -> Bool {
  reasons.count(reason => reason is :max_uncodable_percent(_))
      == Int(not is_codable(criteria, times))
    and reasons.count(reason => reason is :min_test_looking_ms(_))
      == Int(not has_looked_enough(criteria, shows, times))
}

pub fn judge(protocol: Protocol, shows: Shows, panel: Panel) -> Verdict {
  claim (result is :too_few_codings) == (panel.codings.size < 2)
  claim (result is :disputed)
    == (2 <= panel.codings.size < protocol.exclusion.max_codings
      and not has_agreement(protocol, panel))

  // A trial is included only on a coding that another agrees with, and that meets the criteria.
  claim if result is :included(coding) {
    is_backed(protocol, panel, coding) and meets(protocol.exclusion, shows, coding.times)
  }

  // If the study asks for any look agreement, codings that saw looks but never on the same side at
  // the same time can't get a trial included.
  claim if result is :included(_) and protocol.min_look_agreement_percent > 0 {
    any coding in panel.codings {
      any overlap in coding.overlaps { overlap.same_side_ms > 0 or overlap.either_side_ms == 0 }
    }
  }

  // It's excluded only if it fails one of them, and always with a reason that's true.
  claim if result is :excluded(accepted, reasons) {
    reasons.size > 0 and match accepted {
      some(coding) => is_backed(protocol, panel, coding)
        and not meets(protocol.exclusion, shows, coding.times)
        and every reason in reasons { is_true(reason, protocol.exclusion, shows, coding.times) }
        and gives_each_failure(reasons, protocol.exclusion, shows, coding.times)
      none => panel.codings.size >= protocol.exclusion.max_codings
        and not has_agreement(protocol, panel)
        and reasons is [:max_codings(found)]
        and found.limit == protocol.exclusion.max_codings
        and found.min_agreement_percent == protocol.min_agreement_percent
        and found.min_look_agreement_percent == protocol.min_look_agreement_percent
    }
  }

  // Losing interest in the repeated picture never gets a trial thrown out.
  claim if shows == :repeated and result is :excluded(some(coding), _) {
    coding.times.uncodable_ms > 0
  }

  if panel.codings.size < 2 { return :too_few_codings }
  if accepted_turn(protocol, panel) is some(turn) {
    coding = panel.codings[turn]
    reasons = failed_criteria(protocol.exclusion, shows, coding.times)
    return if reasons.is_empty() { :included(coding) } else { :excluded(coding, reasons) }
  }

  limit = protocol.exclusion.max_codings
  if panel.codings.size < limit { return :disputed }
  :excluded(none, [
    :max_codings(Disagreement {
      min_agreement_percent: protocol.min_agreement_percent,
      min_look_agreement_percent: protocol.min_look_agreement_percent,
      limit,
    }),
  ])
}

// The first coding to agree with an earlier one settles the trial, in favor of the closest of
// those that it agrees with. Codings after that change nothing.
fn accepted_turn(protocol: Protocol, panel: Panel) -> Size? {
  claim (result is not none) == has_agreement(protocol, panel)
  claim if result is some(turn) {
    any later in 0..panel.codings.size { settles(protocol, panel, turn, later) }
  }

  for coding in panel.codings.first_items(protocol.exclusion.max_codings) {
    if closest_agreeing(protocol, coding) is some(turn) { return turn }
  }

  none
}

// Whether `best` is the closest that agrees among the first `count`, or none if none of them does.
spec fn is_closest(protocol: Protocol, coding: Summary, count: Int, best: Size?) -> Bool {
  duration_ms = coding.times.duration_ms
  match best {
    some(turn) => turn < count
      and coding.overlaps.get(turn) is some(closest)
      and is_enough(protocol, closest, duration_ms)
      and every other, overlap in coding.overlaps {
        if other < count and is_enough(protocol, overlap, duration_ms) {
          if other < turn {
            overlap.agreed_ms < closest.agreed_ms
          } else {
            overlap.agreed_ms <= closest.agreed_ms
          }
        }
      }
    none => every other, overlap in coding.overlaps {
      other >= count or not is_enough(protocol, overlap, duration_ms)
    }
  }
}

fn closest_agreeing(protocol: Protocol, coding: Summary) -> Size? {
  claim is_closest(protocol, coding, coding.overlaps.size, result)

  var best: Size? = none
  for turn, overlap in coding.overlaps {
    if not meets_minimums(protocol, overlap, coding.times.duration_ms) { continue }
    if best is some(closest) and coding.overlaps[closest].agreed_ms >= overlap.agreed_ms {
      continue
    }

    best = turn
  }

  best
}

// If neither saw a look, the second test is 0 >= 0.
fn meets_minimums(protocol: Protocol, overlap: Overlap, duration_ms: Ms) -> Bool {
  overlap.agreed_ms * 100 >= protocol.min_agreement_percent * duration_ms
    and overlap.same_side_ms * 100 >= protocol.min_look_agreement_percent * overlap.either_side_ms
}

fn failed_criteria(criteria: Criteria, shows: Shows, times: Times) -> List<Reason> {
  var reasons = List<Reason>()
  Times { uncodable_ms, duration_ms, .. } = times
  if uncodable_ms * 100 > criteria.max_uncodable_percent * duration_ms {
    reasons.push(:max_uncodable_percent(Uncodable {
      uncodable_ms,
      duration_ms,
      limit: criteria.max_uncodable_percent,
    }))
  }

  looking_ms = times.looking_ms()
  if shows.is_test() and looking_ms < criteria.min_test_looking_ms {
    reasons.push(:min_test_looking_ms(Looking { looking_ms, limit: criteria.min_test_looking_ms }))
  }

  reasons
}

pub fn Verdict.needs_coding(self) -> Bool { self is :too_few_codings | :disputed }

pub fn Verdict.accepted(self) -> Summary? {
  match self {
    :included(coding) => coding
    :excluded(coding, _) => coding
    :too_few_codings | :disputed => none
  }
}

// A trial as the analyses see it.
pub data JudgedTrial { shows: Shows, verdict: Verdict }
