// A slow model of what a study reports, written from README.md and NOTES.md. It borrows the
// replies' types, and none of the server's code. scenes/generated.tests compares the two.
import json { Json }
import ./agreement { Score }
import ./habituation { Drop, Habituation, Unsettled }
import ./looks { Event, Gaze, Look }
import ./outcomes { Sides, TestTrials }
import ./preference { Preference }
import ./protocol { Protocol, Shows }
import ./samples { gaze_by_ms }
import ./totals { Totals }
import ./verdicts { Disagreement, Looking, Reason, Uncodable }

pub data Times is Json {
  duration_ms: Int,
  left_ms: Int,
  right_ms: Int,
  away_ms: Int,
  uncodable_ms: Int,
}

pub data Coding { observer: Text, events: List<Event>, gazes: List<Gaze> }
pub data Trial { infant: Text, number: Int, shows: Shows, codings: List<Coding> }

pub fn coding(protocol: Protocol, duration_ms: Int, observer: Str, events: [Event]) -> Coding {
  Coding { observer, events, gazes: gaze_by_ms(events, duration_ms, protocol.max_glance_ms) }
}

fn time_on(gazes: [Gaze], gaze: Gaze) -> Int { gazes.count(each => each == gaze) }

pub fn Coding.times(self) -> Times {
  Times {
    duration_ms: @gazes.size,
    left_ms: time_on(@gazes, :left),
    right_ms: time_on(@gazes, :right),
    away_ms: time_on(@gazes, :away),
    uncodable_ms: time_on(@gazes, :uncodable),
  }
}

pub fn Coding.looks(self) -> List<Look> {
  var looks = List<Look>()
  for now, side in @gazes {
    if side is :away | :uncodable { continue }
    if @gazes.get(now - 1) != side { looks.push(Look { side, start_ms: now, end_ms: now }) }
    looks[looks.size - 1].end_ms += 1
  }

  looks
}

// The milliseconds that both give to the same side, and those that either gives to a side.
fn look_ms(first: [Gaze], second: [Gaze]) -> (Int, Int) {
  seen = List
    .filled_by(first.size, now => [first[now], second[now]])
    .filter(two => two.has(:left) or two.has(:right))
  (seen.count(two => two[0] == two[1]), seen.size)
}

pub fn score(first: [Gaze], second: [Gaze]) -> Score {
  size = first.size
  agreed_ms = alike_ms(first, second)
  var score = Score { compared_ms: size, agreed_ms, percent: none, look_percent: none, kappa: none }
  if size > 0 { score.percent = F64(agreed_ms * 10_000 / size) / 100.0 }
  (same_ms, either_ms) = look_ms(first, second)
  if either_ms > 0 {
    score.look_percent = F64(same_ms * 10_000 / either_ms) / 100.0
  }

  score.kappa = kappa(seen_by_either(first, second))
  score
}

fn alike_ms(first: [Gaze], second: [Gaze]) -> Int {
  List.filled_by(first.size, now => Int(first[now] == second[now])).sum()
}

// Cuts out the milliseconds that both found uncodable.
fn seen_by_either(first: [Gaze], second: [Gaze]) -> (List<Gaze>, List<Gaze>) {
  kept = List
    .filled_by(first.size, now => now)
    .filter(now => first[now] != :uncodable or second[now] != :uncodable)
  (kept.map(now => first[now]), kept.map(now => second[now]))
}

fn kappa(pair: (List<Gaze>, List<Gaze>)) -> F64? {
  (first, second) = pair
  size = first.size
  by_chance = Gaze.all.sum(gaze => time_on(first, gaze) * time_on(second, gaze))
  if by_chance == size * size { return none }
  F64(alike_ms(first, second) * size - by_chance) / F64(size * size - by_chance)
}

pub data Pair is Json { first: Text, second: Text, score: Score }

pub fn Trial.pairs(self) -> List<Pair> {
  var pairs = List<Pair>()
  for turn, later in @codings {
    for earlier in @codings[..turn] {
      score_of_pair = score(earlier.gazes, later.gazes)
      pairs.push(Pair { first: earlier.observer, second: later.observer, score: score_of_pair })
    }
  }

  pairs
}

pub data Result {
  infant: Text,
  trial: Int,
  shows: Shows,
  status: Text,
  coded_by: List<Text>,
  agreement: Score?,
  accepted_observer: Text?,
  times: Times?,
  reasons: List<Reason>,
}

pub Result is Json { writes_null = true }

pub fn Result.needs_coding(self) -> Bool { @status == "too_few_codings" or @status == "disputed" }

fn Trial.accepted(self, protocol: Protocol) -> Coding? {
  for turn, later in @codings.first_items(protocol.exclusion.max_codings) {
    var closest: Coding? = none, most_ms = -1
    for earlier in @codings[..turn] {
      agreed_ms = score(earlier.gazes, later.gazes).agreed_ms
      (same_ms, either_ms) = look_ms(earlier.gazes, later.gazes)
      if agreed_ms > most_ms
          and (either_ms == 0 or same_ms * 100 / either_ms >= protocol.min_look_agreement_percent)
          and agreed_ms * 100 >= protocol.min_agreement_percent * later.gazes.size {
        closest = earlier
        most_ms = agreed_ms
      }
    }

    if closest is not none { return closest }
  }

  none
}

pub fn Trial.result(self, protocol: Protocol) -> Result {
  (accepted, criteria) = (@accepted(protocol), protocol.exclusion)
  var reasons = List<Reason>()
  if accepted is some(chosen) {
    Times { duration_ms, left_ms, right_ms, uncodable_ms, .. } = chosen.times()
    limit = criteria.max_uncodable_percent
    if uncodable_ms * 100 > limit * duration_ms {
      reasons.push(:max_uncodable_percent(Uncodable { uncodable_ms, duration_ms, limit }))
    }

    looking = Looking { looking_ms: left_ms + right_ms, limit: criteria.min_test_looking_ms }
    if @shows != :repeated and looking.looking_ms < looking.limit {
      reasons.push(:min_test_looking_ms(looking))
    }
  } else if @codings.size >= criteria.max_codings {
    reasons.push(:max_codings(Disagreement {
      min_agreement_percent: protocol.min_agreement_percent,
      min_look_agreement_percent: protocol.min_look_agreement_percent,
      limit: criteria.max_codings,
    }))
  }

  status = if not reasons.is_empty() {
    "excluded"
  } else if accepted is not none {
    "included"
  } else if @codings.size < 2 {
    "too_few_codings"
  } else {
    "disputed"
  }

  Result {
    infant: @infant,
    trial: @number,
    shows: @shows,
    status,
    coded_by: @codings.map(each => each.observer),
    agreement: @pairs().first()?.score,
    accepted_observer: accepted?.observer,
    times: accepted.map(chosen => chosen.times()),
    reasons,
  }
}

// `results` are one infant's.
pub fn habituation_of(protocol: Protocol, results: [Result]) -> Habituation {
  rule = protocol.habituation
  var looking = List<Int>()
  for trial_result in results.filter(each => each.shows == :repeated) {
    if trial_result.needs_coding() {
      return :waiting_for_coding(Unsettled { trial: trial_result.trial })
    }

    if trial_result.status == "included" and trial_result.times is some(times) {
      looking.push(times.left_ms + times.right_ms)
    }

    baseline_ms = looking.first_items(rule.baseline_trials).sum()
    window_ms = looking.last_items(rule.window_trials).sum()
    if looking.size >= rule.baseline_trials + rule.window_trials
        and 100 * window_ms * rule.baseline_trials
          < rule.share_percent * baseline_ms * rule.window_trials {
      return :habituated(Drop { trial: trial_result.trial, baseline_ms, window_ms })
    }
  }

  :not_habituated
}

pub fn totals_of(results: [Result]) -> Totals {
  tests = results.filter(each => each.shows != :repeated)
  var totals = Totals {
    included_trials: tests.count(each => each.status == "included"),
    excluded_trials: tests.count(each => each.status == "excluded"),
    unsettled_trials: tests.count(each => each.needs_coding()),
  }

  for trial_result in tests.filter(each => each.status == "included") {
    times = trial_result.times else panic("an included trial has times")
    new_ms = Int(trial_result.shows is :new_left | :new_both) * times.left_ms
      + Int(trial_result.shows is :new_right | :new_both) * times.right_ms
    totals.new_ms += new_ms
    totals.familiar_ms += times.left_ms + times.right_ms - new_ms
  }

  totals
}

// How many included test trials show a new picture, and how many the familiar one.
fn divisors(results: [Result]) -> (Int, Int) {
  tests = results.filter(each => each.shows != :repeated and each.status == "included")
  (tests.count(each => each.shows != :familiar_both), tests.count(each => each.shows != :new_both))
}

// In hundredths of a percent. It counts up until the next would be more than N's share.
fn novelty_of(results: [Result]) -> Int? {
  ((new_trials, familiar_trials), totals) = (divisors(results), totals_of(results))
  if new_trials == 0 or familiar_trials == 0 or totals.new_ms + totals.familiar_ms == 0 {
    return none
  }

  // N and F are whole numbers of these parts of a millisecond.
  parts = new_trials * familiar_trials
  (n, f) = (totals.new_ms * parts / new_trials, totals.familiar_ms * parts / familiar_trials)
  var hundredths = 0
  while (hundredths + 1) * (n + f) <= 10_000 * n { hundredths += 1 }
  hundredths
}

pub data Infant { status: Text, reasons: List<outcomes.Reason>, novelty: Int? }

pub fn Infant.novelty_percent(self) -> F64? { @novelty.map(hundredths => F64(hundredths) / 100.0) }

// `results` are one infant's.
pub fn infant_of(protocol: Protocol, results: [Result]) -> Infant {
  if results.any(each => each.needs_coding()) {
    return Infant { status: "unsettled", reasons: [], novelty: none }
  }

  criteria = protocol.infant_exclusion
  var reasons = List<outcomes.Reason>()
  if criteria.must_habituate and habituation_of(protocol, results) == :not_habituated {
    reasons.push(:must_habituate)
  }

  included_trials = totals_of(results).included_trials
  if included_trials < criteria.min_test_trials {
    reasons.push(:min_test_trials(TestTrials { included_trials, limit: criteria.min_test_trials }))
  }

  times = results.filter(each => each.status == "included").filter_map(each => each.times)
  (left_ms, right_ms) = (times.sum(each => each.left_ms), times.sum(each => each.right_ms))
  limit = criteria.max_side_percent
  if [left_ms, right_ms].any(ms => ms > 0 and (100 * ms).ceil_div(left_ms + right_ms) > limit) {
    reasons.push(:max_side_percent(Sides { left_ms, right_ms, limit }))
  }

  Infant {
    status: if reasons.is_empty() { "included" } else { "excluded" },
    reasons,
    novelty: novelty_of(results),
  }
}

// The variance is half the mean of the squared differences between two different infants.
fn preference_of(infants: [Infant]) -> Preference {
  counted = infants.filter(each => each.status == "included").filter_map(each => each.novelty)
  n = counted.size
  squares = counted.sum(one => counted.sum(other => (one - other) * (one - other)))
  Preference {
    included_infants: infants.count(each => each.status == "included"),
    excluded_infants: infants.count(each => each.status == "excluded"),
    unsettled_infants: infants.count(each => each.status == "unsettled"),
    n,
    mean: if n >= 1 { some(F64(counted.sum()) / F64(n * 100)) } else { none },
    sd: if n >= 2 {
      some((F64(squares) / F64(2 * n * (n - 1) * 100 * 100)).sqrt())
    } else {
      none
    },
  }
}

pub const export_header = "infant,group,status,reasons,habituation_trial,new_ms,new_trials,familiar_ms,familiar_trials,novelty_percent\r\n"

// `results` are the infant's. Their group mustn't need quotes.
pub fn export_row(protocol: Protocol, code: Str, group: Str, results: [Result]) -> Text {
  (infant, totals) = (infant_of(protocol, results), totals_of(results))
  (new_trials, familiar_trials) = divisors(results)
  criteria = infant.reasons.map(reason => json.parse(json.encode(reason)).at("criterion").text())
  var row = "{code},{group},{infant.status},{criteria.join(";")},"
  if habituation_of(protocol, results) is :habituated(drop) { row.add_int(drop.trial) }
  row.add(",{totals.new_ms},{new_trials},{totals.familiar_ms},{familiar_trials},")
  if infant.novelty_percent() is some(percent) { row.add(percent.to_fixed(2)) }
  row + "\r\n"
}

pub data Cohort is Json {
  infants: Int,
  habituated_infants: Int,
  waiting_infants: Int,
  test_totals: Totals,
  preference: Preference,
}

// Each list has one infant's results.
pub fn cohort_of(protocol: Protocol, infants: [List<Result>]) -> Cohort {
  Cohort {
    infants: infants.size,
    habituated_infants: infants.count(each => habituation_of(protocol, each) is :habituated(_)),
    waiting_infants: infants.count(
      each => habituation_of(protocol, each) is :waiting_for_coding(_)
    ),
    test_totals: totals_of(infants.flat_map(each => each)),
    preference: preference_of(infants.map(each => infant_of(protocol, each))),
  }
}

pub data Agreement is Json { overall: Score, pairs: List<Pair> }

// Lays each pair's codings end to end. Only the first two of a trial count.
pub fn agreement_of(trials: [Trial]) -> Agreement {
  twos = trials
    .filter(trial => trial.codings.size >= 2)
    .map(trial => trial.codings[..2].sorted_by(each => each.observer[..]))
  names = Set.of(twos.map(two => (two[0].observer, two[1].observer))).keys()
  by_pair = names.map(((first, second)) => {
    end_to_end(twos.filter(two => two[0].observer == first and two[1].observer == second))
  })

  pairs = List.filled_by(names.size, at => Pair {
    first: names[at].0,
    second: names[at].1,
    score: score(by_pair[at].0, by_pair[at].1),
  })

  seen = by_pair.map(pair => seen_by_either(pair.0, pair.1)).filter(pair => pair.0.size > 0)
  (firsts, seconds) = end_to_end(twos)
  Agreement {
    overall: Score { ..score(firsts, seconds), kappa: overall_kappa(seen) },
    pairs: pairs.sorted_by(pair => (pair.first[..], pair.second[..])),
  }
}

fn end_to_end(twos: [List<Coding>]) -> (List<Gaze>, List<Gaze>) {
  (twos.flat_map(two => two[0].gazes), twos.flat_map(two => two[1].gazes))
}

// For chance, this matches each millisecond of one observer with each of their partner's.
fn overall_kappa(by_pair: [(List<Gaze>, List<Gaze>)]) -> F64? {
  total_ms = by_pair.sum(pair => pair.0.size)
  var beyond_chance = 0.0, missed_by_chance = 0.0
  for (first, second) in by_pair {
    missed_ms = first.size - alike_ms(first, second)
    mismatches = first.sum(gaze => second.count(other => other != gaze))
    scale = F64(total_ms) / F64(first.size)
    beyond_chance += scale * F64(mismatches - missed_ms * first.size)
    missed_by_chance += scale * F64(mismatches)
  }

  if missed_by_chance == 0.0 { none } else { beyond_chance / missed_by_chance }
}
