import ./looks { Gaze }
import ./protocol { max_trial_ms }
import ./samples { Press, Tick, events, events_within, gaze_by_ms }

// Tallies `trials` trials, which the two observers each coded in the same way every time.
fn tally_of(duration_ms: Ms, first: [(Ms, Gaze)], second: [(Ms, Gaze)], trials: Int = 1) -> Tally {
  (a, b) = (Timeline(events(first), duration_ms, 0), Timeline(events(second), duration_ms, 0))
  var tally = Tally()
  for _ in 0..trials { tally.add(a.times(), b.times(), overlap_of(a, b)) }
  tally
}

fn score(duration_ms: Ms, first: [(Ms, Gaze)], second: [(Ms, Gaze)]) -> Score {
  tally_of(duration_ms, first, second).score()
}

// They agree on 20 + 15 of 50, where chance would give 25.
test "percent and kappa match a worked example" {
  expect score(50, [(0, :left), (25, :away)], [(0, :left), (20, :away), (25, :left), (35, :away)])
    == Score { compared_ms: 50, agreed_ms: 35, percent: 70.0, look_percent: 57.14, kappa: 0.4 }
}

// They agree on 300 + 0 + 50 of 450, where chance would give 150 + 50 + 50.
test "several pairs' percent and kappa match a worked example" {
  halves: List<(Ms, Gaze)> = [(0, :left), (50, :right)]
  alike = tally_of(100, halves, halves, trials: 3)
  opposite = tally_of(100, halves, [(0, :right), (50, :left)])
  one_gaze = tally_of(50, [(0, :away)], [(0, :away)])
  expect overall_score([alike, opposite, one_gaze])
    == Score { compared_ms: 450, agreed_ms: 350, percent: 77.77, look_percent: 75.0, kappa: 0.5 }
  expect overall_score([one_gaze, tally_of(50, [(0, :left)], [(0, :left)])]).kappa is none
}

test "time that only one observer found uncodable still counts for kappa" {
  // The last 50 ms are cut. Of the rest they agree on 50, where chance would give 25.
  expect score(
    150,
    [(0, :left), (50, :uncodable)],
    [(0, :left), (50, :right), (100, :uncodable)],
  ).kappa == 1.0 / 3.0
  expect score(100, [(0, :uncodable)], [(0, :uncodable)]).kappa is none
  expect score(100, [(50, :left)], [(50, :left)]).kappa is none
}

test "time that nobody could see changes no kappa, and no pair's weight" (
  codings: [(List<Press>, List<Press>); 2],
  unseen_ms: Tick,
) {
  pairs = codings.map(((first, second)) => {
    tally_of(
      24,
      first.map(press => (Ms(press.at_ms), press.gaze)),
      second.map(press => (Ms(press.at_ms), press.gaze)),
    )
  })

  var padded = pairs[0]
  unseen = Timeline([], unseen_ms, 0)
  padded.add(unseen.times(), unseen.times(), overlap_of(unseen, unseen))
  expect padded.score().kappa == pairs[0].score().kappa
  expect overall_score([padded, pairs[1]]).kappa == overall_score(pairs).kappa
}

test "equal totals aren't agreement" {
  expect score(100, [(0, :left), (50, :right)], [(0, :right), (50, :left)])
    == Score { compared_ms: 100, agreed_ms: 0, percent: 0.0, look_percent: 0.0, kappa: -1.0 }
}

test "a score that's undefined is left empty" {
  expect score(100, [(0, :left)], [(0, :left)])
    == Score { compared_ms: 100, agreed_ms: 100, percent: 100.0, look_percent: 100.0, kappa: none }
  expect Tally().score()
    == Score { compared_ms: 0, agreed_ms: 0, percent: none, look_percent: none, kappa: none }
}

test "a percent is never rounded up" {
  nearly = score(100_000, [(0, :left)], [(0, :left), (89_999, :away)])
  expect nearly.percent == 89.99 and nearly.look_percent == 89.99
}

test "look agreement counts only the time in which either saw a look" {
  opposite = score(100, [(0, :left), (10, :away)], [(0, :right), (10, :away)])
  expect opposite.percent == 90.0 and opposite.look_percent == 0.0
  expect score(100, [(0, :left), (40, :away)], [(0, :left), (10, :uncodable)]).look_percent == 25.0
  expect score(100, [(0, :away)], [(50, :away)]).look_percent is none
}

test "the longest trials of the largest study can be pooled" {
  halves: List<(Ms, Gaze)> = [(0, :left), (max_trial_ms / 2, :right)]
  pooled = tally_of(max_trial_ms, halves, halves, trials: 200_000).score()
  expect pooled.percent == 100.0 and pooled.look_percent == 100.0 and pooled.kappa == 1.0
}

test "an overlap matches a count of the milliseconds" (
  first: List<Press>,
  second: List<Press>,
  duration_ms: Tick,
  max_glance_ms: Tick,
) {
  (a, b) = (events_within(first, duration_ms), events_within(second, duration_ms))
  a_gazes = gaze_by_ms(a, duration_ms, max_glance_ms)
  b_gazes = gaze_by_ms(b, duration_ms, max_glance_ms)

  both = List.filled_by(duration_ms, now => (a_gazes[now], b_gazes[now]))
  expected = Overlap {
    agreed_ms: both.count(two => two.0 == two.1),
    same_side_ms: both.count(two => two is (:left, :left) | (:right, :right)),
    either_side_ms: both.count(two => two is not (:away | :uncodable, :away | :uncodable)),
    both_uncodable_ms: both.count(two => two is (:uncodable, :uncodable)),
  }

  expect overlap_of(
    Timeline(a, duration_ms, max_glance_ms),
    Timeline(b, duration_ms, max_glance_ms),
  ) == expected
}
