import ./protocol { Ms, Percent }
import ./samples { disputed, excluded, included }

const halved = HabituationRule { baseline_trials: 2, window_trials: 2, share_percent: 50 }

fn repeats(looking: [Ms]) -> List<JudgedTrial> { looking.map(ms => included(:repeated, ms)) }

test "an infant habituates at the end of the first low window" {
  expect find(halved, repeats([9000, 7000, 6000, 4000, 3000, 1000]))
    == :habituated(Drop { trial: 5, baseline_ms: 16_000, window_ms: 7000 })
}

test "looking has to fall below the share, and not just to it" {
  expect find(halved, repeats([8000, 8000, 4000, 4000])) == :not_habituated
  expect find(halved, repeats([8000, 8000, 4000, 3999])) is :habituated(_)
}

test "the window never overlaps the baseline" {
  expect find(halved, repeats([9000, 0, 0])) == :not_habituated
  expect find(halved, []) == :not_habituated
}

test "a window and a baseline of different sizes are compared by their means" {
  rule = HabituationRule { ..halved, baseline_trials: 3, window_trials: 1 }
  expect find(rule, repeats([6000, 6000, 6000, 3000, 2999]))
    == :habituated(Drop { trial: 5, baseline_ms: 18_000, window_ms: 2999 })
}

test "excluded trials and test trials are skipped" {
  trials = repeats([8000, 8000, 1000]) + [excluded(:repeated)]
  expect find(halved, trials + [included(:new_left, 0), disputed(:new_left)]) == :not_habituated
  expect find(halved, trials + repeats([2000]))
    == :habituated(Drop { trial: 5, baseline_ms: 16_000, window_ms: 3000 })
}

test "an unsettled trial holds up the answer, unless it comes after the drop" {
  expect find(halved, repeats([8000, 8000]) + [disputed(:repeated)] + repeats([0, 0]))
    == :waiting_for_coding(Unsettled { trial: 3 })
  expect find(halved, repeats([8000, 8000, 0, 0]) + [disputed(:repeated)]) is :habituated(_)
}

type Looking = Int where 0 <= it <= 10_000
type Few = Int where 1 <= it <= 4

test "an infant whose looking never falls is never called habituated" (
  looking: List<Looking>,
  baseline_trials: Few,
  window_trials: Few,
  share_percent: Percent,
) {
  rule = HabituationRule { baseline_trials, window_trials, share_percent }
  expect find(rule, looking.sorted().map(ms => included(:repeated, ms))) == :not_habituated
}
