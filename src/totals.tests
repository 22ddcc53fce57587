import ./protocol { Shows }
import ./samples { disputed, excluded, included }

fn totals_of(trials: [JudgedTrial]) -> Totals {
  var totals = Totals {}
  totals.add(trials)
  totals
}

fn new_and_familiar(shows: Shows) -> (Int, Int) {
  totals = totals_of([included(shows, left_ms: 3000, right_ms: 500)])
  (totals.new_ms, totals.familiar_ms)
}

test "looking at a side counts for the picture that was there" {
  expect new_and_familiar(:new_left) == (3000, 500)
  expect new_and_familiar(:new_right) == (500, 3000)
  expect new_and_familiar(:new_both) == (3500, 0)
  expect new_and_familiar(:familiar_both) == (0, 3500)
}

test "habituation trials aren't counted at all" {
  expect totals_of([included(:repeated, 3000), excluded(:repeated), disputed(:repeated)])
    == Totals {}
}

test "excluded and unsettled test trials are counted, but their looking isn't" {
  trials = [
    included(:new_left, 10, 1),
    excluded(:new_left),
    disputed(:new_left),
    disputed(:new_both),
  ]
  expect totals_of(trials) == Totals {
    new_ms: 10,
    familiar_ms: 1,
    included_trials: 1,
    excluded_trials: 1,
    unsettled_trials: 2,
  }
}

test "pooling infants' totals gives the totals of all of their trials" {
  first = [included(:new_left, 10, 1), excluded(:new_left), disputed(:new_left)]
  second = [included(:new_right, 200, 3000), disputed(:new_both), disputed(:new_left)]
  expect pooled([totals_of(first), totals_of(second)]) == totals_of(first[..] + second)
  expect pooled([]) == Totals {}
}
