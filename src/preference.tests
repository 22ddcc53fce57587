import ./outcomes { Novelty, Status }
import ./samples { usual }

fn infant(status: Status, novelty: Novelty?) -> Outcome {
  Outcome { ..outcomes.assess(usual, []), status, novelty }
}

test "only included infants who have a preference are in the mean and the spread" {
  counted = [infant(:included, 40.0), infant(:included, 50.0), infant(:included, 60.0)]
  others = [infant(:included, none), infant(:excluded, 100.0), infant(:unsettled, none)]
  expect preference_of(others[..] + counted) == Preference {
    included_infants: 4,
    excluded_infants: 1,
    unsettled_infants: 1,
    n: 3,
    mean: 50.0,
    sd: 10.0,
  }
}

test "a full study of equal preferences has that mean, and no spread" (percent: Novelty) {
  one = infant(:included, percent)
  found = preference_of(List.filled(2000, one))
  expect found.mean == one.novelty_percent() and found.sd == 0.0
}
