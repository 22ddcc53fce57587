// Sums up a group's novelty preference, in which every infant has the same weight.
import json { Json }
import ./outcomes { Outcome }

// `n`, `mean` and `sd` are of the included infants who have a novelty preference.
pub data Preference {
  included_infants: Int,
  excluded_infants: Int,
  unsettled_infants: Int,
  n: Int,
  mean: F64?,
  sd: F64?,
}

pub Preference is Json { writes_null = true }

spec fn is_counted(infant: Outcome) -> Bool {
  infant.status is :included and infant.novelty is not none
}

pub fn preference_of(infants: [Outcome]) -> Preference {
  claim result.included_infants + result.excluded_infants + result.unsettled_infants == infants.size
  claim result.included_infants == infants.count(infant => infant.status is :included)
  claim result.excluded_infants == infants.count(infant => infant.status is :excluded)
  claim result.n == infants.count(infant => is_counted(infant))
  claim (result.mean is none) == (result.n == 0) and (result.sd is none) == (result.n < 2)

  sample = sample_of(infants)
  Preference {
    included_infants: infants.count(infant => infant.status == :included),
    excluded_infants: infants.count(infant => infant.status == :excluded),
    unsettled_infants: infants.count(infant => infant.status == :unsettled),
    n: sample.n,
    mean: sample.mean(),
    sd: sample.sd(),
  }
}

// The sums are in hundredths of a percent. Being exact, they don't depend on the infants' order,
// and equal preferences have no spread at all.
data Sample { n: Int = 0, sum: Int = 0, sum_of_squares: Int = 0 }

// What an infant should add to the sum.
spec fn hundredths_of(infant: Outcome) -> Int {
  if is_counted(infant) and infant.novelty is some(percent) { percent.units } else { 0 }
}

fn sample_of(infants: [Outcome]) -> Sample {
  claim result.n == infants.count(infant => is_counted(infant))
  claim result.sum == infants.sum(infant => hundredths_of(infant))
  claim result.sum_of_squares
    == infants.sum(infant => hundredths_of(infant) * hundredths_of(infant))

  // However long an infant looked, they add no more than 100 percent.
  claim 0 <= result.sum <= 10_000 * result.n

  var sample = Sample {}
  for infant in infants {
    if infant.status == :included and infant.novelty is some(percent) {
      sample.n += 1
      sample.sum += percent.units
      sample.sum_of_squares += percent.units * percent.units
    }
  }

  sample
}

fn Sample.mean(self) -> F64? {
  if @n == 0 { return none }
  F64(@sum) / F64(100 * @n)
}

fn Sample.sd(self) -> F64? {
  if @n < 2 { return none }
  variance = F64(@n * @sum_of_squares - @sum * @sum) / F64(10_000 * @n * (@n - 1))
  variance.sqrt()
}
