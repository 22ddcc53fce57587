import ./samples { overlap, times, usual }

const observers: List<Text> = ["ann", "bo", "cy", "di"]

// Each list has a coding's agreement with the earlier ones, in a trial of 10 seconds.
fn panel_of(agreements: [List<Ms>], coded: Times = times(5000)) -> Panel {
  var panel = Panel()
  for turn, agreed_ms in agreements {
    panel.add(Summary { observer: observers[turn], times: coded, overlaps: agreed_ms.map(overlap) })
  }

  panel
}

fn accepted_observer(agreements: [List<Ms>]) -> Text? {
  :included(coding) = judge(usual, :new_left, panel_of(agreements)) else return none
  coding.observer
}

fn reasons_for(shows: Shows, coded: Times) -> List<Reason> {
  :excluded(_, reasons) = judge(usual, shows, panel_of([[], [10_000]], coded)) else return []
  reasons
}

test "a trial needs two codings that agree as much as the study asks" {
  expect judge(usual, :new_left, panel_of([])) is :too_few_codings
  expect judge(usual, :new_left, panel_of([[]])) is :too_few_codings
  expect judge(usual, :new_left, panel_of([[], [8999]])) is :disputed
  expect accepted_observer([[], [9000]]) == "ann"
}

test "a third coding settles a dispute for the one that it's closer to, or the first in a tie" {
  expect accepted_observer([[], [8500], [9100, 9400]]) == "bo"
  expect accepted_observer([[], [8500], [9400, 9100]]) == "ann"
  expect accepted_observer([[], [8500], [9200, 9200]]) == "ann"
}

test "a trial is excluded when its codings run out with no two in agreement" {
  expect judge(usual, :repeated, panel_of([[], [8000], [8000, 8000]])) == :excluded(none, [
    :max_codings(Disagreement {
      min_agreement_percent: 90,
      min_look_agreement_percent: 0,
      limit: 3,
    }),
  ])
}

test "a trial that's exactly at a limit is kept" {
  expect reasons_for(:new_left, times(400, 600, uncodable_ms: 2500)).is_empty()
}

test "an exclusion lists each criterion that the trial failed" {
  expect reasons_for(:familiar_both, times(400, 599, uncodable_ms: 2501)) == [
    :max_uncodable_percent(Uncodable { uncodable_ms: 2501, duration_ms: 10_000, limit: 25 }),
    :min_test_looking_ms(Looking { looking_ms: 999, limit: 1000 }),
  ]
}

test "a habituation trial is kept however little the infant looked" {
  expect reasons_for(:repeated, times(0)).is_empty()
}

type Closeness = Int where 85 <= it <= 95

test "more codings never change a settled verdict" (percents: [[Closeness; 3]; 4]) {
  agreements = List.filled_by(4, turn => percents[turn][..turn].map(percent => Ms(percent * 100)))
  last = judge(usual, :new_left, panel_of(agreements))
  for count in 0..4 {
    verdict = judge(usual, :new_left, panel_of(agreements[..count]))
    expect verdict is :too_few_codings | :disputed or verdict == last
  }
}
