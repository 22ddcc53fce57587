import ./samples { Press, Tick, events, events_within, gaze_by_ms }

// A trial of 5 seconds, in which glances of up to 200 ms are bridged.
fn timeline(presses: [(Ms, Gaze)]) -> Timeline { Timeline(events(presses), 5000, 200) }

// Left, right, away and uncodable.
fn split(presses: [(Ms, Gaze)]) -> (Int, Int, Int, Int) {
  times = timeline(presses).times()
  (times.left_ms, times.right_ms, times.away_ms, times.uncodable_ms)
}

test "a gaze lasts until the next press, and the time before the first is uncodable" {
  expect split([(100, :left), (1100, :away), (3000, :right)]) == (1000, 2000, 1900, 100)
  expect split([]) == (0, 0, 0, 5000)
  expect split([(0, :left), (5000, :right)]) == (5000, 0, 0, 0)
}

test "presses may come in any order, and the later of two at one time wins" {
  expect split([(3000, :right), (0, :away), (0, :left)]) == (3000, 2000, 0, 0)
}

test "a glance is bridged up to the limit, and no further" {
  expect timeline([(0, :left), (1000, :away), (1200, :left)]).looks()
    == [Look { side: :left, start_ms: 0, end_ms: 5000 }]
  expect timeline([(0, :left), (1000, :away), (1201, :left)]).looks() == [
    Look { side: :left, start_ms: 0, end_ms: 1000 },
    Look { side: :left, start_ms: 1201, end_ms: 5000 },
  ]
}

test "pressing away twice doesn't make one long glance into two brief ones" {
  expect split([(0, :left), (1000, :away), (1150, :away), (1300, :left)]) == (4700, 0, 300, 0)
}

test "a glance is bridged only between two looks at the same side" {
  expect split([(0, :left), (1000, :away), (1100, :right)]) == (1000, 3900, 100, 0)
  expect split([(0, :away), (100, :left), (4900, :away)]) == (4800, 0, 200, 0)
  expect split([(0, :uncodable), (1000, :away), (1100, :uncodable)]) == (0, 0, 100, 4900)
  expect split([(0, :left), (1000, :uncodable), (1100, :left)]) == (4900, 0, 0, 100)
}

test "a timeline matches the model at every millisecond" (
  presses: List<Press>,
  duration_ms: Tick,
  max_glance_ms: Tick,
) {
  pressed = events_within(presses, duration_ms)
  built = Timeline(pressed, duration_ms, max_glance_ms)
  expected = gaze_by_ms(pressed, duration_ms, max_glance_ms)
  expect built.spans.flat_map(span => List.filled(span.ms, span.gaze)) == expected
  expect built.looks().sum(look => look.end_ms - look.start_ms)
    == expected.count(gaze => gaze is :left | :right)
}
