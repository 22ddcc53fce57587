// Lemmas that tie spans to the milliseconds that they stand for.
part of looks

spec fn last_press(events: [Event]) -> Event {
  events.last() else Event { at_ms: 0, gaze: :uncodable }
}

// The last of the first `count` presses gives the gaze until `end`, if no other comes before that.
proof fn gaze_lasts(events: [Event], count: Int, end: Int) {
  require events.sorted((a, b) => a.at_ms < b.at_ms), 0 <= count <= events.size
  require count == events.size or end <= events[count].at_ms
  claim {
    last = last_press(events[..count])
    if last.at_ms <= end {
      as_pressed(events, end) == as_pressed(events, last.at_ms) + held(last.gaze, end - last.at_ms)
    }
  }

  // No press comes before `end`, so the last one's gaze holds until then.
  last = last_press(events[..count])
  prove every now in last.at_ms..end { pressed_at(events, now) == last.gaze }
}

// A span's milliseconds come right after those of the spans before it.
pub proof fn span_covers(spans: [Span], at: Int) {
  require 0 <= at < spans.size
  claim length(spans[..at + 1]) == length(spans[..at]) + spans[at].ms
  claim 0 <= length(spans[..at]) and length(spans[..at + 1]) <= length(spans)
  claim every now in length(spans[..at])..length(spans[..at + 1]) {
    by_ms(spans)[now] == spans[at].gaze
  }

  if at < spans.size - 1 { span_covers(spans[..spans.size - 1], at) }
}

// Among merged spans, the milliseconds on either side of one belong to its neighbors.
proof fn span_is_whole(spans: [Span], at: Int) {
  require is_merged(spans), 0 <= at < spans.size
  claim length(spans[..at + 1]) == length(spans[..at]) + spans[at].ms
  claim 0 <= length(spans[..at]) and length(spans[..at + 1]) <= length(spans)
  claim every now in length(spans[..at])..length(spans[..at + 1]) {
    by_ms(spans)[now] == spans[at].gaze
  }

  claim by_ms(spans).get(length(spans[..at]) - 1) == spans.get(at - 1)?.gaze
  claim by_ms(spans).get(length(spans[..at + 1])) == spans.get(at + 1)?.gaze
}

proof fn times_are_counts(spans: [Span]) {
  claim every gaze: Gaze { time_on(spans, gaze) == ms_on(by_ms(spans), gaze) }
}

proof fn glance_ends(gazes: [Gaze], start: Int, end: Int, now: Int) {
  require 0 <= start <= now < end <= gazes.size
  require every each in start..end { gazes[each] == :away }
  require gazes.get(start - 1) != some(Gaze.away) and gazes.get(end) != some(Gaze.away)
  claim before_glance(gazes, now) == start - 1 and after_glance(gazes, now) == end
}

spec fn bridged_gaze(spans: [Span], at: Int, max_glance_ms: Int) -> Gaze {
  span = spans.get(at) else return :uncodable
  if span.gaze == :away
      and span.ms <= max_glance_ms
      and spans.get(at - 1) is some(before)
      and spans.get(at + 1) is some(after)
      and before.gaze is :left | :right
      and before.gaze == after.gaze {
    before.gaze
  } else {
    span.gaze
  }
}

// Among merged spans, one that's away is a whole glance, so it's bridged or left as one.
proof fn span_is_bridged(spans: [Span], at: Int, max_glance_ms: Int) {
  require is_merged(spans), 0 <= at < spans.size
  claim 0 <= length(spans[..at]) <= length(spans[..at + 1]) <= length(spans)
  claim {
    gazes = as_bridged(by_ms(spans), max_glance_ms)
    gazes[..length(spans[..at + 1])]
      == gazes[..length(spans[..at])] + held(bridged_gaze(spans, at, max_glance_ms), spans[at].ms)
  }

  (gazes, start, end) = (by_ms(spans), length(spans[..at]), length(spans[..at + 1]))
  span_is_whole(spans, at)
  prove every now in start..end {
    bridged_at(gazes, max_glance_ms, now) == bridged_gaze(spans, at, max_glance_ms)
  } by {
    if spans[at].gaze == :away { glance_ends(gazes, start, end, now) }
  }
}
