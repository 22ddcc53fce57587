// Turns one observer's key presses into looks and looking times.
import json { Json }
import server/store
import ./protocol { Ms }

pub type Gaze = left | right | away | uncodable

// A key press. Its gaze lasts until the next press, or the end of the trial.
pub data Event { at_ms: Ms, gaze: Gaze }
pub Event is Json

// A stretch of time with one gaze.
pub data Span { gaze: Gaze, ms: Ms }

pub spec fn length(spans: [Span]) -> Int { spans.sum(span => span.ms) }

pub spec fn time_on(spans: [Span], gaze: Gaze) -> Int {
  spans.sum(span => if span.gaze == gaze { span.ms } else { 0 })
}

// Where the infant looked, from the start of a trial to its end.
pub type Timeline { pub readonly duration_ms: Ms, pub readonly spans: List<Span> }
  claim length(@spans) == @duration_ms

// Events may come in any order. Of two at the same millisecond, the later in the list wins.
pub fn Timeline.new(events: [Event], duration_ms: Ms, max_glance_ms: Ms) -> Timeline {
  require events.all(event => event.at_ms <= duration_ms)
  claim result.duration_ms == duration_ms

  pressed = merged(between_presses(events.sorted_by(event => event.at_ms), duration_ms))
  Timeline { duration_ms, spans: merged(bridged(pressed, max_glance_ms)) }
}

// Nobody has said where the infant was looking before the first press, so that's uncodable.
fn between_presses(events: [Event], duration_ms: Ms) -> List<Span> {
  claim length(result) == duration_ms

  var spans = List<Span>(), last = Event { at_ms: 0, gaze: :uncodable }
  for event in events {
    invariant length(spans) == last.at_ms

    spans.push(Span { gaze: last.gaze, ms: event.at_ms - last.at_ms })
    last = event
  }

  spans.push(Span { gaze: last.gaze, ms: duration_ms - last.at_ms })
  spans
}

// Drops the empty spans, and joins neighbors that have the same gaze.
fn merged(spans: [Span]) -> List<Span> {
  claim length(result) == length(spans)

  var joined = List<Span>()
  for span in spans {
    if span.ms == 0 { continue }
    if joined.last()?.gaze == span.gaze {
      joined[joined.size - 1].ms += span.ms
    } else {
      joined.push(span)
    }
  }

  joined
}

// Counts each brief glance away as part of the look that it interrupts.
fn bridged(spans: [Span], max_glance_ms: Ms) -> List<Span> {
  claim length(result) == length(spans)

  // Bridging never hides uncodable time, and never takes time from a look.
  claim time_on(result, :uncodable) == time_on(spans, :uncodable)
  claim time_on(result, :left) >= time_on(spans, :left)
  claim time_on(result, :right) >= time_on(spans, :right)

  var out = List<Span>()
  for at, span in spans {
    is_brief_glance = span.gaze == :away and span.ms <= max_glance_ms
    side = if is_brief_glance { side_around(spans, at) } else { none }
    out.push(Span { gaze: side else span.gaze, ms: span.ms })
  }

  out
}

// The side that the infant looked at both just before and just after this span, if there's one.
fn side_around(spans: [Span], at: Size) -> Gaze? {
  (before, after) = (try spans.get(at - 1), try spans.get(at + 1))
  if before.gaze is :left | :right and before.gaze == after.gaze { before.gaze } else { none }
}

pub data Look { side: Gaze, start_ms: Ms, end_ms: Ms }
pub Look is Json

pub fn Timeline.looks(self) -> List<Look> {
  var looks = List<Look>(), start_ms = 0
  for span in @spans {
    end_ms = start_ms + span.ms
    if span.gaze is :left | :right { looks.push(Look { side: span.gaze, start_ms, end_ms }) }
    start_ms = end_ms
  }

  looks
}

pub type Times {
  pub readonly duration_ms: Ms,
  pub readonly left_ms: Ms,
  pub readonly right_ms: Ms,
  pub readonly away_ms: Ms,
  pub readonly uncodable_ms: Ms,
}
  claim @left_ms + @right_ms + @away_ms + @uncodable_ms == @duration_ms

pub Times is Json, store.Row

pub fn Timeline.times(self) -> Times {
  claim result.duration_ms == @duration_ms
  claim result.left_ms == time_on(@spans, :left) and result.right_ms == time_on(@spans, :right)
  claim result.away_ms == time_on(@spans, :away)
  claim result.uncodable_ms == time_on(@spans, :uncodable)

  var left_ms = 0, right_ms = 0, away_ms = 0, uncodable_ms = 0
  for span in @spans {
    match span.gaze {
      :left => left_ms += span.ms
      :right => right_ms += span.ms
      :away => away_ms += span.ms
      :uncodable => uncodable_ms += span.ms
    }
  }

  Times { duration_ms: @duration_ms, left_ms, right_ms, away_ms, uncodable_ms }
}

pub fn Times.looking_ms(self) -> Ms {
  claim result == @duration_ms - @away_ms - @uncodable_ms

  @left_ms + @right_ms
}
