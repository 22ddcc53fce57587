// Turns one observer's key presses into looks and looking times.
part proofs/looks

import json { Json }
import server/store
import ./protocol { Ms }

pub type Gaze = left | right | away | uncodable

// A key press. Its gaze lasts until the next press, or the end of the trial.
pub data Event { at_ms: Ms, gaze: Gaze }
pub Event is Json

// A stretch of time with one gaze.
pub data Span { gaze: Gaze, ms: Ms }

pub spec fn length(spans: [Span]) -> Int { spans.sum(span => span.ms) }

pub spec fn time_on(spans: [Span], gaze: Gaze) -> Int {
  spans.sum(span => if span.gaze == gaze { span.ms } else { 0 })
}

// ## What key presses mean
// These define a coding one millisecond at a time, for the claims. The code works on spans instead.

// The gaze of the latest press up to `now`.
pub spec fn pressed_at(events: [Event], now: Int) -> Gaze {
  decreases now + 1

  if now < 0 { return :uncodable }
  press = events.last_where(event => event.at_ms == now) else return pressed_at(events, now - 1)
  press.gaze
}

pub spec fn as_pressed(events: [Event], duration_ms: Int) -> [Gaze] {
  range_list(0, duration_ms).map(now => pressed_at(events, now))
}

// The nearest millisecond, at or before `now`, that isn't away. It's -1 if there's none.
spec fn before_glance(gazes: [Gaze], now: Int) -> Int {
  decreases now + 1

  if 0 <= now < gazes.size and gazes[now] == :away { before_glance(gazes, now - 1) } else { now }
}

// The nearest one at or after `now`. It's the trial's end if there's none.
spec fn after_glance(gazes: [Gaze], now: Int) -> Int {
  decreases gazes.size - now

  if 0 <= now < gazes.size and gazes[now] == :away { after_glance(gazes, now + 1) } else { now }
}

// A millisecond away counts for a side if it's in a brief glance between two looks at that side.
spec fn bridged_at(gazes: [Gaze], max_glance_ms: Int, now: Int) -> Gaze {
  (before, after) = (before_glance(gazes, now), after_glance(gazes, now))
  if gazes.get(before) is some(side)
      and side is :left | :right
      and gazes.get(after) == some(side)
      and after - before - 1 <= max_glance_ms {
    side
  } else {
    gazes.get(now) else :uncodable
  }
}

pub spec fn as_bridged(gazes: [Gaze], max_glance_ms: Int) -> [Gaze] {
  range_list(0, gazes.size).map(now => bridged_at(gazes, max_glance_ms, now))
}

// The gaze at each millisecond of a trial.
pub spec fn as_coded(events: [Event], duration_ms: Int, max_glance_ms: Int) -> [Gaze] {
  as_bridged(as_pressed(events, duration_ms), max_glance_ms)
}

pub spec fn ms_on(gazes: [Gaze], gaze: Gaze) -> Int { gazes.count(each => each == gaze) }

spec fn held(gaze: Gaze, ms: Int) -> [Gaze] {
  decreases ms
  claim result.size == max(ms, 0) and every each in result { each == gaze }

  if ms <= 0 { [] } else { held(gaze, ms - 1) + [gaze] }
}

pub spec fn by_ms(spans: [Span]) -> [Gaze] {
  claim result.size == length(spans)

  last = spans.last() else return []
  by_ms(spans[..spans.size - 1]) + held(last.gaze, last.ms)
}

// No span is empty, or has the same gaze as the one before it.
pub spec fn is_merged(spans: [Span]) -> Bool {
  every span in spans { span.ms > 0 }
    and every at in 1..spans.size { spans[at - 1].gaze != spans[at].gaze }
}

// ## Timelines

// Where the infant looked, from the start of a trial to its end.
pub type Timeline { pub readonly duration_ms: Ms, pub readonly spans: List<Span> }
  claim length(@spans) == @duration_ms
  claim is_merged(@spans)

// Events may come in any order. Of two at the same millisecond, the later in the list wins.
pub fn Timeline.new(events: [Event], duration_ms: Ms, max_glance_ms: Ms) -> Timeline {
  require events.all(event => event.at_ms <= duration_ms)
  claim result.duration_ms == duration_ms
  claim by_ms(result.spans) == as_coded(events, duration_ms, max_glance_ms)

  // Bridging never hides uncodable time, and never takes time from a look.
  claim every now in 0..duration_ms {
    pressed_gaze = pressed_at(events, now)
    gaze = by_ms(result.spans)[now]
    gaze == pressed_gaze or (pressed_gaze == :away and gaze is :left | :right)
  }

  in_order = events.sorted_by(event => event.at_ms)

  // The sort is stable, so the same press wins each millisecond.
  prove every now in 0..duration_ms {
    in_order.last_where(event => event.at_ms == now)
      == events.last_where(event => event.at_ms == now)
  }

  prove every now in 0..duration_ms { pressed_at(in_order, now) == pressed_at(events, now) }
  prove as_pressed(in_order, duration_ms) == as_pressed(events, duration_ms)
  pressed = merged(between_presses(in_order, duration_ms))
  Timeline { duration_ms, spans: merged(bridged(pressed, max_glance_ms)) }
}

// Nobody has said where the infant was looking before the first press, so that's uncodable.
fn between_presses(events: [Event], duration_ms: Ms) -> List<Span> {
  proved require events.sorted((a, b) => a.at_ms < b.at_ms)
  claim length(result) == duration_ms
  claim by_ms(result) == as_pressed(events, duration_ms)

  var spans = List<Span>(), last = Event { at_ms: 0, gaze: :uncodable }
  for at, event in events {
    invariant last == last_press(events[..at])
    invariant by_ms(spans) == as_pressed(events, last.at_ms)

    proof gaze_lasts(events, at, event.at_ms)
    spans.push(Span { gaze: last.gaze, ms: event.at_ms - last.at_ms })
    last = event
  }

  proof gaze_lasts(events, events.size, duration_ms)
  spans.push(Span { gaze: last.gaze, ms: duration_ms - last.at_ms })
  spans
}

// Drops the empty spans, and joins neighbors that have the same gaze.
fn merged(spans: [Span]) -> List<Span> {
  claim length(result) == length(spans)
  claim by_ms(result) == by_ms(spans) and is_merged(result)

  var joined = List<Span>()
  for span in spans {
    if span.ms == 0 { continue }
    if joined.last()?.gaze == span.gaze {
      joined[joined.size - 1].ms += span.ms
    } else {
      joined.push(span)
    }
  }

  joined
}

// Counts each brief glance away as part of the look that it interrupts.
fn bridged(spans: [Span], max_glance_ms: Ms) -> List<Span> {
  proved require is_merged(spans)
  claim length(result) == length(spans)
  claim by_ms(result) == as_bridged(by_ms(spans), max_glance_ms)

  // Bridging never hides uncodable time, and never takes time from a look.
  claim time_on(result, :uncodable) == time_on(spans, :uncodable)
  claim time_on(result, :left) >= time_on(spans, :left)
  claim time_on(result, :right) >= time_on(spans, :right)

  var out = List<Span>()
  for at, span in spans {
    invariant by_ms(out) == as_bridged(by_ms(spans), max_glance_ms)[..length(spans[..at])]

    proof span_is_bridged(spans, at, max_glance_ms)
    is_brief_glance = span.gaze == :away and span.ms <= max_glance_ms
    side = if is_brief_glance { side_around(spans, at) } else { none }
    out.push(Span { gaze: side else span.gaze, ms: span.ms })
  }

  out
}

// The side that the infant looked at both just before and just after this span, if there's one.
fn side_around(spans: [Span], at: Size) -> Gaze? {
  (before, after) = (try spans.get(at - 1), try spans.get(at + 1))
  if before.gaze is :left | :right and before.gaze == after.gaze { before.gaze } else { none }
}

pub data Look { side: Gaze, start_ms: Ms, end_ms: Ms }
pub Look is Json

// Whether the infant looked at that side throughout, and not just before or just after.
spec fn is_whole_look(look: Look, gazes: [Gaze]) -> Bool {
  look.side is :left | :right
    and look.start_ms < look.end_ms <= gazes.size
    and every now in look.start_ms..look.end_ms { gazes[now] == look.side }
    and gazes.get(look.start_ms - 1) != some(look.side)
    and gazes.get(look.end_ms) != some(look.side)
}

// Whether these are whole looks, in order, that leave out no looking.
pub spec fn are_looks_of(looks: [Look], gazes: [Gaze]) -> Bool {
  every look in looks { is_whole_look(look, gazes) }
    and every at in 1..looks.size { looks[at - 1].end_ms <= looks[at].start_ms }
    and looks.sum(look => look.end_ms - look.start_ms) == ms_on(gazes, :left) + ms_on(gazes, :right)
}

pub fn Timeline.looks(self) -> List<Look> {
  claim are_looks_of(result, by_ms(@spans))

  proof times_are_counts(@spans)
  var looks = List<Look>(), start_ms = 0
  for at, span in @spans {
    invariant start_ms == length(@spans[..at])
    invariant every look in looks {
      is_whole_look(look, by_ms(@spans)) and look.end_ms <= start_ms
    }

    invariant every i in 1..looks.size { looks[i - 1].end_ms <= looks[i].start_ms }
    invariant looks.sum(look => look.end_ms - look.start_ms)
      == time_on(@spans[..at], :left) + time_on(@spans[..at], :right)

    proof span_is_whole(@spans, at)
    end_ms = start_ms + span.ms
    if span.gaze is :left | :right { looks.push(Look { side: span.gaze, start_ms, end_ms }) }
    start_ms = end_ms
  }

  looks
}

pub type Times {
  pub readonly duration_ms: Ms,
  pub readonly left_ms: Ms,
  pub readonly right_ms: Ms,
  pub readonly away_ms: Ms,
  pub readonly uncodable_ms: Ms,
}
  claim @left_ms + @right_ms + @away_ms + @uncodable_ms == @duration_ms

pub Times is Json, store.Row

pub spec fn are_times_of(times: Times, gazes: [Gaze]) -> Bool {
  times.duration_ms == gazes.size
    and times.left_ms == ms_on(gazes, :left)
    and times.right_ms == ms_on(gazes, :right)
    and times.away_ms == ms_on(gazes, :away)
    and times.uncodable_ms == ms_on(gazes, :uncodable)
}

pub fn Timeline.times(self) -> Times {
  claim result.duration_ms == @duration_ms
  claim result.left_ms == time_on(@spans, :left) and result.right_ms == time_on(@spans, :right)
  claim result.away_ms == time_on(@spans, :away)
  claim result.uncodable_ms == time_on(@spans, :uncodable)
  claim are_times_of(result, by_ms(@spans))

  var left_ms = 0, right_ms = 0, away_ms = 0, uncodable_ms = 0
  for at, span in @spans {
    invariant left_ms + right_ms + away_ms + uncodable_ms == length(@spans[..at])

    match span.gaze {
      :left => left_ms += span.ms
      :right => right_ms += span.ms
      :away => away_ms += span.ms
      :uncodable => uncodable_ms += span.ms
    }
  }

  proof times_are_counts(@spans)
  Times { duration_ms: @duration_ms, left_ms, right_ms, away_ms, uncodable_ms }
}

pub fn Times.looking_ms(self) -> Ms {
  claim result == @duration_ms - @away_ms - @uncodable_ms

  @left_ms + @right_ms
}
