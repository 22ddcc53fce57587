// Values that several modules' tests share.
import ./agreement { Overlap }
import ./looks { Event, Gaze, Timeline, Times }
import ./protocol { Criteria, HabituationRule, Ms, Protocol, Shows }
import ./verdicts { JudgedTrial, Summary, Uncodable }

pub const usual = Protocol {
  max_glance_ms: 200,
  min_agreement_percent: 90,
  habituation: HabituationRule { baseline_trials: 2, window_trials: 2, share_percent: 50 },
  exclusion: Criteria { max_uncodable_percent: 25, min_test_looking_ms: 1000, max_codings: 3 },
}

pub fn events(presses: [(Ms, Gaze)]) -> List<Event> {
  presses.map(((at_ms, gaze)) => Event { at_ms, gaze })
}

// Generated trials are this short, so that presses often tie or land on an end.
pub type Tick = Int where 0 <= it <= 24
pub data Press { at_ms: Tick, gaze: Gaze }

pub fn events_within(presses: [Press], duration_ms: Tick) -> List<Event> {
  presses.map(press => Event { at_ms: press.at_ms % (duration_ms + 1), gaze: press.gaze })
}

// A slow model of a timeline, which gives the gaze at each millisecond.
pub fn gaze_by_ms(presses: [Event], duration_ms: Int, max_glance_ms: Int) -> List<Gaze> {
  pressed = List.filled_by(duration_ms, now => {
    var latest = Event { at_ms: 0, gaze: :uncodable }
    for press in presses {
      if latest.at_ms <= press.at_ms <= now { latest = press }
    }

    latest.gaze
  })

  List.filled_by(duration_ms, now => {
    if pressed[now] != :away { return pressed[now] }
    before = pressed[..now].find_last_where(gaze => gaze != :away) else return Gaze.away
    ahead = pressed[now..].find_where(gaze => gaze != :away) else return Gaze.away
    is_same_look = pressed[before] == pressed[now + ahead] and pressed[before] != :uncodable
    if is_same_look and now + ahead - before - 1 <= max_glance_ms {
      pressed[before]
    } else {
      Gaze.away
    }
  })
}

// The times of a trial of 10 seconds. The infant looked away for the rest of it.
pub fn times(left_ms: Ms, right_ms: Ms = 0, uncodable_ms: Ms = 0) -> Times {
  presses = events([
    (uncodable_ms, :left),
    (uncodable_ms + left_ms, :right),
    (uncodable_ms + left_ms + right_ms, :away),
  ])
  Timeline(presses, 10_000, 0).times()
}

// Two codings in which every millisecond of 10 seconds is a look.
pub fn overlap(agreed_ms: Ms) -> Overlap {
  Overlap { agreed_ms, same_side_ms: agreed_ms, either_side_ms: 10_000, both_uncodable_ms: 0 }
}

pub fn included(shows: Shows, left_ms: Ms, right_ms: Ms = 0) -> JudgedTrial {
  coding = Summary { observer: "ann", times: times(left_ms, right_ms), overlaps: [] }
  JudgedTrial { shows, verdict: :included(coding) }
}

// The infant looked left for a second, and half of the trial is uncodable.
pub fn excluded(shows: Shows) -> JudgedTrial {
  coding = Summary { observer: "ann", times: times(1000, uncodable_ms: 5000), overlaps: [] }
  reason = Uncodable { uncodable_ms: 5000, duration_ms: 10_000, limit: 25 }
  JudgedTrial { shows, verdict: :excluded(coding, [:max_uncodable_percent(reason)]) }
}

pub fn disputed(shows: Shows) -> JudgedTrial { JudgedTrial { shows, verdict: :disputed } }
