// The routes by which observers code a trial, and then compare their codings.
import json { Json }
import server/http { Request, Response, SignedIn }
import server/verbs { Verbs }
import ./agreement { PairScore }
import ./bodies { NoBody }
import ./looks { Event, Look, Times, are_looks_of, are_times_of }
import ./protocol { TrialNumber }
import ./state { database, Coder, FinishedCodings, InfantCode, OwnCoding, State }
import ./verdicts { Panel }

pub fn add_routes(edit router: http.Router<Text>) {
  router.read("GET /studies/:study/infants/:infant/trials/:trial/coding", show_own)
  router.read("GET /studies/:study/infants/:infant/trials/:trial/codings", compare)

  // The longest coding fits in one request. If it's sent to the wrong route, the reply says so.
  router.with(http.Options { max_body: 1 << 20 }, group => {
    group.write("DELETE /studies/:study/infants/:infant/trials/:trial/coding", discard)
    group.write("POST /studies/:study/infants/:infant/trials/:trial/coding/finish", finish)
    group.write("POST /studies/:study/infants/:infant/trials/:trial/coding/events", add_events)
  })
}

pub data OwnCodingReply is Json {
  is_finished: Bool,
  events: List<Event>,
  looks: List<Look>,
  times: Times,
}

pub fn own_coding_reply(state: State, coder: Coder) -> OwnCodingReply {
  claim if succeeds { result.events == state.own_coding(coder).events }
  claim if succeeds and state.is_current(coder) {
    gazes = state.gazes(coder.trial_key, result.events)
    are_looks_of(result.looks, gazes) and are_times_of(result.times, gazes)
  }

  OwnCoding { is_finished, events } = state.own_coding(coder)
  timeline = coder.timeline(events)
  OwnCodingReply { is_finished, events, looks: timeline.looks(), times: timeline.times() }
}

fn show_own(
  caller: SignedIn<Text>,
  request: Request,
  study: Str,
  infant: InfantCode,
  trial: TrialNumber,
) -> OwnCodingReply {
  database.read(request, state => look_up_own_coding(state, caller, study, infant, trial))
}

// All that GET TRIAL/coding does with the State, refusals included. blindness.stet calls it too.
pub fn look_up_own_coding(
  state: State,
  caller: SignedIn<Text>,
  study: Str,
  infant: Str,
  trial: Int,
) -> OwnCodingReply {
  claim if succeeds {
    state.key_at(study, infant, trial) is some(key)
      and state.is_own(key, caller.id, result.events)
      and are_looks_of(result.looks, state.gazes(key, result.events))
      and are_times_of(result.times, state.gazes(key, result.events))
  }

  own_coding_reply(state, state.coder(state.viewer_for(caller, study), infant, trial))
}

data NewEvents is Json { events: List<Event> }

fn add_events(
  caller: SignedIn<Text>,
  request: Request,
  study: Str,
  infant: InfantCode,
  trial: TrialNumber,
  new: NewEvents,
) -> Response {
  database.write(request, caller, (state, tx) => {
    state.add_events(state.coder(state.writer_for(tx, study), infant, trial), new.events)
    http.empty(204)
  })
}

fn discard(
  caller: SignedIn<Text>,
  request: Request,
  study: Str,
  infant: InfantCode,
  trial: TrialNumber,
  _: NoBody,
) -> Response {
  database.write(request, caller, (state, tx) => {
    state.discard_draft(state.coder(state.writer_for(tx, study), infant, trial))
    http.empty(204)
  })
}

fn finish(
  caller: SignedIn<Text>,
  request: Request,
  study: Str,
  infant: InfantCode,
  trial: TrialNumber,
  _: NoBody,
) -> Response {
  database.write(request, caller, (state, tx) => {
    coder = state.coder(state.writer_for(tx, study), infant, trial)
    state.finish_coding(coder)
    http.json_of(200, own_coding_reply(state, coder))
  })
}

pub data CodingReply { observer: Text, events: List<Event>, looks: List<Look>, times: Times }
pub data CodingsReply is Json { codings: List<CodingReply>, agreement: List<PairScore> }

fn compare(
  caller: SignedIn<Text>,
  request: Request,
  study: Str,
  infant: InfantCode,
  trial: TrialNumber,
) -> CodingsReply {
  database.read(request, state => look_up_codings(state, caller, study, infant, trial))
}

// All that GET TRIAL/codings does with the State, like `look_up_own_coding`.
pub fn look_up_codings(
  state: State,
  caller: SignedIn<Text>,
  study: Str,
  infant: Str,
  trial: Int,
) -> CodingsReply {
  // Each coding that's shown is this trial's, with the looks and times that its key presses give.
  claim if succeeds and state.has_true_panels() {
    state.key_at(study, infant, trial) is some(key)
      and result.codings.size == state.summaries(key).size
      and every turn, shown in result.codings {
        state.is_turn_of(key, turn, shown.events)
          and shown.observer == state.summaries(key)[turn].observer
          and are_looks_of(shown.looks, state.gazes(key, shown.events))
          and are_times_of(shown.times, state.gazes(key, shown.events))
      }
  }

  FinishedCodings { panel, codings } =
    state.finished_codings(state.viewer_for(caller, study), infant, trial)
  replies = List.filled_by(codings.size, turn => CodingReply {
    observer: panel.codings[turn].observer,
    events: codings[turn].events,
    looks: codings[turn].timeline.looks(),
    times: panel.codings[turn].times,
  })

  CodingsReply { codings: replies, agreement: pairs(panel) }
}

fn pairs(panel: Panel) -> List<PairScore> {
  var found = List<PairScore>()
  for later, second in panel.codings {
    for earlier, first in panel.codings[..later] {
      found.push(PairScore {
        first: first.observer,
        second: second.observer,
        score: panel.score(earlier, later),
      })
    }
  }

  found
}
