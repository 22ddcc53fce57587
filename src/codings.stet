// The routes by which observers code a trial.
import json { Json }
import server/http { Request, Response, SignedIn }
import server/verbs { Verbs }
import ./looks { Event, Look, Times }
import ./protocol { TrialCount }
import ./state { database, Coder, InfantCode, State }

pub fn add_routes(edit router: http.Router<Text>) {
  router.read("GET /studies/:study/infants/:infant/trials/:trial/coding", show_own)
  router.write("DELETE /studies/:study/infants/:infant/trials/:trial/coding", discard)

  // The longest coding fits in one request.
  router.with(http.Options { max_body: 1 << 20 }, group => {
    group.write("POST /studies/:study/infants/:infant/trials/:trial/coding/events", add_events)
  })
}

data OwnCodingReply is Json { events: List<Event>, looks: List<Look>, times: Times }

fn own_coding_reply(state: State, coder: Coder) -> OwnCodingReply {
  events = state.own_events(coder)
  timeline = coder.timeline(events)
  OwnCodingReply { events, looks: timeline.looks(), times: timeline.times() }
}

fn show_own(
  caller: SignedIn<Text>,
  request: Request,
  study: Str,
  infant: InfantCode,
  trial: TrialCount,
) -> OwnCodingReply {
  database.read(request, state => {
    own_coding_reply(state, state.coder(state.viewer_for(caller, study), infant, trial))
  })
}

data NewEvents is Json { events: List<Event> }

fn add_events(
  caller: SignedIn<Text>,
  request: Request,
  study: Str,
  infant: InfantCode,
  trial: TrialCount,
  new: NewEvents,
) -> Response {
  database.write(request, caller, (state, tx) => {
    state.add_events(state.coder(state.writer_for(tx, study), infant, trial), new.events)
    http.empty(204)
  })
}

fn discard(
  caller: SignedIn<Text>,
  request: Request,
  study: Str,
  infant: InfantCode,
  trial: TrialCount,
) -> Response {
  database.write(request, caller, (state, tx) => {
    state.discard_draft(state.coder(state.writer_for(tx, study), infant, trial))
    http.empty(204)
  })
}
