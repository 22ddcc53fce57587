// The routes for a study's infants and their trials.
import json { Json }
import server/http { Request, Response, SignedIn }
import server/verbs { Verbs }
import ./bodies { NoBody }
import ./paging
import ./protocol { Shows, TrialMs, TrialNumber }
import ./state { database, Infant, InfantCode, Label, SimilarGroup, Trial }

pub fn add_routes(edit router: http.Router<Text>) {
  router.write("PUT /studies/:study/infants/:infant", put_infant)
  router.write("DELETE /studies/:study/infants/:infant", take_back_infant)
  router.read("GET /studies/:study/infants", list_infants)
  router.write("PUT /studies/:study/infants/:infant/trials/:trial", put_trial)
  router.write("DELETE /studies/:study/infants/:infant/trials/:trial", take_back_trial)
  router.read("GET /studies/:study/trials", list_trials)
}

data NewInfant is Json { group: Label }
data ListedInfant is Json { infant: Text, group: Text }
data Refusal is Json { error: Text, message: Text }  // as `http.coded_errors` writes one

fn put_infant(
  caller: SignedIn<Text>,
  request: Request,
  study: Str,
  infant: InfantCode,
  new: NewInfant,
) -> Response {
  database.write(request, caller, (state, tx) => {
    lead = state.writer_for(tx, study).as_lead()
    state.put_infant(lead, infant, Infant { group: new.group }) catch SimilarGroup(similar) {
      message = "this study already has the group \"{similar.existing}\""
      return http.json(409, json.encode(Refusal { error: "similar_group", message }))
    }

    http.empty(204)
  })
}

fn take_back_infant(
  caller: SignedIn<Text>,
  request: Request,
  study: Str,
  infant: InfantCode,
  _: NoBody,
) -> Response {
  database.write(request, caller, (state, tx) => {
    state.take_back_infant(state.writer_for(tx, study).as_lead(), infant)
    http.empty(204)
  })
}

fn list_infants(
  caller: SignedIn<Text>,
  request: Request,
  study: Str,
  wanted: paging.Wanted,
) -> Response {
  database.read(request, state => {
    infants = state.infants_of(state.viewer_for(caller, study).as_lead())
    paging.respond(infants.page(wanted.from, wanted.limit, ((_, code), infant) => {
      some(ListedInfant { infant: code, group: infant.group })
    }))
  })
}

data NewTrial is Json { duration_ms: TrialMs, shows: Shows }

fn put_trial(
  caller: SignedIn<Text>,
  request: Request,
  study: Str,
  infant: InfantCode,
  trial: TrialNumber,
  new: NewTrial,
) -> Response {
  database.write(request, caller, (state, tx) => {
    lead = state.writer_for(tx, study).as_lead()
    state.put_trial(lead, infant, trial, Trial { duration_ms: new.duration_ms, shows: new.shows })
    http.empty(204)
  })
}

fn take_back_trial(
  caller: SignedIn<Text>,
  request: Request,
  study: Str,
  infant: InfantCode,
  trial: TrialNumber,
  _: NoBody,
) -> Response {
  database.write(request, caller, (state, tx) => {
    state.take_back_trial(state.writer_for(tx, study).as_lead(), infant, trial)
    http.empty(204)
  })
}

fn list_trials(
  caller: SignedIn<Text>,
  request: Request,
  study: Str,
  wanted: paging.Wanted,
) -> Response {
  database.read(request, state => {
    paging.respond(state.list_trials(state.viewer_for(caller, study), wanted.from, wanted.limit))
  })
}
