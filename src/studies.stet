// The routes for studies and their observers.
import error
import json { Json }
import server/http { Created, Reply, Request, Response, SignedIn }
import server/verbs { Verbs }
import ./bodies { NoBody }
import ./paging
import ./protocol { Protocol }
import ./state { database, Label, Role, Study, Viewer }

pub fn add_routes(edit router: http.Router<Text>) {
  router.write("POST /studies", create)
  router.read("GET /studies", list)
  router.read("GET /studies/:study", show)
  router.read("GET /studies/:study/observers", list_observers)
  router.write("PUT /studies/:study/observers/:name", add_observer)

  // Their drafts go in the same change, and they may have one of every trial, which takes seconds.
  router.with(http.Options { cpu: 30s }, group => {
    group.write("DELETE /studies/:study/observers/:name", remove_observer)
  })
}

data NewStudy is Json { name: Label, protocol: Protocol }
data StudyReply is Json { id: Text, name: Text, your_role: Role, protocol: Protocol }

fn study_reply(viewer: Viewer) -> StudyReply {
  Study { name, protocol, .. } = viewer.study
  StudyReply { id: viewer.study_id, name, your_role: viewer.role(), protocol }
}

fn create(caller: SignedIn<Text>, request: Request, new: NewStudy) -> Response {
  database.write(request, caller, (state, tx) => {
    id = state.add_study(edit tx, new.name, new.protocol)
    Created(study_reply(state.writer_for(tx, id))).respond()
  })
}

fn list(caller: SignedIn<Text>, request: Request, wanted: paging.Wanted) -> Response {
  database.read(request, state => {
    paging.respond(state.studies_of(caller, wanted.from, wanted.limit, study_reply))
  })
}

fn show(caller: SignedIn<Text>, request: Request, study: Str) -> StudyReply {
  database.read(request, state => study_reply(state.viewer_for(caller, study)))
}

data ObserversReply is Json { observers: List<Text> }

fn list_observers(caller: SignedIn<Text>, request: Request, study: Str) -> ObserversReply {
  database.read(request, state => {
    ObserversReply { observers: state.observer_names(state.viewer_for(caller, study).as_lead()) }
  })
}

fn add_observer(
  caller: SignedIn<Text>,
  request: Request,
  study: Str,
  name: Str,
  _: NoBody,
) -> Response {
  database.write(request, caller, (state, tx) => {
    lead = state.writer_for(tx, study).as_lead()
    state.add_observer(lead, error.found(tx.members.by_name(name)))
    http.empty(204)
  })
}

fn remove_observer(
  caller: SignedIn<Text>,
  request: Request,
  study: Str,
  name: Str,
  _: NoBody,
) -> Response {
  database.write(request, caller, (state, tx) => {
    lead = state.writer_for(tx, study).as_lead()
    state.remove_observer(edit tx, lead, error.found(tx.members.by_name(name)))
    http.empty(204)
  })
}
