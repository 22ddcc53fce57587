// The routes for studies.
import json { Json }
import server/http { Created, Reply, Request, Response, SignedIn }
import server/verbs { Verbs }
import ./protocol { Protocol }
import ./state { database, Label }

pub fn add_routes(edit router: http.Router<Text>) { router.write("POST /studies", create) }

data NewStudy is Json { name: Label, protocol: Protocol }
data StudyReply is Json { id: Text, name: Text, protocol: Protocol }

fn create(caller: SignedIn<Text>, request: Request, new: NewStudy) -> Response {
  database.write(request, caller, (state, tx) => {
    id = state.add_study(edit tx, new.name, new.protocol)
    Created(StudyReply { id, name: new.name, protocol: new.protocol }).respond()
  })
}
