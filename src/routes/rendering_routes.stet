// The renderings that everyone on a project can see.
import json { Json }
import server/http { Request, Response, SignedIn }
import server/verbs { Verbs }
import ../rendering { Rendering, Stamp, Status }
import ../scope { Scope }
import ../state { database }

pub fn add_routes(edit router: http.Router<Text>) {
  router.read("GET /projects/:project/renderings/:id", show)
  router.write("POST /projects/:project/renderings/:id/approve", approve)
}

pub data RenderingReply {
  id: Text,
  term: Text,
  text: Text,
  scope: Scope,
  note: Text,
  status: Status,
  submitted: Stamp,
  approved: Stamp?,
}

pub RenderingReply is Json { writes_null = true }

pub fn rendering_reply(id: Str, rendering: Rendering) -> RenderingReply {
  Rendering { proposal, submitted, approved } = rendering
  RenderingReply {
    id,
    term: proposal.term,
    text: proposal.text,
    scope: proposal.scope,
    note: proposal.note,
    status: rendering.status(),
    submitted,
    approved,
  }
}

fn show(caller: SignedIn<Text>, request: Request, project: Str, id: Str) -> RenderingReply {
  database.read(request, state => {
    rendering_reply(id, state.glossary.get(state.projects.reader(caller, project), id))
  })
}

fn approve(caller: SignedIn<Text>, request: Request, project: Str, id: Str) -> Response {
  database.write(request, caller, (state, tx) => {
    approved = state.glossary.approve(state.projects.writer(tx, project), id, tx.now)
    http.json_of(200, rendering_reply(id, approved))
  })
}
