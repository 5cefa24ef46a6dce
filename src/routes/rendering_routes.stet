// The renderings that everyone on a project can see.
import json { Json }
import server/http { Request, SignedIn }
import server/verbs { Verbs }
import ../rendering { Rendering, Stamp }
import ../scope { Scope }
import ../state { database }

pub fn add_routes(edit router: http.Router<Text>) {
  router.read("GET /projects/:project/renderings/:id", show)
}

pub data RenderingReply {
  id: Text,
  term: Text,
  text: Text,
  scope: Scope,
  note: Text,
  submitted: Stamp,
}

pub RenderingReply is Json { writes_null = true }

pub fn rendering_reply(id: Str, rendering: Rendering) -> RenderingReply {
  Rendering { proposal, submitted } = rendering
  RenderingReply {
    id,
    term: proposal.term,
    text: proposal.text,
    scope: proposal.scope,
    note: proposal.note,
    submitted,
  }
}

fn show(caller: SignedIn<Text>, request: Request, project: Str, id: Str) -> RenderingReply {
  database.read(request, state => {
    rendering_reply(id, state.glossary.get(state.projects.reader(caller, project), id))
  })
}
