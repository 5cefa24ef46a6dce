// A translator's private drafts.
import json { Json }
import settings { Given }
import server/http { Created, Reply, Request, Response, SignedIn }
import server/verbs { Verbs }
import ../ids
import ../paging { Paging }
import ../proposal { Proposal }
import ../quotas { Quotas }
import ../scope { Scope }
import ../state { database }
import ../words { SearchText }
import ./rendering_routes { rendering_reply }

pub fn add_routes(edit router: http.Router<Text>) {
  // allow(mass-assignment): a Proposal has only what its translator writes.
  router.write("POST /projects/:project/drafts", create)
  router.read("GET /projects/:project/drafts", list)
  router.read("GET /projects/:project/drafts/:id", show)

  // allow(mass-assignment): a Proposal has only what its translator writes.
  router.write("PUT /projects/:project/drafts/:id", rewrite)
  router.write("DELETE /projects/:project/drafts/:id", discard)
  router.write("POST /projects/:project/drafts/:id/submit", submit)
}

data DraftReply { id: Text, term: Text, text: Text, scope: Scope, note: Text, revises: Text? }
DraftReply is Json { writes_null = true }

fn draft_reply(id: Str, draft: Proposal) -> DraftReply {
  Proposal { term, text, scope, note, revises } = draft
  DraftReply { id, term, text, scope, note, revises }
}

fn create(caller: SignedIn<Text>, request: Request, project: Str, draft: Proposal) -> Response {
  id = ids.new()
  database.write(request, caller, (state, tx) => {
    member = state.projects.writer(tx, project)
    state.drafts.add(member, id, draft, Given<Quotas>.get())
    state.glossary.check_revision(member, draft)
    Created(draft_reply(id, draft)).respond()
  })
}

data Search is http.Query { q: SearchText = "" }

data DraftPage { drafts: List<DraftReply>, next: Text? }
DraftPage is Json { writes_null = true }

fn list(
  caller: SignedIn<Text>,
  request: Request,
  project: Str,
  asked: Search,
  paging: Paging,
) -> DraftPage {
  wanted = words.key(asked.q)
  database.read(request, state => {
    member = state.projects.reader(caller, project)
    page = state.drafts.search(member, wanted, paging)
    DraftPage { drafts: page.items.map(((id, draft)) => draft_reply(id, draft)), next: page.next }
  })
}

fn show(caller: SignedIn<Text>, request: Request, project: Str, id: Str) -> DraftReply {
  database.read(request, state => {
    draft_reply(id, state.drafts.get(state.projects.reader(caller, project), id))
  })
}

fn rewrite(
  caller: SignedIn<Text>,
  request: Request,
  project: Str,
  id: Str,
  draft: Proposal,
) -> Response {
  database.write(request, caller, (state, tx) => {
    member = state.projects.writer(tx, project)
    state.drafts.replace(member, id, draft)
    state.glossary.check_revision(member, draft)
    http.json_of(200, draft_reply(id, draft))
  })
}

fn discard(caller: SignedIn<Text>, request: Request, project: Str, id: Str) -> Response {
  database.write(request, caller, (state, tx) => {
    _ = state.drafts.remove(state.projects.writer(tx, project), id)
    http.empty(204)
  })
}

// The draft becomes a rendering with the same id, which the whole project can see.
fn submit(caller: SignedIn<Text>, request: Request, project: Str, id: Str) -> Response {
  database.write(request, caller, (state, tx) => {
    member = state.projects.writer(tx, project)
    draft = state.drafts.remove(member, id)
    rendering = state.glossary.submit(member, id, draft, tx.now, Given<Quotas>.get())
    Created(rendering_reply(id, rendering)).respond()
  })
}
