// A translator's private drafts.
import json { Json }
import settings { Given }
import server/http { Created, Reply, Request, Response, SignedIn }
import server/saved_state { Tx }
import server/verbs { Verbs }
import ../ids
import ../paging { Paging }
import ../proposal { NewProposal, Proposal }
import ../quotas { Quotas }
import ../scope { Scope }
import ../state { State, database }
import ../words { SearchText }
import ./rendering_routes { rendering_reply }

pub fn add_routes(edit router: http.Router<Text>) {
  router.write("POST /projects/:project/drafts", create)
  router.read("GET /projects/:project/drafts", list)
  router.read("GET /projects/:project/drafts/:id", show)
  router.write("PUT /projects/:project/drafts/:id", rewrite)
  router.write("DELETE /projects/:project/drafts/:id", discard)
  router.write("POST /projects/:project/drafts/:id/submit", submit)
}

pub data DraftReply { id: Text, term: Text, text: Text, scope: Scope, note: Text, revises: Text? }
pub DraftReply is Json { writes_null = true }

// Whether that person has that draft, and is still a translator on its project.
spec fn can_reach(state: State, project: Str, user_id: Str, id: Str) -> Bool {
  state.projects.role_of(project, user_id) == :translator
    and state.drafts.row((project, user_id, id)) is not none
}

fn draft_reply(id: Str, draft: Proposal) -> DraftReply {
  Proposal { term, text, scope, note, revises } = draft
  DraftReply { id, term, text, scope, note, revises }
}

fn create(caller: SignedIn<Text>, request: Request, project: Str, draft: NewProposal) -> Response {
  (id, quotas) = (ids.new(), Given<Quotas>.get())
  database.write(request, caller, (state, tx) => {
    answer_create(edit state, tx, project, id, draft, quotas)
  })
}

pub fn answer_create(
  edit state: State,
  tx: Tx,
  project: Str,
  id: Str,
  draft: NewProposal,
  quotas: Quotas,
) -> Response {
  claim succeeds
    == ((old state).projects.role_of(project, tx.user_id) == :translator
      and (old state).drafts.count_of(project, tx.user_id) < quotas.drafts
      and (old state).glossary.may_revise(project, words.key(draft.term), draft.revises))
  claim if succeeds {
    state.drafts.is_after_setting((old state).drafts, (project, tx.user_id, id), draft.to_stored())
  }

  member = state.projects.writer(tx, project)
  saved = state.drafts.add(member, id, draft, quotas)
  state.glossary.check_revision(member, saved)
  Created(draft_reply(id, saved)).respond()
}

pub data Search is http.Query { q: SearchText = "" }

pub data DraftPage { drafts: List<DraftReply>, next: Text? }
pub DraftPage is Json { writes_null = true }

fn list(
  caller: SignedIn<Text>,
  request: Request,
  project: Str,
  asked: Search,
  paging: Paging,
) -> DraftPage {
  database.read(request, state => answer_list(state, caller, project, asked, paging))
}

pub fn answer_list(
  state: State,
  caller: SignedIn<Text>,
  project: Str,
  asked: Search,
  paging: Paging,
) -> DraftPage {
  page = state.drafts.search(state.projects.reader(caller, project), words.key(asked.q), paging)
  DraftPage { drafts: page.items.map(((id, draft)) => draft_reply(id, draft)), next: page.next }
}

fn show(caller: SignedIn<Text>, request: Request, project: Str, id: Str) -> DraftReply {
  database.read(request, state => answer_show(state, caller, project, id))
}

pub fn answer_show(state: State, caller: SignedIn<Text>, project: Str, id: Str) -> DraftReply {
  claim succeeds == can_reach(state, project, caller.id, id)
  claim if succeeds {
    state.drafts.row((project, caller.id, id)) is some(own)
      and result.term == own.term
      and result.text == own.text
      and result.scope == own.scope
  }

  draft_reply(id, state.drafts.get(state.projects.reader(caller, project), id))
}

fn rewrite(
  caller: SignedIn<Text>,
  request: Request,
  project: Str,
  id: Str,
  draft: NewProposal,
) -> Response {
  database.write(request, caller, (state, tx) => answer_rewrite(edit state, tx, project, id, draft))
}

pub fn answer_rewrite(
  edit state: State,
  tx: Tx,
  project: Str,
  id: Str,
  draft: NewProposal,
) -> Response {
  claim succeeds
    == (can_reach(old state, project, tx.user_id, id)
      and (old state).glossary.may_revise(project, words.key(draft.term), draft.revises))
  claim if succeeds {
    state.drafts.is_after_setting((old state).drafts, (project, tx.user_id, id), draft.to_stored())
  }

  member = state.projects.writer(tx, project)
  saved = state.drafts.replace(member, id, draft)
  state.glossary.check_revision(member, saved)
  http.json_of(200, draft_reply(id, saved))
}

fn discard(caller: SignedIn<Text>, request: Request, project: Str, id: Str) -> Response {
  database.write(request, caller, (state, tx) => answer_discard(edit state, tx, project, id))
}

pub fn answer_discard(edit state: State, tx: Tx, project: Str, id: Str) -> Response {
  claim succeeds == can_reach(old state, project, tx.user_id, id)
  claim if succeeds {
    state.drafts.is_after_setting((old state).drafts, (project, tx.user_id, id), none)
  }

  _ = state.drafts.remove(state.projects.writer(tx, project), id)
  http.empty(204)
}

fn submit(caller: SignedIn<Text>, request: Request, project: Str, id: Str) -> Response {
  quotas = Given<Quotas>.get()
  database.write(request, caller, (state, tx) => answer_submit(edit state, tx, project, id, quotas))
}

// The draft becomes a rendering with the same id, which the whole project can see.
pub fn answer_submit(edit state: State, tx: Tx, project: Str, id: Str, quotas: Quotas) -> Response {
  claim if succeeds {
    (old state).drafts.row((project, tx.user_id, id)) is some(own)
      and state.glossary.row((project, words.key(own.term), id))?.proposal == own
      and state.drafts.row((project, tx.user_id, id)) is none
  }

  member = state.projects.writer(tx, project)
  draft = state.drafts.remove(member, id)
  Created(rendering_reply(id, state.glossary.submit(member, id, draft, tx.now, quotas))).respond()
}
