// Proves that no reply gives a hint of anyone else's drafts, or of a project that its caller isn't
// on. Nothing calls this code.
//
// The proofs call the `answer_` functions in routes/, so a handler must only pass its inputs on to
// one of those. Add a case below for each new route.
import error
import json { Json }
import server/http { Response, SignedIn }
import server/saved_state { Tx }
import ./glossary { Ending }
import ./paging { Paging }
import ./proposal { NewProposal }
import ./quotas { Quotas }
import ./routes/chapter_routes
import ./routes/draft_routes
import ./routes/project_routes
import ./routes/rendering_routes
import ./state { State }

// ## Every route that reads or changes the State

// Who is asking, and about which project. A read goes by `caller`, and a write by `tx`.
pub data Asker { caller: SignedIn<Text>, tx: Tx, project: Text } where caller.id == tx.user_id

// Each case has its route's other inputs, where a text is an id. One proof can't take in all of the
// routes, so they're in four groups.
pub type ProjectCall =
  | create(project_routes.NewProject)
  | list(Paging)
  | show
  | list_team
  | set_role(project_routes.NewRole)
  | remove_member(Text)

pub type RenderingCall =
  | look_up(rendering_routes.Question)
  | search(rendering_routes.Search, Paging)
  | show(Text)
  | approve(Text)
  | approve_each(rendering_routes.Selection)
  | end(Text, Ending, rendering_routes.Grounds)  // a veto or a rejection

pub type ChapterCall =
  | list_glossary(chapter_routes.InChapter, Paging)
  | check_translation(chapter_routes.Manuscript)

pub type DraftCall =
  | create(Text, NewProposal, Quotas)
  | list(draft_routes.Search, Paging)
  | show(Text)
  | rewrite(Text, NewProposal)
  | discard(Text)
  | submit(Text, Quotas)

fn ProjectCall.answer(self, edit state: State, asker: Asker) -> Response {
  Asker { caller, project, .. } = asker
  var tx = copy asker.tx
  match self {
    :create(new) => project_routes.answer_create(edit state, tx, project, new)
    :list(paging) => ok(project_routes.answer_list(state, caller, paging))
    :show => ok(project_routes.answer_show(state, caller, project))
    :list_team => ok(project_routes.answer_list_team(state, caller, project))
    // allow(lost-edit): each run needs a Tx of its own, and neither is saved.
    :set_role(new) => project_routes.answer_set_role(edit state, edit tx, project, new)
    :remove_member(id) => project_routes.answer_remove_member(edit state, edit tx, project, id)
  }
}

fn RenderingCall.answer(self, edit state: State, asker: Asker) -> Response {
  Asker { caller, project, .. } = asker
  var tx = copy asker.tx
  match self {
    :look_up(asked) => ok(rendering_routes.answer_look_up(state, caller, project, asked))
    :search(asked, page) => ok(rendering_routes.answer_search(state, caller, project, asked, page))
    :show(id) => ok(rendering_routes.answer_show(state, caller, project, id))
    :approve(id) => rendering_routes.answer_approve(edit state, tx, project, id)
    :approve_each(chosen) =>
      ok(rendering_routes.answer_approve_each(edit state, tx, project, chosen))
    // allow(lost-edit): each run needs a Tx of its own, and neither is saved.
    :end(id, how, why) => rendering_routes.answer_end(edit state, edit tx, project, id, how, why)
  }
}

fn ChapterCall.answer(self, state: State, asker: Asker) -> Response {
  Asker { caller, project, .. } = asker
  match self {
    :list_glossary(asked, paging) =>
      ok(chapter_routes.answer_glossary(state, caller, project, asked, paging))
    :check_translation(sent) => ok(chapter_routes.answer_check(state, caller, project, sent))
  }
}

fn DraftCall.answer(self, edit state: State, asker: Asker) -> Response {
  Asker { caller, tx, project } = asker
  match self {
    :create(id, draft, quotas) => {
      draft_routes.answer_create(edit state, tx, project, id, draft, quotas)
    }
    :list(asked, paging) => ok(draft_routes.answer_list(state, caller, project, asked, paging))
    :show(id) => ok(draft_routes.answer_show(state, caller, project, id))
    :rewrite(id, draft) => draft_routes.answer_rewrite(edit state, tx, project, id, draft)
    :discard(id) => draft_routes.answer_discard(edit state, tx, project, id)
    :submit(id, quotas) => draft_routes.answer_submit(edit state, tx, project, id, quotas)
  }
}

fn ok(reply: any Json) -> Response { http.json_of(200, reply) }

// ## Comparing two runs

// A refusal could give a hint too, so it's caught and compared.
type Outcome = replied(Response) | refused(error.Error)

inline fn outcome_of(answer: fn() -> Response fails error.Error) -> Outcome {
  :replied(answer() catch refusal { return :refused(refusal) })
}

// This names no other part, so it also covers any that's added later.
pub spec fn differ_only_in_drafts(one: State, other: State) -> Bool {
  identical(State { ..one, drafts: other.drafts }, other)
}

pub spec fn differ_only_in_draft_at(one: State, other: State, key: (Text, Text, Text)) -> Bool {
  differ_only_in_drafts(one, other) and other.drafts.differ_only_at(one.drafts, key)
}

// Whether a call gets the same reply or refusal in two states, and leaves them alike but for their
// drafts.
inline fn cannot_tell_apart(
  edit one: State,
  edit other: State,
  answer: fn(edit State) -> Response fails error.Error,
) -> ProofOnly<Bool> fails nothing {
  here = outcome_of(() => answer(edit one))
  there = outcome_of(() => answer(edit other))
  proof_only(identical(here, there) and differ_only_in_drafts(one, other))
}

// ## Drafts make no difference to an author, an editor or an outsider
// The two states may have any drafts at all: none, rewritten ones, or a full quota.

pub fn project_routes_ignore_drafts(
  edit one: State,
  edit other: State,
  asker: Asker,
  call: ProjectCall,
) -> ProofOnly<Bool> fails nothing {
  proved require differ_only_in_drafts(one, other)
  claim result

  cannot_tell_apart(edit one, edit other, state => call.answer(edit state, asker))
}

pub fn rendering_routes_ignore_drafts(
  edit one: State,
  edit other: State,
  asker: Asker,
  call: RenderingCall,
) -> ProofOnly<Bool> fails nothing {
  proved require differ_only_in_drafts(one, other)
  claim result

  cannot_tell_apart(edit one, edit other, state => call.answer(edit state, asker))
}

// This is so for anyone who asks, including the translator whose drafts they are.
pub fn chapter_routes_ignore_drafts(
  edit one: State,
  edit other: State,
  asker: Asker,
  call: ChapterCall,
) -> ProofOnly<Bool> fails nothing {
  proved require differ_only_in_drafts(one, other)
  claim result

  cannot_tell_apart(edit one, edit other, state => call.answer(state, asker))
}

// An author, an editor or an outsider changes nothing, and gets a refusal that can be worked out
// from the team alone.
pub fn draft_routes_tell_other_roles_nothing(
  edit state: State,
  asker: Asker,
  call: DraftCall,
) -> ProofOnly<Bool> fails nothing {
  proved require state.projects.role_of(asker.project, asker.caller.id) != :translator
  claim result

  by_team = outcome_of(() => {
    state.projects.reader(asker.caller, asker.project).require_role(:translator)
    http.empty(204)
  })

  outcome = outcome_of(() => call.answer(edit state, asker))
  proof_only(outcome is :refused(_) and identical(outcome, by_team) and identical(state, old state))
}

// ## Nor do they to another translator
// Here the states differ in whether the draft at `key` was saved, rewritten or discarded. A proof
// can't compare two pages, so for lists, see the claim on `Drafts.search`.

// So nobody else's draft counts toward a translator's quota.
pub fn saving_ignores_other_peoples_drafts(
  edit one: State,
  edit other: State,
  key: (Text, Text, Text),
  asker: Asker,
  id: Str,
  draft: NewProposal,
  quotas: Quotas,
) -> ProofOnly<Bool> fails nothing {
  proved require differ_only_in_draft_at(one, other, key)
  proved require key.1 != asker.caller.id
  claim result

  prove one.drafts.count_of(asker.project, asker.tx.user_id)
    == other.drafts.count_of(asker.project, asker.tx.user_id)

  Asker { tx, project, .. } = asker
  here = outcome_of(() => draft_routes.answer_create(edit one, tx, project, id, draft, quotas))
  there = outcome_of(() => draft_routes.answer_create(edit other, tx, project, id, draft, quotas))
  prove differ_only_in_drafts(one, other)

  // A save that goes through is taken first, which leaves just the refusals.
  prove if here is :replied(_) { identical(here, there) }
  proof_only(identical(here, there) and differ_only_in_drafts(one, other))
}

pub fn opening_or_editing_ignores_every_other_draft(
  edit one: State,
  edit other: State,
  key: (Text, Text, Text),
  asker: Asker,
  call: DraftCall,
) -> ProofOnly<Bool> fails nothing {
  proved require differ_only_in_draft_at(one, other, key)
  proved require call is :show(id) | :rewrite(id, _) | :discard(id)
    and key != (asker.project, asker.caller.id, id)
  claim result

  cannot_tell_apart(edit one, edit other, state => call.answer(edit state, asker))
}

// The author sees what's submitted, so that mustn't depend even on its own translator's other
// drafts.
pub fn submitting_ignores_every_other_draft(
  edit one: State,
  edit other: State,
  key: (Text, Text, Text),
  asker: Asker,
  call: DraftCall,
) -> ProofOnly<Bool> fails nothing {
  proved require differ_only_in_draft_at(one, other, key)
  proved require call is :submit(id, _) and key != (asker.project, asker.caller.id, id)
  claim result

  cannot_tell_apart(edit one, edit other, state => call.answer(edit state, asker))
}

// ## Drafting leaves no trace anywhere else

// Only a submission that's accepted changes anything but drafts. So the proofs above cover whatever
// translators do in private, even if it's refused.
pub fn drafting_changes_only_drafts(
  edit state: State,
  asker: Asker,
  call: DraftCall,
) -> ProofOnly<Bool> fails nothing {
  claim result

  outcome = outcome_of(() => call.answer(edit state, asker))
  is_submitted = call is :submit(_, _) and outcome is :replied(_)
  proof_only(is_submitted or differ_only_in_drafts(old state, state))
}

// ## Only an owner gets as far as looking up a name

pub fn giving_a_role_tells_only_the_owner_anything(
  edit state: State,
  asker: Asker,
  call: ProjectCall,
) -> ProofOnly<Bool> fails nothing {
  proved require call is :set_role(_)
  claim result

  by_team = outcome_of(() => {
    state.projects.require_owner(state.projects.reader(asker.caller, asker.project))
    http.empty(204)
  })

  outcome = outcome_of(() => call.answer(edit state, asker))
  proof_only(by_team is :replied(_) or identical(outcome, by_team))
}

// ## Outsiders

// Whether the caller gets a plain 404, as if there were no such project, and changes nothing.
inline fn is_turned_away(
  edit state: State,
  answer: fn(edit State) -> Response fails error.Error,
) -> ProofOnly<Bool> fails nothing {
  spec before = state
  outcome = outcome_of(() => answer(edit state))
  proof_only(
    outcome is :refused(refusal)
      and identical(refusal, error.not_found())
      and identical(state, before)
  )
}

pub fn project_routes_turn_outsiders_away(
  edit state: State,
  asker: Asker,
  call: ProjectCall,
) -> ProofOnly<Bool> fails nothing {
  proved require state.projects.role_of(asker.project, asker.caller.id) is none
  proved require call is not :create(_) | :list(_)  // These don't name a project.
  claim result

  is_turned_away(edit state, it => call.answer(edit it, asker))
}

pub fn rendering_routes_turn_outsiders_away(
  edit state: State,
  asker: Asker,
  call: RenderingCall,
) -> ProofOnly<Bool> fails nothing {
  proved require state.projects.role_of(asker.project, asker.caller.id) is none
  claim result

  is_turned_away(edit state, it => call.answer(edit it, asker))
}

pub fn chapter_routes_turn_outsiders_away(
  edit state: State,
  asker: Asker,
  call: ChapterCall,
) -> ProofOnly<Bool> fails nothing {
  proved require state.projects.role_of(asker.project, asker.caller.id) is none
  claim result

  is_turned_away(edit state, it => call.answer(it, asker))
}

pub fn draft_routes_turn_outsiders_away(
  edit state: State,
  asker: Asker,
  call: DraftCall,
) -> ProofOnly<Bool> fails nothing {
  proved require state.projects.role_of(asker.project, asker.caller.id) is none
  claim result

  is_turned_away(edit state, it => call.answer(edit it, asker))
}
