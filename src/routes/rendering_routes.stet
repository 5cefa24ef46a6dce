// The renderings that everyone on a project can see.
import error
import json { Json }
import server/http { Request, Response, SignedIn }
import server/saved_state { Tx }
import server/verbs { Verbs }
import ../glossary { Approvals, Ending, Filter, is_in_force, is_match, span }
import ../paging { Paging }
import ../rendering { Objection, Rendering, Stamp, Status }
import ../scope { Chapter, Scope }
import ../state { State, database }
import ../words { Note, Phrase, SearchText }
import ./requests

const approve_each_route = "POST /projects/:project/approve"

pub fn add_routes(edit router: http.Router<Text>) {
  router.read("GET /projects/:project/lookup", look_up)
  router.read("GET /projects/:project/renderings", search)
  router.read("GET /projects/:project/renderings/:id", show)
  router.write("POST /projects/:project/renderings/:id/approve", approve)
  router.write(approve_each_route, approve_each)
  router.write("POST /projects/:project/renderings/:id/veto", veto)
  router.write("POST /projects/:project/renderings/:id/reject", reject)
}

pub data RenderingReply {
  id: Text,
  term: Text,
  text: Text,
  scope: Scope,
  note: Text,
  revises: Text?,
  status: Status,
  submitted: Stamp,
  approved: Stamp?,
  vetoed: Objection?,
  rejected: Objection?,
}

pub RenderingReply is Json { writes_null = true }

// Whether a reply has this rendering's words, chapters, status and history.
spec fn RenderingReply.shows(self, rendering: Rendering) -> Bool {
  @term == rendering.proposal.term
    and @text == rendering.proposal.text
    and @scope == rendering.proposal.scope
    and @status == rendering.status()
    and @submitted == rendering.submitted
    and @approved == rendering.approved
    and @vetoed == rendering.vetoed
    and @rejected == rendering.rejected
}

pub fn rendering_reply(id: Str, rendering: Rendering) -> RenderingReply {
  claim result.id == id and result.shows(rendering)

  Rendering { proposal, submitted, approved, vetoed, rejected, .. } = rendering
  RenderingReply {
    id,
    term: proposal.term,
    text: proposal.text,
    scope: proposal.scope,
    note: proposal.note,
    revises: proposal.revises,
    status: rendering.status(),
    submitted,
    approved,
    vetoed,
    rejected,
  }
}

pub data Question is http.Query { term: Phrase, chapter: Chapter }

fn look_up(
  caller: SignedIn<Text>,
  request: Request,
  project: Str,
  asked: Question,
) -> RenderingReply {
  database.read(request, state => answer_look_up(state, caller, project, asked))
}

pub fn answer_look_up(
  state: State,
  caller: SignedIn<Text>,
  project: Str,
  asked: Question,
) -> RenderingReply {
  // The reply is an approved rendering of the term and the chapter that were asked about.
  claim if succeeds {
    state.glossary.row((project, words.key(asked.term), result.id)) is some(answer)
      and is_in_force(answer, asked.chapter)
      and result.shows(answer)
  }

  // If any could apply, everyone on the team gets a reply, and none is narrower than that.
  claim every other_id: Text {
    if state.glossary.row((project, words.key(asked.term), other_id)) is some(other) {
      if is_in_force(other, asked.chapter)
          and state.projects.role_of(project, caller.id) is not none {
        succeeds and result.scope.last - result.scope.first <= span(other)
      }
    }
  }

  member = state.projects.reader(caller, project)
  (id, rendering) = state.glossary.look_up(member, asked.term, asked.chapter)
    else fail error.new(404, "No approved rendering covers that chapter.", code: "no_rendering")

  rendering_reply(id, rendering)
}

pub data Search is http.Query { term: Phrase?, status: Status?, q: SearchText = "" }

// `total` counts the matches on every page.
pub data RenderingPage { renderings: List<RenderingReply>, total: Int, next: Text? }
pub RenderingPage is Json { writes_null = true }

fn search(
  caller: SignedIn<Text>,
  request: Request,
  project: Str,
  asked: Search,
  paging: Paging,
) -> RenderingPage {
  database.read(request, state => answer_search(state, caller, project, asked, paging))
}

pub fn answer_search(
  state: State,
  caller: SignedIn<Text>,
  project: Str,
  asked: Search,
  paging: Paging,
) -> RenderingPage {
  spec sought = Filter { term: asked.term, status: asked.status, wanted: words.key(asked.q) }
  claim succeeds == (state.projects.role_of(project, caller.id) is not none)
  claim if succeeds {
    result.total == state.glossary.matches_of(project, sought).size()
  }

  claim if succeeds {
    every reply in result.renderings {
      any term: Text {
        key = (project, term, reply.id)
        state.glossary.row(key) is some(found)
          and is_match(project, sought, key, found)
          and reply.shows(found)
      }
    }
  }

  member = state.projects.reader(caller, project)
  filter = Filter { term: asked.term, status: asked.status, wanted: words.key(asked.q) }
  page = state.glossary.search(member, filter, paging)
  RenderingPage {
    renderings: page.items.map(((id, rendering)) => rendering_reply(id, rendering)),
    total: state.glossary.count(member, filter),
    next: page.next,
  }
}

fn show(caller: SignedIn<Text>, request: Request, project: Str, id: Str) -> RenderingReply {
  database.read(request, state => answer_show(state, caller, project, id))
}

pub fn answer_show(state: State, caller: SignedIn<Text>, project: Str, id: Str) -> RenderingReply {
  rendering_reply(id, state.glossary.get(state.projects.reader(caller, project), id))
}

fn approve(caller: SignedIn<Text>, request: Request, project: Str, id: Str) -> Response {
  database.write(request, caller, (state, tx) => answer_approve(edit state, tx, project, id))
}

pub fn answer_approve(edit state: State, tx: Tx, project: Str, id: Str) -> Response {
  claim every term: Text {
    key = (project, term, id)
    if (old state).glossary.row(key) is some(wanted) {
      is_allowed = (old state).projects.role_of(project, tx.user_id) == :editor
        and wanted.status() == :submitted
        and not (old state).glossary.has_rival(key, wanted.proposal.scope)
      succeeds == is_allowed
        and (if succeeds {
          state.glossary.row(key)?.status() == :approved
            and state.glossary.differs_only_at((old state).glossary, key)
        })
    }
  }

  approved = state.glossary.approve(state.projects.writer(tx, project), id, tx.now)
  http.json_of(200, rendering_reply(id, approved))
}

const max_ids = 200

type Ids = List<Text>
  where 1 <= it.size <= max_ids and Set.of(it).size == it.size,
    "must have 1 to 200 ids, and none twice"

pub data Selection is Json { ids: Ids }

// A list that's too long gets 400, even if it's so long that the body isn't read.
pub fn too_large_refusal(request: Request) -> error.Error? {
  if request.route() != requests.path_of(approve_each_route) { return none }
  error.bad_request("The list can have up to {max_ids} ids, in {requests.max_body_kib} KiB.")
}

fn approve_each(
  caller: SignedIn<Text>,
  request: Request,
  project: Str,
  chosen: Selection,
) -> Response {
  database.write(request, caller, (state, tx) => {
    http.json_of(200, answer_approve_each(edit state, tx, project, chosen))
  })
}

pub fn answer_approve_each(
  edit state: State,
  tx: Tx,
  project: Str,
  chosen: Selection,
) -> Approvals {
  claim succeeds == ((old state).projects.role_of(project, tx.user_id) == :editor)
  claim if fails { identical(state, old state) }

  // Every id comes back exactly once, and no other does.
  claim if succeeds {
    every id: Text {
      result.approved.count(it => it == id) + result.skipped.count(it => it.id == id)
        == if chosen.ids.has(id) { 1 } else { 0 }
    }
  }

  // Those that are listed as approved now are, under the caller's name, and nothing else changes.
  claim identical(state, State { ..old state, glossary: state.glossary })
  claim if succeeds {
    (old state).projects.name_of(project, tx.user_id) is some(by)
      and state.glossary.has_just_approved((old state).glossary, project, result.approved, Stamp {
        by,
        at: tx.now,
      })
  }

  // None of them has words that the author had vetoed for any of its chapters.
  claim every key: (Text, Text, Text), other: (Text, Text, Text), chapter: Int {
    if succeeds
        and (old state).glossary.is_well_filed()
        and key.0 == project
        and result.approved.has(key.2) {
      not (old state).glossary.would_undo_veto(key, other, chapter)
    }
  } by {
    glossary.only_a_repeat_undoes_a_veto((old state).glossary, key, other, chapter)
  }

  // None is skipped that could have been approved, unless it repeats a veto.
  claim if succeeds {
    every id in chosen.ids {
      not state.glossary.could_approve(project, id)
        or (old state).glossary.repeats_a_veto(project, id)
    }
  }

  state.glossary.approve_each(state.projects.writer(tx, project), chosen.ids, tx.now)
}

pub data Grounds is Json { reason: Note = "" }

fn veto(caller: SignedIn<Text>, request: Request, project: Str, id: Str, why: Grounds) -> Response {
  database.write(request, caller, (state, tx) => {
    answer_end(edit state, edit tx, project, id, :veto, why)
  })
}

fn reject(
  caller: SignedIn<Text>,
  request: Request,
  project: Str,
  id: Str,
  why: Grounds,
) -> Response {
  database.write(request, caller, (state, tx) => {
    answer_end(edit state, edit tx, project, id, :rejection, why)
  })
}

pub fn answer_end(
  edit state: State,
  edit tx: Tx,
  project: Str,
  id: Str,
  ending: Ending,
  why: Grounds,
) -> Response {
  spec role = (old state).projects.role_of(project, (old tx).user_id)
  claim every term: Text {
    if (old state).glossary.row((project, term, id)) is some(unwanted) {
      match ending {
        :veto => succeeds == (role == :author and not unwanted.has_ended())
        :rejection => succeeds == (role == :editor and not unwanted.has_ended())
      }
    }
  }

  claim every term: Text {
    key = (project, term, id)
    if succeeds and (old state).glossary.row(key) is not none {
      objection = match ending {
        :veto => state.glossary.row(key)?.vetoed
        :rejection => state.glossary.row(key)?.rejected
      }

      objection?.reason == why.reason and state.glossary.differs_only_at((old state).glossary, key)
    }
  }

  ended = state.glossary.end(state.projects.writer(tx, project), id, ending, why.reason, tx.now)
  tx.allow_when_full()  // or anyone could hold off a veto or a rejection by filling the server
  http.json_of(200, rendering_reply(id, ended))
}
