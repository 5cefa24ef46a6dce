// The renderings that have been submitted, which everyone on a project can see.
import error
import server/store
import ./projects { Member, Projects }
import ./proposal { Proposal }
import ./rendering { Rendering, Stamp }
import ./words

// A project, the key of a term, and an id. So each term's renderings are next to each other.
type RowKey = (Text, Text, Text)

data RenderingIndexes { id: store.Index<(Text, Text)> }

RenderingIndexes is store.Indexes<RowKey, Rendering> {
  fn add_keys(edit self, key: RowKey, _rendering: Rendering) { @id.add_unique((key.0, key.2)) }
}

pub type Glossary {
  rows: store.Table<RowKey, Rendering, store.InMemory, RenderingIndexes> = store.Table(),
}

pub Glossary is store.Tables

pub fn Glossary.new() -> Glossary { Glossary {} }

const max_renderings = 50_000  // on each project

// ## Reading

pub fn Glossary.get(self, member: Member, id: Str) -> Rendering { @find(member, id).1 }

fn Glossary.find(self, member: Member, id: Str) -> (RowKey, Rendering) {
  claim if succeeds { result.0.0 == member.project_id and result.0.2 == id }
  claim if succeeds { @rows.row(result.0) == result.1 }

  error.found(@rows.find(it => it.id, (member.project_id, id)))
}

// ## Changing

pub fn Glossary.submit(
  edit self,
  member: Member,
  id: Str,
  take proposal: Proposal,
  now: Moment,
) -> Rendering {
  member.require_role(:translator)
  if @rows.count_under(member.project_id) >= max_renderings {
    fail error.conflict("This project's glossary is full.", code: "too_many_renderings")
  }

  key = (member.project_id, words.key(proposal.term), id)
  rendering = Rendering { proposal, submitted: Stamp { by: member.name, at: now } }
  @rows.insert(key, rendering)
  rendering
}

// ## Rules for every change

pub fn Glossary.nothing_was_reworded_or_lost(self, before: Glossary) -> Bool {
  @rows.all_changes(before.rows, (_, was, now) => {
    was is none or (now?.proposal == was?.proposal and now?.submitted == was?.submitted)
  })
}

pub fn Glossary.roles_were_respected(
  self,
  before: Glossary,
  teams: Projects,
  user_id: Str,
) -> Bool {
  @rows.all_changes(before.rows, ((project_id, _, _), was, _) => {
    was is not none or teams.role_of(project_id, user_id) == :translator
  })
}
