// Private drafts. They have a table of their own, with its own quota, and the only way into it is
// as the translator whose drafts they are. So nothing that anyone else is sent can depend on them.
import error
import server/store { Page }
import ./paging { Paging }
import ./projects { Member, Projects }
import ./proposal { Proposal }
import ./words

// A project, a translator and an id.
type DraftKey = (Text, Text, Text)

data DraftIndexes { term: store.Index<(Text, Text, Text)> }

DraftIndexes is store.Indexes<DraftKey, Proposal> {
  fn add_keys(edit self, key: DraftKey, draft: Proposal) {
    @term.add((key.0, key.1, words.key(draft.term)))
  }
}

pub type Drafts {
  rows: store.Table<DraftKey, Proposal, store.InMemory, DraftIndexes> = store.Table(),
}

pub Drafts is store.Tables

pub fn Drafts.new() -> Drafts { Drafts {} }

const max_drafts = 10_000  // for each translator on each project

pub fn Drafts.get(self, member: Member, id: Str) -> Proposal {
  claim if member.role != :translator { fails }
  claim if succeeds { @rows.row((member.project_id, member.user_id, id)) == result }

  error.found(@rows.get(key_of(member, id)))
}

// The member's own drafts, in the order of their terms.
pub fn Drafts.page<T: Owned>(
  self,
  member: Member,
  paging: Paging,
  to_item: fn(Str, Proposal) -> T?,
) -> Page<T> {
  claim if member.role != :translator { fails }

  own = @rows.all_by(it => it.term).under(shelf_of(member))
  own.page(paging.from, paging.limit, (key, draft) => to_item(key.2, draft))
}

pub fn Drafts.add(edit self, member: Member, id: Str, take draft: Proposal) {
  if @rows.count_under(shelf_of(member)) >= max_drafts {
    fail error.conflict("You have too many drafts on this project.", code: "too_many_drafts")
  }

  @rows.insert(key_of(member, id), draft)
}

pub fn Drafts.replace(edit self, member: Member, id: Str, take draft: Proposal) {
  _ = @get(member, id)
  @rows.put(key_of(member, id), draft)
}

// Returns the draft that was removed.
pub fn Drafts.remove(edit self, member: Member, id: Str) -> Proposal {
  draft = @get(member, id)
  @rows.remove(key_of(member, id))
  draft
}

// What the keys of this member's drafts begin with. It refuses other roles before any row is read.
fn shelf_of(member: Member) -> (Text, Text) {
  member.require_role(:translator)
  (member.project_id, member.user_id)
}

fn key_of(member: Member, id: Str) -> DraftKey {
  (project_id, user_id) = shelf_of(member)
  (project_id, user_id, id)
}

// ## Rules for every change

pub fn Drafts.only_own_drafts_changed(self, before: Drafts, teams: Projects, user_id: Str) -> Bool {
  @rows.all_changes(before.rows, ((project_id, translator_id, _), _, _) => {
    translator_id == user_id and teams.role_of(project_id, user_id) == :translator
  })
}
