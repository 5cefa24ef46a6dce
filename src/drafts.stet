// Private drafts. They have a table of their own, with its own quota, and the only way into it is
// as the translator whose drafts they are. So nothing that anyone else is sent can depend on them.
import error
import server/store { Page }
import ./paging { Paging }
import ./projects { Member, Projects }
import ./proposal { NewProposal, Proposal }
import ./quotas { Quotas }
import ./word_keys
import ./words

// A project, a translator and an id.
type DraftKey = (Text, Text, Text)

data DraftIndexes { term: store.Index<(Text, Text, Text)> }

DraftIndexes is store.Indexes<DraftKey, Proposal> {
  fn add_keys(edit self, key: DraftKey, draft: Proposal) {
    @term.add((key.0, key.1, words.key(draft.term)))
  }
}

pub type Drafts {
  rows: store.Table<DraftKey, Proposal, store.InMemory, DraftIndexes> = store.Table(),
}

pub Drafts is store.Tables

pub fn Drafts.new() -> Drafts { Drafts {} }

pub fn Drafts.get(self, member: Member, id: Str) -> Proposal {
  claim succeeds == @has_own(member, id)
  claim if succeeds { @rows.row(own_key(member, id)) == result }

  error.found(@rows.get(key_of(member, id)))
}

// One page of the member's own drafts that contain `wanted`, in the order of their terms. `wanted`
// is a `words.key`.
pub fn Drafts.search(self, member: Member, wanted: Str, paging: Paging) -> Page<(Text, Proposal)> {
  claim succeeds == (member.role == :translator)
  claim if succeeds {
    every item in result.items {
      @rows.row((member.project_id, member.user_id, item.0)) == item.1
    }
  }

  shelf = shelf_of(member)
  page_of(@walk(shelf), shelf, wanted, paging)
}

type Walk = store.Iter<DraftKey, Proposal, store.InMemory, store.ByIndex<(Text, Text, Text)>>

// This is apart from `search` so that each has a short proof. As one, it was often not found.
fn page_of(
  take own: Walk,
  shelf: (Text, Text),
  wanted: Str,
  paging: Paging,
) -> Page<(Text, Proposal)> {
  require not own.has_started
  claim every item in result.items {
    (old own.plan).rows.get((shelf.0, shelf.1, item.0)) == item.1
  }

  own.page(paging.from, paging.limit, (key, draft) => listed(shelf, wanted, key, draft))
}

fn listed(shelf: (Text, Text), wanted: Str, key: DraftKey, draft: Proposal) -> (Text, Proposal)? {
  claim if result is some(item) { key == (shelf.0, shelf.1, item.0) and draft == item.1 }

  // A proof isn't told that a page keeps to an index's range, so that's checked here.
  if (key.0, key.1) != shelf { panic("a walk gives only the rows in its range") }
  if word_keys.of(draft).contain(wanted) { (key.2, draft) } else { none }
}

inline fn Drafts.walk(self, shelf: (Text, Text)) -> Walk {
  from self

  @rows.all_by(it => it.term).under(shelf)
}

// So the check in `listed` passes, as long as a page has only rows that its walk reaches.
pub fn a_walk_has_just_own_drafts(drafts: Drafts, shelf: (Text, Text)) -> ProofOnly<Bool> {
  claim result

  keys = drafts.walk(shelf).keys()
  proof_only(every key in keys { (key.0, key.1) == shelf })
}

// Returns the draft as it was stored.
pub fn Drafts.add(
  edit self,
  member: Member,
  id: Str,
  draft: NewProposal,
  quotas: Quotas,
) -> Proposal {
  // Only the member's own drafts on this project count against them.
  spec own_count = (old self).count_of(member.project_id, member.user_id)
  claim succeeds == (member.role == :translator and own_count < quotas.drafts)
  claim if succeeds {
    result == draft.to_stored() and @is_after_setting(old self, own_key(member, id), result)
  }

  if @rows.count_under(shelf_of(member)) >= quotas.drafts {
    fail error.conflict("You have too many drafts on this project.", code: "too_many_drafts")
  }

  stored = draft.to_stored()
  @rows.insert(key_of(member, id), stored)
  stored
}

// Returns the draft as it was stored.
pub fn Drafts.replace(edit self, member: Member, id: Str, draft: NewProposal) -> Proposal {
  claim succeeds == (old self).has_own(member, id)
  claim if succeeds {
    result == draft.to_stored() and @is_after_setting(old self, own_key(member, id), result)
  }

  _ = @get(member, id)
  stored = draft.to_stored()
  @rows.put(key_of(member, id), stored)
  stored
}

// Returns the draft that was removed.
pub fn Drafts.remove(edit self, member: Member, id: Str) -> Proposal {
  claim succeeds == (old self).has_own(member, id)
  claim if succeeds { result == (old self).rows.row(own_key(member, id)) }
  claim if succeeds { @is_after_setting(old self, own_key(member, id), none) }

  draft = @get(member, id)
  @rows.remove(key_of(member, id))
  draft
}

// What the keys of this member's drafts begin with. It refuses other roles before any row is read.
fn shelf_of(member: Member) -> (Text, Text) {
  claim succeeds == (member.role == :translator)
  claim if succeeds { result == (member.project_id, member.user_id) }

  member.require_role(:translator)
  (member.project_id, member.user_id)
}

fn key_of(member: Member, id: Str) -> DraftKey {
  (project_id, user_id) = shelf_of(member)
  (project_id, user_id, id)
}

// ## Words for claims

// This doesn't call `key_of`, so as not to share its mistakes.
spec fn own_key(member: Member, id: Str) -> DraftKey { (member.project_id, member.user_id, id) }

spec fn Drafts.has_own(self, member: Member, id: Str) -> Bool {
  member.role == :translator and @rows.row(own_key(member, id)) is not none
}

// Whether these are the drafts `before`, but with that one saved, or removed if it's none.
pub spec fn Drafts.is_after_setting(
  self,
  before: Drafts,
  key: (Text, Text, Text),
  draft: Proposal?,
) -> Bool {
  @rows.row(key) == draft and @differ_only_at(before, key)
}

pub spec fn Drafts.differ_only_at(self, others: Drafts, key: (Text, Text, Text)) -> Bool {
  @rows.differs_only_at(others.rows, key)
}

pub spec fn Drafts.row(self, key: (Text, Text, Text)) -> Proposal? { @rows.row(key) }

pub spec fn Drafts.count_of(self, project_id: Str, user_id: Str) -> Int {
  @rows.count_in(:under((project_id, user_id)))
}

// ## Rules for every change

pub fn Drafts.only_own_drafts_changed(self, before: Drafts, teams: Projects, user_id: Str) -> Bool {
  @rows.all_changes(before.rows, ((project_id, translator_id, _), _, _) => {
    translator_id == user_id and teams.role_of(project_id, user_id) == :translator
  })
}
