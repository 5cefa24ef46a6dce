// The renderings that have been submitted, which everyone on a project can see. This file has their
// table, and each part has one subject. Only submissions.stet and decisions.stet write a row.
part glossary/searches, glossary/lookups, glossary/chapters
part glossary/submissions, glossary/decisions, glossary/approval_lists
part glossary/ties, glossary/rules

import error
import json { Json }
import server/store { Page }
import ./paging { Paging }
import ./projects { Member, Projects, Role }
import ./proposal { Proposal }
import ./quotas { Quotas }
import ./rendering { Objection, Rendering, Stamp, Status }
import ./scope { Scope, ties_begin_in_nearby_blocks }
import ./word_keys { WordKeys }
import ./words { Note, Phrase }

// A project, the key of a term, and an id. So each term's renderings are next to each other.
type RowKey = (Text, Text, Text)

// A project, the key of a term, and a scope's length and block. Two approved renderings with the
// same one would tie, so a search for a tie has only a few rows to read.
type BlockKey = (Text, Text, Int, Int)

data RenderingIndexes { id: store.Index<(Text, Text)>, approved: store.Index<BlockKey> }

RenderingIndexes is store.Indexes<RowKey, Rendering> {
  fn add_keys(edit self, key: RowKey, rendering: Rendering) {
    @id.add_unique((key.0, key.2))
    scope = rendering.proposal.scope
    if rendering.status() == :approved {
      @approved.add((key.0, key.1, scope.length(), scope.block()))
    }
  }
}

pub type Glossary {
  rows: store.Table<RowKey, Rendering, store.InMemory, RenderingIndexes> = store.Table(),
}

pub Glossary is store.Tables { rows as store.key_version(2, by: refile) }

// In version 1, a term's key kept its marks of layout. This gives the term's new key, unless a mark
// stood between a Greek iota subscript and an accent: the old key can't tell that from a full iota.
fn refile(key: RowKey) -> RowKey? { (key.0, words.key(key.1), key.2) }

pub fn Glossary.new() -> Glossary { Glossary {} }

// ## Finding a rendering by its id

pub fn Glossary.get(self, member: Member, id: Str) -> Rendering {
  // It finds any rendering on the member's project, and no other.
  claim if succeeds { @has(member.project_id, id) }
  claim every term: Text {
    if @rows.row((member.project_id, term, id)) is some(wanted) { succeeds and result == wanted }
  }

  error.found(@find(member, id)).1
}

fn Glossary.find(self, member: Member, id: Str) -> (RowKey, Rendering)? {
  claim if result is some((key, found)) {
    key.0 == member.project_id and key.2 == id and @rows.row(key) == found
  }

  @rows.find(it => it.id, (member.project_id, id))
}

fn Glossary.term_of(self, member: Member, id: Str) -> Text? {
  claim every term: Text {
    (result == term) == (@rows.row((member.project_id, term, id)) is not none)
  }

  (key, _) = try @find(member, id)
  key.1
}

// ## Words for claims

pub spec fn Glossary.has(self, project_id: Str, id: Str) -> Bool {
  any term: Text { @rows.row((project_id, term, id)) is not none }
}

pub spec fn Glossary.row(self, key: RowKey) -> Rendering? { @rows.row(key) }

pub spec fn Glossary.differs_only_at(self, other: Glossary, key: RowKey) -> Bool {
  @rows.differs_only_at(other.rows, key)
}
