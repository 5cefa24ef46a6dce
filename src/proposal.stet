import json { Json }
import ./scope { Scope }
import ./words { NewPhrase, Note, Phrase }

// What a translator writes: that in these chapters, `term` should come out as `text`.
// `revises` is the id of a vetoed or rejected rendering that this is meant to replace.
pub data Proposal {
  term: Phrase,
  text: Phrase,
  scope: Scope,
  note: Note = "",
  revises: Text? = none,
}

pub Proposal is Json

// One that's being written now, as a request has it. Its words have to pass a rule that some stored
// ones wouldn't, so Proposal can't have that rule. The fields are repeated because a `where` on a
// whole Proposal can't tell the sender which field is wrong.
pub data NewProposal {
  term: NewPhrase,
  text: NewPhrase,
  scope: Scope,
  note: Note = "",
  revises: Text? = none,
}

pub NewProposal is Json

pub fn NewProposal.to_stored(self) -> Proposal {
  // The claims about saving a draft rest on this.
  claim result.term == @term and result.text == @text and result.scope == @scope
  claim result.note == @note and result.revises == @revises

  NewProposal { term, text, scope, note, revises } = self
  Proposal { term, text, scope, note, revises }
}
