import json { Json }
import ./scope { Scope }
import ./words { Note, Phrase }

// What a translator writes: that in these chapters, `term` should come out as `text`.
// `revises` is the id of a vetoed rendering that this is meant to replace.
pub data Proposal {
  term: Phrase,
  text: Phrase,
  scope: Scope,
  note: Note = "",
  revises: Text? = none,
}

pub Proposal is Json

// Whether the term or its rendering contains `wanted`, which is a `words.key`. Everything has "".
pub fn Proposal.mentions(self, wanted: Str) -> Bool {
  wanted.is_empty() or words.key(@term).contains(wanted) or words.key(@text).contains(wanted)
}
