import json { Json }
import ./scope { Scope }
import ./words { Note, Phrase }

// What a translator writes: that in these chapters, `term` should come out as `text`.
// `revises` is the id of a vetoed or rejected rendering that this is meant to replace.
pub data Proposal {
  term: Phrase,
  text: Phrase,
  scope: Scope,
  note: Note = "",
  revises: Text? = none,
}

pub Proposal is Json

// What a search looks through. No key has a line break, so a match is within one of the two.
pub fn Proposal.search_text(self) -> Text { "{words.key(@term)}\n{words.key(@text)}" }
