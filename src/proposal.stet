import json { Json }
import ./scope { Scope }
import ./words { Note, Phrase }

// What a translator writes: that in these chapters, `term` should come out as `text`.
// `revises` is the id of a vetoed or rejected rendering that this is meant to replace.
pub data Proposal {
  term: Phrase,
  text: Phrase,
  scope: Scope,
  note: Note = "",
  revises: Text? = none,
}

pub Proposal is Json

// One that's being written now, so its term and its text are each a `words.NewPhrase`.
pub type NewProposal = Proposal
  where words.is_legible(it.term) and words.is_legible(it.text),
    "the term and the text must each be one line, and not invisible"

// What a search looks through. No key has a line break, so a match is within one of the two.
pub fn Proposal.search_text(self) -> Text { "{words.key(@term)}\n{words.key(@text)}" }
