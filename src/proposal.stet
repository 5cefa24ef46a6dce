import json { Json }
import ./scope { Scope }
import ./words { Note, Phrase }

// What a translator writes: that in these chapters, `term` should come out as `text`.
pub data Proposal { term: Phrase, text: Phrase, scope: Scope, note: Note = "" }
pub Proposal is Json
