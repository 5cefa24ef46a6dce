// A rendering that has been submitted, and what has become of it.
import json { Json }
import server/store
import ./proposal { Proposal }
import ./word_keys { WordKeys }
import ./words { Note }

// Who did something, by name, and when.
pub data Stamp is Json { by: Text, at: Moment }

// A veto or a rejection.
pub data Objection is Json { by: Text, at: Moment, reason: Note }

// Nothing here comes from its time as a draft, such as when it was begun or how often it changed.
pub data Rendering {
  proposal: Proposal,
  keys: WordKeys,  // the proposal's, which are too slow to work out for every row in a search
  submitted: Stamp,
  approved: Stamp? = none,
  vetoed: Objection? = none,
  rejected: Objection? = none,
}

pub Rendering is store.Row {
  version = 2
  keys as "search_text"

  fn upgrade(take old: RenderingV1) -> Rendering {
    _ = old.search_text  // It's worked out again.
    Rendering {
      proposal: old.proposal,
      keys: word_keys.of(old.proposal),
      submitted: old.submitted,
      approved: old.approved,
      vetoed: old.vetoed,
    }
  }
}

// Its search text kept marks of layout.
data RenderingV1 {
  proposal: Proposal,
  search_text: Text,
  submitted: Stamp,
  approved: Stamp? = none,
  vetoed: Objection? = none,
}

pub RenderingV1 is store.Row

pub type Status = submitted | approved | vetoed | rejected

pub fn Rendering.status(self) -> Status {
  claim (result == :vetoed) == (@vetoed is not none)
  claim (result == :rejected) == (@rejected is not none and @vetoed is none)
  claim (result == :approved) == (@approved is not none and not @has_ended())

  if @vetoed is not none { return :vetoed }
  if @rejected is not none { return :rejected }
  if @approved is not none { :approved } else { :submitted }
}

pub spec fn Rendering.has_ended(self) -> Bool { @vetoed is not none or @rejected is not none }
