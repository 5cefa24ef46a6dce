// A rendering that has been submitted, and what has become of it.
import json { Json }
import ./proposal { Proposal }
import ./words { Note }

// Who did something, by name, and when.
pub data Stamp is Json { by: Text, at: Moment }

pub data Veto is Json { by: Text, at: Moment, reason: Note }

// Nothing here comes from its time as a draft, such as when it was begun or how often it changed.
pub data Rendering {
  proposal: Proposal,
  search_text: Text,  // the proposal's, which is too slow to work out for every row in a search
  submitted: Stamp,
  approved: Stamp? = none,
  vetoed: Veto? = none,
}

pub type Status = submitted | approved | vetoed

pub fn Rendering.status(self) -> Status {
  claim (result == :vetoed) == (@vetoed is not none)
  claim (result == :approved) == (@approved is not none and @vetoed is none)

  if @vetoed is not none { :vetoed } else if @approved is not none { :approved } else { :submitted }
}
