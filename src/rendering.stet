// A rendering that has been submitted, and what has become of it.
import json { Json }
import ./proposal { Proposal }

// Who did something, by name, and when.
pub data Stamp is Json { by: Text, at: Moment }

// Nothing here comes from its time as a draft, such as when it was begun or how often it changed.
pub data Rendering { proposal: Proposal, submitted: Stamp, approved: Stamp? = none }

pub type Status = submitted | approved

pub fn Rendering.status(self) -> Status {
  claim (result == :approved) == (@approved is not none)

  if @approved is not none { :approved } else { :submitted }
}
