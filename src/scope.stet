// Ranges of chapters.
import json { Json }

// A prologue can be chapter 0.
pub type Chapter = Int where 0 <= it <= 1_000_000

// Both ends are included.
pub data Scope { first: Chapter, last: Chapter }
  where first <= last, "the first chapter can't be after the last"

pub Scope is Json
