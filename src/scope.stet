// Ranges of chapters.
import json { Json }

// A prologue can be chapter 0.
pub type Chapter = Int where 0 <= it <= 1_000_000

// Both ends are included.
pub data Scope { first: Chapter, last: Chapter }
  where first <= last, "the first chapter can't be after the last"

pub Scope is Json

pub fn Scope.length(self) -> Int { @last - @first + 1 }
pub fn Scope.covers(self, chapter: Int) -> Bool { @first <= chapter <= @last }

pub fn Scope.overlaps(self, other: Scope) -> Bool { @first <= other.last and other.first <= @last }

// Whether there's a chapter for which neither scope would win.
pub fn Scope.ties_with(self, other: Scope) -> Bool {
  claim result
    == (@last - @first == other.last - other.first and any chapter: Int {
      @first <= chapter <= @last and other.first <= chapter <= other.last
    })

  // If they share any chapter, they share the later of their first chapters.
  later_start = max(@first, other.first)
  @length() == other.length() and @covers(later_start) and other.covers(later_start)
}

// Cuts the book into blocks as long as this scope, and says which one it begins in.
pub fn Scope.block(self) -> Int { @first / @length() }

pub proof fn ties_begin_in_nearby_blocks(one: Scope, other: Scope) {
  claim if one.ties_with(other) { one.block() - 1 <= other.block() <= one.block() + 1 }
}

test "scopes tie if they're equally long and share a chapter" {
  scope = Scope { first: 4, last: 6 }
  first = each(0..10)
  expect scope.ties_with(Scope { first, last: first + 2 }) == (2 <= first <= 6)
  expect not scope.ties_with(Scope { first, last: first + each(0, 1, 3) })
}
