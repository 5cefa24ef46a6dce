// Which rendering applies to a term in a chapter.
part of glossary

// The rendering that applies to a term in a chapter, with its id.
pub fn Glossary.look_up(self, member: Member, term: Str, chapter: Int) -> (Text, Rendering)? {
  claim result == @look_up_key(member, words.key(term), chapter)

  // That function's claims also go by each rendering's own term, wherever in the project it's
  // stored.
  claim if @is_well_filed() and result is some((_, answer)) { is_of_term(answer, term) }
  claim every key: RowKey {
    if @is_well_filed() and @has_no_ties() and key.0 == member.project_id {
      if @rows.row(key) is some(other) and is_of_term(other, term) and is_in_force(other, chapter) {
        result is some((id, answer)) and (key.2 == id or span(answer) < span(other))
      }
    }
  }

  @look_up_key(member, words.key(term), chapter)
}

// Every route that says which rendering applies asks this, so they can't disagree.
pub fn Glossary.look_up_key(
  self,
  member: Member,
  term_key: Str,
  chapter: Int,
) -> (Text, Rendering)? {
  spec shelf = (member.project_id, term_key)

  // The answer is one of this term's approved renderings, and covers the chapter.
  claim if result is some((id, answer)) {
    @rows.row((shelf.0, shelf.1, id)) == answer and is_in_force(answer, chapter)
  }

  // If any could apply there's an answer, and every other that could is wider.
  claim every other_id: Text {
    if @rows.row((shelf.0, shelf.1, other_id)) is some(other) and is_in_force(other, chapter) {
      result is some((id, answer))
        and span(answer) <= span(other)
        and (if @has_no_ties() and other_id != id { span(answer) < span(other) })
    }
  }

  var best: (Text, Rendering)? = none
  for row in @rows.all().under((member.project_id, term_key)) {
    invariant every seen_id: Text {
      key = (shelf.0, shelf.1, seen_id)
      if @rows.row(key) is some(seen) and is_in_force(seen, chapter) {
        _rest.rows_left().has(key) or (best is some((_, leader)) and span(leader) <= span(seen))
      }
    }

    rendering = row.value()
    scope = rendering.proposal.scope
    if rendering.status() != :approved or not scope.covers(chapter) { continue }
    if best is some((_, so_far)) and so_far.proposal.scope.length() <= scope.length() { continue }
    best = (row.key().2, rendering)
  }

  best
}

spec fn is_of_term(rendering: Rendering, term: Str) -> Bool {
  words.key(rendering.proposal.term) == words.key(term)
}

// These two use the stored fields, and not the code's helpers, so as not to share their mistakes.
pub spec fn is_in_force(rendering: Rendering, chapter: Int) -> Bool {
  rendering.approved is not none
    and rendering.vetoed is none
    and rendering.rejected is none
    and rendering.proposal.scope.first <= chapter <= rendering.proposal.scope.last
}

pub spec fn span(rendering: Rendering) -> Int {
  rendering.proposal.scope.last - rendering.proposal.scope.first
}
