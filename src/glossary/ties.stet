// Two approved renderings of a term tie if their scopes overlap and are equally long.
part of glossary

// The scope of another approved rendering of the same term that would tie with this one. If there
// are several, it's the one with the lowest id.
fn Glossary.rival_scope(self, key: RowKey, scope: Scope) -> Scope? {
  claim (result is not none) == @has_rival(key, scope)

  (length, block) = (scope.length(), scope.block())
  nearby = @approved_in((key.0, key.1, length, block - 1))
    + @approved_in((key.0, key.1, length, block))
    + @approved_in((key.0, key.1, length, block + 1))

  prove every id: Text {
    if @rows.row((key.0, key.1, id)) is some(other) and other.status() == :approved {
      if other.proposal.scope.ties_with(scope) { nearby.has((key.0, key.1, id)) }
    }
  } by {
    if @rows.row((key.0, key.1, id)) is some(other) {
      ties_begin_in_nearby_blocks(other.proposal.scope, scope)
    }
  }

  rivals = nearby.filter(
    other => other != key and @rows.get(other)?.proposal.scope.ties_with(scope) == true
  )
  @rows.get(try rivals.min())?.proposal.scope
}

fn Glossary.approved_in(self, block: BlockKey) -> List<RowKey> {
  @rows.all_with_key(it => it.approved, block).keys()
}

pub spec fn Glossary.has_rival(self, key: RowKey, scope: Scope) -> Bool {
  any other_id: Text {
    other_id != key.2
      and @rows.row((key.0, key.1, other_id)) is some(other)
      and other.status() == :approved
      and other.proposal.scope.ties_with(scope)
  }
}

// This is about the whole glossary. It's proved of a new one, and that every change keeps it true.
pub spec fn Glossary.has_no_ties(self) -> Bool {
  every key: RowKey {
    if @rows.row(key) is some(rendering) and rendering.status() == :approved {
      not @has_rival(key, rendering.proposal.scope)
    }
  }
}

// This holds even of the first release's data, which may have ties after its upgrade.
spec fn Glossary.has_no_new_ties(self, before: Glossary) -> Bool {
  every key: RowKey {
    if @rows.row(key) is some(rendering) and rendering != before.rows.row(key) {
      not @has_rival(key, rendering.proposal.scope)
    }
  }
}

// The harm that a tie would do, stated without the test that refuses one: two renderings of a term
// that could both apply in a chapter are never equally narrow.
pub proof fn no_chapter_has_two_winners(glossary: Glossary, a: RowKey, b: RowKey, chapter: Int) {
  require glossary.is_well_filed(), glossary.has_no_ties(), a != b, a.0 == b.0

  claim if glossary.rows.row(a) is some(one) and glossary.rows.row(b) is some(other) {
    both_apply = is_in_force(one, chapter) and is_in_force(other, chapter)
    if both_apply and is_of_term(one, other.proposal.term) { span(one) != span(other) }
  }
}
