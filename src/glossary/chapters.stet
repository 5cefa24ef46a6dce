// Reading a chapter at a time, for its glossary and for a check.
part of glossary

// Makes an item from each of a term's renderings and its id, in the order of a search.
pub fn Glossary.map_term<T: Owned>(
  self,
  member: Member,
  term_key: Str,
  to_item: fn(Str, Rendering) -> T,
) -> List<T> {
  @rows.all()
    .under((member.project_id, term_key))
    .map(row => row.read(it => to_item(row.key().2, it)))
}

// How a term is spelled in the first rendering that a search for it lists.
pub fn Glossary.first_spelling(self, member: Member, term_key: Str) -> Text? {
  claim if @is_well_filed() and result is some(term) { words.key(term) == term_key }

  row = try @rows.all().under((member.project_id, term_key)).first()
  row.value().proposal.term
}

// The keys of the terms that have a rendering for this chapter with one of these statuses, in
// order.
pub fn Glossary.terms_in(self, member: Member, chapter: Int, statuses: [Status]) -> List<Text> {
  claim every term in result { @has_term_in(member.project_id, term, chapter, statuses) }
  claim every key: RowKey {
    if key.0 == member.project_id and @rows.row(key) is some(it) and is_in(it, chapter, statuses) {
      result.has(key.1)
    }
  }

  claim is_ascending(result)

  var terms = List<Text>()
  for row in @rows.all().under(member.project_id) {
    invariant every key: RowKey {
      if key.0 == member.project_id
          and @rows.row(key) is some(it)
          and is_in(it, chapter, statuses) {
        _rest.rows_left().has(key) or terms.has(key.1)
      }
    }

    invariant every key: RowKey {
      if _rest.rows_left().has(key) {
        key.0 == member.project_id and every term in terms { term <= key.1 }
      }
    }

    is_wanted = row.read(it => statuses.has(it.status()) and it.proposal.scope.covers(chapter))
    term = row.key().1

    if is_wanted and terms.last() != term {
      prove @rows.row((member.project_id, term, row.key().2)) is some(it)
        and is_in(it, chapter, statuses)
      terms.push(term)
    }
  }

  terms
}

spec fn Glossary.has_term_in(
  self,
  project_id: Str,
  term_key: Str,
  chapter: Int,
  statuses: [Status],
) -> Bool {
  any id: Text {
    @rows.row((project_id, term_key, id)) is some(it) and is_in(it, chapter, statuses)
  }
}

spec fn is_in(rendering: Rendering, chapter: Int, statuses: [Status]) -> Bool {
  statuses.has(rendering.status())
    and rendering.proposal.scope.first <= chapter <= rendering.proposal.scope.last
}

spec fn is_ascending(terms: [Text]) -> Bool {
  every later in 0..terms.size {
    every earlier in 0..later { terms[earlier] < terms[later] }
  }
}

// Whether a term is still to come, for someone whose pages have got as far as `reached`.
spec fn is_to_come(term: Str, reached: Text?) -> Bool {
  if reached is some(last) { last < term }
}

// `total` counts the items on every page.
pub data ChapterPage { items: List<(Text, Rendering)>, total: Int, next: Text? }

// One page of the renderings that apply in a chapter, in the order of their terms.
//
// The cursor is a rendering's id, and the next page begins after its whole term. The store's own
// cursor would list that term again, if another of its renderings took over between the pages.
pub fn Glossary.chapter_page(self, member: Member, chapter: Int, paging: Paging) -> ChapterPage {
  spec reached = @term_of(member, paging.from)
  claim result.total == @terms_in(member, chapter, [:approved]).size
  claim every item in result.items {
    any term: Text { @look_up_key(member, term, chapter) == item }
  }

  // A term that was still to come is on this page, or is still to come after it.
  claim every term: Text {
    if @look_up_key(member, term, chapter) is some(item) and is_to_come(term, reached) {
      result.items.has(item)
        or (result.next is some(next) and is_to_come(term, @term_of(member, next)))
    }
  }

  // Each page gets further, so they come to an end.
  claim if result.next is some(next) {
    any term: Text {
      @rows.row((member.project_id, term, next)) is not none and is_to_come(term, reached)
    }
  }

  terms = @terms_in(member, chapter, [:approved])
  start = match @term_of(member, paging.from) {
    some(previous) => terms.partition_point(term => term <= previous)
    none => 0
  }

  end = min(start + paging.limit, terms.size)
  items = terms[start..end].map(
    term => @look_up_key(member, term, chapter)
      else panic("a term with an approved rendering has one that applies")
  )
  next = if end < terms.size { items.last()?.0 } else { none }

  ChapterPage { items, total: terms.size, next }
}
