// Searching a project's renderings, and counting the matches.
part of glossary

// A rendering has to match every part that's given. `wanted` is a `words.key`.
pub data Filter { term: Phrase?, status: Status?, wanted: Text }

fn Filter.admits(self, rendering: Rendering) -> Bool {
  (@status is none or @status == rendering.status()) and rendering.keys.contain(@wanted)
}

// One page of the matches, in the order of their terms.
pub fn Glossary.search(
  self,
  member: Member,
  filter: Filter,
  paging: Paging,
) -> Page<(Text, Rendering)> {
  // Each is a rendering on the member's project, and matches.
  claim every item in result.items {
    any term: Text {
      key = (member.project_id, term, item.0)
      @rows.row(key) == item.1 and is_match(member.project_id, filter, key, item.1)
    }
  }

  @walk(member, filter.term).page(paging.from, paging.limit, (key, rendering) => {
    if filter.admits(rendering) { some((key.2, rendering)) } else { none }
  })
}

pub fn Glossary.count(self, member: Member, filter: Filter) -> Int {
  // It counts every match on the member's project, and nothing else.
  claim result == @matches_of(member.project_id, filter).size()

  var matches = 0
  spec var uncounted = @matches_of(member.project_id, filter)
  for row in @walk(member, filter.term) {
    invariant matches + uncounted.size() == @matches_of(member.project_id, filter).size()
    invariant every key: RowKey {
      uncounted.has(key)
        == (_rest.rows_left().get(key) is some(later)
          and is_match(member.project_id, filter, key, later))
    }

    spec uncounted = uncounted.without(row.key())
    if filter.admits(row.value()) { matches += 1 }
  }

  matches
}

// This doesn't call `admits` or `walk`, so as not to share their mistakes.
pub spec fn is_match(project_id: Str, filter: Filter, key: RowKey, rendering: Rendering) -> Bool {
  key.0 == project_id
    and (if filter.term is some(term) { key.1 == words.key(term) })
    and (if filter.status is some(status) { rendering.status() == status })
    and Str(rendering.keys).contains(filter.wanted)
}

pub spec fn Glossary.matches_of(
  self,
  project_id: Str,
  filter: Filter,
) -> SpecMap<RowKey, Rendering> {
  @rows.contents().filter((key, rendering) => is_match(project_id, filter, key, rendering))
}

fn Glossary.walk(self, member: Member, term: Phrase?) -> store.Iter<RowKey, Rendering> {
  from self
  claim not result.has_started
  claim identical(result.rows_left(), result.plan.rows)
  claim result.plan.is_exact and not result.plan.is_limited
  claim every key: RowKey {
    is_wanted = key.0 == member.project_id and (if term is some(only) { key.1 == words.key(only) })
    result.plan.rows.get(key) == if is_wanted { @rows.row(key) } else { none }
  }

  if term is some(only) {
    return @rows.all().under((member.project_id, words.key(only)))
  }

  @rows.all().under(member.project_id)
}
