// The renderings that have been submitted, which everyone on a project can see.
import error
import json { Json }
import server/store { Page }
import ./paging { Paging }
import ./projects { Member, Projects }
import ./proposal { Proposal }
import ./quotas { Quotas }
import ./rendering { Rejection, Rendering, Stamp, Status, Veto }
import ./scope { Scope, ties_begin_in_nearby_blocks }
import ./words { Note, Phrase }

// A project, the key of a term, and an id. So each term's renderings are next to each other.
type RowKey = (Text, Text, Text)

// A project, the key of a term, and a scope's length and block. Two approved renderings with the
// same one would tie, so a search for a tie has only a few rows to read.
type BlockKey = (Text, Text, Int, Int)

data RenderingIndexes { id: store.Index<(Text, Text)>, approved: store.Index<BlockKey> }

RenderingIndexes is store.Indexes<RowKey, Rendering> {
  fn add_keys(edit self, key: RowKey, rendering: Rendering) {
    @id.add_unique((key.0, key.2))
    scope = rendering.proposal.scope
    if rendering.status() == :approved {
      @approved.add((key.0, key.1, scope.length(), scope.block()))
    }
  }
}

pub type Glossary {
  rows: store.Table<RowKey, Rendering, store.InMemory, RenderingIndexes> = store.Table(),
}

pub Glossary is store.Tables { rows as store.key_version(2, by: refile) }

// In version 1, a term's key kept its marks of layout. This gives the term's new key, unless a mark
// stood between a Greek iota subscript and an accent: the old key can't tell that from a full iota.
fn refile(key: RowKey) -> RowKey? { (key.0, words.key(key.1), key.2) }

pub fn Glossary.new() -> Glossary { Glossary {} }

// ## Reading

pub fn Glossary.get(self, member: Member, id: Str) -> Rendering {
  // It finds any rendering on the member's project, and no other.
  claim if succeeds { @has(member.project_id, id) }
  claim every term: Text {
    if @rows.row((member.project_id, term, id)) is some(wanted) { succeeds and result == wanted }
  }

  @find(member, id).1
}

fn Glossary.find(self, member: Member, id: Str) -> (RowKey, Rendering) {
  claim if succeeds { result.0.0 == member.project_id and result.0.2 == id }
  claim if succeeds { @rows.row(result.0) == result.1 }

  error.found(@rows.find(it => it.id, (member.project_id, id)))
}

pub spec fn Glossary.has(self, project_id: Str, id: Str) -> Bool {
  any term: Text { @rows.row((project_id, term, id)) is not none }
}

pub spec fn Glossary.row(self, key: RowKey) -> Rendering? { @rows.row(key) }

pub spec fn Glossary.differs_only_at(self, other: Glossary, key: RowKey) -> Bool {
  @rows.differs_only_at(other.rows, key)
}

// A rendering has to match every part that's given. `wanted` is a `words.key`.
pub data Filter { term: Phrase?, status: Status?, wanted: Text }

fn Filter.admits(self, rendering: Rendering) -> Bool {
  (@status is none or @status == rendering.status()) and rendering.search_text.contains(@wanted)
}

// One page of the matches, in the order of their terms.
pub fn Glossary.search(
  self,
  member: Member,
  filter: Filter,
  paging: Paging,
) -> Page<(Text, Rendering)> {
  // Each is a rendering on the member's project, and matches.
  claim every item in result.items {
    any term: Text {
      key = (member.project_id, term, item.0)
      @rows.row(key) == item.1 and is_match(member.project_id, filter, key, item.1)
    }
  }

  @walk(member, filter.term).page(paging.from, paging.limit, (key, rendering) => {
    if filter.admits(rendering) { some((key.2, rendering)) } else { none }
  })
}

pub fn Glossary.count(self, member: Member, filter: Filter) -> Int {
  // It counts every match on the member's project, and nothing else.
  claim result == @matches_of(member.project_id, filter).size()

  var matches = 0
  spec var uncounted = @matches_of(member.project_id, filter)
  for row in @walk(member, filter.term) {
    invariant matches + uncounted.size() == @matches_of(member.project_id, filter).size()
    invariant every key: RowKey {
      uncounted.has(key)
        == (_rest.rows_left().get(key) is some(later)
          and is_match(member.project_id, filter, key, later))
    }

    spec uncounted = uncounted.without(row.key())
    if filter.admits(row.value()) { matches += 1 }
  }

  matches
}

// This doesn't call `admits` or `walk`, so as not to share their mistakes.
pub spec fn is_match(project_id: Str, filter: Filter, key: RowKey, rendering: Rendering) -> Bool {
  key.0 == project_id
    and (if filter.term is some(term) { key.1 == words.key(term) })
    and (if filter.status is some(status) { rendering.status() == status })
    and rendering.search_text.contains(filter.wanted)
}

pub spec fn Glossary.matches_of(
  self,
  project_id: Str,
  filter: Filter,
) -> SpecMap<RowKey, Rendering> {
  @rows.contents().filter((key, rendering) => is_match(project_id, filter, key, rendering))
}

fn Glossary.walk(self, member: Member, term: Phrase?) -> store.Iter<RowKey, Rendering> {
  from self
  claim not result.has_started
  claim identical(result.rows_left(), result.plan.rows)
  claim result.plan.is_exact and not result.plan.is_limited
  claim every key: RowKey {
    is_wanted = key.0 == member.project_id and (if term is some(only) { key.1 == words.key(only) })
    result.plan.rows.get(key) == if is_wanted { @rows.row(key) } else { none }
  }

  if term is some(only) {
    return @rows.all().under((member.project_id, words.key(only)))
  }

  @rows.all().under(member.project_id)
}

// A revision has to name a vetoed or rejected rendering of its own term. Both are final, so one
// that passes when it's drafted is still right when it's submitted. The link goes just one way,
// since a mark on the revised rendering would tell the author about the draft.
pub fn Glossary.check_revision(self, member: Member, proposal: Proposal) {
  claim succeeds == @may_revise(member.project_id, words.key(proposal.term), proposal.revises)

  id = proposal.revises else return
  status = @rows.get((member.project_id, words.key(proposal.term), id))?.status()
  if status != :vetoed and status != :rejected {
    fail error.new(
      422,
      "Only a vetoed or rejected rendering of the same term can be revised.",
      code: "not_revisable",
    )
  }
}

pub spec fn Glossary.may_revise(self, project_id: Str, term_key: Str, revises: Text?) -> Bool {
  id = revises else return true
  @rows.row((project_id, term_key, id)) is some(revised) and revised.has_ended()
}

// The rendering that applies to a term in a chapter, with its id.
pub fn Glossary.look_up(self, member: Member, term: Str, chapter: Int) -> (Text, Rendering)? {
  claim result == @look_up_key(member, words.key(term), chapter)

  // That function's claims also go by each rendering's own term, wherever in the project it's
  // stored.
  claim if @is_well_filed() and result is some((_, answer)) { is_of_term(answer, term) }
  claim every key: RowKey {
    if @is_well_filed() and @has_no_ties() and key.0 == member.project_id {
      if @rows.row(key) is some(other) and is_of_term(other, term) and is_in_force(other, chapter) {
        result is some((id, answer)) and (key.2 == id or span(answer) < span(other))
      }
    }
  }

  @look_up_key(member, words.key(term), chapter)
}

// Every route that says which rendering applies asks this, so they can't disagree.
pub fn Glossary.look_up_key(
  self,
  member: Member,
  term_key: Str,
  chapter: Int,
) -> (Text, Rendering)? {
  spec shelf = (member.project_id, term_key)

  // The answer is one of this term's approved renderings, and covers the chapter.
  claim if result is some((id, answer)) {
    @rows.row((shelf.0, shelf.1, id)) == answer and is_in_force(answer, chapter)
  }

  // If any could apply there's an answer, and every other that could is wider.
  claim every other_id: Text {
    if @rows.row((shelf.0, shelf.1, other_id)) is some(other) and is_in_force(other, chapter) {
      result is some((id, answer))
        and span(answer) <= span(other)
        and (if @has_no_ties() and other_id != id { span(answer) < span(other) })
    }
  }

  var best: (Text, Rendering)? = none
  for row in @rows.all().under((member.project_id, term_key)) {
    invariant every seen_id: Text {
      key = (shelf.0, shelf.1, seen_id)
      if @rows.row(key) is some(seen) and is_in_force(seen, chapter) {
        _rest.rows_left().has(key) or (best is some((_, leader)) and span(leader) <= span(seen))
      }
    }

    rendering = row.value()
    scope = rendering.proposal.scope
    if rendering.status() != :approved or not scope.covers(chapter) { continue }
    if best is some((_, so_far)) and so_far.proposal.scope.length() <= scope.length() { continue }
    best = (row.key().2, rendering)
  }

  best
}

spec fn is_of_term(rendering: Rendering, term: Str) -> Bool {
  words.key(rendering.proposal.term) == words.key(term)
}

// These two use the stored fields, and not the code's helpers, so as not to share their mistakes.
pub spec fn is_in_force(rendering: Rendering, chapter: Int) -> Bool {
  rendering.approved is not none
    and rendering.vetoed is none
    and rendering.rejected is none
    and rendering.proposal.scope.first <= chapter <= rendering.proposal.scope.last
}

pub spec fn span(rendering: Rendering) -> Int {
  rendering.proposal.scope.last - rendering.proposal.scope.first
}

// ## Reading a chapter at a time

// Makes an item from each of a term's renderings and its id, in the order of a search.
pub fn Glossary.map_term<T: Owned>(
  self,
  member: Member,
  term_key: Str,
  to_item: fn(Str, Rendering) -> T,
) -> List<T> {
  @rows.all()
    .under((member.project_id, term_key))
    .map(row => row.read(it => to_item(row.key().2, it)))
}

// How a term is spelled in the first rendering that a search for it lists.
pub fn Glossary.first_spelling(self, member: Member, term_key: Str) -> Text? {
  claim if @is_well_filed() and result is some(term) { words.key(term) == term_key }

  row = try @rows.all().under((member.project_id, term_key)).first()
  row.value().proposal.term
}

// The keys of the terms that have a rendering for this chapter with one of these statuses, in
// order.
pub fn Glossary.terms_in(self, member: Member, chapter: Int, statuses: [Status]) -> List<Text> {
  claim every term in result { @has_term_in(member.project_id, term, chapter, statuses) }
  claim every key: RowKey {
    if key.0 == member.project_id and @rows.row(key) is some(it) and is_in(it, chapter, statuses) {
      result.has(key.1)
    }
  }

  claim is_ascending(result)

  var terms = List<Text>()
  for row in @rows.all().under(member.project_id) {
    invariant every key: RowKey {
      if key.0 == member.project_id
          and @rows.row(key) is some(it)
          and is_in(it, chapter, statuses) {
        _rest.rows_left().has(key) or terms.has(key.1)
      }
    }

    invariant every key: RowKey {
      if _rest.rows_left().has(key) {
        key.0 == member.project_id and every term in terms { term <= key.1 }
      }
    }

    is_wanted = row.read(it => statuses.has(it.status()) and it.proposal.scope.covers(chapter))
    term = row.key().1

    if is_wanted and terms.last() != term {
      prove @rows.row((member.project_id, term, row.key().2)) is some(it)
        and is_in(it, chapter, statuses)
      terms.push(term)
    }
  }

  terms
}

spec fn Glossary.has_term_in(
  self,
  project_id: Str,
  term_key: Str,
  chapter: Int,
  statuses: [Status],
) -> Bool {
  any id: Text {
    @rows.row((project_id, term_key, id)) is some(it) and is_in(it, chapter, statuses)
  }
}

spec fn is_in(rendering: Rendering, chapter: Int, statuses: [Status]) -> Bool {
  statuses.has(rendering.status())
    and rendering.proposal.scope.first <= chapter <= rendering.proposal.scope.last
}

spec fn is_ascending(terms: [Text]) -> Bool {
  every later in 0..terms.size {
    every earlier in 0..later { terms[earlier] < terms[later] }
  }
}

// Whether a term is still to come, for someone whose pages have got as far as `reached`.
spec fn is_to_come(term: Str, reached: Text?) -> Bool {
  if reached is some(last) { last < term }
}

// `total` counts the items on every page.
pub data ChapterPage { items: List<(Text, Rendering)>, total: Int, next: Text? }

// One page of the renderings that apply in a chapter, in the order of their terms.
//
// The cursor is a rendering's id, and the next page begins after its whole term. The store's own
// cursor would list that term again, if another of its renderings took over between the pages.
pub fn Glossary.chapter_page(self, member: Member, chapter: Int, paging: Paging) -> ChapterPage {
  spec reached = @term_of(member, paging.from)
  claim result.total == @terms_in(member, chapter, [:approved]).size
  claim every item in result.items {
    any term: Text { @look_up_key(member, term, chapter) == item }
  }

  // A term that was still to come is on this page, or is still to come after it.
  claim every term: Text {
    if @look_up_key(member, term, chapter) is some(item) and is_to_come(term, reached) {
      result.items.has(item)
        or (result.next is some(next) and is_to_come(term, @term_of(member, next)))
    }
  }

  // Each page gets further, so they come to an end.
  claim if result.next is some(next) {
    any term: Text {
      @rows.row((member.project_id, term, next)) is not none and is_to_come(term, reached)
    }
  }

  terms = @terms_in(member, chapter, [:approved])
  start = match @term_of(member, paging.from) {
    some(previous) => terms.partition_point(term => term <= previous)
    none => 0
  }

  end = min(start + paging.limit, terms.size)
  items = terms[start..end].map(
    term => @look_up_key(member, term, chapter)
      else panic("a term with an approved rendering has one that applies")
  )
  next = if end < terms.size { items.last()?.0 } else { none }

  ChapterPage { items, total: terms.size, next }
}

fn Glossary.term_of(self, member: Member, id: Str) -> Text? {
  claim every term: Text {
    (result == term) == (@rows.row((member.project_id, term, id)) is not none)
  }

  (key, _) = try @rows.find(it => it.id, (member.project_id, id))
  key.1
}

// ## Changing

pub fn Glossary.submit(
  edit self,
  member: Member,
  id: Str,
  take proposal: Proposal,
  now: Moment,
  quotas: Quotas,
) -> Rendering {
  // Only submitted renderings count toward a quota, and only this project's.
  spec place = (member.project_id, words.key((old proposal).term), id)
  claim succeeds
    == (member.role == :translator
      and (old self).rows.count_under(place.0) < quotas.renderings
      and (old self).rows.count_under((place.0, place.1)) < quotas.renderings_of_term)

  // It's filed where a lookup of its term will search, and no other rendering is touched.
  claim if succeeds {
    @rows.row(place) == result and @rows.differs_only_at((old self).rows, place)
  }

  claim if succeeds {
    result.proposal == old proposal and result.status() == :submitted
  }

  claim if fails { identical(self, old self) }

  member.require_role(:translator)
  if @rows.count_under(member.project_id) >= quotas.renderings {
    fail error.conflict("This project's glossary is full.", code: "too_many_renderings")
  }

  key = (member.project_id, words.key(proposal.term), id)
  if @rows.count_under((key.0, key.1)) >= quotas.renderings_of_term {
    fail error.conflict("This term has too many renderings.", code: "too_many_of_term")
  }

  search_text = proposal.search_text()
  rendering = Rendering { proposal, search_text, submitted: Stamp { by: member.name, at: now } }
  @rows.insert(key, rendering)
  rendering
}

pub fn Glossary.approve(edit self, member: Member, id: Str, now: Moment) -> Rendering {
  // It's refused only for the reasons that the spec gives.
  claim every term: Text {
    if (old self).rows.row((member.project_id, term, id)) is some(wanted) {
      succeeds
        == (member.role == :editor
          and wanted.status() == :submitted
          and not (old self).has_rival((member.project_id, term, id), wanted.proposal.scope))
    }
  }

  // Then that rendering is approved, with nothing else about it changed, and no other is touched.
  claim every term: Text {
    key = (member.project_id, term, id)
    if succeeds and (old self).rows.row(key) is some(wanted) {
      result == Rendering { ..wanted, approved: Stamp { by: member.name, at: now } }
        and @rows.row(key) == result
        and @rows.differs_only_at((old self).rows, key)
    }
  }

  claim if succeeds { (old self).has(member.project_id, id) }
  claim if succeeds { result.status() == :approved }
  claim if fails { identical(self, old self) }

  member.require_role(:editor)
  (key, found) = @find(member, id)
  match found.status() {
    :submitted => {}
    :approved => fail error.conflict("It's already approved.", code: "already_approved")
    :vetoed => fail error.conflict("The author has vetoed it.", code: "vetoed")
    :rejected => fail error.conflict("An editor has rejected it.", code: "rejected")
  }

  if @rival_scope(key, found.proposal.scope) is some(rival) {
    fail error.conflict(
      "An approved rendering of this term covers chapters {rival.first} to {rival.last}, which is an overlapping scope of the same length.",
      code: "scope_tie",
    )
  }

  approved = Rendering { ..found, approved: Stamp { by: member.name, at: now } }
  @rows.put(key, approved)
  approved
}

// `error` is `vetoed_before`, or the code that approving just that id would have been refused with.
pub data Skipped { id: Text, error: Text }
pub data Approvals is Json { approved: List<Text> = [], skipped: List<Skipped> = [] }

// Approves each id in turn, so one is skipped if it would tie with an earlier one.
pub fn Glossary.approve_each(edit self, member: Member, ids: [Text], now: Moment) -> Approvals {
  spec stamp = Stamp { by: member.name, at: now }
  claim succeeds == (member.role == :editor)
  claim if fails { identical(self, old self) }
  claim if succeeds { result.accounts_for(ids) }
  claim if succeeds {
    @has_just_approved(old self, member.project_id, result.approved, stamp)
  }

  claim if succeeds {
    every id in result.approved { not (old self).repeats_a_veto(member.project_id, id) }
  }

  claim if succeeds {
    every id in ids {
      (old self).repeats_a_veto(member.project_id, id) or not @could_approve(member.project_id, id)
    }
  }

  claim @has_no_new_ties(old self)

  member.require_role(:editor)
  vetoed_before = @repeated_vetoes(member, ids)
  var approvals = Approvals {}
  for at, id in ids {
    invariant approvals.accounts_for(ids[..at])
    invariant @has_just_approved(old self, member.project_id, approvals.approved, stamp)
    invariant every done in approvals.approved {
      not (old self).repeats_a_veto(member.project_id, done)
    }

    invariant every done in ids[..at] {
      vetoed_before.has(done) or not @could_approve(member.project_id, done)
    }

    invariant @has_no_new_ties(old self)

    if vetoed_before.has(id) {
      approvals.skipped.push(Skipped { id, error: "vetoed_before" })
      continue
    }

    _ = @approve(member, id, now) catch refusal {
      // A 404 has no code until it's sent.
      code = if refusal.status == 404 { "not_found" } else { refusal.client_code() }
      approvals.skipped.push(Skipped { id, error: code })
      continue
    }

    approvals.approved.push(id)
  }

  approvals
}

// Whether each id is in the two lists just as often as it was sent.
spec fn Approvals.accounts_for(self, ids: [Text]) -> Bool {
  every id: Text {
    @approved.count(it => it == id) + @skipped.count(it => it.id == id) == ids.count(it => it == id)
  }
}

// Whether these renderings were submitted and now have this approval, and nothing else differs.
pub spec fn Glossary.has_just_approved(
  self,
  before: Glossary,
  project_id: Str,
  ids: [Text],
  stamp: Stamp,
) -> Bool {
  (every id in ids { before.has(project_id, id) }) and every key: RowKey {
    if key.0 == project_id and ids.has(key.2) and before.rows.row(key) is some(was) {
      was.status() == :submitted and @rows.row(key) == Rendering { ..was, approved: stamp }
    } else {
      @rows.row(key) == before.rows.row(key)
    }
  }
}

// Whether a rendering is submitted, and would make no tie.
pub spec fn Glossary.could_approve(self, project_id: Str, id: Str) -> Bool {
  any term: Text {
    @rows.row((project_id, term, id)) is some(it)
      and it.status() == :submitted
      and not @has_rival((project_id, term, id), it.proposal.scope)
  }
}

pub fn Glossary.veto(edit self, member: Member, id: Str, reason: Note, now: Moment) -> Rendering {
  // An author can veto anything that's submitted or approved.
  claim every term: Text {
    if (old self).rows.row((member.project_id, term, id)) is some(unwanted) {
      succeeds == (member.role == :author and not unwanted.has_ended())
    }
  }

  // Then that rendering is vetoed, with nothing else about it changed, and no other is touched.
  claim every term: Text {
    key = (member.project_id, term, id)
    if succeeds and (old self).rows.row(key) is some(unwanted) {
      result == Rendering { ..unwanted, vetoed: Veto { by: member.name, at: now, reason } }
        and @rows.row(key) == result
        and @rows.differs_only_at((old self).rows, key)
    }
  }

  claim if succeeds { (old self).has(member.project_id, id) }
  claim if fails { identical(self, old self) }

  member.require_role(:author)
  (key, found) = @find(member, id)
  match found.status() {
    :submitted | :approved => {}
    :vetoed => fail error.conflict("It's already vetoed.", code: "vetoed")
    :rejected => fail error.conflict("An editor has rejected it.", code: "rejected")
  }

  vetoed = Rendering { ..found, vetoed: Veto { by: member.name, at: now, reason } }
  @rows.put(key, vetoed)
  vetoed
}

pub fn Glossary.reject(edit self, member: Member, id: Str, reason: Note, now: Moment) -> Rendering {
  // An editor can reject anything that's submitted or approved.
  claim every term: Text {
    if (old self).rows.row((member.project_id, term, id)) is some(unwanted) {
      succeeds == (member.role == :editor and not unwanted.has_ended())
    }
  }

  // Then that rendering is rejected, with nothing else about it changed, and no other is touched.
  claim every term: Text {
    key = (member.project_id, term, id)
    if succeeds and (old self).rows.row(key) is some(unwanted) {
      result == Rendering { ..unwanted, rejected: Rejection { by: member.name, at: now, reason } }
        and @rows.row(key) == result
        and @rows.differs_only_at((old self).rows, key)
    }
  }

  claim if succeeds { (old self).has(member.project_id, id) }
  claim if fails { identical(self, old self) }

  member.require_role(:editor)
  (key, found) = @find(member, id)
  match found.status() {
    :submitted | :approved => {}
    :vetoed => fail error.conflict("The author has vetoed it.", code: "vetoed")
    :rejected => fail error.conflict("It's already rejected.", code: "rejected")
  }

  rejected = Rendering { ..found, rejected: Rejection { by: member.name, at: now, reason } }
  @rows.put(key, rejected)
  rejected
}

// ## Vetoed words that come back

// The listed renderings that repeat a veto. It reads each term's renderings just once, since a list
// could otherwise have a million to read.
fn Glossary.repeated_vetoes(self, member: Member, ids: [Text]) -> List<Text> {
  claim every id in ids { result.has(id) == @repeats_a_veto(member.project_id, id) }

  var terms = List<Text>(), repeats = List<Text>()
  for id in ids {
    invariant every listed in ids {
      repeats.has(listed) == terms.any(term => @is_repeat_at((member.project_id, term, listed)))
    }

    if @term_of(member, id) is some(term) and not terms.has(term) {
      repeats += @repeated_vetoes_of(member, term, ids)
      terms.push(term)
    }
  }

  repeats
}

fn Glossary.repeated_vetoes_of(self, member: Member, term_key: Str, ids: [Text]) -> List<Text> {
  claim every id in ids {
    result.has(id) == @is_repeat_at((member.project_id, term_key, id))
  }

  vetoed = @vetoed_wordings(member, term_key)
  ids.filter(id => {
    @rows.get((member.project_id, term_key, id)) is some(found)
      and found.status() == :submitted
      and vetoed.any(it => it.is_repeated_by(found))
  })
}

// Of one term's renderings, those with the same search text have the same text.
data Wording { search_text: Text, scope: Scope }

fn Wording.is_repeated_by(self, rendering: Rendering) -> Bool {
  @scope.overlaps(rendering.proposal.scope) and @search_text == rendering.search_text
}

fn Glossary.vetoed_wordings(self, member: Member, term_key: Str) -> List<Wording> {
  claim every wording in result {
    any id: Text {
      @vetoed_wording_at((member.project_id, term_key, id)) == wording
    }
  }

  claim every id: Text {
    if @vetoed_wording_at((member.project_id, term_key, id)) is some(wording) {
      result.has(wording)
    }
  }

  var vetoed = List<Wording>()
  for row in @rows.all().under((member.project_id, term_key)) {
    invariant every id: Text {
      key = (member.project_id, term_key, id)
      if @vetoed_wording_at(key) is some(wording) {
        _rest.rows_left().has(key) or vetoed.has(wording)
      }
    }

    it = row.value()
    if it.status() == :vetoed {
      wording = Wording { search_text: it.search_text, scope: it.proposal.scope }
      prove @vetoed_wording_at((member.project_id, term_key, row.key().2)) == wording
      vetoed.push(wording)
    }
  }

  vetoed
}

spec fn Glossary.vetoed_wording_at(self, key: RowKey) -> Wording? {
  Rendering { proposal, search_text, vetoed, .. } = try @rows.row(key)
  if vetoed is none { none } else { Wording { search_text, scope: proposal.scope } }
}

// Whether a rendering is submitted, and a vetoed one of its term has its text and one of its
// chapters.
pub spec fn Glossary.repeats_a_veto(self, project_id: Str, id: Str) -> Bool {
  any term: Text { @is_repeat_at((project_id, term, id)) }
}

spec fn Glossary.is_repeat_at(self, key: RowKey) -> Bool {
  @rows.row(key) is some(it) and it.status() == :submitted and any other_id: Text {
    @vetoed_wording_at((key.0, key.1, other_id)) is some(vetoed)
      and vetoed.search_text == it.search_text
      and max(vetoed.scope.first, it.proposal.scope.first)
        <= min(vetoed.scope.last, it.proposal.scope.last)
  }
}

// The harm that a list could do, stated by the renderings' own words, wherever in the project
// they're stored.
pub spec fn Glossary.would_undo_veto(self, key: RowKey, other: RowKey, chapter: Int) -> Bool {
  key.0 == other.0
    and @rows.row(key) is some(it)
    and @rows.row(other) is some(unwanted)
    and unwanted.vetoed is not none
    and has_same_words(unwanted.proposal, it.proposal)
    and it.proposal.scope.first <= chapter <= it.proposal.scope.last
    and unwanted.proposal.scope.first <= chapter <= unwanted.proposal.scope.last
}

// The prover can't tell that a key fits in memory, but each was worked out when its row was saved.
spec fn has_same_words(one: Proposal, other: Proposal) -> Bool {
  one.search_text() returns _
    and other.search_text() returns _
    and words.key(one.term) == words.key(other.term)
    and words.key(one.text) == words.key(other.text)
}

pub proof fn only_a_repeat_undoes_a_veto(
  glossary: Glossary,
  key: RowKey,
  other: RowKey,
  chapter: Int,
) {
  claim if glossary.is_well_filed()
      and glossary.rows.row(key)?.status() == :submitted
      and glossary.would_undo_veto(key, other, chapter) {
    glossary.repeats_a_veto(key.0, key.2)
  }
}

// ## Ties

// The scope of another approved rendering of the same term that would tie with this one. If there
// are several, it's the one with the lowest id.
fn Glossary.rival_scope(self, key: RowKey, scope: Scope) -> Scope? {
  claim (result is not none) == @has_rival(key, scope)

  (length, block) = (scope.length(), scope.block())
  nearby = @approved_in((key.0, key.1, length, block - 1))
    + @approved_in((key.0, key.1, length, block))
    + @approved_in((key.0, key.1, length, block + 1))

  prove every id: Text {
    if @rows.row((key.0, key.1, id)) is some(other) and other.status() == :approved {
      if other.proposal.scope.ties_with(scope) { nearby.has((key.0, key.1, id)) }
    }
  } by {
    if @rows.row((key.0, key.1, id)) is some(other) {
      ties_begin_in_nearby_blocks(other.proposal.scope, scope)
    }
  }

  rivals = nearby.filter(
    other => other != key and @rows.get(other)?.proposal.scope.ties_with(scope) == true
  )
  @rows.get(try rivals.min())?.proposal.scope
}

fn Glossary.approved_in(self, block: BlockKey) -> List<RowKey> {
  @rows.all_with_key(it => it.approved, block).keys()
}

pub spec fn Glossary.has_rival(self, key: RowKey, scope: Scope) -> Bool {
  any other_id: Text {
    other_id != key.2
      and @rows.row((key.0, key.1, other_id)) is some(other)
      and other.status() == :approved
      and other.proposal.scope.ties_with(scope)
  }
}

// This is about the whole glossary. It's proved of a new one, and that every change keeps it true.
pub spec fn Glossary.has_no_ties(self) -> Bool {
  every key: RowKey {
    if @rows.row(key) is some(rendering) and rendering.status() == :approved {
      not @has_rival(key, rendering.proposal.scope)
    }
  }
}

// This holds even of the first release's data, which may have ties after its upgrade.
spec fn Glossary.has_no_new_ties(self, before: Glossary) -> Bool {
  every key: RowKey {
    if @rows.row(key) is some(rendering) and rendering != before.rows.row(key) {
      not @has_rival(key, rendering.proposal.scope)
    }
  }
}

// The harm that a tie would do, stated without the test that refuses one: two renderings of a term
// that could both apply in a chapter are never equally narrow.
pub proof fn no_chapter_has_two_winners(glossary: Glossary, a: RowKey, b: RowKey, chapter: Int) {
  require glossary.is_well_filed(), glossary.has_no_ties(), a != b, a.0 == b.0

  claim if glossary.rows.row(a) is some(one) and glossary.rows.row(b) is some(other) {
    both_apply = is_in_force(one, chapter) and is_in_force(other, chapter)
    if both_apply and is_of_term(one, other.proposal.term) { span(one) != span(other) }
  }
}

// ## Filing

// Lookups and ties go by a row's key, and searches by its search text, so both have to come from
// the rendering's own words. This too is proved of a new glossary, and of every change.
pub spec fn Glossary.is_well_filed(self) -> Bool {
  every key: RowKey {
    if @rows.row(key) is some(rendering) {
      (if words.key(rendering.proposal.term) returns term_key { key.1 == term_key })
        and (if rendering.proposal.search_text() returns text { rendering.search_text == text })
    }
  }
}

// ## Rules for every change

pub fn Glossary.nothing_was_misfiled(self, before: Glossary) -> Bool {
  @rows.all_changes(before.rows, ((_, term_key, _), was, now) => {
    Rendering { proposal, search_text, .. } = now else return true
    if was?.proposal == proposal and was?.search_text == search_text { return true }
    term_key == words.key(proposal.term) and search_text == proposal.search_text()
  })
}

pub fn Glossary.no_tie_was_approved(self, before: Glossary) -> Bool {
  @rows.all_changes(before.rows, (key, _, now) => {
    rendering = now else return true
    rendering.status() != :approved or @rival_scope(key, rendering.proposal.scope) is none
  })
}

pub fn Glossary.nothing_was_reworded_or_lost(self, before: Glossary) -> Bool {
  @rows.all_changes(before.rows, (_, was, now) => {
    was is none or (now?.proposal == was?.proposal and now?.submitted == was?.submitted)
  })
}

pub fn Glossary.vetoes_were_final(self, before: Glossary) -> Bool {
  @rows.all_old_rows(before.rows, rendering => rendering.vetoed is none)
}

pub fn Glossary.rejections_were_final(self, before: Glossary) -> Bool {
  @rows.all_old_rows(before.rows, rendering => rendering.rejected is none)
}

pub fn Glossary.roles_were_respected(
  self,
  before: Glossary,
  teams: Projects,
  user_id: Str,
) -> Bool {
  @rows.all_changes(before.rows, ((project_id, _, _), was, now) => {
    role = teams.role_of(project_id, user_id)
    is_fair_approval = role == :editor and was?.status() == :submitted
    (was is not none or role == :translator)
      and (now?.approved == was?.approved or is_fair_approval)
      and (now?.vetoed == was?.vetoed or role == :author)
      and (now?.rejected == was?.rejected or role == :editor)
  })
}

pub fn Glossary.stamps_were_true(
  self,
  before: Glossary,
  teams: Projects,
  user_id: Str,
  time: Moment,
) -> Bool {
  @rows.all_changes(before.rows, ((project_id, _, _), was, now) => {
    Rendering { submitted, approved, vetoed, rejected, .. } = now else return true
    name = teams.name_of(project_id, user_id)
    (submitted == was?.submitted or (submitted.by == name and submitted.at == time))
      and (approved == was?.approved or (approved?.by == name and approved?.at == time))
      and (vetoed == was?.vetoed or (vetoed?.by == name and vetoed?.at == time))
      and (rejected == was?.rejected or (rejected?.by == name and rejected?.at == time))
  })
}
