// Compares the server with a plain list, which is written from the spec's words and calls none of
// the server's code.
import json { Json }
import random
import server/scenarios { TestClient, kill, power_loss, start }
import ./picks { one_of }
import ./scenes { Team, is_refusal, manuscript, proposal, selection, sign_up, with_server }

with scenarios

// ## What can happen

// They begin in these roles, where the colleague is a second translator. The editor is the owner.
type Person = editor | translator | author | colleague
type Role = translator | editor | author

fn Person.account(self) -> Text { "salt-{@name}" }

// Two terms and five chapters, so that scopes often overlap and tie. A list has them in this order.
type Term = ash | eowyn
type Spelling = plain | capitals | retyped | pasted
type Start = Int where 1 <= it <= 3
type Length = Int where 1 <= it <= 3

table spelled(term: Term, spelling: Spelling) -> Str {
  :ash   | :plain    => "grey ash"
  :ash   | :capitals => "Grey ASH"
  :ash   | :retyped  => " grey \u{a0}ash "
  :ash   | :pasted   => "\u{feff}grey \u{200b} ash\u{200e}"
  :eowyn | :plain    => "éowyn"
  :eowyn | :capitals => "ÉOWYN"
  :eowyn | :retyped  => "e\u{301}owyn"
  :eowyn | :pasted   => "éo\u{ad}wyn"
}

table Word | text: Str {
  keeper   | "Hüter"
  guard    | "Wache"
}

data Wording { term: Term, spelling: Spelling, word: Word, first: Start, length: Length }

fn Wording.chapters(self) -> List<Int> { List.filled_by(@length, i => @first + i) }

type Stage = drafted | discarded | submitted | approved | vetoed | rejected

// `add` drafts, submits and approves a new entry. `revise` drafts one that revises an earlier one.
type Kind =
  | add
  | draft
  | revise
  | rewrite
  | discard
  | submit
  | approve
  | approve_list
  | veto
  | reject
  | give_role
  | remove
  | crash
  | lose_power

type Pick = Int where 0 <= it <= 59

// `pick` chooses an entry or a role. A step that `is_sensible` is taken by someone who may, on an
// entry that's ready for it, if there are any. Otherwise it's taken by `person`, on any entry.
data Step { kind: Kind, is_sensible: Bool, person: Person, pick: Pick, wording: Wording }
type Steps = List<Step> where it.size <= 14

fn random_step(edit rng: random.Rng, kind: Kind) -> Step {
  Step {
    kind,
    is_sensible: rng.below(4) > 0,
    person: one_of(edit rng, Person.all),
    pick: rng.below(60),
    wording: Wording {
      term: one_of(edit rng, Term.all),
      spelling: one_of(edit rng, Spelling.all),
      word: one_of(edit rng, Word.all),
      first: 1 + rng.below(3),
      length: 1 + rng.below(3),
    },
  }
}

// ## The model

data Entry {
  id: Text,
  writer: Person,
  wording: Wording,
  revises: Text?,
  stage: Stage = :drafted,
  approver: Person? = none,
  vetoer: Person? = none,
  rejecter: Person? = none,
}

fn Entry.is_shared(self) -> Bool { @stage is :submitted | :approved | :vetoed | :rejected }

type Model {
  team: Team,
  colleague: TestClient,
  user_ids: List<Text> = [],
  roles: List<Role?> = [Role.editor, Role.translator, Role.author, Role.translator],
  entries: List<Entry> = [],
}

fn Model.new() -> Model {
  var model = Model { team: Team.new(), colleague: sign_up(Person.colleague.account()) }
  for person in Person.all {
    role = model.roles[Int(person)] else never
    model.user_ids.push(model.team.set_role(person.account(), role.name).text_at("id"))
  }

  model
}

fn Model.client(self, person: Person) -> TestClient {
  match person {
    :editor => @team.editor
    :translator => @team.translator
    :author => @team.author
    :colleague => @colleague
  }
}

// The status that someone without the role gets.
fn Model.refusal(self, person: Person, role: Role) -> Int? {
  held = @roles[Int(person)] else return 404
  if held == role { none } else { 403 }
}

fn Model.draft_refusal(self, person: Person, at: Int) -> Int? {
  is_own = @entries[at].stage == :drafted and @entries[at].writer == person
  @refusal(person, :translator) else if is_own { none } else { 404 }
}

fn Model.revision_refusal(self, wording: Wording, revises: Text?) -> Int? {
  id = try revises
  is_fair = @entries.any(
    it => it.id == id and it.stage is :vetoed | :rejected and it.wording.term == wording.term
  )
  if is_fair { none } else { 422 }
}

fn body_of(wording: Wording, revises: Text?) -> Text {
  Wording { term, spelling, word, first, length } = wording
  proposal(spelled(term, spelling), word.text, first, first + length - 1, revises)
}

fn Model.draft(edit self, by: Person, wording: Wording, revises: Text?) {
  refusal = @refusal(by, :translator) else @revision_refusal(wording, revises)
  reply = @client(by).post("{@team.path}/drafts", body_of(wording, revises))
  expect reply.status() == (refusal else 201)
  if refusal is none {
    @entries.push(Entry { id: reply.text_at("id"), writer: by, wording, revises })
  }
}

// A revision stays one, so it can't be rewritten to another term.
fn Model.rewrite(edit self, by: Person, at: Int, wording: Wording) {
  Entry { id, revises, .. } = @entries[at]
  refusal = @draft_refusal(by, at) else @revision_refusal(wording, revises)
  reply = @client(by).put("{@team.path}/drafts/{id}", body_of(wording, revises))
  expect reply.status() == (refusal else 200)
  if refusal is none { @entries[at].wording = wording }
}

fn Model.discard(edit self, by: Person, at: Int) {
  refusal = @draft_refusal(by, at)
  expect @client(by).delete("{@team.path}/drafts/{@entries[at].id}").status() == (refusal else 204)
  if refusal is none { @entries[at].stage = :discarded }
}

fn Model.submit(edit self, by: Person, at: Int) {
  refusal = @draft_refusal(by, at)
  reply = @client(by).post("{@team.path}/drafts/{@entries[at].id}/submit", "")
  expect reply.status() == (refusal else 201)
  if refusal is none { @entries[at].stage = :submitted }
}

fn Model.would_tie(self, entry: Entry) -> Bool {
  chapters = entry.wording.chapters()
  @entries.any(other => {
    other.stage == :approved
      and other.wording.term == entry.wording.term
      and other.wording.length == chapters.size
      and other.wording.chapters().any(chapter => chapters.has(chapter))
  })
}

fn Model.approve(edit self, by: Person, at: Int) {
  entry = copy @entries[at]
  expected = @refusal(by, :editor) else match entry.stage {
    :drafted | :discarded => 404
    :submitted => if @would_tie(entry) { 409 } else { 200 }
    :approved | :vetoed | :rejected => 409
  }

  expect @client(by).post("{@team.path}/renderings/{entry.id}/approve", "").status() == expected
  if expected == 200 {
    @entries[at] = Entry { ..entry, stage: :approved, approver: by }
  }
}

fn Model.was_vetoed_before(self, entry: Entry) -> Bool {
  @entries.any(other => {
    other.stage == :vetoed
      and other.wording.term == entry.wording.term
      and other.wording.word == entry.wording.word
      and other.wording.chapters().any(chapter => entry.wording.chapters().has(chapter))
  })
}

data Skip { id: Text, error: Text }
data Outcome is Json { approved: List<Text> = [], skipped: List<Skip> = [] }

fn Model.approve_list(edit self, by: Person, listed: [Int]) {
  reply = @client(by).post("{@team.path}/approve", selection(listed.map(at => @entries[at].id)))
  expect reply.status() == (@refusal(by, :editor) else 200)
  if reply.status() != 200 { return }

  var expected = Outcome {}
  for at in listed {
    entry = copy @entries[at]
    obstacle: Text? = match entry.stage {
      :drafted | :discarded => "not_found"
      :submitted if @was_vetoed_before(entry) => "vetoed_before"
      :submitted => if @would_tie(entry) { "scope_tie" } else { none }
      :approved => "already_approved"
      :vetoed => "vetoed"
      :rejected => "rejected"
    }

    if obstacle is some(error) {
      expected.skipped.push(Skip { id: entry.id, error })
    } else {
      expected.approved.push(entry.id)
      @entries[at] = Entry { ..entry, stage: :approved, approver: by }
    }
  }

  expect json.decode<Outcome>(reply.body) == expected
}

fn Model.veto(edit self, by: Person, at: Int) {
  entry = copy @entries[at]
  expected = @refusal(by, :author) else match entry.stage {
    :drafted | :discarded => 404
    :submitted | :approved => 200
    :vetoed | :rejected => 409
  }

  expect @client(by).post("{@team.path}/renderings/{entry.id}/veto", `{}`).status() == expected
  if expected == 200 { @entries[at] = Entry { ..entry, stage: :vetoed, vetoer: by } }
}

fn Model.reject(edit self, by: Person, at: Int) {
  entry = copy @entries[at]
  expected = @refusal(by, :editor) else match entry.stage {
    :drafted | :discarded => 404
    :submitted | :approved => 200
    :vetoed | :rejected => 409
  }

  expect @client(by).post("{@team.path}/renderings/{entry.id}/reject", `{}`).status() == expected
  if expected == 200 {
    @entries[at] = Entry { ..entry, stage: :rejected, rejecter: by }
  }
}

fn Model.give_role(edit self, person: Person, role: Role) {
  expect @team.set_role(person.account(), role.name).status() == 200
  @roles[Int(person)] = role
}

fn Model.remove(edit self, person: Person) {
  expected = if person == :editor { 409 } else if @roles[Int(person)] is none { 404 } else { 204 }
  expect @team.editor.delete("{@team.path}/members/{@user_ids[Int(person)]}").status() == expected
  if expected == 204 { @roles[Int(person)] = none }
}

fn Model.actor(self, step: Step, role: Role) -> Person {
  able = Person.all.filter(person => @roles[Int(person)] == role)
  if step.is_sensible and not able.is_empty() { able[step.pick % able.size] } else { step.person }
}

fn Model.target(self, step: Step, stages: [Stage]) -> Int {
  var ready = List<Int>()
  for at, entry in @entries {
    if not step.is_sensible or stages.has(entry.stage) { ready.push(at) }
  }

  if ready.is_empty() { step.pick % @entries.size } else { ready[step.pick % ready.size] }
}

fn Model.act(edit self, step: Step) {
  Step { kind, is_sensible, person, pick, wording } = step
  match kind {
    :add => {
      at = @entries.size
      writer = @actor(step, :translator)
      @draft(writer, wording, none)
      if at == @entries.size { return }
      @submit(writer, at)
      @approve(@actor(step, :editor), at)
    }
    :draft => @draft(@actor(step, :translator), wording, none)
    :revise => {
      revised = @target(step, [:vetoed, :rejected])
      @draft(@actor(step, :translator), wording, @entries[revised].id)
    }
    :rewrite | :discard | :submit => {
      at = @target(step, [:drafted])
      by = if is_sensible { @entries[at].writer } else { person }
      if kind == :rewrite { @rewrite(by, at, wording) }
      if kind == :discard { @discard(by, at) }
      if kind == :submit { @submit(by, at) }
    }
    :approve => @approve(@actor(step, :editor), @target(step, [:submitted]))
    :approve_list => {
      var listed = List.filled_by(@entries.size, at => at), rng = random.new(pick)
      rng.shuffle(edit listed)
      @approve_list(@actor(step, :editor), listed.first_items(1 + pick))
    }
    :veto => @veto(@actor(step, :author), @target(step, [:submitted, :approved]))
    :reject => @reject(@actor(step, :editor), @target(step, [:submitted, :approved]))
    :give_role => @give_role(person, Role.all[pick % 3])
    :remove => @remove(person)
    :crash => {
      kill()
      start([])
    }
    :lose_power => {
      power_loss()
      start([])
    }
  }
}

// ## What people are shown

data Chapters { first: Int, last: Int }
data Signed { by: Text }

// A draft has none of the last five.
data Item is Json {
  id: Text,
  term: Text,
  text: Text,
  scope: Chapters,
  revises: Text?,
  status: Text?,
  submitted: Signed?,
  approved: Signed?,
  vetoed: Signed?,
  rejected: Signed?,
}

data Listing is Json {
  drafts: List<Item> = [],
  renderings: List<Item> = [],
  total: Int?,
  next: Text?,
}

fn signed(person: Person?) -> Signed? { person.map(it => Signed { by: it.account() }) }

fn Entry.item(self) -> Item {
  Wording { term, spelling, word, first, length } = @wording
  Item {
    id: @id,
    term: spelled(term, spelling),
    text: word.text,
    scope: Chapters { first, last: first + length - 1 },
    revises: @revises,
    status: if @is_shared() { @stage.name } else { none },
    submitted: if @is_shared() { signed(@writer) } else { none },
    approved: signed(@approver),
    vetoed: signed(@vetoer),
    rejected: signed(@rejecter),
  }
}

fn Model.applies(self, term: Term, chapter: Int) -> Item? {
  for length in 1..=3 {
    found = @entries.filter(entry => {
      fits = entry.wording.length == length and entry.wording.chapters().has(chapter)
      fits and entry.wording.term == term and entry.stage == :approved
    })

    expect found.size <= 1
    if found.first() is some(only) { return only.item() }
  }

  none
}

// Reads a list a page at a time. It has to have just those entries, in the order of their terms.
fn Model.compare_list(self, person: Person, query: Str, is_wanted: fn(Entry) -> Bool) {
  wanted = @entries.filter(is_wanted)
  var listed = List<Item>(), cursor = ""
  loop {
    reply = @client(person).get("{@team.path}/{query}&limit=8&from={cursor}")
    expect reply.status() == 200
    page = json.decode<Listing>(reply.body)
    if not query.starts_with("drafts") { expect page.total == wanted.size }
    listed.append(page.drafts + page.renderings)
    cursor = page.next else break
  }

  expect listed.sorted_by(it => it.id[..]) == wanted.map(it => it.item()).sorted_by(it => it.id[..])
  terms = listed.filter_map(item => wanted.first_where(it => it.id == item.id)?.wording.term)
  expect terms.map(term => Int(term)).is_sorted()
}

// What to search for, and the entries that have it.
table Needle | text: Str   | term: Term? | word: Word? {
  anything   | ""          | none        | none
  in_ash     | "Y  A"      | :ash        | none
  in_eowyn   | "E\u{301}O" | :eowyn      | none
  in_keeper  | "HÜT"       | none        | :keeper
  in_guard   | "ache"      | none        | :guard
}

fn Needle.is_in(self, wording: Wording) -> Bool {
  (@term is none or @term == wording.term) and (@word is none or @word == wording.word)
}

data Usage { id: Text, text: Text, status: Text, scope: Chapters, count: Int }
data Finding { term: Text, count: Int, applies: Usage?, others: List<Usage>, verdict: Text }
data Report is Json { terms: List<Finding> }

fn Item.usage(self, translation: [Word]) -> Usage {
  count = translation.count(word => word.text == @text)
  Usage { id: @id, text: @text, status: @status else "", scope: @scope, count }
}

table verdict(is_refused: Bool, applies: Bool, has_others: Bool, is_used: Bool) -> Str {
  true | _     | _    | _     => "refused"
  _    | false | _    | _     => "unsettled"
  _    | _     | true | _     => "differs"
  _    | _     | _    | false => "missing"
  _    | _     | _    | _     => "ok"
}

// A term's renderings, in the order that the server's search has them.
fn Model.searched(self, term: Term) -> List<Item> {
  reply = @team.editor.get("{@team.path}/renderings?limit=200")
  json.decode<Listing>(reply.body).renderings.filter_map(listed => {
    @entries.first_where(it => it.id == listed.id and it.wording.term == term)?.item()
  })
}

fn Model.findings(self, chapter: Int, source: [Term], translation: [Word]) -> List<Finding> {
  found = Term.all.filter(term => {
    source.has(term) and @entries.any(it => {
      it.wording.term == term
        and it.stage is :submitted | :approved | :vetoed
        and it.wording.chapters().has(chapter)
    })
  })

  right_texts = found.filter_map(term => @applies(term, chapter)?.text)
  found.map(term => {
    (renderings, applying) = (@searched(term), @applies(term, chapter))
    applies = applying.map(it => it.usage(translation))
    others = renderings
      .map(it => it.usage(translation))
      .filter(it => it.count > 0 and not right_texts.has(it.text))
    is_refused = others.any(it => it.status is "vetoed" | "rejected")
    Finding {
      term: applying?.term else renderings[0].term,
      count: source.count(it => it == term),
      applies,
      others,
      verdict: verdict(is_refused, applies is not none, not others.is_empty(), applies?.count != 0),
    }
  })
}

// Checks a chapter that has a few terms, against a translation that has a few words.
fn Model.compare_check(self, person: Person, chapter: Int, edit rng: random.Rng) {
  var terms = List<Term>(), words = List<Word>(), source = "", translation = ""
  for _ in 0..rng.below(4) {
    term = one_of(edit rng, Term.all)
    terms.push(term)
    source.add("{spelled(term, one_of(edit rng, Spelling.all))}, and\n")
  }

  for _ in 0..rng.below(4) {
    word = one_of(edit rng, Word.all)
    words.push(word)
    translation.add("{word.text}{one_of<Str>(edit rng, ["", "s", "en"])} und ")
  }

  reply = @client(person).post("{@team.path}/check", manuscript(chapter, source, translation))
  expect json.decode<Report>(reply.body).terms == @findings(chapter, terms, words)
}

// Every lookup and list is compared, a check of each chapter, and one search of each kind.
fn Model.compare(self, edit rng: random.Rng) {
  reader = one_of(edit rng, Person.all.filter(person => @roles[Int(person)] is not none))
  for term in Term.all {
    for chapter in 1..=5 {
      asked = spelled(term, one_of(edit rng, Spelling.all)).percent_encode()
      reply = @client(reader).get("{@team.path}/lookup?term={asked}&chapter={chapter}")
      answer = if is_refusal(reply, 404, "no_rendering") {
        none
      } else {
        some(json.decode<Item>(reply.body))
      }

      expect answer == @applies(term, chapter)
    }
  }

  @compare_list(reader, "renderings?q=", entry => entry.is_shared())
  for chapter in 1..=5 {
    @compare_list(
      reader,
      "glossary?chapter={chapter}",
      entry => @applies(entry.wording.term, chapter)?.id == entry.id,
    )
    @compare_check(reader, chapter, edit rng)
  }

  needle = one_of(edit rng, Needle.all)
  term = one_of<Term?>(edit rng, [none, Term.ash, Term.eowyn])
  stage =
    one_of<Stage?>(edit rng, [none, Stage.submitted, Stage.approved, Stage.vetoed, Stage.rejected])
  var search = "renderings?q={needle.text.percent_encode()}&status={stage?.name else ""}"
  if term is some(only) {
    search.add("&term={spelled(only, one_of(edit rng, Spelling.all)).percent_encode()}")
  }

  @compare_list(reader, search, entry => {
    entry.is_shared()
      and needle.is_in(entry.wording)
      and (term is none or term == entry.wording.term)
      and (stage is none or stage == entry.stage)
  })

  for person in Person.all {
    if @refusal(person, :translator) is some(status) {
      expect @client(person).get("{@team.path}/drafts").status() == status
      continue
    }

    for sought in [Needle.anything, needle] {
      @compare_list(person, "drafts?q={sought.text.percent_encode()}", entry => {
        entry.stage == :drafted and entry.writer == person and sought.is_in(entry.wording)
      })
    }
  }
}

const busy_day: List<List<Kind>> = [
  [:draft, :draft, :veto, :veto, :revise, :revise, :revise, :rewrite, :rewrite, :rewrite],
  [:discard, :submit, :submit, :reject, :approve, :approve, :remove, :give_role, :give_role],
  [:draft, :draft, :draft, :submit, :submit, :submit, :approve_list],
]

test "the server agrees with a plain list of entries" (seed: u32, steps: Steps) {
  set_time_limit(120s)
  with_server(() => {
    var model = Model.new(), rng = random.new(seed)

    // Generated lists are mostly too short and too plain for scopes to meet, so start with a crowd,
    // and a history that has some of everything.
    for _ in 0..12 {
      model.act(Step { ..random_step(edit rng, :add), is_sensible: true })
    }

    for _ in 0..3 {
      for kinds in busy_day {
        for kind in kinds { model.act(random_step(edit rng, kind)) }
        model.compare(edit rng)
      }
    }

    for step in steps {
      model.act(step)
      model.compare(edit rng)
    }
  })
}
