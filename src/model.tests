// Compares the server with a plain list, which is written from the spec's words and calls none of
// the server's code.
import random
import server/scenarios { kill, power_loss, start }
import ./scenes { Team, with_server }

with scenarios

// Two terms and five chapters, so that scopes often overlap and tie.
type Term = ash | mist
type Start = Int where 1 <= it <= 3
type Length = Int where 1 <= it <= 3
type Pick = Int where 0 <= it <= 11

type Stage = drafted | submitted | approved | vetoed

// `add` takes a new entry as far as that stage. The others act on an earlier one.
type Action = add(Term, Start, Length, Stage) | advance(Pick) | veto(Pick) | crash | lose_power
type Actions = List<Action> where it.size <= 14

data Entry { id: Text, term: Term, chapters: List<Int>, stage: Stage }

type Model { team: Team, entries: List<Entry> = [] }

// An entry's words are its position in the list.
fn Model.add(edit self, term: Term, first: Start, length: Length, stage: Stage) {
  at = @entries.size
  draft = @team.draft(term.name, "{at}", first, first + length - 1)
  id = draft.cut_last('/').1 else never
  @entries.push(Entry {
    id,
    term,
    chapters: List.filled_by(length, i => first + i),
    stage: :drafted,
  })

  if stage != :drafted { @submit(at) }
  if stage is :approved | :vetoed { @approve(at) }
  if stage == :vetoed { @veto(at) }
}

fn Model.submit(edit self, at: Int) {
  expect @team.translator.post("{@team.path}/drafts/{@entries[at].id}/submit", "").status() == 201
  @entries[at].stage = :submitted
}

fn Model.approve(edit self, at: Int) {
  entry = copy @entries[at]
  would_tie = @entries.any(other => {
    other.stage == :approved
      and other.term == entry.term
      and other.chapters.size == entry.chapters.size
      and other.chapters.any(chapter => entry.chapters.has(chapter))
  })

  expected = if entry.stage == :submitted and not would_tie { 200 } else { 409 }
  expect @team.approve("{@team.path}/renderings/{entry.id}").status() == expected
  if expected == 200 { @entries[at].stage = :approved }
}

fn Model.veto(edit self, at: Int) {
  expected = match @entries[at].stage {
    :drafted => 404
    :submitted | :approved => 200
    :vetoed => 409
  }

  expect @team.veto("{@team.path}/renderings/{@entries[at].id}").status() == expected
  if expected == 200 { @entries[at].stage = :vetoed }
}

fn Model.applies(self, term: Term, chapter: Int) -> Text? {
  for length in 1..=3 {
    var found = List<Text>()
    for at, entry in @entries {
      fits = entry.chapters.size == length and entry.chapters.has(chapter)
      if fits and entry.term == term and entry.stage == :approved { found.push("{at}") }
    }

    expect found.size <= 1
    if found.first() is some(only) { return only }
  }

  none
}

fn Model.compare(self) {
  for term in Term.all {
    for chapter in 1..=5 {
      expect @team.applies(term.name, chapter) == @applies(term, chapter)
    }
  }

  expect @team.author.get("{@team.path}/renderings").int_at("total")
    == @entries.count(entry => entry.stage != :drafted)
  expect @team.translator.get("{@team.path}/drafts").int_at("drafts.size")
    == @entries.count(entry => entry.stage == :drafted)
}

test "the server agrees with a plain list of entries" (seed: u32, actions: Actions) {
  set_time_limit(120s)
  with_server(() => {
    var model = Model { team: Team.new() }

    // Generated lists are mostly too short and too plain for scopes to meet, so start with a crowd.
    var rng = random.new(seed)
    for _ in 0..12 {
      model.add(Term.all[rng.below(2)], 1 + rng.below(3), 1 + rng.below(3), :approved)
    }

    model.compare()
    for action in actions {
      count = model.entries.size
      match action {
        :add(term, first, length, stage) => model.add(term, first, length, stage)
        :advance(pick) => if count > 0 {
          at = pick % count
          if model.entries[at].stage == :drafted { model.submit(at) } else { model.approve(at) }
        }
        :veto(pick) => if count > 0 { model.veto(pick % count) }
        :crash => {
          kill()
          start([])
        }
        :lose_power => {
          power_loss()
          start([])
        }
      }

      model.compare()
    }
  })
}
