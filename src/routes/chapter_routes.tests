import server/scenarios { Reply }
import ../scenes { Team, is_refusal, sign_up, with_server }

with scenarios

// `feminine` is the address of "Hüterin".
data Book { team: Team, feminine: Text }

fn Book.new() -> Book {
  team = Team.new()
  _ = team.approved("Warden", "Hüter", 1, 40)
  feminine = team.approved("Warden", "Hüterin", 13, 20)
  _ = team.veto(team.submit("Warden", "Wärter", 1, 12))
  _ = team.approved("Grey Warden", "Grauer Hüter", 1, 30)
  _ = team.approved("Keep", "Burg", 1, 40)
  _ = team.reject(team.submit("the Keep", "die Feste", 1, 40))
  _ = team.submit("Salt Road", "Salzstraße", 1, 40)
  _ = team.draft("Ash", "Asche", 1, 40)
  Book { team, feminine }
}

// ## The glossary

fn glossary_of(team: Team, query: Str) -> Reply {
  team.translator.get("{team.path}/glossary?{query}")
}

fn texts_in(page: Reply) -> List<Text> {
  List.filled_by(page.int_at("renderings.size"), i => page.text_at("renderings.{i}.text"))
}

test "a chapter's glossary has what a lookup gives for each term" {
  with_server(() => {
    team = Book.new().team
    page = glossary_of(team, "chapter=3")
    expect texts_in(page) == ["Grauer Hüter", "Burg", "Hüter"]
    expect page.int_at("total") == 3 and page.json_at("next") == "null"
    for i, term in ["Grey+Warden", "Keep", "Warden"] {
      expect page.json_at("renderings.{i}")
        == team.author.get("{team.path}/lookup?term={term}&chapter=3").body
    }

    expect texts_in(glossary_of(team, "chapter=13")) == ["Grauer Hüter", "Burg", "Hüterin"]
    expect glossary_of(team, "chapter=41").body == `{"renderings":[],"total":0,"next":null}`
  })
}

test "a chapter's glossary is paged like a search" {
  with_server(() => {
    team = Book.new().team
    first = glossary_of(team, "chapter=3&limit=2")
    expect texts_in(first) == ["Grauer Hüter", "Burg"] and first.int_at("total") == 3

    second = glossary_of(team, "chapter=3&limit=2&from={first.text_at("next")}")
    expect texts_in(second) == ["Hüter"] and second.int_at("total") == 3
    expect second.json_at("next") == "null"
    expect glossary_of(team, "chapter=3&limit=3").json_at("next") == "null"

    for nonsense in ["x", "%00", "x".repeat(10_000)] {
      expect glossary_of(team, "chapter=3&limit=2&from={nonsense}").body == first.body
    }
  })
}

test "a veto between the pages of a chapter's glossary neither repeats nor skips a term" {
  with_server(() => {
    team = Book.new().team
    for last in 3..12 { _ = team.approved("Keep", "Bergfried", 3, last) }
    for _ in 0..10 {
      first = glossary_of(team, "chapter=3&limit=2")
      expect team.veto("{team.path}/renderings/{first.text_at("renderings.1.id")}").text_at("term")
        == "Keep"
      expect texts_in(glossary_of(team, "chapter=3&from={first.text_at("next")}")) == ["Hüter"]
    }
  })
}

test "a chapter's glossary needs a chapter, and is the same for the whole team and for nobody else" {
  with_server(() => {
    team = Book.new().team
    for query in ["", "chapter=-1", "chapter=one", "chapter=3&limit=201"] {
      expect glossary_of(team, query).status() == 400
    }

    path = "{team.path}/glossary?chapter=3"
    for member in [team.editor, team.author] {
      expect member.get(path).body == team.translator.get(path).body
    }

    expect is_refusal(sign_up("mal").get(path), 404, "not_found")
  })
}
