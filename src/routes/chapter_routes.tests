import tasks
import server/scenarios { Reply, anonymous }
import ../scenes { Book, Team, is_refusal, manuscript, proposal, sign_up, texts_in, with_server }

with scenarios

// The book with "Hüterin" and "Burg" approved too, two longer terms that contain others, and a
// draft.
fn settled_book() -> Book {
  book = Book.new()
  Book { team, feminine, keep, .. } = book
  for rendering in [feminine, keep] { expect team.approve(rendering).status() == 200 }
  _ = team.approved("Grey Warden", "Grauer Hüter", 1, 30)
  _ = team.reject(team.submit("the Keep", "die Feste", 1, 40))
  _ = team.draft("Ash", "Asche", 1, 40)
  book
}

// ## The glossary

test "a chapter's glossary has what a lookup gives for each term" {
  with_server(() => {
    team = settled_book().team
    page = team.glossary("chapter=3")
    expect texts_in(page) == ["Grauer Hüter", "Burg", "Hüter"]
    expect page.int_at("total") == 3 and page.json_at("next") == "null"
    for i, term in ["Grey+Warden", "Keep", "Warden"] {
      expect page.json_at("renderings.{i}")
        == team.author.get("{team.path}/lookup?term={term}&chapter=3").body
    }

    expect texts_in(team.glossary("chapter=13")) == ["Grauer Hüter", "Burg", "Hüterin"]
    expect team.glossary("chapter=41").body == `{"renderings":[],"total":0,"next":null}`
  })
}

test "a lookup and a chapter's glossary show a revision's note, and what it revises" {
  with_server(() => {
    team = Team.new()
    vetoed = team.veto(team.submit("Warden", "Wärter", 1, 40)).text_at("id")
    revision = proposal("Warden", "Hüter", 1, 40, revises: vetoed, note: "From the saga")
    id = team.translator.post("{team.path}/drafts", revision).text_at("id")
    expect team.translator.post("{team.path}/drafts/{id}/submit", "").status() == 201
    expect team.approve("{team.path}/renderings/{id}").status() == 200

    answer = team.author.get("{team.path}/lookup?term=Warden&chapter=3")
    expect answer.text_at("note") == "From the saga" and answer.text_at("revises") == vetoed
    expect team.glossary("chapter=3").json_at("renderings.0") == answer.body
  })
}

test "a chapter's glossary is paged like a search" {
  with_server(() => {
    team = settled_book().team
    first = team.glossary("chapter=3&limit=2")
    expect texts_in(first) == ["Grauer Hüter", "Burg"] and first.int_at("total") == 3

    second = team.glossary("chapter=3&limit=2&from={first.text_at("next")}")
    expect texts_in(second) == ["Hüter"] and second.int_at("total") == 3
    expect second.json_at("next") == "null"
    expect team.glossary("chapter=3&limit=3").json_at("next") == "null"

    for nonsense in ["x", "%00", "x".repeat(10_000)] {
      expect team.glossary("chapter=3&limit=2&from={nonsense}").body == first.body
    }
  })
}

test "a veto between the pages of a chapter's glossary neither repeats nor skips a term" {
  with_server(() => {
    team = settled_book().team
    for last in 3..12 { _ = team.approved("Keep", "Bergfried", 3, last) }
    for _ in 0..10 {
      first = team.glossary("chapter=3&limit=2")
      expect team.veto("{team.path}/renderings/{first.text_at("renderings.1.id")}").text_at("term")
        == "Keep"
      expect texts_in(team.glossary("chapter=3&from={first.text_at("next")}")) == ["Hüter"]
    }
  })
}

test "a chapter's glossary needs a chapter, and is the same for the whole team and for nobody else" {
  with_server(() => {
    team = settled_book().team
    for query in ["", "chapter=-1", "chapter=one", "chapter=3&limit=201"] {
      expect team.glossary(query).status() == 400
    }

    path = "{team.path}/glossary?chapter=3"
    for member in [team.editor, team.author] {
      expect member.get(path).body == team.translator.get(path).body
    }

    expect is_refusal(sign_up("mal").get(path), 404, "not_found")
  })
}

// ## The check

fn usage_at(report: Reply, path: Str) -> Text {
  "{report.text_at("{path}.text")} {report.int_at("{path}.count")}"
}

// A line for each term, as in "Warden 1 refused: Hüter 0, Wärter 1", where what applies is first.
fn lines_of(report: Reply) -> List<Text> {
  List.filled_by(report.int_at("terms.size"), i => {
    at = "terms.{i}"
    var line = "{report.text_at("{at}.term")} {report.int_at("{at}.count")} "
    line.add("{report.text_at("{at}.verdict")}: ")
    line.add(
      if report.json_at("{at}.applies") == "null" {
        "none"
      } else {
        usage_at(report, "{at}.applies")
      }
    )
    for other in 0..report.int_at("{at}.others.size") {
      line.add(", {usage_at(report, "{at}.others.{other}")}")
    }

    line
  })
}

const passage = "The GREY\nWARDEN left the Keep. Ash lay on the Salt Road, "
  + "where two Wardens met the Warden's housekeeper with a keepsake."

test "a check finds the chapter's terms in the source, but none that's drafted or rejected" {
  with_server(() => {
    team = settled_book().team
    report = team.check(3, passage)
    expect lines_of(report) == [
      "Grey Warden 1 missing: Grauer Hüter 0",
      "Keep 1 missing: Burg 0",
      "Salt Road 1 unsettled: none",
      "Warden 2 missing: Hüter 0",
    ]
    for member in [team.editor, team.author] {
      expect member.post("{team.path}/check", manuscript(3, passage)).body == report.body
    }

    expect lines_of(team.check(31, passage))
      == ["Keep 1 missing: Burg 0", "Salt Road 1 unsettled: none", "Warden 3 missing: Hüter 0"]
  })
}

test "a check finds those terms' renderings in the translation" {
  with_server(() => {
    team = settled_book().team
    translation =
      "Grauer Hüter, verlass die Burg! Auf der SALZSTRASSE nach Burgund wartet des Hüters Magd."
    report = team.check(3, passage, translation)
    expect lines_of(report) == [
      "Grey Warden 1 ok: Grauer Hüter 1",
      "Keep 1 ok: Burg 1",
      "Salt Road 1 unsettled: none, Salzstraße 1",
      "Warden 2 ok: Hüter 1",
    ]

    id = team.editor.get("{team.path}/renderings?status=submitted").text_at("renderings.0.id")
    usage =
      `{"id":"ID","text":"Salzstraße","status":"submitted","scope":{"first":1,"last":40},"count":1}`
    expect report.json_at("terms.2.others.0") == usage.replace("ID", id)
  })
}

fn warden_in(team: Team, chapter: Int, translation: Str) -> Text {
  lines_of(team.check(chapter, "The Warden slept.", translation))
    .join("\n")
    .trim_prefix("Warden 1 ")
}

test "a check's verdict goes by the chapter, and follows a veto" {
  with_server(() => {
    Book { team, feminine, .. } = settled_book()
    expect warden_in(team, 3, "Der Hüter schlief.") == "ok: Hüter 1"
    expect warden_in(team, 3, "Der Torhüter schlief.") == "missing: Hüter 0"
    expect warden_in(team, 3, "Die Hüterin schlief.") == "differs: Hüter 0, Hüterin 1"
    expect warden_in(team, 3, "Der Wärter, des Hüters Freund") == "refused: Hüter 1, Wärter 1"
    expect warden_in(team, 30, "Der Wärter schlief.") == "refused: Hüter 0, Wärter 1"
    expect warden_in(team, 13, "Die Hüterin schlief.") == "ok: Hüterin 1"
    expect warden_in(team, 13, "Der Hüter schlief.") == "differs: Hüterin 0, Hüter 1"

    expect team.veto(feminine).status() == 200
    expect warden_in(team, 13, "Die Hüterin schlief.") == "refused: Hüter 0, Hüterin 1"
    expect warden_in(team, 13, "Der Hüter schlief.") == "ok: Hüter 1"
    expect texts_in(team.glossary("chapter=13")) == ["Grauer Hüter", "Burg", "Hüter"]
  })
}

test "a check holds no text against a term if it applies to any term that was found" {
  with_server(() => {
    (team, translation) = (settled_book().team, "Der Hüter rief den Wärter.")
    _ = team.approved("Jailer", "Wärter", 1, 40)
    expect lines_of(team.check(3, "The Warden called the Jailer.", translation))
      == ["Jailer 1 ok: Wärter 1", "Warden 1 ok: Hüter 1"]
    expect lines_of(team.check(3, "The Warden called.", translation))
      == ["Warden 1 refused: Hüter 1, Wärter 1"]

    _ = team.approved("Warden", "wärter", 3, 3)
    expect warden_in(team, 3, "Der Wärter schlief.") == "ok: wärter 1"
    both = texts_in(team.editor.get("{team.path}/renderings?term=warden&q=w%C3%A4rter"))
    expect warden_in(team, 4, "Der Wärter schlief.") == "refused: Hüter 0, {both[0]} 1, {both[1]} 1"
  })
}

test "a check refuses a rejected word even if none applies, and spells the term as a search does" {
  with_server(() => {
    team = Team.new()
    _ = team.veto(team.submit("MIST", "Dunst", 1, 9))
    _ = team.reject(team.submit("mist", "Nebel", 20, 29))
    first = team.editor.get("{team.path}/renderings?term=mist").text_at("renderings.0.term")
    expect lines_of(team.check(3, "Mist", "Nebel")) == ["{first} 1 refused: none, Nebel 1"]
    expect lines_of(team.check(20, "Mist", "Nebel")).is_empty()

    _ = team.approved("MiSt", "Schleier", 1, 9)
    expect lines_of(team.check(3, "Mist", "Schleier")) == ["MiSt 1 ok: Schleier 1"]
  })
}

test "a check reads a source that has no spaces, and a translation however it was typed" {
  with_server(() => {
    (team, source) = (settled_book().team, "灰の番人は眠り続けた。")
    _ = team.approved("番人", "Wächter", 1, 40)
    for translation in ["den Wächtern", "Wa\u{308}ch\u{ad}ter"] {
      expect lines_of(team.check(3, source, translation)) == ["番人 1 ok: Wächter 1"]
    }

    expect lines_of(team.check(3, source, "die Wächterschaft")) == ["番人 1 missing: Wächter 0"]
  })
}

test "a check needs a chapter and a source, and is only for the team" {
  with_server(() => {
    team = settled_book().team
    for body in [`{"source":"Keep"}`, `{"chapter":3}`, manuscript(-1, "Keep")] {
      expect team.author.post("{team.path}/check", body).status() == 400
    }

    expect team.check(3, "").body == `{"terms":[]}`
    expect is_refusal(
      sign_up("mal").post("{team.path}/check", manuscript(3, "Keep")),
      404,
      "not_found",
    )
  })
}

test "a check takes texts of 100,000 characters however they're spelled, and other routes don't" {
  with_server(() => {
    team = settled_book().team
    (wardens, faces) = ("A Warden. ".repeat(10_000), "😀".repeat(100_000))
    expect lines_of(check_escaped(team, wardens, faces)) == ["Warden 10000 missing: Hüter 0"]
    expect check_escaped(team, faces, faces).status() == 200
    expect check_escaped(team, "{wardens}.", faces).status() == 400
    expect check_escaped(team, wardens, "{faces}😀").status() == 400

    draft = proposal("Ash", "Asche", 1, 40).pad_end(70_000)
    expect team.translator.post("{team.path}/drafts", draft).status() == 413
  })
}

test "a check's text that's far too long gets the same refusal as one that's just too long" {
  with_server(() => {
    team = Team.new()
    text = "a".repeat(each(100_001, 3_000_000))
    expect is_refusal(team.check(3, text), 400, "bad_request")
    expect is_refusal(team.check(3, "", text), 400, "bad_request")
    expect anonymous().post("{team.path}/check", manuscript(3, text)).status() == 401
  })
}

test "a check whose body is too large to read is told how long a text can be" {
  with_server(() => {
    refusal = Team.new().check(3, "a".repeat(3_000_000))
    expect is_refusal(refusal, 400, "bad_request")
    expect refusal.text_at("message") == "Each text can have up to 100,000 characters."
  })
}

fn check_escaped(team: Team, source: Str, translation: Str) -> Reply {
  body = manuscript(3, source, translation).replace("😀", `\ud83d\ude00`)
  team.translator.post("{team.path}/check", body)
}

// ## Apostrophes and line breaks

test "a check takes a curly apostrophe for a straight one, though a lookup doesn't" {
  with_server(() => {
    team = Team.new()
    _ = team.approved("Night's Watch", "Garde de Nuit", 1, 40)
    _ = team.veto(team.submit("Night's Watch", "Veille d'Ombre", 1, 40))
    report = team.check(3, "The Night’s Watch slept.", "La Garde de Nuit, la Veille d’Ombre.")
    expect lines_of(report) == ["Night's Watch 1 refused: Garde de Nuit 1, Veille d'Ombre 1"]
    expect team.applies("Night’s Watch", 3) is none
  })
}

test "terms that a check can't tell apart are each listed, with the same count" {
  with_server(() => {
    team = Team.new()
    _ = team.approved("Kel'tha", "Keltha", 1, 40)
    _ = team.approved("Kel’tha", "Kelta", 1, 40)
    expect lines_of(team.check(3, "Kel'tha and Kel’tha", "Keltha"))
      == ["Kel'tha 2 ok: Keltha 1", "Kel’tha 2 missing: Kelta 0"]
  })
}

test "a check ignores spacing beside a character that's a word by itself, and nowhere else" {
  with_server(() => {
    team = Team.new()
    _ = team.approved("Warden", "看守", 1, 40)
    _ = team.veto(team.submit("Warden", "獄卒", 1, 40))
    _ = team.approved("番人", "Wächter", 1, 40)
    _ = team.approved("山田 太郎", "Yamada", 1, 40)
    _ = team.approved("Jon Snow", "ジョン・スノウ", 1, 40)
    expect warden_in(team, 3, "看守は眠った。獄\n卒は起きた。") == "refused: 看守 1, 獄卒 1"
    expect warden_in(team, 3, "看\n守は眠った。") == "ok: 看守 1"
    expect lines_of(team.check(3, "灰の番\r\n人は眠り続けた。", "Wächter"))
      == ["番人 1 ok: Wächter 1"]
    expect lines_of(team.check(3, "山田太郎は眠った。", "Yamada")) == ["山田 太郎 1 ok: Yamada 1"]
    expect lines_of(team.check(3, "Jon\nSnow slept.", "ジョン・\nスノウは眠った。"))
      == ["Jon Snow 1 ok: ジョン・スノウ 1"]
    expect lines_of(team.check(3, "The War\nden slept.", "看守")).is_empty()
    expect team.applies("山田太郎", 3) is none
  })
}

test "a text that a check can't tell from one that applies isn't held against any term" {
  (right, vetoed) = each(("d'Ombre", "d’Ombre"), ("d’Ombre", "d'Ombre"), ("看守", "看 守"))
  with_server(() => {
    team = Team.new()
    _ = team.approved("Warden", right, 1, 40)
    for term in ["Warden", "Jailer"] { _ = team.veto(team.submit(term, vetoed, 1, 40)) }
    for translation in [right, vetoed] {
      expect lines_of(team.check(3, "Warden, Jailer", translation))
        == ["Jailer 1 unsettled: none", "Warden 1 ok: {right} 1"]
      expect lines_of(team.check(3, "Jailer", translation))
        == ["Jailer 1 refused: none, {vetoed} 1"]
    }
  })
}

// ## What neither route may do

test "a check changes nothing, and its texts reach no log or file, even if it's refused" {
  with_server(() => {
    (team, outsider, secret) = (settled_book().team, sign_up("mal"), "spoiler")
    (since, rows) = (scenarios.checkpoint(), scenarios.stored_rows())
    (path, body) = ("{team.path}/check", manuscript(3, "A Warden's {secret}", "Ein {secret}"))
    replies = [
      team.translator.post(path, body),
      team.translator.with_header("idempotency-key", "k").post(path, body),
      anonymous().post(path, body),
      outsider.post(path, body),
      team.check(3, "{secret} ".repeat(20_000)),
      team.check(3, "", "{secret} ".repeat(400_000)),
    ]
    expect replies.map(reply => reply.status()) == [200, 200, 401, 404, 400, 400]

    // A client that doesn't escape its text can put it anywhere in the JSON.
    for broken in [
      `{"chapter":3,"source":"He said "TEXT" twice."}`,
      `{"chapter":3,"source":"He said ","TEXT":" twice."}`,
      `{"chapter":3,"source":"","TEXT":"","TEXT":""}`,
      `{"chapter":3,"source":"TEXT\ud83d"}`,
      `{"chapter":"TEXT","source":["TEXT"]}`,
      `TEXT`,
    ] {
      expect team.translator.post(path, broken.replace("TEXT", secret)).status() == 400
    }

    scenarios.wait(10s)
    expect since.was_logged("/check") and since.places_reached(secret).is_empty()
    expect scenarios.count_writes_containing("Salzstraße") > 0
    expect scenarios.count_writes_containing(secret) == 0
    expect scenarios.stored_rows() == rows
  })
}

test "my own drafts make no difference to a chapter's glossary or to a check" {
  with_server(() => {
    team = settled_book().team
    translation = "Der Vogt verließ die Zinne im Nebel."
    (page, report) = (team.glossary("chapter=3"), team.check(3, passage, translation))
    for (term, text) in [("Warden", "Vogt"), ("the Keep", "die Zinne"), ("housekeeper", "Nebel")] {
      _ = team.draft(term, text, 3, 3)
    }

    expect team.glossary("chapter=3").body == page.body
    expect team.check(3, passage, translation).body == report.body
  })
}

test "a check or a chapter's glossary that races with a veto sees all of it or none" {
  with_server(() => {
    Book { team, feminine, .. } = settled_book()
    (vetoed, line, page) = simulate(only: [], () => {
      tasks.all(
        () => team.veto(feminine),
        () => warden_in(team, 13, "Die Hüterin schlief."),
        () => team.glossary("chapter=13"),
      )
    })

    expect vetoed.status() == 200
    expect line is "ok: Hüterin 1" | "refused: Hüter 0, Hüterin 1"
    expect texts_in(page) is ["Grauer Hüter", "Burg", "Hüterin" | "Hüter"]
    expect page.int_at("total") == 3
  })
}
