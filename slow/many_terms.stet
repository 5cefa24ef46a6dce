// Fills a glossary with as many terms as it can hold, each with an approved rendering of the
// greatest size, and checks a chapter that has them all. That's the largest reply to any route.
//
// It can take a minute, so the gate doesn't run it. After `stet build`, from the project's top:
//
//     PROGRAM=tmp/main DATA=$(mktemp -d) URL=http://127.0.0.1:8080 stet run slow/many_terms.stet
import exec
import tasks
import ../test/built_server {
  Matches, Saved, Team, longest_note, make_many, proposal, start, timed, timed_check,
}

const glossary_limit = 50_000

// Each term is one Han character, so that the source has room for all of them.
fn term_of(n: Int) -> Text {
  code = if n < 40_000 { 0x2_0000 + n } else { 0x4e00 + n - 40_000 }
  "{Char.of(u32(code)) else panic("it's a character")}"
}

// They begin alike, so that they're slow to tell apart.
fn text_of(n: Int) -> Text { "𠀀".repeat(199) + term_of(n) }

fn body_of(n: Int) -> Text { proposal(term_of(n), text_of(n), 1, 40, longest_note) }

fn main() {
  var server = start()
  team = Team.new()
  Team { project, editor, translator, .. } = team
  _ = timed("fill", () => make_many(glossary_limit, n => team.approved(body_of(n))))

  glossary: Url = "/projects/{project}/glossary?chapter=3&limit=200"
  if timed("glossary", () => editor.get_json<Matches>(glossary)).total != glossary_limit {
    panic("the chapter's glossary leaves terms out")
  }

  // Both texts have 100,000 characters. The editor keeps the server busy meanwhile.
  source = List.filled_by(glossary_limit, n => term_of(n)).join("").repeat(2)
  translation = List.filled_by(500, n => text_of(n)).join("")
  (findings, _) = tasks.all(
    () => timed_check(translator, project, 3, source, translation),
    () => make_many(5_000, n => {
      editor.get_json<Saved>("/projects/{project}/lookup?term={term_of(n)}&chapter=3").id
    }),
  )

  if findings.count(it => it.count == 2) != glossary_limit { panic("the check missed a term") }
  if findings.count(it => it.verdict == "ok") != 500 { panic("the check found the wrong texts") }
  _ = exec.stop(server, :term, 10s)
}
