// Tries the built server, with real sockets and files. It fills a glossary and each of its terms to
// their limits, with the longest words and notes, which is the slowest case for every route.
import exec
import json { Json }
import unix
import web
import ./built_server {
  Matches, Saved, Team, longest_note, make_many, proposal, start, timed, timed_check,
}

const glossary_limit = 50_000
const term_limit = 5_000
const draft_limit = 10_000
const last_chapter = 1_000_000

fn term_of(n: Int) -> Text { "É".repeat(198) + (n / term_limit).zero_pad(2) }
fn text_of(n: Int) -> Text { "Ü".repeat(195) + n.zero_pad(5) }

// Rendering number n covers the chapters from n on, so each is narrower than the one before.
fn body_of(n: Int) -> Text {
  proposal(term_of(n), text_of(n), n, last_chapter, longest_note)
}

data Approvals is Json { approved: List<Text> }

// Approves 200 at a time, and returns how long the slowest list took.
fn approve_all(editor: web.Client, project: Str, ids: [Text]) -> Duration {
  var slowest = 0s
  for page in ids.chunks(200) {
    (body, began) = (json.object().put("ids", page).finish(), Clock.monotonic())
    reply = editor.post_json<Approvals>("/projects/{project}/approve", body)
    slowest = max(slowest, Clock.monotonic() - began)
    if reply.approved != page { panic("a rendering in the list wasn't approved") }
  }

  slowest
}

fn main() {
  var server = start()
  team = Team.new()
  Team { project, editor, translator, author, .. } = team

  ids = timed("fill", () => make_many(glossary_limit, n => team.submit(body_of(n))))
  drafts = make_many(draft_limit, n => team.draft(body_of(glossary_limit + n)))
  last_draft = timed("search drafts", () => translator.get("/projects/{project}/drafts?q=59999"))
  if not last_draft.text().contains(drafts[draft_limit - 1]) { panic("a draft wasn't found") }

  extra = drafts[0]
  :response(refusal) = translator.send("/projects/{project}/drafts/{extra}/submit", web.Request {
    method: "POST",
  }) else panic("there was no reply")

  if not refusal.text().contains("too_many_renderings") { panic("the glossary has no limit") }
  _ = translator.get_json<Saved>("/projects/{project}/drafts/{extra}")  // The draft is kept.

  // These are the first term's.
  (widest, middle, narrowest) = (ids[0], ids[term_limit / 2], ids[term_limit - 1])
  for id in [widest, middle, narrowest] {
    _ = timed(
      "approve",
      () => editor.post_json<Saved>("/projects/{project}/renderings/{id}/approve", `{}`),
    )
  }

  found = timed(
    "search",
    () => author.get_json<Matches>("/projects/{project}/renderings?q=%C3%BC4999&limit=200"),
  )
  if found.total != 10 { panic("the search found the wrong renderings") }

  look_up: Url = "/projects/{project}/lookup?term={term_of(0)}&chapter={last_chapter}"
  if timed("look up", () => author.get_json<Saved>(look_up)).id != narrowest {
    panic("the narrowest doesn't apply")
  }

  glossary: Url = "/projects/{project}/glossary?chapter={last_chapter}"
  if timed("glossary", () => author.get_json<Matches>(glossary)).total != 1 {
    panic("the chapter's glossary has the wrong terms")
  }

  // The source has every term, and the translation has every hundredth text that it has room for.
  source = List.filled_by(497, i => term_of(i % 10 * term_limit)).join(" ")
  translation = List.filled_by(497, i => text_of(i * 100)).join(" ")
  findings = timed_check(author, project, last_chapter, source, translation)
  if findings.sum(it => it.count) != 497 or findings.sum(it => it.others.size) != 497 {
    panic("the check found the wrong terms or texts")
  }

  // These are all of the other terms', so the last lists are of a term that's full of approvals.
  // The first list has some of each, so all of their renderings are read for vetoes.
  spread = List.filled_by(200, i => ids[term_limit + i * 225])
  rest = ids[term_limit..].filter(id => not spread.has(id))
  Console.print("approve 200: {approve_all(editor, project, spread + rest)}")

  _ = timed(
    "veto",
    () => author.post_json<Saved>("/projects/{project}/renderings/{narrowest}/veto", `{}`),
  )

  why = json.object().put("reason", longest_note).finish()
  _ = timed(
    "reject",
    () => editor.post_json<Saved>("/projects/{project}/renderings/{middle}/reject", why),
  )

  // The approvals, the veto and the rejection are really on the disk.
  _ = exec.stop(server, :kill, 0s)
  server = timed("restart", () => start())
  if author.get_json<Saved>(look_up).id != widest { panic("the veto or the rejection is lost") }
  approved = author.get_json<Matches>("/projects/{project}/renderings?status=approved")
  if approved.total != glossary_limit - term_limit + 1 { panic("an approval is lost") }

  // On Windows, :term is a kill.
  stopped = exec.stop(server, :term, 10s)
  if stopped is not :exited(0) and Process.system() is not :windows {
    panic("the server didn't stop cleanly")
  }
}
