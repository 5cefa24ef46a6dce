// Tries the built server, with real sockets and files. It fills a glossary and each of its terms to
// their limits, with the longest words and notes, which is the slowest case for every route.
import exec
import json { Json }
import tasks
import unix
import web
import ./built_server { Saved, sign_up, start }

const glossary_limit = 50_000
const term_limit = 5_000
const draft_limit = 10_000
const workers = 25
const last_chapter = 1_000_000

data Matches is Json { total: Int }

fn term_of(n: Int) -> Text { "É".repeat(198) + (n / term_limit).zero_pad(2) }

// Rendering number n covers the chapters from n on, so each is narrower than the one before.
fn draft(translator: web.Client, project: Str, n: Int) -> Text {
  body = json.object()
    .put("term", term_of(n))
    .put("text", "Ü".repeat(195) + n.zero_pad(5))
    .put("note", "𝄞".repeat(2_000))
    .object("scope", json.object().put("first", n).put("last", last_chapter))
  translator.post_json<Saved>("/projects/{project}/drafts", body.finish()).id
}

fn submit(translator: web.Client, project: Str, n: Int) -> Text {
  id = draft(translator, project, n)
  translator.post_json<Saved>("/projects/{project}/drafts/{id}/submit", `{}`).id
}

// Has several tasks share the numbers below `count`, and returns the ids in that order.
fn make_many<E>(count: Int, make: concurrent fn(Int) -> Text fails E) -> List<Text> {
  share = count / workers
  shares = tasks.map_index(workers, worker => {
    var own = List<Text>()
    for i in 0..share { own.push(make(worker * share + i)) }
    own
  })

  shares.flat_map(own => own)
}

fn timed<T: Owned, E>(what: Str, work: fn() -> T fails E) -> T fails E {
  began = Clock.monotonic()
  outcome = work()
  Console.print("{what}: {Clock.monotonic() - began}")
  outcome
}

fn main() {
  var server = start()
  (editor, translator, author) = (sign_up("ed"), sign_up("tam"), sign_up("ada"))
  new_project = `{"title":"The Salt Road","language":"German","role":"editor"}`
  project = editor.post_json<Saved>("/projects", new_project).id
  _ = editor.post_json<Saved>("/projects/{project}/members", `{"name":"tam","role":"translator"}`)
  _ = editor.post_json<Saved>("/projects/{project}/members", `{"name":"ada","role":"author"}`)

  ids = timed("fill", () => make_many(glossary_limit, n => submit(translator, project, n)))
  drafts = make_many(draft_limit, n => draft(translator, project, glossary_limit + n))
  last_draft = timed("search drafts", () => translator.get("/projects/{project}/drafts?q=59999"))
  if not last_draft.text().contains(drafts[draft_limit - 1]) { panic("a draft wasn't found") }

  extra = drafts[0]
  :response(refusal) = translator.send("/projects/{project}/drafts/{extra}/submit", web.Request {
    method: "POST",
  }) else panic("there was no reply")

  if not refusal.text().contains("too_many_renderings") { panic("the glossary has no limit") }
  _ = translator.get_json<Saved>("/projects/{project}/drafts/{extra}")  // The draft is kept.

  // These are the first term's.
  (widest, middle, narrowest) = (ids[0], ids[term_limit / 2], ids[term_limit - 1])
  for id in [widest, middle, narrowest] {
    _ = timed(
      "approve",
      () => editor.post_json<Saved>("/projects/{project}/renderings/{id}/approve", `{}`),
    )
  }

  found = timed(
    "search",
    () => author.get_json<Matches>("/projects/{project}/renderings?q=%C3%BC4999&limit=200"),
  )
  if found.total != 10 { panic("the search found the wrong renderings") }

  look_up: Url = "/projects/{project}/lookup?term={term_of(0)}&chapter={last_chapter}"
  if timed("look up", () => author.get_json<Saved>(look_up)).id != narrowest {
    panic("the narrowest doesn't apply")
  }

  _ = timed(
    "veto",
    () => author.post_json<Saved>("/projects/{project}/renderings/{narrowest}/veto", `{}`),
  )

  why = json.object().put("reason", "𝄞".repeat(2_000)).finish()
  _ = timed(
    "reject",
    () => editor.post_json<Saved>("/projects/{project}/renderings/{middle}/reject", why),
  )

  // The veto and the rejection are really on the disk.
  _ = exec.stop(server, :kill, 0s)
  server = timed("restart", () => start())
  if author.get_json<Saved>(look_up).id != widest { panic("the veto or the rejection is lost") }

  // On Windows, :term is a kill.
  stopped = exec.stop(server, :term, 10s)
  if stopped is not :exited(0) and Process.system() is not :windows {
    panic("the server didn't stop cleanly")
  }
}
