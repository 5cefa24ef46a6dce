// Helpers for the scripts, which run the built server.
import exec
import json { Json }
import settings
import tasks
import web

const workers = 25

data Joined is Json { token: Text }
pub data Saved is Json { id: Text }
pub data Matches is Json { total: Int }

// Starts the server, and waits until it says that it's ready.
pub fn start(variables: [exec.EnvVar] = []) -> exec.Child {
  program = settings.program("PROGRAM") else panic("PROGRAM isn't set")
  options = exec.Start {
    output: :pipe,
    error: :discard,
    settings: variables,
    overrides: exec.any_environment(),
  }

  :started(server) = exec.start(program, options) else panic("the server didn't start")
  if Exec.stream(server, :output)?.next() is none { panic("the server didn't start") }
  server
}

pub fn sign_up(name: Str) -> web.Client {
  url = settings.url("URL") else panic("URL isn't set")
  var client = web.Client { site: web.site(url) }
  login = json.object().put("name", name).put("password", "a long password").finish()
  client.auth = web.bearer_from_secret(client.post_json<Joined>("/join", login).token, url)
  client
}

// Returns the id of a new project, on which its owner has this role.
pub fn new_project(owner: web.Client, role: Str) -> Text {
  body = json.object().put("title", "The Salt Road").put("language", "German").put("role", role)
  owner.post_json<Saved>("/projects", body.finish()).id
}

// A project's id, and its people: ed, who owns it, tam and ada.
pub data Team {
  project: Text,
  editor: web.Client,
  translator: web.Client,
  translator_id: Text,
  author: web.Client,
}

pub fn Team.new() -> Team {
  (editor, translator, author) = (sign_up("ed"), sign_up("tam"), sign_up("ada"))
  project = new_project(editor, "editor")
  tam = editor.post_json<Saved>("/projects/{project}/members", `{"name":"tam","role":"translator"}`)
  _ = editor.post_json<Saved>("/projects/{project}/members", `{"name":"ada","role":"author"}`)
  Team { project, editor, translator, translator_id: tam.id, author }
}

pub const longest_note = "𝄞".repeat(2_000)

// A draft's body.
pub fn proposal(term: Str, text: Str, first: Int, last: Int, note: Str = "") -> Text {
  scope = json.object().put("first", first).put("last", last)
  json.object()
    .put("term", term)
    .put("text", text)
    .put("note", note)
    .object("scope", scope)
    .finish()
}

// Each of these takes a draft's body one step further than the last, and returns its id.
pub fn Team.draft(self, body: Str) -> Text {
  @translator.post_json<Saved>("/projects/{@project}/drafts", body).id
}

pub fn Team.submit(self, body: Str) -> Text {
  @translator.post_json<Saved>("/projects/{@project}/drafts/{@draft(body)}/submit", `{}`).id
}

pub fn Team.approved(self, body: Str) -> Text {
  @editor.post_json<Saved>("/projects/{@project}/renderings/{@submit(body)}/approve", `{}`).id
}

// Has several tasks share the numbers below `count`, and returns the ids in that order.
pub fn make_many<E>(count: Int, make: concurrent fn(Int) -> Text fails E) -> List<Text> {
  share = count / workers
  shares = tasks.map_index(workers, worker => {
    var own = List<Text>()
    for i in 0..share { own.push(make(worker * share + i)) }
    own
  })

  shares.flat_map(own => own)
}

pub fn timed<T: Owned, E>(what: Str, work: fn() -> T fails E) -> T fails E {
  began = Clock.monotonic()
  outcome = work()
  Console.print("{what}: {Clock.monotonic() - began}")
  outcome
}

pub data Finding { count: Int, others: List<Saved>, verdict: Text }
data Report is Json { terms: List<Finding> }

// Checks a translation, which has to take under 3 seconds.
pub fn timed_check(
  client: web.Client,
  project: Str,
  chapter: Int,
  source: Str,
  translation: Str,
) -> List<Finding> {
  body = json.object().put("chapter", chapter).put("source", source).put("translation", translation)
  request = web.Request {
    method: "POST",
    body: :bytes("application/json", body.finish()),
    max_body: 64 << 20,
  }

  began = Clock.monotonic()
  reply = client.request("/projects/{project}/check", request)
  took = Clock.monotonic() - began
  Console.print("check: {took}")
  if took >= 3s { panic("the check was too slow") }
  json.decode<Report>(reply.body).terms
}
