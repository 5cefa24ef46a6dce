// Has a stranger fill the built server's memory, and checks that whatever takes something away
// still works, so that nobody is stuck with a rendering, a role, a password or a token that they
// want ended.
import exec
import json
import web
import ./built_server { Saved, sign_up, start }

const objection = json.object().put("reason", "She guards nothing. ".repeat(10)).finish()

fn proposal(term: Str, note_length: Size) -> Text {
  json.object()
    .put("term", term)
    .put("text", "Wächter")
    .put("note", "𝄞".repeat(note_length))
    .object("scope", json.object().put("first", 1).put("last", 9))
    .finish()
}

fn new_project(owner: web.Client, role: Str) -> Text {
  body = json.object().put("title", "The Salt Road").put("language", "German").put("role", role)
  owner.post_json<Saved>("/projects", body.finish()).id
}

fn status_of(
  client: web.Client,
  method: Str,
  path: Url,
  body: Str,
  headers: [(Str, Str)] = [],
) -> Int {
  request = web.Request { method, headers, body: :bytes("application/json", body) }
  :response(response) = client.send(path, request) else panic("there was no reply")
  response.status
}

// Saves drafts until there's no room for even a small one.
fn fill(stranger: web.Client) {
  project = new_project(stranger, "translator")
  for note_length in [2_000, 0] {
    draft = proposal("junk", note_length)
    loop {
      status = status_of(stranger, "POST", "/projects/{project}/drafts", draft)
      if status == 507 { break }
      if status != 201 { panic("a draft got {status} before memory was full") }
    }
  }
}

// It's sent with an idempotency key, since storing that takes room too.
fn must_work(what: Literal, client: web.Client, method: Str, path: Url, body: Str = `{}`) {
  status = status_of(client, method, path, body, [("idempotency-key", what)])
  if status is not 200 | 204 { panic("a {what} got {status}") }
}

fn main() {
  // Under 112 MB, the library keeps no memory aside for checking a password.
  server = start([exec.EnvVar { name: "STET_MEMORY", value: "128M" }])
  (editor, translator, author) = (sign_up("ed"), sign_up("tam"), sign_up("ada"))
  project = new_project(editor, "editor")
  tam = editor.post_json<Saved>("/projects/{project}/members", `{"name":"tam","role":"translator"}`)
  _ = editor.post_json<Saved>("/projects/{project}/members", `{"name":"ada","role":"author"}`)
  var ids = List<Text>()
  for term in ["warden", "keep"] {
    id = translator.post_json<Saved>("/projects/{project}/drafts", proposal(term, 0)).id
    _ = translator.post_json<Saved>("/projects/{project}/drafts/{id}/submit", `{}`)
    ids.push(editor.post_json<Saved>("/projects/{project}/renderings/{id}/approve", `{}`).id)
  }

  draft = translator.post_json<Saved>("/projects/{project}/drafts", proposal("mist", 0))

  fill(sign_up("mal"))
  must_work("veto", author, "POST", "/projects/{project}/renderings/{ids[0]}/veto", objection)
  must_work(
    "rejection",
    editor,
    "POST",
    "/projects/{project}/renderings/{ids[1]}/reject",
    objection,
  )
  demotion = `{"name":"ada","role":"translator"}`
  must_work("demotion", editor, "POST", "/projects/{project}/members", demotion)
  must_work("discard", translator, "DELETE", "/projects/{project}/drafts/{draft.id}")
  must_work("removal", editor, "DELETE", "/projects/{project}/members/{tam.id}")
  change = `{"old_password":"a long password","new_password":"a new password"}`
  must_work("password-change", author, "POST", "/password", change)
  must_work("logout", editor, "POST", "/logout")
  must_work("logout-all", translator, "POST", "/logout-all")
  if status_of(translator, "POST", "/logout", "") != 401 { panic("a token outlived /logout-all") }
  _ = exec.stop(server, :term, 10s)
}
