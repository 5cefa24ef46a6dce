// Has a stranger fill the built server's memory, and checks that an author can still veto.
import exec
import json
import web
import ./built_server { Saved, sign_up, start }

const objection = json.object().put("reason", "She guards nothing. ".repeat(10)).finish()

fn proposal(term: Str, note_length: Size) -> Text {
  json.object()
    .put("term", term)
    .put("text", "Wächter")
    .put("note", "𝄞".repeat(note_length))
    .object("scope", json.object().put("first", 1).put("last", 9))
    .finish()
}

fn new_project(owner: web.Client, role: Str) -> Text {
  body = json.object().put("title", "The Salt Road").put("language", "German").put("role", role)
  owner.post_json<Saved>("/projects", body.finish()).id
}

fn status_of(client: web.Client, method: Str, path: Url, body: Str) -> Int {
  request = web.Request { method, body: :bytes("application/json", body) }
  :response(response) = client.send(path, request) else panic("there was no reply")
  response.status
}

// Saves drafts until there's no room for even a small one.
fn fill(stranger: web.Client) {
  project = new_project(stranger, "translator")
  for note_length in [2_000, 0] {
    draft = proposal("junk", note_length)
    loop {
      status = status_of(stranger, "POST", "/projects/{project}/drafts", draft)
      if status == 507 { break }
      if status != 201 { panic("a draft got {status} before memory was full") }
    }
  }
}

fn main() {
  server = start([exec.EnvVar { name: "STET_MEMORY", value: "96M" }])
  (editor, translator, author) = (sign_up("ed"), sign_up("tam"), sign_up("ada"))
  project = new_project(editor, "editor")
  _ = editor.post_json<Saved>("/projects/{project}/members", `{"name":"tam","role":"translator"}`)
  _ = editor.post_json<Saved>("/projects/{project}/members", `{"name":"ada","role":"author"}`)
  id = translator.post_json<Saved>("/projects/{project}/drafts", proposal("warden", 0)).id
  _ = translator.post_json<Saved>("/projects/{project}/drafts/{id}/submit", `{}`)
  _ = editor.post_json<Saved>("/projects/{project}/renderings/{id}/approve", `{}`)

  fill(sign_up("mal"))
  status = status_of(author, "POST", "/projects/{project}/renderings/{id}/veto", objection)
  if status != 200 { panic("a veto got {status}") }
  _ = exec.stop(server, :term, 10s)
}
