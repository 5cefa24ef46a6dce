// Has a stranger fill the built server's memory, and checks that whatever takes something away
// still works, so that nobody is stuck with a rendering, a role, a password or a token that they
// want ended.
import exec
import json
import web
import ./built_server { Team, longest_note, new_project, proposal, sign_up, start }

const objection = json.object().put("reason", "She guards nothing. ".repeat(10)).finish()

fn status_of(
  client: web.Client,
  method: Str,
  path: Url,
  body: Str,
  headers: [(Str, Str)] = [],
) -> Int {
  request = web.Request { method, headers, body: :bytes("application/json", body) }
  :response(response) = client.send(path, request) else panic("there was no reply")
  response.status
}

// Saves drafts until there's no room for even a small one.
fn fill(stranger: web.Client) {
  project = new_project(stranger, "translator")
  for note in [longest_note[..], ""] {
    draft = proposal("junk", "Wächter", 1, 9, note)
    loop {
      status = status_of(stranger, "POST", "/projects/{project}/drafts", draft)
      if status == 507 { break }
      if status != 201 { panic("a draft got {status} before memory was full") }
    }
  }
}

// It's sent with an idempotency key, since storing that takes room too.
fn must_work(what: Literal, client: web.Client, method: Str, path: Url, body: Str = `{}`) {
  status = status_of(client, method, path, body, [("idempotency-key", what)])
  if status is not 200 | 204 { panic("a {what} got {status}") }
}

fn main() {
  // Under 112 MB, the library keeps no memory aside for checking a password.
  server = start([exec.EnvVar { name: "STET_MEMORY", value: "128M" }])
  team = Team.new()
  Team { project, editor, translator, translator_id, author } = team
  ids = ["warden", "keep"].map(term => team.approved(proposal(term, "Wächter", 1, 9)))
  draft = team.draft(proposal("mist", "Wächter", 1, 9))

  fill(sign_up("mal"))
  must_work("veto", author, "POST", "/projects/{project}/renderings/{ids[0]}/veto", objection)
  must_work(
    "rejection",
    editor,
    "POST",
    "/projects/{project}/renderings/{ids[1]}/reject",
    objection,
  )
  demotion = `{"name":"ada","role":"translator"}`
  must_work("demotion", editor, "POST", "/projects/{project}/members", demotion)
  must_work("discard", translator, "DELETE", "/projects/{project}/drafts/{draft}")
  must_work("removal", editor, "DELETE", "/projects/{project}/members/{translator_id}")
  change = `{"old_password":"a long password","new_password":"a new password"}`
  must_work("password-change", author, "POST", "/password", change)
  must_work("logout", editor, "POST", "/logout")
  must_work("logout-all", translator, "POST", "/logout-all")
  if status_of(translator, "POST", "/logout", "") != 401 { panic("a token outlived /logout-all") }
  _ = exec.stop(server, :term, 10s)
}
