// Tests of the whole server, which find each route by themselves.
import json
import tasks
import server/access_test { Customer }
import server/request_search
import server/scenarios { as_user }
import ./scenes { Team, as_rendering, proposal, sign_up, with_server }

with scenarios

// One project, with someone in each role, and an editor who is about to be removed.
//
// Each term keeps to one scope. A term's renderings are listed by their random ids, so otherwise
// two projects' lists would have different chapters in one place, which the access test takes for
// ids.
fn set_up_customer(name: Str) -> Customer {
  team = Team.new(name)
  change =
    json.object().put("old_password", "{name}-spare password").put("new_password", "{name} secret")
  spare =
    as_user("{name}-spare").with_login(sign_up("{name}-spare").post("/password", change.finish()))
  spare_id = team.set_role("{name}-spare", "editor").text_at("id")
  vetoed = team.veto(team.submit("{name} warden", "{name} Wärter", 1, 9)).text_at("id")
  revision = proposal("{name} warden", "{name} Wächter", 1, 9, revises: vetoed)
  draft_id = team.translator.post("{team.path}/drafts", revision).text_at("id")
  _ = team.translator.put("{team.path}/drafts/{draft_id}", revision)
  unwanted = team.submit("{name} warden", "{name} Posten", 1, 9)
  _ = team.editor.post("{unwanted}/reject", json.object().put("reason", "{name} typo").finish())
  _ = team.submit("{name} ash", "{name} Asche", 1, 9)
  _ = team.submit("{name} mist", "{name} Nebel", 2, 3)  // This ties with the next.
  expect team.approve_each([team.submit("{name} mist", "{name} Dunst", 2, 3)]).status() == 200
  expect team.editor.get("{team.path}/lookup?term={name}+mist&chapter=2").status() == 200
  expect team.editor.get("{team.path}/glossary?chapter=2").int_at("total") == 1
  expect team.check(2, "{name} mist", "{name} Nebel").text_at("terms.0.verdict") == "differs"
  _ = team.approved("{name} wind", "{name} Hauch", 7, 7)  // It works once, so it has to be last.
  Customer {
    people: [team.editor, team.translator, team.author],
    refused: [
      (team.author, "GET POST PUT DELETE /projects/:project/drafts/*"),
      (team.editor, "GET POST PUT DELETE /projects/:project/drafts/*"),
      (team.author, "POST /projects/:project/renderings/:id/approve"),
      (team.translator, "POST /projects/:project/renderings/:id/approve"),
      (team.author, "POST /projects/:project/approve"),
      (team.translator, "POST /projects/:project/approve"),
      (team.editor, "POST /projects/:project/renderings/:id/veto"),
      (team.translator, "POST /projects/:project/renderings/:id/veto"),
      (team.author, "POST /projects/:project/renderings/:id/reject"),
      (team.translator, "POST /projects/:project/renderings/:id/reject"),
    ],
    leavers: [(spare, team.editor.new_request("DELETE", "{team.path}/members/{spare_id}", ""))],
  }
}

test "no route lets one project's people see or change another project" {
  set_time_limit(5m)

  // An owner may put anyone on their own team, by the name that they signed up with.
  by_name = access_test.Exception.shared_input("POST /projects/:project/members", "name")
  access_test.run(with_server, set_up_customer, [by_name])
}

test "no sequence of requests breaks a rule, panics or gets a 500" (seed: request_search.Seed) {
  request_search.run(with_server, seed, set_up_customer)
}

// This runs many times, each with a crash, a power loss or a bad disk at a different point.
test "whatever fails, a draft is submitted once and an acknowledged veto holds" {
  set_time_limit(120s)
  with_server(() => {
    team = Team.new()
    unwanted = team.approved("Warden", "Wächter", 1, 9)
    draft = team.draft("Warden", "Hüter", 1, 9)
    retrying = team.translator.with_header("idempotency-key", "k")
    (submitted, vetoed) = simulate(() => {
      tasks.all(() => retrying.post("{draft}/submit", ""), () => team.veto(unwanted))
    })

    if vetoed.end is :status(200) { expect team.applies("Warden", 5) is none }

    // The translator's words are in exactly one place.
    is_shared = team.translator.get(as_rendering(draft)).status() == 200
    expect team.translator.get(draft).status() == if is_shared { 404 } else { 200 }
    if submitted.end is :status(201) { expect is_shared }

    expect retrying.post("{draft}/submit", "").status() == 201
    expect team.author.get("{team.path}/renderings").int_at("total") == 2
  })
}
