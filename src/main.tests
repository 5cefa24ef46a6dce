// Tests of the whole server, which find each route by themselves.
import server/access_test { Customer }
import server/request_search
import server/scenarios
import ./scenes { Team, sign_up, with_server }

with scenarios

// One project, with someone in each role, and an editor who is about to be removed.
fn set_up_customer(name: Str) -> Customer {
  team = Team.new(name)
  spare = sign_up("{name}-spare")
  spare_id = team.set_role("{name}-spare", "editor").text_at("id")
  Customer {
    people: [team.editor, team.translator, team.author],
    leavers: [(spare, team.editor.new_request("DELETE", "{team.path}/members/{spare_id}", ""))],
  }
}

test "no route lets one project's people see or change another project" {
  set_time_limit(5m)

  // An owner may put anyone on their own team, by the name that they signed up with.
  by_name = access_test.Exception.shared_input("POST /projects/:project/members", "name")
  access_test.run(with_server, set_up_customer, [by_name])
}

test "no sequence of requests breaks a rule, panics or gets a 500" (seed: request_search.Seed) {
  request_search.run(with_server, seed, set_up_customer)
}
