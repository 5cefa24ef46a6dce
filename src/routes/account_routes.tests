import json
import server/scenarios { Reply, anonymous }
import ../scenes { Team, is_refusal, with_server }

with scenarios

fn send_name(path: Str, name: Str) -> Reply {
  anonymous()
    .post(path, json.object().put("name", name).put("password", "a long password").finish())
}

test "an email address can't be a name, and leaves no account behind" {
  with_server(() => {
    expect is_refusal(send_name("/join", "mia@example.com"), 400, "bad_name")
    expect send_name("/login", "mia@example.com").status() == 401
  })
}
