import json
import server/scenarios { Reply, anonymous }
import ../scenes { Team, is_refusal, with_server }

with scenarios

fn send_name(path: Str, name: Str) -> Reply {
  anonymous()
    .post(path, json.object().put("name", name).put("password", "a long password").finish())
}

test "an email address can't be a name, and leaves no account behind" {
  with_server(() => {
    expect is_refusal(send_name("/join", "mia@example.com"), 400, "bad_name")
    expect send_name("/login", "mia@example.com").status() == 401
  })
}

table Piece | text: Str {
  word      | "Mia"
  domain    | "example.com"
  at_sign   | "@"
  space     | " "
  slash     | "/"
  accented  | "Zoe\u{308}"
  turkish   | "İ"
  chinese   | "李"
  invisible | "\u{200b}"
}

test "whoever is let in can be put on a team, by the name that they gave" {
  set_time_limit(120s)
  first = each(Piece.all)
  with_server(() => {
    team = Team.new()
    for second in Piece.all {
      for ending in ["", "example.com"] {
        name = "{first.text}{second.text}{ending}"
        joined = send_name("/join", name)
        added = team.set_role(name, "translator")
        if is_refusal(joined, 400, "bad_name") {
          expect [first, second].any(it => it is :at_sign | :space | :slash | :invisible)
        } else {
          expect added.text_at("id") == joined.text_at("id")
        }
      }
    }
  })
}
