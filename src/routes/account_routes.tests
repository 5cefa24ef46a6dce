import json
import tasks
import server/scenarios { Reply, anonymous }
import ../main
import ../scenes { Team, is_refusal, with_server }

with scenarios

fn send_name(path: Str, name: Str) -> Reply {
  anonymous()
    .post(path, json.object().put("name", name).put("password", "a long password").finish())
}

test "an email address can't be a name, and leaves no account behind" {
  with_server(() => {
    expect is_refusal(send_name("/join", "mia@example.com"), 400, "bad_name")
    expect send_name("/login", "mia@example.com").status() == 401
  })
}

table Piece | text: Str {
  word      | "Mia"
  domain    | "example.com"
  at_sign   | "@"
  space     | " "
  slash     | "/"
  accented  | "Zoe\u{308}"
  turkish   | "İ"
  chinese   | "李"
  invisible | "\u{200b}"
}

test "whoever is let in can be put on a team, by the name that they gave" {
  set_time_limit(120s)
  first = each(Piece.all)
  with_server(() => {
    team = Team.new()
    for second in Piece.all {
      for ending in ["", "example.com"] {
        name = "{first.text}{second.text}{ending}"
        joined = send_name("/join", name)
        added = team.set_role(name, "translator")
        if is_refusal(joined, 400, "bad_name") {
          expect [first, second].any(it => it is :at_sign | :space | :slash | :invisible)
        } else {
          expect added.text_at("id") == joined.text_at("id")
        }
      }
    }
  })
}

// What README.md says to set behind a proxy.
const proxy_settings = ["HOSTS=127.0.0.1", "STET_BEHIND_PROXY=https"]

// The status of a login as ada, when a proxy says that it came from `address`.
fn log_in_from(address: Str, password: Str) -> Int {
  body = json.object().put("name", "ada").put("password", password).finish()
  anonymous().with_header("x-forwarded-for", address).post("/login", body).status()
}

test "behind a proxy, someone who guesses at a password doesn't lock its owner out" {
  scenarios.run(main.main, settings: proxy_settings, () => {
    _ = send_name("/join", "ada")
    (guesses, own) = tasks.all(
      () => tasks.map_index(40, _ => log_in_from("203.0.113.9", "a wrong guess")),
      () => {
        scenarios.wait(1s)
        log_in_from("198.51.100.7", "a long password")
      },
    )

    expect guesses.has(429)
    expect own == 200
  })
}
