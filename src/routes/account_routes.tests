import json
import tasks
import server/scenarios { Reply, TestClient, anonymous, checkpoint, start }
import ../main
import ../scenes { Team, is_refusal, sign_up, with_server }

with scenarios

const usual_password = "a long password"

// The body of a request to join or to log in.
fn credentials(name: Str, password: Str, code: Str? = none) -> Text {
  body = json.object().put("name", name).put("password", password)
  if code is some(text) { body.put("code", text).finish() } else { body.finish() }
}

fn send_join(name: Str, code: Str? = none) -> Reply {
  anonymous().post("/join", credentials(name, usual_password, code))
}

fn send_login(name: Str, password: Str = usual_password) -> Reply {
  anonymous().post("/login", credentials(name, password))
}

fn status_for(client: TestClient) -> Int { client.get("/projects").status() }

test "an email address can't be a name, and leaves no account behind" {
  with_server(() => {
    expect is_refusal(send_join("mia@example.com"), 400, "bad_name")
    expect send_login("mia@example.com").status() == 401
  })
}

table Piece | text: Str {
  word      | "Mia"
  domain    | "example.com"
  at_sign   | "@"
  space     | " "
  slash     | "/"
  accented  | "Zoe\u{308}"
  turkish   | "İ"
  chinese   | "李"
  invisible | "\u{200b}"
}

test "whoever is let in can be put on a team, by the name that they gave" {
  set_time_limit(120s)
  first = each(Piece.all)
  with_server(() => {
    team = Team.new()
    for second in Piece.all {
      for ending in ["", "example.com"] {
        name = "{first.text}{second.text}{ending}"
        joined = send_join(name)
        added = team.set_role(name, "translator")
        if is_refusal(joined, 400, "bad_name") {
          expect [first, second].any(it => it is :at_sign | :space | :slash | :invisible)
        } else {
          expect added.text_at("id") == joined.text_at("id")
        }
      }
    }
  })
}

// What README.md says to set behind a proxy.
const proxy_settings = ["HOSTS=127.0.0.1", "STET_BEHIND_PROXY=https"]

// The same client, when a proxy says that it's at `address`.
fn at_address(client: TestClient, address: Str) -> TestClient {
  client.with_header("x-forwarded-for", address)
}

fn log_in_from(address: Str, password: Str) -> Int {
  at_address(anonymous(), address).post("/login", credentials("ada", password)).status()
}

test "behind a proxy, someone who guesses at a password doesn't lock its owner out" {
  scenarios.run(main.main, settings: proxy_settings, () => {
    _ = send_join("ada")
    (guesses, own) = tasks.all(
      () => tasks.map_index(40, _ => log_in_from("203.0.113.9", "a wrong guess")),
      () => {
        scenarios.wait(1s)
        log_in_from("198.51.100.7", usual_password)
      },
    )

    expect guesses.has(429)
    expect own == 200
  })
}

// ## The join code

const join_code = "salt-road-2027"

test "a join code keeps out those who lack it, and leaves accounts as they were" {
  with_server(() => {
    ed = sign_up("ed")
    start(["JOIN_CODE={join_code}"])
    for client in [ed, scenes.log_in("ed")] { expect client.get("/projects").status() == 200 }

    refusal = send_join("mia")
    expect is_refusal(refusal, 403, "bad_code")
    for code in ["SALT-ROAD-2027", "", "salt-road-202", "{join_code} ", "{join_code}\u{0}"] {
      for name in ["mia", "ed", "mia@example.com"] {
        reply = send_join(name, code)
        expect reply.status() == 403 and reply.body == refusal.body
      }
    }

    expect send_login("mia").status() == 401
    expect is_refusal(send_join("ed", join_code), 409, "taken")
    mia = anonymous().with_login(send_join("mia", join_code))

    start(["JOIN_CODE=another-road-2028"])
    expect mia.get("/projects").status() == 200
    expect is_refusal(send_join("zoe", join_code), 403, "bad_code")
  })
}

test "a code that isn't the right text is ignored if none is set, and refused if one is" {
  with_server(() => {
    for i, code in [`"anything"`, "null", "true", "123456789012", `["123456789012"]`] {
      body = `{"name":"NAME","password":"a long password","code":CODE}`.replace("CODE", code)
      expect anonymous().post("/join", body.replace("NAME", "early{i}")).status() == 200
    }

    start(["JOIN_CODE=123456789012"])
    for code in ["null", "true", "123456789012", `["123456789012"]`] {
      body = `{"name":"late","password":"a long password","code":CODE}`.replace("CODE", code)
      expect is_refusal(anonymous().post("/join", body), 403, "bad_code")
    }
  })
}

test "the server doesn't start with a join code of under 12 characters" {
  scenarios.run(main.main, autostart: false, () => {
    for code in ["", "salt", "salt-road-2", "é".repeat(11)] {
      ended = scenarios.run_command("JOIN_CODE={code}")
      expect ended.exit_code == 2
      expect ended.stderr.contains("JOIN_CODE: must have at least 12 characters")
      expect code.is_empty() or not (ended.stdout + ended.stderr).contains(code)
    }

    start(["JOIN_CODE={"é".repeat(12)}"])
    expect send_join("mia", "é".repeat(12)).status() == 200
  })
}

test "the join code is in no reply, log or file" {
  with_server(() => {
    since = checkpoint()
    start(["JOIN_CODE={join_code}"])
    replies = [
      send_join("mia-meyer", join_code),
      send_join("mia-meyer", join_code),
      send_join("mia@example.com", join_code),
      send_join("zoe", "{join_code}!"),
      anonymous().post("/join", json.object().put("code", join_code).finish()),
    ]

    expect replies.map(reply => reply.status()) == [200, 409, 400, 403, 400]
    expect not replies.any(reply => reply.contains(join_code))

    scenarios.wait(10s)
    expect since.was_logged("/join") and since.places_reached(join_code).is_empty()
    expect scenarios.count_writes_containing("mia-meyer") > 0
    expect scenarios.count_writes_containing(join_code) == 0
  })
}

// ## Changing a password

fn send_change(client: TestClient, old_password: Str, new_password: Str) -> Reply {
  body = json.object().put("old_password", old_password).put("new_password", new_password)
  client.post("/password", body.finish())
}

test "a new password ends the old one and every earlier token, and keeps roles and drafts" {
  with_server(() => {
    (team, name, original) = (Team.new(), "salt-translator", "salt-translator password")
    _ = team.draft("Keep", "Burg", 1, 40)
    earlier = [team.translator, scenes.log_in(name)]

    expect send_change(anonymous(), original, "a new password").status() == 401
    expect is_refusal(send_change(earlier[0], "a guess", "a new password"), 403, "bad_password")
    for weak in ["short", "password", "x".repeat(4_097)] {
      joining = credentials("mia", weak)
      expect is_refusal(anonymous().post("/join", joining), 400, "bad_password")
      expect is_refusal(send_change(earlier[0], original, weak), 400, "bad_password")
    }

    for client in earlier { expect status_for(client) == 200 }
    expect send_login(name, original).status() == 200

    changed = send_change(earlier[0], original, "a new password")
    expect changed.status() == 200
    for is_restarted in [false, true] {
      if is_restarted {
        scenarios.power_loss()
        start([])
      }

      for client in earlier { expect status_for(client) == 401 }
      expect send_login(name, original).status() == 401
      expect send_login(name, "a new password").status() == 200

      drafts = anonymous().with_login(changed).get("{team.path}/drafts")
      expect drafts.text_at("drafts.0.text") == "Burg"
      expect status_for(team.author) == 200
    }
  })
}

test "a new password that's the same as the old one is refused, and nothing changes" {
  with_server(() => {
    tam = sign_up("tam")
    for password in ["tam password", "a wrong guess"] {
      expect is_refusal(send_change(tam, password, password), 400, "same_password")
    }

    expect status_for(tam) == 200
    expect send_login("tam", "tam password").status() == 200
  })
}

test "a password is the same with its accent retyped, but not in another case" {
  with_server(() => {
    (original, retyped) = ("Hüter\u{0}der Burg", "Hu\u{308}ter\u{0}der Burg")
    tam = anonymous().with_login(send_change(sign_up("tam"), "tam password", original))
    expect send_login("tam", retyped).status() == 200
    expect is_refusal(send_change(tam, original, retyped), 400, "same_password")
    expect send_change(tam, original, original.lower_ascii()).status() == 200
  })
}

test "repeating an earlier request by its idempotency key gets nobody back in" {
  with_server(() => {
    login = credentials("tam", "tam password")
    _ = anonymous().with_header("idempotency-key", "join").post("/join", login)
    logging_in = anonymous().with_header("idempotency-key", "login")
    tam = anonymous()
      .with_login(logging_in.post("/login", login))
      .with_header("idempotency-key", "k")
    expect send_change(tam, "tam password", "a new password").status() == 200

    expect anonymous().with_header("idempotency-key", "join").post("/join", login).status() == 409
    expect logging_in.post("/login", login).status() == 401
    expect send_change(tam, "tam password", "a new password").status() == 401
  })
}

test "guesses at the old password are slowed" {
  with_server(() => {
    tam = sign_up("tam")
    began = Clock.monotonic()
    for _ in 0..9 {
      expect send_change(tam, "a guess", "a new password").status() == 403
    }

    expect Clock.monotonic() - began >= 5s  // Five are free, and then there's one every 1.5 s.

    expect tasks.map_index(40, _ => send_change(tam, "a guess", "a new password").status()).has(429)
    expect status_for(tam) == 200
  })
}

test "a thief who logs in as the password changes is left with no token that works" {
  with_server(() => {
    tam = sign_up("tam")
    (changed, logins) = simulate(only: [], () => {
      tasks.all(
        () => send_change(tam, "tam password", "a new password"),
        () => tasks.map_index(3, _ => send_login("tam", "tam password")),
      )
    })

    expect changed.status() == 200
    for login in logins {
      expect login.status() == 401 or status_for(anonymous().with_login(login)) == 401
    }
  })
}

test "of two changes at once, exactly one takes effect" {
  with_server(() => {
    clients = [sign_up("tam"), scenes.log_in("tam")]
    changes = simulate(only: [], () => {
      tasks.map_index(2, i => send_change(clients[i], "tam password", "new password {i}"))
    })

    expect changes.count(change => change.status() == 200) == 1
    for i, change in changes {
      expect (send_login("tam", "new password {i}").status() == 200) == (change.status() == 200)
    }
  })
}

test "whatever fails, a password and its tokens end together, and an acknowledged change holds" {
  set_time_limit(120s)
  with_server(() => {
    tam = sign_up("tam")
    changed = simulate(() => send_change(tam, "tam password", "a new password"))

    is_changed = send_login("tam", "a new password").status() == 200
    if changed.end is :status(200) { expect is_changed }

    of_earlier = if is_changed { 401 } else { 200 }
    expect status_for(tam) == of_earlier
      and send_login("tam", "tam password").status() == of_earlier
  })
}

// ## Ending tokens

test "a token works until its holder logs out" {
  with_server(() => {
    (first, second) = (sign_up("ann"), scenes.log_in("ann"))
    expect first.post("/logout", "").status() == 204
    expect first.get("/projects").status() == 401 and second.get("/projects").status() == 200
  })
}

test "I can end a stolen token while it's guessing at my password, and then change that" {
  set_time_limit(120s)
  scenarios.run(main.main, settings: proxy_settings, () => {
    (ed, stolen) = (sign_up("ed"), at_address(sign_up("tam"), "203.0.113.9"))
    (_, own) = tasks.all(
      () => tasks.map_index(20 * 150, i => {
        scenarios.wait(50ms * i)
        send_change(stolen, "a guess", "the thief's password").status()
      }),
      () => {
        scenarios.wait(20s)
        own = scenes.log_in("tam")
        expect own.post("/logout-all", "").status() == 204
        expect status_for(stolen) == 401 and status_for(own) == 401 and status_for(ed) == 200

        (again, began) = (scenes.log_in("tam"), Clock.monotonic())
        var change = send_change(again, "tam password", "a new password")
        while change.status() == 429 and Clock.monotonic() - began < 2m {
          scenarios.wait(1s * (change.header("retry-after").to_int() else panic("it's in seconds")))
          change = send_change(again, "tam password", "a new password")
        }

        expect change.status() == 200 and Clock.monotonic() - began < 2m
        own
      },
    )

    expect status_for(stolen) == 401 and status_for(own) == 401
  })
}

test "logging out everywhere ends all of my tokens for good, and nothing else" {
  with_server(() => {
    (ed, tokens) = (sign_up("ed"), [sign_up("tam"), scenes.log_in("tam")])
    expect anonymous().post("/logout-all", "").status() == 401
    expect tokens[1].post("/logout-all", "").status() == 204
    for is_restarted in [false, true] {
      if is_restarted {
        scenarios.power_loss()
        start([])
      }

      for client in tokens { expect status_for(client) == 401 }
      expect status_for(ed) == 200 and status_for(scenes.log_in("tam")) == 200
    }
  })
}

// An account has only so many guesses and open calls, and each idempotency key works once.
test "whatever a thief uses up with my token, my first try ends it" {
  (path, body) = each(
    ("/password", `{"old_password":"a guess","new_password":"the thief's password"}`),
    ("/projects", `{"title":"Junk","language":"Junk","role":"author"}`),
    ("/logout-all", `{}`),
  )

  (gap, body_takes) = each((0ms, 0s), (10ms, 0s), (0ms, 30s))
  scenarios.run(main.main, settings: proxy_settings, () => {
    stolen = at_address(sign_up("tam"), "203.0.113.9")
    thief = stolen.with_slow_body(body_takes)
    _ = tasks.all(
      () => tasks.map_index(200, i => {
        scenarios.wait(gap * i)
        thief.with_header("idempotency-key", "{i}").post(path, body)
      }),
      () => {
        scenarios.wait(1s)
        own = scenes.log_in("tam")
        expect own.with_header("idempotency-key", "0").post("/logout-all", `{}`).status() == 204
        expect status_for(stolen) == 401 and status_for(own) == 401
      },
    )
  })
}

test "whatever fails, my tokens end together, and stay ended once I'm told so" {
  set_time_limit(120s)
  with_server(() => {
    (stolen, own) = (sign_up("tam"), scenes.log_in("tam"))
    ended = simulate(() => own.post("/logout-all", ""))
    expect status_for(stolen) == status_for(own)
    if ended.end is :status(204) { expect status_for(stolen) == 401 }
  })
}
