import tasks
import server/scenarios
import ../scenes {
  Team, as_rendering, is_refusal, proposal, sign_up, with_server, with_small_server,
}

with scenarios

test "a translator saves, rewrites and discards a draft" {
  with_server(() => {
    team = Team.new()
    draft = team.draft("Warden", "Wächter", 1, 9)
    expect team.translator.get(draft).text_at("text") == "Wächter"

    expect team.translator.put(draft, proposal("Warden", "Hüter", 0, 0)).status() == 200
    rewritten = team.translator.get(draft)
    expect rewritten.text_at("text") == "Hüter"
    expect rewritten.json_at("scope") == `{"first":0,"last":0}`

    expect team.translator.delete(draft).status() == 204
    expect team.translator.get(draft).status() == 404
    expect team.translator.put(draft, proposal("Warden", "Hüter", 1, 9)).status() == 404
  })
}

test "a draft needs words, and a scope that runs forward" {
  with_server(() => {
    team = Team.new()
    for body in [
      proposal("Warden", "Wächter", 2, 1),
      proposal("Warden", "Wächter", -1, 1),
      proposal("Warden", "Wächter", 1, 1_000_001),
      proposal(" ", "Wächter", 1, 1),
      proposal("Warden", "", 1, 1),
    ] {
      expect team.translator.post("{team.path}/drafts", body).status() == 400
    }
  })
}

test "a draft's note can have 2,000 characters, and no more" {
  with_server(() => {
    (team, longest) = (Team.new(), "𝄞".repeat(2_000))
    path = "{team.path}/drafts"
    refusal = team.translator.post(path, proposal("Warden", "Hüter", 1, 40, note: "{longest}𝄞"))
    expect refusal.status() == 400 and refusal.text_at("field") == "note"

    saved = team.translator.post(path, proposal("Warden", "Hüter", 1, 40, note: longest))
    expect saved.status() == 201 and saved.text_at("note") == longest
  })
}

test "drafts are listed by term, a page at a time, and can be searched" {
  with_server(() => {
    team = Team.new()
    for term in ["mist", "Warden", "Ash"] { _ = team.draft(term, "x", 1, 1) }
    first = team.translator.get("{team.path}/drafts?limit=2")
    expect first.text_at("drafts.0.term") == "Ash" and first.text_at("drafts.1.term") == "mist"

    second = team.translator.get("{team.path}/drafts?limit=2&from={first.text_at("next")}")
    expect second.int_at("drafts.size") == 1 and second.text_at("drafts.0.term") == "Warden"
    expect second.json_at("next") == "null"

    found = team.translator.get("{team.path}/drafts?q=WARD")
    expect found.int_at("drafts.size") == 1 and found.text_at("drafts.0.term") == "Warden"
  })
}

test "nobody else can open or change a draft, even with its address" {
  with_server(() => {
    (team, colleague) = (Team.new(), sign_up("colleague"))
    _ = team.set_role("colleague", "translator")
    draft = team.draft("Warden", "Wächter", 1, 9)
    for method in ["GET", "PUT", "DELETE"] {
      body = if method == "PUT" { proposal("Warden", "Hüter", 1, 9) } else { "" }
      expect is_refusal(team.author.call(method, draft, body), 403, "wrong_role")
      expect is_refusal(team.editor.call(method, draft, body), 403, "wrong_role")
      expect is_refusal(colleague.call(method, draft, body), 404, "not_found")
    }

    expect colleague.get("{team.path}/drafts").int_at("drafts.size") == 0
  })
}

test "a translator who is made an author loses sight of their drafts until they translate again" {
  with_server(() => {
    team = Team.new()
    retrying = team.translator.with_header("idempotency-key", "k")
    body = proposal("Warden", "Wächter", 1, 9)
    draft = "{team.path}/drafts/{retrying.post("{team.path}/drafts", body).text_at("id")}"

    _ = team.set_role("salt-translator", "author")
    expect is_refusal(team.translator.get(draft), 403, "wrong_role")
    expect is_refusal(retrying.post("{team.path}/drafts", body), 409, "already_done")

    _ = team.set_role("salt-translator", "translator")
    expect team.translator.get(draft).text_at("text") == "Wächter"
  })
}

test "a translator who is taken off the team can't get a draft back by repeating its request" {
  with_server(() => {
    team = Team.new()
    (path, body) = ("{team.path}/drafts", proposal("Warden", "Hüter", 1, 40))
    user_id = team.set_role("salt-translator", "translator").text_at("id")
    retrying = team.translator.with_header("idempotency-key", "k")
    id = retrying.post(path, body).text_at("id")

    expect team.editor.delete("{team.path}/members/{user_id}").status() == 204
    repeat = retrying.post(path, body)
    expect is_refusal(repeat, 409, "already_done")
    expect not repeat.contains("Warden") and not repeat.contains("Hüter")

    expect team.set_role("salt-translator", "translator").status() == 200
    listed = team.translator.get(path)
    expect listed.int_at("drafts.size") == 1 and listed.text_at("drafts.0.id") == id
  })
}

test "submitting a draft shows it to the whole project, and fixes its words" {
  with_server(() => {
    team = Team.new()
    draft = team.draft("Warden", "Wächter", 1, 9)
    rendering = as_rendering(draft)
    expect is_refusal(team.author.get(rendering), 404, "not_found")
    expect is_refusal(team.editor.post("{draft}/submit", ""), 403, "wrong_role")

    submitted = team.translator.post("{draft}/submit", "")
    expect submitted.status() == 201 and submitted.text_at("text") == "Wächter"
    expect submitted.text_at("submitted.by") == "salt-translator"
    for member in [team.author, team.editor] { expect member.get(rendering).body == submitted.body }

    expect team.translator.put(draft, proposal("Warden", "Hüter", 1, 9)).status() == 404
    expect team.translator.post("{draft}/submit", "").status() == 404
  })
}

test "a vetoed rendering is revised by a new draft, which needs its own approval" {
  with_server(() => {
    team = Team.new()
    original = team.approved("Warden", "Wächter", 1, 9)
    vetoed = team.veto(original)
    revision = proposal("warden", "Hüter", 1, 9, revises: vetoed.text_at("id"))
    id = team.translator.post("{team.path}/drafts", revision).text_at("id")
    submitted = team.translator.post("{team.path}/drafts/{id}/submit", "")
    expect submitted.text_at("revises") == vetoed.text_at("id")
    expect team.applies("Warden", 5) is none

    _ = team.approve("{team.path}/renderings/{id}")
    expect team.applies("Warden", 5) == "Hüter"
    expect team.author.get(original).body == vetoed.body
  })
}

test "only a vetoed or rejected rendering of the same term and project can be revised" {
  with_server(() => {
    (team, other) = (Team.new(), Team.new("other"))
    draft = team.draft("Warden", "Hüter", 1, 9)
    for id in [
      team.approve(team.submit("Warden", "Wächter", 1, 9)).text_at("id"),
      team.veto(team.submit("Mist", "Nebel", 1, 9)).text_at("id"),
      other.veto(other.submit("Warden", "Wächter", 1, 9)).text_at("id"),
      other.reject(other.submit("Warden", "Wächter", 1, 9)).text_at("id"),
      "nothing",
      "x".repeat(60_000),
    ] {
      revision = proposal("Warden", "Hüter", 1, 9, revises: id)
      expect is_refusal(team.translator.post("{team.path}/drafts", revision), 422, "not_revisable")
      expect is_refusal(team.translator.put(draft, revision), 422, "not_revisable")
    }

    expect team.translator.get("{team.path}/drafts").int_at("drafts.size") == 1
    expect team.translator.get(draft).json_at("revises") == "null"
  })
}

test "a rejected rendering can be revised under its own term, and counts toward the quotas" {
  with_small_server(() => {
    team = Team.new()
    id = team.reject(team.submit("Keep", "Turm", 5, 5)).text_at("id")
    stray = team.translator.post("{team.path}/drafts", proposal("Warden", "Hüter", 5, 5, id))
    expect is_refusal(stray, 422, "not_revisable")

    revision = team.translator.post("{team.path}/drafts", proposal("Keep", "Wehrturm", 5, 5, id))
    expect revision.status() == 201

    submission = "{team.path}/drafts/{revision.text_at("id")}/submit"
    for (term, code) in [("Keep", "too_many_of_term"), ("Mist", "too_many_renderings")] {
      for _ in 0..2 {
        expect team.reject(team.submit(term, "Turm", 5, 5)).status() == 200
      }

      expect is_refusal(team.translator.post(submission, ""), 409, code)
    }
  })
}

test "a draft that would go over a glossary's quota is refused, and kept" {
  with_small_server(() => {
    team = Team.new()
    for _ in 0..3 { _ = team.veto(team.submit("Warden", "Wächter", 1, 9)) }
    of_full_term = team.draft("WARDEN", "Hüter", 1, 9)
    expect is_refusal(team.translator.post("{of_full_term}/submit", ""), 409, "too_many_of_term")

    for _ in 0..2 { _ = team.submit("Mist", "Nebel", 1, 9) }
    extra = team.draft("Ash", "Asche", 1, 9)
    expect is_refusal(team.translator.post("{extra}/submit", ""), 409, "too_many_renderings")
    for draft in [of_full_term, extra] { expect team.translator.get(draft).status() == 200 }

    _ = Team.new("other").submit("Warden", "Wächter", 1, 9)
  })
}

test "of three submissions that race for a term's last place, exactly one gets it" {
  with_small_server(() => {
    team = Team.new()
    for _ in 0..2 { _ = team.submit("Warden", "Wächter", 1, 9) }
    drafts = ["Hüter", "Wache", "Wärter"].map(text => team.draft("Warden", text, 1, 9))
    statuses = simulate(only: [], () => {
      tasks.map_index(3, i => team.translator.post("{drafts[i]}/submit", "").status())
    })

    expect statuses.sorted() == [201, 409, 409]
    expect team.translator.get("{team.path}/drafts").int_at("drafts.size") == 2
  })
}
