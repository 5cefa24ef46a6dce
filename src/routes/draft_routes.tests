import server/scenarios
import ../scenes { Team, is_refusal, proposal, sign_up, with_server }

with scenarios

test "a translator saves, rewrites and discards a draft" {
  with_server(() => {
    team = Team.new()
    draft = team.draft("Warden", "Wächter", 1, 9)
    expect team.translator.get(draft).text_at("text") == "Wächter"

    expect team.translator.put(draft, proposal("Warden", "Hüter", 0, 0)).status() == 200
    rewritten = team.translator.get(draft)
    expect rewritten.text_at("text") == "Hüter"
    expect rewritten.json_at("scope") == `{"first":0,"last":0}`

    expect team.translator.delete(draft).status() == 204
    expect team.translator.get(draft).status() == 404
    expect team.translator.put(draft, proposal("Warden", "Hüter", 1, 9)).status() == 404
  })
}

test "a draft needs words, and a scope that runs forward" {
  with_server(() => {
    team = Team.new()
    for body in [
      proposal("Warden", "Wächter", 2, 1),
      proposal("Warden", "Wächter", -1, 1),
      proposal("Warden", "Wächter", 1, 1_000_001),
      proposal(" ", "Wächter", 1, 1),
      proposal("Warden", "", 1, 1),
    ] {
      expect team.translator.post("{team.path}/drafts", body).status() == 400
    }
  })
}

test "drafts are listed by term, a page at a time" {
  with_server(() => {
    team = Team.new()
    for term in ["mist", "Warden", "Ash"] { _ = team.draft(term, "x", 1, 1) }
    first = team.translator.get("{team.path}/drafts?limit=2")
    expect first.text_at("drafts.0.term") == "Ash" and first.text_at("drafts.1.term") == "mist"

    second = team.translator.get("{team.path}/drafts?limit=2&from={first.text_at("next")}")
    expect second.int_at("drafts.size") == 1 and second.text_at("drafts.0.term") == "Warden"
    expect second.json_at("next") == "null"
  })
}

test "nobody else can open or change a draft, even with its address" {
  with_server(() => {
    (team, colleague) = (Team.new(), sign_up("colleague"))
    _ = team.set_role("colleague", "translator")
    draft = team.draft("Warden", "Wächter", 1, 9)
    for method in ["GET", "PUT", "DELETE"] {
      body = if method == "PUT" { proposal("Warden", "Hüter", 1, 9) } else { "" }
      expect is_refusal(team.author.call(method, draft, body), 403, "wrong_role")
      expect is_refusal(team.editor.call(method, draft, body), 403, "wrong_role")
      expect is_refusal(colleague.call(method, draft, body), 404, "not_found")
    }

    expect colleague.get("{team.path}/drafts").int_at("drafts.size") == 0
  })
}

test "a translator who is made an author loses sight of their drafts until they translate again" {
  with_server(() => {
    team = Team.new()
    retrying = team.translator.with_header("idempotency-key", "k")
    body = proposal("Warden", "Wächter", 1, 9)
    draft = "{team.path}/drafts/{retrying.post("{team.path}/drafts", body).text_at("id")}"

    _ = team.set_role("salt-translator", "author")
    expect is_refusal(team.translator.get(draft), 403, "wrong_role")
    expect is_refusal(retrying.post("{team.path}/drafts", body), 409, "already_done")

    _ = team.set_role("salt-translator", "translator")
    expect team.translator.get(draft).text_at("text") == "Wächter"
  })
}

test "submitting a draft shows it to the whole project, and fixes its words" {
  with_server(() => {
    team = Team.new()
    draft = team.draft("Warden", "Wächter", 1, 9)
    rendering = draft.replace("/drafts/", "/renderings/")
    expect is_refusal(team.author.get(rendering), 404, "not_found")
    expect is_refusal(team.editor.post("{draft}/submit", ""), 403, "wrong_role")

    submitted = team.translator.post("{draft}/submit", "")
    expect submitted.status() == 201 and submitted.text_at("text") == "Wächter"
    expect submitted.text_at("submitted.by") == "salt-translator"
    for member in [team.author, team.editor] { expect member.get(rendering).body == submitted.body }

    expect team.translator.put(draft, proposal("Warden", "Hüter", 1, 9)).status() == 404
    expect team.translator.post("{draft}/submit", "").status() == 404
  })
}
