// Tests of every field that takes a title, a language, a term or a text.
import json
import server/scenarios { Reply }
import ../scenes { Team, is_refusal, proposal, with_server }

with scenarios

fn new_project(team: Team, title: Str, language: Str) -> Reply {
  body = json.object().put("title", title).put("language", language).put("role", "author")
  team.author.post("/projects", body.finish())
}

// Sends a phrase in each field in turn, and rewrites `draft` with it.
fn replies_to(team: Team, draft: Str, phrase: Str) -> List<Reply> {
  var replies: List<Reply> = [new_project(team, phrase, "German"), new_project(team, "Ash", phrase)]
  for body in [proposal(phrase, "Hüter", 1, 40), proposal("Warden", phrase, 1, 40)] {
    replies.push(team.translator.post("{team.path}/drafts", body))
    replies.push(team.translator.put(draft, body))
  }

  replies
}

test "words that are invisible or on two lines are refused, and change no draft" {
  with_server(() => {
    team = Team.new()
    draft = team.draft("Keep", "Burg", 1, 40)
    before = team.translator.get("{team.path}/drafts").body
    for phrase in ["\u{200b}", "\u{ad}", " \u{200d}", "\u{fe0f}", "a\u{2028}b", "a\u{2029}b"] {
      for reply in replies_to(team, draft, phrase) { expect is_refusal(reply, 400, "bad_request") }
    }

    expect team.translator.get("{team.path}/drafts").body == before
    for reply in replies_to(team, draft, "Hü\u{ad}ter") { expect reply.status() is 200 | 201 }

    noted = `{"term":"Keep","text":"Burg","scope":{"first":1,"last":40},"note":"a\u2028b"}`
    expect team.translator.put(draft, noted).text_at("note") == "a\u{2028}b"
  })
}
