// Tests of every field that takes a title, a language, a term or a text.
import json
import random
import server/scenarios { Reply }
import ../picks { one_of }
import ../scenes { Team, is_refusal, proposal, with_server }

with scenarios

fn new_project(team: Team, title: Str, language: Str) -> Reply {
  body = json.object().put("title", title).put("language", language).put("role", "author")
  team.author.post("/projects", body.finish())
}

// Sends a phrase in each field in turn, and rewrites `draft` with it.
fn replies_to(team: Team, draft: Str, phrase: Str) -> List<Reply> {
  var replies: List<Reply> = [new_project(team, phrase, "German"), new_project(team, "Ash", phrase)]
  for body in [proposal(phrase, "Hüter", 1, 40), proposal("Warden", phrase, 1, 40)] {
    replies.push(team.translator.post("{team.path}/drafts", body))
    replies.push(team.translator.put(draft, body))
  }

  replies
}

test "words that are invisible or on two lines are refused, and change no draft" {
  with_server(() => {
    team = Team.new()
    draft = team.draft("Keep", "Burg", 1, 40)
    before = team.translator.get("{team.path}/drafts").body
    for phrase in ["\u{200b}", "\u{ad}", " \u{200d}", "\u{fe0f}", "a\u{2028}b", "a\u{2029}b"] {
      replies = replies_to(team, draft, phrase)
      expect replies.all(reply => is_refusal(reply, 400, "bad_request"))
      expect replies.map(reply => reply.text_at("field"))
        == ["title", "language", "term", "term", "text", "text"]
    }

    expect team.translator.get("{team.path}/drafts").body == before
    for reply in replies_to(team, draft, "Hü\u{ad}ter") { expect reply.status() is 200 | 201 }

    noted = `{"term":"Keep","text":"Burg","scope":{"first":1,"last":40},"note":"a\u2028b"}`
    expect team.translator.put(draft, noted).text_at("note") == "a\u{2028}b"
  })
}

// Spaces, marks of layout, joiners, and variation selectors.
const unseen = " \u{a0}\u{1680}\u{2003}\u{202f}\u{3000}"
  + "\u{ad}\u{200b}\u{2060}\u{feff}\u{61c}\u{200e}\u{200f}\u{202a}\u{202e}\u{2066}\u{2069}"
  + "\u{200c}\u{200d}\u{34f}"
  + "\u{fe00}\u{fe0f}\u{e0100}\u{e01ef}\u{180b}\u{180d}\u{180f}"

const line_ends = "\n\r\u{b}\u{c}\u{85}\u{2028}\u{2029}"
const seen = "aü1-’番ที❤\u{301}"

test "a new phrase is accepted just when it shows something, on one line" (seed: u32) {
  with_server(() => {
    team = Team.new()
    draft = team.draft("Keep", "Burg", 1, 40)
    var rng = random.new(seed)
    for _ in 0..30 {
      var phrase = ""
      for _ in 0..=rng.below(4) {
        kind = one_of(edit rng, [unseen[..], unseen, unseen, unseen, seen, line_ends])
        phrase.push_char(one_of(edit rng, kind.char_list()))
      }

      is_fair = phrase.chars.any(c => seen.chars.has(c))
        and not phrase.chars.any(c => line_ends.chars.has(c))
      statuses = replies_to(team, draft, phrase).map(reply => reply.status())
      expect statuses == if is_fair { [201, 201, 201, 200, 201, 200] } else { [400; 6] }
    }
  })
}
