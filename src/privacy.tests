// Each test plays in two worlds, and only one has the secret. The others then try every route, and
// it fails if they're sent anything different. Unlike the proofs, this covers the handlers, the
// server's library, and any route that's added later.
//
// Each person sends a lookup and a check for every pair of the scene's words with each of its
// numbers, and a run can hold only about 140,000 replies. So the scenes keep to few words and to
// chapters 0 to 3, and each run has half of the outsiders.
import server/scenarios { Reply, TestClient, anonymous }
import server/two_worlds { Worlds }
import ./scenes { Team, is_refusal, proposal, sign_up, with_server, with_small_server }

with scenarios

// two_worlds can't guess a password, and its guesses would get the next scene's sign-ups a 429.
const unreachable: [Str] = ["POST /password"]

type Outsiders = author_and_editor | colleague_and_guest

// A team with a second translator, and a submitted, an approved and a vetoed "warden".
data Cast { team: Team, colleague: TestClient, outsiders: List<TestClient>, vetoed_id: Text }

fn Cast.new(outsiders: Outsiders) -> Cast {
  (team, colleague) = (Team.new(), sign_up("colleague"))
  _ = team.set_role("colleague", "translator")
  _ = team.approved("warden", "Wache", 1, 2)
  _ = team.submit("warden", "Wächter", 0, 3)
  Cast {
    team,
    colleague,
    outsiders: match outsiders {
      :author_and_editor => [team.author, team.editor]
      :colleague_and_guest => [colleague, anonymous()]
    },
    vetoed_id: team.veto(team.submit("warden", "Wärter", 0, 3)).text_at("id"),
  }
}

// Has the first translator do something in just one world.
fn Cast.secretly(self, edit worlds: Worlds, act: fn() -> Reply) {
  _ = worlds.secretly(owner: @team.translator, outsiders: @outsiders, act)

  worlds.also_get([2, 3].map(chapter => "{@team.path}/lookup?term=warden&chapter={chapter}"))
  searches = ["q=h%C3%BCter", "q=warden&limit=1", "term=warden", "term=mist", "status=submitted"]
  worlds.also_get(searches.map(query => "{@team.path}/renderings?{query}"))
  worlds.also_get(
    ["limit=1", "limit=2", "q=mist&limit=1"].map(query => "{@team.path}/drafts?{query}")
  )
}

test "nobody else can tell that a translator has a draft, even a revision" {
  set_time_limit(5m)
  outsiders = each(Outsiders.all)
  two_worlds.run(with_server, except: unreachable, worlds => {
    cast = Cast.new(outsiders)
    team = cast.team
    rejected_id = team.reject(team.submit("warden", "Posten", 0, 3)).text_at("id")
    cast.secretly(edit worlds, () => {
      of_rejected = proposal("warden", "Vogt", 0, 3, rejected_id)
      expect team.translator.post("{team.path}/drafts", of_rejected).status() == 201
      team.translator.post("{team.path}/drafts", proposal("warden", "Hüter", 0, 3, cast.vetoed_id))
    })

    worlds.also_get(["{team.path}/renderings?status=rejected"])
  })
}

test "nobody else can tell that drafts were rewritten or discarded" {
  set_time_limit(5m)
  outsiders = each(Outsiders.all)
  two_worlds.run(with_server, except: unreachable, worlds => {
    cast = Cast.new(outsiders)
    team = cast.team
    (kept, unwanted) = (team.draft("mist", "Nebel", 0, 3), team.draft("ash", "Asche", 1, 2))
    cast.secretly(edit worlds, () => {
      expect team.translator.delete(unwanted).status() == 204
      expect team.translator.delete(team.draft("warden", "Posten", 1, 2)).status() == 204
      rewritten = team.translator.put(kept, proposal("warden", "Hüter", 3, 3, cast.vetoed_id))
      expect rewritten.status() == 200
      rewritten
    })

    // What's submitted afterward says nothing of how it got there.
    expect team.translator.put(kept, proposal("mist", "Dunst", 0, 3)).status() == 200
    expect team.translator.post("{kept}/submit", "").status() == 201
  })
}

// There's room for 3 drafts each, and 5 renderings, of which 3 can be of one term.
test "nobody else can tell of a refused submission, or of drafts that would fill a quota" {
  set_time_limit(5m)
  outsiders = each(Outsiders.all)
  two_worlds.run(with_small_server, except: unreachable, worlds => {
    cast = Cast.new(outsiders)
    team = cast.team
    _ = team.submit("mist", "Nebel", 0, 3)
    cast.secretly(edit worlds, () => {
      for text in ["Dunst", "Nebel"] { _ = team.draft("mist", text, 0, 3) }
      of_full_term = team.draft("warden", "Hüter", 0, 3)
      extra = team.translator.post("{team.path}/drafts", proposal("mist", "Dunst", 0, 3))
      expect is_refusal(extra, 409, "too_many_drafts")

      refused = team.translator.post("{of_full_term}/submit", "")
      expect is_refusal(refused, 409, "too_many_of_term")
      refused
    })

    // The colleague has their whole quota, and gets the glossary's last place.
    others = Team { ..team, translator: cast.colleague }
    drafts = ["Dunst", "Nebel", "Wache"].map(text => others.draft("mist", text, 0, 3))
    expect cast.colleague.post("{drafts[0]}/submit", "").status() == 201
    expect is_refusal(cast.colleague.post("{drafts[1]}/submit", ""), 409, "too_many_renderings")
  })
}
