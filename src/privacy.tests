// Each test plays in two worlds, and only one has the secret. The others then try every route, and
// it fails if they're sent anything different. Unlike the proofs, this covers the handlers, the
// server's library, and any route that's added later.
import server/scenarios { Reply, TestClient, anonymous }
import server/two_worlds { Worlds }
import ./scenes { Team, is_refusal, proposal, sign_up, with_server, with_small_server }

with scenarios

// A team with a second translator, and a submitted, an approved and a vetoed "warden".
data Cast { team: Team, colleague: TestClient, vetoed_id: Text }

fn Cast.new() -> Cast {
  (team, colleague) = (Team.new(), sign_up("colleague"))
  _ = team.set_role("colleague", "translator")
  _ = team.approved("warden", "Wache", 2, 3)
  _ = team.submit("warden", "Wächter", 1, 9)
  Cast {
    team,
    colleague,
    vetoed_id: team.veto(team.submit("warden", "Wärter", 1, 9)).text_at("id"),
  }
}

// Has the first translator do something in just one world.
fn Cast.secretly(self, edit worlds: Worlds, act: fn() -> Reply) {
  _ = worlds.secretly(
    owner: @team.translator,
    outsiders: [@team.author, @team.editor, @colleague, anonymous()],
    act,
  )

  worlds.also_get([2, 5].map(chapter => "{@team.path}/lookup?term=warden&chapter={chapter}"))
  searches = ["q=h%C3%BCter", "q=warden&limit=1", "term=warden", "term=mist", "status=submitted"]
  worlds.also_get(searches.map(query => "{@team.path}/renderings?{query}"))
  worlds.also_get(
    ["limit=1", "limit=2", "q=mist&limit=1"].map(query => "{@team.path}/drafts?{query}")
  )
}

test "nobody else can tell that a translator has a draft, even a revision" {
  set_time_limit(5m)
  two_worlds.run(with_server, worlds => {
    cast = Cast.new()
    team = cast.team
    rejected_id = team.reject(team.submit("warden", "Posten", 1, 9)).text_at("id")
    cast.secretly(edit worlds, () => {
      of_rejected = proposal("warden", "Vogt", 1, 9, rejected_id)
      expect team.translator.post("{team.path}/drafts", of_rejected).status() == 201
      team.translator.post("{team.path}/drafts", proposal("warden", "Hüter", 1, 9, cast.vetoed_id))
    })

    worlds.also_get(["{team.path}/renderings?status=rejected"])
  })
}

test "nobody else can tell that drafts were rewritten or discarded" {
  set_time_limit(5m)
  two_worlds.run(with_server, worlds => {
    cast = Cast.new()
    team = cast.team
    (kept, unwanted) = (team.draft("mist", "Nebel", 1, 9), team.draft("ash", "Asche", 2, 3))
    cast.secretly(edit worlds, () => {
      expect team.translator.delete(unwanted).status() == 204
      expect team.translator.delete(team.draft("warden", "Posten", 2, 3)).status() == 204
      rewritten = team.translator.put(kept, proposal("warden", "Hüter", 5, 5, cast.vetoed_id))
      expect rewritten.status() == 200
      rewritten
    })

    // What's submitted afterward says nothing of how it got there.
    expect team.translator.put(kept, proposal("mist", "Dunst", 1, 9)).status() == 200
    expect team.translator.post("{kept}/submit", "").status() == 201
  })
}

// There's room for 3 drafts each, and 5 renderings, of which 3 can be of one term.
test "nobody else can tell of a refused submission, or of drafts that would fill a quota" {
  set_time_limit(5m)
  two_worlds.run(with_small_server, worlds => {
    cast = Cast.new()
    team = cast.team
    _ = team.submit("mist", "Nebel", 1, 9)
    cast.secretly(edit worlds, () => {
      for text in ["Dunst", "Schleier"] { _ = team.draft("mist", text, 1, 9) }
      of_full_term = team.draft("warden", "Hüter", 1, 9)
      extra = team.translator.post("{team.path}/drafts", proposal("ash", "Asche", 1, 9))
      expect is_refusal(extra, 409, "too_many_drafts")

      refused = team.translator.post("{of_full_term}/submit", "")
      expect is_refusal(refused, 409, "too_many_of_term")
      refused
    })

    // The colleague has their whole quota, and gets the glossary's last place.
    others = Team { ..team, translator: cast.colleague }
    drafts = ["Dampf", "Hauch", "Brodem"].map(text => others.draft("mist", text, 1, 9))
    expect cast.colleague.post("{drafts[0]}/submit", "").status() == 201
    expect is_refusal(cast.colleague.post("{drafts[1]}/submit", ""), 409, "too_many_renderings")
  })
}
