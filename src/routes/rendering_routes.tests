import json
import tasks
import server/scenarios { Reply }
import ../scenes {
  Book, Team, as_rendering, id_of, is_refusal, proposal, selection, sign_up, texts_in, with_server,
}

with scenarios

test "only an editor approves, and only what has been submitted" {
  with_server(() => {
    team = Team.new()
    rendering = team.submit("Warden", "Wächter", 1, 9)
    for member in [team.translator, team.author] {
      expect is_refusal(member.post("{rendering}/approve", ""), 403, "wrong_role")
    }

    draft = team.draft("Warden", "Hüter", 1, 2)
    expect is_refusal(team.approve(as_rendering(draft)), 404, "not_found")

    expect team.approve(rendering).text_at("approved.by") == "salt-editor"
    expect team.author.get(rendering).text_at("status") == "approved"
    expect is_refusal(team.approve(rendering), 409, "already_approved")
  })
}

test "an overlapping scope of equal length is refused, even with the same words" {
  with_server(() => {
    team = Team.new()
    _ = team.approved("Warden", "Wächter", 4, 6)
    for (term, text, first) in [
      ("Warden", "Hüter", 2),
      (" warden", "Hüter", 6),
      ("Warden", "Wächter", 4),
    ] {
      rendering = team.submit(term, text, first, first + 2)
      refusal = team.approve(rendering)
      expect is_refusal(refusal, 409, "scope_tie") and refusal.contains("chapters 4 to 6")
      expect team.editor.get(rendering).text_at("status") == "submitted"
    }
  })
}

test "a scope that only adjoins, or differs in length, term or project, is no tie" {
  with_server(() => {
    team = Team.new()
    for (first, last) in [(4, 6), (1, 3), (7, 9), (4, 7), (5, 6)] {
      _ = team.approved("Warden", "Wächter", first, last)
    }

    _ = team.approved("Wardens", "Wächter", 4, 6)
    _ = Team.new("other").approved("Warden", "Wächter", 4, 6)
  })
}

test "of three tying renderings that are approved at once, exactly one succeeds" {
  with_server(() => {
    team = Team.new()
    rivals = [1, 2, 3].map(first => team.submit("Warden", "Wächter", first, first + 2))
    statuses = simulate(only: [], () => tasks.map_index(3, i => team.approve(rivals[i]).status()))
    expect statuses.sorted() == [200, 409, 409]
  })
}

test "the narrowest approved rendering that covers a chapter applies" {
  with_server(() => {
    team = Team.new()
    _ = team.approved("Warden", "nested", 3, 5)
    _ = team.approved("Warden", "wide", 1, 8)
    _ = team.approved("Warden", "overlapping", 5, 6)
    _ = team.submit("Warden", "unapproved", 2, 2)
    _ = team.draft("Warden", "private", 4, 4)
    _ = team.approved("Wardens", "another term", 7, 7)

    answers =
      [0, 1, 2, 3, 4, 5, 6, 7, 8, 9].map(chapter => team.applies("Warden", chapter) else "-")
    expect answers.join(" ") == "- wide wide nested nested overlapping overlapping wide wide -"
  })
}

test "every role can look a term up, however it's capitalized or spaced" {
  with_server(() => {
    team = Team.new()
    _ = team.approved("Grey Éowyn", "灰のエオウィン", 0, 1_000_000)
    expect team.applies(" GREY  e\u{301}owyn", 1_000_000) == "灰のエオウィン"
    expect team.applies("Grey Eowyn", 1) is none

    lookup = "{team.path}/lookup?term=grey+%C3%A9owyn"
    for member in [team.translator, team.editor] {
      expect member.get("{lookup}&chapter=0").text_at("term") == "Grey Éowyn"
    }

    for chapter in ["", "&chapter=-1", "&chapter=one"] {
      expect team.author.get("{lookup}{chapter}").status() == 400
    }
  })
}

test "a term that's pasted with a soft hyphen in it is the same term" {
  with_server(() => {
    team = Team.new()
    _ = team.approved("Warden", "Wächter", 1, 9)
    expect team.applies("War\u{ad}den", 5) == "Wächter"
    expect is_refusal(team.approve(team.submit("War\u{ad}den", "Hüter", 1, 9)), 409, "scope_tie")
  })
}

test "each veto lets the next narrowest take over" {
  with_server(() => {
    team = Team.new()
    middle = team.approved("Warden", "middle", 3, 6)
    narrow = team.approved("Warden", "narrow", 4, 4)
    wide = team.approved("Warden", "wide", 1, 9)
    for (rendering, text) in [(narrow, "narrow"), (middle, "middle"), (wide, "wide")] {
      expect team.applies("Warden", 4) == text
      expect team.veto(rendering).text_at("status") == "vetoed"
    }

    expect team.applies("Warden", 4) is none
  })
}

test "only an author vetoes, the team sees why, and it's final" {
  with_server(() => {
    team = Team.new()
    rendering = team.submit("Warden", "Wächter", 1, 9)
    for member in [team.translator, team.editor] {
      expect is_refusal(member.post("{rendering}/veto", `{}`), 403, "wrong_role")
    }

    expect team.author.post("{rendering}/veto", `{"reason":"She's no guard."}`).status() == 200
    expect team.translator.get(rendering).text_at("vetoed.reason") == "She's no guard."
    expect team.translator.get(rendering).text_at("vetoed.by") == "salt-author"
    expect is_refusal(team.approve(rendering), 409, "vetoed")
    expect is_refusal(team.veto(rendering), 409, "vetoed")
  })
}

test "vetoing a draft is refused just as vetoing nothing is" {
  with_server(() => {
    team = Team.new()
    of_draft = team.veto(as_rendering(team.draft("Warden", "Wächter", 1, 9)))
    of_nothing = team.veto("{team.path}/renderings/{"0".repeat(32)}")
    expect of_draft.status() == 404 and of_nothing.status() == 404
    expect of_draft.body == of_nothing.body
  })
}

test "a veto clears the way for a rendering that would have tied" {
  with_server(() => {
    team = Team.new()
    (first, second) =
      (team.approved("Warden", "Wächter", 1, 9), team.submit("Warden", "Hüter", 1, 9))
    expect team.approve(second).status() == 409
    _ = team.veto(first)
    expect team.approve(second).status() == 200 and team.applies("Warden", 5) == "Hüter"
  })
}

test "a veto wins a race with an approval" {
  with_server(() => {
    team = Team.new()
    rendering = team.submit("Warden", "Wächter", 1, 9)
    (_, vetoed) = simulate(only: [], () => {
      tasks.all(() => team.approve(rendering), () => team.veto(rendering))
    })

    expect vetoed.status() == 200 and team.applies("Warden", 5) is none
  })
}

test "an editor rejects a typo that they approved, which clears the way for its correction" {
  with_server(() => {
    team = Team.new()
    _ = team.approved("Keep", "Burg", 1, 40)
    typo = team.approved("Keep", "Bergfreid", 1, 30)
    correction = team.submit("Keep", "Bergfried", 1, 30)
    expect is_refusal(team.approve(correction), 409, "scope_tie")

    approval = team.editor.get(typo).json_at("approved")
    rejected = team.editor.post("{typo}/reject", `{"reason":"Typo"}`)
    expect rejected.status() == 200 and rejected.text_at("status") == "rejected"
    expect rejected.text_at("rejected.by") == "salt-editor"
    expect rejected.text_at("rejected.reason") == "Typo"
    expect rejected.json_at("approved") == approval and rejected.json_at("vetoed") == "null"
    expect team.applies("Keep", 5) == "Burg"
    expect team.approve(correction).status() == 200 and team.applies("Keep", 5) == "Bergfried"

    scenarios.power_loss()
    scenarios.start([])
    expect team.applies("Keep", 5) == "Bergfried"
    expect team.author.get(typo).body == rejected.body

    _ = team.reject(team.submit("Keep", "Turm", 5, 5))
    expect found_by(team, "term=Keep&status=rejected").sorted() == ["Bergfreid", "Turm"]
    expect found_by(team, "term=Keep&status=approved").sorted() == ["Bergfried", "Burg"]
    expect found_by(team, "term=Keep&status=submitted").is_empty()
    expect found_by(team, "term=Keep&status=vetoed").is_empty()
    expect found_by(team, "term=Keep").size == 4
  })
}

test "a rejection needs no approval or reason, and is final" {
  with_server(() => {
    team = Team.new()
    rendering = team.submit("Keep", "Turm", 5, 5)
    rejected = team.reject(rendering)
    expect rejected.json_at("approved") == "null" and rejected.text_at("rejected.reason") == ""
    for reply in [team.approve(rendering), team.veto(rendering), team.reject(rendering)] {
      expect is_refusal(reply, 409, "rejected")
    }

    expect team.author.get(rendering).body == rejected.body
  })
}

test "only an editor rejects, and not what has been vetoed" {
  with_server(() => {
    team = Team.new()
    rendering = team.approved("Keep", "Burg", 1, 40)
    for member in [team.translator, team.author] {
      expect is_refusal(member.post("{rendering}/reject", `{}`), 403, "wrong_role")
    }

    expect is_refusal(sign_up("outsider").post("{rendering}/reject", `{}`), 404, "not_found")

    _ = team.veto(rendering)
    expect is_refusal(team.reject(rendering), 409, "vetoed")
    expect team.editor.get(rendering).json_at("rejected") == "null"
  })
}

test "rejecting a draft is refused just as rejecting nothing is" {
  with_server(() => {
    team = Team.new()
    of_draft = team.reject(as_rendering(team.draft("Keep", "Burg", 1, 40)))
    of_nothing = team.reject("{team.path}/renderings/{"0".repeat(32)}")
    expect of_draft.status() == 404 and of_nothing.status() == 404
    expect of_draft.body == of_nothing.body
  })
}

test "a decision on a rendering that has ended is told what ended it" {
  with_server(() => {
    team = Team.new()
    (vetoed, rejected) = (team.submit("Keep", "Burg", 1, 40), team.submit("Keep", "Feste", 1, 40))
    expect team.veto(vetoed).status() == 200 and team.reject(rejected).status() == 200
    for (reply, code, message) in [
      (team.approve(vetoed), "vetoed", "The author has vetoed it."),
      (team.veto(vetoed), "vetoed", "It's already vetoed."),
      (team.reject(vetoed), "vetoed", "The author has vetoed it."),
      (team.approve(rejected), "rejected", "An editor has rejected it."),
      (team.veto(rejected), "rejected", "An editor has rejected it."),
      (team.reject(rejected), "rejected", "It's already rejected."),
    ] {
      expect is_refusal(reply, 409, code) and reply.text_at("message") == message
    }
  })
}

test "the reason for a veto or a rejection can have 2,000 characters, and no more" {
  with_server(() => {
    (team, longest) = (Team.new(), "𝄞".repeat(2_000))
    for (member, action, status) in [
      (team.author, "veto", "vetoed"),
      (team.editor, "reject", "rejected"),
    ] {
      rendering = team.submit("Keep", "Burg", 1, 40)
      path = "{rendering}/{action}"
      refusal = member.post(path, json.object().put("reason", "{longest}𝄞").finish())
      expect refusal.status() == 400 and refusal.text_at("field") == "reason"

      huge = json.object().put("reason", "x".repeat(70_000)).finish()
      expect is_refusal(member.post(path, huge), 413, "too_large")
      expect status_of(team, rendering) == "submitted"

      accepted = member.post(path, json.object().put("reason", longest).finish())
      expect accepted.status() == 200 and accepted.text_at("{status}.reason") == longest
    }
  })
}

test "of a veto and a rejection that race with an approval, exactly one ends the rendering" {
  with_server(() => {
    team = Team.new()
    rendering = team.submit("Keep", "Burg", 1, 40)
    (_, vetoed, rejected) = simulate(only: [], () => {
      tasks.all(
        () => team.approve(rendering),
        () => team.veto(rendering),
        () => team.reject(rendering),
      )
    })

    (winner, loser) = if vetoed.status() == 200 { (vetoed, rejected) } else { (rejected, vetoed) }
    expect is_refusal(loser, 409, winner.text_at("status"))
    expect team.author.get(rendering).body == winner.body and team.applies("Keep", 5) is none
  })
}

// The words of each match, read a page at a time. Every page has to have the right total.
fn found_by(team: Team, query: Str) -> List<Text> {
  var texts = List<Text>(), totals = List<Int>(), cursor = ""
  loop {
    page = team.author.get("{team.path}/renderings?{query}&limit=2&from={cursor}")
    texts += texts_in(page)
    totals.push(page.int_at("total"))
    if page.json_at("next") == "null" { break }
    cursor = page.text_at("next")
  }

  expect totals.all(total => total == texts.size)
  texts
}

test "the glossary is searched and counted by term, status and words, and never has a draft" {
  with_server(() => {
    team = Team.new()
    _ = team.approved("Wardens", "Wächter", 1, 9)
    _ = team.submit("mist", "Nebel", 1, 9)
    _ = team.veto(team.approved("Warden", "Hüter", 1, 9))
    _ = team.draft("Warden", "Nebelhüter", 1, 9)
    _ = Team.new("other").submit("Warden", "Wache", 1, 9)

    expect found_by(team, "") == ["Nebel", "Hüter", "Wächter"]
    expect found_by(team, "term=WARDEN") == ["Hüter"]
    expect found_by(team, "status=submitted") == ["Nebel"]
    expect found_by(team, "q=ard") == ["Hüter", "Wächter"]
    expect found_by(team, "q=H%C3%9CT") == ["Hüter"]
    expect found_by(team, "q=ard&status=approved") == ["Wächter"]
    expect found_by(team, "q=nebelh").is_empty()
    expect team.author.get("{team.path}/renderings?status=draft").status() == 400
  })
}

test "a search finds part of a term or of a text, but not of a note or of both together" {
  with_server(() => {
    team = Team.new()
    body = proposal("Warden", "Hüter", 1, 40, note: "From the saga")
    ids = List.filled_by(2, _ => team.translator.post("{team.path}/drafts", body).text_at("id"))
    expect team.translator.post("{team.path}/drafts/{ids[0]}/submit", "").status() == 201
    for (q, matches) in [("hüt", 1), ("saga", 0), ("warden hüter", 0), ("warden\nhüter", 0)] {
      for list in ["renderings", "drafts"] {
        page = team.translator.get("{team.path}/{list}?q={q.percent_encode()}")
        expect page.int_at("{list}.size") == matches
      }
    }
  })
}

// ## Approving a list

fn status_of(team: Team, rendering: Str) -> Text { team.editor.get(rendering).text_at("status") }

// All of the project's renderings, with their histories.
fn everything_in(team: Team) -> Text { team.editor.get("{team.path}/renderings").body }

// Whether a reply has just these renderings as approved, and these as skipped with their errors.
fn has_outcome(reply: Reply, approved: [Text], skipped: [(Text, Text)] = []) -> Bool {
  ids = json.encode(approved.map(it => id_of(it)))
  entries =
    skipped.map(((it, code)) => json.object().put("id", id_of(it)).put("error", code).finish())
  reply.status() == 200 and reply.body == "\{\"approved\":{ids},\"skipped\":[{entries.join(",")}]}"
}

test "an editor approves a list of renderings, which then apply and can be vetoed" {
  with_server(() => {
    Book { team, feminine, keep, road, .. } = Book.new()
    scenarios.wait(1h)
    sent_at = Clock.now()
    expect has_outcome(team.approve_each([keep, feminine]), [keep, feminine])
    answered_at = Clock.now()
    for is_restarted in [false, true] {
      if is_restarted {
        scenarios.power_loss()
        scenarios.start([])
      }

      for rendering in [keep, feminine] {
        stamp = json.decode<Stamp>(team.author.get(rendering).json_at("approved"))
        expect stamp.by == "salt-editor" and sent_at - 1s < stamp.at <= answered_at
      }

      expect status_of(team, road) == "submitted"
      for (chapter, warden) in [(3, "Hüter"), (15, "Hüterin")] {
        page = team.glossary("chapter={chapter}")
        expect texts_in(page) == ["Burg", warden] and page.int_at("total") == 2
      }
    }

    expect team.veto(feminine).status() == 200 and team.applies("Warden", 15) == "Hüter"
  })
}

test "what can't be approved is skipped with its reason, and doesn't hold up the rest" {
  with_server(() => {
    Book { team, approved, road, vetoed, rejected, .. } = Book.new()
    first_approval = team.editor.get(approved).body
    scenarios.wait(1h)
    reply = team.approve_each([vetoed, road, approved, "nonsense", rejected])
    skipped: List<(Text, Text)> = [
      (vetoed, "vetoed"),
      (approved, "already_approved"),
      ("nonsense", "not_found"),
      (rejected, "rejected"),
    ]

    expect has_outcome(reply, [road], skipped)

    expect status_of(team, road) == "approved" and team.editor.get(approved).body == first_approval
  })
}

test "one that would tie is skipped, even if its rival is earlier in the same list" {
  with_server(() => {
    Book { team, keep, .. } = Book.new()
    late = team.submit("Warden", "Wache", 2, 41)
    [left, middle, right] = [1, 3, 5].map(at => team.submit("Ash", "Asche", at, at + 2)) else never
    if each(true, false) {
      reply = team.approve_each([late, left, middle, right, keep])
      expect has_outcome(reply, [left, right, keep], [(late, "scope_tie"), (middle, "scope_tie")])
      expect status_of(team, middle) == "submitted"
    } else {
      reply = team.approve_each([middle, right, left])
      expect has_outcome(reply, [middle], [(right, "scope_tie"), (left, "scope_tie")])
    }
  })
}

test "two lists and a veto that race are each done whole, and make no tie" {
  with_server(() => {
    Book { team, keep, road, .. } = Book.new()
    (ash, rival) = (team.submit("Ash", "Asche", 1, 9), team.submit("Ash", "Esche", 2, 10))
    (one, other, vetoed) = simulate(only: [], () => {
      tasks.all(
        () => team.approve_each([ash, keep, road]),
        () => team.approve_each([keep, rival]),
        () => team.veto(road),
      )
    })

    expect vetoed.status() == 200 and team.applies("Salt Road", 5) is none
    if team.applies("Ash", 5) == "Asche" {
      expect has_outcome(one, [ash, keep, road])
        or has_outcome(one, [ash, keep], [(road, "vetoed")])
      expect has_outcome(other, [], [(keep, "already_approved"), (rival, "scope_tie")])
    } else {
      lost: List<(Text, Text)> = [(ash, "scope_tie"), (keep, "already_approved")]
      expect has_outcome(one, [road], lost) or has_outcome(one, [], lost + [(road, "vetoed")])
      expect has_outcome(other, [keep, rival])
    }
  })
}

// This runs many times, each with a crash, a power loss or a bad disk at a different point.
test "whatever fails, all of a list's approvals are saved or none is" {
  set_time_limit(120s)
  with_server(() => {
    Book { team, feminine, keep, road, .. } = Book.new()
    (retrying, listed) = (team.editor.with_header("idempotency-key", "k"), [keep, road, feminine])
    reply = simulate(() => retrying.post("{team.path}/approve", selection(listed)))
    scenarios.power_loss()
    scenarios.start([])

    saved = listed.count(it => status_of(team, it) == "approved")
    expect saved == 3 or (saved == 0 and reply.end is not :status(200))
    expect has_outcome(retrying.post("{team.path}/approve", selection(listed)), listed)
  })
}

test "a draft, or another project's rendering, is skipped as not found" {
  with_server(() => {
    (team, other) = (Book.new().team, Team.new("other"))
    expect other.set_role("salt-editor", "editor").status() == 200
    (draft, foreign) = (team.draft("Ash", "Asche", 1, 40), other.submit("Ash", "Asche", 1, 40))
    before = everything_in(team)
    reply = team.approve_each([draft, foreign])
    expect has_outcome(reply, [], [(draft, "not_found"), (foreign, "not_found")])
    expect team.translator.get(draft).status() == 200 and everything_in(team) == before
    expect status_of(other, foreign) == "submitted"
  })
}

test "any text that isn't an id is skipped as not found, and comes back as it was sent" {
  with_server(() => {
    Book { team, keep, road, .. } = Book.new()
    id = id_of(road)
    text: Text = each("", "\u{0}", "\"é\n😀", id[..31], "{id} ", "{id}\u{0}", "x".repeat(65_000))
    retrying = team.editor.with_header("idempotency-key", "k")
    for _ in 0..2 {
      reply = retrying.post("{team.path}/approve", selection([text, keep]))
      expect has_outcome(reply, [keep], [(text, "not_found")])
    }
  })
}

test "only an editor approves a list, and a bad list changes nothing" {
  with_server(() => {
    Book { team, keep, road, .. } = Book.new()
    (path, before) = ("{team.path}/approve", everything_in(team))
    for member in [team.translator, team.author] {
      expect is_refusal(member.post(path, selection([keep])), 403, "wrong_role")
      expect is_refusal(member.post(path, selection(["nonsense"])), 403, "wrong_role")
    }

    expect is_refusal(sign_up("outsider").post(path, selection([keep])), 404, "not_found")
    for body in [`{}`, `{"ids":null}`, `{"ids":[]}`, `{"ids":[1]}`, `{"ids":"x"}`] {
      expect is_refusal(team.editor.post(path, body), 400, "bad_request")
    }

    expect is_refusal(team.approve_each([keep, road, keep]), 400, "bad_request")
    expect is_refusal(team.approve_each([keep, "nonsense", "nonsense"]), 400, "bad_request")
    expect everything_in(team) == before
  })
}

test "a list that's empty is refused before its sender's role is looked at" {
  with_server(() => {
    team = Team.new()
    path = "{team.path}/approve"
    for (client, status) in [(team.translator, 403), (sign_up("outsider"), 404)] {
      expect client.post(path, selection([])).status() == 400
      expect client.post(path, selection(["1"])).status() == status
    }
  })
}

test "a list can have 200 ids, and no more" {
  with_server(() => {
    team = Book.new().team
    renderings = List.filled_by(201, i => team.submit("Name {i}", "Name {i}", 1, 40))
    submitted = "{team.path}/renderings?status=submitted"
    expect is_refusal(team.approve_each(renderings), 400, "bad_request")
    expect team.editor.get(submitted).int_at("total") == 204
    expect has_outcome(team.approve_each(renderings[..200]), renderings[..200])
    expect team.editor.get(submitted).int_at("total") == 4
  })
}

test "a list that's far too long gets the same refusal as one that's just too long" {
  with_server(() => {
    team = Team.new()
    ids = List.filled_by(each(201, 50_000), i => i.zero_pad(32))
    expect is_refusal(team.approve_each(ids), 400, "bad_request")
    expect scenarios.anonymous().post("{team.path}/approve", selection(ids)).status() == 401

    of_long_id = team.approve_each(["x".repeat(70_000)])
    expect is_refusal(of_long_id, 400, "bad_request")
    expect of_long_id.text_at("message") == "The list can have up to 200 ids, in 64 KiB."

    // The route that approves one has no such rule.
    expect team.editor.post("{team.path}/renderings/1/approve", " ".repeat(70_000)).status() == 413
  })
}

test "a list that's sent again with its idempotency key gets its first reply" {
  with_server(() => {
    Book { team, keep, road, .. } = Book.new()
    retrying = team.editor.with_header("idempotency-key", "k")
    for _ in 0..2 {
      expect has_outcome(retrying.post("{team.path}/approve", selection([keep, road])), [
        keep,
        road,
      ])
    }

    expect is_refusal(retrying.post("{team.path}/approve", selection([keep])), 409, "key_reused")
    reply = team.approve_each([keep, road])
    expect has_outcome(reply, [], [(keep, "already_approved"), (road, "already_approved")])
  })
}

test "a list that approved nothing isn't tried again under the same key" {
  with_server(() => {
    Book { team, approved, .. } = Book.new()
    tying = team.submit("Warden", "Wache", 1, 40)
    (retrying, path) = (team.editor.with_header("idempotency-key", "k"), "{team.path}/approve")
    expect has_outcome(retrying.post(path, selection([tying])), [], [(tying, "scope_tie")])
    _ = team.veto(approved)
    expect has_outcome(retrying.post(path, selection([tying])), [], [(tying, "scope_tie")])
    expect status_of(team, tying) == "submitted"
  })
}

test "a list skips words that were vetoed in any of their chapters, which can be approved alone" {
  with_server(() => {
    team = Team.new()
    _ = team.veto(team.submit("Warden", "Wärter", 1, 12))
    _ = team.reject(team.submit("Keep", "Feste", 1, 40))
    again = team.submit("Warden", "WÄRTER", 12, 20)
    later = team.submit("Warden", "Wärter", 13, 20)
    rival = team.submit("Warden", "Hüter", 12, 20)
    keep = team.submit("Keep", "Feste", 1, 40)
    reply = team.approve_each([again, later, rival, keep])
    expect has_outcome(reply, [later, rival, keep], [(again, "vetoed_before")])
    expect status_of(team, again) == "submitted"

    // Now it would tie as well.
    expect has_outcome(team.approve_each([again]), [], [(again, "vetoed_before")])

    expect team.veto(rival).status() == 200 and team.approve(again).status() == 200
    expect team.applies("Warden", 12) == "WÄRTER"
    expect has_outcome(team.approve_each([again]), [], [(again, "already_approved")])
  })
}

test "a list compares vetoed texts as terms are compared, and only within one term and project" {
  with_server(() => {
    (team, other) = (Team.new(), Team.new("other"))
    retyped = team.submit("WARDEN", " veille  d'Om\u{ad}bre", 0, 1_000_000)
    _ = team.veto(team.approved("Warden", "Veille d'Ombre", 3, 3))  // The veto may come later.
    _ = other.veto(other.submit("Keep", "Veille d'Ombre", 3, 3))
    curled = team.submit("Warden", "Veille d’Ombre", 3, 3)
    keep = team.submit("Keep", "Veille d'Ombre", 3, 3)
    reply = team.approve_each([retyped, curled, keep])
    expect has_outcome(reply, [curled, keep], [(retyped, "vetoed_before")])
  })
}
