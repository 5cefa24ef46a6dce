import ./samples { member, sample_teams, warden }

const epoch = Moment.epoch()

// In the sample team, each person's name is their id.
fn stamp_of(user_id: Str) -> Stamp { Stamp { by: user_id, at: epoch } }
fn objection_of(user_id: Str) -> Objection { Objection { by: user_id, at: epoch, reason: "" } }

fn key_of(id: Str) -> RowKey { ("book", "warden", id) }

fn sample() -> Glossary {
  var glossary = Glossary.new()
  _ = glossary.submit(member("translator"), "submitted", warden(1, 9), epoch, Quotas {})
  _ = glossary.submit(member("translator"), "approved", warden(4, 6), epoch, Quotas {})
  _ = glossary.approve(member("editor"), "approved", epoch - 1h)
  _ = glossary.submit(member("translator"), "tying", warden(6, 8), epoch, Quotas {})
  _ = glossary.submit(member("translator"), "vetoed", warden(1, 2), epoch, Quotas {})
  _ = glossary.end(member("author"), "vetoed", :veto, "", epoch)
  _ = glossary.submit(member("translator"), "rejected", warden(1, 2), epoch, Quotas {})
  _ = glossary.end(member("editor"), "rejected", :rejection, "Typo", epoch)
  glossary
}

// The routes never break a rule, so only these tests would notice if one were weakened.
fn is_allowed(user_id: Str, make_edit: fn(edit Glossary)) -> Bool {
  before = sample()
  var after = copy before
  make_edit(edit after)
  after.nothing_was_reworded_or_lost(before)
    and after.nothing_was_misfiled(before)
    and after.roles_were_respected(before, sample_teams(), user_id)
    and after.stamps_were_true(before, sample_teams(), user_id, epoch)
    and after.vetoes_were_final(before)
    and after.rejections_were_final(before)
    and after.no_tie_was_approved(before)
}

// Whether the rules let this user edit the sample's row.
fn may_edit(user_id: Str, id: Str, make_edit: fn(edit Rendering)) -> Bool {
  is_allowed(user_id, glossary => { expect glossary.rows.update(key_of(id), make_edit) })
}

test "the rules let nobody reword or remove a rendering" {
  user_id = each("translator", "editor", "author")
  expect not may_edit(user_id, "submitted", row => { row.proposal.text = "Hüter" })
  expect not may_edit(user_id, "submitted", row => { row.submitted.by = "someone" })
  expect not is_allowed(user_id, glossary => glossary.rows.remove(key_of("submitted")))
}

test "the rules let only a translator add a rendering" {
  user_id = each("translator", "editor", "author", "outsider")
  row = Rendering { ..sample().get(member("editor"), "submitted"), submitted: stamp_of(user_id) }
  expect is_allowed(user_id, glossary => glossary.rows.insert(key_of("new"), row))
    == (user_id == "translator")
}

test "the rules refuse a rendering that's filed under another term, or searched by other words" {
  row = sample().get(member("editor"), "submitted")
  misfiled = ("book", each("mist", "Warden", ""), "new")
  expect not is_allowed("translator", glossary => glossary.rows.insert(misfiled, row))

  keys = word_keys.of(Proposal { ..row.proposal, term: "mist", text: "Nebel" })
  mislabeled = Rendering { ..row, keys }
  expect not is_allowed("translator", glossary => glossary.rows.insert(key_of("new"), mislabeled))
  expect not may_edit(each("translator", "outsider"), "submitted", it => { it.keys = "" })
}

test "the rules let only an editor approve, once, and never into a tie" {
  user_id = each("translator", "editor", "author", "outsider")
  stamp = stamp_of(user_id)
  expect may_edit(user_id, "submitted", row => { row.approved = stamp }) == (user_id == "editor")
  expect not may_edit(user_id, each("tying", "approved"), row => { row.approved = stamp })
  expect not may_edit(user_id, "approved", row => { row.approved = none })

  ready_approved = Rendering {
    proposal: warden(0, 0),
    keys: word_keys.of(warden(0, 0)),
    submitted: stamp,
    approved: stamp,
  }

  expect not is_allowed(user_id, glossary => glossary.rows.insert(key_of("new"), ready_approved))
}

test "the rules let only an author veto, and nobody undo it" {
  user_id = each("translator", "editor", "author", "outsider")
  (veto, stamp) = (objection_of(user_id), stamp_of(user_id))
  expect may_edit(user_id, each("submitted", "approved"), row => { row.vetoed = veto })
    == (user_id == "author")
  expect not may_edit(user_id, "vetoed", row => { row.vetoed = none })
  expect not may_edit(user_id, "vetoed", row => { row.approved = stamp })
}

test "the rules let only an editor reject, and nobody change what's rejected" {
  user_id = each("translator", "editor", "author", "outsider")
  rejection = objection_of(user_id)
  expect may_edit(user_id, each("submitted", "approved"), row => { row.rejected = rejection })
    == (user_id == "editor")
  expect not may_edit(user_id, each("vetoed", "rejected"), row => { row.rejected = rejection })
  expect not may_edit(user_id, "rejected", row => { row.rejected = none })
  expect not may_edit(user_id, "rejected", row => { row.approved = stamp_of(user_id) })
  expect not may_edit(user_id, "rejected", row => { row.vetoed = objection_of(user_id) })
}

test "the rules refuse a submission, an approval or a veto with another name or time on it" {
  (is_own_name, is_now) = (each(true, false), each(true, false))
  at = if is_now { epoch } else { epoch + 1ms }
  [translator, editor, author] = ["translator", "editor", "author"].map(own => if is_own_name {
    own
  } else {
    "colleague"
  }) else never

  is_true = is_own_name and is_now

  row = sample().get(member("editor"), "submitted")
  new = Rendering { ..row, submitted: Stamp { by: translator, at } }
  expect is_allowed("translator", glossary => glossary.rows.insert(key_of("new"), new)) == is_true
  expect may_edit("editor", "submitted", it => { it.approved = Stamp { by: editor, at } })
    == is_true
  expect may_edit("author", "approved", it => {
    it.vetoed = Objection { by: author, at, reason: "" }
  }) == is_true
}

test "the rules refuse a rejection with another name or time on it" {
  forged = each(objection_of("colleague"), Objection { ..objection_of("editor"), at: epoch + 1ms })
  expect not may_edit("editor", "approved", row => { row.rejected = forged })
}

test "a scope's rival is the approved one that ties with it and has the lowest id" {
  var glossary = Glossary.new()
  ids = each(["1", "2"], ["2", "1"])
  scopes = [Scope { first: 0, last: 2 }, Scope { first: 4, last: 6 }]
  for i, scope in scopes {
    _ = glossary.submit(
      member("translator"),
      ids[i],
      warden(scope.first, scope.last),
      epoch,
      Quotas {},
    )
    _ = glossary.approve(member("editor"), ids[i], epoch)
  }

  (first, length) = (each(0..9), each(1..5))
  scope = Scope { first, last: first + length - 1 }
  by_id = if ids[0] == "1" { [scopes[0], scopes[1]] } else { [scopes[1], scopes[0]] }
  expect glossary.rival_scope(key_of("new"), scope) == by_id.first_where(it => it.ties_with(scope))
}

test "a term has at most 5,000 renderings, which leaves room for other terms" {
  var glossary = Glossary.new()
  translator = member("translator")
  for i in 0..5_000 {
    _ = glossary.submit(translator, "{i}", warden(1, 1), epoch, Quotas {})
  }

  expect glossary.submit(translator, "more", warden(1, 1), epoch, Quotas {}) fails error.Error {
    status: 409,
    ..,
  }

  _ = glossary.submit(
    translator,
    "more",
    Proposal { ..warden(1, 1), term: "mist" },
    epoch,
    Quotas {},
  )
}

test "a rendering that was filed with a mark in its term is moved to where lookups search" {
  expect refile(("book", each("war\u{ad}den", "warden"), "1")) == key_of("1")
}
