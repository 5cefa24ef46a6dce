import ./samples { member, sample_teams, warden }

const epoch = Moment.epoch()
const stamp = Stamp { by: "someone", at: epoch }

fn key_of(id: Str) -> RowKey { ("book", "warden", id) }

fn sample() -> Glossary {
  var glossary = Glossary.new()
  _ = glossary.submit(member("translator"), "submitted", warden(1, 9), epoch)
  _ = glossary.submit(member("translator"), "approved", warden(4, 6), epoch)
  _ = glossary.approve(member("editor"), "approved", epoch)
  _ = glossary.submit(member("translator"), "tying", warden(6, 8), epoch)
  _ = glossary.submit(member("translator"), "vetoed", warden(1, 2), epoch)
  _ = glossary.veto(member("author"), "vetoed", "", epoch)
  glossary
}

// The routes never break a rule, so only these tests would notice if one were weakened.
fn is_allowed(user_id: Str, make_edit: fn(edit Glossary)) -> Bool {
  before = sample()
  var after = copy before
  make_edit(edit after)
  after.nothing_was_reworded_or_lost(before)
    and after.nothing_was_misfiled(before)
    and after.roles_were_respected(before, sample_teams(), user_id)
    and after.vetoes_were_final(before)
    and after.no_tie_was_approved(before)
}

// Whether the rules let this user edit the sample's row.
fn may_edit(user_id: Str, id: Str, make_edit: fn(edit Rendering)) -> Bool {
  is_allowed(user_id, glossary => { expect glossary.rows.update(key_of(id), make_edit) })
}

test "the rules let nobody reword or remove a rendering" {
  user_id = each("translator", "editor", "author")
  expect not may_edit(user_id, "submitted", row => { row.proposal.text = "Hüter" })
  expect not may_edit(user_id, "submitted", row => { row.submitted.by = "someone" })
  expect not is_allowed(user_id, glossary => glossary.rows.remove(key_of("submitted")))
}

test "the rules let only a translator add a rendering" {
  user_id = each("translator", "editor", "author", "outsider")
  row = sample().get(member("editor"), "submitted")
  expect is_allowed(user_id, glossary => glossary.rows.insert(key_of("new"), row))
    == (user_id == "translator")
}

test "the rules refuse a rendering that's filed under another term, or searched by other words" {
  row = sample().get(member("editor"), "submitted")
  misfiled = ("book", each("mist", "Warden", ""), "new")
  expect not is_allowed("translator", glossary => glossary.rows.insert(misfiled, row))

  mislabeled = Rendering { ..row, search_text: "mist\nnebel" }
  expect not is_allowed("translator", glossary => glossary.rows.insert(key_of("new"), mislabeled))
  expect not may_edit(each("translator", "outsider"), "submitted", it => { it.search_text = "" })
}

test "the rules let only an editor approve, once, and never into a tie" {
  user_id = each("translator", "editor", "author", "outsider")
  expect may_edit(user_id, "submitted", row => { row.approved = stamp }) == (user_id == "editor")
  expect not may_edit(user_id, each("tying", "approved"), row => { row.approved = stamp })
  expect not may_edit(user_id, "approved", row => { row.approved = none })

  ready_approved = Rendering {
    proposal: warden(0, 0),
    search_text: warden(0, 0).search_text(),
    submitted: stamp,
    approved: stamp,
  }

  expect not is_allowed(user_id, glossary => glossary.rows.insert(key_of("new"), ready_approved))
}

test "the rules let only an author veto, and nobody undo it" {
  user_id = each("translator", "editor", "author", "outsider")
  veto = Veto { by: "someone", at: epoch, reason: "" }
  expect may_edit(user_id, each("submitted", "approved"), row => { row.vetoed = veto })
    == (user_id == "author")
  expect not may_edit(user_id, "vetoed", row => { row.vetoed = none })
  expect not may_edit(user_id, "vetoed", row => { row.approved = stamp })
}

test "a term has at most 5,000 renderings, which leaves room for other terms" {
  var glossary = Glossary.new()
  translator = member("translator")
  for i in 0..5_000 { _ = glossary.submit(translator, "{i}", warden(1, 1), epoch) }
  expect glossary.submit(translator, "more", warden(1, 1), epoch) fails error.Error {
    status: 409,
    ..,
  }

  _ = glossary.submit(translator, "more", Proposal { ..warden(1, 1), term: "mist" }, epoch)
}
