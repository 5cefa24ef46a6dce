import ./samples { member, sample_teams, new_warden, warden }

test "the rule refuses a change to a draft by anyone but its translator" {
  (user_id, owner_id) = (each("translator", "colleague", "author"), each("translator", "author"))
  var drafts = Drafts.new()
  drafts.rows.insert(("book", owner_id, "1"), warden(1, 1))
  is_allowed = user_id == "translator" and owner_id == "translator"
  expect drafts.only_own_drafts_changed(Drafts.new(), sample_teams(), user_id) == is_allowed
  expect Drafts.new().only_own_drafts_changed(drafts, sample_teams(), user_id) == is_allowed
}

test "a translator has at most 10,000 drafts, and nobody else's count" {
  var drafts = Drafts.new()
  translator = member("translator")
  for i in 0..10_000 {
    _ = drafts.add(translator, "{i}", new_warden(1, 1), Quotas {})
  }

  expect drafts.add(translator, "more", new_warden(1, 1), Quotas {}) fails error.Error {
    status: 409,
    ..,
  }

  _ = drafts.add(member("colleague"), "more", new_warden(1, 1), Quotas {})
}
