import server/saved_state

fn tx_for(user_id: Str) -> Tx { saved_state.fake_tx(user_id, Moment.epoch()) }
fn seat_as(role: Role) -> Seat { Seat { name: "someone", role } }

// Ann owns the project "book", and Bo translates it.
fn sample() -> Projects {
  var all = Projects.new()
  all.create(tx_for("ann"), "book", "Title", "German", seat_as(:editor))
  all.seat(all.member("book", "ann"), "bo", seat_as(:translator))
  all
}

// The routes never break a rule, so only these tests would notice if one were weakened.
fn is_allowed(user_id: Str, make_edit: fn(edit Projects)) -> Bool {
  before = sample()
  var after = copy before
  make_edit(edit after)
  after.only_owners_changed_projects(before, user_id)
    and after.only_owners_chose_teams(before, user_id)
}

test "the rules refuse a takeover, or a change to the team by anyone but the owner" {
  stolen = Project { title: "Title", language: "German", owner_id: "bo" }
  expect not is_allowed("bo", all => all.by_id.put("book", stolen))
  expect not is_allowed("ann", all => all.by_id.put("other", stolen))
  expect not is_allowed("bo", all => all.seats.put(("book", each("bo", "cy")), seat_as(:editor)))
  expect not is_allowed("bo", all => all.seats.remove(("book", "ann")))
  expect is_allowed(each("ann", "bo"), all => all.seats.remove(("book", "bo")))
}

test "one person owns at most 1,000 projects" {
  var all = sample()
  for i in 1..1_000 {
    all.create(tx_for("ann"), "{i}", "Title", "German", seat_as(:editor))
  }

  expect all.create(tx_for("ann"), "more", "Title", "German", seat_as(:editor)) fails error.Error {
    status: 409,
    ..,
  }

  all.create(tx_for("bo"), "more", "Title", "German", seat_as(:editor))
}

test "a team has at most 1,000 people, whose roles can still change when it's full" {
  var all = sample()
  ann = all.member("book", "ann")
  for i in 2..1_000 { all.seat(ann, "{i}", seat_as(:translator)) }
  expect all.seat(ann, "more", seat_as(:translator)) fails error.Error { status: 409, .. }
  all.seat(ann, "bo", seat_as(:author))
}

test "the rules refuse a seat under any name but its account's" {
  (user_id, name) = (each("bo", "cy", "nobody"), each("Bo", "Cy", ""))
  account_names = Map.of_pairs([("bo", "Bo"), ("cy", "Cy")])
  before = sample()
  var after = copy before
  after.seats.put(("book", user_id), Seat { name, role: :author })
  expect after.seats_got_true_names(before, id => account_names.get(id))
    == ((user_id, name) == ("bo", "Bo") or (user_id, name) == ("cy", "Cy"))
}
