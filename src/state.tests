// Each module's tests break its own rules. These check that `State.rules` runs each one, on the
// right states and for the right person, since a rule that compared nothing would be proved too.
import ./projects { Seat }
import ./quotas { Quotas }
import ./samples { member, sample_teams, new_warden, warden }

const epoch = Moment.epoch()

fn sample() -> State {
  var state = State { projects: sample_teams() }
  _ = state.glossary.submit(member("translator"), "1", warden(1, 9), epoch, Quotas {})
  state
}

fn sample_after(make_edit: fn(edit State)) -> State {
  var state = sample()
  make_edit(edit state)
  state
}

fn broken_rule(user_id: Str, before: State, after: State) -> Text? {
  var tx = saved_state.fake_tx(user_id, epoch)
  saved_state.run_rules(before, after, edit tx)
  tx.broken_rule.map(broken => copy Str(broken.text()))
}

test "a change that's made as someone else is refused" {
  drafted =
    sample_after(it => _ = it.drafts.add(member("translator"), "2", new_warden(1, 9), Quotas {}))
  expect broken_rule("translator", sample(), drafted) is none
  expect broken_rule("colleague", sample(), drafted) == "only its translator changes a draft"

  approved = sample_after(it => _ = it.glossary.approve(member("editor"), "1", epoch))
  expect broken_rule("editor", sample(), approved) is none
  expect broken_rule("author", sample(), approved)
    == "only a translator submits, only an editor approves or rejects, and only an author vetoes"

  submitted = sample_after(it => {
    _ = it.glossary.submit(member("translator"), "2", warden(1, 9), epoch, Quotas {})
  })

  expect broken_rule("colleague", sample(), submitted)
    == "a submission, an approval, a veto or a rejection says who really made it, and when"

  dismissed = sample_after(it => it.projects.unseat(member("editor"), "author"))
  expect broken_rule("editor", sample(), dismissed) is none
  expect broken_rule("translator", sample(), dismissed)
    == "only the owner chooses the team, though anyone may leave"
  expect broken_rule("author", State {}, sample()) == "only its owner changes a project"
}

test "a change that undoes a submission or a veto is refused" {
  expect broken_rule("translator", sample(), State { projects: sample_teams() })
    == "what was submitted is never reworded or lost"

  vetoed = sample_after(it => _ = it.glossary.end(member("author"), "1", :veto, "", epoch))
  expect broken_rule("author", sample(), vetoed) is none
  expect broken_rule("author", vetoed, sample()) is not none

  reworded =
    sample_after(it => _ = it.glossary.end(member("author"), "1", :veto, "On reflection", epoch))
  expect broken_rule("author", vetoed, reworded) == "a veto is final"
}

test "a change that undoes or rewords a rejection is refused" {
  rejected = sample_after(it => _ = it.glossary.end(member("editor"), "1", :rejection, "", epoch))
  expect broken_rule("editor", sample(), rejected) is none
  expect broken_rule("editor", rejected, sample()) is not none

  reworded =
    sample_after(it => _ = it.glossary.end(member("editor"), "1", :rejection, "Typo", epoch))
  expect broken_rule("editor", rejected, reworded) == "a rejection is final"
}

test "a seat for someone who has no such account is refused" {
  seat = Seat { name: "ghost", role: :author }
  seated = sample_after(it => it.projects.seat(member("editor"), "ghost", seat))
  expect broken_rule("editor", sample(), seated)
    == "a person is on a team under their account's name"
}
