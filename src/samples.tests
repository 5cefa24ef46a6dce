// Helpers for tests that need no server.
import server/saved_state
import ./projects { Member, Projects, Role, Seat }
import ./proposal { NewProposal, Proposal }
import ./scope { Chapter, Scope }

// The project "book", with one person in each role, whose id is that role's name, and a second
// translator, "colleague".
pub fn sample_teams() -> Projects {
  var teams = Projects.new()
  tx = saved_state.fake_tx("editor", Moment.epoch())
  teams.create(tx, "book", "Title", "German", Seat { name: "editor", role: :editor })
  owner = teams.writer(tx, "book")
  for role in Role.all { teams.seat(owner, role.name, Seat { name: role.name, role }) }
  teams.seat(owner, "colleague", Seat { name: "colleague", role: :translator })
  teams
}

pub fn member(user_id: Str) -> Member {
  sample_teams().writer(saved_state.fake_tx(user_id, Moment.epoch()), "book")
}

pub fn new_warden(first: Chapter, last: Chapter) -> NewProposal {
  NewProposal { term: "warden", text: "Wächter", scope: Scope { first, last } }
}

pub fn warden(first: Chapter, last: Chapter) -> Proposal { new_warden(first, last).to_stored() }
