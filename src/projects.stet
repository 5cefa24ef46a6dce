// Projects, and who has which role on them. A project is one book's translation into one language.
import error
import server/http { SignedIn }
import server/saved_state { Tx }
import server/store { Page }
import ./paging { Paging }
import ./words { NewPhrase, Phrase }

pub type Role = translator | editor | author

// The owner chooses the team. For everything else they have a role, as the others do.
pub data Project { title: Phrase, language: Phrase, owner_id: Text }

// One person's place on a project.
pub data Seat { name: Text, role: Role }

data ProjectIndexes { owner: store.Index<Text> }

ProjectIndexes is store.Indexes<Text, Project> {
  fn add_keys(edit self, _id: Text, project: Project) { @owner.add(project.owner_id) }
}

data SeatIndexes { user: store.Index<Text> }

SeatIndexes is store.Indexes<(Text, Text), Seat> {
  fn add_keys(edit self, key: (Text, Text), _seat: Seat) { @user.add(key.1) }
}

pub type Projects {
  by_id: store.Table<Text, Project, store.InMemory, ProjectIndexes> = store.Table(),

  // by project and user
  seats: store.Table<(Text, Text), Seat, store.InMemory, SeatIndexes> = store.Table(),
}

pub Projects is store.Tables

pub fn Projects.new() -> Projects { Projects {} }

const max_projects_owned = 1_000
const max_team_size = 1_000

// ## Who is asking

// A caller who is on a project. Only this module can make one, and whatever reads or changes a
// project's rows asks for one.
pub check Member {
  pub readonly project_id: Text,
  pub readonly user_id: Text,
  pub readonly name: Text,
  pub readonly role: Role,
}

pub fn Member.require_role(self, role: Role) {
  claim succeeds == (@role == role)

  if @role != role {
    fail error.forbidden("Only the {role} role can do that.", code: "wrong_role")
  }
}

pub fn Projects.role_of(self, project_id: Str, user_id: Str) -> Role? {
  claim result == @seats.row((project_id, user_id))?.role

  @seats.get((project_id, user_id))?.role
}

pub fn Projects.name_of(self, project_id: Str, user_id: Str) -> Text? {
  claim result == @seats.row((project_id, user_id))?.name

  @seats.get((project_id, user_id))?.name
}

pub fn Projects.reader(self, caller: SignedIn<Text>, project_id: Str) -> Member {
  claim succeeds == (@role_of(project_id, caller.id) is not none)
  claim if succeeds { @is_seated(result, project_id, caller.id) }

  @member(project_id, caller.id)
}

// Whoever a change is for.
pub fn Projects.writer(self, tx: Tx, project_id: Str) -> Member {
  claim succeeds == (@role_of(project_id, tx.user_id) is not none)
  claim if succeeds { @is_seated(result, project_id, tx.user_id) }

  @member(project_id, tx.user_id)
}

// An outsider gets 404, as if the project didn't exist.
fn Projects.member(self, project_id: Str, user_id: Str) -> Member {
  claim succeeds == (@role_of(project_id, user_id) is not none)
  claim if succeeds { @is_seated(result, project_id, user_id) }

  seat = error.found(@seats.get((project_id, user_id)))
  Member { project_id, user_id, name: seat.name, role: seat.role }
}

// Whether `member` is that person on that project, with the name and role that they have there.
pub spec fn Projects.is_seated(self, member: Member, project_id: Str, user_id: Str) -> Bool {
  member.project_id == project_id
    and member.user_id == user_id
    and @role_of(project_id, user_id) == member.role
    and @name_of(project_id, user_id) == member.name
}

// ## Reading

pub fn Projects.get(self, member: Member) -> Project {
  claim @by_id.row(member.project_id) == result

  @by_id.get(member.project_id) else panic("a project is never removed")
}

// The caller's place on each of their projects.
pub fn Projects.page_for<T: Owned>(
  self,
  caller: SignedIn<Text>,
  paging: Paging,
  to_item: fn(Member) -> T,
) -> Page<T> {
  rows = @seats.all_with_key(it => it.user, caller.id)
  rows.page(paging.from, paging.limit, ((project_id, user_id), seat) => {
    some(to_item(Member { project_id, user_id, name: seat.name, role: seat.role }))
  })
}

// Everyone on the project, by user id.
pub fn Projects.team(self, member: Member) -> List<(Text, Seat)> {
  claim every item in result { @seats.row((member.project_id, item.0)) == item.1 }

  @seats.all().under(member.project_id).map(row => (row.key().1, row.value()))
}

// ## Changing

// Adds a project, which belongs to whoever the change is for.
pub fn Projects.create(
  edit self,
  tx: Tx,
  id: Str,
  title: NewPhrase,
  language: NewPhrase,
  take owner_seat: Seat,
) {
  if @by_id.count_by(it => it.owner, tx.user_id) >= max_projects_owned {
    fail error.conflict("You own too many projects.", code: "too_many_projects")
  }

  @by_id.insert(id, Project { title, language, owner_id: tx.user_id })
  @seats.insert((id, tx.user_id), owner_seat)
}

// Adds someone to the team, or changes their role.
pub fn Projects.seat(edit self, by: Member, user_id: Str, take seat: Seat) {
  @require_owner(by)
  key = (by.project_id, user_id)
  if not @seats.has(key) and @seats.count_under(by.project_id) >= max_team_size {
    fail error.conflict("The team is full.", code: "too_many_members")
  }

  @seats.put(key, seat)
}

// The owner can remove anyone else, and anyone else can leave.
pub fn Projects.unseat(edit self, by: Member, user_id: Str) {
  if user_id != by.user_id { @require_owner(by) }
  if @is_owner(by.project_id, user_id) {
    fail error.conflict("The owner can't leave their project.", code: "owner_stays")
  }

  if not @seats.has((by.project_id, user_id)) { fail error.not_found() }
  @seats.remove((by.project_id, user_id))
}

pub fn Projects.require_owner(self, member: Member) {
  claim succeeds == (@by_id.row(member.project_id)?.owner_id == member.user_id)

  if not @is_owner(member.project_id, member.user_id) {
    fail error.forbidden("Only the project's owner can do that.", code: "not_owner")
  }
}

fn Projects.is_owner(self, project_id: Str, user_id: Str) -> Bool {
  claim result == (@by_id.row(project_id) is some(project) and project.owner_id == user_id)

  @by_id.get(project_id)?.owner_id == user_id
}

// ## Rules for every change

pub fn Projects.only_owners_changed_projects(self, before: Projects, user_id: Str) -> Bool {
  @by_id.all_old_rows(before.by_id, project => project.owner_id == user_id)
    and @by_id.all_new_values(before.by_id, project => project.owner_id, id => id == user_id)
}

pub fn Projects.only_owners_chose_teams(self, before: Projects, user_id: Str) -> Bool {
  @seats.all_changes(before.seats, ((project_id, seated_id), _, seat) => {
    is_leaving = seated_id == user_id and seat is none
    is_leaving or @is_owner(project_id, user_id)
  })
}

// A seat's name goes on whatever its holder submits, approves, vetoes or rejects.
pub fn Projects.seats_got_true_names(
  self,
  before: Projects,
  account_name: fn(Str) -> Text?,
) -> Bool {
  @seats.all_changes(before.seats, ((_, user_id), _, seat) => {
    seat is none or seat?.name == account_name(user_id)
  })
}
