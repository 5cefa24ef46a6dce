// Setting up a project and its team.
import error
import json { Json }
import server/http { Created, Reply, Request, Response, SignedIn }
import server/saved_state { Tx }
import server/verbs { Verbs }
import ../ids
import ../paging { Paging }
import ../projects { Member, Projects, Role, Seat }
import ../state { State, database }
import ../words { NewPhrase }

pub fn add_routes(edit router: http.Router<Text>) {
  router.write("POST /projects", create)
  router.read("GET /projects", list)
  router.read("GET /projects/:project", show)
  router.read("GET /projects/:project/members", list_team)
  router.write("POST /projects/:project/members", set_role)
  router.write("DELETE /projects/:project/members/:id", remove_member)
}

// `role` is the caller's.
pub data ProjectReply is Json { id: Text, title: Text, language: Text, role: Role, is_owner: Bool }

fn project_reply(all: Projects, member: Member) -> ProjectReply {
  project = all.get(member)
  ProjectReply {
    id: member.project_id,
    title: project.title,
    language: project.language,
    role: member.role,
    is_owner: project.owner_id == member.user_id,
  }
}

pub data NewProject is Json { title: NewPhrase, language: NewPhrase, role: Role }

fn create(caller: SignedIn<Text>, request: Request, new: NewProject) -> Response {
  id = ids.new()
  database.write(request, caller, (state, tx) => answer_create(edit state, tx, id, new))
}

pub fn answer_create(edit state: State, tx: Tx, id: Str, new: NewProject) -> Response {
  user = tx.members.get(tx.user_id) else panic("an account is never removed")
  state.projects.create(tx, id, new.title, new.language, Seat { name: user.name, role: new.role })
  Created(project_reply(state.projects, state.projects.writer(tx, id))).respond()
}

pub data ProjectPage { projects: List<ProjectReply>, next: Text? }
pub ProjectPage is Json { writes_null = true }

fn list(caller: SignedIn<Text>, request: Request, paging: Paging) -> ProjectPage {
  database.read(request, state => answer_list(state, caller, paging))
}

pub fn answer_list(state: State, caller: SignedIn<Text>, paging: Paging) -> ProjectPage {
  page = state.projects.page_for(caller, paging, member => project_reply(state.projects, member))
  ProjectPage { projects: page.items, next: page.next }
}

fn show(caller: SignedIn<Text>, request: Request, project: Str) -> ProjectReply {
  database.read(request, state => answer_show(state, caller, project))
}

pub fn answer_show(state: State, caller: SignedIn<Text>, project: Str) -> ProjectReply {
  project_reply(state.projects, state.projects.reader(caller, project))
}

pub data MemberReply is Json { id: Text, name: Text, role: Role }
pub data TeamReply is Json { members: List<MemberReply> }

fn list_team(caller: SignedIn<Text>, request: Request, project: Str) -> TeamReply {
  database.read(request, state => answer_list_team(state, caller, project))
}

pub fn answer_list_team(state: State, caller: SignedIn<Text>, project: Str) -> TeamReply {
  team = state.projects.team(state.projects.reader(caller, project))
  members = team.map(((id, seat)) => MemberReply { id, name: seat.name, role: seat.role })
  TeamReply { members: members.sorted_by(member => member.name[..]) }
}

pub data NewRole is Json { name: Text, role: Role }

fn set_role(caller: SignedIn<Text>, request: Request, project: Str, new: NewRole) -> Response {
  database.write(request, caller, (state, tx) => answer_set_role(edit state, edit tx, project, new))
}

pub fn answer_set_role(edit state: State, edit tx: Tx, project: Str, new: NewRole) -> Response {
  claim if succeeds {
    (old tx).members.by_name(new.name) is some(named)
      and state.projects.role_of(project, named.id) == new.role
  }

  by = state.projects.writer(tx, project)
  state.projects.require_owner(by)
  user = tx.members.by_name(new.name)
    else fail error.new(422, "Nobody has signed up with that name.", code: "no_such_user")

  old_role = state.projects.role_of(project, user.id)
  state.projects.seat(by, user.id, Seat { name: user.name, role: new.role })

  // Even a full server has to let an owner take a role away.
  if old_role is not none { tx.allow_when_full() }

  // A repeated write gets its first response, which may show what the new role mustn't see.
  if old_role is some(role) and role != new.role { tx.withhold_stored_responses(user.id) }
  http.json_of(200, MemberReply { id: user.id, name: user.name, role: new.role })
}

fn remove_member(caller: SignedIn<Text>, request: Request, project: Str, id: Str) -> Response {
  database.write(request, caller, (state, tx) => {
    answer_remove_member(edit state, edit tx, project, id)
  })
}

pub fn answer_remove_member(edit state: State, edit tx: Tx, project: Str, id: Str) -> Response {
  claim if succeeds { state.projects.role_of(project, id) is none }

  state.projects.unseat(state.projects.writer(tx, project), id)
  tx.withhold_stored_responses(id)
  http.empty(204)
}
