import server/scenarios { anonymous }
import ../scenes { Team, is_refusal, sign_up, with_server }

with scenarios

test "anyone who is signed in can start a project" {
  with_server(() => {
    body = `{"title":"The Salt Road","language":"German","role":"author"}`
    expect anonymous().post("/projects", body).status() == 401

    ann = sign_up("ann")
    created = ann.post("/projects", body)
    expect created.status() == 201 and created.text_at("title") == "The Salt Road"
    expect ann.post("/projects", body.replace("German", " ")).status() == 400
  })
}

test "my projects are listed a page at a time" {
  with_server(() => {
    (ann, body) = (sign_up("ann"), `{"title":"The Salt Road","language":"German","role":"author"}`)
    ids = List.filled_by(3, _ => ann.post("/projects", body).text_at("id"))
    first = ann.get("/projects?limit=2")
    second = ann.get("/projects?limit=2&from={first.text_at("next")}")
    expect first.int_at("projects.size") == 2 and second.int_at("projects.size") == 1
    expect second.json_at("next") == "null"
    expect ids.all(id => first.contains(id) or second.text_at("projects.0.id") == id)
    for limit in [0, 201] { expect ann.get("/projects?limit={limit}").status() == 400 }
  })
}

test "a member sees the project, their role and the team, and an outsider sees nothing" {
  with_server(() => {
    (team, outsider) = (Team.new(), sign_up("mal"))
    seen = team.author.get(team.path)
    expect seen.text_at("role") == "author" and seen.json_at("is_owner") == "false"
    expect team.editor.get(team.path).json_at("is_owner") == "true"
    expect team.author.get("/projects").json_at("projects") == "[{seen.body}]"

    listed = team.translator.get("{team.path}/members")
    expect listed.int_at("members.size") == 3 and listed.text_at("members.0.name") == "salt-author"

    expect outsider.get("/projects").int_at("projects.size") == 0
    expect is_refusal(outsider.get(team.path), 404, "not_found")
    expect is_refusal(outsider.get("{team.path}/members"), 404, "not_found")
  })
}

test "only the owner gives out roles" {
  with_server(() => {
    team = Team.new()
    promotion = `{"name":"salt-translator","role":"editor"}`
    for member in [team.translator, team.author] {
      expect is_refusal(member.post("{team.path}/members", promotion), 403, "not_owner")
      of_nobody = promotion.replace("salt-translator", "nobody")
      expect is_refusal(member.post("{team.path}/members", of_nobody), 403, "not_owner")
    }

    expect is_refusal(team.set_role("nobody", "editor"), 422, "no_such_user")
    expect team.set_role("salt-translator", "publisher").status() == 400
    expect team.set_role("SALT-translator", "editor").status() == 200
    expect team.translator.get(team.path).text_at("role") == "editor"
    expect team.author.get("{team.path}/members").text_at("members.2.name") == "salt-translator"
  })
}

test "the owner can remove others, and anyone but the owner can leave" {
  with_server(() => {
    team = Team.new()
    listed = team.editor.get("{team.path}/members")
    seats = [0, 1, 2].map(i => "{team.path}/members/{listed.text_at("members.{i}.id")}")
    [author, editor, translator] = seats else never

    expect is_refusal(team.translator.delete(author), 403, "not_owner")
    expect is_refusal(team.editor.delete(editor), 409, "owner_stays")
    expect team.translator.delete(translator).status() == 204
    expect team.editor.delete(author).status() == 204
    expect team.editor.delete(author).status() == 404
    for member in [team.translator, team.author] { expect member.get(team.path).status() == 404 }
  })
}
