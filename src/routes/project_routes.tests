import server/scenarios { anonymous }
import ../scenes { sign_up, with_server }

with scenarios

test "anyone who is signed in can start a project" {
  with_server(() => {
    body = `{"title":"The Salt Road","language":"German"}`
    expect anonymous().post("/projects", body).status() == 401

    ann = sign_up("ann")
    created = ann.post("/projects", body)
    expect created.status() == 201 and created.text_at("title") == "The Salt Road"
    expect ann.post("/projects", body.replace("German", " ")).status() == 400
  })
}
