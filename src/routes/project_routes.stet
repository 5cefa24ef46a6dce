// Setting up a project.
import json { Json }
import server/http { Created, Reply, Request, Response, SignedIn }
import server/verbs { Verbs }
import ../ids
import ../state { database }
import ../words { Phrase }

pub fn add_routes(edit router: http.Router<Text>) { router.write("POST /projects", create) }

data NewProject is Json { title: Phrase, language: Phrase }
data ProjectReply is Json { id: Text, title: Text, language: Text }

fn create(caller: SignedIn<Text>, request: Request, new: NewProject) -> Response {
  id = ids.new()
  database.write(request, caller, (state, tx) => {
    state.projects.create(tx, id, new.title, new.language)
    Created(ProjectReply { id, title: new.title, language: new.language }).respond()
  })
}
