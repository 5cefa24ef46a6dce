// What everyone on a project can ask about a whole chapter.
import server/http { Request, SignedIn }
import server/verbs { Verbs }
import ../paging { Paging }
import ../scope { Chapter }
import ../state { State, database }
import ./rendering_routes { RenderingPage, rendering_reply }

pub fn add_routes(edit router: http.Router<Text>) {
  router.read("GET /projects/:project/glossary", list_glossary)
}

pub data InChapter is http.Query { chapter: Chapter }

fn list_glossary(
  caller: SignedIn<Text>,
  request: Request,
  project: Str,
  asked: InChapter,
  paging: Paging,
) -> RenderingPage {
  database.read(request, state => answer_glossary(state, caller, project, asked, paging))
}

pub fn answer_glossary(
  state: State,
  caller: SignedIn<Text>,
  project: Str,
  asked: InChapter,
  paging: Paging,
) -> RenderingPage {
  page = state.glossary.chapter_page(state.projects.reader(caller, project), asked.chapter, paging)
  RenderingPage {
    renderings: page.items.map(((id, rendering)) => rendering_reply(id, rendering)),
    total: page.total,
    next: page.next,
  }
}
