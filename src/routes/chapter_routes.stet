// What everyone on a project can ask about a whole chapter.
import error
import json { Json }
import server/http { Request, Response, SignedIn }
import server/verbs { Verbs }
import ../checking { Finding }
import ../paging { Paging }
import ../scope { Chapter }
import ../state { State, database }
import ../words { ChapterText }
import ./requests
import ./rendering_routes { RenderingPage, rendering_reply }

// JSON can spell a character in 12 bytes, as a pair of escapes. The rest of a check's body gets as
// much room as any other route's has.
const max_check_bytes = 2 * words.max_chapter_chars * 12 + requests.max_body_bytes

const check_route = "POST /projects/:project/check"

pub fn add_routes(edit router: http.Router<Text>) {
  router.read("GET /projects/:project/glossary", list_glossary)

  // On a large glossary, a check outlasts the usual CPU limit, and a busy server would stop it.
  router.with(http.Options { max_body: max_check_bytes, sensitive: true, slow: :finish }, group => {
    // This is a POST only for its body. As a `read`, it can't save anything, even its reply.
    group.read(check_route, check_translation)
  })
}

pub data InChapter is http.Query { chapter: Chapter }

fn list_glossary(
  caller: SignedIn<Text>,
  request: Request,
  project: Str,
  asked: InChapter,
  paging: Paging,
) -> RenderingPage {
  database.read(request, state => answer_glossary(state, caller, project, asked, paging))
}

pub fn answer_glossary(
  state: State,
  caller: SignedIn<Text>,
  project: Str,
  asked: InChapter,
  paging: Paging,
) -> RenderingPage {
  page = state.glossary.chapter_page(state.projects.reader(caller, project), asked.chapter, paging)
  RenderingPage {
    renderings: page.items.map(((id, rendering)) => rendering_reply(id, rendering)),
    total: page.total,
    next: page.next,
  }
}

// The texts are unpublished, so they mustn't be saved or logged.
pub type Manuscript { pub chapter: Chapter, source: ChapterText, translation: ChapterText = "" }
pub Manuscript is Json

// A text that's too long gets 400, even if it's so long that the body isn't read.
pub fn too_large_refusal(request: Request) -> error.Error? {
  if request.route() != requests.path_of(check_route) { return none }
  error.bad_request("Each text can have up to {words.max_chapter_chars_text} characters.")
}

pub data Report is Json { terms: List<Finding> }

fn check_translation(
  caller: SignedIn<Text>,
  request: Request,
  project: Str,
  sent: Manuscript,
) -> Response {
  // The reply can be 45 MB, and only work inside the read may outlast the CPU limit.
  database.read(request, state => http.json_of(200, answer_check(state, caller, project, sent)))
}

pub fn answer_check(
  state: State,
  caller: SignedIn<Text>,
  project: Str,
  sent: Manuscript,
) -> Report {
  member = state.projects.reader(caller, project)
  Report {
    terms: checking.findings(state.glossary, member, sent.chapter, sent.source, sent.translation),
  }
}
