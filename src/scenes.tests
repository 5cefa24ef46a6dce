// Helpers for scenes, which run the real server on a simulated network, disk and clock.
import json
import server/scenarios { Reply, TestClient, anonymous, as_user }
import ./main
import ./quotas { Quotas }

pub fn with_server(scene: fn()) { scenarios.run(main.main, scene) }

pub const small_quotas = Quotas { drafts: 3, renderings: 5, renderings_of_term: 3 }

fn serve_small() -> u8 {
  main.serve(small_quotas) catch e { panic("the server failed: {e}") }
  0
}

pub fn with_small_server(scene: fn()) { scenarios.run(serve_small, scene) }

pub fn sign_up(name: Str) -> TestClient { signed_in("/join", name) }
pub fn log_in(name: Str) -> TestClient { signed_in("/login", name) }

fn signed_in(path: Str, name: Str) -> TestClient {
  as_user(name).with_login(anonymous().post(path, "name={name}&password={name}+password", :form))
}

// A project with one person in each role. The editor owns it, and `path` is its address.
pub data Team { path: Text, editor: TestClient, translator: TestClient, author: TestClient }

pub fn Team.new(name: Str = "salt") -> Team {
  editor = sign_up("{name}-editor")
  project = json.object().put("title", "The {name} road").put("language", "German")
  id = editor.post("/projects", project.put("role", "editor").finish()).text_at("id")
  team = Team {
    path: "/projects/{id}",
    editor,
    translator: sign_up("{name}-translator"),
    author: sign_up("{name}-author"),
  }

  for role in ["translator", "author"] {
    expect team.set_role("{name}-{role}", role).status() == 200
  }

  team
}

pub fn Team.set_role(self, name: Str, role: Str) -> Reply {
  @editor.post("{@path}/members", json.object().put("name", name).put("role", role).finish())
}

pub fn is_refusal(reply: Reply, status: Int, code: Str) -> Bool {
  reply.status() == status and reply.text_at("error") == code
}

pub fn proposal(
  term: Str,
  text: Str,
  first: Int,
  last: Int,
  revises: Str? = none,
  note: Str? = none,
) -> Text {
  scope = json.object().put("first", first).put("last", last)
  var body = json.object().put("term", term).put("text", text).object("scope", scope)
  if revises is some(id) { body = body.put("revises", id) }
  if note is some(remark) { body = body.put("note", remark) }
  body.finish()
}

// Has the translator save a draft, and returns its address.
pub fn Team.draft(self, term: Str, text: Str, first: Int, last: Int) -> Text {
  saved = @translator.post("{@path}/drafts", proposal(term, text, first, last))
  "{@path}/drafts/{saved.text_at("id")}"
}

// The address that a draft will have if it's submitted.
pub fn as_rendering(draft: Str) -> Text { draft.replace("/drafts/", "/renderings/") }

// Has the translator draft and submit a rendering, and returns its address.
pub fn Team.submit(self, term: Str, text: Str, first: Int, last: Int) -> Text {
  submitted = @translator.post("{@draft(term, text, first, last)}/submit", "")
  "{@path}/renderings/{submitted.text_at("id")}"
}

pub fn Team.approve(self, rendering: Str) -> Reply { @editor.post("{rendering}/approve", "") }

pub fn id_of(address: Str) -> Text { address.cut_last('/').1 else address }

// The body that lists these renderings or drafts, each given by its address or its id.
pub fn selection(renderings: [Text]) -> Text {
  json.object().put("ids", renderings.map(it => id_of(it))).finish()
}

pub fn Team.approve_each(self, renderings: [Text]) -> Reply {
  @editor.post("{@path}/approve", selection(renderings))
}

// Takes a rendering from its draft to its approval, and returns its address.
pub fn Team.approved(self, term: Str, text: Str, first: Int, last: Int) -> Text {
  rendering = @submit(term, text, first, last)
  expect @approve(rendering).status() == 200
  rendering
}

// The words that the author is told apply.
pub fn Team.applies(self, term: Str, chapter: Int) -> Text? {
  answer = @author.get("{@path}/lookup?term={term.percent_encode()}&chapter={chapter}")
  if is_refusal(answer, 404, "no_rendering") { none } else { answer.text_at("text") }
}

pub fn Team.veto(self, rendering: Str) -> Reply { @author.post("{rendering}/veto", `{}`) }
pub fn Team.reject(self, rendering: Str) -> Reply { @editor.post("{rendering}/reject", `{}`) }

pub fn Team.glossary(self, query: Str) -> Reply { @translator.get("{@path}/glossary?{query}") }

// The texts on a page of renderings.
pub fn texts_in(page: Reply) -> List<Text> {
  List.filled_by(page.int_at("renderings.size"), i => page.text_at("renderings.{i}.text"))
}

pub fn manuscript(chapter: Int, source: Str, translation: Str? = none) -> Text {
  body = json.object().put("chapter", chapter).put("source", source)
  if translation is some(text) { body.put("translation", text).finish() } else { body.finish() }
}

pub fn Team.check(self, chapter: Int, source: Str, translation: Str? = none) -> Reply {
  @translator.post("{@path}/check", manuscript(chapter, source, translation))
}

// A glossary with renderings of every status. Each text is a rendering's address, and `feminine`,
// `keep` and `road` are submitted.
pub data Book {
  team: Team,
  approved: Text,
  feminine: Text,
  keep: Text,
  road: Text,
  vetoed: Text,
  rejected: Text,
}

pub fn Book.new() -> Book {
  team = Team.new()
  book = Book {
    team,
    approved: team.approved("Warden", "Hüter", 1, 40),
    feminine: team.submit("Warden", "Hüterin", 13, 20),
    keep: team.submit("Keep", "Burg", 1, 40),
    road: team.submit("Salt Road", "Salzstraße", 1, 40),
    vetoed: team.submit("Warden", "Wärter", 1, 12),
    rejected: team.submit("Keep", "Feste", 1, 10),
  }

  expect team.veto(book.vetoed).status() == 200 and team.reject(book.rejected).status() == 200
  book
}
