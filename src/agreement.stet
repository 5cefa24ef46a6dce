// Proves that the routes for a whole chapter never contradict a lookup. Nothing calls this code.
import server/http { SignedIn }
import ./paging { Paging }
import ./routes/chapter_routes { InChapter, Manuscript, answer_check, answer_glossary }
import ./routes/rendering_routes { Question, RenderingReply, answer_look_up }
import ./state { State }

fn looked_up(
  state: State,
  caller: SignedIn<Text>,
  project: Str,
  question: Question,
) -> RenderingReply? {
  answer_look_up(state, caller, project, question) catch _ { return none }
}

// If I look up a term that's on any page of the glossary, I get that very entry.
pub fn glossary_has_only_what_lookups_give(
  state: State,
  caller: SignedIn<Text>,
  project: Str,
  question: Question,
  paging: Paging,
  at: Int,
) -> Bool {
  proved require state.glossary.is_well_filed()
  proved require state.projects.role_of(project, caller.id) is not none
  claim succeeds and result

  page = answer_glossary(state, caller, project, InChapter { chapter: question.chapter }, paging)
  entry = page.renderings.get(at) else return true
  entry.term != question.term or looked_up(state, caller, project, question) == entry
}

// Whatever a lookup gives is in a glossary that has one page. For more pages, see the claims of
// `Glossary.chapter_page`.
pub fn glossary_has_all_that_lookups_give(
  state: State,
  caller: SignedIn<Text>,
  project: Str,
  question: Question,
  paging: Paging,
) -> Bool {
  proved require state.projects.role_of(project, caller.id) is not none
  proved require not state.glossary.has(project, paging.from)
  claim succeeds and result

  page = answer_glossary(state, caller, project, InChapter { chapter: question.chapter }, paging)
  answer = looked_up(state, caller, project, question) else return true
  page.renderings.has(answer) or page.next is not none
}

// If I look up a term that a check found, I get the rendering that it says applies, or else neither
// has one.
pub fn check_names_what_lookups_give(
  state: State,
  caller: SignedIn<Text>,
  project: Str,
  question: Question,
  sent: Manuscript,
  at: Int,
) -> Bool {
  proved require state.glossary.is_well_filed()
  proved require state.projects.role_of(project, caller.id) is not none
  proved require sent.chapter == question.chapter
  claim succeeds and result

  report = answer_check(state, caller, project, sent)
  finding = report.terms.get(at) else return true
  if finding.term != question.term { return true }

  answer = looked_up(state, caller, project, question) else return finding.applies is none
  finding.applies is some(usage)
    and (usage.id, usage.status, usage.scope) == (answer.id, answer.status, answer.scope)
    and (finding.term, usage.text) == (answer.term, answer.text)
}
