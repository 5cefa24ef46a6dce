// Checks a chapter's translation against the glossary.
import json { Json }
import ./glossary { Glossary }
import ./phrases
import ./projects { Member }
import ./rendering { Rendering, Status }
import ./scope { Scope }
import ./words

// A rendering, and how often its text was found in the translation.
pub data Usage { id: Text, text: Text, status: Status, scope: Scope, count: Int }

fn Usage.new(id: Str, rendering: Rendering, count: Int) -> Usage {
  proposal = rendering.proposal
  Usage { id, text: proposal.text, status: rendering.status(), scope: proposal.scope, count }
}

pub spec fn Usage.shows(self, id: Str, rendering: Rendering) -> Bool {
  @id == id
    and @text == rendering.proposal.text
    and @status == rendering.status()
    and @scope == rendering.proposal.scope
}

pub type Verdict = refused | unsettled | differs | missing | ok

fn verdict_of(applies: Usage?, others: [Usage]) -> Verdict {
  if others.any(other => other.status is :vetoed | :rejected) { return :refused }
  settled = applies else return :unsettled
  if not others.is_empty() { return :differs }
  if settled.count == 0 { :missing } else { :ok }
}

// A term that was found `count` times in the source.
pub data Finding { term: Text, count: Int, applies: Usage?, others: List<Usage>, verdict: Verdict }
pub Finding is Json { writes_null = true }

// Whether it names just the rendering that applies to this term, or none if none does.
pub spec fn Finding.agrees_with(self, applying: (Text, Rendering)?) -> Bool {
  match applying {
    some((id, rendering)) =>
      @term == rendering.proposal.term and @applies is some(usage) and usage.shows(id, rendering)
    none => @applies is none
  }
}

// They're in the order of their terms.
pub fn findings(
  glossary: Glossary,
  member: Member,
  chapter: Int,
  source: Str,
  translation: Str,
) -> List<Finding> {
  claim every it in result {
    if glossary.is_well_filed() { it.agrees_with(glossary.look_up(member, it.term, chapter)) }
  }

  in_source =
    phrases.count_in(source, glossary.terms_in(member, chapter, [:submitted, :approved, :vetoed]))
  terms = in_source.keys()
  texts = terms.flat_map(term => glossary.map_term(member, term, (_, it) => it.text_key()))
  in_translation = phrases.count_in(translation, texts)

  // A text that's right for any of these terms isn't held against another.
  var strays = copy in_translation
  for term in terms {
    if glossary.look_up_key(member, term, chapter) is some((_, rendering)) {
      _ = strays.swap_remove(rendering.text_key())
    }
  }

  counts = Counts { in_source, in_translation, strays }
  terms.map(term => finding(glossary, member, chapter, term, counts))
}

// How often each term or text was found, by its key. `strays` has the texts that apply to none of
// the terms.
data Counts { in_source: Map<Text, Int>, in_translation: Map<Text, Int>, strays: Map<Text, Int> }

fn finding(
  glossary: Glossary,
  member: Member,
  chapter: Int,
  term_key: Str,
  counts: Counts,
) -> Finding {
  claim result.agrees_with(glossary.look_up_key(member, term_key, chapter))
  claim if glossary.is_well_filed() { words.key(result.term) == term_key }

  applying = glossary.look_up_key(member, term_key, chapter)
  applies = applying.map(((id, rendering)) => {
    Usage.new(id, rendering, counts.in_translation.get(rendering.text_key()) else 0)
  })

  usages = glossary.map_term(member, term_key, (id, rendering) => {
    counts.strays.get(rendering.text_key()).map(count => Usage.new(id, rendering, count))
  })

  others = usages.filter_map(usage => usage)
  term = match applying {
    some((_, rendering)) => rendering.proposal.term
    none => glossary.first_spelling(member, term_key) else panic("the term has a rendering")
  }

  count = counts.in_source.get(term_key) else panic("the term was found")
  Finding { term, count, applies, others, verdict: verdict_of(applies, others) }
}
