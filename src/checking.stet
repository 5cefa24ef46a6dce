// Checks a chapter's translation against the glossary.
import json { Json }
import ./glossary { Glossary }
import ./phrases { Tally }
import ./projects { Member }
import ./rendering { Rendering, Status }
import ./scope { Scope }
import ./words

// A rendering, and how often its text was found in the translation.
pub data Usage { id: Text, text: Text, status: Status, scope: Scope, count: Int }

fn Usage.new(id: Str, rendering: Rendering, count: Int) -> Usage {
  proposal = rendering.proposal
  Usage { id, text: proposal.text, status: rendering.status(), scope: proposal.scope, count }
}

pub spec fn Usage.shows(self, id: Str, rendering: Rendering) -> Bool {
  @id == id
    and @text == rendering.proposal.text
    and @status == rendering.status()
    and @scope == rendering.proposal.scope
}

pub type Verdict = refused | unsettled | differs | missing | ok

fn verdict_of(applies: Usage?, others: [Usage]) -> Verdict {
  if others.any(other => other.status is :vetoed | :rejected) { return :refused }
  settled = applies else return :unsettled
  if not others.is_empty() { return :differs }
  if settled.count == 0 { :missing } else { :ok }
}

// A term that was found `count` times in the source.
pub data Finding { term: Text, count: Int, applies: Usage?, others: List<Usage>, verdict: Verdict }
pub Finding is Json { writes_null = true }

// Whether it names just the rendering that applies to this term, or none if none does.
pub spec fn Finding.agrees_with(self, applying: (Text, Rendering)?) -> Bool {
  match applying {
    some((id, rendering)) =>
      @term == rendering.proposal.term and @applies is some(usage) and usage.shows(id, rendering)
    none => @applies is none
  }
}

// They're in the order of their terms.
pub fn findings(
  glossary: Glossary,
  member: Member,
  chapter: Int,
  source: Str,
  translation: Str,
) -> List<Finding> {
  claim every it in result {
    if glossary.is_well_filed() { it.agrees_with(glossary.look_up(member, it.term, chapter)) }
  }

  var terms = glossary.terms_in(member, chapter, [:submitted, :approved, :vetoed])
  in_source = phrases.count_in(source, terms)
  terms.retain(term => in_source.count(term) > 0)
  texts = terms.flat_map(term => glossary.map_term(member, term, (_, it) => it.keys.text_key()))
  in_translation = phrases.count_in(translation, texts)

  // A text that's right for any of these terms isn't held against another.
  var strays = copy in_translation
  for term in terms {
    if glossary.look_up_key(member, term, chapter) is some((_, rendering)) {
      strays.forget(rendering.keys.text_key())
    }
  }

  counts = Counts { in_source, in_translation, strays }
  terms.map(term => finding(glossary, member, chapter, term, counts))
}

// How often each term or text was found. `strays` has the texts that apply to none of the terms.
data Counts { in_source: Tally, in_translation: Tally, strays: Tally }

fn finding(
  glossary: Glossary,
  member: Member,
  chapter: Int,
  term_key: Str,
  counts: Counts,
) -> Finding {
  claim result.agrees_with(glossary.look_up_key(member, term_key, chapter))
  claim if glossary.is_well_filed() { words.key(result.term) == term_key }

  applying = glossary.look_up_key(member, term_key, chapter)
  applies = applying.map(((id, rendering)) => {
    Usage.new(id, rendering, counts.in_translation.count(rendering.keys.text_key()))
  })

  usages = glossary.map_term(member, term_key, (id, rendering) => {
    count = counts.strays.count(rendering.keys.text_key())
    if count > 0 { some(Usage.new(id, rendering, count)) } else { none }
  })

  others = usages.filter_map(usage => usage)
  term = match applying {
    some((_, rendering)) => rendering.proposal.term
    none => glossary.first_spelling(member, term_key) else panic("the term has a rendering")
  }

  count = counts.in_source.count(term_key)
  Finding { term, count, applies, others, verdict: verdict_of(applies, others) }
}
