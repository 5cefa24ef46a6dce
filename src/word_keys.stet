// The keys by which a term and its text are searched and compared.
import ./proposal { Proposal }
import ./words

// The `words.key` of a term and that of its text. It equals another just if both keys do.
//
// Only this module knows that they're two lines of one text, which works since no key has a line
// break. Renderings are stored that way, and with two fields a search or a start took longer.
pub type WordKeys = distinct Text

pub fn of(proposal: Proposal) -> WordKeys {
  WordKeys("{words.key(proposal.term)}\n{words.key(proposal.text)}")
}

// Whether either key has `wanted` in it, which is a `words.key` too.
pub fn WordKeys.contain(self, wanted: Str) -> Bool { Str(self).contains(wanted) }

pub fn WordKeys.text_key(self) -> Text { Str(self).cut('\n').1 else panic("there are two lines") }

test "the two keys never run together" (proposal: Proposal, drawn: Text) {
  (term, text, keys) = (words.key(proposal.term), words.key(proposal.text), of(proposal))
  expect keys.text_key() == text

  for wanted in [term, text, words.key("{term}\n{text}"), words.key(drawn)] {
    expect keys.contain(wanted) == (term.contains(wanted) or text.contains(wanted))
  }
}
