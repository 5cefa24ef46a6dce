// Hints about breaking a line, and then the marks that set the direction of text.
const pasted_marks = "\u{ad}\u{200b}\u{2060}\u{feff}"
  + "\u{61c}\u{200e}\u{200f}\u{202a}\u{202b}\u{202c}\u{202d}\u{202e}\u{2066}\u{2067}\u{2068}\u{2069}"

test "a mark that only guides layout makes no difference, anywhere in any term" (drawn: Phrase) {
  for term in [drawn[..], " Grey  E\u{301}owyn "] {
    for (at, _) in unicode.char_indices("{term}.") {
      for mark in pasted_marks.chars { expect key("{term[..at]}{mark}{term[at..]}") == key(term) }
    }
  }
}

test "an invisible character that changes how a word is written still counts" {
  expect key("نامه\u{200c}ای") != key("نامهای")  // "a letter" and "names of", in Persian
  expect key("葛\u{e0100}城") != key("葛城")
}

test "a key that was saved with its marks gives the term's key" (term: Phrase) {
  marked = "\u{feff} {term}\u{ad}{term}"
  expect key(unicode.name_key(marked)) == key(marked)
}
