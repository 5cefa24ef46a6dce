// Finding a glossary's phrases in running text. This is a guess at grammar, and README.md gives its
// limits.
import unicode
import ./words

// How much of a word a match may leave over, as the "s" of "Wardens".
const longest_ending = 2

// The phrases that are in a text, in order, and how often each is. Each phrase is a `words.key`.
pub fn count_in(text: Str, take phrases: List<Text>) -> Map<Text, Int> {
  prose = Prose.new(text)
  dictionary = Dictionary.new(phrases)
  var counts = List.filled(dictionary.phrases.size, 0), at = 0
  while at < prose.key.size {
    if dictionary.longest_match(prose, at) is some(index) {
      counts[index] += 1
      at += dictionary.phrases[index].size
    } else {
      at += 1
    }
  }

  var found = Map<Text, Int>()
  for index, count in counts {
    if count > 0 { found[dictionary.phrases[index]] = count }
  }

  found
}

// ## Words

// A text's key, and whether a match may begin or end at each of its byte offsets.
type Prose { key: Text, may_begin: List<Bool>, may_end: List<Bool> }

fn Prose.new(text: Str) -> Prose {
  key = words.key(text)
  var may_begin = List.filled(key.size + 1, false), may_end = List.filled(key.size + 1, false)
  may_begin[0] = true

  // `left` is how many characters from `at` on could be the rest of a word.
  var at: Int = key.size, left = 0
  for c in reverse key.char_list() {
    is_in_run = runs_together(c)
    is_inside_word = is_in_run and left > 0
    may_begin[at] = not is_inside_word
    may_end[at] = not is_inside_word or left <= longest_ending
    left = if is_in_run { left + 1 } else { 0 }
    at -= c.utf8_size()
  }

  Prose { key, may_begin, may_end }
}

// Whether a run of such characters is one word.
fn runs_together(c: Char) -> Bool {
  is_mark = unicode.category(c) is :nonspacing_mark | :spacing_mark | :enclosing_mark
  (unicode.is_letter(c) or unicode.is_digit(c) or is_mark) and not is_word_by_itself(c)
}

fn is_word_by_itself(c: Char) -> Bool {
  // Unicode gives these no script, since Hiragana and Katakana share them.
  is_kana_sound_mark = c is 'ー' | 'ｰ' | 'ﾞ' | 'ﾟ'
  unicode.script(c) is :han | :hiragana | :katakana | :thai or is_kana_sound_mark
}

// ## Matching

// Sorted phrases. A phrase's parent is the longest other that it begins with. A trie would be as
// fast, but would take many times the memory for 50,000 long phrases.
type Dictionary { phrases: List<Text>, parents: List<Int?> }

fn Dictionary.new(take phrases: List<Text>) -> Dictionary {
  // A phrase that's all marks of layout has an empty key, which would match forever.
  phrases.retain(phrase => not phrase.is_empty())
  phrases.sort()
  phrases.dedup()

  var parents = List<Int?>()
  for index, phrase in phrases {
    var parent = previous(index)
    while parent is some(earlier) and not phrase.starts_with(phrases[earlier]) {
      parent = parents[earlier]
    }

    parents.push(parent)
  }

  Dictionary { phrases, parents }
}

fn previous(index: Int) -> Int? {
  if index > 0 { index - 1 } else { none }
}

// The index of the longest phrase that matches at a byte offset.
fn Dictionary.longest_match(self, prose: Prose, at: Int) -> Int? {
  if not prose.may_begin[at] { return none }

  // Any phrase that the rest begins with also begins the last phrase that doesn't sort after it. So
  // only that one and its ancestors need trying.
  rest = prose.key[at..]
  var index = try previous(@phrases.partition_point(phrase => phrase <= rest))
  shared = rest.bytes.common_prefix(@phrases[index].bytes).size
  loop {
    size = @phrases[index].size
    if size <= shared and prose.may_end[at + size] { return index }
    index = try @parents[index]
  }
}
