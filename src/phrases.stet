// Finding a glossary's phrases in running text. This is a guess at grammar, and README.md gives its
// limits.
import unicode
import ./words

// How much of a word a match may leave over, as the "s" of "Wardens".
const longest_ending = 2

// How often each phrase was found in a text. Phrases that have the same `form_of` share a count.
pub type Tally { by_form: Map<Text, Int> }

pub fn Tally.count(self, phrase: Str) -> Int { @by_form.get(form_of(phrase)) else 0 }
pub fn Tally.forget(edit self, phrase: Str) { _ = @by_form.swap_remove(form_of(phrase)) }

// Each phrase, here and in a Tally's methods, is a `words.key`.
pub fn count_in(text: Str, take phrases: List<Text>) -> Tally {
  for edit phrase in phrases { phrase = form_of(phrase) }
  prose = Prose.new(text)
  dictionary = Dictionary.new(phrases)
  var counts = List.filled(dictionary.phrases.size, 0), at = 0
  while at < prose.form.size {
    if dictionary.longest_match(prose, at) is some(index) {
      counts[index] += 1
      at += dictionary.phrases[index].size
    } else {
      at += 1
    }
  }

  var by_form = Map<Text, Int>()
  for index, count in counts {
    if count > 0 { by_form[dictionary.phrases[index]] = count }
  }

  Tally { by_form }
}

// ## Words

// What's compared of a `words.key`. Its apostrophes are straight, and it has no space beside a
// character that's a word by itself, since a line can wrap there.
fn form_of(key: Str) -> Text {
  straight = key.replace("’", "'")
  if not straight.has(' ') { return straight }

  var form = "", is_alone = false, is_space_due = false
  for c in straight.chars {
    if c == ' ' {
      is_space_due = not is_alone
      continue
    }

    is_alone = stands_alone(c, is_alone)
    if is_space_due and not is_alone { form.push(' ') }
    is_space_due = false
    form.push_char(c)
  }

  unicode.nfc(form)  // A space may have parted a kana from its sound mark.
}

// A text's form, and whether a match may begin or end at each of its byte offsets.
type Prose { form: Text, may_begin: List<Bool>, may_end: List<Bool> }

fn Prose.new(text: Str) -> Prose {
  form = form_of(words.key(text))
  var may_begin = List.filled(form.size + 1, false), may_end = List.filled(form.size + 1, false)
  may_begin[0] = true

  var in_runs = List<Bool>(), is_alone = false
  for c in form.chars {
    is_alone = stands_alone(c, is_alone)
    in_runs.push(is_word_part(c) and not is_alone)
  }

  // `left` is how many characters from `at` on could be the rest of a word.
  var at: Int = form.size, left = 0
  for index, c in reverse form.char_list() {
    is_in_run = in_runs[index]
    is_inside_word = is_in_run and left > 0
    may_begin[at] = not is_inside_word
    may_end[at] = not is_inside_word or left <= longest_ending
    left = if is_in_run { left + 1 } else { 0 }
    at -= c.utf8_size()
  }

  Prose { form, may_begin, may_end }
}

// A run of such characters is one word, but for those that stand alone.
fn is_word_part(c: Char) -> Bool { unicode.is_letter(c) or unicode.is_digit(c) or is_mark(c) }

fn is_mark(c: Char) -> Bool {
  unicode.category(c) is :nonspacing_mark | :spacing_mark | :enclosing_mark
}

// Whether it's a word by itself, or a mark on one, such as a variation selector.
fn stands_alone(c: Char, follows_alone: Bool) -> Bool {
  is_word_by_itself(c) or (follows_alone and is_mark(c))
}

fn is_word_by_itself(c: Char) -> Bool {
  // Unicode gives these no script, since Hiragana and Katakana share them.
  is_kana_sound_mark = c is 'ー' | 'ｰ' | 'ﾞ' | 'ﾟ'
  unicode.script(c) is :han | :hiragana | :katakana | :thai or is_kana_sound_mark
}

// ## Matching

// Sorted phrases. A phrase's parent is the longest other that it begins with. A trie would be as
// fast, but would take many times the memory for 50,000 long phrases.
type Dictionary { phrases: List<Text>, parents: List<Int?> }

fn Dictionary.new(take phrases: List<Text>) -> Dictionary {
  // A phrase that's all marks of layout has an empty key, which would match forever.
  phrases.retain(phrase => not phrase.is_empty())
  phrases.sort()
  phrases.dedup()

  var parents = List<Int?>()
  for index, phrase in phrases {
    var parent = previous(index)
    while parent is some(earlier) and not phrase.starts_with(phrases[earlier]) {
      parent = parents[earlier]
    }

    parents.push(parent)
  }

  Dictionary { phrases, parents }
}

fn previous(index: Int) -> Int? {
  if index > 0 { index - 1 } else { none }
}

// The index of the longest phrase that matches at a byte offset.
fn Dictionary.longest_match(self, prose: Prose, at: Int) -> Int? {
  if not prose.may_begin[at] { return none }

  // Any phrase that the rest begins with also begins the last phrase that doesn't sort after it. So
  // only that one and its ancestors need trying.
  rest = prose.form[at..]
  var index = try previous(@phrases.partition_point(phrase => phrase <= rest))
  shared = rest.bytes.common_prefix(@phrases[index].bytes).size
  loop {
    size = @phrases[index].size
    if size <= shared and prose.may_end[at + size] { return index }
    index = try @parents[index]
  }
}
