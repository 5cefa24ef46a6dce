// The kinds of text that people send.
import unicode

// A title, a term or its rendering, as it may be stored or looked up.
pub type Phrase = Text where is_phrase(it), "must be one line of 1 to 200 characters, and not blank"

// One that's being written now. Some that are already stored wouldn't pass.
pub type NewPhrase = Phrase where is_legible(it), "must be one line, and not invisible"

// The reason for a choice.
pub type Note = Text where it.char_count() <= 2_000, "can have up to 2,000 characters"

// What to search for. A blank one finds everything.
pub type SearchText = Text where it.char_count() <= 200, "can have up to 200 characters"

pub const max_chapter_chars = 100_000

// The same number for an error's message, which has no way to put commas in one.
pub const max_chapter_chars_text: Literal = "100,000"
expect max_chapter_chars_text == max_chapter_chars.with_commas()

// A chapter's source, or its translation.
pub type ChapterText = Text
  where it.char_count() <= max_chapter_chars, "can have up to 100,000 characters"

fn is_phrase(text: Str) -> Bool {
  text.char_count() <= 200
    and not unicode.trim(text).is_empty()
    and not text.chars.any(c => Int(c) < 0x20 or 0x7f <= Int(c) <= 0x9f)
}

expect is_phrase(each("a", "Grey Warden", "灰の番人", "é".repeat(200)))
expect not is_phrase(each("", " ", "\u{3000}", "a\nb", "é".repeat(201)))

fn is_legible(phrase: Str) -> Bool {
  phrase.chars.any(c => not is_invisible(c))
    and not phrase.chars.any(c => c is '\u{2028}' | '\u{2029}')
}

fn is_invisible(c: Char) -> Bool {
  is_joiner = c is '\u{200c}' | '\u{200d}' | '\u{34f}'
  selects_variant = c is '\u{fe00}'..='\u{fe0f}' | '\u{e0100}'..='\u{e01ef}'
  selects_mongolian_variant = c is '\u{180b}'..='\u{180d}' | '\u{180f}'
  c.is_space() or is_layout_mark(c) or is_joiner or selects_variant or selects_mongolian_variant
}

// Two terms are the same if their keys are. Case, spacing, marks of layout and the way that an
// accent was typed make no difference.
pub fn key(phrase: Str) -> Text {
  unicode.name_key(unicode.words(without_layout_marks(phrase)).join(" "))
}

fn without_layout_marks(phrase: Str) -> Text {
  var visible = ""
  for c in phrase.chars {
    if not is_layout_mark(c) { visible.push_char(c) }
  }

  visible
}

// These come along unseen when a word is copied from a book. Joiners and variation selectors are
// invisible too, but can tell two words apart.
fn is_layout_mark(c: Char) -> Bool {
  guides_line_breaks = c is '\u{ad}' | '\u{200b}' | '\u{2060}' | '\u{feff}'
  marks_direction = c is '\u{61c}' | '\u{200e}' | '\u{200f}'
  nests_direction = c is '\u{202a}'..='\u{202e}' | '\u{2066}'..='\u{2069}'
  guides_line_breaks or marks_direction or nests_direction
}

expect key(each("Grey Warden", " grey  WARDEN ", "grey\u{a0}warden")) == "grey warden"
expect key("E\u{301}owyn") == key("éowyn") and key("Eowyn") != key("Éowyn")
