// The kinds of text that people send.
import unicode

// A title, a term or its rendering.
pub type Phrase = Text where is_phrase(it), "must be one line of 1 to 200 characters, and not blank"

fn is_phrase(text: Str) -> Bool {
  text.char_count() <= 200
    and not unicode.trim(text).is_empty()
    and not text.chars.any(c => Int(c) < 0x20 or 0x7f <= Int(c) <= 0x9f)
}

expect is_phrase(each("a", "Grey Warden", "灰の番人", "é".repeat(200)))
expect not is_phrase(each("", " ", "\u{3000}", "a\nb", "é".repeat(201)))
