import random
import ./picks { one_of }

// What's found, as in "keep 1, warden 2".
fn finds(text: Str, phrases: [Str]) -> Text {
  count_in(text, phrases.map(phrase => words.key(phrase))).by_form
    .map((phrase, count) => "{phrase} {count}")
    .join(", ")
}

test "phrases are found whatever their case, spacing, marks of layout or typing of accents" {
  expect finds(each("GREY\nWARDEN", "grey\t \r\nwar\u{ad}den", "(Grey\u{a0}Warden)"), [
    "Grey Warden",
  ]) == "grey warden 1"
  expect finds("Wa\u{308}ch\u{ad}ter, Wachter, SALZSTRASSE", ["Wächter", "Salzstraße"])
    == "salzstrasse 1, wächter 1"
  expect finds("cafe\u{301}", ["cafe"]) == ""
}

test "phrases can't begin inside a word, and can leave two of its characters" {
  expect finds(each("housekeep", "2keep", "٢keep", "x\u{301}keep", "keepsake", "keep123"), ["keep"])
    == ""
  expect finds(each("house-keep", "keep's", "keeps", "keeper", "keep12", "keeper番人", "😀keep"), [
    "keep",
  ]) == "keep 1"

  // They're counted with case folded and accents composed.
  expect finds(each("keepß", "keepe\u{301}e\u{301}"), ["keep"]) == "keep 1"
  expect finds(each("keepeß", "keepex\u{301}"), ["keep"]) == ""
}

test "phrases are found anywhere in Han, Hiragana, Katakana or Thai" {
  around = each("灰色狼", "ひらがな", "カタカナ", "マスター", "ﾏｽﾀｰ", "ﾛｰﾄﾞ", "ｷｰﾌﾟ", "ผู้คุม", "ที่")
  expect finds("{around}Warden{around}番人{around}", ["番人", "Warden"]) == "warden 1, 番人 1"
  expect finds("파수꾼에게 대파수꾼 파수꾼에게서", ["파수꾼"]) == "파수꾼 1"
}

test "a mark on a character that's a word by itself is part of that character" {
  gap = each("", "\n")
  expect finds("葛\u{e0100}{gap}Warden", ["Warden"]) == "warden 1"
  expect finds("か{gap}\u{3099}{gap}Warden", ["か", "がWarden"]) == "がwarden 1"
}

test "of phrases that overlap, the first is taken, and then the longest that may end there" {
  expect finds("Grey Warden, Warden, Grey", ["Warden", "Grey", "Grey Warden"])
    == "grey 1, grey warden 1, warden 1"
  expect finds("Grey Wardenship", ["Grey", "Grey Warden"]) == "grey 1"
  expect finds("Salt Road Warden", ["Salt Road", "Road Warden"]) == "salt road 1"
  expect finds("aaa", ["a"]) == "a 1"
}

test "phrases may be repeated or empty, and the text may be empty" {
  expect finds("a keep", ["\u{ad}", "Keep", "keep"]) == "keep 1"
  expect finds(each("", " \n", "\u{ad}"), ["\u{ad}", "keep"]) == "" and finds("keep", []) == ""
}

// ## Retyping

// Some have a mark, which Unicode gives no script, and the last of the others is such a mark.
const alone_pieces: [Str] = [
  "番",
  "の",
  "カ",
  "ー",
  "ท",
  "ที่",
  "か\u{3099}",
  "あ\u{3099}",
  "葛\u{e0100}",
]

const other_pieces: [Str] = ["'", "'", "a", "a", "B", "1", " ", "・", "\u{ad}", "\u{3099}"]
const spacings: [Str] = ["", "", "\n", "\r\n", " ", "\u{3000}", "\u{2028}", "\n\u{200b}\t"]

// Curls some apostrophes, and adds some spacing beside the characters that are words by themselves.
fn retyped(edit rng: random.Rng, pieces: [Text]) -> Text {
  var text = ""
  for piece in pieces {
    is_alone = alone_pieces.has(piece)
    if is_alone { text.add(one_of(edit rng, spacings)) }
    text.add(if piece == "'" { one_of<Str>(edit rng, ["'", "’"]) } else { piece })
    if is_alone { text.add(one_of(edit rng, spacings)) }
  }

  text
}

// How often each phrase is found.
fn counts_of(text: Str, phrases: [Text]) -> List<Int> {
  keys = phrases.map(phrase => words.key(phrase))
  found = count_in(text, keys)
  keys.map(key => found.count(key))
}

test "curling an apostrophe or wrapping beside Han, kana or Thai changes no count" (seed: u32) {
  var rng = random.new(seed), pieces = List<Text>()
  for _ in 0..60 {
    pieces.push(one_of(edit rng, if rng.below(3) == 0 { alone_pieces } else { other_pieces }))
  }

  var phrases = List<Text>(), retyped_phrases = List<Text>()
  for _ in 0..12 {
    part = pieces[rng.below(pieces.size)..].first_items(1 + rng.below(4))
    phrases.push(part.join(""))
    retyped_phrases.push(retyped(edit rng, part))
  }

  (text, retyped_text) = (pieces.join(""), retyped(edit rng, pieces))
  expect counts_of(retyped_text, phrases) == counts_of(text, phrases)
  expect counts_of(text, retyped_phrases) == counts_of(text, phrases)
}

// ## A plain version

// Each of these is its own key, in any order. Only those in the first run together into words.
const word_chars = "aaäb1\u{20dd}"
const other_chars = "  -'’番番畫ที😀"

// Whether there's a character that's a word by itself, or the mark on one.
fn is_alone_at(text: [Char], at: Int) -> Bool {
  c = text.get(at) else return false
  "番畫ที".chars.has(c) or (c == '\u{20dd}' and is_alone_at(text, at - 1))
}

fn is_word_char(text: [Char], at: Int) -> Bool {
  text.get(at) is some(c) and word_chars.chars.has(c) and not is_alone_at(text, at)
}

// The characters that a check compares.
fn compared(typed: Str) -> List<Char> {
  var kept = List<Char>()
  text = typed.char_list()
  for at, c in text {
    if c == ' ' and (is_alone_at(kept, kept.size - 1) or is_alone_at(text, at + 1)) { continue }
    kept.push(if c == '’' { '\'' } else { c })
  }

  kept
}

// How many of a word's characters are left at a place, or 0 if that isn't inside a word.
fn left_of_word(text: [Char], at: Int) -> Int {
  var left = 0
  while is_word_char(text, at - 1) and is_word_char(text, at + left) { left += 1 }
  left
}

fn plain_counts_of(prose: Str, phrases: [Text]) -> List<Int> {
  (text, sought) = (compared(prose), phrases.map(phrase => compared(phrase)))
  var found = List<List<Char>>(), at = 0
  while at < text.size {
    matches = sought.filter(wanted => {
      not wanted.is_empty()
        and text[at..].first_items(wanted.size) == wanted
        and left_of_word(text, at) == 0
        and left_of_word(text, at + wanted.size) <= 2
    })

    if matches.max_by(wanted => wanted.size) is some(longest) {
      found.push(longest)
      at += longest.size
    } else {
      at += 1
    }
  }

  sought.map(wanted => found.count(it => it == wanted))
}

fn random_text(edit rng: random.Rng, alphabet: [Char], longest: Int) -> Text {
  var text = ""
  for _ in 0..=rng.below(longest) { text.push_char(one_of(edit rng, alphabet)) }
  text.words().list().join(" ")
}

test "phrases are counted as a plain search counts them" (seed: u32) {
  var rng = random.new(seed), chars = (word_chars + other_chars).char_list()
  for size in 2..=chars.size {
    rng.shuffle(edit chars)
    var phrases = List<Text>()
    for _ in 0..rng.below(30) { phrases.push(random_text(edit rng, chars[..size], 5)) }
    text = random_text(edit rng, chars[..size], 60)
    expect counts_of(text, phrases) == plain_counts_of(text, phrases)
  }
}
