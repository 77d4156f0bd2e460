// Spots numbers that a writer has typed in plain words, where they wouldn't follow the build. Each
// function takes lowercase text, and returns where such a phrase ends if one begins at `at`.
import ./fasteners { Fastener }

const gap = ascii_set(" #")
const digits = ascii_set("0123456789")
const size_bytes = ascii_set("0123456789mx")
const word_bytes = ascii_set("abcdefghijklmnopqrstuvwxyz0123456789")

const number_words: List<Text> = [
  "one", "two", "three", "four", "five", "six", "seven", "eight", "nine", "ten", "eleven", "twelve",
  "thirteen", "fourteen", "fifteen", "sixteen", "seventeen", "eighteen", "nineteen", "twenty",
  "thirty", "forty", "fifty", "sixty", "seventy", "eighty", "ninety", "hundred", "dozen",
]

const numbered_things: List<Text> = ["steps", "step", "figures", "figure", "figs.", "fig.", "fig"]

// A phrase such as "step 4" or "figure twenty".
pub fn reference_end(text: [u8], at: Int) -> Int? {
  word = try numbered_things.first_where(thing => text[at..].starts_with(thing))
  number_end(text, text.skip(at + word.size, gap))
}

const qualifiers: List<Text> = [
  "coach", "wood", "lock", "machine", "more", "extra", "spare", "long", "short",
]

const nouns: List<Text> = [
  "bolt", "bolts", "nut", "nuts", "pin", "pins", "screw", "screws", "washer", "washers",
]

// A phrase such as "4 screws", "4x m6 nuts", "4 m8-bolt" or "two more m8 x 60 bolts".
pub fn count_end(text: [u8], at: Int) -> Int? {
  var end = try number_end(text, at)
  if is_measurement(text, at, end) { return none }
  loop {
    start = text.skip(end, gap)
    if Fastener.all.first_where(it => text[start..].starts_with(it.key)) is some(named) {
      return text.skip(start + named.key.size, word_bytes)
    }

    end = text.skip(start, word_bytes)
    word = text[start..end]
    if is_among(word, nouns) { return end }
    if not is_size(word) and not is_among(word, qualifiers) { return none }
  }
}

// A number in digits, or a whole word that is one.
fn number_end(text: [u8], at: Int) -> Int? {
  digits_end = text.skip(at, digits)
  if digits_end > at { return digits_end }
  end = text.skip(at, word_bytes)
  if is_among(text[at..end], number_words) { end } else { none }
}

// The 60 in "m8 x 60 bolts" doesn't count anything, and nor does the 13 in "13 mm nuts".
fn is_measurement(text: [u8], at: Int, end: Int) -> Bool {
  text[..at].trim().ends_with(" x") or text[text.skip(end, gap)..].starts_with("mm")
}

// Lowercases the text, and swaps "×" and every kind of space for ASCII of the same size, so no
// position moves.
pub fn simplified(text: Str) -> Text {
  var plain = ""
  for letter in text.lower_ascii().replace("×", " x").chars {
    if "{letter}".is_blank() {
      plain.add(" ".repeat(letter.utf8_size()))
    } else {
      plain.push_char(letter)
    }
  }

  plain
}

pub fn starts_word(text: [u8], at: Int) -> Bool { at == 0 or not word_bytes.has(text[at - 1]) }

// A size or a piece of one, such as "m8x60", "m8", "x", "60" or "mm".
fn is_size(word: [u8]) -> Bool {
  not word.is_empty() and word.all(byte => size_bytes.has(byte))
}

fn is_among(word: [u8], words: [Text]) -> Bool { words.any(it => it.bytes == word) }
