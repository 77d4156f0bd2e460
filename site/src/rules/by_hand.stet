// Spots numbers that a writer has typed in plain words, where they wouldn't follow the build. Each
// function takes lowercase text, and returns where such a phrase ends if one begins at `at`.

const gap = ascii_set(" \t\n#")
const digits = ascii_set("0123456789")
const word_bytes = ascii_set("abcdefghijklmnopqrstuvwxyz0123456789")

const numbered_things: List<Text> = ["steps", "step", "figures", "figure", "figs.", "fig.", "fig"]

// A phrase such as "step 4".
pub fn reference_end(text: [u8], at: Int) -> Int? {
  word = try numbered_things.first_where(thing => text[at..].starts_with(thing))
  number_start = text.skip(at + word.size, gap)
  end = text.skip(number_start, digits)
  if end > number_start { end } else { none }
}

const number_words = "one two three four five six seven eight nine ten eleven twelve"
const qualifiers = "m4 m5 m6 m8 x coach wood lock machine more extra spare long short"
const nouns = "bolt bolts nut nuts pin pins screw screws washer washers"

// A phrase such as "4 screws" or "two more m8 x 60 bolts".
pub fn count_end(text: [u8], at: Int) -> Int? {
  // The 60 in "m8 x 60 bolts" is a length.
  if text[..at].trim().ends_with(" x") { return none }

  var end = text.skip(at, word_bytes)
  if not is_number(text[at..end]) and not is_among(text[at..end], number_words) { return none }
  loop {
    start = text.skip(end, gap)
    end = text.skip(start, word_bytes)
    word = text[start..end]
    if is_among(word, nouns) { return end }
    if not is_number(word) and not is_among(word, qualifiers) { return none }
  }
}

// Lowercases the text, and swaps two characters for ASCII of the same size, so no position moves.
pub fn simplified(text: Str) -> Text {
  text.lower_ascii().replace("\u{a0}", "  ").replace("×", " x")
}

pub fn starts_word(text: [u8], at: Int) -> Bool { at == 0 or not word_bytes.has(text[at - 1]) }

fn is_number(word: [u8]) -> Bool { not word.is_empty() and word.all(byte => byte.is_digit()) }

fn is_among(word: [u8], words: Str) -> Bool { words.words().list().any(it => it.bytes == word) }
