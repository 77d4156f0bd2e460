// How the characters that can't be seen are printed.

type Kind = ink | space | nothing

// Issued manuals are made again from this, so it can't follow a later version of Unicode.
fn kind_of(letter: Char) -> Kind {
  match letter {
    '!'..='~' => :ink

    // Unicode's White_Space, and the blank of Braille.
    '\t'..='\r' | ' ' | '\u{85}' | '\u{a0}' | '\u{1680}' | '\u{2000}'..='\u{200a}' => :space
    '\u{2028}' | '\u{2029}' | '\u{202f}' | '\u{205f}' | '\u{3000}' | '\u{2800}' => :space

    // The other control characters, and the marks for annotations and embedded objects.
    '\u{0}'..='\u{1f}' | '\u{7f}'..='\u{9f}' | '\u{fff9}'..='\u{fffc}' => :nothing

    // Unicode's Default_Ignorable_Code_Point.
    '\u{ad}' | '\u{34f}' | '\u{61c}' | '\u{115f}' | '\u{1160}' | '\u{17b4}' | '\u{17b5}' => :nothing
    '\u{180b}'..='\u{180f}' | '\u{200b}'..='\u{200f}' | '\u{202a}'..='\u{202e}' => :nothing
    '\u{2060}'..='\u{206f}' | '\u{3164}' | '\u{fe00}'..='\u{fe0f}' | '\u{feff}' => :nothing
    '\u{ffa0}' | '\u{fff0}'..='\u{fff8}' | '\u{1bca0}'..='\u{1bca3}' => :nothing
    '\u{1d173}'..='\u{1d17a}' | '\u{e0000}'..='\u{e0fff}' => :nothing
    else => :ink
  }
}

spec fn is_ink(code: Int) -> Bool {
  0 <= code < 0x110000 and Char.of(u32(code)) is some(letter) and kind_of(letter) == :ink
}

spec fn ink_of(text: [u8]) -> [Int] { utf8_chars(text).filter(is_ink) }

// The text's ink, with one ordinary space wherever it has spaces of any kind between.
pub fn tidied(text: Str) -> Text {
  claim ink_of(result) == ink_of(text)
  claim every code in utf8_chars(result) { code == 32 or is_ink(code) }

  var printed = "", has_gap = false
  for letter in text.chars {
    invariant ink_of(printed) + ink_of(_rest) == ink_of(text)

    match kind_of(letter) {
      :nothing => {}
      :space => has_gap = not printed.is_empty()
      :ink => {
        if has_gap { printed.push(' ') }
        printed.push_char(letter)
        has_gap = false
      }
    }
  }

  printed
}
