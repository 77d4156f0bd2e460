// What the notation means, as README.md's table gives it. This is stated apart from the parser, so
// that one slip can't change both.
import ./notation { Token }

// This piece of a passage stands for this token.
pub spec fn means(written: [u8], token: Token) -> Bool {
  match token {
    :words(text) | :mistake(:typed_number(text)) | :mistake(:typed_count(text)) =>
      written == text and has_no_brackets(written)
    :mistake(:unopened) => written == "]"
    :mistake(:unreadable(text)) => written == text and is_unreadable(written)
    else => is_bracket(written) and says(inside(written), token)
  }
}

// What's inside a bracket spells this token, however it's spaced.
pub spec fn says(text: [u8], token: Token) -> Bool {
  words = text.word_list()
  match token {
    :fit(part) => words is [verb, key] and verb == "fit" and key == part.key
    :part(part) => words is [key] and key == part.key
    :fasten(fastener, count, none) =>
      words is [number, key] and parsed_int(number) == Int(count) and key == fastener.key
    :fasten(fastener, count, some(part)) => words is [number, key, per, piece]
      and parsed_int(number) == Int(count)
      and key == fastener.key
      and per == "per"
      and piece == part.key
    :reference(:step(topic)) => words is [kind, name] and kind == "step" and name == topic
    :reference(:figure(topic)) => words is [kind, name] and kind == "figure" and name == topic
    :words(_) | :mistake(_) => false
  }
}

pub spec fn has_no_brackets(text: [u8]) -> Bool { not text.has('[') and not text.has(']') }

spec fn is_bracket(text: [u8]) -> Bool {
  text.size >= 2 and text[0] == '[' and text[text.size - 1] == ']' and has_no_brackets(inside(text))
}

spec fn inside(bracket: [u8]) -> [u8] {
  require bracket.size >= 2

  bracket[1..bracket.size - 1]
}

// A bracket that's left open, or that spells nothing.
spec fn is_unreadable(text: [u8]) -> Bool {
  if is_bracket(text) {
    every token: Token { not says(inside(text), token) }
  } else {
    text.size >= 1 and text[0] == '[' and has_no_brackets(text[1..])
  }
}
