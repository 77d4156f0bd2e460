// The notation that passages are written in. Whatever gets a number in the manual is named in
// square brackets, as in "Fix the [fit rail] to the [worktop] with [4 m8-bolt per rail]. See [step
// legs]."
import ./by_hand
import ./fasteners { Fastener }
import ./parts { Part }

pub type Count = Int where 1 <= it <= 999

// A step or a figure, by the name of the topic that it comes from.
pub type Target = step(Text) | figure(Text)

pub type Token =
  | words(Text)
  | fit(Part)
  | part(Part)
  | fasten(Fastener, Count, per: Part?)
  | reference(Target)
  | mistake(Mistake)

pub type Mistake =
  | unreadable(Text)
  | unopened            // A "]" that has lost its "[".
  | typed_number(Text)  // Such as "step 4", which wouldn't follow a renumbering.
  | typed_count(Text)   // Such as "4 screws", which wouldn't be checked against the bag.

pub fn parse(text: Str) -> List<Token> {
  var tokens = List<Token>()
  for at, chunk in text.split_text("[") {
    if at == 0 {
      tokens += parse_outside(chunk)
    } else if chunk.cut(']') is (inside, some(after)) {
      tokens.push(parse_bracket(inside) else :mistake(:unreadable("[{inside}]")))
      tokens += parse_outside(after)
    } else {
      tokens.push(:mistake(:unreadable("[{chunk}")))
    }
  }

  tokens
}

fn parse_bracket(inside: Str) -> Token? {
  match inside.words().list() {
    ["step", name] => Token.reference(:step(name))
    ["figure", name] => Token.reference(:figure(name))
    ["fit", key] => Token.fit(try Part.from_key(key))
    [key] => Token.part(try Part.from_key(key))
    [count, key] => parse_fasteners(count, key, none)
    [count, key, "per", part] => parse_fasteners(count, key, try Part.from_key(part))
    else => none
  }
}

fn parse_fasteners(count: Str, key: Str, per: Part?) -> Token? {
  Token.fasten(try Fastener.from_key(key), try Count.of(try count.to_int()), per)
}

// Reads the text between brackets, where a "]" has nothing to close.
fn parse_outside(text: Str) -> List<Token> {
  var tokens = List<Token>()
  for at, words in text.split_text("]") {
    if at > 0 { tokens.push(:mistake(:unopened)) }
    tokens += parse_words(words)
  }

  tokens
}

// Reads plain words, and sets apart each number that should have been in a bracket.
fn parse_words(text: Str) -> List<Token> {
  plain = by_hand.simplified(text)
  var tokens = List<Token>(), start = 0
  for at in 0..text.size {
    if at < start or not by_hand.starts_word(plain, at) { continue }
    reference_end = by_hand.reference_end(plain, at)
    end = reference_end else (by_hand.count_end(plain, at) else continue)
    if start < at { tokens.push(:words(text[start..at])) }
    phrase = text[at..end]
    tokens.push(
      :mistake(if reference_end is none { :typed_count(phrase) } else { :typed_number(phrase) })
    )
    start = end
  }

  if start < text.size { tokens.push(:words(text[start..])) }
  tokens
}

// A title is printed as it's typed, so it can't have anything that needs numbering.
pub fn is_plain_title(title: Str) -> Bool { not title.is_blank() and parse(title) is [:words(_)] }
