// The notation that passages are written in. Whatever gets a number in the manual is named in
// square brackets, as in "Fix the [fit rail] to the [worktop] with [4 m8-bolt per rail]. See [step
// legs]."
import ./fasteners { Fastener }
import ./parts { Part }

pub type Count = Int where 1 <= it <= 999

// A step or a figure, by the name of the topic that it comes from.
pub type Target = step(Text) | figure(Text)

pub type Token =
  | words(Text)
  | fit(Part)
  | part(Part)
  | fasten(Fastener, Count, per: Part?)
  | reference(Target)
  | mistake(Mistake)

pub type Mistake =
  | unreadable(Text)
  | typed_number(Text)  // Such as "step 4", which wouldn't follow a renumbering.

pub fn parse(text: Str) -> List<Token> {
  var tokens = List<Token>()
  for at, chunk in text.split_text("[") {
    if at == 0 {
      tokens += parse_words(chunk)
    } else if chunk.cut(']') is (inside, some(after)) {
      tokens.push(parse_bracket(inside) else :mistake(:unreadable("[{inside}]")))
      tokens += parse_words(after)
    } else {
      tokens.push(:mistake(:unreadable("[{chunk}")))
    }
  }

  tokens
}

fn parse_bracket(inside: Str) -> Token? {
  match inside.words().list() {
    ["step", name] => Token.reference(:step(name))
    ["figure", name] => Token.reference(:figure(name))
    ["fit", key] => Token.fit(try Part.from_key(key))
    [key] => Token.part(try Part.from_key(key))
    [count, key] => parse_fasteners(count, key, none)
    [count, key, "per", part] => parse_fasteners(count, key, try Part.from_key(part))
    else => none
  }
}

fn parse_fasteners(count: Str, key: Str, per: Part?) -> Token? {
  Token.fasten(try Fastener.from_key(key), try Count.of(try count.to_int()), per)
}

// Reads the text between brackets, and sets apart each reference whose number was typed by hand.
fn parse_words(text: Str) -> List<Token> {
  // A no-break space takes two bytes, so two spaces in its place keep every position as it was.
  lower = text.lower_ascii().replace("\u{a0}", "  ")
  var tokens = List<Token>(), start = 0
  for at in 0..text.size {
    if at < start or (at > 0 and lower[at - 1] is 'a'..='z') { continue }
    end = typed_number_end(lower.bytes, at) else continue
    if start < at { tokens.push(:words(text[start..at])) }
    tokens.push(:mistake(:typed_number(text[at..end])))
    start = end
  }

  if start < text.size { tokens.push(:words(text[start..])) }
  tokens
}

const numbered_things: List<Text> = ["steps", "step", "figures", "figure", "figs.", "fig.", "fig"]
const digits = ascii_set("0123456789")
const gap = ascii_set(" \t\n#")

// If something like "step 4" begins at this position, returns where it ends.
fn typed_number_end(text: [u8], at: Int) -> Int? {
  word = try numbered_things.first_where(thing => text[at..].starts_with(thing))
  number_start = text.skip(at + word.size, gap)
  end = text.skip(number_start, digits)
  if end > number_start { end } else { none }
}
