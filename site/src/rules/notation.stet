// The notation that passages are written in. Whatever gets a number in the manual is named in
// square brackets, as in "Fix the [fit rail] to the [worktop] with [4 m8-bolt per rail]. See [step
// legs]."
import ./by_hand
import ./fasteners { Fastener }
import ./grammar
import ./parts { Part }

pub type Count = Int where 1 <= it <= 999

// A step or a figure, by the name of the topic that it comes from.
pub type Target = step(Text) | figure(Text)

pub type Token =
  | words(Text)
  | fit(Part)
  | part(Part)
  | fasten(Fastener, Count, per: Part?)
  | reference(Target)
  | mistake(Mistake)

pub type Mistake =
  | unreadable(Text)
  | unopened            // A "]" that has lost its "[".
  | typed_number(Text)  // Such as "step 4", which wouldn't follow a renumbering.
  | typed_count(Text)   // Such as "4 screws", which wouldn't be checked against the bag.

// A piece of a passage, and what it stands for.
pub type Phrase { pub readonly written: Text, pub readonly token: Token }
  claim grammar.means(@written, @token)

pub spec fn spelling(phrases: [Phrase]) -> [u8] { phrases.flat_map(phrase => phrase.written.bytes) }

// Cuts a passage into phrases, with nothing lost, added or moved.
pub fn phrases_of(text: Str) -> List<Phrase> {
  claim spelling(result) == text

  chunks = text.split('[').list()
  var phrases = parse_outside(chunks[0])
  for at in 1..chunks.size {
    invariant spelling(phrases) == chunks[..at].join("[")

    phrases += parse_opened(chunks[at])
  }

  proof parts_rejoin(text, chunks, "[")
  phrases
}

// Reads from just after one "[" up to the next.
fn parse_opened(chunk: Str) -> List<Phrase> {
  proved require not chunk.has('[')
  claim spelling(result) == "[{chunk}"

  (inside, some(after)) = chunk.cut(']')
    else return [Phrase { written: "[{chunk}", token: :mistake(:unreadable("[{chunk}")) }]

  written = "[{inside}]"
  token = parse_bracket(inside) else :mistake(:unreadable(written))
  [Phrase { written, token }] + parse_outside(after)
}

fn parse_bracket(inside: Str) -> Token? {
  claim every token: Token { (result == token) == grammar.says(inside, token) }

  match inside.words().list() {
    ["step", name] => Token.reference(:step(name))
    ["figure", name] => Token.reference(:figure(name))
    ["fit", key] => Token.fit(try Part.from_key(key))
    [key] => Token.part(try Part.from_key(key))
    [count, key] => parse_fasteners(count, key, none)
    [count, key, "per", part] => parse_fasteners(count, key, try Part.from_key(part))
    else => none
  }
}

fn parse_fasteners(count: Str, key: Str, per: Part?) -> Token? {
  Token.fasten(try Fastener.from_key(key), try Count.of(try count.to_int()), per)
}

// Reads the text between brackets, where a "]" has nothing to close.
fn parse_outside(text: Str) -> List<Phrase> {
  proved require not text.has('[')
  claim spelling(result) == text

  chunks = text.split(']').list()
  var phrases = parse_words(chunks[0])
  for at in 1..chunks.size {
    invariant spelling(phrases) == chunks[..at].join("]")

    phrases.push(Phrase { written: "]", token: :mistake(:unopened) })
    phrases += parse_words(chunks[at])
  }

  proof parts_rejoin(text, chunks, "]")
  phrases
}

// Reads plain words, and sets apart each number that should have been in a bracket.
fn parse_words(text: Str) -> List<Phrase> {
  proved require grammar.has_no_brackets(text)
  claim spelling(result) == text

  plain = by_hand.simplified(text)
  var phrases = List<Phrase>(), start = 0
  for at in 0..text.size {
    invariant 0 <= start <= text.size and spelling(phrases) == text.bytes[..start]

    if at < start or not by_hand.starts_word(plain, at) { continue }
    reference_end = by_hand.reference_end(plain, at)
    end = reference_end else (by_hand.count_end(plain, at) else continue)
    if start < at { phrases.push(plain_words(text[start..at])) }
    written = text[at..end]
    mistake: Mistake = if reference_end is none {
      :typed_count(written)
    } else {
      :typed_number(written)
    }

    phrases.push(Phrase { written, token: :mistake(mistake) })
    start = end
  }

  if start < text.size { phrases.push(plain_words(text[start..])) }
  phrases
}

fn plain_words(written: Str) -> Phrase {
  proved require grammar.has_no_brackets(written)

  Phrase { written, token: :words(written) }
}

// No bracket in a title is filled in, so it can't have one, or anything else that needs numbering.
pub fn is_plain_title(title: Str) -> Bool {
  claim if result { not title.is_blank() and grammar.has_no_brackets(title) }

  not title.is_blank() and phrases_of(title) is [only] and only.token is :words(_)
}
