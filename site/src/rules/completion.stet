// Offers ways to finish a bracket that a writer has begun.
import ./fasteners { Fastener }
import ./library { Library, overview }
import ./notation { Count }
import ./parts { Part }

// A passage, split around the bracket that the caret is in.
pub data OpenBracket { before: Text, typed: Text, after: Text }

pub fn bracket_at(text: Str, caret: Int) -> OpenBracket? {
  (before, some(typed)) = (try text.slice(0, caret)).cut_last('[') else return none
  if typed.has(']') { return none }

  // A bracket that's closed already counts whole, or a pick would drop what follows the caret.
  rest = text[caret..]
  if rest.cut(']') is (inside, some(after)) and not inside.has('[') {
    return OpenBracket { before, typed: "{typed}{inside}", after }
  }

  OpenBracket { before, typed, after: rest }
}

pub data Suggestion { bracket: Text, meaning: Text }

pub fn suggestions(typed: Str, library: Library) -> List<Suggestion> {
  wanted = typed.lower_ascii()
  words = wanted.words().list()
  offered = if (words.first() else "").to_int() is some(count) {
    fasteners(Count.of(count) else return [], words.has("per"))
  } else {
    parts() + references(library) + fasteners(1, false)
  }

  offered
    .filter(it => words.all(word => "{it.bracket} {it.meaning}".lower_ascii().contains(word)))
    .sorted_by(it => (it.bracket != "[{wanted}]", not it.bracket.starts_with("[{wanted}")))
}

fn offer(inside: Str, meaning: Str) -> Suggestion { Suggestion { bracket: "[{inside}]", meaning } }

fn parts() -> List<Suggestion> {
  Part.all.flat_map(it => [
    offer(it.key, "uses the {it.one}"),
    offer("fit {it.key}", "fits the {it.one}"),
  ])
}

fn references(library: Library) -> List<Suggestion> {
  var found: List<Suggestion> = [offer("figure {overview}", "Exploded view")]
  for topic in library.topics {
    found.push(offer("step {topic.name}", topic.title))
    if topic.picture != :omitted { found.push(offer("figure {topic.name}", topic.title)) }
  }

  found
}

fn fasteners(count: Count, is_per_piece: Bool) -> List<Suggestion> {
  if not is_per_piece {
    return Fastener.all.map(it => offer("{count} {it.key}", it.noun(count)))
  }

  Fastener.all.flat_map(
    it => Part.all.map(part => offer("{count} {it.key} per {part.key}", "for each {part.one}"))
  )
}
