import ./helpers { tokens_of }

test "each kind of bracket is read" {
  expect tokens_of("Fix the [fit rail] to the [worktop].")
    == [:words("Fix the "), :fit(:rail), :words(" to the "), :part(:worktop), :words(".")]
  expect tokens_of("[8 m8-nut][ 4  m8-bolt per rail ]")
    == [:fasten(:m8_nut, 8, none), :fasten(:m8_bolt, 4, :rail)]
  expect tokens_of("[step legs][figure legs]")
    == [:reference(:step("legs")), :reference(:figure("legs"))]
  expect tokens_of("") == []
}

test "a bracket that can't be read is a mistake, and never plain words" {
  text = each(
    "[]",
    "[fit]",
    "[fit sofa]",
    "[step]",
    "[0 m8-nut]",
    "[-2 m8-nut]",
    "[1000 m8-nut]",
    "[m8-nut]",
    "[2 m8-nut per sofa]",
    "[fit rail",
    "[",
  )
  expect tokens_of(text) == [:mistake(:unreadable(text))]
}

test "a bracket that's left open doesn't swallow the next" {
  expect tokens_of("[fit [rail]") == [:mistake(:unreadable("[fit ")), :part(:rail)]
}

test "a bracket that was never opened is a mistake, wherever it stands" {
  unopened = Token.mistake(:unopened)
  expect tokens_of("See step legs].") == [:words("See step legs"), unopened, :words(".")]
  expect tokens_of("Add 4 m8-bolt].")
    == [:words("Add "), :mistake(:typed_count("4 m8-bolt")), unopened, :words(".")]
  expect tokens_of("[rail] or lamp]") == [:part(:rail), :words(" or lamp"), unopened]
  expect tokens_of("][rail]]]") == [unopened, :part(:rail), unopened, unopened]
}

test "a number that's typed by hand is a mistake" {
  typed = each(
    "step 4",
    "Step 12",
    "steps 3",
    "FIGURE 2",
    "fig. 7",
    "step #4",
    "step4",
    "step\u{a0}4",
    "step\u{202f}40",
    "step twenty",
    "Figure One",
    "steps sixteen",
  )
  expect tokens_of("É, see {typed}…")
    == [:words("É, see "), :mistake(:typed_number(typed)), :words("…")]
}

test "fasteners that are counted by hand are a mistake, but not if they're only mentioned" {
  typed = each(
    "4 screws",
    "Two more M8 × 60 bolts",
    "1 lock pin",
    "sixteen screws",
    "4 M8×60 bolts",
    "4 M8x60 bolts",
    "4 M8 × 60 mm bolts",
    "4x M6 nuts",
    "4× M6 nuts",
    "4×M6 nuts",
    "4xM6 nuts",
    "4 x M6 nuts",
  )
  expect tokens_of("Fix {typed}.") == [:words("Fix "), :mistake(:typed_count(typed)), :words(".")]
  mention = "Tighten the M8 × 60 bolts, M8 nuts and 13 mm nuts. Turn 2 times and screw it in."
  expect tokens_of(mention) == [:words(mention)]
}

test "a fastener's size isn't taken for a count" {
  text = "Tighten the {each("M8×60", "M8x60", "M8 x 60", "M8 × 60 mm", "60mm", "ten mm")} bolts."
  expect tokens_of(text) == [:words(text)]
}

// Worked out apart from the list of words in by_hand.stet.
fn spelled_out(number: Int) -> Text {
  small = "- one two three four five six seven eight nine ten eleven twelve".words().list()
  teens = "- - - thir four fif six seven eigh nine".words().list()
  tens = "- - twen thir for fif six seven eigh nine".words().list()
  match number {
    1..=12 => small[number]
    13..=19 => "{teens[number - 10]}teen"
    _ if number % 10 == 0 => "{tens[number / 10]}ty"
    else => "{tens[number / 10]}ty-{small[number % 10]}"
  }
}

test "every number under 100 is caught, in digits or words, with each name of every fastener" {
  for count in 1..100 {
    for number in ["{count}", spelled_out(count)] {
      for thing in ["step", "figure"] {
        expect tokens_of("See {thing} {number}.").any(it => it is :mistake(:typed_number(_)))
      }

      for fastener in Fastener.all {
        names: List<Text> = [fastener.noun(count), fastener.key, "{fastener.key}s"]
        for name in names {
          expect tokens_of("Add {number} {name}.").any(it => it is :mistake(:typed_count(_)))
        }
      }
    }
  }
}

test "a typed number is caught whichever of Unicode's spaces is in it" {
  for code in 0..0x10000 {
    space = "{Char.of(u32(code)) else continue}"
    if not space.is_blank() { continue }
    (reference, count) = ("figure{space}ten", "4{space}M8{space}×{space}60{space}bolts")
    expect tokens_of("{reference}{space}") == [:mistake(:typed_number(reference)), :words(space)]
    expect tokens_of("{space}{count}") == [:words(space), :mistake(:typed_count(count))]
  }
}

test "the wordings that README.md gives as its limit aren't noticed" {
  text = each("the fourth step", "a pair of screws", "4 hex bolts", "4 of the screws", "step legs")
  expect tokens_of(text) == [:words(text)]
}

test "other words and numbers are left alone" {
  text = each(
    "Step back 2 m.",
    "Configure 3 of them.",
    "Repeat this step. 2 people are needed.",
    "This step tends to stick.",
    "Use a three-pin plug.",
    "Coil it in a figure-eight.",
  )
  expect tokens_of(text) == [:words(text)]
}

test "text outside brackets is never lost" (text: Text) {
  plain = text.replace("[", "")
  kept = tokens_of(plain).map(token => match token {
    :words(words) | :mistake(:typed_number(words)) | :mistake(:typed_count(words)) => words
    :mistake(:unopened) => "]"
    else => panic("there are no brackets")
  })

  expect kept.join("") == plain
}

const scraps: List<Text> = [
  "[",
  "]",
  " ",
  "4",
  "x",
  "×",
  "\u{a0}",
  "É",
  "step ",
  "twenty",
  " screws",
  "fit ",
  "rail",
  " m8-nut",
]

// The proof says that each phrase is read rightly, and not that a good bracket is kept in one
// piece.
test "a good bracket is read whatever is around it" (before: List<u8>, after: List<u8>) {
  (bracket, token): (Str, Token) = each(
    ("[fit lamp]", Token.fit(:lamp)),
    ("[999 lock-pin per foot]", Token.fasten(:lock_pin, 999, :foot)),
    ("[figure\n2-legs]", Token.reference(:figure("2-legs"))),
  )
  (left, right) = (jumble(before), jumble(after))
  expect tokens_of("{left}{bracket}{right}") == tokens_of(left) + [token] + tokens_of(right)
}

fn jumble(picks: [u8]) -> Text { picks.map(pick => scraps[Int(pick) % scraps.size]).join("") }
