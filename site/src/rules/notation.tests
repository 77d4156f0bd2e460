test "each kind of bracket is read" {
  expect parse("Fix the [fit rail] to the [worktop].")
    == [:words("Fix the "), :fit(:rail), :words(" to the "), :part(:worktop), :words(".")]
  expect parse("[8 m8-nut][ 4  m8-bolt per rail ]")
    == [:fasten(:m8_nut, 8, none), :fasten(:m8_bolt, 4, :rail)]
  expect parse("[step legs][figure legs]")
    == [:reference(:step("legs")), :reference(:figure("legs"))]
  expect parse("") == []
}

test "a bracket that can't be read is a mistake, and never plain words" {
  text = each(
    "[]",
    "[fit]",
    "[fit sofa]",
    "[step]",
    "[0 m8-nut]",
    "[-2 m8-nut]",
    "[1000 m8-nut]",
    "[m8-nut]",
    "[2 m8-nut per sofa]",
    "[fit rail",
    "[",
  )
  expect parse(text) == [:mistake(:unreadable(text))]
}

test "a bracket that's left open doesn't swallow the next" {
  expect parse("[fit [rail]") == [:mistake(:unreadable("[fit ")), :part(:rail)]
}

test "a bracket that was never opened is a mistake, wherever it stands" {
  unopened = Token.mistake(:unopened)
  expect parse("See step legs].") == [:words("See step legs"), unopened, :words(".")]
  expect parse("Add 4 m8-bolt].") == [:words("Add 4 m8-bolt"), unopened, :words(".")]
  expect parse("[rail] or lamp]") == [:part(:rail), :words(" or lamp"), unopened]
  expect parse("][rail]]]") == [unopened, :part(:rail), unopened, unopened]
}

test "a number that's typed by hand is a mistake" {
  typed =
    each("step 4", "Step 12", "steps 3", "FIGURE 2", "fig. 7", "step #4", "step4", "step\u{a0}4")
  expect parse("É, see {typed}…")
    == [:words("É, see "), :mistake(:typed_number(typed)), :words("…")]
}

test "fasteners that are counted by hand are a mistake, but not if they're only mentioned" {
  typed = each("4 screws", "Two more M8 × 60 bolts", "1 lock pin")
  expect parse("Fix {typed}.") == [:words("Fix "), :mistake(:typed_count(typed)), :words(".")]
  mention = "Tighten the M8 × 60 bolts, M8 nuts and 13 mm nuts. Turn 2 times and screw it in."
  expect parse(mention) == [:words(mention)]
}

test "other words and numbers are left alone" {
  text = each("Step back 2 m.", "Configure 3 of them.", "Repeat this step. 2 people are needed.")
  expect parse(text) == [:words(text)]
}

test "text outside brackets is never lost" (text: Text) {
  plain = text.replace("[", "")
  kept = parse(plain).map(token => match token {
    :words(words) | :mistake(:typed_number(words)) | :mistake(:typed_count(words)) => words
    :mistake(:unopened) => "]"
    else => panic("there are no brackets")
  })

  expect kept.join("") == plain
}
