// The options that a bench is sold with, and the builds that they make.

pub table Group | label: Str {
  width         | "Width"
  legs          | "Legs"
  drawers       | "Drawers"
  casters       | "Casters"
  power         | "Power"
  shelf         | "Shelf"
  back          | "Back"
}

// `label` names a choice wherever it stands, `short` names it under its group's heading, and `code`
// is its character in a model's code.
pub table Choice | group: Group | code: Str | short: Str    | label: Str {
  narrow         | :width       | "M"       | "150 cm"      | "150 cm wide"
  wide           | :width       | "L"       | "200 cm"      | "200 cm wide"
  steel          | :legs        | "S"       | "Steel"       | "Steel legs"
  adjustable     | :legs        | "A"       | "Adjustable"  | "Adjustable legs"
  timber         | :legs        | "T"       | "Timber"      | "Timber legs"
  no_drawers     | :drawers     | "0"       | "None"        | "No drawers"
  one_drawer     | :drawers     | "1"       | "One"         | "One drawer"
  three_drawers  | :drawers     | "3"       | "Three"       | "Three drawers"
  six_drawers    | :drawers     | "6"       | "Six"         | "Six drawers"
  no_casters     | :casters     | "0"       | "None"        | "No casters"
  swivel         | :casters     | "C"       | "Swivel"      | "Swivel casters"
  retractable    | :casters     | "R"       | "Retractable" | "Retractable casters"
  no_power       | :power       | "0"       | "None"        | "No power"
  sockets        | :power       | "E"       | "Sockets"     | "Sockets only"
  lamp           | :power       | "L"       | "With lamp"   | "Sockets with lamp"
  no_shelf       | :shelf       | "0"       | "None"        | "No shelf"
  shelf          | :shelf       | "S"       | "Lower shelf" | "Lower shelf"
  open_back      | :back        | "0"       | "Open"        | "Open back"
  pegboard       | :back        | "P"       | "Pegboard"    | "Pegboard back"
}

pub fn Group.choices(self) -> List<Choice> { Choice.all.filter(choice => choice.group == self) }

// One choice from each group, in the groups' order.
pub type Build { pub readonly choices: List<Choice> }
  claim @choices.size == Group.all.size
  claim every at in 0..@choices.size { Int(@choices[at].group) == at }

// The build that a first visit shows.
pub fn Build.showroom() -> Build {
  Build { choices: [:narrow, :steel, :three_drawers, :swivel, :lamp, :shelf, :pegboard] }
}

pub fn Build.has(self, choice: Choice) -> Bool { @choices[Int(choice.group)] == choice }

pub fn Build.choosing(self, choice: Choice) -> Build {
  claim result.has(choice)
  claim every other: Choice {
    other.group == choice.group or result.has(other) == @has(other)
  }

  var choices = @choices
  choices[Int(choice.group)] = choice
  Build { choices }
}

// Tags from one group are alternatives, and every group that's tagged has to be met. So "steel,
// timber, shelf" means a bench with a shelf, on steel or timber legs.
pub fn Build.matches(self, tags: [Choice]) -> Bool {
  claim result == every tag in tags { tags.has(@choices[Int(tag.group)]) }

  tags.all(tag => tags.any(other => other.group == tag.group and @has(other)))
}

// Every build that can be ordered. The last group's choice changes fastest.
pub fn all_builds() -> List<Build> {
  var builds: List<Build> = [Build.showroom()]
  for group in Group.all {
    builds = builds.flat_map(build => group.choices().map(choice => build.choosing(choice)))
  }

  builds
}

// The model's code, such as "WB-MS3-CLSP".
pub fn Build.code(self) -> Text {
  // Each choice has a character to itself, so no two builds share a code.
  claim result.size == 11
  claim every at in 0..7 {
    result[if at < 3 { at + 3 } else { at + 4 }] == @choices[at].code[0]
  }

  codes = @choices.map(choice => "{choice.code}")
  "WB-{codes[..3].join("")}-{codes[3..].join("")}"
}

pub fn Build.summary(self) -> Text {
  "{@choices.map(choice => choice.label.lower_ascii()).join(", ")}."
}

// A code is read whatever the case of its letters.
pub fn Build.from_code(code: Str) -> Build? {
  claim if result is some(build) { build.code() == code.upper_ascii() }

  wanted = code.upper_ascii()
  all_builds().first_where(build => build.code() == wanted)
}

// Says what a list of tags means, as in "Steel legs or Timber legs + Lower shelf".
pub fn describe(tags: [Choice]) -> Text {
  Group.all
    .map(group => group.choices().filter(it => tags.has(it)).map(it => "{it.label}").join(" or "))
    .filter(alternatives => not alternatives.is_empty())
    .join(" + ")
}
