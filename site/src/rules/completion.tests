import ./helpers { tokens_of }
import ./sample

fn offered(typed: Str) -> List<Text> {
  suggestions(typed, Library { topics: sample.topics() }).map(it => it.bracket)
}

test "the bracket at the caret is found, whether or not it's closed" {
  expect bracket_at("a [ra b [lamp]", 5)
    == OpenBracket { before: "a ", typed: "ra", after: " b [lamp]" }
  expect bracket_at("a [rail] b", 5) == OpenBracket { before: "a ", typed: "rail", after: " b" }
  expect bracket_at("a [rail] b", each(0, 2, 8, 99)) is none
}

test "suggestions go by names and titles, with the closest first" {
  expect offered("step tighten") == ["[step square]"]
  expect offered("lamp")[0] == "[lamp]"
  expect offered("12 nut") == ["[12 m8-nut]", "[12 m6-nut]"]
  expect offered("3 m4-screw per runn") == ["[3 m4-screw per runner]"]
}

test "changing the count in a bracket offers that same bracket first" {
  bracket = bracket_at("[5 m8-nut per rail]", 2) else panic("the caret is in it")
  expect offered(bracket.typed)[0] == "[5 m8-nut per rail]"
}

test "everything that's offered can be read" {
  for bracket in offered(each("", "4", "4 per")) {
    expect tokens_of(bracket) is [token] and token is not :mistake(_)
  }
}

test "a count of nothing isn't offered" { expect offered("0 nut") == [] }

test "a count is offered just when it can be read" (drawn: Int) {
  set_time_limit(120s)
  typed = "{each(drawn, -1, 1, 999, 1000)} {each("m8-nut", "m8-nut per rail")}"
  expect offered(typed).has("[{typed}]") == (tokens_of("[{typed}]") is [:fasten(_, _, _)])
}
