import ./helpers { topic }

fn abc() -> Library {
  Library {
    topics: [topic("a", ""), Topic { ..topic("b", ""), after: ["a", "c"] }, topic("c", "")],
  }
}

fn names(library: Library) -> Text { library.topics.map(it => it.name).join(" ") }

test "a new topic's name comes from its title, and is never taken or reserved" {
  expect abc().free_name(" Oil the top! ") == "oil-the-top"
  expect abc().free_name("A") == "a-2"
  expect abc().free_name("Overview") == "overview-2"
  expect abc().free_name("組立") == "topic"
}

test "any titles can be added" (titles: List<Text>) {
  var library = abc()
  for title in titles {
    library = library.with_change(:add(topic(library.free_name(title), "")))
  }

  expect library.topics.size == 3 + titles.size
}

test "topics are moved, and one that's removed is no longer waited for" {
  expect names(abc().with_change(:move("c", "b"))) == "a c b"
  expect names(abc().with_change(:move("a", none))) == "b c a"
  expect names(abc().with_change(:remove("a"))) == "b c"
  expect abc().with_change(:remove("a")).topics[0].after == ["c"]
  expect abc().with_change(each(:revise(topic("z", "")), :move("z", "a"), :add(topic("a", "x"))))
    == abc()
}

test "a removed topic passes on each other topic that it came after, once" {
  removed = Topic { ..topic("d", ""), after: ["a", "b", "c", "d", "unknown"] }
  follower = Topic { ..topic("b", ""), after: ["d", "c"] }
  left = abc().with_change(:add(removed)).with_change(:revise(follower)).with_change(:remove("d"))
  expect left.topics.map(it => it.after.join(" ")) == ["", "c a", ""]
}

test "a library reads back from JSON, unless its names can't be referred to" {
  text = json.encode(abc())
  expect json.try_decode<Library>(text) == abc()
  renamed = text.replace(`"name":"c"`, "\"name\":\"{each("a", "overview", "two words", "")}\"")
  expect json.try_decode<Library>(renamed) is none
}
