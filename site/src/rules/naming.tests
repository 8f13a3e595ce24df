expect without_twins(["Chicago", "Chicago", "Chicago 2"]) == ["Chicago", "Chicago 3", "Chicago 2"]
expect without_twins(["East", " EAST ", "east", "East"]) == ["East", "EAST 2", "east 3", "East 4"]

expect without_twins(["Dock 2", "Dock 2", "Dock", "Dock"])
  == ["Dock 2", "Dock 2 2", "Dock", "Dock 3"]

expect without_twins([]).is_empty()

expect is_taken("SAN JOSÉ\u{a0}", ["Reno", "San José"])
expect not is_taken("San Jose", ["Reno", "San José"])

expect is_taken("New  York", ["New York"]) and is_taken("New York", ["new \u{a0}\tyork"])
expect not is_taken("NewYork", ["New York"])

expect without_twins(["New York", "New  York", "New York   2"])
  == ["New York", "New  York 3", "New York   2"]

table Name | text: Str {
  plain    | "Dock"
  capitals | "DOCK"
  spaced   | " dock "
  second   | "dock 2"
  wide     | "dock  2"
  third    | "Dock 3"
  other    | "East"
}

fn key(name: Str) -> Text { name.trim().lower_ascii().replace("  ", " ") }

test "a later twin gets the lowest number that no other name has" (drawn: List<Name>) {
  names: List<Text> = drawn.map(it => Text(it.text))
  apart = without_twins(names)
  for i, name in names {
    var expected = name, number = 2
    if names[..i].any(it => key(it) == key(name)) {
      others = (names + apart[..i]).map(it => key(it))
      while others.has("{key(name)} {number}") { number += 1 }
      expected = "{name.trim()} {number}"
    }

    expect apart[i] == expected
  }
}
