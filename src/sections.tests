import ./outline { Paragraph }
import ./samples { edition_of }

// Where section 3 has gone, if these are its paragraphs' new numbers and 5.1's.
fn followed(title: Str, numbers: [Str]) -> Text? {
  before = edition_of([title, "3.1 Run.", "3.2 Stop.", "3.3 Idle.", "5.1 Log."])
  var matched = Numbers()
  for at, number in numbers { matched[before.entries[at + 1].paragraph.number] = number }
  after = Edition(numbers.sorted().map(number => Paragraph { number, text: "Act." }))
  added_to(matched, before, after).sections.get("3")
}

expect followed("3 Fuel", ["4.1", "4.2", "6.1"]) == "4"
expect followed("3 Fuel", ["4.1", "6.1", "7.1"]) is none
expect followed("3 Fuel", ["7.4.1", "7.4.2", "7.4.3"]) == "7.4"

test "a section isn't followed into one that it's only a part of, or that has its own match" {
  expect followed("3 Fuel", ["4.1", "6", "7", "4.2"]) is none
  expect followed("3 Fuel", ["4.1", "4.2", "4.3", "4"]) is none
}

test "a requirement that's deleted isn't followed by what was under it" {
  expect followed("3 These apply in flight.", ["4.1", "4.2", "4.3"]) is none
}

test "renaming the headings in a section doesn't count against it" {
  before = edition_of(["3 Fuel", "3.1 Pump", "3.1.1 Run."])
  after = edition_of(["4 Oil", "4.1 Motor", "4.1.1 Run."])
  expect added_to(Map.of_pairs([("3.1.1", "4.1.1")]), before, after).sections.get("3") == "4"
}

test "a 3.0 that's deleted counts against its section, unless it's a heading" {
  expect followed("3.0 Fuel", ["4.1", "4.2"]) == "4"
  expect followed("3.0 These apply in flight.", ["4.1", "4.2"]) is none
}
