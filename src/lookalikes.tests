import random
import ./comparison
import ./samples { edition_of, old_numbers }

fn matched(before: [Str], after: [Str]) -> List<Text> {
  old_edition = edition_of(before)
  old_numbers(old_edition, find_origins(old_edition, edition_of(after)))
}

test "paragraphs are found by their words, wherever they are" {
  before = ["1 It shall start.", "2 It shall stop, see section 1.", "3 It shall idle."]
  after = ["1 It shall log.", "2 It shall stop,\nsee section 3.", "3 It  shall start."]
  expect matched(before, after) == ["new", "2", "1"]
}

test "repeated words stay with their heading" {
  before = ["1 Left", "1.1 It shall trip.", "2 Right", "2.1 It shall trip."]
  after = ["1 Right", "1.1 It shall trip.", "2 Left", "2.1 It shall trip."]
  expect matched(before, after) == ["2", "2.1", "1", "1.1"]
}

test "repeated words stay with the paragraph that they refer to" {
  before = ["1 Run.", "2 Stop.", "3 Test section 1.", "4 Test section 2."]
  after = ["1 Run.", "2 Stop.", "3 Test section 2.", "4 Test section 1."]
  expect matched(before, after) == ["1", "2", "4", "3"]
}

test "when the first of two copies changes, the second keeps its match" {
  before = ["1 Run.", "2 Trip in 50 ms.", "3 Stop.", "4 Trip in 50 ms."]
  after = ["1 Run.", "2 Trip in 40 ms.", "3 Stop.", "4 Trip in 50 ms."]
  expect matched(before, after) == ["1", "2", "3", "4"]
}

test "limits that two sections exchange aren't taken for moves" {
  before = ["1 Left", "1.1 Trip in 50 ms.", "2 Right", "2.1 Trip in 40 ms."]
  after = ["1 Left", "1.1 Trip in 40 ms.", "2 Right", "2.1 Trip in 50 ms."]
  expect matched(before, after) == ["1", "1.1", "2", "2.1"]
}

test "a requirement is followed to another section" {
  before = ["1 Left", "1.1 Run.", "1.2 Stop.", "2 Right", "2.1 Idle."]
  after = ["1 Port", "1.1 Run.", "2 Right", "2.1 Idle.", "2.2 Stop."]
  expect matched(before, after) == ["new", "1.1", "2", "2.1", "1.2"]
}

test "a title whose twin has changed keeps its match, even if its own section is renamed" {
  before = ["1 Above 5 ft", "1.1 Run.", "2 Fuel", "2.1 Above 5 ft", "2.1.1 Stop."]
  after = ["1 At FL300", "1.1 Run.", "2 Fuel control", "2.1 Above 5 ft", "2.1.1 Stop."]
  expect matched(before, after) == ["new", "1.1", "new", "2.1", "2.1.1"]
}

test "paragraphs that differ only in their tables' chapters are told apart" {
  before = ["1 Meet Table 7-1.", "2 Meet Table 8-1."]
  expect matched(before, ["1 Meet Table 8-1.", "2 Meet Table 7-1."]) == ["2", "1"]
  expect matched(before, ["1 Meet Table 8-1."]) == ["2"]
  expect matched(before, ["1 Meet Table 8-1.", "2 Meet Table 9-1."]) == ["2", "1"]
}

const two_tables = "1.1 Meet Table 2-1.\n1.2 Meet Table 3-1."

test "a deleted chapter's table isn't taken for the one that now has its number" {
  before = [two_tables, "2 Fuel", "2.1 Run.", "3 Oil", "3.1 Stop."]
  expect matched(before, ["1.1 Meet Table 2-1.", "2 Oil", "2.1 Stop."]) == ["1.2", "3", "3.1"]
}

test "twins whose tables are all left behind keep their matches" {
  before = [two_tables, "2.1 Run.", "3.1 Stop."]
  expect matched(before, [two_tables, "2.1 Idle.", "3.1 Run.", "4.1 Stop."])
    == ["1.1", "1.2", "new", "2.1", "3.1"]
}

test "tables that two sections exchange aren't taken for moves" {
  before = ["1 Left", "1.1 Meet Table 1-1.", "2 Right", "2.1 Meet Table 2-1."]
  after = ["1 Left", "1.1 Meet Table 2-1.", "2 Right", "2.1 Meet Table 1-1."]
  expect matched(before, after) == ["1", "1.1", "2", "2.1"]
}

test "twins aren't paired across chapters just because neither has a heading" {
  before = [
    "1.1 Meet Table 1-1.\n1.2 Run.\n1.3 Idle.",
    "2 Oil\n2.1 Meet Table 2-1.\n2.2 Stop.\n2.3 Cool.",
  ]
  after = ["1 Fuel", before[0], before[1].trim_prefix("2 Oil")]
  expect matched(before, after) == ["new", "1.1", "1.2", "1.3", "2.1", "2.2", "2.3"]
}

test "chapters that have only repeated words aren't taken to have exchanged their tables" {
  fuel = "1 Fuel\n1.1 Trip in 2 ms.\n1.2 It shall run.\n1.3 Follow Figure 3.2."
  before = edition_of([
    fuel,
    "2.1 Follow Figure 3.2.\n2.2 Trip in 2 ms.\n2.3 Meet Table 2-1.",
    "3.1 Meet Table 3-1.\n3.2 Meet Table 2-1.\n3.3 Trip in 2 ms.",
  ])

  after = edition_of([
    fuel,
    "2.1 Meet Table 2-1.\n2.2 Trip in 2 ms.\n2.3 Follow Figure 3.2.",
    "3.1 Meet Table 3-1.\n3.2 Trip in 2 ms.\n3.3 Meet Table 2-1.",
  ])

  fates = comparison.compare(before, after, find_origins(before, after)).fates
  expect fates.all(fate => fate is :kept(_))
}

// Four chapters in any order and with any kind of heading, whose tables the first cites in any
// order.
fn shuffled_chapters(edit rng: random.Rng) -> Edition {
  var names = ["pump", "valve", "probe", "lamp"], cited = [2, 3, 4, 5]
  rng.shuffle(edit names)
  rng.shuffle(edit cited)

  var text = "1 Scope\n"
  for at, n in cited {
    text.add("1.{at + 1} At Table {n}-1 it shall:\n1.{at + 1}.1 Trip.\n")
  }

  for at, name in names {
    n = at + 2
    headings: List<Text> = ["", "{n} The {name}", "{n}.0 The {name}", "{n} Main {name}"]
    text.add("{headings[rng.below(4)]}\n{n}.1 It shall meet Figures {n}.1 and {n}.2.\n")
    for i, verb in ["run", "stop", "idle"] { text.add("{n}.{i + 2} The {name} shall {verb}.\n") }
  }

  edition_of([text])
}

test "however chapters are shuffled, tables that follow them cause no doubt" (seed: u64) {
  var rng = random.new(seed)
  before = shuffled_chapters(edit rng)
  after = shuffled_chapters(edit rng)
  for at, fate in comparison.compare(before, after, find_origins(before, after)).fates {
    expect fate is :kept(_) or before.entries[at].paragraph.is_heading
  }
}

// The old number of each new paragraph that has a limit.
fn matched_limits(before: Str, after: Str) -> List<Text> {
  var found = List<Text>()
  for at, number in matched([before], [after]) {
    if after.lines()[at].contains("psi") { found.push(number) }
  }

  found
}

test "any title that keeps its words keeps its paragraphs under a reworded chapter" {
  title = each("Pump _", "N_ limits", "Pump _ shall:", "These apply to pump _.")
  (one, two) = (title.replace("_", "1"), title.replace("_", "2"))
  expect matched_limits(
    "3 Fuel\n3.1 {one}\n3.1.1 Hold 50 psi.\n3.2 {two}\n3.2.1 Hold 90 psi.",
    "3 Supply\n3.1 {one}\n3.1.1 Hold 90 psi.\n3.2 {two}\n3.2.1 Hold 50 psi.",
  ) == ["3.1.1", "3.2.1"]
}

test "a title keeps its paragraphs when its chapter goes under another" {
  expect matched_limits(
    "1 Engine\n1.1 Run.\n2 Fuel\n2.1 N1\n2.1.1 Hold 50 psi.\n2.2 N2\n2.2.1 Hold 90 psi.",
    "1 Engine\n1.1 Run.\n1.2 Fuel\n1.2.1 N1\n1.2.1.1 Hold 90 psi.\n1.2.2 N2\n1.2.2.1 Hold 50 psi.",
  ) == ["2.1.1", "2.2.1"]
}

test "twin headings in chapters with all new names are known by their neighbors, or their order" {
  (first, second, expected) = each(
    ("Run", "Stop", "1.1.1 2.1.1"),
    ("Stop", "Run", "2.1.1 1.1.1"),
    ("Idle", "Cool", "1.1.1 2.1.1"),
  )

  expect matched_limits(
    "1 Left\n1.1 Pump\n1.1.1 Hold 50 psi.\n1.2 Run.\n2 Right\n2.1 Pump\n2.1.1 Hold 90 psi.\n2.2 Stop.",
    "1 Near\n1.1 Pump\n1.1.1 Hold 90 psi.\n1.2 {first}.\n2 Far\n2.1 Pump\n2.1.1 Hold 50 psi.\n2.2 {second}.",
  ).join(" ") == expected
}

test "lead-ins that exchange their limits haven't moved, whatever their chapter is called" {
  expect matched_limits(
    "3 Fuel\n3.1 Main\n3.1.1 At 50 psi:\n3.1.1.1 Trip.\n3.2 Boost\n3.2.1 At 90 psi:\n3.2.1.1 Trip.",
    "3 {each("Fuel", "Supply")}\n3.1 Main\n3.1.1 At 90 psi:\n3.1.1.1 Trip.\n"
      + "3.2 Boost\n3.2.1 At 50 psi:\n3.2.1.1 Trip.",
  ) == ["3.1.1", "3.2.1"]
}
