import random
import ./samples { edition_of, Numberer, old_numbers }

fn matched(before: [Str], after: [Str]) -> List<Text> {
  old_edition = edition_of(before)
  old_numbers(old_edition, propose(old_edition, edition_of(after)))
}

test "a reworded requirement is matched, and an unrelated one isn't" {
  before = [
    "1 The FADEC shall close the fuel valve within 50 ms of an overspeed.",
    "2 The FADEC shall log each fault.",
    "3 The igniter shall fire during a ground start.",
  ]

  after = [
    "1 The igniter shall not fire during an air start.",
    "2 The FADEC shall heat the inlet probe.",
    "3 On overspeed, the FADEC shall shut the fuel valve within 0.04 s.",
  ]

  expect matched(before, after) == ["3", "new", "1"]
}

test "the closer of two rewordings gets the requirement" {
  before = ["1 The pump shall deliver oil to the front bearing."]
  after = [
    "1 The pump shall deliver fuel to the front nozzle.",
    "2 The pump shall deliver cool oil to the front bearing.",
  ]

  expect matched(before, after) == ["new", "1"]
}

test "requirements from one template stay in order when they all change" {
  var before = List<Text>(), after = List<Text>(), expected = List<Text>()
  for number in 1..=30 {
    before.push("{number} The probe shall be read every {100 + number} ms.")
    after.push("{number} The probe shall be read every {200 + number} s.")
    expected.push("{number}")
  }

  expect matched([before.join("\n")], [after.join("\n")]) == expected
}

test "a heading that has no identifier is never matched to a requirement" {
  before = ["1 Fuel valve control", "1.1 It shall idle."]
  expect matched(before, ["1 Fuel valve control.", "2 It shall idle."]) == ["new", "1.1"]
}

expect matched(["1 Fuel", "1.1 Idle."], ["1 Fuel\n", "2 Idle."]) == ["new", "1.1"]

test "a heading with a deleted requirement's words stays the heading that it was" {
  before = ["1 It shall monitor:", "1.1 Fuel", "2 Fuel", "2.1 Idle."]
  expect matched(before, ["1 It shall monitor:", "2 Fuel", "2.1 Idle."]) == ["1", "2", "2.1"]
}

test "a requirement that's split is found in each of its parts" {
  before = [
    "1 On overspeed the FADEC shall close the fuel valve, log a fault and light the warning lamp.",
    "2 The pump shall deliver oil.",
  ]

  after = [
    "1 On overspeed the FADEC shall close the fuel valve.",
    "2 The pump shall deliver oil.",
    "3 The FADEC shall log a fault.",
    "4 The FADEC shall light the amber warning lamp.",
    "5 The FADEC shall heat the inlet probe.",
  ]

  expect matched(before, after) == ["1", "2", "1", "1", "new"]
}

test "a split is found when its parts differ only in numbers" {
  before = ["1 The FADEC shall limit N1 to 105 % and N2 to 102 %."]
  after = ["1 The FADEC shall limit N1 to 105 %.", "2 The FADEC shall limit N2 to 102 %."]
  expect matched(before, after) == ["1", "1"]
}

test "a split is found when no part is much like the whole" {
  before = ["1 Record oil pressure, fuel flow, fan speed, exhaust heat and shaft vibration."]
  after = [
    "1 Oil pressure.", "2 Fuel flow.", "3 Fan speed.", "4 Exhaust heat.", "5 Shaft vibration.",
  ]
  expect matched(before, after) == ["1", "1", "1", "1", "1"]
}

test "a new requirement that echoes a changed one isn't a split" {
  before = ["1 The FADEC shall close the fuel valve within 50 ms."]
  after = [
    "1 The FADEC shall close the fuel valve within 40 ms.",
    "2 The FADEC shall test the fuel valve.",
  ]

  expect matched(before, after) == ["1", "new"]
}

// What a revision does to a title that has headings under it.
type Retitling = stays | reworded | in_capitals | put_under_new | given_new_beneath

// The title's new lines, outermost first.
fn Retitling.of(self, title: Str) -> List<Text> {
  match self {
    :stays => [title]
    :reworded => ["{title} system"]
    :in_capitals => [title.upper_ascii()]
    :put_under_new => ["Engine", title]
    :given_new_beneath => [title, "Parts"]
  }
}

// Two chapters have the same two sections, which have the same two pumps or three. Each pump has
// the same requirements, with one of a few limits, and everything comes in any order. Returns the
// edition, and each requirement's place by name.
fn like_pumps(
  changes: [Retitling; 6],
  pumps: [Str],
  edit rng: random.Rng,
) -> (Edition, List<Text?>) {
  var lines = List<(Int, Text, Text?)>()  // a depth, a text and a place
  for c in shuffled([0, 1], edit rng) {
    outer = changes[c].of(["Fuel", "Oil"][c])
    for depth, title in outer { lines.push((depth, title, none)) }
    for s in shuffled([0, 1], edit rng) {
      inner = changes[2 + 2 * c + s].of(["Supply", "Return"][s])
      for depth, title in inner { lines.push((outer.size + depth, title, none)) }
      depth = outer.size + inner.size
      for p in shuffled([0, 1, 2][..pumps.size], edit rng) {
        lines.push((depth, "{pumps[p]} pump", none))
        for text in ["The pressure shall be _ psi.", "The flow shall be checked."] {
          lines.push((depth + 1, text.replace("_", "{rng.below(3)}"), "{c} {s} {pumps[p]} {text}"))
        }
      }
    }
  }

  var document = "", numberer = Numberer {}
  for (depth, text, _) in lines { document.add("{numberer.next_at(depth)} {text}\n") }
  (edition_of([document]), lines.map(line => line.2))
}

fn shuffled(items: [Int], edit rng: random.Rng) -> List<Int> {
  var order = copy items
  rng.shuffle(edit order)
  order
}

test "a requirement stays with its heading, whatever becomes of the titles higher up" (
  changes: [Retitling; 6],
  has_spare: Bool,
  is_reversed: Bool,
  seed: u64,
) {
  var rng = random.new(seed)
  plain = like_pumps([:stays; 6], ["Main", "Boost"], edit rng)
  retitled = like_pumps(changes, ["Main", "Boost", "Spare"][..2 + Int(has_spare)], edit rng)
  ((before, olds), (after, news)) = if is_reversed { (retitled, plain) } else { (plain, retitled) }
  for at, origin in propose(before, after) {
    if news[at] is not none { expect origin == olds.find(news[at]) }
  }
}
