import ./samples { edition_of, old_numbers }

fn matched(before: [Str], after: [Str]) -> List<Text> {
  old_edition = edition_of(before)
  old_numbers(old_edition, propose(old_edition, edition_of(after)))
}

test "a reworded requirement is matched, and an unrelated one isn't" {
  before = [
    "1 The FADEC shall close the fuel valve within 50 ms of an overspeed.",
    "2 The FADEC shall log each fault.",
    "3 The igniter shall fire during a ground start.",
  ]

  after = [
    "1 The igniter shall not fire during an air start.",
    "2 The FADEC shall heat the inlet probe.",
    "3 On overspeed, the FADEC shall shut the fuel valve within 0.04 s.",
  ]

  expect matched(before, after) == ["3", "new", "1"]
}

test "the closer of two rewordings gets the requirement" {
  before = ["1 The pump shall deliver oil to the front bearing."]
  after = [
    "1 The pump shall deliver fuel to the front nozzle.",
    "2 The pump shall deliver cool oil to the front bearing.",
  ]

  expect matched(before, after) == ["new", "1"]
}

test "requirements from one template stay in order when they all change" {
  var before = List<Text>(), after = List<Text>(), expected = List<Text>()
  for number in 1..=30 {
    before.push("{number} The probe shall be read every {100 + number} ms.")
    after.push("{number} The probe shall be read every {200 + number} s.")
    expected.push("{number}")
  }

  expect matched([before.join("\n")], [after.join("\n")]) == expected
}

test "a heading is never matched to a requirement" {
  before = ["1 Fuel valve control", "1.1 It shall idle."]
  expect matched(before, ["1 Fuel valve control.", "2 It shall idle."]) == ["new", "1.1"]
}
