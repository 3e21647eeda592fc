import ./samples { edition_of, old_numbers }

fn matched(before: [Str], after: [Str]) -> List<Text> {
  old_edition = edition_of(before)
  old_numbers(old_edition, find_origins(old_edition, edition_of(after)))
}

test "paragraphs are found by their words, wherever they are" {
  before = ["1 It shall start.", "2 It shall stop, see section 1.", "3 It shall idle."]
  after = ["1 It shall log.", "2 It shall stop,\nsee section 3.", "3 It  shall start."]
  expect matched(before, after) == ["new", "2", "1"]
}

test "repeated words stay with their heading" {
  before = ["1 Left", "1.1 It shall trip.", "2 Right", "2.1 It shall trip."]
  after = ["1 Right", "1.1 It shall trip.", "2 Left", "2.1 It shall trip."]
  expect matched(before, after) == ["2", "2.1", "1", "1.1"]
}

test "repeated words stay with the paragraph that they refer to" {
  before = ["1 Run.", "2 Stop.", "3 Test section 1.", "4 Test section 2."]
  after = ["1 Run.", "2 Stop.", "3 Test section 2.", "4 Test section 1."]
  expect matched(before, after) == ["1", "2", "4", "3"]
}

test "when the first of two copies changes, the second keeps its match" {
  before = ["1 Run.", "2 Trip in 50 ms.", "3 Stop.", "4 Trip in 50 ms."]
  after = ["1 Run.", "2 Trip in 40 ms.", "3 Stop.", "4 Trip in 50 ms."]
  expect matched(before, after) == ["1", "2", "3", "4"]
}

test "limits that two sections exchange aren't taken for moves" {
  before = ["1 Left", "1.1 Trip in 50 ms.", "2 Right", "2.1 Trip in 40 ms."]
  after = ["1 Left", "1.1 Trip in 40 ms.", "2 Right", "2.1 Trip in 50 ms."]
  expect matched(before, after) == ["1", "1.1", "2", "2.1"]
}

test "a requirement is followed to another section" {
  before = ["1 Left", "1.1 Run.", "1.2 Stop.", "2 Right", "2.1 Idle."]
  after = ["1 Port", "1.1 Run.", "2 Right", "2.1 Idle.", "2.2 Stop."]
  expect matched(before, after) == ["new", "1.1", "2", "2.1", "1.2"]
}

test "a title whose twin has changed keeps its match, even if its own section is renamed" {
  before = ["1 Above 5 ft", "1.1 Run.", "2 Fuel", "2.1 Above 5 ft", "2.1.1 Stop."]
  after = ["1 At FL300", "1.1 Run.", "2 Fuel control", "2.1 Above 5 ft", "2.1.1 Stop."]
  expect matched(before, after) == ["new", "1.1", "new", "2.1", "2.1.1"]
}
