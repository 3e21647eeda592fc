// Follows revisions from the uploaded text to the tests that have to be repeated: first how lines
// are read, then requirements that become headings, and then subsections in a reworded chapter.
import server/scenarios
import ./samples { Numberer }
import ./scenes {
  add_document, draft_of, expect_changes, publish, signed_in, verified_edition, verified_in,
  with_server,
}

test "a limit that begins a line belongs to its requirement" with scenarios {
  first = "4.1 EGT shall not exceed:\n950 °C at takeoff.\n4.2 The FADEC shall log each fault."
  expect_changes(first, first.replace("950", "980"), ["content", "unchanged"], inspect: preview => {
    expect preview.json_at("matches.0.differences")
      == `[{"kind":"number","before":["950"],"after":["980"]}]`
  })
}

test "a limit on the document's last line isn't taken for a requirement" with scenarios {
  first = "4.1 It shall not exceed:\n250 {each("°C", "KCAS")} below the transition level."
  expect_changes(first, first.replace("250", "280"), ["content"])
}

test "a line break before a limit changes nothing" with scenarios {
  first = "4.1 The FADEC shall measure EGT to within 5 °C at takeoff.\n4.2 It shall log each fault."
  expect_changes(first, first.replace("within 5", "within\n5"), ["unchanged", "unchanged"])
}

test "a known unit after a limit that looks like a subparagraph is still a limit" with scenarios {
  first = "4 It shall not exceed:\n4.5 {each("Seconds.", "A at takeoff.")}\n5 It shall log."
  expect_changes(first, first.replace("4.5", "4.8"), ["content", "unchanged"])
}

test "a table's number that begins a line isn't a paragraph" with scenarios {
  first = "3.2 The limits of Table\n3.2.1 shall apply.\n3.3 It shall log."
  expect_changes(first, first.replace("3.2.1", "3.2.4"), ["content", "unchanged"])
}

const wrapped_citation =
  "3.1 The FADEC shall meet DO-160G para.\n4.5.2 for temperature.\n5 Oil\n5.1 The pump shall prime."

test "a number that begins the line after para. belongs to its requirement" with scenarios {
  (was, now, change) = each(("4.5.2", "4.5.3", "content"), ("para.\n", "para. ", "unchanged"))
  expect_changes(wrapped_citation, wrapped_citation.replace(was, now), [change, "unchanged"])
}

test "a title at the top of a page, or in from the margin, is still a title" with scenarios {
  first = "1 Starting\n1.1 It shall crank.\n{each("\u{c}", "    ")}2 Oil (psi)\n2.1 It shall be 25."
  expect_changes(first, first.replace("psi", "kPa"), ["unchanged", "content"])
}

test "a page break or another line ending changes nothing" with scenarios {
  first = "1 It shall start.\n2 It shall stop."
  expect_changes(first, first.replace("\n", each("\n\u{c}", "\r")), ["unchanged", "unchanged"])
}

test "a requirement isn't lost in one that ends without a full stop" with scenarios {
  first = each(
    "3.1 It shall show \"Go.\"\n3.5 Heat the probe.",
    "3.1 It shall run. [Test]\n3.3 The valve shall close.",
    "3.1. It shall run. [Test]\n3.2. The valve shall close.",
    "3. Above 9000 ft\n3.1. The valve shall close.",
  )

  expect_changes(first, first.replace("3.", "4."), ["layout", "layout"])
}

test "a title isn't lost in the line before it" with scenarios {
  (title, number) = each(("1.", "1.1"), ("3", "3.1"))
  first = "Engine control\n{title} Oil (psi)\n\n{number} It shall be 25."
  expect_changes(first, first.replace("psi", "kPa"), ["content"])
}

test "a title of 120 bytes is a heading, and one of 121 is a requirement" with scenarios {
  (size, expected) = each((120, "1.1"), (121, "1 1.1"))
  with_server(() => {
    lead = signed_in("admin")
    _ = add_document(lead, "R")
    id = draft_of(lead, "1 F{"x".repeat(size - 1)}⏎1.1 The pump shall prime.")
    preview = lead.get("/imports/{id}")
    added = List.filled_by(preview.int_at("added.size"), at => preview.text_at("added.{at}.number"))
    expect added.join(" ") == expected
  })
}

test "a short requirement that gets a paragraph under it keeps its identifier" with scenarios {
  first = "1.1 Log each fault\n\n1.2 It shall close."
  expect_changes(first, first.replace("1.2", "1.1.1"), ["unchanged", "layout"], to_judge: 1)
}

type Depth = Int where 0 <= it <= 2

// Each of five short requirements has a depth, and may be numbered 3.0 if it has others under it.
// A new paragraph at the end keeps the two editions from being matched just by their order.
data Nesting { places: [(Depth, Bool); 5], has_new_paragraph: Bool }

// Returns the lines, and the five requirements' numbers.
fn Nesting.written(self) -> (Text, List<Text>) {
  var document = "", numbers = List<Text>(), numberer = Numberer {}
  for at, (depth, has_zero) in @places {
    number = numberer.next_at(depth)
    is_title = @places.get(at + 1) is some(next) and next.0 >= numberer.parts.size
    numbers.push(if has_zero and is_title { "{number}.0" } else { number })
    document.add("{numbers[at]} Log the {["pump", "valve", "probe", "lamp", "fan"][at]}\n\n")
  }

  (document + if @has_new_paragraph { "9 It shall be new." } else { "" }, numbers)
}

test "however short requirements are nested and flattened, they stay, and stay verified" (
  nestings: [Nesting; 3],
) with scenarios {
  set_time_limit(120s)
  with_server(() => {
    lead = signed_in("admin")
    flat = Nesting { places: [(0, false); 5], has_new_paragraph: false }
    expect verified_edition(lead, flat.written().0) == 5
    for nesting in nestings {
      (document, numbers) = nesting.written()
      expect publish(lead, "R", [document]).int_at("to_repeat.orphans.size") == 0
      expect verified_in(lead) == List.filled_by(5, at => "R-{at + 1} {numbers[at]}")
    }
  })
}

test "a heading with an identifier is a heading for those under it, and is deleted if it's reworded"
    with scenarios {
  with_server(() => {
    lead = signed_in("admin")
    _ = verified_edition(lead, "1 Log each fault\n\n2 It shall close.")
    _ = publish(lead, "R", ["1 Log each fault", "1.1 It shall close."])
    done = publish(lead, "R", ["1 Log each failure", "1.1 It shall close."])
    expect done.text_at("to_repeat.orphans.0.requirement") == "R-1"
    expect verified_in(lead) == ["R-2 1.1"]
  })
}

fn pumps(title: Str, main_limit: Int, boost_limit: Int) -> Text {
  "3 {title}\n3.1 Main pump\n3.1.1 The pressure shall be {main_limit} psi.\n"
    + "3.2 Boost pump\n3.2.1 The pressure shall be {boost_limit} psi."
}

test "changed limits aren't taken for moves when their chapter is reworded" with scenarios {
  second = pumps(each("Fuel", "Fuel system", "FUEL"), 90, each(120, 50))
  expect_changes(pumps("Fuel", 50, 90), second, ["content", "content"], inspect: preview => {
    expect preview.text_at("matches.0.after.0.number") == "3.1.1"
    expect preview.text_at("matches.1.after.0.number") == "3.2.1"
  })
}

test "subsections that exchange places in a reworded chapter have only moved" with scenarios {
  second = pumps("Fuel system", 90, 50).replace("1 Main", "1 Boost").replace("2 Boost", "2 Main")
  expect_changes(pumps("Fuel", 50, 90), second, ["layout", "layout"], to_judge: 1)
}

fn sensors(title: Str, names: [Str]) -> Text {
  var text = "3 {title}"
  for at, name in names {
    text.add("\n3.{at + 1} {name} sensor\n3.{at + 1}.1 The signal shall be filtered.")
    text.add("\n3.{at + 1}.2 The range shall be checked.")
  }

  text
}

test "a new subsection in a reworded chapter doesn't get another's evidence" with scenarios {
  with_server(() => {
    lead = signed_in("admin")
    _ = verified_edition(lead, sensors("Sensors", ["Oil", "Air"]))
    id = publish(lead, "R", [sensors("Engine sensors", ["Fuel", "Oil", "Air"])]).text_at("id")
    expect verified_in(lead) == ["R-1 3.2.1", "R-2 3.2.2", "R-3 3.3.1", "R-4 3.3.2"]
    preview = lead.get("/imports/{id}")
    expect preview.int_at("counts.layout") == 4 and preview.int_at("counts.added") == 2
  })
}
