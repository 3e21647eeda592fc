// Follows revisions that renumber tables and figures, from the upload to the tests to repeat.
import server/scenarios
import ./scenes {
  commit_import, draft_of, expect_changes, signed_in, tests_to_repeat, verified_edition,
  verified_in, with_server,
}

fn fuel(n: Int) -> Text {
  "{n} Fuel⏎{n}.1 The FADEC shall limit flow as in Table {n}-1.⏎TABLE {n}-1 Flow limits⏎"
    + "Idle 300 pph.⏎{n}.2 The pump shall follow Figure {n}.4."
}

test "tables and figures follow their chapter, in either form" with scenarios {
  expect_changes(fuel(3) + each("", "␌"), fuel(4) + each("", "␌"), ["layout", "layout"])
}

test "a table's number is left out of the differences" with scenarios {
  expect_changes(
    fuel(3),
    fuel(4).replace("300", "320"),
    ["content", "layout"],
    inspect: preview => {
      expect preview.json_at("matches.0.differences")
        == `[{"kind":"number","before":["300"],"after":["320"]}]`
    },
  )
}

test "a figure's number is content if it does more than follow its chapter" with scenarios {
  other = each("Figure 4.5", "Figure 5.4", "Figure 4-4", "Table 4.4", "Figure 4.40")
  expect_changes(
    fuel(3),
    fuel(4).replace("Figure 4.4", other),
    ["layout", "content"],
    inspect: preview => { expect preview.json_at("matches.1.differences") == "[]" },
  )
}

test "a table of one part, or of another document, follows no chapter" with scenarios {
  first = "7 Fuel⏎7.1 The pump shall meet {each("Table 7", "Table 7-1 of the ICD")}."
  expect_changes(first, first.replace("7", "8"), ["content"])
}

const listing =
  "1 Fuel⏎1.1 The pump shall meet Tables 2-1 and 2-2.⏎2 Limits⏎2.1 The speed shall follow Fig. 2-1."

const exchanged =
  "1 Limits⏎1.1 The speed shall follow Fig. 1-1.⏎2 Fuel⏎2.1 The pump shall meet Tables 1-1 and 1-2."

test "a list of tables follows another chapter" with scenarios {
  expect_changes(listing, exchanged, ["layout", "layout"])
}

test "tables that are left behind are listed whole, without doubt" with scenarios {
  second = exchanged.replace("1-1 and 1-2", "2-1 and 2-2")
  expect_changes(listing, second, ["layout", "layout"], stale: 2, inspect: preview => {
    expect preview.json_at("matches.0.stale_references") == `["2-1","2-2"]`
  })
}

test "Table 3.1 has nothing to do with paragraph 3.1" with scenarios {
  (number, expected) = each(("3.1", ["layout", "layout"]), ("3.2", ["content", "layout"]))
  expect_changes(
    "3 Fuel⏎3.1 The flow shall follow Table 3.1.⏎3.2 The pump shall prime.",
    "3 Fuel⏎3.1 The pump shall prime.⏎3.2 The flow shall follow Table {number}.",
    expected,
  )
}

const lettered =
  "1.1 The FADEC shall meet Table A.1.␌Appendix A - Limits⏎A.1 The speed shall follow Figure A-2."

test "a table follows its appendix to another letter" with scenarios {
  second = "1.1 The FADEC shall meet Table B.1.␌Appendix A - Signals⏎"
    + "A.1 Each signal shall be filtered.␌Appendix B - Limits⏎B.1 The speed shall follow Figure B-2."
  expect_changes(lettered, second, ["layout", "layout"], added: 1)
}

test "a table follows an appendix that becomes a chapter" with scenarios {
  second = "1.1 The FADEC shall meet Table 2.1.⏎2 Limits⏎2.1 The speed shall follow Figure 2-2."
  expect_changes(lettered, second, ["layout", "layout"])
}

test "a table in a lead-in or a title follows its chapter" with scenarios {
  title =
    each("At the limits in Table 3-1, the FADEC shall:", "Limits (Table 3-1)", "Meet Table 3-1.")
  first = "3 Fuel⏎3.1 {title}⏎3.1.1 Close the valve.⏎3.1.2 Log a fault."
  (number, expected) =
    each(("4-1", ["layout", "layout", "layout"]), ("4-2", ["content", "content", "content"]))
  expect_changes(first, first.replace("3-1", number).replace("3", "4"), expected)
}

test "a table in the front text follows its chapter" with scenarios {
  expect_changes(
    "See Table 3-1.⏎{fuel(3)}",
    "See Table 4-1.⏎{fuel(4)}",
    ["layout", "layout"],
    inspect: preview => { expect not preview.contains("front_text") },
  )
}

test "a heading that names another table or figure changes what's under it" with scenarios {
  (name, expected, added, to_judge) = each(
    ("Figure B-1", ["layout"], 0, 0),
    ("FIG. B-1", ["layout"], 0, 1),
    ("Figure B-2", ["content"], 0, 0),
    ("Figure C-1", ["content"], 0, 0),
    ("Figure B.1", ["content"], 1, 0),
    ("Table B-1", ["content"], 0, 0),
  )

  expect_changes(
    "␌Appendix A - Limits of Figure A-1⏎A.1 It shall run.",
    "␌Appendix B - Limits of {name}⏎B.1 It shall run.",
    expected,
    added,
    to_judge,
  )
}

test "a title's table follows an appendix that becomes a chapter, and back" with scenarios {
  (first, rest) = each(("A", ["2", "2", "3", "B"]), ("2", ["A", "B", "3", "3"]))
  with_server(() => {
    lead = signed_in("admin")
    count = verified_edition(lead, titled(first))
    for chapter in rest {
      id = draft_of(lead, titled(chapter))
      expect lead.get("/imports/{id}").int_at("added.size") == 0
      expect tests_to_repeat(commit_import(lead, id)) == [] and verified_in(lead).size == count
    }
  })
}

fn titled(chapter: Str) -> Text {
  start = if chapter[0].is_digit() { "⏎{chapter}" } else { "␌Appendix {chapter} -" }
  "1.1 It shall log.{start} Limits of Table {chapter}-1⏎{chapter}.1 It shall run."
}

test "a heading whose table doesn't follow it into a chapter changes what's under it"
    with scenarios {
  (number, added) = each(("3-1", 0), ("2-2", 1))
  expect_changes(titled("A"), titled("2").replace("2-1", number), ["unchanged", "content"], added)
}

fn meeting(n: Int, cited: Str) -> Text {
  "{n} Fuel⏎{n}.1 The FADEC shall meet {cited}.⏎{n}.2 The pump shall prime."
}

test "another document's number follows nothing, even with a letter or a sentence after it"
    with scenarios {
  cited = each(
    "Figure 3-1a of the ICD",
    "Figure 3-1(a) of the ICD",
    "section 3.2(a) of the ICD",
    "paragraph 3.2a of the ICD",
    "AMM Table 3-1. Faults shall be logged",
    "the installation manual, Table 3-1. Faults shall be logged",
  )

  (chapter, expected) = each(("4", ["content", "layout"]), ("3", ["layout", "layout"]))
  expect_changes(meeting(3, cited), meeting(4, cited.replace("3", chapter)), expected)
}

test "this document's number follows, even with a letter after it" with scenarios {
  cited = each("Figure 3-1a", "section 3.2(a)")
  expect_changes(meeting(3, cited), meeting(4, cited.replace("3", "4")), ["layout", "layout"])
}
