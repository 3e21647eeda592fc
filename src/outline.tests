// Each paragraph as "number|text", with a # before a heading.
fn summary(document: Str) -> List<Text> {
  read(document).map(p => "{if p.is_heading { "#" } else { "" }}{p.number}|{p.text}")
}

test "a document has a title page, headings and wrapped paragraphs" {
  document = """
    Engine Control Requirements
    Issue B

    # 1. N1 control
    1.1 The FADEC shall limit
        fan speed.

        Note: this includes reverse thrust.

    1.4) A fault shall be logged.
    2 Starting
      2.2 Cycle counts are kept.
    2.3
    The igniter shall fire.
    """

  expect summary(document) == [
    "#1|N1 control",
    "1.1|The FADEC shall limit fan speed. Note: this includes reverse thrust.",
    "1.4|A fault shall be logged.",
    "#2|Starting",
    "2.2|Cycle counts are kept.",
    "2.3|The igniter shall fire.",
  ]
}

expect summary("\u{feff}1 It shall run.\r\n2 It shall stop.\r\n").size == 2
expect summary("1 It shall run\n2 It shall stop") == ["1|It shall run", "2|It shall stop"]
expect summary("1 It shall:\n1.1 run;\n1.2 stop.") == ["1|It shall:", "1.1|run;", "1.2|stop."]
expect summary("1 It shall:\n  1. Run.\n  2. Stop.") == ["1|It shall: 1. Run. 2. Stop."]

test "a line that begins with a quantity or a reference continues its paragraph" {
  (first, rest) = each(
    ("It shall act within\n", "50 ms."),
    ("It shall draw under\n", "3 A in flight."),
    ("It shall have\n", "3 channels."),
    ("It shall meet section\n", "2.5. The rest is advice."),
    ("It shall start.\n\n", "3 V is the least supply."),
    ("It shall start.\n\n", "2.5 kg is the limit."),
    ("It shall start.\n\n", "12 sensors shall be read."),
    ("The limit shall be:\n\n", "50"),
  )

  expect summary("2.4 {first}{rest}") == ["2.4|{first.trim()} {rest}"]
}

test "a number of three parts begins a paragraph, whatever its first word" {
  text = each("28 V power shall be used.", "C code shall be checked.", "eFADEC shall run.")
  expect summary("1.1.1 Run.\n1.1.5 {text}") == ["1.1.1|Run.", "1.1.5|{text}"]
}

test "a title that has a number or a negation, or nothing under it, is a requirement" {
  expect not read("1 Above 30000 ft\n1.1 It shall relight.")[0].is_heading
  expect not read("1 Engine not running\n1.1 It shall idle.")[0].is_heading
  expect not read("1 Fuel flow is metered\n2 It shall idle.")[0].is_heading
}

expect read("2 It shall run.\n\n2 It shall stop.") fails Unreadable {
  line: 3,
  fault: :out_of_order,
}

expect read("1.1\n\n1.2 It shall run.") fails Unreadable { line: 1, fault: :no_text }
expect read("It shall run.\n1 Stop.") fails Unreadable { line: 1, fault: :unnumbered_requirement }
expect read("") fails Unreadable { line: 1, fault: :no_requirements }

test "a document has at most 10,000 paragraphs" {
  var document = ""
  for number in 1..=10_000 { document.add("{number} Run.\n") }
  expect read(document).size == 10_000
  expect read("{document}10001 Run.") fails Unreadable { line: 10_001, fault: :too_long }
}

test "no word after the first number is lost" (lines: List<Text>) {
  document = "1 Start.\n{lines.join("\n")}"
  paragraphs = read(document) catch _ { return }
  word_count = paragraphs.sum(paragraph => 1 + unicode.words(paragraph.text).size)
  expect word_count >= unicode.words(document.replace("#", "")).size
}
