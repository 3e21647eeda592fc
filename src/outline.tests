// Each paragraph as "number|text", with a # before a heading.
fn summary(document: Str) -> List<Text> {
  read(document).paragraphs.map(p => "{if p.is_heading { "#" } else { "" }}{p.number}|{p.text}")
}

test "a document has a title page, headings and wrapped paragraphs" {
  document = """
    Engine Control Requirements
    Issue B

    # 1. N1 control
    1.1 The FADEC shall limit
        fan speed.

        Note: this includes reverse thrust.

    1.4) A fault shall be logged.
    2 Starting
      2.2 Cycle counts are kept.
    2.3
    The igniter shall fire.
    """

  expect summary(document) == [
    "#1|N1 control",
    "1.1|The FADEC shall limit fan speed. Note: this includes reverse thrust.",
    "1.4|A fault shall be logged.",
    "#2|Starting",
    "2.2|Cycle counts are kept.",
    "2.3|The igniter shall fire.",
  ]
}

expect summary("\u{feff}1 It shall run.\r\n2 It shall stop.\r\n").size == 2
expect summary("1 It shall run\n2 It shall stop") == ["1|It shall run", "2|It shall stop"]
expect summary("1 It shall:\n1.1 run;\n1.2 stop.") == ["1|It shall:", "1.1|run;", "1.2|stop."]
expect summary("1 It shall:\n  1. Run.\n  2. Stop.") == ["1|It shall: 1. Run. 2. Stop."]

// What becomes of the first line of `rest`, after a paragraph 4.1 that has this text.
fn verdict(text: Str, rest: Str) -> Str {
  found = read("4.1 {text}\n{rest}").paragraphs catch e { return e.fault.name }
  if found[0].text == text { "begins" } else { "continues" }
}

// Each rule in outline/openings.stet, with a line that it stops and one that it lets through.
test verdict {
  "It shall:", "  5. Fuel"                         => "continues"
  "It shall:", "  5. Fuel\n5.1 Run."               => "begins"

  "The limits of Table", "4.1.1 shall apply."      => "continues"
  "The limits of Table", "\n4.1.1 shall apply."    => "begins"

  "It shall meet para.", "4.2 at idle."            => "continues"
  "It shall meet para.", "4.2 Category B."         => "mid_sentence"
  "It shall meet para.", "4.2 The pump shall run." => "begins"

  "It shall run", "4.7 EGT shall fall."            => "mid_sentence"
  "It shall run", "4.7 The pump shall run."        => "begins"

  "It shall run.", "12 sensors shall be read."     => "continues"
  "It shall run.", "12 Sensors shall be read."     => "begins"

  "It shall run.", "28 Volts at most."             => "continues"
  "It shall run.", "28 Volts shall be shown."      => "begins"

  "It shall hold", "5 Rankine at most."            => "mid_sentence"
  "It shall hold.", "5 Rankine at most."           => "begins"
}

test "a line that begins with a quantity or a reference continues its paragraph" {
  (first, rest) = each(
    ("It shall act within\n", "50 ms."),
    ("It shall draw under\n", "3 A in flight."),
    ("It shall have\n", "3 channels."),
    ("It shall meet section\n", "2.5. The rest is advice."),
    ("It shall start.\n\n", "3 V is the least supply."),
    ("It shall start.\n\n", "2.5 kg is the limit."),
    ("It shall start.\n\n", "12 sensors shall be read."),
    ("The limit shall be:\n\n", "50"),
  )

  expect summary("2.4 {first}{rest}") == ["2.4|{first.trim()} {rest}"]
}

// The words before a quantity and after it.
const settings: List<(Text, Text)> = [
  ("EGT shall not exceed:", " at takeoff."),
  ("The error shall be within", "."),
  ("It shall not exceed", " and shall be logged."),
  ("The margin shall be:", ". The FADEC shall log it."),
  ("In a climb at or below", ", the FADEC shall open the valve."),
]

// In paragraph 4.1, these are below its number, next to it, in its chapter and far above it.
const values: List<Text> = ["0.5", "3", "4.2", "5", "5.1", "4.5", "12.5", "950"]

const known_units: List<Text> = [
  "°C", "°F", "° C", "℃", "°C/s", "Degrees", "PSI", "psig", "KCAS", "V/s", "W/m²", "N·m", "%/s",
  "Volts", "Seconds", "A", "RPM", "ms", "µs",
]

const unknown_units: List<Text> = ["MMO", "Rankine", "furlongs", "Gs", "SCFM/s"]

// Paragraph 4.1 says this, with each gap between its words filled by `gap`. It has to be read as if
// it were on one line. If `may_refuse`, it can be refused at the line that begins with `value`.
fn expect_whole(sentence: Str, value: Str, may_refuse: Bool, gap: fn(Int) -> Text) {
  var document = "4.1 "
  for at, word in sentence.words().list() { document.add("{word}{gap(at)}") }
  document.add("\n4.2 It shall log each fault.")

  found = summary(document) catch e {
    expect may_refuse and document.lines()[e.line - 1].starts_with(value)
    return
  }

  expect found == ["4.1|{sentence}", "4.2|It shall log each fault."]
}

test "a break before any quantity keeps it in its sentence, or is refused at that line" {
  for (lead, rest) in settings {
    for value in values {
      for unit in known_units + unknown_units {
        for gap in ["\n", "\n\n"] {
          expect_whole("{lead} {value} {unit}{rest}", value, unknown_units.has(unit), at => {
            if at == lead.words().count() - 1 { gap } else { " " }
          })
        }
      }
    }
  }
}

table Gap    | text: Str {
  space      | " "
  line       | "\n"
  blank_line | "\n\n"
}

test "wherever the lines break, a sentence is read whole or refused" (
  picks: (u8, u8, u8),
  gaps: [Gap; 16],
) {
  units = known_units + unknown_units
  (lead, rest) = settings[Int(picks.0) % settings.size]
  (value, unit) = (values[Int(picks.1) % values.size], units[Int(picks.2) % units.size])
  expect_whole("{lead} {value} {unit}{rest}", value, unknown_units.has(unit), at => gaps[at].text)
}

test "numbering with gaps is read, whatever a paragraph begins with" {
  for number in ["4.2", "4.7", "5", "9.3", "250"] {
    for text in [
      "The valve shall close.",
      "EGT shall be logged.",
      "A fault shall be logged.",
      "A/C power shall be used.",
      "N1 shall be held.",
      "KCAS shall be shown.",
      "Volts shall be shown.",
      "Cycle counts are kept.",
      "Heat the probe.",
      "Reserved",
    ] {
      expect summary("4.1 It shall run.\n{number} {text}")[1] == "{number}|{text}"
    }
  }
}

test "a line with an unknown unit is refused in the middle of a sentence" {
  first = each(
    "It shall hold\n5",
    "It shall hold\n\n250",
    "Maximum airspeed:\n5",
    "Maximum airspeed:\n4.5",
    "Limits: 200 kt in climb;\n250",
    "It shall be version:\n7.2.1",
  )

  document = "4.1 {first} Rankine at takeoff.\n5.1 It shall stop."
  expect read(document) fails Unreadable { fault: :mid_sentence, .. }
}

test "a known unit continues its paragraph even after a full stop" {
  rest = each("950 °C at most.", "30 PSI at most.", "28 Volts at most.", "12.5\nV/s at most.")
  expect read("4.1 It shall be limited.\n\n{rest}").paragraphs.size == 1
}

test "a paragraph needs no full stop if the next is plainly a paragraph" {
  document = each(
    "4.1 It shall run\n4.2 EGT shall be logged",
    "4.1 It shall run\n\n9.3 During a start, it shall wait",
    "4.1 It shall run\n\n4.2 Deleted",
    "4.1 It shall run\n\n4.2 A fault shall be logged",
    "4.1 It shall say \"Go.\"\n4.2 Heat the probe.",
    "4.1 It shall be as shown below:\n4.2 A fault shall be logged.",
    "4.1 Reserved\n4.2 N/A",
    "4.1 Run;\n4.5 Stop.",
    "4 It shall record:\n4.3 Hours",
  )

  expect read(document).paragraphs.size == 2
  expect read("4.1 It shall run\n\n{each("7", "7.0")} Starting\n7.1 Crank.").paragraphs.size == 3
}

test "a number of three parts begins a paragraph, whatever its first word" {
  text = each("28 V power shall be used.", "C code shall be checked.", "eFADEC shall run.")
  expect summary("1.1.1 Run.\n1.1.5 {text}") == ["1.1.1|Run.", "1.1.5|{text}"]
}

test "a title that has a number or a negation, or nothing under it, is a requirement" {
  expect not read("1 Above 30000 ft\n1.1 It shall relight.").paragraphs[0].is_heading
  expect not read("1 Engine not running\n1.1 It shall idle.").paragraphs[0].is_heading
  expect not read("1 Fuel flow is metered\n2 It shall idle.").paragraphs[0].is_heading
}

expect read("2 It shall run.\n\n2 It shall stop.") fails Unreadable {
  line: 3,
  fault: :out_of_order,
}

expect read("1.1\n\n1.2 It shall run.") fails Unreadable { line: 1, fault: :no_text }
expect read("It shall run.\n1 Stop.") fails Unreadable { line: 1, fault: :unnumbered_requirement }
expect read("") fails Unreadable { line: 1, fault: :no_requirements }

test "a document has at most 10,000 paragraphs" {
  var document = ""
  for number in 1..=10_000 { document.add("{number} Run.\n") }
  expect read(document).paragraphs.size == 10_000
  expect read("{document}10001 Run.") fails Unreadable { line: 10_001, fault: :too_long }
}

test "no word after the first number is lost" (lines: List<Text>) {
  document = "1 Start.\n{lines.join("\n")}"
  paragraphs = read(document).paragraphs catch _ { return }
  word_count = paragraphs.sum(paragraph => 1 + unicode.words(paragraph.text).size)
  expect word_count >= unicode.words(document.replace("#", "")).size
}

table LineEnd | text: Str {
  unix        | "\n"
  windows     | "\r\n"
  classic     | "\r"
  spaced      | "\n\n"
  page        | "\n\u{c}"
  bare_page   | "\u{c}"
}

table Margin | text: Str {
  flush      | ""
  spaces     | "    "
  tab        | "\t"
}

// Each line with the paragraph's number if it begins one. The lists' last items have the numbers of
// the chapters that follow, and chapter 4 has no title.
const chapters: List<(Text?, Text)> = [
  ("1", "Starting"),
  ("1.1", "It shall:"),
  (none, "  1. Crank"),
  (none, "  2. Fire."),
  ("2", "Oil (psi)"),
  ("2.1", "It shall be 25."),
  ("3", "Fuel"),
  (none, "These apply in flight."),
  ("3.1", "It shall:"),
  (none, "  3. Heat"),
  (none, "  4. Meter"),
  (none, "the fuel."),
  ("4.1", "It shall stop."),
]

test "margins, line endings and page breaks don't change what's read" (
  layouts: [(Margin, LineEnd); 13],
) {
  var plain = "", laid_out = ""
  for at, (number, words) in chapters {
    line = if number is some(label) { "{label} {words}" } else { words }
    plain.add("{line}\n")
    laid_out.add("{layouts[at].0.text}{line}{layouts[at].1.text}")
  }

  expect read(plain).paragraphs.map(it => it.number) == chapters.filter_map(it => it.0)
  expect read(laid_out) == read(plain)
}

const endings: List<Text> = [
  "It shall run.",
  "It shall run",
  "It shall show \"Go.\"",
  "It shall run. (It may idle.)",
  "It shall run. [REQ-12]",
  "It shall run. Verification: Test",
  "It shall run for 5 s",
  "Reserved",
]

// Each is a paragraph's text, and whether it has one under it.
const beginnings: List<(Text, Bool)> = [
  ("The valve shall close.", false),
  ("When it's cold, heat the probe.", false),
  ("EGT shall be logged.", false),
  ("Oil (psi)", true),
  ("Above 9000 ft", true),
]

test "a sentence or a title begins a paragraph, however the last one ends and is numbered" {
  for ending in endings {
    for (text, is_title) in beginnings {
      for point in ["", ".", ")"] {
        for number in ["4.2", "4.7"] {
          var expected: List<Text> = ["4.1", number]
          var document = "4.1{point} {ending}\n{number}{point} {text}\n"
          if is_title {
            expected.push("{number}.1")
            document.add("{number}.1{point} It shall stop.")
          }

          // Out of turn, "4.7." may be the end of a sentence, and "4.7 EGT" may be a quantity.
          found = read(document).paragraphs catch e {
            expect number == "4.7" and (point == "." or text.starts_with("EGT"))
            expect not ends_sentence(ending) and e.line == 2 and e.fault is :mid_sentence
            continue
          }

          expect found.map(it => it.number) == expected
        }
      }
    }
  }
}

test "a number in a name, or at the end of a sentence, doesn't begin a paragraph" {
  (first, rest) = each(
    ("The ARINC\n", "429 Bus shall be used."),
    ("The limits of section\n", "4.5 Fuel Control shall apply."),
    ("The limits in Table\n", "4.5 Speeds shall apply."),
    ("It shall select power level\n", "12. The valve shall close."),
    ("It shall meet section\n", "4.2. The valve shall close."),
    ("IT SHALL USE GAIN\n", "12 AT TAKEOFF."),
    ("A further\n", "4.5 Seconds shall be allowed."),
  )

  expect summary("4.1{each("", ".")} {first}{rest}") == ["4.1|{first.trim()} {rest}"]
}

// The real 4.2 is still to come.
expect read(
  "4.1. It shall use gain\n4.2. The valve shall close.\n4.2. It shall stop."
).paragraphs.size == 2

test "a value that's numbered beneath its own sentence stays in it, or is refused at its line" {
  for (lead, rest) in settings {
    for value in ["4.2", "4.5", "4.75"] {
      for unit in known_units + unknown_units {
        for gap in ["\n", "\n\n"] {
          document = "4 {lead}{gap}{value} {unit}{rest}\n5 It shall log."
          found = summary(document) catch e {
            expect unknown_units.has(unit) and document.lines()[e.line - 1].starts_with(value)
            continue
          }

          expect found == ["4|{lead} {value} {unit}{rest}", "5|It shall log."]
        }
      }
    }
  }
}

test "a list's items may begin with a word that's also a unit" {
  document = each(
    "4 It shall consist of:\n4.1 A pump;\n4.2 A valve.",
    "4 It shall consist of:\n4.10 A pump;\n4.20 A valve.",
    "4 It shall keep counts of:\n4.1 Hours;\n4.2 Cycles.",
    "4 It shall keep counts of:\n4.2 Cycle starts;\n4.3 Cycle stops.",
    "4 It shall be as shown below:\n4.2 A fault shall be logged.\n4.3 Stop.",
  )

  expect read(document).paragraphs.size == 3
}

test "a title that begins without a capital is read, at the start or after a gap" {
  title = each("28 V supply", "eFADEC limits (psi)", "115/200 VAC")
  earlier = each("", "Engine control\n", "1.1 It shall run.\n", "1.1 It shall run\n\n")
  found = read("{earlier}3 {title}\n3.1 The ripple shall be 2 %.").paragraphs
  expect found.last_items(2).map(it => it.number) == ["3", "3.1"]
}

// There's no sentence yet for a quantity to belong to.
expect summary("3 V supply\n3.1 It shall hold.") == ["#3|V supply", "3.1|It shall hold."]

test "wherever the lines break, a paragraph that cites a number beneath it is read whole" (
  picks: (u8, u8),
  breaks: [Bool; 12],
) {
  sentences = [
    "The limits of Table _ shall apply.",
    "The values in _ are to be used.",
    "N1 shall be held per _ and logged.",
    "It shall meet section _ Fuel Control.",
    "It shall follow Figure _ in flight.",
    "For the rest, see _ and the ICD.",
  ]

  cited = ["4.1.1", "4.1.4"][picks.1 % 2]
  sentence = sentences[picks.0 % sentences.size].replace("_", cited)
  expect_whole(sentence, cited, may_refuse: false, at => if breaks[at] { "\n" } else { " " })
}

test "a title may end in a word that can also come before a number" {
  title = each("Software requirements", "Turbine section", "The software", "It shall be able to")
  items = each("4.1 The pump shall run.\n4.2 Stop.", "4.1 Start;\n4.2 Stop.")
  expect read("4 {title}\n{items}").paragraphs.size == 3
}

expect read("4 The software\n4.1 shall start;\n4.2 shall stop.").paragraphs.size == 3

test "what follows 4.0 is read as it would be after 4" {
  first = each("Fuel", "It shall consist of:", "It shall not exceed:", "The limits of Table", "Run")
  rest = each("4.1 A pump;\n4.2 A valve.", "4.5 Seconds.", "4.1 start;\n4.2 stop.", "4.3 Speeds.")
  (plain, zeroed) =
    (summary("4 {first}\n{rest}") catch _ { [] }, summary("4.0 {first}\n{rest}") catch _ { [] })
  expect zeroed.map(it => it.replace("4.0|", "4|")) == plain
}

test "a 4.0 can be a heading under a heading 4, but not as the first item of a list" {
  expect summary("4 Fuel\n4.0 Run\n\n4.1 Stop.") == ["#4|Fuel", "#4.0|Run", "4.1|Stop."]
  expect summary("4 It shall:\n4.0 Run\n\n4.1 Stop.") == ["4|It shall:", "4.0|Run", "4.1|Stop."]
}

test "the front text is all that comes before the first number" {
  expect read("\u{feff}Engine  control\n\n Issue B\n1 Run.").front_text == "Engine control Issue B"
  expect read("\n1 Run.").front_text == ""
}

test "a line may break between a figure's label and its number" {
  label = each("Fig.", "(FIG.", "Figs.", "Figure", "Table")
  rest = each("3.2.", "3.2 at idle.", "3.2). The pump shall run.", "3.1.", "4.1 shall apply.")
  expect summary("3.1 It shall follow {label}\n{rest}\n3.2 Stop.")
    == ["3.1|It shall follow {label} {rest}", "3.2|Stop."]
}

expect summary("3.1 See the fig.\n3.2 Stop.") == ["3.1|See the fig.", "3.2|Stop."]

test "a line may break between an abbreviation and the next paragraph's number" {
  word = each("para.", "Sec.", "Ref.", "No.", "i.e.", "e.g.")
  expect summary("1.1 The FADEC shall meet {word}\n1.2 at idle.\n1.2 The pump shall prime.")
    == ["1.1|The FADEC shall meet {word} 1.2 at idle.", "1.2|The pump shall prime."]
}

expect summary(
  "1.1 It shall answer Yes or No.\n1.2 It shall close within 5 sec.\n2 Oil\n2.1 The pump shall prime."
).size == 4

test "a line that could be a paragraph or go on from an abbreviation is refused" {
  document =
    "3.1 It shall monitor the No.\n4 Bearing temperature.\n6 Oil\n6.1 The pump shall prime."
  expect read(document) fails Unreadable { line: 2, fault: :mid_sentence }
}

const abbreviations: List<Text> = [
  "para.", "(para.", "Paras.", "PARA.", "Sec.", "sec.", "Sect.", "Ref.", "ref.", "No.", "Nos.",
  "i.e.", "e.g.", "(e.g.", "cf.", "Fig.", "Eq.",
]

// In paragraph 4.1, these are before it, beneath it, next to it, in its chapter and beyond it.
const cited_numbers: List<Text> = ["2", "3.2", "4.1", "4.1.1", "4.2", "4.7.2", "5", "5.1", "8.5.2"]

test "a break after any abbreviation keeps its sentence whole, or is refused if a capital follows" {
  rests = [
    " at idle.", " shall apply.", ".", ") in flight.", " Category B.", ". It shall log.", " V.",
  ]
  for word in abbreviations {
    for number in cited_numbers {
      for rest in rests {
        for gap in ["\n", "\n\n"] {
          may_refuse = rest != rest.lower_ascii()
          sentence = "It shall meet {word} {number}{rest}"

          // Here a sentence may well have ended, and the next paragraph begun.
          if word is "No." | "sec." | "Fig."
              and number is "4.1.1" | "5.1"
              and rest is " Category B." {
            continue
          }

          expect_whole(sentence, number, may_refuse, at => if at == 3 { gap } else { " " })
        }
      }
    }
  }
}

test "a paragraph is still found after a sentence that ends in an abbreviation" {
  for ending in ["close within 5 sec.", "answer Yes or No.", "show No.", "count per sec."] {
    for next in [
      "4.2 Log it.",
      "4.1.1 EGT shall fall.",
      "4.7 The pump shall run.",
      "7 Oil\n7.1 Run.",
    ] {
      expect summary("4.1 It shall {ending}\n{next}").size == 1 + next.lines().size
    }
  }

  for ending in ["close within 5 sec.", "answer Yes or No."] {
    for next in ["5 Log it.", "9.3 Log it.", "4.2 log it.", "4.7.1 28 V power shall be used."] {
      expect summary("4.1 It shall {ending}\n{next}").size == 2
    }
  }
}

// The second break makes the first line look like a title.
expect summary("3.1 It shall read the No.\n4 bearing to within\n4.5 °C.").size == 1
