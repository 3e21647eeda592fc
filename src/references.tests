fn cited(text: Str, numbering: Numbering = :plain) -> List<Text> {
  var wording = tokens.read(text, numbering)
  mark(edit wording, numbering)
  wording.filter(token => token.kind is :reference).map(token => token.text)
}

expect cited("Limit N1 (section 3.2) to 105 %.") == ["3.2"]
expect cited("Section 4 applies. See 3.1, §5 and para. 6.1.") == ["4", "3.1", "5", "6.1"]
expect cited("Meet sections 3.1, 3.2, and 4 of this document.") == ["3.1", "3.2", "4"]
expect cited("Act per 3.2.1 and 3.2.4.") == ["3.2.1", "3.2.4"]
expect cited("Follow section 3.2 and 4 retries.") == ["3.2"]
expect cited("Follow sections 3.2 and 3.3 to 2.5 s.") == ["3.2", "3.3"]
expect cited("Overspeed limits (3.2.1, 3.2.2) apply.") == ["3.2.1", "3.2.2"]
expect cited("Requirements of 3.2 apply to it, as do the requirements of 3.3.") == ["3.3"]
expect cited("Use the ARINC 429 bus (see 3.1) in manual mode (see 3.2).") == ["3.1", "3.2"]
expect cited("Above FL300 (see 3.1), follow this specification, section 3.2.") == ["3.1", "3.2"]

test "quantities and other documents' sections aren't references" {
  text = each(
    "Use a gain of 1.2.",
    "Settle in 1.2 at most.",
    "The input shall see 2.5 V.",
    "The crew shall see 2 warnings.",
    "In each section 2 probes are fitted.",
    "Meet section 8 of DO-160G.",
    "Meet sections 7 and 8 in the ICD.",
    "Meet DO-160G, Section 8.",
    "Meet 14 CFR §33.28.",
    "Use a gain (1.2).",
    "Meet power requirements of 2.5 kVA.",
    "Report a version of 3.2.1.",
    "Load the software (3.2.1).",
    "Report the version of the FADEC (3.2.1).",
    "Linux (3.2.1) is used.",
    "Use the compiler (3.2.1 or later).",
    "Meet the Boeing requirements of 3.2.1.",
    "Comply with XYZ (see 3.2.1).",
    "Meet FADEC section 3.2.1.",
    "Meet section 3.2.1 in the flight test matrix.",
    "Meet section 3.2.1 in each referenced document.",
    "Meet the limit (section 3.2.1) of the ICD.",
  )

  expect cited(text) == []
}

test "a quantity is never a reference, whether or not its unit is known" {
  for unit in ["V", "kVAr", "attempts", "MMO"] {
    for value in ["3", "3.5"] {
      for verb in [
        "shall see", "must see", "will see", "shall not see", "shall never see", "can see",
      ] {
        expect cited("The input {verb} {value} {unit}.") == []
      }

      for part in ["fan", "compressor", "combustor", "turbine", "hot", "exhaust"] {
        expect cited("In the {part} section {value} {unit} shall be allowed.") == []
      }

      for list in ["sections 2 and 4", "paragraphs 2.1 or 4.1", "clauses 2.1.1 to 4.1.1"] {
        expect cited("As in {list}, {value} {unit} shall be allowed.") == cited("As in {list}.")
      }
    }

    expect cited("Meet sections 2.1, 2.2 and 3 {unit} more.") == ["2.1", "2.2"]
  }
}

expect cited("Sections 2, 3 and 4 apply, and paragraphs 2.1 to 2.3, 3.1 and 4.1.1 apply.")
  == ["2", "3", "4", "2.1", "2.3", "3.1", "4.1.1"]

expect cited("The pilot shall see 3.2.1, and the turbine section 3.2.2.") == ["3.2.1", "3.2.2"]

fn lettered(text: Str) -> Text { cited(text, :lettered).join(" ") }

test lettered {
  "Meet Appendix A, ANNEX B and section C."        => "A B C"
  "Meet Appendices A, B and C, and see Annex D.1." => "A B C D.1"
  "Meet sections 3 and A.1, and Annexes B to D."   => "3 A.1 B D"
  "Meet Appendix A, section A.1."                  => "A A.1"
  "Meet section A.1 of Appendix A."                => "A.1 A"
  "Meet section A.1 of Appendix B."                => "B"
  "Meet Appendix A, section 3.1."                  => "A"
  "Meet section A.1 of Appendix A of the ICD."     => ""
  "Meet ICD Appendix A, section A.1."              => ""
  "Meet DO-160G, Annex A, and FADEC Appendix B."   => ""
  "Meet Appendix 3, Table A.1 and type A."         => ""
  "In this section a fault is logged."             => ""
}

expect cited("Meet Appendix A and section A.1.") == []

test "a letter is cited just where a chapter's number would be" {
  befores = [
    "Meet section",
    "Meet §",
    "Meet para.",
    "Meet sections 2 and",
    "See",
    "It shall see",
    "Act per",
    "Act in",
    "Meet the requirements of",
    "Hold the limit (",
    "Use Table",
    "Use version",
    "Meet ICD section",
    "Meet DO-160G (see",
    "In the turbine section",
    "In each section",
  ]

  for before in befores {
    for number in ["_", "_.1", "_.1.2"] {
      for after in [".", ").", " of the ICD.", " of this document.", " in flight.", " and _.3."] {
        text = "{before} {number}{after}"
        expect cited(text.replace("_", "Q"), :lettered).map(it => it.replace("Q", "4"))
          == cited(text.replace("_", "4"))
      }
    }
  }
}

fn with_tables(text: Str, numbering: Numbering) -> List<Token> {
  var wording = tokens.read(text, numbering)
  mark(edit wording, numbering)
  mark_tables(edit wording, numbering)
  wording
}

fn tables(text: Str) -> Text {
  wording = with_tables(text, :lettered)
  var found = List<Text>()
  for at, token in wording {
    if token.kind is :serial { found.push(wording[at - 1].text + token.text) }
  }

  found.join(" ")
}

test tables {
  "Meet Table 3-1, FIGURE 3.4, fig. 12-10 and Fig.A.2." => "3-1 3.4 12-10 A.2"
  "Meet table 3‑1, Table 3–2 and Table B- 3."           => "3-1 3-2 B-3"
  "Meet Figure 3-1a and Figure 3.2(b)."                 => "3-1 3.2"
  "Tables 3-1, 3-2, and A-1 apply."                     => "3-1 3-2 A-1"
  "Figs. 3.1 to 3.4 or 4.1 apply."                      => "3.1 3.4 4.1"
  "Meet Tables 3-1–3-4 and Figures 3.1-3.4."            => "3-1 3-4 3.1 3.4"
  "Meet Tables 3-1 and 3.2, and Table 4-1 or 4-2."      => "3-1 3.2 4-1 4-2"
  "Meet Tables 3-1 and 3-3 through 3-5."                => "3-1 3-3 3-5"
  "Meet Table A-1 of Appendix A."                       => "A-1"
  "Meet Appendix A, Table A-1."                         => "A-1"
  "Limit the gain in Tables 3-1 and 3-2 to 3.5."        => "3-1 3-2"
  "Limit the gain in Table 3.1 to 3.5."                 => "3.1"
  "Use the lower of Table 3.1 and 3.5."                 => "3.1"
}

expect with_tables("Meet Table A-1.", :plain) == tokens.read("Meet Table A-1.")

test "a table is found in a caption or a sentence, whatever words are around it" {
  text = each(
    "Table _ RPM limits",
    "Figure _ A typical start",
    "TABLE _ IN-FLIGHT LIMITS",
    "Table _ - 28 V limits",
    "IDLE 300 PPH TABLE _ Flow limits",
    "Mode Manual Table _: Flow limits",
    "Valve OPEN Table _. Flow limits",
    "Meet the ICD. Table _ Flow limits",
    "THE FADEC SHALL HOLD THE STANDARD FLOW OF TABLE _ IN ALL MODES.",
    "Read the LVDT (see Table _).",
    "Act IAW Table _.",
    "Meet each Table _ limit.",
    "Store Table _ in memory.",
    "Follow Table _ in manual mode.",
    "Follow Figure _ from idle to takeoff.",
    "Meet Table _ of this document.",
    "Meet Table _ in section 3.2.",
    "Hold the limit (Table _) of the pump.",
  )

  number = each("3-1", "3.1", "C-1", "C.1")
  expect tables(text.replace("_", number)) == number
}

test "numbers that name no chapter's table, and other documents' tables, aren't marked" {
  text = each(
    "Meet Table 7, Table A, Table a-1 and Table 3-A.",
    "Meet Table 3.2.1, Table 3-1-2, Table 3.2-1 and Table 3-1.2.",
    "Meet timetable 3-1 and Equation 3-1.",
    "Read the table. 3-5 tries are allowed.",
    "Read each table 3-5 times.",
    "Read the table 3.5 seconds later.",
    "Noise Figure 3.5 dB",
    "Meet Table 3-1 of the ICD.",
    "Meet Tables 3-1 and 3-2 of the test report.",
    "Meet Table 3-1 in DO-160G.",
    "Meet Table 3-1 in the AMM.",
    "Meet Figure 3-1 from the installation manual.",
    "Meet Table 3-1 in section 3 of the ICD.",
    "Meet the limit (Table 3-1) of the ICD.",
    "Meet DO-160G Table 4-1 Category B.",
    "Meet DO-160G, section 4, Table 4-1.",
    "Meet ICD Appendix A, Table A-1.",
    "Meet the manual (see Fig. 3-1).",
    "Meet the manual, Table 3-1. The pump shall run.",
    "Meet AMM Table 3-1.",
  )

  expect with_tables(text, :lettered) == tokens.read(text, :lettered)
}

test "a quantity after a list of tables isn't one of them, whether or not its unit is known" {
  for list in ["Table 3-1", "Table 3.1", "Tables 3-1 and 3-2", "Figures 3.1 or 3.2"] {
    for link in [",", " and", " to", " -"] {
      for quantity in ["3.5 V", "3-5 %", "3.5 kVAr", "3-5 attempts"] {
        found = tables("Use {list}{link} {quantity}.")
        expect not found.contains("5")
        if link != " -" { expect found == tables("Use {list}.") }
      }
    }
  }
}

test "marking tables loses no character, and changes nothing without a label" (picks: List<u8>) {
  pieces = [
    "Table ", "Tables 3-1", "Figs. A.2", "3", "3.1", "4-2", "A", "-", ".", ", ", " and ", " of ",
    " in ", " ICD ", " V ", ")", " section ",
  ]

  text = picks.map(pick => pieces[Int(pick) % pieces.size]).join("")
  expect with_tables(text, :lettered).map(it => it.text).join("") == text.replace(" ", "")

  unlabeled = text.replace("Table", "Cable").replace("Fig", "Rig")
  var plain = tokens.read(unlabeled, :lettered)
  mark(edit plain, :lettered)
  expect with_tables(unlabeled, :lettered) == plain
}

// The first part of each number that's this document's.
fn own_numbers(text: Str) -> List<Text> {
  with_tables(text, :lettered).filter(token => token.kind is :reference).map(token => token.text)
}

// Each # is a number, and the Bool says whether it's this document's.
const citations: List<(Text, Bool)> = [
  ("#", true),
  ("# in flight", true),
  ("# of this document", true),
  ("the limit (#)", true),
  ("# of the ICD", false),
  ("# in DO-160G", false),
  ("# from the installation manual", false),
  ("the limit (#) of the ICD", false),
  ("AMM #", false),
  ("DO-160G, #", false),
  ("the installation manual, #", false),
]

test "whose number it is depends on no part's letter, and on no later sentence" {
  for (setting, is_own) in citations {
    for cited in [
      "Figure 3-1_",
      "Table 3.1_",
      "Figs. 3-1_ and 3-2_",
      "section 3.2_",
      "sections 3.1_ and 3.2_",
    ] {
      for part in ["", "a", "B", "(a)", " (iv)", "(b)(2)", ".c", "(a) and (b)", "a, b or d"] {
        for next in [
          "",
          " Faults shall be logged.",
          " Log faults.",
          " N1 is logged 3 times.",
          " See to it.",
        ] {
          text = "It shall meet {setting.replace("#", cited.replace("_", part))}.{next}"
          expect (text, own_numbers(text).size) == (text, if is_own { cited.count("_") } else { 0 })
        }
      }
    }
  }
}

test "a table that ends a sentence without shall is still another document's" {
  next = each("Faults shall be logged.", "Log faults.", "N1 is logged 3 times.")
  expect own_numbers("Meet AMM Table 3-1. {next}") == []
}

expect own_numbers("Meet Figures 3-1A and 3-2A of the ICD.") == []
expect own_numbers("It shall act. Valve OPEN Table 3-1. Flow limits Idle 300 pph.") == ["3"]

test "brackets that have only a document's name or number say whose number it is" {
  cited = each("Table 3-1", "Figure 3.1(a)", "section 3.2")
  for other in ["(DO-160G)", "(ICD Rev B)", "in [2]", "from [12]"] {
    expect own_numbers("It shall meet {cited} {other}.") == []
  }

  for aside in [
    "(continued)", "(EGT)", "(Manual)", "(ARINC 429 labels)", "[REQ-12]", "(see the ICD)",
  ] {
    expect own_numbers("It shall meet {cited} {aside}.").size == 1
  }
}

fn named(text: Str) -> Text {
  cited_in(with_tables(text, :plain))
    .map(it => "{it.label?.name else "section"} {it.number}")
    .join(", ")
}

test named {
  "Meet Table 7, section 2 and Fig. 3-1a."    => "tabular 7, section 2, figure 3-1"
  "Meet Tables 7, 3-1 and 9."                 => "tabular 7, tabular 3-1, tabular 9"
  "Meet Tables 3-1 and 7."                    => "tabular 3-1, tabular 7"
  "Meet Tables 3-1-3-4 and 3-5."              => "tabular 3-1, tabular 3-4, tabular 3-5"
  "Meet Table 3-1-2."                         => "tabular 3-1-2"
  "Table 3-1 - 28 V limits"                   => "tabular 3-1"
  "Manual Table 3-1 Flow, Table 7"            => "tabular 3-1, tabular 7"
  "Meet Table 3.2-1 and TABLE IV."            => "tabular 3.2-1, tabular IV"
  "Meet Table A-1 and Figure B.2."            => "tabular A-1, figure B.2"
  "Table 3.2.1 Flow limits"                   => "tabular 3.2.1"
  "Table 7. 28 V limits"                      => "tabular 7"
  "Meet Table 7, 3 times."                    => "tabular 7"
  "Use Table 3-1 and 5 of the sensors."       => "tabular 3-1"
  "Read each table 3 times."                  => ""
  "Meet Tables 7 and 8 of the ICD."           => ""
  "Meet AMM Table 7. Faults shall be logged." => ""
}
