import ./outline { Unreadable }
import ./samples { exported }

// Each paragraph as "number|text", with a # before a heading.
fn summary(document: Str) -> List<Text> {
  read(exported(document)).outline.paragraphs
    .map(it => "{if it.is_heading { "#" } else { "" }}{it.number}|{it.text}")
}

fn left_out(document: Str) -> List<Text> {
  read(exported(document)).set_aside.items().map(it => "{it.kind} {it.lines} {it.text}")
}

expect left_out("\u{feff}Engine  control⏎⏎ Issue B␌1 Run.")
  == ["front [1] Engine control", "front [3] Issue B"]

expect read("It shall run.\u{c}1 Stop.") fails Unreadable { fault: :unnumbered_requirement, .. }
expect read("\u{c}") fails Unreadable { fault: :no_requirements, .. }

test "a page break is one line break, whatever blank lines are around it" {
  gap = each("␌", "⏎␌", "⏎⏎␌⏎⏎", "␌ ␌")
  expect summary("4.1 It shall use{gap}12 Pumps.") == ["4.1|It shall use 12 Pumps."]
}

// A blank line within a page is still a sign of a new paragraph.
expect summary("4.1 It shall run⏎⏎4.7 Reserved").size == 2

table Gap | text: Str {
  unix    | "\n"
  windows | "\r\n"
  classic | "\r"
  page    | "\u{c}"
  space   | " "
}

test "a refusal names the line that it would without pages" (gaps: List<Gap>) {
  document = "2 Run.{gaps.map(it => it.text).join("")}\u{c}1 Stop."
  _ = outline.read(document) catch plain {
    _ = read(document) catch paged {
      expect paged == plain
      return
    }
  }

  panic("both forms refuse it")
}

test "headers and footers are set aside from the paragraphs that they break" {
  document = samples.issue_c
  expect summary(document) == [
    "#1|Fuel",
    "1.1|The valve shall close within 50 ms.",
    "1.2|The pump shall prime.",
    "1.3|The lamp shall light.",
  ]

  expect left_out(document) == ["running [1, 5, 9] ECS Issue C", "running [4, 8, 11] Page # of 3"]
  expect read(exported(document.replace("1.3", "1.1"))) fails Unreadable {
    line: 10,
    fault: :out_of_order,
  }
}

expect left_out(samples.limits) == ["running [3, 6, 9] #"]
expect left_out("1.1 It shall close.⏎Page 1␌1.2 It shall log.⏎Page 2") == []

test "a line that follows every requirement isn't a footer" {
  sheets = List.filled_by(3, page => {
    List.filled_by(3, at => "{page + 1}.{at + 1} It shall run.⏎Verification: Test").join("⏎")
  })

  expect left_out(sheets.join("␌")) == []
}

test "a line that's a header and a footer is listed once, and may have shall" {
  notice = "This shall not be copied."
  document = ["1.1 Run.", "1.2 Stop.", "1.3 Idle."].map(it => "{notice}⏎{it}⏎⏎{notice}").join("␌")
  expect left_out(document) == ["running [1, 4, 5, 8, 9, 12] {notice}"]
}

// What's set aside from three pages that end in these lines.
fn footer(first: Str, second: Str, third: Str) -> Text {
  document = "1.1 Run.⏎{first}␌1.2 Stop.⏎{second}␌1.3 Idle.⏎{third}"
  read(exported(document)).set_aside.running.map(it => it.text).join("|")
}

test footer {
  "Page 1", "Page", "Page 3"                           => ""
  "Page 1", "Page 2", "Page 3 3"                       => ""
  "Page 1", "2 Page", "Page 3"                         => ""
  " Page  9", "Page\t10", "Page11 "                    => "Page #"
  "Page 09", "Page 10", "Page 11"                      => "Page #"
  "p.1", "p.2", "p.3"                                  => "p.#"
  "-1-", "-2-", "-3-"                                  => "-#-"
  "Rev 2.1, 4-7/9", "Rev 2.1, 4-8/9", "Rev 2.1, 4-9/9" => "Rev 2.1, 4-#/9"
  "Page 1", "Page 3", "Page 5"                         => ""
  "Page 3", "Page 2", "Page 1"                         => ""
  "Page 1 of 1", "Page 2 of 2", "Page 3 of 3"          => ""
  "Page 1", "PAGE 2", "Page 3"                         => ""
  "At 2.5 V", "At 2.6 V", "At 2.7 V"                   => ""
  "At .5 V", "At .6 V", "At .7 V"                      => ""
  "At 1,201 rpm", "At 1,202 rpm", "At 1,203 rpm"       => ""
  "See A.1", "See A.2", "See A.3"                      => ""
  "Id 9223372036854775807", "Id 9223372036854775807", "Id 9223372036854775807" => "Id 9223372036854775807"
}

expect left_out("1.1 Reserved␌1.2 Reserved␌1.3 Reserved") == []

test "a value stays in its paragraph, even if it's the number of its page" {
  document = "1.1 Run.⏎1␌1.2 The count shall be⏎2⏎2␌1.3 It shall stop.⏎3"
  expect summary(document)[1] == "1.2|The count shall be 2"
}

test "the contents and all that's before them are set aside" {
  expect summary(samples.with_contents) == [
    "#1|Fuel",
    "1.1|The flow shall be as follows. Idle ..... 300",
    "#2|Starting in flight",
    "2.1|It shall relight.",
  ]

  expect left_out(samples.with_contents) == [
    "front [1] Engine Specification",
    "front [3] 15 January 2027",
    "front [4] This shall not be copied.",
    "contents [5] Contents",
    "contents [6] 1 Fuel ..... 3",
    "contents [7] 2 Starting in",
    "contents [8] flight ..... 3",
  ]
}

test "contents may cross a page, and what follows their last entry is front text" {
  document = [
    "ECS⏎Contents⏎Issue B⏎TABLE OF  CONTENTS",
    "ECS⏎⏎Foreword\t3⏎1. Fuel and⏎oil\t3",
    "ECS⏎Units are SI.⏎1 Fuel⏎1.1 Run.",
  ].join("␌")

  expect left_out(document) == [
    "running [1, 5, 10] ECS",
    "front [2] Contents",
    "front [3] Issue B",
    "contents [4] TABLE OF CONTENTS",
    "contents [7] Foreword 3",
    "contents [8] 1. Fuel and",
    "contents [9] oil 3",
    "front [11] Units are SI.",
  ]

  expect read(exported(document)).outline.front_text == "Contents Issue B Units are SI."
  expect read(exported(document.replace("are SI", "shall be SI"))) fails Unreadable {
    line: 11,
    fault: :unnumbered_requirement,
  }
}

expect summary("1.1 It shall log the⏎contents⏎of memory.⏎Size ..... 4")
  == ["1.1|It shall log the contents of memory. Size ..... 4"]

test "contents that never end, or would take in a requirement, are refused" {
  rest = each(
    "1 Fuel ..... 2␌2.1 It shall close.",
    "1 Fuel ..... 2⏎1.1 It MUST close ..... 2␌1 Fuel⏎1.1 It must close.",
    "1 Fuel ..... 2␌1.1 It shall be:⏎Idle ..... 300⏎1 rpm is the margin.⏎1.2 Stop.",
    "Fuel ..... 2␌1 Fuel⏎1.1 It shall close in⏎1 s.",
  )

  expect read(exported("ECS⏎Contents⏎{rest}")) fails Unreadable { line: 2, fault: :bad_contents }
}

test "an appendix is a chapter, but only in a paged document" {
  expect summary(samples.with_appendix)[2..]
    == ["#A|Limits (psi)", "A.1|The low limit shall be 25.", "A.2|The high limit shall be 90."]

  expect outline.read(exported(samples.with_appendix)).paragraphs.size == 2
}

// The appendix that a page with this start begins, if any.
fn appendix(start: Str) -> Text {
  summary("1.1 It shall run.␌{start}⏎B.1 It shall stop.").get(1) else ""
}

test appendix {
  "Appendix B Limits"            => "#B|Limits"
  "  annex  b:Limits"            => "#B|Limits"
  "APPENDIX B—LIMITS"            => "#B|LIMITS"
  "Annex B (Normative) Limits"   => "#B|(Normative) Limits"
  "ANNEX B⏎Limits"               => "#B|Limits"
  "Annex B:⏎Limits"              => "#B|Limits"
  "Annex B⏎- Limits"             => "#B|Limits"
  "Annex B⏎-40 °C limits:"       => "B|-40 °C limits:"
  "Annex B - It shall not:"      => "B|It shall not:"
  "Annex B"                      => "#B|"
  "Appendix B lists the limits." => ""
  "Appendix B."                  => ""
  "Appendix B, Table 3"          => ""
  "Appendix B-1"                 => ""
  "Appendix BB"                  => ""
  "Appendix 2 Limits"            => ""
  "Appendix Б"                   => ""
  "Notes⏎Appendix B Limits"      => ""
}

expect summary("1.1 It shall limit speed.␌Appendix A lists the limits.⏎1.2 It shall log.")
  == ["1.1|It shall limit speed. Appendix A lists the limits.", "1.2|It shall log."]

expect summary("ECS⏎1 Run.␌ECS⏎⏎Annex A Go⏎A.1 Stop.␌ECS⏎Annex C Stay⏎C.1 Idle.⏎D.1 Wait.")
  == ["1|Run.", "#A|Go", "A.1|Stop.", "#C|Stay", "C.1|Idle. D.1 Wait."]

expect summary("Contents⏎Annex A ..... 2⏎A.1 Oil ..... 2␌Annex A Limits⏎A.1 Oil")
  == ["#A|Limits", "A.1|Oil"]

expect read(exported("1 Run.␌Annex A")) fails Unreadable { line: 2, fault: :no_text }

test "letters rise, and come after all numbers" {
  rest = each("␌Annex A Oil", "␌Annex B Oil", "⏎B.1 It shall idle.", "⏎4294967295 It shall idle.")
  expect read(exported("1 Run.␌Annex B Fuel⏎B.1 Stop.{rest}")) fails Unreadable {
    line: 4,
    fault: :out_of_order,
  }
}

const chapter_lines: List<Text> = [
  "",
  "_.0 Fuel",
  "_.1 Oil (psi)",
  "_.1 It shall not exceed",
  "_.1.1 It shall meet section",
  "_.1.2 eFADEC shall run.",
  "_.2 V at takeoff.",
  "_.2. The valve shall close",
  "_.5 Rankine at most.",
  "_.7) EGT shall be logged.",
  "  2. Crank",
  "50 ms.",
  "3 It shall stop.",
]

// The paragraphs, or else the refusal.
fn reading(document: Str) -> Text {
  summary(document).join("⏎") catch e { "{e.fault} {e.line}" }
}

test "what's in appendix Q is read as it would be in chapter 4" {
  for title in ["Limits", "It shall:", "These apply."] {
    for first in chapter_lines {
      for second in chapter_lines {
        for third in chapter_lines {
          rest = "{title}⏎{first}⏎{second}⏎{third}⏎_.9 It shall idle."
          expect reading("1 Run.␌Annex Q {rest.replace("_", "Q")}").replace("Q", "4")
            == reading("1 Run.␌4 {rest.replace("_", "4")}")
        }
      }
    }
  }
}

// A reference that's alone at the top of a page can't be told from an appendix.
expect read(exported("1 It shall meet␌Appendix A⏎at 28 V.␌Appendix A - Limits")) fails Unreadable {
  line: 4,
  fault: :out_of_order,
}

test "any text may be a running line, an entry or an appendix's title" (text: Text) {
  document = "{text} 1⏎Contents⏎1 {text}\t2␌{text} 2⏎1 Run.␌{text} 3⏎Annex {text}␌Annex Z{text}"
  paged = read(exported(document)) catch _ { return }
  expect paged.set_aside.items().all(item => not item.text.is_empty())
}
