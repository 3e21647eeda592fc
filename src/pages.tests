import ./outline { Unreadable }
import ./samples { exported }

// Each paragraph as "number|text", with a # before a heading.
fn summary(document: Str) -> List<Text> {
  read(exported(document)).outline.paragraphs
    .map(it => "{if it.is_heading { "#" } else { "" }}{it.number}|{it.text}")
}

fn left_out(document: Str) -> List<Text> {
  read(exported(document)).set_aside.items().map(it => "{it.kind} {it.lines} {it.text}")
}

expect left_out("\u{feff}Engine  control⏎⏎ Issue B␌1 Run.")
  == ["front [1] Engine control", "front [3] Issue B"]

expect read("It shall run.\u{c}1 Stop.") fails Unreadable { fault: :unnumbered_requirement, .. }
expect read("\u{c}") fails Unreadable { fault: :no_requirements, .. }

test "a page break is one line break, whatever blank lines are around it" {
  gap = each("␌", "⏎␌", "⏎⏎␌⏎⏎", "␌ ␌")
  expect summary("4.1 It shall use{gap}12 Pumps.") == ["4.1|It shall use 12 Pumps."]
}

// A blank line within a page is still a sign of a new paragraph.
expect summary("4.1 It shall run⏎⏎4.7 Reserved").size == 2

table Gap | text: Str {
  unix    | "\n"
  windows | "\r\n"
  classic | "\r"
  page    | "\u{c}"
  space   | " "
}

test "a refusal names the line that it would without pages" (gaps: List<Gap>) {
  document = "2 Run.{gaps.map(it => it.text).join("")}\u{c}1 Stop."
  _ = outline.read(document) catch plain {
    _ = read(document) catch paged {
      expect paged == plain
      return
    }
  }

  panic("both forms refuse it")
}
