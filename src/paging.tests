// Exports one document in many ways, and checks the rules that must hold for all of them.
import random
import ./comparison
import ./edition { Edition }
import ./matching
import ./pages { Paged }

// In these, @ is the appendix's letter.
const paragraphs: List<(Text, Text)> = [
  ("1", "Fuel"),
  ("1.1", "The valve shall close within 50 ms of a trip."),
  ("1.2", "The pump must not exceed 3 bar, as in section @.2 of this document."),
  ("2", "Starting"),
  ("2.1", "The FADEC shall meet Appendix @ at 28 V and below."),
  ("@", "Limits (psi)"),
  ("@.1", "The low limit is 25 at idle."),
  ("@.2", "The high limit will never pass 90 kPa in flight."),
]

// The pages of the body, with lines and pages that break between any words of a requirement.
fn body(edit rng: random.Rng) -> List<Text> {
  var text = ""
  for (number, words) in paragraphs {
    text.add(if number == "@" { "\u{c}Appendix @ -" } else { number })
    for at, word in words.words().list() {
      // A page that began with just "Appendix A" would begin an appendix.
      may_break = at > 0 and words.ends_with(".") and not text.ends_with("Appendix @")
      text.add(if may_break { [" ", " ", " ", " ", " ", "\n", "\u{c}"][rng.below(7)] } else { " " })
      text.add(word)
    }

    text.add(["\n", "\n\n", "\u{c}"][rng.below(3)])
  }

  text.split('\u{c}').map(it => copy it)
}

// A cover, contents and the body, with running lines, page numbers and a letter of their own.
fn exported(edit rng: random.Rng, edit_text: fn(Str) -> Text) -> Text {
  (issue, first_page) = (rng.below(9), rng.below(30))
  letter = ["A", "B", "C", "I", "V"][rng.below(5)]
  front: List<Text> = [
    "Engine control\n{issue + 1} May 2027\nThis shall not be copied.",
    "Contents\n1 Fuel ... {rng.below(9)}\n2 Starting\t{rng.below(9)}\nAppendix @ Limits ... 9",
  ]

  sheets = front + body(edit rng)
  List
    .filled_by(sheets.size, at => {
      (above, below) = (["", "\n"][rng.below(2)], ["", "\n", "\r\n"][rng.below(3)])
      text = edit_text(sheets[at]).replace("@", letter)
      "ECS  Issue {issue}\n{above}{text}\n{below}Private\n{first_page + at}{above}"
    })
    .join("\u{c}")
}

// The numbers of the paragraphs that aren't kept.
fn in_doubt(first: Str, second: Str) -> List<Text> {
  before = Edition(pages.read(first).outline.paragraphs, [], :lettered)
  after = Edition(pages.read(second).outline.paragraphs, [], :lettered)
  expect before.entries.size == paragraphs.size and after.entries.size == paragraphs.size

  var found = List<Text>()
  for at, fate in comparison.compare(before, after, matching.propose(before, after)).fates {
    if fate is not :kept(_) { found.push(paragraphs[at].0) }
  }

  found
}

test "new pages, running lines, contents and letters alone make nothing doubtful" {
  var rng = random.new(1)
  for _ in 0..500 {
    expect in_doubt(exported(edit rng, it => it), exported(edit rng, it => it)) == []
  }
}

test "a changed number, unit or negation is doubtful, wherever the pages break" {
  (was, now, number) = each(
    ("50", "51", "1.1"),
    ("ms", "s", "1.1"),
    ("not", "", "1.2"),
    ("bar", "psi", "1.2"),
    ("28", "29", "2.1"),
    ("25", "26", "@.1"),
    ("never", "always", "@.2"),
  )

  var rng = random.new(2)
  for _ in 0..100 {
    first = exported(edit rng, it => it)
    expect in_doubt(first, exported(edit rng, it => it.replace(was, now))) == [number]
  }
}

// Checks that the lines which aren't set aside are just the paragraphs, word for word.
fn expect_nothing_lost(document: Str, paged: Paged) {
  var text: Text = document
  for line_end in ["\r\n", "\n\u{c}", "\u{c}\n", "\u{c}"] { text = text.replace(line_end, "\n") }
  var lines = text.lines().map(line => line.words().list().join(" ")), last = 0
  for item in paged.set_aside.items() {
    expect item.lines[0] > last and item.lines.is_sorted()
    last = item.lines[0]
    for number in item.lines {
      (start, end) = item.text.cut('#')
      line = lines[number - 1]
      expect not line.is_empty()
      expect if end is some(rest) {
        line.starts_with(start) and line.ends_with(rest)
      } else {
        line == start
      }

      lines[number - 1] = ""
    }
  }

  written = paged.outline.paragraphs.map(it => {
    "{if it.number is "A" | "B" { "Annex" } else { "" }} {it.number} {it.text}"
  })

  expect lines.join(" ").words().list() == written.join(" ").words().list()
}

const scraps: List<Text> = [
  "", " ", "ECS", "Contents", "1 Fuel ... 2", "Oil\t7", "1 Fuel", "1.1 It shall run.", "2 Stop.",
  "50 ms.", "3", "Annex A Oil", "A.1 Idle.", "Annex B", "B.1 Wait.",
]

test "each line is in a paragraph or set aside, and never both" {
  var rng = random.new(3), kinds = Map<Text, Int>()
  for _ in 0..20_000 {
    var document = "", next = 0
    for page in 0..1 + rng.below(6) {
      if rng.below(4) > 0 { document.add("ECS\n") }
      for _ in 0..rng.below(4) {
        next += [0, 1, 1, 1, 1, 2, 3][rng.below(7)]
        document.add("{scraps[next % scraps.size]}{["\n", "\r\n", "\n\n"][rng.below(3)]}")
      }

      if rng.below(4) > 0 { document.add("Page {page + 1}") }
      document.add(["\u{c}", "\n\u{c}", "\u{c}\n"][rng.below(3)])
    }

    paged = pages.read(document) catch _ { continue }
    expect_nothing_lost(document, paged)
    for item in paged.set_aside.items() { kinds.increment(item.kind.name) }
  }

  expect kinds.size == 3 and kinds.all((_, count) => count > 500)
}
