// Helpers for the tests of matching and comparing.
import ./comparison { compare, Fate }
import ./edition { Edition, Origins }
import ./matching
import ./outline

// A document of these lines.
pub fn edition_of(lines: [Str]) -> Edition { Edition(outline.read(lines.join("\n")).paragraphs) }

// The old number of each new paragraph, or "new".
pub fn old_numbers(before: Edition, origins: Origins) -> List<Text> {
  origins.map(origin => origin.map(at => before.entries[at].paragraph.number) else "new")
}

// What becomes of each old paragraph, with the matches that are proposed.
pub fn fates(before: [Str], after: [Str]) -> List<Fate> {
  (old_edition, new_edition) = (edition_of(before), edition_of(after))
  compare(old_edition, new_edition, matching.propose(old_edition, new_edition)).fates
}

// The old lines that are changed, leaving out the headings.
pub fn changed_texts(before: [Str], after: [Str]) -> List<Text> {
  var found = List<Text>()
  for at, fate in fates(before, after) {
    if fate is :changed(_) and before[at].ends_with(".") { found.push(before[at]) }
  }

  found
}

// Numbers the paragraphs of an outline in turn. The `first` under a title is followed by others
// that are a `step` apart, and `parts` are those of the latest number.
pub data Numberer { first: Int = 1, step: Int = 1, parts: List<Int> = [] }

// A chapter's depth is 0. A paragraph goes at most one level deeper than the last, whatever it
// asks.
pub fn Numberer.next_at(edit self, depth: Int) -> Text {
  @parts.truncate(depth + 1)
  if @parts.size > depth { @parts[depth] += @step } else { @parts.push(@first) }
  @parts.map(part => "{part}").join(".")
}

test "a sample outline is numbered by its depths" {
  var numberer = Numberer { first: 2, step: 3 }
  expect [0, 1, 1, 3, 0].map(depth => numberer.next_at(depth)) == ["2", "2.2", "2.5", "2.5.2", "5"]
}

pub fn in_order(count: Int) -> List<Int> { List.filled_by(count, at => at) }

pub type Few = Int where 0 <= it <= 3

pub table Title | text: Str                    | is_lead_in: Bool | has_fact: Bool {
  heading       | "Fuel _"                     | false            | false
  unit          | "Oil _ (psi)"                | false            | true
  paragraph     | "Never let _ run."           | false            | true
  lead_in       | "The _ shall:"               | true             | false
  negated       | "The _ shall not:"           | true             | true
  prefixed      | "When _ is unpowered:"       | true             | true
  numbered      | "Above 30000 ft _ shall act" | true             | true
  measured      | "Show _ in kPa:"             | true             | true
}

// Each title comes with its depth.
pub type Titles = List<(Few, Title)> where 1 <= it.size <= 8

// Each title has a requirement of its own, and "Move." follows that of the title at `place`. Past
// the last title, it's under none. Returns the titles that it's under too, outermost first.
pub fn with_mover(titles: [(Few, Title)], place: Int) -> (Edition, List<Int>) {
  var document = "", numberer = Numberer {}, path = List<Int>(), above = List<Int>()
  for at, (depth, title) in titles {
    path.truncate(depth)
    path.push(at)
    name = "q".repeat(at + 1)
    document.add("{numberer.next_at(path.size - 1)} {title.text.replace("_", name)}\n\n")
    document.add("{numberer.next_at(path.size)} Hold {name}.\n")

    // Every title keeps a number free, so that the move renumbers nothing else.
    free = numberer.next_at(path.size)
    if at == place {
      document.add("{free} Move.\n")
      above = path
    }
  }

  if place == titles.size { document.add("99 Move.") }
  (edition_of([document]), above)
}

// Here ⏎ stands for a line break, and ␌ for a form feed.
pub fn exported(text: Str) -> Text { text.replace("⏎", "\n").replace("␌", "\u{c}") }

pub const issue_c = [
  "ECS Issue C⏎1 Fuel⏎1.1 The valve shall close within⏎Page 1 of 3",
  "ECS Issue C⏎50 ms.⏎1.2 The pump shall prime.⏎Page 2 of 3",
  "ECS Issue C⏎1.3 The lamp shall light.⏎Page 3 of 3␌",
].join("␌")

pub const limits = [
  "1.1 The idle limit shall be⏎25 psi.⏎1",
  "1.2 The climb limit shall be⏎40 psi.⏎2",
  "1.3 The cruise limit shall be⏎35 psi.⏎3",
].join("␌")

pub const with_contents = [
  "Engine Specification⏎⏎15 January 2027⏎This shall not be copied.",
  "Contents⏎1 Fuel ..... 3⏎2 Starting in⏎flight ..... 3",
  "1 Fuel⏎1.1 The flow shall be as follows.⏎Idle ..... 300⏎2 Starting in flight⏎2.1 It shall relight.",
].join("␌")

pub const with_appendix = [
  "1.1 The FADEC shall meet Appendix A.⏎1.2 It shall log the limit, as in section A.1.",
  "Appendix A - Limits (psi)⏎A.1 The low limit shall be 25.⏎A.2 The high limit shall be 90.",
].join("␌")
