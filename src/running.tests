// Compares the running lines with a slow model of the rule.
import random

// `word` picks the text around the line's two numbers.
data Plain { word: Int, numbers: [Int; 2], number: Int, page: Int }

fn Plain.text(self) -> Text {
  [first, second] = @numbers
  if @word == 0 { "Page {first} of {second}" } else { "{first} Page of {second}" }
}

// Whether they differ only in the number at `counter`, which rises with the pages, or not at all.
fn is_copy(one: Plain, other: Plain, counter: Int?) -> Bool {
  one.word == other.word and [0, 1].all(at => {
    other.numbers[at] - one.numbers[at] == if counter == at { other.page - one.page } else { 0 }
  })
}

// `edges` has the first line of each page, or the last.
fn is_running(line: Plain, edges: [Plain], pages: [List<Plain>]) -> Bool {
  counters: List<Int?> = [none, 0, 1]
  counters.any(counter => {
    count = edges.count(it => is_copy(line, it, counter))
    count >= 3
      and 2 * count > pages.count(page => not page.is_empty())
      and pages.all(page => page.count(it => is_copy(line, it, counter)) < 3)
  })
}

// The numbers of the lines that are running.
fn modeled(pages: [List<Plain>]) -> List<Int> {
  var found = List<Int>()
  loop {
    left = pages.map(page => page.filter(line => not found.has(line.number)))
    size = found.size
    for edges in [left.filter_map(page => page.first()), left.filter_map(page => page.last())] {
      for line in edges {
        if is_running(line, edges, pages) { found.push_unique(line.number) }
      }
    }

    if found.size == size { return found.sorted() }
  }
}

// Most pages follow one layout, with lines that are left out, added or changed here and there.
fn drawn(edit rng: random.Rng) -> List<List<Plain>> {
  layout = List.filled_by(1 + rng.below(5), _ => (Int(rng.below(2)), Int(rng.below(4))))
  var pages = List<List<Plain>>(), number = 0
  for page in 0..2 + rng.below(7) {
    var lines = List<Plain>()
    for (word, rising) in layout {
      for _ in 0..[0, 1, 1, 1, 1, 1, 1, 2][rng.below(8)] {
        var numbers: [Int; 2] = [2, 2]
        if rising < 2 { numbers[rising] = page }
        if rng.below(6) == 0 { numbers[rng.below(2)] = rng.below(5) }
        number += 1
        lines.push(Plain { word, numbers, number, page })
      }
    }

    pages.push(lines)
  }

  pages
}

test "the running lines are the model's, and every other line is left" {
  var rng = random.new(1), with_any = 0
  for _ in 0..5_000 {
    pages = drawn(edit rng)
    plain = pages.flat_map(page => page)
    texts = plain.map(it => it.text())
    var lines = List<Line>()
    for at, it in plain {
      lines.push(Line { number: it.number, text: texts[at], page: it.page })
    }

    (found, expected) = (separate(lines), modeled(pages))
    expect found.running.flat_map(it => it.lines).sorted() == expected
    expect found.rest == lines.filter(line => not expected.has(line.number))
    if not expected.is_empty() { with_any += 1 }
  }

  expect 1_000 < with_any < 4_000
}
