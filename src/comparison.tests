// Renumbering, moves, changed limits and marks. The other tests of comparing are by subject, in
// titles.tests, lead_ins.tests, following.tests and point_zero.tests.
import random
import ./samples { edition_of, fates, Few, in_order, Numberer, Titles, with_mover }

test "each old paragraph is kept, changed, split or deleted" {
  before = [
    "1 The pump shall deliver oil.",
    "2 The valve shall close in 50 ms.",
    "3 The unit shall log a fault and light the lamp.",
    "4 The probe shall be heated.",
  ]

  after = [
    "1 The valve shall close in 50 s.",
    "2 The unit shall log a fault.",
    "3 The unit shall light the lamp.",
    "4 The pump shall\ndeliver oil.",
  ]

  expect fates(before, after) == [:kept(3), :changed(0), :split([1, 2]), :deleted]
}

type Subject = pump | valve | probe
type Unit = ms | s | furlongs

// There are few values, so that paragraphs are often twins, and a limit often equals a paragraph's
// number. `cites` is a position in the document.
data Sentence { subject: Subject, is_negated: Bool, limit: Few, unit: Unit, cites: Few? }

// Writes the sentences in this order. `number` gives the paragraph's number for a place in it.
fn written(sentences: [Sentence], order: [Int], number: fn(Int) -> Text) -> Edition {
  var document = ""
  for place, at in order {
    it = sentences[at]
    verb = if it.is_negated { "shall not" } else { "shall" }
    document.add("{number(place)} The {it.subject} {verb} act in {it.limit} {it.unit}")
    if it.cites is some(cited) and order.find(cited) is some(cited_place) {
      document.add(", as in section {number(cited_place)}")
    }

    document.add(".\n")
  }

  edition_of([document])
}

test "renumbering alone keeps every paragraph" (first: Sentence, rest: List<Sentence>, gap: Few) {
  sentences = [first] + rest
  before = written(sentences, in_order(sentences.size), place => "{place + 1}")
  after = written(sentences, in_order(sentences.size), place => "7.{place * (gap + 1) + 2}")
  found = compare(before, after, matching.propose(before, after)).fates
  expect found == List.filled_by(sentences.size, at => Fate.kept(at))
}

table Phrase | text: Str {
  heading    | "Fuel"
  unit       | "Oil (psi)"
  lead_in    | "Above 30000 ft it shall:"
  paragraph  | "These apply on two engines."
  citing     | "It shall meet section _."
  bare       | "It shall act per _."
  introduces | "As in section _, it shall:"
}

// There are few phrases, so that most paragraphs have twins. `cites` is a position in the document.
data Line { depth: Few, phrase: Phrase, cites: u8 }
type Lines = List<Line> where 1 <= it.size <= 14

// `step` is the distance between one paragraph's number and its next sibling's.
fn numbered(lines: [Line], prefix: Str, first: Int, step: Int) -> Edition {
  var numberer = Numberer { first, step }
  numbers = lines.map(line => prefix + numberer.next_at(line.depth))
  var document = ""
  for at, line in lines {
    has_children = numbers.get(at + 1)?.starts_with("{numbers[at]}.") == true
    text = line.phrase.text.replace("_", numbers[line.cites % lines.size])
    document.add(
      "{numbers[at]} {text}{if has_children or text.ends_with(".") { "" } else { " X." }}\n\n"
    )
  }

  edition_of([document])
}

test "renumbering alone keeps every paragraph of an outline, even among twins" (
  lines: Lines,
  chapter: Few,
  first: Few,
  gap: Few,
) {
  // "per 7.7.1" is plainly a reference, but the "per 1" that it may become isn't.
  before = numbered(lines, if lines.any(it => it.phrase is :bare) { "7.7." } else { "" }, 1, 1)
  after = numbered(lines, if chapter == 0 { "" } else { "{chapter}." }, first + 1, gap + 1)
  in_place = List.filled_by(lines.size, at => Fate.kept(at))
  expect compare(before, after, matching.propose(before, after)).fates == in_place
  expect compare(after, before, matching.propose(after, before)).fates == in_place
}

test "a requirement that's renumbered into a heading is kept, and so is what's under it" {
  expect fates(["3 Fuel\n", "4 Run."], ["3 Fuel", "3.1 Run."]) == [:kept(0), :kept(1)]
}

// If twins are reordered, it can be a guess which is which, and so whether a reference has followed
// one. A wrong guess errs toward doubt, and a lead can correct it.
fn cites_a_twin(sentences: [Sentence], at: Int) -> Bool {
  cited = sentences.get(sentences[at].cites else return false) else return false
  sentences.count(it => Sentence { ..it, cites: none } == Sentence { ..cited, cites: none }) > 1
}

test "moving paragraphs changes none of them" (first: Sentence, rest: List<Sentence>, seed: u32) {
  sentences = [first] + rest
  var order = in_order(sentences.size), rng = random.new(seed)
  rng.shuffle(edit order)
  before = written(sentences, in_order(sentences.size), place => "{place + 1}")
  after = written(sentences, order, place => "{place + 1}")
  for at, fate in compare(before, after, matching.propose(before, after)).fates {
    expect fate is :kept(_) or (fate is :changed(_) and cites_a_twin(sentences, at))
  }
}

test "whatever is matched, a paragraph that's kept has the same number, unit and negation" (
  pairs: List<(Sentence, Sentence, Few?)>,
) {
  if pairs.is_empty() { return }
  (olds, news) = (pairs.map(it => it.0), pairs.map(it => it.1))
  origins: Origins = pairs.map(it => it.2.map(at => Size(at % pairs.size)))
  before = written(olds, in_order(pairs.size), place => "{place + 1}")
  after = written(news, in_order(pairs.size), place => "{place + 1}")
  for old_at, fate in compare(before, after, origins).fates {
    if fate is :kept(at) {
      expect Sentence { ..olds[old_at], cites: none } == Sentence { ..news[at], cites: none }
    }
  }
}

test "a section's old limits may become another's, and its requirements have still changed" {
  document = """
    1 Channel A
    1.1 N1 shall trip at 110 %.
    1.2 N2 shall trip at 108 %.
    2 Channel B
    2.1 N1 shall trip at 105 %.
    2.2 N2 shall trip at 103 %.
    """

  revised =
    document.replace("105", "100").replace("103", "98").replace("110", "105").replace("108", "103")
  expect fates([document], [revised])
    == [:kept(0), :changed(1), :changed(2), :kept(3), :changed(4), :changed(5)]
}

test "when only limits change, just the requirements whose limit has changed do" (
  limits: [[(Few, Few); 3]; 3],
) {
  var before = "", after = "", is_kept = List<Bool>()
  for chapter, section in limits {
    title = "{chapter + 1} Channel {"x".repeat(chapter + 1)}\n"
    before.add(title)
    after.add(title)
    is_kept.push(true)
    for stage, (was, now) in section {
      before.add("{chapter + 1}.{stage + 1} Stage {stage} shall trip in {was} ms.\n")
      after.add("{chapter + 1}.{stage + 1} Stage {stage} shall trip in {now} ms.\n")
      is_kept.push(was == now)
    }
  }

  expect fates([before], [after]).map(fate => fate is :kept(_)) == is_kept
}

test "marking paragraphs does just what rewording them would" (
  titles: Titles,
  places: (u8, u8),
  is_marked: [Bool; 17],
) {
  (before, _) = with_mover(titles, Int(places.0) % (titles.size + 1))
  (after, _) = with_mover(titles, Int(places.1) % (titles.size + 1))
  origins = matching.propose(before, after)
  var marks = Set<Size>(), reworded = after.entries.map(it => it.paragraph)
  for at, origin in origins {
    if is_marked[at] and after.entries[at].is_requirement and origin is some(old_at) {
      marks.add(old_at)
      reworded[at].text = "Now {reworded[at].text}"
    }
  }

  expect with_marks(before, after, origins, compare(before, after, origins).fates, marks)
    == compare(before, Edition(reworded), origins).fates
}
