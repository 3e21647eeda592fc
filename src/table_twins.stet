// Tells apart paragraphs that differ only in their tables' chapters, such as "It shall meet Table
// 2-1" and "It shall meet Table 3-1". Without their references, those have the same words.
import ./edition { Edition, Origins }
import ./references
import ./sections
import ./wording { Numbers }

// `text` stands for a paragraph's words, and `chapters` are those of the tables that it names. A
// chapter is none if it's gone and another has its number, so that it fits no new paragraph.
pub data Signature { text: Int, chapters: List<Text?> = [] }

// One for each paragraph.
pub data Signatures { before: List<Signature>, after: List<Signature> }

// Adds each paragraph's chapters to `texts`, if one in the other edition has the same. Returns none
// if neither edition has such twins. `origins` is a first guess, without splits.
pub fn tell_apart(
  before: Edition,
  after: Edition,
  texts: Signatures,
  origins: Origins,
) -> Signatures? {
  (stayed, news) = (with_chapters(texts.before, before), with_chapters(texts.after, after))
  if not has_twins(stayed) and not has_twins(news) { return none }

  moves = moved_chapters(before, after, stayed, origins)
  taken = Set.of(moves.values())
  followed = stayed.map(it => Signature {
    text: it.text,
    chapters: it.chapters.map(was => chapter_now(try was, moves, taken)),
  })

  // Twins are taken to have followed their chapters, unless more of them fit as they were.
  present = Set.of(news)
  (if_stayed, if_followed) = (fits(stayed, present), fits(followed, present))
  olds = List.filled_by(stayed.size, at => {
    text = stayed[at].text
    if if_stayed[text] > if_followed[text] { stayed[at] } else { followed[at] }
  })

  shared = Set.of(olds).intersection(present)
  Signatures {
    before: olds.map(it => if shared.has(it) { it } else { Signature { text: it.text } }),
    after: news.map(it => if shared.has(it) { it } else { Signature { text: it.text } }),
  }
}

fn chapter_now(was: Text, moves: Numbers, taken: Set<Text>) -> Text? {
  if moves.get(was) is some(now) { return now }
  if taken.has(was) { none } else { was }
}

fn with_chapters(take all: List<Signature>, edition: Edition) -> List<Signature> {
  for at, entry in edition.entries {
    for it in references.marked_in(entry.wording) {
      if it.is_table() { all[at].chapters.push(it.target) }
    }
  }

  all
}

fn has_twins(all: [Signature]) -> Bool { Set.of(all).size > Set.of(all.map(it => it.text)).size }

// The first guess may have mixed up any paragraphs that have the same words. So a chapter has only
// moved if one that has words of its own went along.
fn moved_chapters(before: Edition, after: Edition, olds: [Signature], origins: Origins) -> Numbers {
  var numbers = Numbers(), copies = Map<Int, Int>(), moves = Numbers()
  for it in olds { copies.increment(it.text) }
  for at, origin in origins {
    numbers[before.entries[origin else continue].paragraph.number] =
      after.entries[at].paragraph.number
  }

  renumbering = sections.added_to(numbers, before, after)
  for was, now in numbers {
    (from, to) = (was.cut('.').0, now.cut('.').0)
    is_unique = copies[olds[before.positions[was]].text] == 1
    if is_unique and renumbering.leads(from, to) { moves[from] = to }
  }

  moves
}

// For each text, how many of its twins are present.
fn fits(olds: [Signature], present: Set<Signature>) -> Map<Int, Int> {
  var counts = Map<Int, Int>()
  for it in Set.of(olds) { counts.get_or_insert(it.text, 0) += Int(present.has(it)) }
  counts
}
