// Finds what a requirement cites that has changed. Whether that changes the requirement too is the
// lead's to judge, so this causes no doubt.
import ./comparison { Fate }
import ./edition { Edition }
import ./references { Citation }
import ./sections
import ./tokens { Token }

// The old edition's sections, tables and figures that have changed. `ids` has the requirement that
// each of its paragraphs is.
pub fn changed(before: Edition, fates: [Fate], ids: [Text?]) -> Set<Citation> {
  var found = Set<Citation>()
  for at, fate in fates {
    if ids[at] is none or fate is :kept(_) { continue }

    found.extend(sections_of(before, at).map(number => Citation { label: none, number }))

    // A table is printed in one of the paragraphs that name it, and any of them may be that one.
    found.extend(references.cited_in(before.entries[at].wording).filter(it => it.label is not none))
  }

  found
}

// The numbers that the paragraph is at or under. A 3.0 stands for 3, unless it's a paragraph of its
// own that this one isn't under.
fn sections_of(edition: Edition, at: Size) -> List<Text> {
  (entry, above) = (edition.entries[at], edition.above(at))
  var numbers = sections.around(entry.paragraph.number)
  if entry.as_title is some(zero) { numbers.push(zero) }
  numbers.retain(number => edition.positions.get(number) is not some(other) or above.has(other))
  numbers.push(entry.paragraph.number)
  numbers
}

// The old numbers of those that a kept paragraph cites, once each.
pub fn listed(was: [Token], now: [Token], changed: Set<Citation>) -> List<Text> {
  if changed.is_empty() { return [] }

  // "per 4.1" is only known for a reference once it has become "per 3.2.1".
  var wording = copy was
  for at, token in now {
    if token.kind is :reference { wording[at].kind = :reference }
  }

  Set.of(references.cited_in(wording).filter(it => changed.has(it)).map(it => it.number)).keys()
}
