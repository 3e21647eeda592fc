// Describes an import's matches, for the lead who has to confirm them.
import json { Json }
import ./citations
import ./comparison { Fate }
import ./edition { Edition, Entry, Origins }
import ./headings { ToJudge }
import ./revision { Revision }
import ./wording { Difference }

pub type Change = unchanged | layout | content | split | deleted

pub data Passage { number: Text, text: Text }

// What became of one requirement.
pub data Match {
  requirement: Text,
  change: Change,
  before: Passage,
  after: List<Passage>,
  is_marked: Bool,
  is_moved: Bool,
  is_ambiguous: Bool,           // another paragraph has the same words, so the two may be mixed up
  is_lead_in_changed: Bool,     // its own words are the same, but not those above it
  is_fact_changed_above: Bool,  // a number, unit or negation has changed, come or gone above it
  differences: List<Difference>,
  stale_references: List<Text>,
  changed_references: List<Text>,
}

pub data Report {
  counts: Map<Text, Int>,
  matches: List<Match>,
  added: List<Passage>,
  to_judge: List<ToJudge>,
}

pub Report is Json

pub fn describe(revision: Revision) -> Report {
  Revision { before, after, ids, origins, marks, without_marks: found, fates } = revision
  in_order = longest_rising_run(origins.filter_map(origin => origin))
  twins = twins_in(before).union(twins_in(after))
  changed = citations.changed(before, fates, ids)

  var matches = List<Match>()
  for at, fate in fates {
    requirement = ids[at] else continue
    was = before.entries[at]
    successors = fate.successors().map(position => after.entries[position])
    now = successors.flat_map(entry => entry.wording)
    is_moved =
      successors is [entry] and (not in_order.has(at) or has_other_parent(was, entry, origins))
    matches.push(Match {
      requirement,
      change: change_of(fate, is_moved or successors.any(entry => passage(entry) != passage(was))),
      before: passage(was),
      after: successors.map(entry => passage(entry)),
      is_marked: marks.has(at),
      is_moved,
      is_ambiguous: twins.has(words_of(was)),
      is_lead_in_changed: fate is :changed(_)
        and not marks.has(at)
        and wording.is_same(was.wording, now, found.renumbering),
      is_fact_changed_above: found.under_changed_facts.has(at) or found.crossed.has(at),
      differences: if fate is :changed(_) | :split(_) {
        wording.differences(was.wording, now)
      } else {
        []
      },
      stale_references: if fate is :kept(_) {
        wording.stale_references(was.wording, now, found.renumbering)
      } else {
        []
      },
      changed_references: if fate is :kept(_) {
        citations.listed(was.wording, now, changed)
      } else {
        []
      },
    })
  }

  var added = List<Passage>()
  for at, entry in after.entries {
    if origins[at] is none and entry.is_requirement { added.push(passage(entry)) }
  }

  var counts =
    Map.of(Change.all, change => (copy change.name, matches.count(it => it.change == change)))
  counts["added"] = added.size
  Report { counts, matches, added, to_judge: headings.to_judge(before, after, found, ids) }
}

table change_of(fate: Fate, looks_different: Bool) -> Change {
  :kept(_)    | false => :unchanged
  :kept(_)    | true  => :layout
  :changed(_) | _     => :content
  :split(_)   | _     => :split
  :deleted    | _     => :deleted
}

fn passage(entry: Entry) -> Passage {
  Passage { number: entry.paragraph.number, text: entry.paragraph.text }
}

// A new heading may just be the old one renamed, so only one that's known counts.
fn has_other_parent(was: Entry, now: Entry, origins: Origins) -> Bool {
  now.parent is some(parent) and origins[parent] is some(origin) and was.parent != origin
}

fn words_of(entry: Entry) -> Text { entry.wording.map(token => token.text).join(" ") }

fn twins_in(edition: Edition) -> Set<Text> {
  var counts = Map<Text, Int>()
  for entry in edition.entries { counts.increment(words_of(entry)) }
  Set.of(counts.filter((_, count) => count > 1).keys())
}

// The most positions that are still in their old order. The others have moved.
fn longest_rising_run(positions: [Size]) -> Set<Size> {
  var ends = List<Size>()  // for each length, the lowest position that ends a run of that length
  var previous = Map<Size, Size?>()
  for position in positions {
    if previous.has(position) { continue }  // a later part of a split
    length = ends.partition_point(end => end < position)
    previous[position] = ends.get(length - 1)
    if length == ends.size { ends.push(position) } else { ends[length] = position }
  }

  var run = Set<Size>(), next = ends.last()
  while next is some(position) {
    run.add(position)
    next = previous.get(position) else panic("each position in a run has been seen")
  }

  run
}
