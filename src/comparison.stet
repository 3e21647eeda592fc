// Decides what has become of each old paragraph, given where each new one came from. The wording
// alone decides, so no choice of matches can pass off a change in content as layout.
part guarantees

import ./crossings
import ./edition { Edition, is_only_match, is_unchanged, Origins }
import ./matching
import ./sections
import ./spread { Hierarchy }
import ./titles
import ./tokens { Token }
import ./wording { Numbers, Renumbering }

// Each holds positions in the new edition. A paragraph that's `kept` says what it said before.
pub type Fate = kept(Size) | changed(Size) | split(List<Size>) | deleted

// `fates` has one item for each old paragraph. `under_changed_facts` has those for which a number,
// unit or negation has changed above them in the outline, and `crossed` those that have left or
// joined a lead-in that has one.
pub data Comparison {
  fates: List<Fate>,
  renumbering: Renumbering,
  under_changed_facts: Set<Size>,
  crossed: Set<Size>,
}

// Whether this is what the matches make of the old paragraph, whatever its words are.
pub spec fn fits_matches(fate: Fate, old_at: Int, origins: Origins) -> Bool {
  match fate {
    :kept(at) | :changed(at) => is_only_match(origins, old_at, at)
    :split(parts) => parts.size >= 2 and are_successors(parts, old_at, origins)
    :deleted => every origin in origins { origin != old_at }
  }
}

// Whether these are all of the paragraphs that came from the old one, in order.
spec fn are_successors(parts: [Size], old_at: Int, origins: [Size?]) -> Bool {
  (every at in parts { at < origins.size and origins[at] == old_at })
    and (every at, origin in origins {
      if origin == old_at { parts.has(at) }
    })
    and every i in 1..parts.size { parts[i - 1] < parts[i] }
}

// Whether the paragraph that had one number is now the one that has the other.
pub spec fn is_renumbered(
  before: Edition,
  was: Text,
  after: Edition,
  now: Text,
  origins: Origins,
) -> Bool {
  before.positions.get(was) is some(old_at)
    and after.positions.get(now) is some(at)
    and is_only_match(origins, old_at, at)
}

// Renumbering alone can take a paragraph out from under its lead-in, or put it there. So unless the
// lead-in has a number, unit or negation, that only counts if the lead-in has changed too.
spec fn keeps_lead_in(
  before: Edition,
  old_at: Int,
  after: Edition,
  at: Int,
  origins: Origins,
  fates: [Fate],
) -> Bool {
  match (before.lead_in(old_at), after.lead_in(at)) {
    (some(was), some(now)) => origins.get(now) == some(some(was)) and is_kept(fates, was)
    (some(was), none) => is_kept(fates, was)
    (none, some(now)) => origins.get(now) is some(some(was)) and is_kept(fates, was)
    (none, none) => true
  }
}

spec fn is_kept(fates: [Fate], old_at: Int) -> Bool { fates.get(old_at) is some(:kept(_)) }

pub fn compare(before: Edition, after: Edition, origins: Origins) -> Comparison {
  claim result.fates.size == before.entries.size
  claim every old_at, fate in result.fates { fits_matches(fate, old_at, origins) }

  // A number is followed just if it's a matched paragraph's, or a section's most of which went
  // along.
  claim every was: Text, now: Text {
    (result.renumbering.paragraphs.get(was) == now)
      == is_renumbered(before, was, after, now, origins)
  }

  claim every was: Text, now: Text {
    (result.renumbering.sections.get(was) == now)
      == sections.has_become(before, was, after, now, result.renumbering.paragraphs)
  }

  // A paragraph that has one match is kept just if it says the same, no fact above it has changed,
  // it has crossed none, and it keeps its lead-in.
  claim every old_at, fate in result.fates {
    if fate is :kept(at) | :changed(at) {
      (fate is :kept(_))
        == (is_unchanged(before, old_at, after, at, result.renumbering)
          and not result.under_changed_facts.has(old_at)
          and not result.crossed.has(old_at)
          and keeps_lead_in(before, old_at, after, at, origins, result.fates))
    }
  }

  // No fact has changed above a paragraph whose titles say what they said.
  claim every old_at, fate in result.fates {
    if fate is :kept(at) | :changed(at)
        and titles.has_same_titles(before, old_at, after, at, origins, result.renumbering) {
      not result.under_changed_facts.has(old_at)
    }
  }

  // No paragraph is kept if a number, unit or negation has plainly changed above it.
  claim every old_at, fate in result.fates {
    if fate is :kept(at) {
      not titles.has_changed_fact_above(before, old_at, after, at, origins, result.renumbering)
    }
  }

  // Nor is one that has left or joined a lead-in that plainly has one, at any depth.
  claim every old_at, fate in result.fates {
    if fate is :kept(at) {
      not crossings.has_crossed_fact(before, old_at, after, at, origins)
    }
  }

  // One that's under the same lead-ins has crossed none.
  claim every old_at, fate in result.fates {
    if fate is :kept(at) | :changed(at) and result.crossed.has(old_at) {
      crossings.has_crossed(before, old_at, after, at, origins)
    }
  }

  successors = successors_in(origins, before.entries.size)
  renumbering = sections.added_to(new_numbers(before, after, origins, successors), before, after)
  under_changed_facts = titles.under_changed_facts(before, after, origins, renumbering)
  crossed = crossings.find(before, after, origins)
  own_fates = List.filled_by(before.entries.size, old_at => {
    fate = fate_of(before.entries[old_at].wording, successors[old_at], after, renumbering)
    is_changed_above = under_changed_facts.has(old_at) or crossed.has(old_at)
    if fate is :kept(at) and is_changed_above { :changed(at) } else { fate }
  })

  fates = follow_lead_ins(before, after, origins, own_fates)
  Comparison { fates, renumbering, under_changed_facts, crossed }
}

// The fates once a lead has marked these old paragraphs, each of which then counts as reworded.
pub fn with_marks(
  before: Edition,
  after: Edition,
  origins: Origins,
  fates: [Fate],
  marks: Set<Size>,
) -> List<Fate> {
  claim result.size == fates.size
  claim every old_at, fate in fates {
    result[old_at]
      == if fate is :kept(at)
          and (marks.has(old_at) or not keeps_lead_in(before, old_at, after, at, origins, result)) {
            :changed(at)
          } else {
            fate
          }
  }

  // A lead can add doubt, and can never waive it.
  claim every old_at, fate in result {
    if fate is :kept(_) { fates[old_at] == fate and not marks.has(old_at) }
  }

  own_fates = List.filled_by(fates.size, old_at => match fates[old_at] {
    :kept(at) if marks.has(old_at) => :changed(at)
    else => fates[old_at]
  })

  follow_lead_ins(before, after, origins, own_fates)
}

// For each old paragraph, the positions of the new ones that came from it.
fn successors_in(origins: Origins, old_count: Size) -> List<List<Size>> {
  claim result.size == old_count
  claim every old_at, parts in result { are_successors(parts, old_at, origins) }

  var successors = List.filled(old_count, List<Size>())
  for at, origin in origins {
    if origin is some(old_at) { successors[old_at].push(at) }
  }

  successors
}

fn new_numbers(
  before: Edition,
  after: Edition,
  origins: Origins,
  successors: [List<Size>],
) -> Numbers {
  proved require successors.size == before.entries.size
  proved require every old_at, parts in successors { are_successors(parts, old_at, origins) }
  claim every was: Text, now: Text {
    (result.get(was) == now) == is_renumbered(before, was, after, now, origins)
  }

  var numbers = Numbers()
  for old_at, entry in before.entries {
    invariant every was: Text, now: Text {
      (numbers.get(was) == now)
        == (before.positions.get(was) is some(done)
          and done < old_at
          and is_renumbered(before, was, after, now, origins))
    }

    proof one_successor(successors[old_at], old_at, origins)
    if successors[old_at] is [at] {
      numbers[entry.paragraph.number] = after.entries[at].paragraph.number
    }
  }

  numbers
}

proof fn one_successor(parts: [Size], old_at: Int, origins: Origins) {
  require are_successors(parts, old_at, origins)
  claim every at: Size {
    is_only_match(origins, old_at, at) == (parts.size == 1 and parts[0] == at)
  }
}

fn fate_of(was: [Token], successors: [Size], after: Edition, renumbering: Renumbering) -> Fate {
  match successors {
    [] => :deleted
    [at] if wording.is_same(was, after.entries[at].wording, renumbering) => :kept(at)
    [at] => :changed(at)
    else => :split(copy successors)
  }
}

// Passes each change on to the paragraphs that complete it. A paragraph may move under a lead-in
// that used to come after it, so one pass in either edition's order wouldn't reach them all.
fn follow_lead_ins(
  before: Edition,
  after: Edition,
  origins: Origins,
  own_fates: [Fate],
) -> List<Fate> {
  claim result.size == own_fates.size
  claim every old_at, fate in own_fates {
    result[old_at]
      == if fate is :kept(at) and not keeps_lead_in(before, old_at, after, at, origins, result) {
        :changed(at)
      } else {
        fate
      }
  }

  lead_ins = List.filled_by(own_fates.size, old_at => match own_fates[old_at] {
    :kept(at) => lead_in_of(before.entries[old_at].lead_in, after.entries[at].lead_in, origins)
    else => :absent
  })

  reached = under_changed_lead_ins(lead_ins, own_fates)
  List.filled_by(own_fates.size, old_at => match own_fates[old_at] {
    :kept(at) if reached.has(old_at) => :changed(at)
    else => own_fates[old_at]
  })
}

fn under_changed_lead_ins(lead_ins: [LeadIn], own_fates: [Fate]) -> Map<Size, Size> {
  claim every old_at, lead_in in lead_ins {
    result.has(old_at) == match lead_in {
      :absent => false
      :matched(above) => not is_kept(own_fates, above) or result.has(above)
      :other => true
    }
  }

  var sources = List<Size>(), completions = Hierarchy<Size>()
  for old_at, lead_in in lead_ins {
    invariant every it: Size {
      sources.has(it)
        == (it < old_at
          and (lead_ins[it] is :other
            or (lead_ins[it] is :matched(above) and not is_kept(own_fates, above))))
    }

    invariant every above, beneath in completions {
      every it in beneath { it < old_at and lead_ins[it] == :matched(above) }
    }

    invariant every it in 0..old_at {
      if lead_ins[it] is :matched(above) and is_kept(own_fates, above) {
        completions.get(above) is some(beneath) and beneath.has(it)
      }
    }

    match lead_in {
      :absent => {}
      :matched(above) if own_fates[above] is :kept(_) =>
        completions.get_or_insert(above, []).push(old_at)
      :matched(_) | :other => sources.push(old_at)
    }
  }

  spread.from_sources(sources, completions)
}

// `matched` has the lead-in's position in the old edition. `other` is a new one, or another one.
type LeadIn = absent | matched(Size) | other

fn lead_in_of(was: Size?, now: Size?, origins: Origins) -> LeadIn {
  at = now else return if was is some(old_at) { :matched(old_at) } else { :absent }
  origin = origins[at] else return :other
  if was is none or was == origin { :matched(origin) } else { :other }
}

pub fn Fate.successors(self) -> List<Size> {
  match self {
    :kept(at) | :changed(at) => [at]
    :split(parts) => parts
    :deleted => []
  }
}
