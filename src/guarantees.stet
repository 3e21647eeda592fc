// The spec's promises about comparing, stated from the two editions and the matches alone. They
// don't mention anything that `compare` works out on its way.
part of comparison

// Whether the paragraph has the words of its origin, apart from references that have followed their
// paragraphs, and is under the same title and lead-in. Its number and its place are free.
spec fn is_only_renumbered(before: Edition, after: Edition, origins: Origins, at: Int) -> Bool {
  origins.get(at) is some(some(old_at))
    and is_only_match(origins, old_at, at)
    and before.entries.get(old_at) is some(was)
    and after.entries.get(at) is some(now)
    and came_from(now.parent, was.parent, origins)
    and came_from(now.lead_in, was.lead_in, origins)
    and was.wording.size == now.wording.size
    and every i, token in was.wording {
      token.text == now.wording[i].text
        or ((token.kind is :reference or now.wording[i].kind is :reference)
          and is_renumbered(before, token.text, after, now.wording[i].text, origins))
    }
}

spec fn came_from(now: Size?, was: Size?, origins: Origins) -> Bool {
  if now is some(at) { was is not none and origins.get(at) == some(was) } else { was is none }
}

// Whether that holds of the paragraph and of all that it's under.
spec fn is_renumbered_throughout(
  before: Edition,
  after: Edition,
  origins: Origins,
  at: Int,
) -> Bool {
  decreases at

  is_only_renumbered(before, after, origins, at)
    and (after.parent(at) is not some(parent)
      or is_renumbered_throughout(before, after, origins, parent))
    and (after.lead_in(at) is not some(lead_in)
      or is_renumbered_throughout(before, after, origins, lead_in))
}

// A paragraph that's only renumbered, along with what it's under, is kept. That holds whatever
// happens to the rest of the document.
pub proof fn renumbering_keeps_a_paragraph(
  before: Edition,
  after: Edition,
  origins: Origins,
  at: Size,
) {
  require is_renumbered_throughout(before, after, origins, at)
  claim if compare(before, after, origins) returns found {
    origins[at] is some(old_at) and found.fates[old_at] == :kept(at)
  }

  decreases at

  if compare(before, after, origins) returns found {
    keeps_titles(before, after, origins, found.renumbering, at)
    stays_under_all(before, after, origins, at)
    if after.lead_in(at) is some(lead_in) {
      renumbering_keeps_a_paragraph(before, after, origins, lead_in)
    }
  }
}

proof fn keeps_titles(
  before: Edition,
  after: Edition,
  origins: Origins,
  renumbering: Renumbering,
  at: Size,
) {
  require is_renumbered_throughout(before, after, origins, at)
  require every was: Text, now: Text {
    if is_renumbered(before, was, after, now, origins) { renumbering.paragraphs.get(was) == now }
  }

  claim origins[at] is some(old_at)
    and is_unchanged(before, old_at, after, at, renumbering)
    and titles.has_same_titles(before, old_at, after, at, origins, renumbering)
  decreases at

  if after.parent(at) is some(parent) { keeps_titles(before, after, origins, renumbering, parent) }
}

proof fn stays_under_all(before: Edition, after: Edition, origins: Origins, at: Size) {
  require is_renumbered_throughout(before, after, origins, at)
  claim origins[at] is some(old_at)
    and (every was: Int {
      not crossings.has_left(before, old_at, was, after, at, origins)
    })
    and every now: Int {
      not crossings.has_joined(before, old_at, after, at, now, origins)
    }

  decreases at

  if after.parent(at) is some(parent) { stays_under_all(before, after, origins, parent) }
}

// So if the whole document is only renumbered, every paragraph is kept.
pub proof fn renumbering_keeps_a_document(before: Edition, after: Edition, origins: Origins) {
  require every at in 0..origins.size { is_only_renumbered(before, after, origins, at) }
  require every old_at in 0..before.entries.size {
    any origin in origins { origin == old_at }
  }

  claim if compare(before, after, origins) returns found {
    every fate in found.fates { fate is :kept(_) }
  }

  if compare(before, after, origins) returns found {
    prove every at, origin in origins {
      origin is some(old_at) and found.fates[old_at] == :kept(at)
    } by {
      all_are_renumbered(before, after, origins, at)
      renumbering_keeps_a_paragraph(before, after, origins, at)
    }
  }
}

// If its order and its outline are the same too, that holds for the matches that are proposed.
pub proof fn renumbering_needs_no_correction(before: Edition, after: Edition) {
  require matching.is_renumbered_in_place(before, after)
  require every at in 0..before.entries.size {
    before.parent(at) == after.parent(at) and before.lead_in(at) == after.lead_in(at)
  }

  claim if matching.propose(before, after) returns origins
      and compare(before, after, origins) returns found {
    every fate in found.fates { fate is :kept(_) }
  }

  if matching.propose(before, after) returns origins {
    renumbering_keeps_a_document(before, after, origins)
  }
}

proof fn all_are_renumbered(before: Edition, after: Edition, origins: Origins, at: Size) {
  require at < origins.size
  require every other in 0..origins.size { is_only_renumbered(before, after, origins, other) }
  claim is_renumbered_throughout(before, after, origins, at)
  decreases at

  if after.parent(at) is some(parent) { all_are_renumbered(before, after, origins, parent) }
  if after.lead_in(at) is some(lead_in) { all_are_renumbered(before, after, origins, lead_in) }
}
