// What a paragraph says, and whether two paragraphs say the same.
import json { Json }
import ./references
import ./tokens { Kind, Numbering, Token }

pub type Wording = List<Token>

pub fn of(text: Str, numbering: Numbering = :plain) -> Wording {
  var wording = tokens.read(text, numbering)
  references.mark(edit wording, numbering)
  references.mark_tables(edit wording, numbering)
  wording
}

// The words as one text, which no renumbering changes.
pub fn without_references(wording: [Token]) -> Text {
  blanked(wording, token => token.kind is :reference)
}

pub fn blanked(wording: [Token], is_blank: fn(Token) -> Bool) -> Text {
  var text = ""
  for token in wording {
    text.push(' ')
    if not is_blank(token) { text.add(token.text) }
  }

  text
}

pub fn has_same_words(one: Str, other: Str, numbering: Numbering) -> Bool {
  without_references(of(one, numbering)) == without_references(of(other, numbering))
}

// From old numbers to new ones.
pub type Numbers = Map<Text, Text>

// A number can be in both, as 3 is when the title of section 3 becomes the 4.0 of section 4.
pub data Renumbering { paragraphs: Numbers, sections: Numbers = Map() }

pub fn Renumbering.leads(self, was: Str, now: Str) -> Bool {
  @paragraphs.get(was) == now or @sections.get(was) == now
}

pub spec fn says_the_same(before: [Token], after: [Token], renumbering: Renumbering) -> Bool {
  before.size == after.size and every at in 0..before.size {
    before[at].text == after[at].text
      or ((before[at].kind is :reference or after[at].kind is :reference)
        and (renumbering.paragraphs.get(before[at].text) == after[at].text
          or renumbering.sections.get(before[at].text) == after[at].text))
  }
}

// The only difference that's allowed is in a reference that has followed its paragraph.
pub fn is_same(before: [Token], after: [Token], renumbering: Renumbering) -> Bool {
  claim result == says_the_same(before, after, renumbering)

  // No number, unit or negation can be changed, added or dropped unnoticed.
  claim if result {
    before.size == after.size and every at in 0..before.size {
      before[at].text == after[at].text
        or before[at].kind is :reference
        or after[at].kind is :reference
    }
  }

  // No renumbering makes the same words differ.
  claim if before == after { result }

  if before.size != after.size { return false }
  for at, was in before {
    if was.text != after[at].text and not has_followed(was, after[at], renumbering) { return false }
  }

  true
}

// One side is enough, since "per 3.2.1" is plainly a reference, but may become "per 4.1".
fn has_followed(was: Token, now: Token, renumbering: Renumbering) -> Bool {
  (was.kind is :reference or now.kind is :reference) and renumbering.leads(was.text, now.text)
}

// References that stayed as they were, though the paragraph that they named has a new number. They
// cause no doubt, but the customer may have forgotten them. A table's number is listed whole.
pub fn stale_references(before: [Token], after: [Token], renumbering: Renumbering) -> List<Text> {
  var stale = List<Text>()
  for it in references.marked_in(before) {
    is_unchanged = after.get(it.at)?.text == it.target
    is_known = renumbering.paragraphs.has(it.target) or renumbering.sections.has(it.target)
    if is_unchanged and is_known and not renumbering.leads(it.target, it.target) {
      stale.push(it.number())
    }
  }

  stale
}

// All of one kind of token, in order, on each side of a change.
pub data Difference is Json { kind: Kind, before: List<Text>, after: List<Text> }

// Tells a lead which facts have changed. It's empty if only other words have.
pub fn differences(before: [Token], after: [Token]) -> List<Difference> {
  facts: [Kind; 3] = [:number, :unit, :negation]
  facts
    .map(kind => Difference {
      kind,
      before: spellings(before, kind),
      after: spellings(after, kind),
    })
    .filter(difference => difference.before != difference.after)
}

fn spellings(wording: [Token], kind: Kind) -> List<Text> {
  wording.filter(token => token.kind == kind).map(token => token.text)
}
