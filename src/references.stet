// Finds the numbers that refer to other paragraphs of the same document, as in "see section 3.2".
// Those change when the document is renumbered. A number that's in doubt is left as a number, so
// that a change to it counts as content.
part sources, table_numbers

import ./tokens { Numbering, Token }
import ./vocabulary { Label }

// The word before a number that says what it numbers: one such as "section" or "see", or a `label`
// such as "Table". A `bare` cue is just "of" or a bracket. A version may have one as well as a
// section, so it takes less to put that in doubt.
type CueKind = section | bare | label
type Cue { at: Int, kind: CueKind }

// A number that's spelled by the tokens from `start` up to `end`.
type Span { start: Int, end: Int }

fn Span.text_in(self, wording: [Token]) -> Text {
  var text = ""
  for token in wording[@start..@end] { text.add(token.text) }
  text
}

pub fn mark(edit wording: [Token], numbering: Numbering = :plain) {
  // Letters go first, since an "Appendix A" that's this document's tells whose A.1 is.
  if numbering is :lettered {
    for at in 0..wording.size {
      if is_letter(wording[at]) { mark_list(edit wording, at, numbering) }
    }
  }

  for at in 0..wording.size {
    if wording[at].kind is :number
        and (wording[at].text[0].is_digit() or wording[at].is_lettered()) {
      mark_list(edit wording, at, numbering)
    }
  }
}

// A number that has been marked, and begins at the token `at`. It follows the section `target`. For
// a table or a figure that's its chapter, and the rest of its number is its `serial`.
pub data Reference { at: Int, target: Str, serial: Str? }

pub fn Reference.is_table(self) -> Bool { @serial is not none }

// The whole number, as it's written.
pub fn Reference.number(self) -> Text { "{@target}{@serial else ""}" }

pub fn marked_in(wording: [Token]) -> List<Reference> {
  var found = List<Reference>()
  for at in 0..wording.size { found.push(reference_at(wording, at) else continue) }
  found
}

fn reference_at(wording: [Token], at: Int) -> Reference? {
  if wording[at].kind is not :reference { return none }

  var reference = Reference { at, target: wording[at].text, serial: none }
  if wording.get(at + 1) is some(next) and next.kind is :serial { reference.serial = next.text }
  reference
}

// One of this document's tables or figures, or a section if it has no label.
pub data Citation { label: Label?, number: Text }

// What a marked wording names, in order. That's its references, and the tables that follow no
// chapter and so have no mark, such as "Table 7".
pub fn cited_in(wording: [Token]) -> List<Citation> {
  var found = List<Citation>(), label: Label? = none, unmarked = Map<Int, Span>()
  for at, token in wording {
    if label_of(token) is some(latest) {
      label = latest
      for number in unmarked_tables(wording, at, :any_form) { unmarked[number.start] = number }
    } else if unmarked.get(at) is some(number) {
      found.push(Citation { label, number: number.text_in(wording) })
    } else if reference_at(wording, at) is some(it) {
      found.push(Citation { label: if it.is_table() { label } else { none }, number: it.number() })
    }
  }

  found
}

fn is_letter(token: Token) -> Bool {
  token.kind is not :reference and token.text.size == 1 and token.is_lettered()
}

// Marks the number at `at` and those that are listed with it, if they're references.
fn mark_list(edit wording: [Token], at: Int, numbering: Numbering) {
  cue = cue_before(wording, at) else return
  cited = cited_list(wording, at, numbering)
  last = cited.last() else return
  mention = Mention {
    cue,
    first: Span { start: at, end: at + 1 },
    last: Span { start: last, end: last + 1 },
  }

  if mention.has_other_source(wording) { return }
  for each_at in cited { wording[each_at].kind = :reference }
}

fn cue_before(wording: [Token], at: Int) -> Cue? {
  cue_at = if text_at(wording, at - 1) == "." and word_at(wording, at - 2) == "para" {
    at - 2
  } else {
    at - 1
  }

  cue = word_at(wording, cue_at)
  previous = word_at(wording, cue_at - 1)
  dots = wording[at].text.count(".")
  is_cue = match cue {
    "see" => dots >= 2 or (dots == 1 and not vocabulary.is_auxiliary(previous))
    "section" if vocabulary.is_engine_section(previous) => dots >= 2
    "in" | "per" | "with" | "under" | "(" => dots >= 2  // No quantity has two points.
    "of" => dots >= 2 or (dots == 1 and previous == "requirements" and ends_phrase(wording, at + 1))
    else => names_part(cue, wording[at]) and previous is not "a" | "any" | "each" | "every"
  }

  if not is_cue { return none }
  Cue { at: cue_at, kind: if cue is "of" | "(" { :bare } else { :section } }
}

// As "section" does before any number, and "Appendix" before a letter.
fn names_part(word: Str, number: Token) -> Bool {
  vocabulary.is_part_name(word) or (number.is_lettered() and vocabulary.names_appendices(word))
}

// The positions of the numbers in a list such as "3.1, 3.2 and 4.1", which begins at `first`.
fn cited_list(wording: [Token], first: Int, numbering: Numbering) -> List<Int> {
  is_plural = word_at(wording, first - 1).ends_with("s")
  var found = List<Int>(), at = first
  while wording.get(at) is some(token)
      and (token.kind is :number or (numbering is :lettered and is_letter(token))) {
    is_listed = at == first or (is_plural and not may_begin_clause(wording, first, at))
    has_unit = is_unit_at(wording, at + 1)
    if wording[at].text.count(".") < 2 and (has_unit or not is_listed) { break }

    found.push(at)
    at = after_parts(wording, at + 1)
    if not is_connector(text_at(wording, at)) { break }
    while is_connector(text_at(wording, at)) { at += 1 }
  }

  found
}

// As the 3 does in "sections 2 and 4, 3 attempts" and in "sections 2.1 and 3 attempts".
fn may_begin_clause(wording: [Token], first: Int, at: Int) -> Bool {
  is_odd_one = wording[first].text.has('.') and not wording[at].text.has('.')
  (wording[at - 1].text == "," or is_odd_one)
    and not ends_item(wording, after_parts(wording, at + 1))
}

fn ends_item(wording: [Token], at: Int) -> Bool {
  ends_phrase(wording, at) or is_connector(text_at(wording, at))
}

// Passes over the parts of what's cited, if its number ends at `start`: the "a" of "Figure 3-1a",
// or the "(a) and (b)(2)" of "section 3.2(a) and (b)(2)".
fn after_parts(wording: [Token], start: Int) -> Int {
  var end = start
  loop {
    var at = end
    while end > start and is_connector(text_at(wording, at)) { at += 1 }
    end = part_end(wording, at) else return end
  }
}

fn part_end(wording: [Token], at: Int) -> Int? {
  if text_at(wording, at) == "(" and text_at(wording, at + 2) == ")" {
    label = word_at(wording, at + 1)
    is_roman = label.bytes.all(b => b is 'i' | 'v' | 'x')
    return if label.size == 1 or is_whole(label) or is_roman { at + 3 } else { none }
  }

  is_joined = text_at(wording, at) is "." | "-" and is_in_lower_case(try wording.get(at + 1))
  letter_at = if is_joined { at + 1 } else { at }
  letter = text_at(wording, letter_at)
  if letter.size == 1 and letter[0].is_letter() and ends_item(wording, letter_at + 1) {
    letter_at + 1
  } else {
    none
  }
}

const connectors: [Str] = [",", "-", "and", "or", "to", "through"]

fn is_connector(text: Str) -> Bool { connectors.any(it => text.equals_no_case_ascii(it)) }

// Whether this is punctuation, a word such as "the" or "when", or past the end.
fn ends_phrase(wording: [Token], at: Int) -> Bool {
  token = wording.get(at) else return true
  token.kind is :symbol | :negation
    or (token.text != "A" and vocabulary.is_opener(token.text.lower_ascii()))
}

fn is_unit_at(wording: [Token], at: Int) -> Bool { wording.get(at)?.kind is some(:unit) }

fn is_in_lower_case(token: Token) -> Bool { token.text[0] is 'a'..='z' }

fn is_whole(text: Str) -> Bool { not text.is_empty() and text.bytes.all(b => b.is_digit()) }

// A token as it's written, or nothing past either end.
fn text_at(wording: [Token], at: Int) -> Str {
  if wording.get(at) is some(token) { token.text } else { "" }
}

// The same in lower case, which takes a copy.
fn word_at(wording: [Token], at: Int) -> Text { text_at(wording, at).lower_ascii() }
