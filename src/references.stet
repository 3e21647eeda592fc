// Finds the numbers that refer to other paragraphs of the same document, as in "see section 3.2".
// Those change when the document is renumbered. A number that's in doubt is left as a number, so
// that a change to it counts as content.
part table_numbers

import ./tokens { Numbering, Token }
import ./vocabulary { Label }

// How many tokens on each side of a reference are searched for a document's name.
const max_name_size = 8

// The words before a number that say it's a paragraph's, starting at `at`. A bare cue is just "of"
// or a bracket, which a version may have too, so it takes less to put one in doubt.
type Cue { at: Int, is_bare: Bool }

// A number that's spelled by the tokens from `start` up to `end`.
type Span { start: Int, end: Int }

fn Span.text_in(self, wording: [Token]) -> Text {
  var text = ""
  for token in wording[@start..@end] { text.add(token.text) }
  text
}

pub fn mark(edit wording: [Token], numbering: Numbering = :plain) {
  // Letters go first, since an "Appendix A" that's this document's tells whose A.1 is.
  if numbering is :lettered {
    for at in 0..wording.size {
      if is_letter(wording[at]) { mark_list(edit wording, at, numbering) }
    }
  }

  for at in 0..wording.size {
    if wording[at].kind is :number
        and (wording[at].text[0].is_digit() or wording[at].is_lettered()) {
      mark_list(edit wording, at, numbering)
    }
  }
}

// A number that has been marked, and begins at the token `at`. It follows the section `target`. For
// a table or a figure that's its chapter, and the rest of its number is its `serial`.
pub data Reference { at: Int, target: Str, serial: Str? }

pub fn Reference.is_table(self) -> Bool { @serial is not none }

// The whole number, as it's written.
pub fn Reference.number(self) -> Text { "{@target}{@serial else ""}" }

pub fn marked_in(wording: [Token]) -> List<Reference> {
  var found = List<Reference>()
  for at in 0..wording.size { found.push(reference_at(wording, at) else continue) }
  found
}

fn reference_at(wording: [Token], at: Int) -> Reference? {
  if wording[at].kind is not :reference { return none }

  var reference = Reference { at, target: wording[at].text, serial: none }
  if wording.get(at + 1) is some(next) and next.kind is :serial { reference.serial = next.text }
  reference
}

// One of this document's tables or figures, or a section if it has no label.
pub data Citation { label: Label?, number: Text }

// What a marked wording names, in order. That's its references, and the tables that follow no
// chapter and so have no mark, such as "Table 7".
pub fn cited_in(wording: [Token]) -> List<Citation> {
  var found = List<Citation>(), label: Label? = none, unmarked = Map<Int, Span>()
  for at, token in wording {
    if label_of(token) is some(latest) {
      label = latest
      for number in unmarked_tables(wording, at, :any_form) { unmarked[number.start] = number }
    } else if unmarked.get(at) is some(number) {
      found.push(Citation { label, number: number.text_in(wording) })
    } else if reference_at(wording, at) is some(it) {
      found.push(Citation { label: if it.is_table() { label } else { none }, number: it.number() })
    }
  }

  found
}

fn is_letter(token: Token) -> Bool {
  token.kind is not :reference and token.text.size == 1 and token.is_lettered()
}

// Marks the number at `at` and those that are listed with it, if they're references.
fn mark_list(edit wording: [Token], at: Int, numbering: Numbering) {
  cue = cue_before(wording, at) else return
  if follows_other_source(wording, cue, wording[at]) { return }

  cited = cited_list(wording, at, numbering)
  if cited.last() is some(last) and not precedes_other_source(wording, last, cue) {
    for each_at in cited { wording[each_at].kind = :reference }
  }
}

fn cue_before(wording: [Token], at: Int) -> Cue? {
  cue_at = if word_at(wording, at - 2) == "para" and word_at(wording, at - 1) == "." {
    at - 2
  } else {
    at - 1
  }

  cue = word_at(wording, cue_at)
  previous = word_at(wording, cue_at - 1)
  dots = wording[at].text.count(".")
  is_cue = match cue {
    "see" => dots >= 2 or (dots == 1 and not vocabulary.is_auxiliary(previous))
    "section" if vocabulary.is_engine_section(previous) => dots >= 2
    "in" | "per" | "with" | "under" | "(" => dots >= 2  // No quantity has two points.
    "of" => dots >= 2 or (dots == 1 and previous == "requirements" and ends_phrase(wording, at + 1))
    else => names_part(cue, wording[at]) and previous is not "a" | "any" | "each" | "every"
  }

  if is_cue { Cue { at: cue_at, is_bare: cue is "of" | "(" } } else { none }
}

// As "section" does before any number, and "Appendix" before a letter.
fn names_part(word: Str, number: Token) -> Bool {
  vocabulary.is_part_name(word) or (number.is_lettered() and vocabulary.names_appendices(word))
}

// The positions of the numbers in a list such as "3.1, 3.2 and 4.1", which begins at `first`.
fn cited_list(wording: [Token], first: Int, numbering: Numbering) -> List<Int> {
  is_plural = word_at(wording, first - 1).ends_with("s")
  var found = List<Int>(), at = first
  while wording.get(at) is some(token)
      and (token.kind is :number or (numbering is :lettered and is_letter(token))) {
    is_listed = at == first or (is_plural and not may_begin_clause(wording, first, at))
    has_unit = wording.get(at + 1)?.kind is some(:unit)
    if wording[at].text.count(".") < 2 and (has_unit or not is_listed) { break }

    found.push(at)
    at = after_parts(wording, at + 1)
    if not is_connector(word_at(wording, at)) { break }
    while is_connector(word_at(wording, at)) { at += 1 }
  }

  found
}

// As the 3 does in "sections 2 and 4, 3 attempts" and in "sections 2.1 and 3 attempts".
fn may_begin_clause(wording: [Token], first: Int, at: Int) -> Bool {
  is_odd_one = wording[first].text.has('.') and not wording[at].text.has('.')
  (wording[at - 1].text == "," or is_odd_one)
    and not ends_item(wording, after_parts(wording, at + 1))
}

fn ends_item(wording: [Token], at: Int) -> Bool {
  ends_phrase(wording, at) or is_connector(word_at(wording, at))
}

// Passes over the parts of what's cited, if its number ends at `start`: the "a" of "Figure 3-1a",
// or the "(a) and (b)(2)" of "section 3.2(a) and (b)(2)".
fn after_parts(wording: [Token], start: Int) -> Int {
  var end = start
  loop {
    var at = end
    while end > start and is_connector(word_at(wording, at)) { at += 1 }
    end = part_end(wording, at) else return end
  }
}

fn part_end(wording: [Token], at: Int) -> Int? {
  if word_at(wording, at) == "(" and word_at(wording, at + 2) == ")" {
    label = word_at(wording, at + 1)
    is_roman = label.bytes.all(b => b is 'i' | 'v' | 'x')
    return if label.size == 1 or is_whole(label) or is_roman { at + 3 } else { none }
  }

  is_joined = word_at(wording, at) is "." | "-" and is_in_lower_case(try wording.get(at + 1))
  letter_at = if is_joined { at + 1 } else { at }
  letter = word_at(wording, letter_at)
  if letter.size == 1 and letter[0].is_letter() and ends_item(wording, letter_at + 1) {
    letter_at + 1
  } else {
    none
  }
}

fn is_connector(word: Str) -> Bool { word is "," | "-" | "and" | "or" | "to" | "through" }

// As in "DO-160G, section 8", "14 CFR §33.28" and "the software version (3.2.1)".
fn follows_other_source(wording: [Token], cue: Cue, number: Token) -> Bool {
  var start = max(cue.at - max_name_size, 0)
  if number.is_lettered()
      and wording[start..cue.at].find_last_where(it => is_own_letter(it)) is some(own) {
    start += own + 1
  }

  for at in reverse start..cue.at {
    if wording[at].text == "." or not is_in_capitals(wording[at]) { break }

    // Whatever the FADEC is, "FADEC section 3" is its document's.
    is_owner =
      names_part(word_at(wording, cue.at), number) and wording[cue.at - 1].kind is not :symbol
    if is_acronym(wording[at]) and (is_owner or is_unexplained(wording, at)) { return true }
  }

  // "See section" is one cue.
  end = if word_at(wording, cue.at - 1) is "see" | "per" { cue.at - 1 } else { cue.at }
  if not cue.is_bare { return ends_in_document(wording, start, end) }
  if vocabulary.has_own_numbers(word_at(wording, end - 1)) { return true }
  if wording[start..end].any(token => token.text.lower_ascii() == "version") { return true }

  for at in reverse start..end {
    if ends_phrase(wording, at) and wording[at].text is not "," | "-" { break }
    if may_name_source(wording, at) { return true }
  }

  false
}

// An "Appendix A" that's a reference is no other document's name, to a number that has a letter.
fn is_own_letter(token: Token) -> Bool { token.kind is :reference and token.is_lettered() }

// As in "section 8 of DO-160G", but not "section 8 in all modes".
fn precedes_other_source(wording: [Token], last: Int, cue: Cue) -> Bool {
  cited_end = after_parts(wording, last + 1)
  if has_bracketed_source(wording, cited_end) { return true }

  is_closed = word_at(wording, cited_end) == ")"
  if word_at(wording, cue.at) == "(" and not is_closed { return true }

  link_at = if is_closed { cited_end + 1 } else { cited_end }
  link = word_at(wording, link_at)
  start = link_at + 1
  if link is not "of" | "in" | "from" or word_at(wording, start) == "this" { return false }
  if wording.get(start + 1) is some(own)
      and is_own_letter(own)
      and wording[last].text.starts_with("{own.text}.") {
    return false
  }

  var end = start
  while end < start + max_name_size
      and (not ends_phrase(wording, end) or is_within_name(word_at(wording, end))) {
    end += 1
  }

  if is_closed and not cue.is_bare { return ends_in_document(wording, start, end) }

  var is_settled = is_closed or (link == "in" and is_quantifier(word_at(wording, start)))
  for at in start..end {
    if may_name_source(wording, at) { return true }
    is_circumstance =
      vocabulary.is_circumstance(word_at(wording, at)) and ends_phrase(wording, at + 1)
    if link == "in" and is_circumstance { is_settled = true }
  }

  not is_settled
}

// As in "Table 3-1 (DO-160G)" and "Table 3-1 in [2]", where the number ends at `at`.
fn has_bracketed_source(wording: [Token], at: Int) -> Bool {
  if word_at(wording, at) is "in" | "from" {
    return word_at(wording, at + 1) == "[" and is_whole(word_at(wording, at + 2))
  }

  word_at(wording, at) == "("
    and wording[at..].first_items(max_name_size).find_where(it => it.text == ")") is some(size)
    and is_acronym(wording[at + 1])
    and ends_in_document(wording, at + 1, at + size)
}

fn is_quantifier(word: Str) -> Bool { word is "all" | "any" | "both" | "each" | "every" }

fn is_within_name(word: Str) -> Bool {
  word is "-" | "of" | "the" | "a" | "an" or is_quantifier(word)
}

// Whether this is punctuation, a word such as "the" or "when", or past the end.
fn ends_phrase(wording: [Token], at: Int) -> Bool {
  token = wording.get(at) else return true
  token.kind is :symbol | :negation
    or (token.text != "A" and vocabulary.is_opener(token.text.lower_ascii()))
}

// As "the manual" and "ICD Rev B," do, but not "manual mode" or "the ARINC 429 bus".
fn ends_in_document(wording: [Token], start: Int, end: Int) -> Bool {
  for at in reverse start..end {
    if names_document(wording, at) { return true }
    if wording[at].text == "." or wording[at].text[0] is 'a'..='z' { break }
  }

  false
}

// A word such as "manual" or "ICD", or the letters of a code such as DO-160 or ARP4754.
fn names_document(wording: [Token], at: Int) -> Bool {
  if vocabulary.is_document(word_at(wording, at).trim_suffix("'s")) {
    return word_at(wording, at - 1) != "this"
  }

  has_hyphen = word_at(wording, at + 1) == "-"
  serial = word_at(wording, if has_hyphen { at + 2 } else { at + 1 })
  is_acronym(wording[at])
    and wording[at].text != "FL"  // a flight level
    and serial.to_u64() is not none
    and (has_hyphen or serial.size >= 3)
}

// Any proper name may be a document's or a product's.
fn may_name_source(wording: [Token], at: Int) -> Bool {
  token = wording[at]
  if is_acronym(token) { return is_unexplained(wording, at) }

  // The first word of a sentence has a capital anyway.
  is_first = word_at(wording, at - 1) is "" | "." and word_at(wording, at + 1) != "("
  is_proper = token.kind is :word and not is_in_capitals(token) and token.text[0] is 'A'..='Z'
  names_document(wording, at) or (is_proper and not is_first)
}

// An acronym may be a document's name, unless it's one of the engine's, or something is done to it
// that isn't done to a document, as in "limit the XYZ".
fn is_unexplained(wording: [Token], at: Int) -> Bool {
  verb_at = if word_at(wording, at - 1) == "the" { at - 2 } else { at - 1 }
  is_thing = vocabulary.is_engine_term(wording[at].text)
    or vocabulary.is_control_verb(word_at(wording, verb_at))
  names_document(wording, at) or not is_thing
}

fn is_in_capitals(token: Token) -> Bool { token.text == token.text.upper_ascii() }

fn is_acronym(token: Token) -> Bool {
  token.kind is :word and token.text.size >= 2 and is_in_capitals(token)
}

fn word_at(wording: [Token], at: Int) -> Text { wording.get(at)?.text.lower_ascii() else "" }
