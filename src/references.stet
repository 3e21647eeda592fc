// Finds the numbers that refer to other paragraphs of the same document, as in "see section 3.2".
// Those change when the document is renumbered. A number that's in doubt is left as a number, so
// that a change to it counts as content.
import ./tokens { Token }

pub fn mark(edit wording: [Token]) {
  for at in 0..wording.size {
    if wording[at].kind is :number and wording[at].text[0].is_digit() and is_cited(wording, at) {
      for each_at in cited_list(wording, at) { wording[each_at].kind = :reference }
    }
  }
}

// Whether the words before this number say that it's a paragraph's.
fn is_cited(wording: [Token], at: Int) -> Bool {
  cue_at = if word_at(wording, at - 2) == "para" and word_at(wording, at - 1) == "." {
    at - 2
  } else {
    at - 1
  }

  cue = word_at(wording, cue_at)
  dots = wording[at].text.count(".")
  is_cue = match cue.trim_suffix("s") {
    "section" | "subsection" | "paragraph" | "para" | "clause" | "requirement" | "§" =>
      word_at(wording, cue_at - 1) is not "a" | "any" | "each" | "every"
    "see" => dots >= 1
    "in" | "per" | "with" | "under" => dots >= 2  // No quantity has two points.
    else => false
  }

  is_cue and not follows_document_name(wording, cue_at)
}

// The positions of the numbers in a list such as "3.1, 3.2 and 4.1", which begins at `first`. It's
// empty if they're another document's.
fn cited_list(wording: [Token], first: Int) -> List<Int> {
  is_plural = word_at(wording, first - 1).ends_with("s")
  var found = List<Int>(), at = first
  while wording.get(at)?.kind is some(:number)
      and wording.get(at + 1)?.kind is not some(:unit)
      and (at == first or is_plural or wording[at].text.count(".") >= 2) {
    found.push(at)
    at += 1
    if not is_connector(word_at(wording, at)) { break }
    while is_connector(word_at(wording, at)) { at += 1 }
  }

  last = found.last() else return []
  names_a_source = word_at(wording, last + 1) is "of" | "in" | "from"
  if names_a_source and word_at(wording, last + 2) != "this" { [] } else { found }
}

fn is_connector(word: Str) -> Bool { word is "," | "-" | "and" | "or" | "to" | "through" }

// As in "DO-160G, section 8" and "14 CFR §33.28".
fn follows_document_name(wording: [Token], cue_at: Int) -> Bool {
  for token in reverse wording[..cue_at].last_items(8) {
    if token.text == "." or token.text != token.text.upper_ascii() { return false }
    if token.kind is :word and token.text.size >= 2 { return true }
  }

  false
}

fn word_at(wording: [Token], at: Int) -> Text { wording.get(at)?.text.lower_ascii() else "" }
