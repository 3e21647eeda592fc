// Reads an uploaded document in either form, or tells its sender why it can't be read.
import error
import ./outline { Fault, Outline }
import ./pages
import ./set_aside { SetAside }

// A document that names no form is plain text.
pub type Form = pages

// Only a paged document has lines that are set aside.
pub fn read(bytes: [u8], form: Form?) -> (Outline, SetAside?) {
  text = bytes.utf8() else fail error.new(422, "The document isn't UTF-8 text.", code: "not_text")
  if form is none {
    return (outline.read(text) catch e { fail refusal(e.line, e.fault) }, none)
  }

  paged = pages.read(text) catch e { fail refusal(e.line, e.fault) }
  (take paged.outline, take paged.set_aside)
}

fn refusal(line: Int, fault: Fault) -> error.Error {
  reason: error.Sentence = match fault {
    :out_of_order =>
      "The number on line {line} isn't above the last one. If it's an item of a list, indent it."
    :mid_sentence => "Line {line} may continue a sentence. Join it to the line before, or end that one with a whole word and a full stop."
    :no_text => "The paragraph on line {line} has no text."
    :unnumbered_requirement => "Line {line} has a requirement, but comes before the first number."
    :no_requirements => "The document has no numbered paragraphs."
    :too_long => "Line {line} is past the limit of {outline.max_paragraphs} paragraphs."
    :bad_contents =>
      "The contents on line {line} have a requirement, or their first number begins no later line."
  }

  error.new(422, reason, code: "{fault}")
}
