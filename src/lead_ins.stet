// Tells whether a paragraph needs those under it to complete it, though it ends in a full stop.
import ./tokens { Token }
import ./vocabulary

pub fn has_unfinished_sentence(wording: [Token]) -> Bool {
  var start = 0
  for at in 0..wording.size {
    if is_full_stop(wording, at) or begins_note(wording, at) {
      if is_unfinished(wording[start..at]) { return true }
      start = at + 1
    }
  }

  false
}

// The points of "e.g., this" and "Fig. 3" aren't.
fn is_full_stop(wording: [Token], at: Int) -> Bool {
  wording[at].text == "." and wording.get(at + 1)?.text[0] is not some('a'..='z' | '0'..='9' | ',')
}

// As "Note:", "NOTE -" and "Note 1" do.
fn begins_note(wording: [Token], at: Int) -> Bool {
  next = wording.get(at + 1) else return false
  wording[at].text[0] is 'A'..='Z'
    and vocabulary.is_note_label(wording[at].text.lower_ascii())
    and next.text[0] is ':' | '-' | '0'..='9' | 'A'..='Z'
}

// As "It shall not:" and "It shall do the following" are, but not "It shall log the following: N1".
// "The following apply" demands nothing of them.
fn is_unfinished(sentence: [Token]) -> Bool {
  if sentence.last_where(token => token.text is not "(" | "[")?.text == ":" { return true }

  var is_demand = false, points_ahead = false, previous = ""
  for token in sentence {
    word = token.text.lower_ascii()
    if is_demand and previous == ":" and token.text is "This" | "These" | "See" { return true }
    if token.kind is :negation or word is "shall" | "must" { is_demand = true }
    if (previous, word) is ("the", "following") | ("as", "follows") { points_ahead = true }
    if word == ":" { points_ahead = false }
    previous = word
  }

  is_demand and points_ahead
}
