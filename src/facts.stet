// The numbers, units and negations of a title or a paragraph, which bear on all that's under it. A
// title gives few clues to what a word is, so this casts a wider net than the tokens' kinds do.
import unicode
import ./edition { Entry }
import ./tokens { Token }
import ./vocabulary { Label }
import ./wording { Renumbering }

// `negated` has the word that follows each negation, and `words` has every word. `labels` says
// whether each serial is a table's or a figure's.
pub type Facts {
  tokens: List<Token> = [],
  negated: List<Text> = [],
  words: Set<Text> = Set(),
  labels: List<Label?> = [],
}

// A reference is a number too, and so are both parts of a table's.
pub spec fn is_fact(token: Token) -> Bool {
  token.kind is :number | :unit | :negation | :reference | :serial
}

// Whether one token may have become the other: it's the same in some case of letters, or is a
// reference that has followed its target.
spec fn may_become(was: Token, now: Token, renumbering: Renumbering) -> Bool {
  was.text.lower_ascii() == now.text.lower_ascii()
    or ((was.kind is :reference or now.kind is :reference)
      and (may_lead(was.text, now.text, renumbering)
        or may_lead(was.text.lower_ascii(), now.text, renumbering)))
}

spec fn may_lead(was: Text, now: Text, renumbering: Renumbering) -> Bool {
  renumbering.leads(was, now) or renumbering.leads(was, now.lower_ascii())
}

// Whether either wording has a number, unit or negation that the other doesn't have anywhere. This
// is the least that has to count as a changed fact.
pub spec fn plainly_differ(was: [Token], now: [Token], renumbering: Renumbering) -> Bool {
  (any lost in was {
    is_fact(lost) and every token in now { not may_become(lost, token, renumbering) }
  })
    or any gained in now {
      is_fact(gained) and every token in was { not may_become(token, gained, renumbering) }
    }
}

// Whether these have each number, unit and negation of the wording, and nothing from elsewhere.
pub spec fn Facts.are_of(self, wording: [Token]) -> Bool {
  (every token in wording {
    if is_fact(token) {
      any fact in @tokens { stands_for(fact, token) }
    }
  })
    and every fact in @tokens {
      any token in wording { stands_for(fact, token) }
    }
}

spec fn stands_for(fact: Token, token: Token) -> Bool {
  (fact.text == token.text or fact.text == token.text.lower_ascii())
    and (fact.kind == token.kind or (fact.kind is :unit and token.kind is :word | :symbol))
}

pub spec fn Facts.agree(self, after: Facts, renumbering: Renumbering) -> Bool {
  wording.says_the_same(@tokens, after.tokens, renumbering)
}

pub fn of(entry: Entry) -> Facts {
  claim result.are_of(entry.wording)

  var facts = Facts { labels: labels_in(entry.wording) }, is_negating = false
  for at, token in entry.wording {
    invariant facts.are_of(entry.wording[..at])

    lower = token.text.lower_ascii()
    if is_unit(entry, at) {
      is_name = vocabulary.is_unit(token.text) and not vocabulary.is_unit_symbol(token.text)
      facts.tokens.push(Token { kind: :unit, text: if is_name { lower } else { token.text } })
    } else if token.kind is not :word | :symbol
        or is_sign(entry.wording, at)
        or vocabulary.is_ordinal(token.text)
        or vocabulary.has_negating_prefix(lower) {
      // A reference is looked up as it's spelled.
      text = if token.is_lettered() and token.kind is not :word { token.text } else { lower }
      facts.tokens.push(Token { kind: token.kind, text })
    }

    if token.kind is :negation { is_negating = true }
    if token.kind is :word and not vocabulary.is_filler(lower) {
      if is_negating { facts.negated.push(lower) }
      is_negating = false
      facts.words.add(lower)
    }
  }

  facts
}

fn labels_in(wording: [Token]) -> List<Label?> {
  var labels = List<Label?>(), latest: Label? = none
  for token in wording {
    latest = vocabulary.label_of(token.text) else latest
    if token.kind is :serial { labels.push(latest) }
  }

  labels
}

pub fn Facts.is_empty(self) -> Bool { @tokens.is_empty() }

pub fn Facts.is_same(self, after: Facts, renumbering: Renumbering) -> Bool {
  claim if result { @agree(after, renumbering) }

  wording.is_same(@tokens, after.tokens, renumbering)
    and @labels == after.labels
    and not @has_moved_negation(after)
}

pub proof fn plain_differences_count(
  was: [Token],
  now: [Token],
  before: Facts,
  after: Facts,
  renumbering: Renumbering,
) {
  require before.are_of(was), after.are_of(now), plainly_differ(was, now, renumbering)
  claim not before.agree(after, renumbering)
}

pub proof fn same_words_have_same_facts(was: [Token], now: [Token], renumbering: Renumbering) {
  require wording.says_the_same(was, now, renumbering)
  claim not plainly_differ(was, now, renumbering)
}

// As from "in flight, not on ground" to "not in flight, on ground".
fn Facts.has_moved_negation(self, after: Facts) -> Bool {
  for at, was in @negated {
    now = after.negated.get(at) else break
    if was != now and after.words.has(was) and @words.has(now) { return true }
  }

  false
}

fn is_unit(entry: Entry, at: Int) -> Bool {
  claim if entry.wording[at].kind is not :word | :symbol {
    result == (entry.wording[at].kind is :unit)
  }

  token = entry.wording[at]
  if token.kind is not :word | :symbol { return token.kind is :unit }

  is_known = vocabulary.is_unit(token.text)
  lower = token.text.lower_ascii()
  is_everyday = token.text is "g" | "h" | "m" | "s"
    or (vocabulary.is_everyday_unit(lower) and not lower.ends_with("s") and token.text != "RPM")
  if is_known and not is_everyday { return true }
  if is_inch(entry.wording, at) or divides_unit(entry.wording, at) { return true }
  if not entry.paragraph.is_heading and follows_quantity(entry.wording, at) { return true }
  if not is_known and not vocabulary.is_symbol_in_capitals(token.text) { return false }

  // "Start cycle", "HP spool" and "e.g." have no unit, but "Life (cycle)" and "Delay, MS" do.
  previous = entry.wording.get(at - 1) else return false
  is_last = entry.wording[at + 1..].all(later => later.kind is :symbol)
  previous.text is "(" | "[" | "/" | "in" or (previous.text is "," | ":" | "-" and is_last)
}

// As in "Gap (in)" and "above 5 in.", but not "5 in flight".
fn is_inch(wording: [Token], at: Int) -> Bool {
  previous = wording.get(at - 1) else return false
  wording[at].text == "in"
    and (previous.kind is :number or previous.text is "(" | "[")
    and wording.get(at + 1)?.kind is none | some(:symbol)
}

// Whatever follows "kg/" is a unit too.
fn divides_unit(wording: [Token], at: Int) -> Bool {
  dividend = wording.get(at - 2) else return false
  wording[at].kind is :word and wording[at - 1].text == "/" and vocabulary.is_unit(dividend.text)
}

// As in "±5", "10⁻⁹", "N1 ≠ N2" and "at - 40", but not "DO-160".
fn is_sign(wording: [Token], at: Int) -> Bool {
  token = wording[at]
  if token.text == "≠" { return true }
  if token.kind is not :symbol or wording.get(at + 1)?.kind is not some(:number) { return false }
  if token.text != "-" {
    return token.text.chars.all(c => unicode.category(c) is :math_symbol)
  }

  previous = wording.get(at - 1) else return true
  previous.kind is :symbol or vocabulary.awaits_number(previous.text.lower_ascii())
}

// No list of units is complete, so any word after a figure counts, except after a name such as N1.
fn follows_quantity(wording: [Token], at: Int) -> Bool {
  figure = wording.get(at - 1) else return false
  is_name = wording.get(at - 2) is some(prefix)
    and prefix.kind is :word
    and prefix.text == prefix.text.upper_ascii()

  wording[at].kind is :word
    and not vocabulary.is_filler(wording[at].text.lower_ascii())
    and figure.kind is :number
    and figure.text.bytes.any(b => b.is_digit())
    and not is_name
}
