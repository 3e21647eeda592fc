// Measures how much wording two paragraphs share. A paragraph is taken as a set of terms, each of
// which weighs as much as it says about the subject.
import unicode
import ./edition { Edition }
import ./tokens { Token }
import ./vocabulary

// Each term's weight, by its id.
pub data Terms { weights: Map<Size, Int>, total: Int }

pub data Weighed { before: List<Terms>, after: List<Terms>, term_count: Size }

pub fn weigh(before: Edition, after: Edition) -> Weighed {
  var dictionary = Dictionary { paragraph_count: before.entries.size + after.entries.size }
  old_ids = before.entries.map(entry => dictionary.add(entry.wording))
  new_ids = after.entries.map(entry => dictionary.add(entry.wording))
  Weighed {
    before: old_ids.map(ids => dictionary.terms(ids)),
    after: new_ids.map(ids => dictionary.terms(ids)),
    term_count: dictionary.uses.size,
  }
}

// From 0 to 100, for paragraphs with these total weights that share this much.
pub fn score(shared: Int, total: Int, other_total: Int) -> Int {
  if shared == 0 { 0 } else { 200 * shared / (total + other_total) }
}

type Use { is_minor: Bool, paragraphs: Int = 0 }
type Dictionary { paragraph_count: Int, ids: Map<Text, Size> = Map(), uses: List<Use> = [] }

// Counts a paragraph's terms, and returns their ids.
fn Dictionary.add(edit self, wording: [Token]) -> Set<Size> {
  var found = Set<Size>()
  for token in wording {
    if token.kind is :symbol | :reference { continue }
    term = unicode.lower(token.text)
    id = @ids.get_or_insert(term, @uses.size)
    if id == @uses.size {
      // Numbers, units and negations are what a revision changes, so they mustn't undo a match.
      @uses.push(Use { is_minor: token.kind is not :word or vocabulary.is_filler(term) })
    }

    if not found.has(id) { @uses[id].paragraphs += 1 }
    found.add(id)
  }

  found
}

fn Dictionary.terms(self, ids: Set<Size>) -> Terms {
  weights = Map.of_pairs(ids.map(id => (id, @weight(@uses[id]))))
  Terms { weights, total: weights.values().sum() }
}

fn Dictionary.weight(self, use: Use) -> Int {
  is_common = use.paragraphs > max(4, @paragraph_count / 10)
  if use.is_minor { 1 } else if is_common { 2 } else { 4 }
}
