// The first stage of matching. It pairs paragraphs that have the same words, and those of one
// section that differ only in their numbers, units or negations, as when a limit has changed. A
// paragraph is never paired by its own number. Among several alike, their surroundings decide.
part retitling

import ./edition { Edition, Entry, Origins }
import ./facts
import ./references
import ./table_twins { Signature, Signatures }
import ./tokens { Token }
import ./wording { blanked, without_references }

// The ways to spell out a paragraph. Each distinct one gets an id, which both editions share, so
// ids of different cases are never equal. A `heading` holds the id that its words would have
// otherwise.
type Look = words(Text) | twin(Signature) | heading(Int) | shape(Text)
type Ids = Map<Look, Int>

fn id_of(look: Look, edit ids: Ids) -> Int { ids.get_or_insert(look, ids.size) }

// What a paragraph can be recognized by. Each Int is the id of a `Look`.
data Features {
  words: Int,           // its tokens, with each reference blanked out, and whether it's a heading
  text: Int?,           // those tokens alone, or none for an old heading that has no identifier
  shape: Int?,          // the same with its numbers, units and negations blanked out too
  targets: List<Int>,   // the words of the paragraphs that it refers to
  cited_by: List<Int>,  // the words of those that refer to it, sorted
  section: List<Int>,   // the words of the paragraphs above it in the outline
  previous: Int?,
  next: Int?,
}

pub fn find_origins(before: Edition, after: Edition) -> Origins {
  var ids = Ids()
  texts = Signatures { before: texts_of(before, edit ids), after: texts_of(after, edit ids) }
  origins = pair(before, after, texts, edit ids)

  // That shows where the chapters went, which tells "meet Table 2-1" from "meet Table 3-1".
  apart = table_twins.tell_apart(before, after, texts, origins) else return origins
  pair(before, after, apart, edit ids)
}

fn texts_of(edition: Edition, edit ids: Ids) -> List<Signature> {
  edition.entries.map(it => Signature {
    text: id_of(:words(without_references(it.wording)), edit ids),
  })
}

fn pair(before: Edition, after: Edition, texts: Signatures, edit ids: Ids) -> Origins {
  var pairing = Pairing {
    before: features_of(before, texts.before, entry => entry.is_requirement, edit ids),
    after: features_of(after, texts.after, _ => true, edit ids),
    origins: List.filled(after.entries.size, none),
    is_taken: List.filled(before.entries.size, false),
  }

  follow_titles(before, pairing.before, after, edit pairing.after)
  pairing.pair_by(it => (it.words, it.section, it.targets, it.cited_by, it.previous))
  pairing.pair_by(it => (it.words, it.section, it.targets, it.cited_by, it.next))
  pairing.pair_by(it => (it.words, it.section, it.targets, it.cited_by))
  pairing.pair_by(it => (it.words, it.section, it.targets))
  pairing.pair_by(it => (it.words, it.section))
  pairing.pair_by(it => (it.text, it.section))  // A requirement may become a heading, and back.

  // If two sections exchange their limits, each has changed, and neither has moved. So this comes
  // before any pairing across sections.
  pairing.pair_groups(it => (it.shape else it.words, it.section), are_single)

  // Several of one shape are better told apart by their other terms, unless one could pass as
  // moved.
  movable = pairing.movable()
  pairing.pair_groups(
    it => (it.shape else it.words, it.section),
    (olds, news) => olds.size == news.size and olds.any(at => movable.has(at)),
  )

  pairing.pair_groups(it => (it.words, it.targets, it.next), are_single)
  pairing.pair_by(it => (it.words, it.targets))
  pairing.pair_by(it => it.words)
  pairing.pair_by(it => it.text)
  pairing.origins
}

type Pairing {
  before: List<Features>,
  after: List<Features>,
  origins: Origins,
  is_taken: List<Bool>,
}

// Among the paragraphs that are left, pairs those that have the same key, in order.
fn Pairing.pair_by<K: Key + Copy + Owned>(edit self, key: fn(Features) -> K) {
  @pair_groups(key, (_, _) => true)
}

fn are_single(olds: [Size], news: [Size]) -> Bool { olds.size == 1 and news.size == 1 }

// The same, for just those keys whose old and new positions it `accepts`.
fn Pairing.pair_groups<K: Key + Copy + Owned>(
  edit self,
  key: fn(Features) -> K,
  accepts: fn([Size], [Size]) -> Bool,
) {
  var groups = Map<K, (List<Size>, List<Size>)>()
  for at, features in @before {
    if not @is_taken[at] { groups.get_or_insert(key(features), ([], [])).0.push(at) }
  }

  for at, features in @after {
    if @origins[at] is none and edit groups.get(key(features)) is some(group) { group.1.push(at) }
  }

  for _, (olds, news) in groups {
    if not accepts(olds, news) { continue }
    for rank in 0..min(olds.size, news.size) {
      @origins[news[rank]] = olds[rank]
      @is_taken[olds[rank]] = true
    }
  }
}

// The positions of the old paragraphs whose words are those of a new one that's left.
fn Pairing.movable(self) -> Set<Size> {
  var left = Set<Int>(), movable = Set<Size>()
  for at, features in @after {
    if @origins[at] is none { left.add(features.words) }
  }

  for at, features in @before {
    if left.has(features.words) { movable.add(at) }
  }

  movable
}

fn features_of(
  edition: Edition,
  twins: [Signature],
  may_have_id: fn(Entry) -> Bool,
  edit ids: Ids,
) -> List<Features> {
  texts = twins.map(it => if it.chapters.is_empty() { it.text } else { id_of(:twin(it), edit ids) })
  var words = List<Int>()
  for at, entry in edition.entries {
    words.push(
      if entry.paragraph.is_heading { id_of(:heading(texts[at]), edit ids) } else { texts[at] }
    )
  }

  targets = edition.entries.map(entry => targets_of(entry.wording, edition))
  var cited_by = List.filled(words.size, List<Int>())
  for at, cited in targets {
    for target in cited { cited_by[target].push(words[at]) }
  }

  var all = List<Features>()
  for at, entry in edition.entries {
    shape = blanked(entry.wording, token => token.kind is not :word | :symbol)

    // Chapters without headings look like one section, whose twins would be paired across them.
    has_shape =
      not entry.paragraph.is_heading and (entry.parent is not none or twins[at].chapters.is_empty())
    all.push(Features {
      words: words[at],
      text: if may_have_id(entry) { texts[at] } else { none },
      shape: if has_shape { id_of(:shape(shape), edit ids) } else { none },
      targets: targets[at].map(target => words[target]),
      cited_by: cited_by[at].sorted(),
      section: if entry.parent is some(parent) {
        all[parent].section + [words[parent]]
      } else {
        []
      },
      previous: words.get(at - 1),
      next: words.get(at + 1),
    })
  }

  all
}

// A table's number names no paragraph.
fn targets_of(wording: [Token], edition: Edition) -> List<Size> {
  var targets = List<Size>()
  for it in references.marked_in(wording) {
    if not it.is_table() { targets.push(edition.positions.get(it.target) else continue) }
  }

  targets
}
