// A section is known by the words of all the titles down to its own. This finds the titles that
// keep their words while one above them is reworded, added or removed, so that they stay the same
// sections. Only the outline decides, since the limits in it may be just what has changed.
part of lookalikes

// How many of a title's tokens, and of its paragraphs, it's recognized by.
const max_clues = 24

// Gives each such title in `news` its old self's section, and passes that on to all that's under
// it.
fn follow_titles(before: Edition, olds: [Features], after: Edition, edit news: [Features]) {
  counterparts = counterparts_of(Tree(before, olds), Tree(after, news))
  if counterparts.is_empty() { return }

  for at, entry in after.entries {
    if counterparts.get(at) is some(old_at) {
      news[at].section = olds[old_at].section
    } else if entry.parent is some(parent) {
      news[at].section = news[parent].path()
    }
  }
}

// The section of the paragraphs that are straight under this one.
fn Features.path(self) -> List<Int> { @section + [@words] }

// `paths` has the titles that are known to be in both editions, each with its path in the old one.
type Tree {
  entries: [Entry],
  features: [Features],
  children: Map<Size, List<Size>>,
  paths: Map<Size, List<Int>> = Map(),
}

fn Tree.new(edition: Edition, features: [Features]) -> Tree {
  var children = Map<Size, List<Size>>()
  for at, entry in edition.entries {
    children.get_or_insert(entry.parent else continue, []).push(at)
  }

  Tree { entries: edition.entries, features, children }
}

// From new positions to old ones, for the titles whose paths have changed.
fn counterparts_of(take before: Tree, take after: Tree) -> Map<Size, Size> {
  shared = before.all_paths().intersection(after.all_paths())
  (old_strays, new_strays) = (before.settle(shared), after.settle(shared))

  // Outer titles come first, and narrow the choice for those under them.
  var found = Map<Size, Size>()
  for words, olds in old_strays {
    news = new_strays.get(words) else continue
    for at, old_at in pair_strays(before, olds, after, news) {
      found[at] = old_at
      before.paths[old_at] = before.features[old_at].path()
      after.paths[at] = before.features[old_at].path()
    }
  }

  found
}

fn Tree.all_paths(self) -> Set<List<Int>> { Set.of(@children.map((at, _) => @features[at].path())) }

// Records the titles that have one of these paths. Returns the others by their words, in order.
fn Tree.settle(edit self, shared: Set<List<Int>>) -> Map<Int, List<Size>> {
  var strays = Map<Int, List<Size>>()
  for at in @children.keys().sorted() {
    path = @features[at].path()
    if shared.has(path) {
      @paths[at] = path
    } else {
      strays.get_or_insert(@features[at].words, []).push(at)
    }
  }

  strays
}

// What may tell apart titles that have the same words: the titles that are new or gone above them,
// with or without the paragraphs under those.
type Basis = titles_and_paragraphs | titles | order_alone

// Pairs titles that have the same words, and are still under the same known title.
fn pair_strays(before: Tree, olds: [Size], after: Tree, news: [Size]) -> Map<Size, Size> {
  // A plain heading may go under any. One with a fact may have been rewritten, as a limit is.
  if (olds, news) is ([old_at], [at])
      and before.entries[old_at].paragraph.is_heading
      and facts.of(before.entries[old_at]).is_empty() {
    return Map.of_pairs([(at, old_at)])
  }

  var found = Map<Size, Size>()
  for basis in Basis.all {
    taken = Set.of(found.values())
    was = olds.filter(at => not taken.has(at)).map(at => before.setting(at, basis))
    now = news.filter(at => not found.has(at)).map(at => after.setting(at, basis))
    common = all_clues(was).intersection(all_clues(now))
    new_groups = grouped(now, common)
    for key, old_group in grouped(was, common) {
      group = new_groups.get(key) else continue
      if group.size != old_group.size or (group.size > 1 and basis is :titles_and_paragraphs) {
        continue
      }

      for rank, at in group { found[at] = old_group[rank] }
    }
  }

  found
}

// A word of a title, or the shape of a paragraph under it.
type Clue = word(Text) | shape(Int)

// Any order will do, so long as equal sets of clues make equal lists.
fn Clue.rank(self) -> (Str, Int) {
  match self {
    :word(text) => (text, 0)
    :shape(id) => ("", id)
  }
}

// `within` is the path of the nearest title above this one that both editions have.
data Setting { at: Size, within: List<Int>, clues: Set<Clue> }

fn Tree.setting(self, at: Size, basis: Basis) -> Setting {
  var setting = Setting { at, within: [], clues: Set() }, next: Size? = at
  while next is some(title) {
    if @paths.get(title) is some(path) { return Setting { ..setting, within: path } }

    if basis is not :order_alone {
      setting.clues.extend(
        @entries[title].wording.first_items(max_clues).map(it => Clue.word(it.text.lower_ascii()))
      )
    }

    if basis is :titles_and_paragraphs {
      for child in @children[title].first_items(max_clues) {
        setting.clues.add(:shape(@features[child].shape else @features[child].words))
      }
    }

    next = @entries[title].parent
  }

  setting
}

fn all_clues(settings: [Setting]) -> Set<Clue> { Set.of(settings.flat_map(it => it.clues.keys())) }

type Groups = Map<(List<Int>, List<Clue>), List<Size>>

fn grouped(take settings: List<Setting>, common: Set<Clue>) -> Groups {
  var groups = Groups()
  for it in take settings {
    key = (take it.within, it.clues.intersection(common).keys().sorted_by(clue => clue.rank()))
    groups.get_or_insert(key, []).push(it.at)
  }

  groups
}
