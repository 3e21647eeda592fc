// Lists the requirements that are kept, but are under headings with other words. What a heading
// means is the lead's to judge, so this causes no doubt.
import ./comparison { Comparison }
import ./edition { Edition, Entry }
import ./wording { Renumbering }

// The headings are outermost first.
pub data ToJudge { lost: List<Text>, gained: List<Text>, requirements: List<Text> }

// `ids` has the requirement that each old paragraph is.
pub fn to_judge(before: Edition, after: Edition, found: Comparison, ids: [Text?]) -> List<ToJudge> {
  var changes = Map<(Size?, Size?), Change>()  // by old and new parent, which many may share
  var groups = Map<Change, List<Text>>()
  for old_at, fate in found.fates {
    (:kept(at), some(id)) = (fate, ids[old_at]) else continue
    change = changes.get_or_insert_by(
      (before.entries[old_at].parent, after.entries[at].parent),
      () => {
        between(above(before, old_at), above(after, at), found.renumbering)
      },
    )

    if change != Change {} { groups.get_or_insert(change, []).push(id) }
  }

  groups.map((it, requirements) => ToJudge { lost: it.lost, gained: it.gained, requirements })
}

data Change { lost: List<Text> = [], gained: List<Text> = [] }

// An appendix that has no title has no words to judge.
fn above(edition: Edition, at: Size) -> List<Entry> {
  edition.above(at)
    .reversed()
    .filter(
      it => edition.entries[it].paragraph.is_heading and not edition.entries[it].wording.is_empty()
    )
    .map(it => edition.entries[it])
}

fn between(olds: [Entry], take news: List<Entry>, renumbering: Renumbering) -> Change {
  var lost = List<Text>()
  for was in olds {
    if news.find_where(now => wording.is_same(was.wording, now.wording, renumbering)) is some(at) {
      _ = news.remove(at)
    } else {
      lost.push(was.paragraph.text)
    }
  }

  Change { lost, gained: news.map(it => it.paragraph.text) }
}
