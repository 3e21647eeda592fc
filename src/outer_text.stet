// Compares the text that's in no paragraph. What a change to it means is the lead's to judge, so
// this causes no doubt.
import json { Json }
import ./revision { Revision }
import ./state { Import, State }
import ./wording

pub data FrontText { before: Text, after: Text }
pub FrontText is Json

// A revision's text before the first number, if that differs beyond layout.
pub fn changed_front(state: State, row: Import, revision: Revision) -> FrontText? {
  base = state.imports.get(try row.base) else panic("a committed import is never removed")
  if is_layout(base.front_text, row.front_text, revision) { return none }

  FrontText { before: base.front_text, after: row.front_text }
}

pub data RunningText { before: List<Text>, after: List<Text> }
pub RunningText is Json

// A revision's running lines, if they differ beyond layout, which includes their order and where
// one ends and the next begins.
pub fn changed_running(state: State, id: Str, row: Import, revision: Revision) -> RunningText? {
  (before, after) = (state.running_lines(try row.base), state.running_lines(id))
  for (was, now) in [(before, after), (before.sorted(), after.sorted())] {
    if is_layout(was.join(" "), now.join(" "), revision) { return none }
  }

  RunningText { before, after }
}

fn is_layout(was: Str, now: Str, revision: Revision) -> Bool {
  numbering = revision.after.numbering
  renumbering = revision.without_marks.renumbering
  wording.is_same(wording.of(was, numbering), wording.of(now, numbering), renumbering)
}
