import ./matching
import ./samples { edition_of }

// Each old requirement's identifier is its number.
fn report_on(old_lines: [Str], new_lines: [Str], marks: [Size] = []) -> Report {
  (before, after) = (edition_of(old_lines), edition_of(new_lines))
  origins = matching.propose(before, after)
  ids: List<Text?> =
    before.entries.map(it => if it.paragraph.is_heading { none } else { some(it.paragraph.number) })
  describe(Revision(before, after, ids, origins, Set.of(marks)))
}

fn moved(report: Report) -> List<Text> {
  report.matches.filter(it => it.is_moved).map(it => it.requirement)
}

test "layout is told from content, and the facts that changed are listed" {
  report = report_on(
    ["1 Run the pump.", "2 Heat the probe.", "3 Close the valve in 50 ms.", "4 Fire the igniter."],
    ["1 Run the pump.", "2 Log faults.", "3 Heat the probe.", "4 Close the valve in 40 ms."],
  )

  expect report.matches.map(it => it.change) == [:unchanged, :layout, :content, :deleted]
  expect report.matches[2].differences
    == [Difference { kind: :number, before: ["50"], after: ["40"] }]
  expect report.added == [Passage { number: "2", text: "Log faults." }]
  expect json.encode(report.counts)
    == `{"unchanged":1,"layout":1,"content":1,"split":0,"deleted":1,"added":1}`
  expect moved(report) == []
}

test "only the paragraph that jumped the others has moved" {
  before = ["1 Run.", "2 Stop.", "3 Idle.", "4 Cool."]
  expect moved(report_on(before, ["1 Stop.", "2 Idle.", "3 Cool.", "4 Run."])) == ["1"]
  expect moved(report_on(before, ["1 Cool.", "2 Run.", "3 Stop.", "4 Idle."])) == ["4"]
}

test "a paragraph under another heading has moved, but not one whose heading was renamed" {
  before = ["1 Fuel", "1.1 Run.", "2 Oil", "2.1 Idle.", "2.2 Cool."]
  after = ["1 Fuel", "1.1 Run.", "1.2 Idle.", "2 Lubrication", "2.1 Cool."]
  expect moved(report_on(before, after)) == ["2.1"]
}

test "twins and forgotten references are pointed out" {
  report =
    report_on(["1 Run.", "2 Run.", "3 Test section 1."], ["2 Run.", "3 Run.", "4 Test section 1."])
  expect report.matches.map(it => it.is_ambiguous) == [true, true, false]
  expect report.matches[2].change == :layout and report.matches[2].stale_references == ["1"]
}

test "a change that comes from a lead-in says so" {
  report = report_on(["1 Above 5 kg:", "1.1 Trip."], ["1 Above 6 kg:", "1.1 Trip."])
  expect report.matches.map(it => (it.change, it.is_lead_in_changed))
    == [(:content, false), (:content, true)]
}

test "a fact that changes above a requirement is pointed out, even if it's reworded too" {
  report = report_on(
    ["1 Oil (psi)", "1.1 Trip at 25.", "1.2 Warn at 30.", "2 Heat the probe for 5 s."],
    ["1 Oil (kPa)", "1.1 Trip at 25.", "1.2 Warn at 200.", "2 Heat the probe for 6 s."],
  )

  expect report.matches.map(it => (it.change, it.is_fact_changed_above))
    == [(:content, true), (:content, true), (:content, false)]
}

test "a reference to section 3 isn't stale when its title becomes 3.0, but is when it becomes 4.0" {
  before = ["1 Meet section 3.", "3 Fuel", "3.1 Run."]
  (chapter, stale) = each((3, 0), (4, 1))
  report = report_on(before, ["1 Meet section 3.", "{chapter}.0 Fuel", "{chapter}.1 Run."])
  expect report.matches[0].change == :unchanged and report.matches[0].stale_references.size == stale
}

test "a heading's layout is nothing to judge, and nor is a lead-in that's left" {
  report = report_on(
    ["1 Pilot's view", "1.1 Run.", "2 It shall:", "2.1 Stop."],
    ["5 Pilot’s  view", "5.1 Run.", "6 It shall:", "7 Stop."],
  )

  expect report.to_judge == [] and report.counts["layout"] == 3
}

test "a changed paragraph is listed, even if only the new number is plainly a reference" {
  report = report_on(
    ["1 Act per 4.1.", "4.1 Trip at 5 psi."],
    ["1 Act per 3.2.1.", "3.2.1 Trip at 6 psi."],
  )

  expect report.matches[0].changed_references == ["4.1"]
}

test "section 3.0 is all of 3, unless it's only the first paragraph" {
  (first, listed) = each(("3.0 Fuel", 1), ("3 Fuel", 1), ("3 Fuel\n3.0 Run.", 0))
  before = "1 Meet section 3.0.\n{first}\n3.1 Trip at 5 psi."
  report = report_on([before], [before.replace("5", "6")])
  expect report.matches[0].changed_references.size == listed
}

test "a renamed heading or an added requirement changes no section" {
  report = report_on(
    ["1 Meet section 3.", "3 Fuel", "3.1 Run."],
    ["1 Meet section 3.", "3 Supply", "3.1 Run.", "3.2 Stop."],
  )

  expect report.matches[0].change == :unchanged and report.matches[0].changed_references == []
}
