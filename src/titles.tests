// A number, unit or negation that changes in a title changes all that's under it.
import unicode
import server/scenarios
import ./comparison { compare, Fate }
import ./matching
import ./outline { Paragraph }
import ./samples { changed_texts, edition_of, fates, Few, Numberer }
import ./scenes { expect_changes }

const oil_and_starting = """
  1 Oil pressure limits (psi)
  1.1 Idle
  1.1.1 The low limit shall be 25.
  2 Starting
  2.1 The FADEC shall abort a hot start.
  """

test "a unit that changes in a title changes what's under it, at any depth" with scenarios {
  second = oil_and_starting.replace("(psi)", "(kPa)")
  expect_changes(oil_and_starting, second, ["content", "unchanged"], inspect: preview => {
    expect preview.json_at("matches.0.is_lead_in_changed") == "true"
    expect preview.json_at("matches.0.is_fact_changed_above") == "true"
  })
}

test "chapters that exchange places and numbers change nothing" with scenarios {
  exchanged = """
    1 Starting
    1.1 The FADEC shall abort a hot start.
    2 Oil pressure limits (psi)
    2.1 Idle
    2.1.1 The low limit shall be 25.
    """

  expect_changes(oil_and_starting, exchanged, ["layout", "layout"])
}

test "a paragraph's number reaches what's under it, and its other words don't" with scenarios {
  first = """
    1 Operation above 30000 ft
    The following apply.
    1.1 The FADEC shall close the bleed valve.
    """

  (was, now, beneath) = each(("30000", "35000", "content"), ("apply", "hold", "unchanged"))
  expect_changes(first, first.replace(was, now), ["content", beneath])
}

test "a title's negation reaches what's under it, and its name doesn't" with scenarios {
  first = "1 Starting (in flight)\n1.1 The FADEC shall abort a hot start."
  (was, now, change, to_judge) =
    each(("(in", "(not in", "content", 0), ("Starting", "Engine starting", "unchanged", 1))
  expect_changes(first, first.replace(was, now), [change], to_judge: to_judge)
}

test "a power, a degree or a unit of time in a title reaches what's under it" with scenarios {
  (was, now) = each(
    ("Rate (m/s)", "Rate (m/s²)"),
    ("EGT (ºC)", "EGT (ºF)"),
    ("Hours to overhaul", "Cycles to overhaul"),
    ("Load (kVA)", "Load (MVA)"),
  )

  expect_changes("1 {was}\n1.1 It shall be 25.", "1 {now}\n1.1 It shall be 25.", ["content"])
}

test "an exponent or a sign in a paragraph reaches what's under it" with scenarios {
  first = "1 These apply to 10⁻⁹ per hour, at ±5 V.\n1.1 It shall trip."
  (was, now) = each(("⁹", "⁷"), ("±", ""))
  expect_changes(first, first.replace(was, now), ["content", "content"])
}

// Whether the requirement under a title is kept when the title is rewritten.
fn is_kept_under(before: Str, after: Str) -> Bool {
  fates(["1 {before}", "1.1 Heat the probe."], ["1 {after}", "1.1 Heat the probe."])[1] is :kept(_)
}

test is_kept_under {
  "Flight on one engine", "Flight on two engines" => false
  "Cruise at FL300", "Cruise at FL350"            => false
  "N1 control", "N2 control"                      => false
  "Volatile memory", "Non-volatile memory"        => false
  "Fuel", "Fuel control"                          => true
}

test "a title that gains or loses a negation changes what's under it" {
  running = ["1 Engine running", "1.1 It shall heat the probe."]
  stopped = ["1 Engine not running", "1.1 It shall heat the probe."]
  expect fates(running, stopped)[1] == :changed(1) and fates(stopped, running)[1] == :changed(1)
}

test "each kind of fact in a title changes what's under it" {
  (before, after) = each(
    ("Volatile memory", "Nonvolatile memory"),
    ("Powered probes", "Unpowered probes"),
    ("In flight, not on ground", "Not in flight, on ground"),
    ("First stage", "Second stage"),
    ("Category II approach", "Category III approach"),
    ("Delays (s)", "Delays (seconds after start)"),
    ("Life, hours", "Life, cycles"),
    ("Thrust (LBF)", "Thrust (KN)"),
    ("Delays in MS", "Delays in SEC"),
    ("Power mW", "Power MW"),
    ("Limits (%)", "Limits"),
    ("Above 5 furlongs, these apply.", "Above 5 leagues, these apply."),
  )

  expect not is_kept_under(before, after) and not is_kept_under(after, before)
}

test "rewording a title around the same facts keeps what's under it" {
  (before, after) = each(
    ("N1 control", "Governing of N1"),
    ("One engine", "Flight on one engine"),
    ("Oil (PSI)", "Oil pressure (psi)"),
    ("Start cycle", "Start sequence"),
    ("Fuel", "Fuel unit"),
    ("HP spool", "Core spool"),
    ("A fault is handled thus.", "Faults are handled thus, e.g. by a log."),
    ("N1 control is not used.", "N1 trim is not applied."),
  )

  expect is_kept_under(before, after) and is_kept_under(after, before)
}

test "a numeral in a title counts, whatever its script, size or height" {
  for code in 0x80..0x2200 {
    numeral = Char.of(u32(code)) else panic("these are below the surrogates")
    if unicode.category(numeral).label.starts_with("N") {
      expect not is_kept_under("Stage {numeral}", "Stage")
    }
  }
}

// Each of these has to differ from each other, in each of these settings.
fn expect_all_differ(spellings: [Str], settings: [Str]) {
  for setting in settings {
    for was in spellings {
      for now in spellings {
        expect is_kept_under(setting.replace("_", was), setting.replace("_", now)) == (was == now)
      }
    }
  }
}

test "every part of a number above a requirement counts" {
  expect_all_differ(
    ["5", "-5", "− 6", "6", "±5", "+ 5", "< 5", "> 5", "≠ 5", ".5", "-.5", "5²", "5⁻²", "5½", "5¼"],
    ["These apply at _ V.", "These apply (_ V)."],
  )
}

test "every part of a unit above a requirement counts" {
  expect_all_differ(
    [
      "m", "m²", "m³", "m/s", "m/s²", "ºC", "ºF", "kVA", "MVA", "msec", "usec", "kbit", "Mbit",
      "kg/rod", "kg/pole", "in", "mil", "weeks", "months",
    ],
    ["Limits (_)", "These apply above 5 _."],
  )

  expect_all_differ(
    ["hours", "cycles", "seconds", "minutes", "bytes"],
    ["Total _ to overhaul", "Life: _ since new", "All limits are _."],
  )
}

test "a reference above a requirement is a fact, unless it follows its paragraph" {
  before = ["1 These apply, see 2.1.", "1.1 Trip.", "2.1 Log."]
  expect changed_texts(before, ["1 These hold, see 3.1.", "1.1 Trip.", "3.1 Log."]) == [before[0]]
  expect changed_texts(before, ["1 These apply, see 3.2.", "1.1 Trip.", "3.1 Log."])
    == [before[0], before[1]]
}

test "moving between titles that stay changes nothing, whatever facts they have" {
  before = ["1 N1 limits", "1.1 Trip.", "1.2 Warn.", "2 N2 limits", "2.1 Log."]
  after = each(
    "1 N1 limits\n1.1 Trip.\n2 N2 limits\n2.1 Log.\n2.2 Warn.",
    "1 N1 limits\n1.1 Log.\n2 N2 limits\n2.1 Trip.\n2.2 Warn.",
    "3 N1 limits\n3.1 Trip.\n3.2 Warn.\n3.3 Log.\n4 N2 limits",
    "1 N1 limits\n2 Trip.\n3 Warn.\n4 N2 limits\n5 Log.",
    "1 Rotors\n1.1 N1 limits\n1.1.1 Trip.\n1.1.2 Warn.\n1.2 N2 limits\n1.2.1 Log.",
  )

  expect changed_texts(before, [after]) == []
  expect changed_texts(after.lines(), before) == []
}

test "titles that exchange their facts change what's under both" {
  before = ["1 N1 limits", "1.1 Idle", "1.1.1 Trip.", "2 N2 limits", "2.1 Idle", "2.1.1 Log."]
  after = ["1 N2 limits", "1.1 Idle", "1.1.1 Trip.", "2 N1 limits", "2.1 Idle", "2.1.1 Log."]
  expect changed_texts(before, after) == ["1.1.1 Trip.", "2.1.1 Log."]
}

test "a title that's divided changes only what's under the part with another fact" {
  before = ["1 Limits (psi)", "1.1 Trip.", "1.2 Warn."]
  after = ["1 Limits", "1.1 Low (psi)", "1.1.1 Trip.", "1.2 High (kPa)", "1.2.1 Warn."]
  expect changed_texts(before, after) == ["1.2 Warn."]
}

test "a title that loses its negation counts, even if a new chapter takes its old words" {
  before = ["1 Starting (not in flight)", "1.1 Crank."]
  after = ["1 Starting", "1.1 Crank.", "2 Starting (not in flight)", "2.1 Heat the probe."]
  expect changed_texts(before, after) == ["1.1 Crank."]
}

test "a quantity that was saved as a paragraph is no title when it's uploaded again" {
  saved = Edition([
    Paragraph { number: "4.1", text: "It shall be within" },
    Paragraph { number: "5", text: "°C at takeoff." },
    Paragraph { number: "5.1", text: "It shall log." },
  ])

  again = edition_of(["4.1 It shall be within", "5 °C at takeoff.", "5.1 It shall log."])
  expect compare(saved, again, matching.propose(saved, again)).fates[2] == :kept(1)
}

table Fact   | text: Str {
  absent     | ""
  psi        | " (psi)"
  kilopascal | " in kPa"
  seconds    | ", seconds"
  celsius    | " (°C)"
  one        | " on one engine"
  two        | " on two engines"
  level      | " at FL300"
  spool      | " for N1"
  height     | " above 30000 ft"
  negation   | " (not in flight)"
}

// A title, or a paragraph that ends in a full stop, with a requirement of its own under it.
// `depth` is how far down it is, if the section before it allows that.
data Section { depth: Few, is_paragraph: Bool, fact: Fact, new_fact: Fact?, is_renamed: Bool }
type Sections = List<Section> where 1 <= it.size <= 12

// Returns the lines, and for each section those that it's in, ending with itself.
fn nested(
  sections: [Section],
  first_number: Int,
  title: fn(Section) -> Text,
) -> (Text, List<List<Int>>) {
  var document = "", numberer = Numberer { parts: [first_number - 1] }, paths = List<List<Int>>()
  for at, section in sections {
    path = copy (paths.last()?.first_items(section.depth) else []) + [at]
    ending = if section.is_paragraph { "." } else { "" }
    document.add("{numberer.next_at(path.size - 1)} {title(section)}{ending}\n")
    document.add("{numberer.next_at(path.size)} It shall hold {"x".repeat(at + 1)}.\n")
    paths.push(path)
  }

  (document, paths)
}

test "a requirement changes just when a number, unit or negation above it does" (
  sections: Sections,
  is_renumbered: Bool,
) {
  // Any change to a lead-in counts, so one of those is never only renamed.
  (before, paths) = nested(sections, 1, it => "Fuel{it.fact.text}")
  (after, _) = nested(sections, if is_renumbered { 21 } else { 1 }, it => {
    is_renamed = it.is_renamed and (it.is_paragraph or it.fact is not :height)
    "Fuel{if is_renamed { " control" } else { "" }}{(it.new_fact else it.fact).text}"
  })

  (was, now) = (edition_of([before]), edition_of([after]))
  proposed = matching.propose(was, now)
  found = compare(was, now, proposed)
  corrected = compare(was, now, with_lead_ins_in_place(proposed, was, now))
  is_rewritten =
    was.entries.map(it => it.paragraph.text) != now.entries.map(it => it.paragraph.text)
  for index, path in paths {
    at = 2 * index + 1
    is_changed =
      path.any(above => sections[above].new_fact is some(it) and it != sections[above].fact)
    expect found.under_changed_facts.has(at) == is_changed
    expected: Fate = if is_changed { :changed(at) } else { :kept(at) }
    expect corrected.fates[at] == expected

    // Which of two lead-ins with the same words is which can be a guess, once titles are rewritten.
    is_under_wrong_guess = is_rewritten
      and path.any(
        above => is_twin_lead_in(was, now, 2 * above) and proposed[2 * above] != 2 * above
      )
    expect found.fates[at] == if is_under_wrong_guess { :changed(at) } else { expected }
  }
}

// Whether both editions have this lead-in at this position, and one of them has a twin of it.
fn is_twin_lead_in(was: Edition, now: Edition, at: Int) -> Bool {
  text = was.entries[at].paragraph.text
  was.entries.get(at + 1)?.lead_in == at
    and now.entries[at].paragraph.text == text
    and (was.entries + now.entries).count(it => it.paragraph.text == text) > 2
}

// The matches once a lead has corrected those of the twins.
fn with_lead_ins_in_place(proposed: Origins, was: Edition, now: Edition) -> Origins {
  List.filled_by(proposed.size, at => {
    if is_twin_lead_in(was, now, at) { return some(Size(at)) }
    origin = try proposed[at]
    if is_twin_lead_in(was, now, origin) { none } else { origin }
  })
}

test "new chapters that take the titles' old words hide no change in them, and make none" (
  sections: Sections,
  is_renumbered: Bool,
) {
  (before, paths) = nested(sections, 1, it => "Fuel _{it.fact.text}")
  first_number = if is_renumbered { 21 } else { 1 }
  (revised, _) = nested(sections, first_number, it => "Fuel _{(it.new_fact else it.fact).text}")
  was = edition_of([with_names(before)])
  var after = with_names(revised)
  for index in 0..sections.size {
    after.add("{50 + index} {was.entries[2 * index].paragraph.text}\n{50 + index}.1 Log.\n")
  }

  now = edition_of([after])
  found = compare(was, now, matching.propose(was, now))
  for index, path in paths {
    is_changed =
      path.any(above => sections[above].new_fact is some(it) and it != sections[above].fact)
    expect found.under_changed_facts.has(2 * index + 1) == is_changed
  }
}

// Puts a name of its own in place of each line's _.
fn with_names(document: Str) -> Text {
  var named = ""
  for at, line in document.lines() { named.add("{line.replace("_", "q".repeat(at + 1))}\n") }
  named
}
