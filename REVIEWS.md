# Reviews

Bugs 7, 8, 9 and 11 are fixed. So are 1, 4 and 10 where a part's letter or a second sentence was the
cause. Their other forms, and bugs 2, 3, 5, 6 and 12, are still open. A cited table or paragraph that
changes is now listed in `changed_references`.

## 2027-01-08, of 2b3edea

### What was tried
All of it went through the built server.
- About 100 handmade revisions, mostly of tables, captions, lists and text that resembles them.
  The bugs below came from these.
- 990 generated revisions that reorder, insert, reletter and rewrap chapters with tables. Only the
  requirement that was changed on purpose was ever in doubt, and no change was missed.
- 3,600 uploads of jumbled words and numbers, and empty, cut and non-UTF-8 text. None panicked.
- Documents of up to 4 MiB or 10,000 paragraphs, full of tables. No request took over 1.2 s.
- A stranger and an engineer on a lead's routes, six commits of one draft at once, four rival drafts
  at once, a repeated commit, a cycle of links, a split with links to another document, and a kill
  and restart. All were answered rightly.

### Bugs, worst first
⏎ is a line break, and ␌ a form feed. The first text is committed, and each requirement has a test
that has passed. Unless another is given, the text is "3 Fuel⏎3.1 " and then the words shown, and
the revision is "4 Fuel⏎4.1 " and the same words, with the change shown.

**1. A change to another document's table is passed as layout.** Each of these has 3-1 become 4-1:
- "The FADEC shall meet Figure 3-1a of the ICD.", and the same with "Figure 3-1(a)".
- "The FADEC shall meet AMM Table 3-1. Faults shall be logged."
- "The FADEC shall meet the installation manual, Table 3-1. Faults shall be logged."
- "The FADEC shall meet Table 3-1 Category B of DO-160G."

They should be `content`. The requirement now cites a different table of another document, and
README.md says that such a table follows no chapter (rule 1 in NOTES.md). Each was `layout`, with
nothing to repeat, and stayed verified. The first three are `content` without the "a" or the second
sentence. If "Figure 3-1a of the ICD" rightly stays as it is, it's listed in `stale_references`,
though NOTES.md says that it's never stale.

**2. A changed quantity after the everyday word "table" or "figure" is passed as layout.**
- "The FADEC shall poll the fault table 3-5 times per second." becomes "4-5 times".
- "The receiver shall have a noise figure 3.5 dBm." becomes "4.5 dBm".

They should be `content`, since a changed number always makes the evidence doubtful (SPEC.md), and
README.md says that what may be a quantity follows no chapter. Each was `layout`, with nothing to
repeat, and stayed verified. Like bug 1, this needs the number to change just as a chapter's does.
When only "3-5 times" becomes "6-8 times", it's `content`, but `differences` is empty.

**3. A caption after a row that ends in a word in capitals doesn't follow its chapter.** "The FADEC
shall limit flow as in Table 3-1.⏎Table 3-1 Flow limits⏎Cruise TBD⏎Table 3-1 (continued)⏎Takeoff 900
pph." has each 3-1 become 4-1.

It should be `layout` (rule 2). README.md says that a caption is only mistaken for another
document's after a name such as `ICD` or `DO-160`. It was `content`, with 3 and 4 in `differences`,
its test was to repeat, and it was no longer verified. The same happens with a page break before the
second caption, after the row "Backup Manual", and for "Shutdown CLOSED⏎Table 3-2 28 V supply
limits". After the row "Cruise 500 pph" it's `layout`.

**4. Only the first number of some plain lists follows its chapter.** "The FADEC shall meet Figures
3-1a and 3-1b." becomes "Figures 4-1a and 4-1b".

It should be `layout`, since lists count (README.md), and so does "Figure 3-1a" (NOTES.md). It was
`content`, with 3 and 4 in `differences`, and its test was to repeat. So were "Figures 3-1(a) and
3-1(b)", "Tables 3-1 (idle) and 3-2 (cruise)", "Tables 3-1 & 3-2", "Tables 3-1 and/or 3-2" and
"Tables 3-1 thru 3-4".

**5. A heading that cites an appendix's paragraph causes doubt when that becomes a chapter's.**
"1 Tests of section A.1⏎1.1 The rig shall log speed.␌Appendix A - Limits⏎A.1 The speed shall be
limited." becomes "1 Tests of section 2.1⏎1.1 The rig shall log speed.⏎2 Limits⏎2.1 The speed shall
be limited."

That's renumbering alone, so nothing should be doubtful or added (SPEC.md). 1.1 was `content` and
its test was to repeat, and the heading was added as a new requirement. With "Table A-1" and "Table
2-1" in the heading, the answer is right.

**6. A stale table isn't listed if its paragraph has another change.** "The FADEC shall limit flow
to 300 pph as in Table 3-1." has 300 become 320, and still says "Table 3-1" in chapter 4.

Its `stale_references` should be "3-1". README.md says so of any table's number that stays while its
chapter gets a new number. The paragraph was rightly `content`, but the list was empty, so its
reviewer isn't told. A stale "section 3.2" is left out in the same way.

### For the owner to decide
These look deliberate, or are named in README.md or NOTES.md. Each was seen to happen.

A requirement stays verified, though what it asks has changed:
- **A cited table or paragraph changes.** 3.1 says "as in Table 3-1", the table is printed after
  3.2, and its 300 pph becomes 320. Only 3.2 is `content`. 3.1 is `unchanged`, and nothing warns of
  it. It's the same for "the limit in section 3.2". Should doubt reach what cites a changed table or
  paragraph? Tables are often printed away from what cites them, so this one matters most.
- **A quantity is read as a paragraph's number.** After "4.1 The FADEC shall limit speed.", the line
  "5000 RPM is the limit." becomes "6000 RPM", and is `layout`.
- **Values at the pages' edges are read as page numbers.** Three pages that end in "25 psi.",
  "26 psi." and "27 psi." come to end in 35, 36 and 37. All is `unchanged`, with no `running_text`.
- **Two chapters without headings exchange their limits.** "1.2 The limit shall be 5 psi." and
  "2.2 The limit shall be 9 psi." exchange 5 and 9. Both are `layout`, as if they had moved.
- **Another document has a name that isn't known.** "the Engine Installation Report, Table 3-1" and
  "Table 3-1 in the engine test report" follow this document's chapter 3.
- **Text that the lead has to judge changes,** and the lead marks nothing: a heading from "Valid
  data" to "Invalid data", front text from "15 C" to "25 C", or a "Verification: Test" that ends
  each page to "Verification: Analysis".

Renumbering alone has tests repeated:
- The captions "Table 3-1 - 2 pumps" and "Figure 3-1 – 2-stage turbine" look like three parts.
- "store Table 3-1 in EEPROM", "revert to manual per Table 3-1", "on ARINC 429 per Table 3-1" and a
  caption after the row "Speed sensor PT-100" are taken for another document's tables.
- The last number of "Tables 3-1, 3-2, 3-3 below" is taken for a quantity.
- "Fig 3-1", without its point, and "per 3.2" aren't followed.

## 2027-01-08, second review, of 4cd6cfd

The code is the same as in the review above, so its bugs are still open. This one looked elsewhere.

### What was tried
All of it went through the built server.
- About 85 handmade revisions: moves between lead-ins, sections with like requirements, references
  to sections, abbreviations, odd spaces, a byte order mark, and covers, contents and page furniture.
- 465 revisions that only break a line before a number, in ordinary sentences. These showed bug 3.
- 1,473 random editions in chains of up to 25, with 2,574 corrections and marks, and random links.
  Each commit did what its preview said, no identifier came back, and the same text uploaded again
  was always `unchanged`.
- Data and a draft that were saved by two older builds, af55b9f and c6c7372. Today's build read,
  renumbered and committed them rightly.
- Ranks, dismissal, a changed password, a reused `Idempotency-Key`, and paging through 250 results.
  All were answered rightly.
- 300 editions of 10,000 paragraphs and then a kill, after which it started in 3.5 s. Also one test
  beneath 10,000 requirements, 200,000 pages, 250,000 rows of a table, and 4,999 splits at once. No
  request that was timed took over 0.8 s.

### Bugs, worst first
⏎ is a line break. The first text is committed, and each requirement has a test that has passed.

**7. A requirement goes from forbidden to required without doubt, if its lead-in ends in a full
stop.** In "1 The FADEC shall:⏎1.1 Log the fault.⏎2 The FADEC shall not do any of the following.⏎2.1
Open the valve.⏎2.2 Restart the engine.", the last paragraph moves to 1.2.

It should be `content`, since it has lost its negation (SPEC.md, and rule 1 in NOTES.md). It was
`layout`, with nothing to repeat and nothing in `to_judge`, and it stayed verified. Only `is_moved`
was set. With a colon after "following", it's `content`. NOTES.md does say that a lead-in has no
full stop, but README.md doesn't, and a plain lead-in fails too if a note follows it:
- "2 The FADEC shall not:⏎Note: this applies in flight.", with the same move.
- A move from under "Below 10000 ft the FADEC shall:" to under "Above 30000 ft the FADEC shall:",
  where each is followed by "⏎Note: see the flight manual."

**8. A changed limit passes as a move, if a title further up is reworded.** In "3 Fuel⏎3.1 Main
pump⏎3.1.1 The pressure shall be 50 psi.⏎3.2 Boost pump⏎3.2.1 The pressure shall be 90 psi.", 50
becomes 90, 90 becomes 120, and "Fuel" becomes "Fuel system".

Both should be `content`, as they are if "Fuel" stays. NOTES.md says that such requirements have
"changed and not moved, even if their old words turn up in another section". The boost pump's was
matched to 3.1.1 as `layout`, so the main pump's new limit was verified by the boost pump's test. If
50 and 90 are exchanged, both are `layout` and nothing is to repeat. The only signs are `is_moved`
and an item in `to_judge`. It also happens if "Fuel" only becomes "FUEL", if a sentence under "3
Fuel" is reworded, or if the chapter is put under a new heading.

Evidence goes to the wrong requirement in the same way when no limit changes. Under "3 Sensors",
"3.1 Oil sensor" and "3.2 Air sensor" each have "The signal shall be filtered." and "The range shall
be checked." A "Fuel sensor" with the same two is put first, and the chapter becomes "Engine
sensors". The fuel sensor's two should be `added`. Its filter was verified by the oil sensor's test,
and the air sensor's filter was `added`. Those matches did have `is_ambiguous`.

**9. A line break after "para." or "No." makes a paragraph of the number that follows.** Take "3.1
The FADEC shall meet DO-160G para.⏎4.5.2 for temperature.⏎5 Oil⏎5.1 The pump shall prime."
- When 4.5.2 becomes 4.5.3, 3.1 should be `content`, as it is without the break (rule 1, "wherever
  the lines or the pages break"). It was `unchanged` and stayed verified. "for temperature." was a
  requirement of its own, and was `layout`. So it goes for "the No.⏎4 Bearing" to "No.⏎5 Bearing".
- When a revision only adds that break, 3.1 should be `unchanged`, since line breaks are layout
  (README.md). It was `split`, so its identifier was deleted and its test was to repeat.
- More often a sound document is refused. "1.1 The FADEC shall meet para.⏎1.2 at idle.⏎1.2 The pump
  shall prime." got `out_of_order` for line 3, where nothing is wrong, with advice to indent it.

"Sec.", "Ref.", "i.e." and "e.g." before a break also caused doubt or a refusal. README.md gives a
limit for quantities after a full stop, but these are mid-sentence, and it lists `para.` as a form.

**10. A change to another document's section is passed as layout.** This is bug 1 for sections. "3
Fuel⏎3.1 The FADEC shall meet section 3.2(a) of the ICD.⏎3.2 The pump shall prime." becomes chapter
4, and now cites "section 4.2(a) of the ICD".

It should be `content`, as it is without the "(a)", since it cites another part of the ICD. It was
`layout`, with nothing to repeat, and stayed verified. So were "paragraph 3.2a of the ICD", "section
3.2 (Vibration) of DO-160G", "section 3.2, Category B, of DO-160G" and "section 3.2 (ICD)". If
"section 3.2(a) of the ICD" rightly stays as it is, "3.2" is in `stale_references`.

**11. Only the first of "sections 3.1(a) and 3.2(b)" follows its paragraph.** This is bug 4 for
sections. With those words in bug 10's text, and "4.1(a) and 4.2(b)" in the revision, it should be
`layout` (rule 2). It was `content`, with 3.2 and 4.2 in `differences`, and its test was to repeat.

**12. A space or a line break after "+/-" causes doubt.** "1.1 The supply shall be 28 +/-2 V."
becomes "28 +/- 2 V." or "28 +/-⏎2 V."

Spacing and line breaks are layout (README.md), and the tolerance is the same. It was `content`,
with -2 and 2 in `differences`, and its test was to repeat.

### For the owner to decide
These look deliberate, or are named in README.md or NOTES.md. Each was seen to happen.

A requirement stays verified, though what it asks has changed:
- **What it cites is deleted or split.** 1.1 says "meet section 1.2", 1.2 goes, and an unrelated
  paragraph gets that number. 1.1 is `unchanged`, with no `stale_references`. Should it be listed?
- **A cited range loses a paragraph.** "sections 1.2 to 1.4" becomes "1.2 to 1.3" as 1.3 and 1.4
  change places. It covers two requirements where it covered three, and is `layout`.
- **A heading has a sentence under it.** "3 Valid data⏎This section applies in flight." becomes
  "Invalid data" and "on the ground". Only 3 is `content`. 3.1 is `unchanged`, and isn't in
  `to_judge` either, as it would be under a bare heading.
- **A value moves to another column.** In a table with tabs and empty cells, 25 moves from "Min" to
  "Max". That's only spacing, so it's `unchanged`.
- **A column heading tops most pages.** "Flow (pph)" becomes "Flow (kg/h)" there. It's set aside as
  running, so only `running_text` shows the new unit.

Others:
- **Only a later chapter has contents.** All the chapters before it are then front text, so their
  "shall" paragraphs get no identifiers. A new "not" in one showed in `front_text`, and in no match.
- **A test that's repeated and fails leaves the worklist,** which may then be empty. Its requirement
  rightly isn't verified.
- **"This page intentionally left blank"** joins the paragraph before it, which is then `content`.
- **Renumbering can join two paragraphs.** "3.1.2 K factors shall be stored." is read as part of 3.1
  when it becomes 3.2, and "3.2 28 VDC power shall be filtered." as part of 3.10 when it becomes
  3.20. One requirement is then `content`, and the other is `deleted`.
