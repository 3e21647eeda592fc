# Reviews

## 2027-01-08, of 2b3edea

### What was tried
All of it went through the built server.
- About 100 handmade revisions, mostly of tables, captions, lists and text that resembles them.
  The bugs below came from these.
- 990 generated revisions that reorder, insert, reletter and rewrap chapters with tables. Only the
  requirement that was changed on purpose was ever in doubt, and no change was missed.
- 3,600 uploads of jumbled words and numbers, and empty, cut and non-UTF-8 text. None panicked.
- Documents of up to 4 MiB or 10,000 paragraphs, full of tables. No request took over 1.2 s.
- A stranger and an engineer on a lead's routes, six commits of one draft at once, four rival drafts
  at once, a repeated commit, a cycle of links, a split with links to another document, and a kill
  and restart. All were answered rightly.

### Bugs, worst first
⏎ is a line break, and ␌ a form feed. The first text is committed, and each requirement has a test
that has passed. Unless another is given, the text is "3 Fuel⏎3.1 " and then the words shown, and
the revision is "4 Fuel⏎4.1 " and the same words, with the change shown.

**1. A change to another document's table is passed as layout.** Each of these has 3-1 become 4-1:
- "The FADEC shall meet Figure 3-1a of the ICD.", and the same with "Figure 3-1(a)".
- "The FADEC shall meet AMM Table 3-1. Faults shall be logged."
- "The FADEC shall meet the installation manual, Table 3-1. Faults shall be logged."
- "The FADEC shall meet Table 3-1 Category B of DO-160G."

They should be `content`. The requirement now cites a different table of another document, and
README.md says that such a table follows no chapter (rule 1 in NOTES.md). Each was `layout`, with
nothing to repeat, and stayed verified. The first three are `content` without the "a" or the second
sentence. If "Figure 3-1a of the ICD" rightly stays as it is, it's listed in `stale_references`,
though NOTES.md says that it's never stale.

**2. A changed quantity after the everyday word "table" or "figure" is passed as layout.**
- "The FADEC shall poll the fault table 3-5 times per second." becomes "4-5 times".
- "The receiver shall have a noise figure 3.5 dBm." becomes "4.5 dBm".

They should be `content`, since a changed number always makes the evidence doubtful (SPEC.md), and
README.md says that what may be a quantity follows no chapter. Each was `layout`, with nothing to
repeat, and stayed verified. Like bug 1, this needs the number to change just as a chapter's does.
When only "3-5 times" becomes "6-8 times", it's `content`, but `differences` is empty.

**3. A caption after a row that ends in a word in capitals doesn't follow its chapter.** "The FADEC
shall limit flow as in Table 3-1.⏎Table 3-1 Flow limits⏎Cruise TBD⏎Table 3-1 (continued)⏎Takeoff 900
pph." has each 3-1 become 4-1.

It should be `layout` (rule 2). README.md says that a caption is only mistaken for another
document's after a name such as `ICD` or `DO-160`. It was `content`, with 3 and 4 in `differences`,
its test was to repeat, and it was no longer verified. The same happens with a page break before the
second caption, after the row "Backup Manual", and for "Shutdown CLOSED⏎Table 3-2 28 V supply
limits". After the row "Cruise 500 pph" it's `layout`.

**4. Only the first number of some plain lists follows its chapter.** "The FADEC shall meet Figures
3-1a and 3-1b." becomes "Figures 4-1a and 4-1b".

It should be `layout`, since lists count (README.md), and so does "Figure 3-1a" (NOTES.md). It was
`content`, with 3 and 4 in `differences`, and its test was to repeat. So were "Figures 3-1(a) and
3-1(b)", "Tables 3-1 (idle) and 3-2 (cruise)", "Tables 3-1 & 3-2", "Tables 3-1 and/or 3-2" and
"Tables 3-1 thru 3-4".

**5. A heading that cites an appendix's paragraph causes doubt when that becomes a chapter's.**
"1 Tests of section A.1⏎1.1 The rig shall log speed.␌Appendix A - Limits⏎A.1 The speed shall be
limited." becomes "1 Tests of section 2.1⏎1.1 The rig shall log speed.⏎2 Limits⏎2.1 The speed shall
be limited."

That's renumbering alone, so nothing should be doubtful or added (SPEC.md). 1.1 was `content` and
its test was to repeat, and the heading was added as a new requirement. With "Table A-1" and "Table
2-1" in the heading, the answer is right.

**6. A stale table isn't listed if its paragraph has another change.** "The FADEC shall limit flow
to 300 pph as in Table 3-1." has 300 become 320, and still says "Table 3-1" in chapter 4.

Its `stale_references` should be "3-1". README.md says so of any table's number that stays while its
chapter gets a new number. The paragraph was rightly `content`, but the list was empty, so its
reviewer isn't told. A stale "section 3.2" is left out in the same way.

### For the owner to decide
These look deliberate, or are named in README.md or NOTES.md. Each was seen to happen.

A requirement stays verified, though what it asks has changed:
- **A cited table or paragraph changes.** 3.1 says "as in Table 3-1", the table is printed after
  3.2, and its 300 pph becomes 320. Only 3.2 is `content`. 3.1 is `unchanged`, and nothing warns of
  it. It's the same for "the limit in section 3.2". Should doubt reach what cites a changed table or
  paragraph? Tables are often printed away from what cites them, so this one matters most.
- **A quantity is read as a paragraph's number.** After "4.1 The FADEC shall limit speed.", the line
  "5000 RPM is the limit." becomes "6000 RPM", and is `layout`.
- **Values at the pages' edges are read as page numbers.** Three pages that end in "25 psi.",
  "26 psi." and "27 psi." come to end in 35, 36 and 37. All is `unchanged`, with no `running_text`.
- **Two chapters without headings exchange their limits.** "1.2 The limit shall be 5 psi." and
  "2.2 The limit shall be 9 psi." exchange 5 and 9. Both are `layout`, as if they had moved.
- **Another document has a name that isn't known.** "the Engine Installation Report, Table 3-1" and
  "Table 3-1 in the engine test report" follow this document's chapter 3.
- **Text that the lead has to judge changes,** and the lead marks nothing: a heading from "Valid
  data" to "Invalid data", front text from "15 C" to "25 C", or a "Verification: Test" that ends
  each page to "Verification: Analysis".

Renumbering alone has tests repeated:
- The captions "Table 3-1 - 2 pumps" and "Figure 3-1 – 2-stage turbine" look like three parts.
- "store Table 3-1 in EEPROM", "revert to manual per Table 3-1", "on ARINC 429 per Table 3-1" and a
  caption after the row "Speed sensor PT-100" are taken for another document's tables.
- The last number of "Tables 3-1, 3-2, 3-3 below" is taken for a quantity.
- "Fig 3-1", without its point, and "per 3.2" aren't followed.
