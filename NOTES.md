# Notes

## Open questions
None.

## Rules that must always hold
1. A changed number, unit or negation always makes the linked evidence doubtful, all the way down
   the links, and wherever the lines or the pages break.
2. Renumbering alone never makes anything doubtful. Nor do new page numbers, running lines, contents
   or appendix letters, or a table or figure that's only renumbered with its chapter. None of those
   lists anything in `changed_references`.
3. The identifier of a deleted requirement is never used again.
4. A requirement counts as verified only when all the requirements and tests beneath it do.
5. Doubt is only cleared by a review or a test run against the wording that caused it, or a later
   one.
6. Only a lead commits, and what's committed is exactly the matches and marks that they saw.
7. A lead can add doubt, and can never waive it.
8. No line of a paged upload is lost: each that has text is either in a paragraph or in `set_aside`,
   never both.

## Other rules
README.md explains the terms, and its "Limits" are where the program falls short of rules 1 and 2.

### Reading a document
- **Where a paragraph begins.** A line that starts with a number begins a paragraph, unless one of
  these steps says otherwise. The first that does decides. Any other line continues the paragraph
  before it, even an unnumbered heading. "Refused" means `mid_sentence`, and a sentence is known by
  a start such as "The valve" or "EGT shall".
  1. An indented whole number, such as "  2.", continues as an item of a list, unless it's a title
     whose number rises and doesn't follow the item before it.
  2. Straight after a word that awaits a number, such as "section" or "Table", a line continues if a
     word like "shall" or "and" follows its number, or if it's beneath an unfinished requirement and
     is no sentence or title. That doesn't hold if another number of the same list comes next.
  3. After "para.", "Sec.", "Sect.", "Ref.", "No.", "Fig.", "Eq.", "cf.", "i.e." or "e.g.", in any
     case, a line continues even past blank lines, unless it's a title or starts with a word such as
     "The". With another capital, it's refused if it's a sentence, or its number is the next or a
     later one of the chapter. But "No.", "sec." and "Fig." may end a sentence, and let the next
     number of two or more parts through. Whatever its capital, a line continues if the next number
     shows it to be out of place, or if it's no title and its number has a point after it, unlike
     its paragraph's. After "5 sec." and "or No.", it only continues if its number isn't the next
     and a word in lower case follows. Any other abbreviation's point is a full stop.
  4. A line is at a break if it follows a blank line, a heading or the end of a clause. So is one
     with a capital that fits between the numbers around it, if it's a title, begins with a word
     such as "The" and has no point, or is the next "3.2." after a "3.1." that awaits no number.
     Any other sentence that skips a number in its chapter is refused, unless a number was awaited.
  5. A line continues unless no unit follows its number, and it has two of three signs: a break, the
     next number in the outline, and a capital. A title, or a rising number of three parts, needs
     only the break. A number with a point after it always needs the break.
  6. A quantity continues, if its unit is a degree, a known unit or a compound such as "V/s". But a
     unit's name with a capital, such as "Volts", can begin a title or a sentence.
  7. A line is refused if the text before it has no full stop, unless it's a title or begins a list
     beneath that text, as 4.1 does under 4, or a 4.5 that 4.6 follows. After a word such as
     "within" or "exceed", it's also let through if it's a sentence in the same chapter. After any
     other word, it's let through if it's a sentence, is numbered beneath that text, or fits. After
     a colon, only the next number of the same depth fits. At another break, the next or any in the
     chapter does. Straight after an unfinished "shall" or "must", none does.
- A line ends at LF, CR or a page break. A page break that's next to a line's end adds no line.
- An upload is refused if its front text has "shall" or "must", unless that's before a paged
  upload's contents.
- An empty `form` is another form, and gets 400.
- **Running lines.** A blank page has a page number too, and a part of a number such as 1.2, A.2 or
  1,200 is never one. A line that's both a header and a footer is listed once. Their order is
  layout.
- **The contents'** first entry has to be the next line with text. What's between their last entry
  and the first paragraph is front text. Contents that list no number are `bad_contents`.
- **An appendix** whose letter doesn't rise, or a numbered paragraph after one, is `out_of_order`.
  Unlike a chapter, it may be a heading without words, if A.1 comes next. One with nothing in it at
  all is `no_text`. Outside appendix B, B.1 begins no paragraph.

### The outline
- **A heading** is a title of at most 120 bytes that has no closing punctuation, "shall", "must",
  negation or word that starts with a digit. In appendix A, "A.1" is such a word too. But a
  baseline's heading that names a table stays one while only its references change, as from "Limits
  of Table A-1" to "Limits of Table 2-1".
- **A requirement that becomes a heading** keeps its identifier and links while its words stay the
  same, and is deleted if it's reworded as a heading. For those under it, it counts as a heading. A
  lead can only match a requirement to a heading that has its words, and not as part of a split.
- **A paragraph numbered 3.0** is above 3.1, and is a heading or a lead-in just when it would be as
  3. If there's a 3 as well, 3.0 is above 3.1 if it ends in a colon, or if 3 is a heading and 3.0
  has no full stop at its end. Otherwise, or if it has a 3.0.1 of its own, it's only the first
  paragraph under 3. Unless it is, "section 3.0" is all of section 3 in `changed_references`.
- **A lead-in** is a requirement with paragraphs under it and an unfinished sentence. That's one
  that ends the paragraph without a full stop, stops at a colon before a note, or demands "the
  following" or "as follows" with "shall", "must" or a negation, and doesn't list it after a colon.
  - It changes the paragraphs under it if it's changed, added or deleted, even if only in its note.
    A paragraph has also changed if it moves to another lead-in, moves from anywhere to one that
    counts as changed, or leaves or joins one with a fact, even if the outline is only flattened.
  - A note begins with "Note", "NB", "Warning", "Caution", "Rationale", "Comment", "Remark" or
    "Verification", before a colon, a dash, a number or a capital. After the colon of a sentence
    with "shall", "must" or a negation, "This", "These" or "See" begins one too.
- **The facts of a title or a lead-in** include more than plain numbers, units and negations:
  - References, ordinals, Roman numerals, raised digits, fractions and a number's sign, such as ± or
    <, are numbers. So is the difference between "Table 3-1" and "Figure 3-1", though "Fig." to
    "Figure" in a heading, or a change of case, is only to judge.
  - Words such as "nonvolatile" and "unpowered" are negations, and a negation has changed if it
    moves to another word.
  - A unit that's also an everyday word counts in the plural, as "hours". Such a unit, or one that's
    put in capitals like "MS", also counts after "in" or an opening bracket, or at the end after a
    comma. So does any word after a unit and a slash, and in anything but a heading, any word that
    follows a figure.
- **A title that's added or removed** counts as changed if it has a fact, unless the requirement is
  still under the same ones. So moving a requirement under a new heading "N2 limits" causes doubt,
  and moving it under an existing one doesn't.
- **A title was rewritten, and not moved,** if its words turn up at another number with other
  paragraphs under them and none of its own. So two titles that exchange their facts cause doubt. It
  was rewritten too if it keeps none of its paragraphs, and one of them is now under a new title.

### References
- **A cited number is another document's** in these cases, whatever part's letter it has, as in
  "3.2(a)". It's then a plain number, which is in `differences` and is never stale.
  - Brackets after it have only a name or a number, as in "3.2 (DO-160G)" and "3.2 in [2]".
  - A section has a name before it. Any acronym may be one, unless it's an engine term such as
    "EGT", or follows a verb such as "limit". If the number has only "of" or a bracket, so may a
    proper name or a thing with numbers of its own, as in "Linux (3.2.1)" and "a version of 3.2.1".
  - A section has "of", "in" or "from" after it, other than as in "of this document", "section A.1
    of Appendix A", or a circumstance such as "in flight".
  - A table has a document's name beside it, or an "of" other than those. An unknown acronym is a
    name in "AMM Table 3-1" and "Table 3-1 in the AMM", but not before a caption, as in "AMM Table
    3-1 Limits". The point in "Table 3-1. Flow" is a full stop, and not a caption's, if a word like
    "The" follows, either side has a verb like "shall" or "is", or the next full stop comes before
    any number.
- **A number of one or two parts that may be a quantity** is a plain number too, as in "the turbine
  section 2 probes", "sections 3.1 and 3.2, 3 attempts", "noise figure 3.5 dB", "Table 3.1 and 3.5"
  and "Tables 3-1 and 3-2, 3-5 times".
- A letter is only a reference, or a part of a table's number, if it's a capital, and one of the two
  editions has an appendix. Both letters of "Appendix A, section A.1" are references.
- "Most" of a section's paragraphs counts those that are deleted, split or added, and a title
  numbered 3.0. But a heading only counts if it has a match, since it may just have been renamed. A
  paragraph has only gone along if it's as deep in the new section as it was in the old one.
- "Figure 3-1a" and "Figure 3-1(a)" are figure 3-1, and follow their chapter if the "a" stays.
- In `changed_references`, "Table 7" counts too, and "Table 3.1" isn't "Table 3-1". A section, a
  table and a figure that have the same number are listed as one.
- A stale section or table is listed each time that its paragraph names it.

### Matching
- A document that has the same words in the same order is matched in that order. In any other,
  matching paragraphs that have the same words is a guess from what's around them. A wrong one can
  make a paragraph that cites or completes one of them count as changed, until a lead corrects it.
- If a section loses some requirements and gains as many that differ only in their facts, they've
  changed and not moved, even if their old words turn up in another section. A title that keeps its
  words stays the same section when titles above it are reworded, added or removed. If several have
  its words, the words of those titles and the paragraphs under them decide, and then their order. A
  heading without a fact also stays the same section when it moves, if no other with its words does.
- Two requirements that are merged show as one that's changed and one that's deleted.
- A paragraph that comes back after its deletion was committed is a new requirement.

### Drafts, evidence and people
- Marks that name anything but the baseline's requirements get 404. A marked requirement that's
  split or deleted stays so. One that's in `to_judge` stays there, and so does one that's `content`
  only because its lead-in is marked.
- A baseline keeps the paragraphs that it was saved with, so if a line of it is read otherwise
  today, uploading the same text shows a change. One that was saved without its front text has an
  empty one. A preview is always worked out by today's rules, even of an older build's commit.
- Drafts have no quota. A lead may commit their own upload. Only its author or a lead may discard a
  draft.
- "Beneath" means what engineers have linked. The outline makes no links.
- A result is refused if its test already has one for a later baseline.
- A result from before a requirement was added is doubtful for that requirement.
- A test that has never run keeps its requirement from being verified, but isn't on the worklist.
- A lead can add engineers and leads, and dismiss engineers. Only an admin can dismiss a lead.
