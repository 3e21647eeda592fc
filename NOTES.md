# Notes

## Open questions
None.

## Rules that must always hold
1. A changed number, unit or negation always makes the linked evidence doubtful, all the way down
   the links, and wherever the lines or the pages break.
2. Renumbering alone never makes anything doubtful. Nor do new page numbers, running lines, contents
   or appendix letters, or a table or figure that's only renumbered with its chapter. None of those
   lists anything in `changed_references`.
3. The identifier of a deleted requirement is never used again.
4. A requirement counts as verified only when all the requirements and tests beneath it do.
5. Doubt is only cleared by a review or a test run against the wording that caused it, or a later
   one.
6. Only a lead commits, and what's committed is exactly the matches and marks that they saw.
7. A lead can add doubt, and can never waive it.
8. No line of a paged upload is lost: each that has text is either in a paragraph or in `set_aside`,
   never both.

## Other rules
- Any rewording of a requirement causes doubt.
- "Beneath" means what engineers have linked. The outline makes no links.
- A line begins a paragraph if it starts with a number that no unit follows, and has two of these
  signs: it comes after a blank line, a heading or the end of a clause; its number is the next in
  the outline; and its first word has a capital. A rising number of three parts, or a title with
  paragraphs under it, needs only the first sign. A number with a point after it, as in "3.2.",
  always needs that one. Any other line continues the paragraph before it, even an unnumbered
  heading.
- A line has the first sign anyway if it fits between the numbers around it and is a title with
  paragraphs under it, begins with a word such as "The" and has no point, or is the next "3.2."
  after a "3.1.". Another sentence that skips a number in its chapter is refused as `mid_sentence`.
  After a word that awaits a number, such as "section" or "Table", the last two just continue.
- Straight after such a word, a line also continues if its number is followed by a word like "shall"
  or "and", or is beneath an unfinished requirement and begins no sentence. That doesn't hold if
  another number of the same list comes next.
- After an abbreviation, blank lines make no difference. A line continues if its number has a point
  after it and its paragraph's has none, unless it's a title. So does one that the next number shows
  to be out of place. After "5 sec." and "or No.", it only continues if its number isn't the next and
  a word in lower case follows.
- A baseline keeps the paragraphs that it was saved with. If a line of it is read otherwise today,
  uploading the same text shows that as a change.
- A line that would begin a paragraph is in the middle of a sentence if the text before it doesn't
  end in a full stop, it doesn't begin a list beneath that text, as 4.1 does under 4 or a 4.5 that
  4.6 follows, and it isn't a title with paragraphs under it. But it's let through:
  - after a word such as "within" or "exceed", if it's in the same chapter and begins a sentence, as
    "The valve" and "EGT shall" do;
  - after any other word, if it begins a sentence, is numbered beneath that text, or its number
    fits. After a colon, only the next number of the same depth fits. After a blank line or a
    semicolon, the next or any in the chapter does. Straight after an unfinished "shall" or "must",
    none does.
- A line that could be either a quantity or a paragraph is otherwise guessed, and not refused. After
  a full stop, "5000 RPM is the limit." is a paragraph if that number fits, and "3.2 C code shall be
  checked." is part of 3.1.
- A unit's name with a capital, such as "Volts", can begin a title or a "shall" sentence.
- An indented whole number, such as "  2.", is an item of a list. It can only begin a paragraph if
  it's a title whose next numbered line is beneath it, and doesn't follow the item before it.
- A line ends at LF, CR or a page break. A page break that's next to a line's end adds no line.
- An upload is refused if its front text has "shall" or "must", unless that's before a paged
  upload's contents. A baseline that was saved without its front text counts as having none, which
  is shown as an empty text.
- An empty `form` is another form, and gets 400.
- A blank page has a page number too. A part of a number such as 1.2, A.2 or 1,200 isn't a whole
  number.
- A value at the edge of most pages is a page number if it rises by one with each, as in "25 psi."
  and "26 psi.". Only `set_aside` shows those lines. They're in no paragraph, so rule 1 misses them.
- A running line that's both a header and a footer is listed once. Their order is layout.
- The contents' first entry has to be the next line with text. What's between their last entry and
  the first paragraph is front text. Contents that list no number are `bad_contents`.
- An appendix whose letter doesn't rise, or a numbered paragraph after one, is `out_of_order`.
- An appendix may have no title if A.1 comes next, though a chapter may not. It's a heading without
  words. One with nothing in it at all is refused as `no_text`.
- Outside appendix B, B.1 begins no paragraph, and stays in the one before it.
- "section A.1 of Appendix A" and "Appendix A, section A.1" are references.
- A letter is only a reference, or a part of a table's number, if it's a capital, and one of the two
  editions has an appendix.
- Another document's table, as in "Table 3-1 of the ICD", has a plain number, which is in
  `differences` and is never stale. So does a quantity, as in "noise figure 3.5 dB".
- "Table 3-1" to "Figure 3-1" in a heading is content for all that's under it. "Fig." to "Figure", or
  a change of case, is only to judge.
- "Figure 3-1a" and "Figure 3-1(a)" follow their chapter, if the "a" stays.
- The point in "Table 3-1. Flow" is a full stop, and not a caption's, if a word like "The" follows,
  either side has a verb like "shall" or "is", or the next full stop comes before any number.
- A stale table is listed each time that its paragraph names it, as a stale section is.
- In `changed_references`, "section 3.0" is all of section 3, unless 3.0 is only its first paragraph.
  A section, a table and a figure that have the same number are listed as one.
- A heading is a paragraph of at most 120 bytes that has paragraphs under it, and has no closing
  punctuation, "shall", "must", negation or word that starts with a digit. It gets no identifier.
  In appendix A, "A.1" is such a word too. But a baseline's heading that names a table stays one while
  only its references change, as from "Limits of Table A-1" to "Limits of Table 2-1".
- A requirement that becomes a heading keeps its identifier and links while its words stay the same,
  and is deleted if it's reworded as a heading. For those under it, it counts as a heading. A lead
  can only match a requirement to a heading that has its words, and not as part of a split.
- The paragraphs under a lead-in count as changed if it's changed, added or deleted, even if only in
  its note, or if they move to another lead-in. So does a paragraph that moves under a lead-in that
  counts as changed, wherever it was before.
- A note begins with "Note", "NB", "Warning", "Caution", "Rationale", "Comment", "Remark" or
  "Verification", before a colon, a dash, a number or a capital. After the colon of a sentence with
  "shall", "must" or a negation, so does "This", "These" or "See".
- A paragraph that leaves or joins a lead-in with a number, unit or negation, at any depth, has
  changed. That isn't renumbering alone, even if the outline is only flattened.
- A paragraph numbered 3.0 is above 3.1 in the outline, and is a heading or a lead-in just when it
  would be as 3. If there's a 3 as well, 3.0 is above 3.1 if it ends in a colon, or if 3 is a
  heading and 3.0 has no full stop at its end. Otherwise, or if it has a 3.0.1 of its own, it's only
  the first paragraph under 3.
- A reference in a lead-in is a number, as it is in a title. So moving a paragraph out from under
  "As in section 3, it shall:" causes doubt.
- Above a requirement, ordinals, Roman numerals, raised digits, fractions and a number's sign, such
  as ± or <, count as numbers, and words such as "nonvolatile" and "unpowered" as negations. So does
  a negation that moves to another word. A unit that's also an everyday word counts in the plural,
  as "hours". Such a unit, or one that's put in capitals like "MS", also counts after "in" or an
  opening bracket, or at the end after a comma. So does any word after a unit and a slash, and in
  anything but a heading, any word that follows a figure.
- A title that's added or removed counts as changed if it has a number, unit or negation, unless the
  requirement is still under the same ones. So moving a requirement under a new heading "N2 limits"
  causes doubt, and moving it under an existing one doesn't.
- If a title's words turn up at another number with other paragraphs under them and none of its own,
  it was rewritten and not moved. So two titles that exchange their facts cause doubt. It was
  rewritten too if it keeps none of its paragraphs, and one of them is now under a new title.
- "per 3.1" and "chapter 3" aren't references, so renumbering them causes doubt.
- Case, punctuation and a word that's hyphenated at the end of a line are content.
- A document that has the same words in the same order is matched in that order. In any other,
  matching paragraphs that have the same words is a guess from what's around them. A wrong one can
  make a paragraph that cites or completes one of them count as changed, until a lead corrects it.
- If a section loses some requirements and gains as many that differ only in their numbers, units or
  negations, they've changed and not moved, even if their old words turn up in another section.
- A title that keeps its words stays the same section when titles above it are reworded, added or
  removed. If several have its words, the words of those titles and the paragraphs under them
  decide, and then their order. A heading without a number, unit or negation also stays the same
  section when it moves, if no other with its words does.
- When README.md says "most" of a section's paragraphs, those that are deleted, split or added count
  too, and so does a title numbered 3.0. But a heading only counts if it has a match, since it may
  just have been renamed. A paragraph has only gone along if it's as deep in the new section as it
  was in the old one.
- Two requirements that are merged show as one that's changed and one that's deleted.
- Marks that name anything but the baseline's requirements get 404. A marked requirement that's
  split or deleted stays so.
- A marked requirement stays in `to_judge`, and so does one that's `content` only because its
  lead-in is marked.
- A paragraph that comes back after its deletion was committed is a new requirement.
- A preview is always worked out by today's rules, even for an import that an older build committed.
  What that commit did isn't changed.
- A result is refused if its test already has one for a later baseline.
- A result from before a requirement was added is doubtful for that requirement.
- A test that has never run keeps its requirement from being verified, but isn't on the worklist.
- Drafts have no quota.
- A lead may commit their own upload. Only its author or a lead may discard a draft.
- A lead can add engineers and leads, and dismiss engineers. Only an admin can dismiss a lead.
