# Notes

## Open questions
- **Does a rewording that changes no number, unit or negation cause doubt?** The spec doesn't say.
  Here it does, and a lead can't waive it: no list of units or negations is complete, and "open"
  for "close" is none of the three. The price is that a corrected typo asks for reviews too.
- **Is "see section 3.2" becoming "see section 4.1" a changed number, or renumbering?** Here it's
  renumbering if 4.1 is the paragraph that 3.2 was, and a changed number otherwise.
- **What is "beneath" a requirement?** Here, what engineers have linked beneath it. The outline
  makes no links, since renumbering could then change what's verified.
- **Does a heading belong to the requirements under it?** Here a plain heading is layout, so
  renaming "Ground" to "Flight" causes no doubt. A title with a number or a negation of its own, or
  a lead-in such as "In flight it shall:", is content of the paragraphs under it.
- **Is a requirement with nothing beneath it verified?** Here it isn't. Nor is one that has a
  doubtful design link, though the spec names only requirements and tests.

## Rules that must always hold
1. A changed number, unit or negation always makes the linked evidence doubtful, all the way down
   the links, and wherever the lines break.
2. Renumbering alone never makes anything doubtful.
3. The identifier of a deleted requirement is never used again.
4. A requirement counts as verified only when all the requirements and tests beneath it do.
5. Doubt is only cleared by a review or a test run against the wording that caused it, or a later
   one.
6. Only a lead commits, and what's committed is exactly the matches that they saw.

## Other rules
- A line begins a paragraph if it starts with a number that no unit follows, and has two of these
  signs: it comes after a blank line, a heading or the end of a clause; its number is the next in
  the outline; and its first word has a capital. A rising number of three parts needs only the
  first sign. Any other line continues the paragraph before it, even an unnumbered heading.
- Such a line is in the middle of a sentence if the text before it has no full stop, it isn't
  numbered beneath that text, and it isn't a title with paragraphs under it. But it's let through:
  - after a word such as "within" or "exceed", if it's in the same chapter and begins a sentence, as
    "The valve" and "EGT shall" do;
  - after any other word, if it begins a sentence or its number fits. After a colon, only the next
    number of the same depth fits. After a blank line or a semicolon, the next or any in the chapter
    does. Straight after an unfinished "shall" or "must", none does.
- A unit's name with a capital, such as "Volts", can begin a title or a "shall" sentence.
- An indented whole number, such as "  2.", is an item of a list and never begins a paragraph.
- Text before the first number is ignored, but the upload is refused if it has "shall" or "must".
- A heading is a paragraph of at most 120 bytes that has paragraphs under it, and has no closing
  punctuation, "shall", "must", negation or word that starts with a digit. It gets no identifier.
- A lead-in is a requirement that has paragraphs under it and doesn't end in a full stop. They
  count as changed if it's changed, added or deleted, or if they move to another lead-in.
- Case, punctuation and a word that's hyphenated at the end of a line are content.
- Only a reference that reads like "section 3.2", "§3.2", "see 3.2" or "per 3.2.1" can follow a
  renumbering. Another document's section, a figure's number and a table's are plain numbers.
- If paragraphs with the same words are reordered, matching them is a guess. A wrong one can make a
  paragraph that cites one of them count as changed, until a lead corrects the match.
- Two requirements that are merged show as one that's changed and one that's deleted.
- A paragraph that comes back after its deletion was committed is a new requirement.
- A result is refused if its test already has one for a later baseline.
- A result from before a requirement was added is doubtful for that requirement.
- A test that has never run keeps its requirement from being verified, but isn't on the worklist.
- A lead may commit their own upload. Only its author or a lead may discard a draft.
- A lead can add engineers and leads, and dismiss engineers. Only an admin can dismiss a lead.
