# Notes

## Open questions
- **Does a rewording that changes no number, unit or negation cause doubt?** The spec doesn't say.
  Here it does, and a lead can't waive it: no list of units or negations is complete, and "open"
  for "close" is none of the three. The price is that a corrected typo asks for reviews too.
- **Is "see section 3.2" becoming "see section 4.1" a changed number, or renumbering?** Here it's
  renumbering if 4.1 is the paragraph that 3.2 was, and a changed number otherwise.
- **What is "beneath" a requirement?** Here, what engineers have linked beneath it. The outline
  makes no links, since renumbering could then change what's verified.
- **Is a requirement with nothing beneath it verified?** Here it isn't. Nor is one that has a
  doubtful design link, though the spec names only requirements and tests.

## Rules that must always hold
1. A changed number, unit or negation always makes the linked evidence doubtful, all the way down
   the links.
2. Renumbering alone never makes anything doubtful.
3. The identifier of a deleted requirement is never used again.
4. A requirement counts as verified only when all the requirements and tests beneath it do.
5. Doubt is only cleared by a review or a test run against the wording that caused it, or a later
   one.
6. Only a lead commits, and what's committed is exactly the matches that they saw.
