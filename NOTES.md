# Notes

## Open questions
SPEC.md is a brief, so these were decided here. The owner may want other answers.

- **Does "every roster" include teams outside a trade?** Taken as yes: every roster is within the
  salary rules at all times. So new rules that a roster would break can only start next season.
- **What may a condition depend on?** Where the pick's original team lands, in that pick's draft or
  in earlier ones. That covers protections that roll over. Swaps ("the better of our two picks")
  aren't offered.
- **Is an offer a promise?** No. The same player or pick may be in several open offers, and the
  first that all its teams accept takes it.
- **How does a manager choose a newcomer, when the draft runs unattended?** By a ranked list, left
  beforehand.

## What must always hold
1. A trade happens for all its teams or for none.
2. Nothing of mine is traded unless my team's manager agreed to that very trade.
3. Every roster is within the salary rules, after a trade and at any other time.
4. No pick is promised twice under conditions that could both come true.
5. Every draft slot ends with exactly one owner, who is the one that it was promised to.
6. A week's season is played once, and its results never change.
7. Outsiders see nothing of my league, and rivals see neither my draft board nor my offers to others.
