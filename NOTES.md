# Notes

## Open questions
- **Does a critical step count if it's done out of turn?** The spec only speaks of missing one. We
  take the safer reading: isolating a truck after reaching into it is as bad as not isolating it. So
  a critical step that's late or premature, or that a premature step jumps over, fails the attempt.

## Rules that must always hold
1. If I work in any order that the procedure allows, I get full marks and pass.
2. If I do something that the procedure doesn't allow, the report says so.
3. If I forget one step, that's my only mistake, and the steps after it still earn their marks.
4. If I miss a critical step, I fail, whatever my score.
5. Until I make a mistake, the next moves that I'm shown are exactly those that the procedure allows.
6. Repeating easy work can't make up for a mistake.
