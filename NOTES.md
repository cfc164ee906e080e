# Notes

## Open questions about the spec
- Is a singular table valid, such as one with a correlation of exactly 1? We say yes, since real
  variables can have one. So the factoring check allows for rounding, where plain Cholesky wouldn't.
- What does trust measure? We take it as a weight: a change to the correlation of two variables
  costs its square, times the trust in each of them.
- How near is nearest? We call a table noticeably nearer if it saves over 0.1% of the distance (the
  root of the cost), and of the distance of a change of 1 to the most trusted pair. A table that's
  valid only through the allowance for rounding doesn't count, since with locks that leave no room,
  that allowance alone can be worth as much.
- Does each entry have to be near the nearest table's? We only bound the total. Around nearly
  singular locks, with a trust ratio of 1,000, an entry has been 0.1 off. Bounding each entry would
  turn more repairs into `:not_converged`.
- Should locks that are invalid only because they were rounded be kept? We call them impossible,
  which is what usually happens to a singular block that was saved to ten places or fewer. The
  caller can repair that block first, and then lock it. The alternative is to move locked entries.

## Rules that must always hold
1. The table that I get back is exactly symmetric, with ones on its diagonal, and has my labels.
2. An entry that I locked is untouched.
3. If my table is already valid, it comes back unchanged.
4. I'm only told that a repair worked if the table that I get has passed the factoring check.
5. No valid table that keeps my locks is noticeably nearer to mine than the one that I get.
6. The explanation is true: the changes are the ones that were made, largest first, and the
   combination did have a negative variance in my table.
7. I'm only told that my locks are impossible if they are.

## Other rules
- If a table's halves, or its diagonal and 1, differ by at most 1e-6, that's taken as rounding: the
  lower half is kept and the diagonal is set to 1. "Unchanged" and "untouched" refer to that table.
- An entry outside -1 to 1 is accepted and repaired. Locking one is impossible. But one that's
  outside by no more than rounding stays as it is if it's locked, or if its table is valid.
- A table with no variables, or with one, is valid.
- A lock may name its pair in either order, be repeated, or be on the diagonal.
- A change names its pair in the table's order, and every entry that moved at all is listed.
- A conflict ignores trust and locks. Its weights apply to standardized variables and their squares
  add up to 1. The heaviest is first and positive, and any below 1e-9 is left out.
- The locks that are named as impossible can't hold together, but may not be the fewest that can't.
- If variables whose pairs are all locked have a combination with a variance of at most 1e-7, it may
  be treated as uncorrelated with the rest. That can leave entries slightly off the nearest table's,
  typically by under 1e-3.
- Around nearly singular locks, a repair with uneven trust may be checked by one with equal trust.
  That can take up to `max_rounds` more rounds, which `rounds` doesn't count.
- If a valid table is found but can't be shown to be near enough, the repair ends in
  `:not_converged`, and that table isn't returned.
