# Notes

## Open questions about the spec
None.

## Rules that must always hold
1. The table that I get back is exactly symmetric, with ones on its diagonal, and has my labels.
2. An entry that I locked is untouched.
3. If my table is already valid, a repair gives it back unchanged. So does publishing, if all of its
   entries fit the places and the cutoff has none to set to zero.
4. I'm only told that a repair worked if the table that I get has passed the factoring check.
5. No valid table that keeps my locks is noticeably nearer to mine than its repair is.
6. The explanation is true: the changes are the ones that were made, largest first, and the
   combination did have a negative variance in my table.
7. I'm only told that my locks are impossible if they are.
8. A published table, printed at its places and read back, is the very same table, and passes the
   factoring check.
9. Publishing it again, at the same or more places, changes nothing. That's with the same locks and
   cutoff, or with no cutoff.
10. Each correlation in a published table is zero, is locked, or is at least the cutoff in size.
11. A group of variables that's unrelated to the rest stays unrelated when it's published. If it has
    the margin and needs no change itself, it gets none.
12. The locks that are named as impossible can't hold together, and are all linked through shared
    variables.

## Other rules
- A table is noticeably nearer if it saves over 0.1% of the distance (the root of the cost), and of
  the distance of a change of 1 to the most trusted pair. One that's valid only through the
  allowance for rounding doesn't count. Only that total is bounded, and not each entry.
- Locks that are invalid only because they were rounded are impossible, which is what usually
  happens to a singular block that was saved to ten places or fewer.
- If a table's halves, or its diagonal and 1, differ by at most 1e-6, that's taken as rounding: the
  lower half is kept and the diagonal is set to 1. "Unchanged" and "untouched" refer to that table.
- An entry outside -1 to 1 is accepted and repaired. Locking one is impossible. But one that's
  outside by no more than rounding stays as it is if it's locked, or if its table is valid.
- A table with no variables, or with one, is valid.
- A lock may name its pair in either order, be repeated, or be on the diagonal.
- A change names its pair in the table's order, and every entry that moved at all is listed.
- A conflict ignores trust and locks. Its weights apply to standardized variables and their squares
  add up to 1. The heaviest is first and positive, and any below 1e-9 is left out.
- If several single locks are impossible, or several threes, the first in the table's order is named.
  Those are found before any round, so even with a `max_rounds` of 0.
- If variables whose pairs are all locked have a combination with a variance of at most 1e-7, it may
  be treated as uncorrelated with the rest. That can leave entries slightly off the nearest table's,
  typically by under 1e-3.
- Around nearly singular locks, a repair with uneven trust may be checked by one with equal trust.
  That can take up to `max_rounds` more rounds, which `rounds` doesn't count.
- If a valid table is found but can't be shown to be near enough, the repair ends in
  `:not_converged`, and that table isn't returned.
- A negative zero in my table stays if it's locked, or if the table is published unchanged with a
  cutoff of 0. Any other zero in a published table is positive. Losing that sign isn't a change.
- Publishing only changes a table to a singular one if it found none with the margin. But if just
  setting the small entries to zero leaves a valid table, none of them is raised to gain the margin.
  Both hold for each unrelated group, so one gets the margin even if another's locks rule that out.
- If the locks allow each of two zeros but not both, either may be the one that's raised.
- In making room for a cutoff's zeros, variables that are locked at 1 or -1 count as one, with the
  highest trust among them.
- A table that's far from the repair under tight locks is published, and not refused.
- In publishing, `max_rounds` only limits the repair. The search that follows has fixed limits.
