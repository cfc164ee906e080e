# Notes

## Open questions about the spec
None.

## Rules that must always hold
1. The table that I get back is exactly symmetric, with ones on its diagonal, has my labels, and has
   passed the factoring check.
2. An entry that I locked is untouched.
3. If my table is already valid, a repair gives it back unchanged. So does publishing, if all of its
   entries fit the places and the cutoff has none to set to zero. That covers publishing a result
   again with the same locks, at the same or more places, and with the same cutoff or none.
4. No valid table that keeps my locks is noticeably nearer to mine than its repair is.
5. The explanation is true: the changes are the ones that were made, largest first, and the
   combination did have a negative variance in my table.
6. I'm only told that my locks are impossible if the ones that are named can't hold together, and
   those are all linked through shared variables.
7. A published table, printed at its places and read back, is the very same table.
8. Each correlation in a published table is zero, is locked, or is at least the cutoff in size.
9. A part of my table that's unrelated to the rest stays unrelated when it's published. If it has
   the margin and needs no change itself, it gets none.

## Other rules
- A table is noticeably nearer if it saves over 0.1% of the distance (the root of the cost), and of
  the distance of a change of 1 to the most trusted pair. One that's valid only through the
  allowance for rounding doesn't count. Only that total is bounded, and not each entry.
- "Unchanged" and "untouched" refer to my table once `Table` has kept its lower half and set its
  diagonal to 1.
- Locks that are invalid only because they were rounded are impossible, which is what usually
  happens to a singular block that was saved to ten places or fewer.
- An entry outside -1 to 1 is accepted and repaired. Locking one is impossible. But one that's
  outside by no more than rounding stays as it is if it's locked, or if its table is valid.
- A table with no variables, or with one, is valid.
- A lock may name its pair in either order, be repeated, or be on the diagonal.
- A change names its pair in the table's order.
- If several single locks are impossible, or several threes, the first in the table's order is named.
  Those are found before any round, so even with a `max_rounds` of 0.
- If variables whose pairs are all locked have a combination with a variance of at most 1e-7, it may
  be treated as uncorrelated with the rest. That can leave entries slightly off the nearest table's,
  typically by under 1e-3.
- Around nearly singular locks, a repair with uneven trust may be checked by one with equal trust.
  That can take up to `max_rounds` more rounds, which `rounds` doesn't count.
- A negative zero in my table stays if it's locked, or if the table is published unchanged with a
  cutoff of 0. Any other zero in a published table is positive. Losing that sign isn't a change.
- Publishing only changes a table to a singular one if it found none with the margin. But if just
  setting the small entries to zero leaves a valid table, none of them is raised to gain the margin.
  Both hold for each unrelated part, so one gets the margin even if another's locks rule that out.
- If the locks allow each of two zeros but not both, either may be the one that's raised.
- In making room for a cutoff's zeros, variables that are locked at 1 or -1 count as one, with the
  highest trust among them.
- In publishing, `max_rounds` only limits the repair. The search that follows has fixed limits.
