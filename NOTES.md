# Notes

## Open questions about the spec
- Is a singular table valid, such as one with a correlation of exactly 1? We say yes, since real
  variables can have one. So the factoring check allows for rounding, where plain Cholesky wouldn't.
- What does trust measure? We take it as a weight: a change to the correlation of two variables
  costs its square, times the trust in each of them.

## Rules that must always hold
1. The table that I get back is exactly symmetric, with ones on its diagonal, and has my labels.
2. An entry that I locked is untouched.
3. If my table is already valid, it comes back unchanged.
4. I'm only told that a repair worked if the table that I get has passed the factoring check.
5. No valid table that keeps my locks is noticeably nearer to mine than the one that I get.
6. The explanation is true: the changes are the ones that were made, largest first, and the
   combination did have a negative variance in my table.
7. I'm only told that my locks are impossible if they are.
