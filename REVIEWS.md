# Reviews

## 2027-01-08, at 153030a

### What was tried
The library was called from a program that isn't committed, and its answers were judged by a separate
Cholesky routine.
- About 30,000 small tables were published with a cutoff and without, and the answers compared. They
  had uneven trust, or locks in pairs, chains, stars and blocks, and many had an unrelated pair added.
- 5,000 tables of up to 12 variables had scattered locks, with ties, entries of 1 and -1, percentages
  or tiny numbers. Each was repaired again with its variables reversed and its trust scaled, and was
  published twice. Nothing was wrong.
- Singular, smooth and tied tables of 150 variables were published, and expert ones of up to 500. The
  slowest of those took 17 s.

There was no panic, and no table that was checked was invalid or had lost a lock.

### Bug: with a lock at 0.999, a cutoff of 0.05 turns a correlation of 0.8 into 0.24
Publish this valid table at 3 places, with a and b locked and a cutoff of 0.05.

| Pair | a, b | a, c | a, d | b, c | b, d | c, d |
|-|-|-|-|-|-|-|
| Input | 0.999 | 0.04 | 0.8 | 0.08 | 0.8 | 0.06 |
| A right answer | 0.999 | 0 | 0.8 | 0 | 0.8 | 0.06 |
| Published | 0.999 | 0 | **0.241** | 0 | **0.241** | **0** |

The right answer keeps the lock and the zero, and has the margin, since its lowest eigenvalue is 0.001.
So the two entries at 0.8 needn't move at all. The ticket sets no limit on the excess with a cutoff, and
README.md warns of tight locks. But it also says that entries move to make room for the zeros, the less
trusted ones most, and these moves aren't needed for that. A strong correlation is published as a weak one.
- The answer is the same with a trust of 1,000 in a, b and d. At 4 to 8 places, 0.8 becomes 0.23 to 0.25.
- With no cutoff the table is unchanged. With no lock, or with a lock at 0.998, both entries stay at 0.8.

It also hits variables that have nothing to do with the locks. Take ab 0.99, ac 0.04, ad 0.08, bc 0.1,
bd 0.14 and cd 0.999, with ab and cd locked. Add e and f, which have 0.8 with each other and 0 with the
rest. That's valid too. At 3 places and a cutoff of 0.05, **ef is published as 0.241**, even with a trust
of 1,000 in both. It should stay at 0.8, as it can with ac 0, ad 0, bc 0.119 and bd 0.121.

It isn't rare. In expert tables with one pair locked at 0.999, at those places and that cutoff, the pair
lost every correlation with the rest in 19 of 100 tables of 12 variables, and in 16 of 100 of 40.

### For the owner to decide
README.md allows each of these, but they could hurt a user.
- **`no_table_found` comes where a table plainly exists.** Take 24 variables, with 0.9 to the power of
  their distance as each correlation, and lock each to the next. At 2 places and a cutoff of 0.2, the call
  fails, though 0.9 everywhere would do. It works with 20 variables, or a cutoff of 0.1. A chain at 0.95 works with
  60 variables at a cutoff of 0.1, but not with 80. Is that acceptable?
- **Tight locks cost unrelated variables at 2 places too.** With two pairs locked at 0.99 in an expert
  table of 4 variables, and a cutoff of 0.05, an added unrelated pair at 0.8 came out as low as 0.71 in
  150 tables. Should a valid part that's unrelated to the rest be left alone?
- **A cutoff of 0.1 can empty a table that has no locks.** Take 150 variables, where the first has 0.5
  with each of the others, and they have 0.04 among themselves. At 2 places all 149 of the first one's
  correlations are at least 0.1 with no cutoff, and with it the answer is the identity. The zeros don't
  leave room for all of them, but do for 99. This bears on the second question in NOTES.md.
