# Reviews

The bugs in the reviews at 153030a and 225241f have been fixed, and their questions settled. README.md
gives the limits that stay.

## 2027-01-08, at 153030a

### What was tried
The library was called from a program that isn't committed, and its answers were judged by a separate
Cholesky routine.
- About 30,000 small tables were published with a cutoff and without, and the answers compared. They
  had uneven trust, or locks in pairs, chains, stars and blocks, and many had an unrelated pair added.
- 5,000 tables of up to 12 variables had scattered locks, with ties, entries of 1 and -1, percentages
  or tiny numbers. Each was repaired again with its variables reversed and its trust scaled, and was
  published twice. Nothing was wrong.
- Singular, smooth and tied tables of 150 variables were published, and expert ones of up to 500. The
  slowest of those took 17 s.

There was no panic, and no table that was checked was invalid or had lost a lock.

### Bug: with a lock at 0.999, a cutoff of 0.05 turns a correlation of 0.8 into 0.24
Publish this valid table at 3 places, with a and b locked and a cutoff of 0.05.

| Pair | a, b | a, c | a, d | b, c | b, d | c, d |
|-|-|-|-|-|-|-|
| Input | 0.999 | 0.04 | 0.8 | 0.08 | 0.8 | 0.06 |
| A right answer | 0.999 | 0 | 0.8 | 0 | 0.8 | 0.06 |
| Published | 0.999 | 0 | **0.241** | 0 | **0.241** | **0** |

The right answer keeps the lock and the zero, and has the margin, since its lowest eigenvalue is 0.001.
So the two entries at 0.8 needn't move at all. The ticket sets no limit on the excess with a cutoff, and
README.md warns of tight locks. But it also says that entries move to make room for the zeros, the less
trusted ones most, and these moves aren't needed for that. A strong correlation is published as a weak one.
- The answer is the same with a trust of 1,000 in a, b and d. At 4 to 8 places, 0.8 becomes 0.23 to 0.25.
- With no cutoff the table is unchanged. With no lock, or with a lock at 0.998, both entries stay at 0.8.

It also hits variables that have nothing to do with the locks. Take ab 0.99, ac 0.04, ad 0.08, bc 0.1,
bd 0.14 and cd 0.999, with ab and cd locked. Add e and f, which have 0.8 with each other and 0 with the
rest. That's valid too. At 3 places and a cutoff of 0.05, **ef is published as 0.241**, even with a trust
of 1,000 in both. It should stay at 0.8, as it can with ac 0, ad 0, bc 0.119 and bd 0.121.

It isn't rare. In expert tables with one pair locked at 0.999, at those places and that cutoff, the pair
lost every correlation with the rest in 19 of 100 tables of 12 variables, and in 16 of 100 of 40.

### For the owner to decide
README.md allows each of these, but they could hurt a user.
- **`no_table_found` comes where a table plainly exists.** Take 24 variables, with 0.9 to the power of
  their distance as each correlation, and lock each to the next. At 2 places and a cutoff of 0.2, the call
  fails, though 0.9 everywhere would do. It works with 20 variables, or a cutoff of 0.1. A chain at 0.95 works with
  60 variables at a cutoff of 0.1, but not with 80. Is that acceptable?
- **Tight locks cost unrelated variables at 2 places too.** With two pairs locked at 0.99 in an expert
  table of 4 variables, and a cutoff of 0.05, an added unrelated pair at 0.8 came out as low as 0.71 in
  150 tables. Should a valid part that's unrelated to the rest be left alone?
- **A cutoff of 0.1 can empty a table that has no locks.** Take 150 variables, where the first has 0.5
  with each of the others, and they have 0.04 among themselves. At 2 places all 149 of the first one's
  correlations are at least 0.1 with no cutoff, and with it the answer is the identity. The zeros don't
  leave room for all of them, but do for 99. This bears on the second question in NOTES.md.

## 2027-01-08, at 225241f

### What was tried
This review looked where the last one didn't, again through a program that isn't committed. The last
one's bug is still open.
- Repairs of up to 400 variables had bands, chains, rings, copies or nearly all pairs locked. Others had
  locks that were barely impossible, a trust ratio of 1e6, or entries such as -9999.
- `find_conflict` was given 2,000 tables, and each printed formula was worked out exactly. All were right.
- 9,000 tables whose locks came from a known answer were published with no cutoff, and all were found.
  So were 4,000 that added variables to a locked published table, with a cutoff and without.
- 19,000 tables were joined from unrelated parts, and compared with the parts' own answers. The repairs
  among them agreed to 1e-7.
- 40,000 tables with locks were searched for a small entry that was raised where it could have been zero.
  Another 24,000 were published with and without a locked copy of one variable.
- Sampled, expert and one-factor tables of up to 300 variables were published at 1 place.

No panic was seen, and no wrong repair.

### Bug: at 1 place, with no locks or cutoff, a correlation of -0.8 is published as +0.2
Take 100 variables, numbered from 0. Variable i has the loading 0.3 + 0.6 × i / 99, and each correlation
is the product of two loadings, so they run from 0.09 to 0.80. Add x and y, which have -0.8 with each
other and 0 with the rest. That table is valid. Publish it at 1 place.

| | x and y | x or y, and any other | Among the 100 | Typical change |
|-|-|-|-|-|
| Input | -0.8 | 0 | 0.09 to 0.80 | |
| A right answer | -0.8 | 0 | 0.2 among the first 50, 0.5 among the last 50, 0.3 between | 0.085 |
| Published | **0.2** | **0.3** | 0.3 or 0.4 | 0.164 |

The right answer's lowest eigenvalue is 0.2. The entries of x and y already fit, and moving them makes no
room for the rest. But a strong negative correlation is published as a positive one, and 200 zeros as 0.3.
That meets the limit of a step for each variable, since any table of this size would. But README.md
promises a near table, warns of far ones only under locks or a cutoff, and gives 1.03 steps as the worst
excess for expert tables at 1 place. Here it's 1.6.
- With a trust of 10 in x and y, their correlation is published as 0.1.
- It's 0.2 with 150, 200 or 300 variables too. With 80 it's -0.6, and with 50 it stays. At 2 places it stays.
- Other tables do it too. Beside 200 variables that were sampled from 36 observations, it was 0.1. Beside
  200 of rank 3, the whole table was published as the identity.

### Bug: beside a lock at 1, a cutoff raises a zero that the locks allow
Publish this valid table at 4 places with a cutoff of 0.05. It has a fifth variable e that's a copy of a,
so ae is 1, be and ce are 0.7, and de is 0.3. Lock ab, ac and ae.

| Pair | a, b | a, c | a, d | b, c | b, d | c, d |
|-|-|-|-|-|-|-|
| Input | 0.7 | 0.7 | 0.3 | 0 | 0.2 | 0.04 |
| A right answer | 0.7 | 0.7 | 0.29 | 0 | 0.23 | 0 |
| Published | 0.7 | 0.7 | 0.2349 | **0.0563** | 0.2886 | 0 |

With no cutoff the table is unchanged, so the ticket says that bc is published as zero. README.md and
NOTES.md make an exception where the locks don't allow a zero, but these do. The right answer above is
what the same call gives at 2 places, and it fits 4 places too. So asking for small correlations to be
removed turns an exact zero into a finding, and the typical change is 0.046 where 0.016 would do.
- At 5 to 8 places bc is 0.055. At 2 or 3 places it's 0, and so it is at 2 to 8 without e.
- Random tables of 4 to 6 variables had 2 to 5 locks of 0.4 to 0.9, and a cutoff of 0.05. Adding a locked
  copy cost a zero in 33 of 3,000 at 4 places, 97 at 6 and 113 at 8, and in none at 2 or 3.

### For the owner to decide
README.md or NOTES.md allows each of these, but they could hurt a user.
- **Innocent locks are named as impossible.** Lock a ring of four at 0.9, 0.9, 0.9 and -0.9, and 20
  unrelated pairs at 1. All 24 locks are named, though only the ring's four are at fault. Or lock all
  pairs of 50 variables at 0.3, with one mistyped as -3. That lock is impossible by itself, but 60 are
  named. Should the list be cut down to those that matter?
- **A repair of 400 variables can take over two minutes.** In an expert table, lock ab and cd at 1, ac at
  0.333333 and bd at 1/3. That took 145 s, against 1.3 s with both at 1/3, for much the same answer.
  Locking every pair between two halves of the variables, with values from a roomy table, took 122 s.
  README.md's slowest repair is 95 s. Is that acceptable?
