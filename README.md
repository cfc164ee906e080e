# correlation
A Stet package that finds the nearest valid correlation table to an inconsistent one, and says what was impossible about the original. It alternates between removing negative eigenvalues and restoring the diagonal and your locked entries.

Add it to your program, where DIR is this folder:

    stet add DIR stats/correlation

## Example
This is demo/main.stet.
```stet
import stats/correlation { Pair, Table }

fn main() {
  guesses = Table(
    ["steel", "energy", "freight", "labor"],
    [[1.0, 0.8, -0.4, 0.2], [0.8, 1.0, 0.7, 0.1], [-0.4, 0.7, 1.0, 0.3], [0.2, 0.1, 0.3, 1.0]],
  )

  trust: Map<Text, F64> = Map.of_pairs([("energy", 4.0), ("labor", 0.5)])
  locks = [Pair("steel", "energy")]

  repaired = correlation.repair(guesses, trust, locks)
  if repaired.conflict is some(conflict) { Console.print("{conflict}") }
  for change in repaired.largest_changes(3) { Console.print("{change}") }
  for row in repaired.table.rows {
    Console.print(row.map(entry => entry.to_fixed(3).pad_start(7)).join(""))
  }

  // Rounding the repaired table would make it invalid again, so it's published for the report.
  published = correlation.publish(guesses, 2, trust, locks)
  Console.print("At two places:")
  for row in published.table.rows {
    Console.print(row.map(entry => entry.to_fixed(2).pad_start(7)).join(""))
  }

  // Readers would take -0.01 for a finding.
  tidied = correlation.publish(guesses, 2, trust, locks, cutoff: 0.05)
  Console.print("With a cutoff of 0.05:")
  for row in tidied.table.rows {
    Console.print(row.map(entry => entry.to_fixed(2).pad_start(7)).join(""))
  }
}
```
It prints a combination that no real data could have, the largest changes, the repaired table, one that's still valid at two places, and one without its small correlation:
```text
0.613 * energy - 0.560 * steel - 0.534 * freight + 0.160 * labor has variance -0.314
steel and freight: -0.400 -> -0.015
energy and freight: 0.700 -> 0.582
steel and labor: 0.200 -> 0.096
  1.000  0.800 -0.015  0.096
  0.800  1.000  0.582  0.132
 -0.015  0.582  1.000  0.222
  0.096  0.132  0.222  1.000
At two places:
   1.00   0.80  -0.01   0.10
   0.80   1.00   0.58   0.13
  -0.01   0.58   1.00   0.22
   0.10   0.13   0.22   1.00
With a cutoff of 0.05:
   1.00   0.80   0.00   0.10
   0.80   1.00   0.58   0.13
   0.00   0.58   1.00   0.22
   0.10   0.13   0.22   1.00
```

## Calls
| Call | What it does |
|-|-|
| `Table(labels, rows)` | Makes a table. It fails with a `TableError` unless the rows are square, finite and symmetric, with ones on the diagonal, and the labels differ. |
| `table.labels`, `table.rows`, `table.get(a, b)` | Read it. |
| `table.is_valid()` | Runs the factoring check. |
| `find_conflict(table)` | Returns the combination with the most negative variance, as `terms` and a `variance`, or none if the table is valid. |
| `repair(table, trust, locks, max_rounds)` | Returns the repaired `table`, its `changes` with the largest first, the original's `conflict` and the number of `rounds`. Only the first argument is required. |
| `publish(table, places, trust, locks, max_rounds, cutoff)` | Returns a `table` that's valid as printed at 1 to 8 decimal places, its `changes` with the largest first, and the original's `conflict`. Correlations below the `cutoff` become zero. The first two arguments are required. |

**Trust** is any number above 0, and 1 by default. The repair minimizes the sum over all pairs of trust(a) × trust(b) × change², so only ratios matter. To make an entry certain, lock it, and don't use an enormous trust.

**Valid** means that Cholesky factoring succeeds once n × 1e-13 is added to the diagonal, for n variables. So a singular table is valid. A repaired table normally has no eigenvalue below 5e-9, so that plain Cholesky accepts it too, but it can be singular if your locks leave little or no room, or if it only just fits in `max_rounds`. Rounding a repaired table usually makes it invalid again, so use `publish` for that.

| `repair` fails with | When |
|-|-|
| `:unknown_label`, `:invalid_trust` | The trust or the locks have a mistake. |
| `:impossible_locks(pairs)` | No valid table can keep those locks. |
| `:not_converged(rounds)` | It found neither a contradiction nor a repair that passed its checks. Either it used up `max_rounds`, which is 10,000 by default, or rounding or overflow stopped it. A repair may still exist. |

If a lock is impossible by itself, just one such lock is named. Otherwise, if the three locks among some three variables can't hold together, just three such locks are named. Otherwise the named locks are all linked through variables that they share, but they needn't be the fewest.

A repair typically takes 10 to 100 rounds, each cubic in n. In bench/main.stet, 100 variables took 0.02 s, 500 took 2 s and 1,000 took 14 s. Locking a quarter of the variables under uneven trust took up to ten times as long. Tight locks among 400 variables may take minutes: two pairs locked at 1, and to each other at 0.333333 and 1/3, took 146 s.

## When it doesn't settle
If the search is still going after 500 rounds, or more where there are many locks, it tries Newton's method, which is slower but surer. That's skipped if `max_rounds` is under twice that wait, or if the table is too large: about 500 locks among 70 variables, or 340 variables with none. Hard tables of 100 variables took 25 to 95 s, and some still failed.

The known causes of `:not_converged` are locks that leave almost no room, extreme trust with or without locks, huge entries and a low `max_rounds`. This is how often it came on random tables that all had a repair. Their locks were scattered and taken from a valid table, and their other entries were drawn from -1 to 1.

| Variables | Pairs locked | Rank that the locks came from | Trust ratio | Didn't settle |
|-|-|-|-|-|
| 6 | none | | 1e12 | 0 of 5,000 * |
| 6 | none | | 1e15 | 33% |
| 6 | 30% | full | 1e6 | 0 of 5,000 * |
| 6 | 30% | full | 1e12 | 2% * |
| 4 to 7, two of them near copies | 60% | 2 to 7 | 1 | 0.5% * |
| 10 | 40% | 3 | 1 | 0 of 5,000 * |
| 20 | 30% | 3 | 1 | 2% * |
| 40 | 30% | 3 | 1 | 0 of 100 |
| 40 | 15% | 3 | 1 | 12% |
| 70 | 10% | 3 | 1 | 8 of 10 |

Tests hold down the rates that are marked *, on samples of 30 to 400.

## Publishing
A *step* is one unit in the last place, and an entry *fits* if printing it at those places and reading it back gives the same number. Every entry of a published table fits, and its changes include those that are only rounding.

A valid table that already fits comes back unchanged, even if it's singular, unless a cutoff sets some of it to zero. Any other result has the *margin*, which is no eigenvalue below 5e-9, unless your locks leave little or no room. With no cutoff, if simply rounding the repair gives a table with the margin, that's the answer. Otherwise it's a near table by the same cost and trust. It needn't be the nearest, but the same input always gives the same one.

If a group of variables has exactly zero with every variable outside it, those zeros stay, and it never moves to make room for the others. If it has the margin and would be published unchanged on its own, it's unchanged, even where rounding the repair would change it.

| `publish` fails with the first of | When |
|-|-|
| `PublishError.places_out_of_range(places)` | The places aren't from 1 to 8. |
| `PublishError.cutoff_out_of_range(cutoff)` | The cutoff isn't at least 0 and below 1. |
| `RepairError.unknown_label`, `RepairError.invalid_trust` | The trust or the locks have a mistake. |
| `PublishError.locks_do_not_fit(pairs)` | Those locked entries don't fit. A lock is never rounded. |
| `RepairError.impossible_locks`, `RepairError.not_converged` | The repair fails. |
| `PublishError.no_table_found(places)` | There's a repair, but no table was found at those places and that cutoff. One may still exist. This only happens with locks, and more places or a lower cutoff often help. |

The *typical change* is the root of the mean squared change over all pairs, weighted by trust, and the *excess* is how far a published table's is above the repair's. Without locks or a cutoff, that's at most a step for each variable. bench/publishing.stet measured these with no cutoff, at each of 1, 2, 4, 6 and 8 places. An expert table has each correlation drawn from -0.25, 0, 0.25, 0.5 and 0.75. Times include the repair.

| Without locks | Variables | Tables | Median excess at 2 places, in steps | Worst excess | Slowest |
|-|-|-|-|-|-|
| Expert | 12 | 1,000 | 0.13 | 0.37 | 2 ms |
| Expert | 200 | 5 | 0.53 | 0.64 | 0.4 s |
| Expert | 1,000 | 1 | 0.68 | 0.69 | 11 s, or 44 s at 1 place |
| Expert, with trust from 1 to 1,000 | 200 | 5 | 0.59 | 0.63, or 0.99 at 1 place | 0.4 s |
| Smooth yield curve | 12 | 1,000 | 0.97 | 1.3 | 1 ms |
| Smooth yield curve | 40 | 100 | 2.1 | 2.5 | 10 ms |
| Smooth yield curve | 200 | 5 | 5.9 | 7.3 | 0.5 s |
| Yield curve with errors of up to 0.02 | 40 | 100 | 1.6 | 2.0 | 13 ms |
| One factor, with loadings from 0.3 to 0.9 | 100 | 20 | 0.29 | 0.29, or 0.64 at 1 place | 43 ms |
| The same | 300 | 5 | 0.29 | 0.29, or 0.52 at 1 place | 0.6 s |
| The same | 1,000 | 1 | 1.9 | 1.9, and 0.54 at 1 place | 58 s |
| Valid, of rank 3 | 30 | 100 | 1.3 | 1.8, and 1.6 at 1 place | 9 ms |
| The same | 200 | 5 | 4.1 | 5.0, and 2.6 at 1 place | 0.5 s |

**One place can be too coarse for a large table.** From about 25 variables, those that are alike may be given the same correlations, since rounding each entry by itself can need more room than there is. That kept the typical change of the one-factor tables above under 0.07. But a singular table still loses a lot: at rank 3 it was up to 0.16 for 30 variables, and 0.26 for 200. Two places brought that down to 0.05.

| Locks in an expert table | Variables | Tables | Median excess at 2 places, in steps | Worst excess | Slowest | No table found |
|-|-|-|-|-|-|-|
| 20 variables at 0.5 | 100 | 10 | 0.45 | 0.47 | 0.1 s | 0 |
| 30% of pairs, from full rank | 12 | 1,000 | 0.10 | 0.31 | 1 ms | 0 |
| 30% of pairs, from full rank | 40 | 100 | 0.24 | 0.37 | 29 ms | 0 |
| A published table of 20 | 40 | 100 | 0.24 | 2.7 | 0.7 s | 0 |
| 20 pairs at 1 | 40 | 100 | 0.01 | 0.05 | 5 ms | 0 |
| The singular 0.6, 0.8, 0 | 12 | 1,000 | 0.05 | 0.52 | 3 ms | 0 |
| 20 pairs at a step below 1 | 40 | 100 | 2.7 | 54,000 at 6 places | 0.3 s | 0 |
| 30% of pairs, from rank 3 | 12 | 124 to 243 | 0.57 | 2,200,000 at 8 places | 0.2 s | 15% at 1 place, 6% at 2, 4% at 4, 3% at 6, 1% at 8 |
| Each to the next at 0.98 (0.9 at 1 place) | 12 | 100 | 4.3 | 6.2 | 7 ms | 0 |
| The same | 40 | 100 | 21 | 23 | 0.1 s | all at 1 place, otherwise 0 |
| The same | 100 | 5 | | 6.9 | 1.5 s | all at 1 or 2 places, otherwise 0 |

So where many locks leave only a few steps of room, a published table can be far from the repair, and it's worth reading its largest changes. At two places, a yield curve with every pair of neighbors locked was published for 20 points but not 30 if the locks were 0.99, for 40 but not 60 at 0.98, and for 100 at 0.95.

## Publishing small correlations as zero
Readers take entries such as 0.01 and -0.03 for findings. But blanking them by hand usually breaks the table, as it did for 188 of 200 expert tables of 12 variables at two places. So give a cutoff, which is 0 by default:
```stet
published = correlation.publish(guesses, 2, cutoff: 0.05)
```
The correlations 0.314, -0.032 and 0.268 then become 0.31, 0 and 0.27.

- A correlation that would have been published with a size below the cutoff is zero, and never negative zero. The rounded value counts, so 0.046 is published as 0.05 and stays. The cutoff needn't fit the places.
- A locked entry stays, however small it is.
- If the table still has the margin, nothing else moves. Otherwise other entries make room for the zeros, the less trusted ones most, and each ends at zero or at least the cutoff in size.
- Your locks may not allow a zero. If no table is found with it, that entry is raised to at least the cutoff in size. If none is found that way either, the call fails with `no_table_found`.
- Adding a copy of a variable, locked at 1 or -1, doesn't cost a valid table that fits any zero. But if that variable has a lock below the cutoff, lock the copy's too, or no table is found.
- The changes still run from your table to the published one, and the conflict is still your table's.

There's no limit on the excess with a cutoff. These were measured at two places, and the excess is a share of the cutoff.

| Expert table | Variables | Tables | Cutoff | Median excess | Worst excess | Slowest | No table found |
|-|-|-|-|-|-|-|-|
| No locks | 12 | 1,000 | 0.05 | 0.07 | 0.13 | 1 ms | 0 |
| No locks | 200 | 5 | 0.05 | 0.13 | 0.13 | 0.3 s | 0 |
| No locks | 200 | 5 | 0.2 | 0.63 | 0.64 | 1.7 s | 0 |
| No locks | 1,000 | 1 | 0.05 | 0.14 | 0.14 | 23 s | 0 |
| 30% of pairs locked, from full rank | 40 | 100 | 0.05 | 0.10 | 0.11 | 29 ms | 0 |
| A published table of 20 locked | 40 | 100 | 0.05 | 0.12 | 0.58 | 0.2 s | 0 |
| One pair locked at 0.99 | 12 | 1,000 | 0.05 | 0.08 | 0.23 | 1 ms | 0 |
| One pair locked at 0.999, at 4 places | 12 | 1,000 | 0.05 | 0.03 | 0.34 | 7 ms | 0 |
| 20 pairs locked at 1 | 40 | 100 | 0.05 | 0.01 | 0.01 | 5 ms | 0 |
| The singular 0.6, 0.8, 0 locked | 12 | 1,000 | 0.05 | 0.04 | 0.14 | 3 ms | 0 |
| 30% of pairs locked, from rank 3 | 12 | 192 | 0.05 | 0.18 | 2.5 | 0.1 s | 10% |
| The same | 12 | 192 | 0.2 | 0.24 | 0.68 | 0.3 s | 34% |

Read the largest changes, since a cutoff has these limits:
- **A small entry stays zero even where that costs larger, related ones. That can happen at 0.1 with no locks, and can empty a table.** If one of 150 variables has 0.5 with each of the others, and they have 0.04 among themselves, a cutoff of 0.1 at two places leaves no correlation at all. An expert table of 200 variables kept all of those that were above a cutoff of 0.1, but only a fifth of those above 0.2.
- **Locks that leave almost no room can still cost more than the zeros need.** Two singular blocks can lose their correlations with each other, as in about 1 expert table in 20 at 8 places. Zeros that take nearly all the room that the locks leave may be raised, or shrink the entries around them.
- **A long chain of locks may find no table, though one exists.** At two places, with each variable locked to the next at 0.9, a cutoff of 0.2 worked for 20 variables but not 24. At 0.95, a cutoff of 0.1 worked for 60 but not 80.

## How far you can rely on it
**Proved,** for calls that don't panic:
- `Table` accepts exactly the rows that are described above, allowing 1e-6 for rounding, and keeps their lower half.
- Every table is exactly symmetric, with ones on its diagonal, and a repaired one has the original's labels.
- A repair never changes an entry to a number beyond 1 or -1.
- For each locked pair, `get` gives the very same number before and after a repair.
- A table that passes the factoring check comes back unchanged, with no changes or conflict listed, provided that the trust and locks have no mistake. If they have one, the call fails.
- The changes list each pair that moved, once, with its true values before and after, and no other pair. The largest is first, and `largest_changes` gives the start of that list.
- The repair of an invalid table comes with the conflict that `find_conflict` gives. Its terms name your variables, with the heaviest first and positive, and none below 1e-9. That it's a real conflict is only tested.
- Any lock that `repair` names as impossible is one that you set, and those that it names are all linked through shared variables. That they're at fault is only tested.
- A published table has your labels and the very same locked entries. Its changes are listed as a repair's are, and it comes with the conflict that `find_conflict` gives for your table.
- Each correlation in a published table is zero, is locked, or is at least the cutoff in size. With a cutoff above 0, only a locked one can be negative zero.
- A group of variables that has zero with all the others still has those zeros in a published table. That it's unchanged if it needs no change itself is only tested.
- Publishing a table that's valid, fits and has nothing to set to zero changes nothing. So a published table is unchanged if you publish it again with the same places and locks, and the same cutoff or none.
- If the places, the cutoff, the trust or the locks have a mistake, publishing fails. It blames the cutoff exactly when that's out of range and the places aren't.

None of this proves that a table that had to change is near yours. For a repair, that's checked on every call, as below. For a published table it's neither proved nor checked, so only tests cover which entries become zero and how far the others move.

**Checked on every call:**
- A repaired or published table has passed the factoring check. It's proved that no path skips that check. That the check itself is right is only tested, against exact arithmetic for up to 9 variables, and known eigenvalues for up to 60.
- Each entry of a published table is printed and read back as the same number. It's proved that no path skips that check.
- A repair's distance from your table, which is the root of the sum that it minimizes, is within 0.03% of a lower bound for all tables that keep your locks and have no negative eigenvalue. For a small repair, that's 0.03% of the distance of a change of 1 to the most trusted pair. So this says little about pairs with far less trust than that one, and rounding blunts it if one variable has over 1e5 times the trust of any other. Around nearly singular locks the bound is partly an estimate. This check, and that no path skips it, are only tested.

**Only tested:**
- That a repair is found, at the rates above, and that a failure is of the right kind.
- That a repaired table has no eigenvalue below 5e-9 if the locks leave room, for trust ratios of up to 1e12.
- That it's the nearest. It's compared with:
  - a published example, and answers that are known by construction, to 1e-5 in each entry. Those have up to 100 variables with locks, and trust ratios of up to 1e9 without.
  - an independent interior-point method, for up to 6 variables to 1e-4 in each entry, or 3e-3 around a singular locked block.
  - that method's distance, to 0.1% or better and for up to 20 variables, where the locks leave little or no room. That covers singular blocks that overlap, tight rings, a locked repaired table, scattered locks, and near copies beside unrelated variables with far more trust. Single entries there have been seen to differ by about 0.01, and by 0.1 at a trust ratio of 1,000.
- That the conflict has the negative variance that it says, that it's still negative as printed, that no combination has a lower one, and that the squares of its weights add up to 1.
- That the locks that are named as impossible can't hold together, even without the others. The independent method judges that, for up to 10 variables. Also that just one lock or three are named where those will do, and that publishing names the same ones.
- That publishing always finds a table with the margin if there are no locks, with any cutoff. With no cutoff, it also finds one if scattered locks leave two steps of room, for up to 9 variables.
- That with no locks and no cutoff, the excess is at most a step for each variable, and at most one step for expert tables with equal trust. At one place, it's also at most one step for tables of one or two factors and 80 to 160 variables.
- That a published table is the simply rounded one where that will do, gains no negative zero, and is unchanged at more places.
- That publishing's other failures come in the order given above, and name the right locks.
- That each entry that would have been below the cutoff is zero, and that nothing else moves if the margin is kept. With scattered locks among 6 variables, the independent method confirms that one is only raised if the zeros leave under 0.02 of room.
- That locked copies cost a valid table no zero. Beside one block of tight or singular locks, a cutoff adds at most half of itself to the typical change of the expert tables that are drawn.
- That no input causes a panic.
