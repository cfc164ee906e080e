# correlation
Correlations that come from different sources, or from experts' guesses, often can't all be true together, and that breaks any simulation that uses them. This Stet package does two things with such a table:

- It **repairs** it. You get the nearest valid table, the changes that were made, and what was impossible about yours.
- It **publishes** it. Rounding a repaired table for a report usually makes it invalid again, so this finds a near one that's valid exactly as it's printed. It can also show small correlations as zero.

In both, you can say which variables you trust most, and lock any correlations that mustn't change.

## An example
Add the package to your program, where DIR is this folder:

    stet add DIR stats/correlation

This program repairs a table, and then publishes it in two ways. To try it from this folder, run `stet run demo/main.stet`.
```stet
import stats/correlation { Pair, Table }

fn main() {
  guesses = Table(
    ["steel", "energy", "freight", "labor"],
    [[1.0, 0.8, -0.4, 0.2], [0.8, 1.0, 0.7, 0.1], [-0.4, 0.7, 1.0, 0.3], [0.2, 0.1, 0.3, 1.0]],
  )

  trust: Map<Text, F64> = Map.of_pairs([("energy", 4.0), ("labor", 0.5)])
  locks = [Pair("steel", "energy")]

  repaired = correlation.repair(guesses, trust, locks)
  if repaired.conflict is some(conflict) { Console.print("{conflict}") }
  for change in repaired.largest_changes(3) { Console.print("{change}") }
  for row in repaired.table.rows {
    Console.print(row.map(entry => entry.to_fixed(3).pad_start(7)).join(""))
  }

  // Rounding the repaired table would make it invalid again, so it's published for the report.
  published = correlation.publish(guesses, 2, trust, locks)
  Console.print("At two places:")
  for row in published.table.rows {
    Console.print(row.map(entry => entry.to_fixed(2).pad_start(7)).join(""))
  }

  // Readers would take -0.01 for a finding.
  tidied = correlation.publish(guesses, 2, trust, locks, cutoff: 0.05)
  Console.print("With a cutoff of 0.05:")
  for row in tidied.table.rows {
    Console.print(row.map(entry => entry.to_fixed(2).pad_start(7)).join(""))
  }
}
```
It prints a combination of the variables that no real data could have, the largest changes, and the three tables:
```text
0.613 * energy - 0.560 * steel - 0.534 * freight + 0.160 * labor has variance -0.314
steel and freight: -0.400 -> -0.015
energy and freight: 0.700 -> 0.582
steel and labor: 0.200 -> 0.096
  1.000  0.800 -0.015  0.096
  0.800  1.000  0.582  0.132
 -0.015  0.582  1.000  0.222
  0.096  0.132  0.222  1.000
At two places:
   1.00   0.80  -0.01   0.10
   0.80   1.00   0.58   0.13
  -0.01   0.58   1.00   0.22
   0.10   0.13   0.22   1.00
With a cutoff of 0.05:
   1.00   0.80   0.00   0.10
   0.80   1.00   0.58   0.13
   0.00   0.58   1.00   0.22
   0.10   0.13   0.22   1.00
```

## Repairing a table
Make a table with `Table(labels, rows)`. The labels have to differ, and the rows have to be square, finite and symmetric, with ones on the diagonal. A mismatch of up to 1e-6 is taken as rounding, so the lower half is kept and the diagonal is set to 1. You can read a table by `labels`, `rows` and `get(a, b)`.

`table.is_valid()` runs the *factoring check*: a table of n variables is *valid* if Cholesky factoring succeeds once n × 1e-13 is added to its diagonal. So a singular table, such as one with a correlation of 1, can be valid.

`repair(table, trust, locks, max_rounds)` finds the nearest valid table. Only the first argument is required.
- The `trust` in a variable is any number above 0, and is 1 by default. The repair minimizes the sum over all pairs of trust(a) × trust(b) × change², so only the ratios matter.
- The `locks` are the pairs whose correlations have to stay as they are.
- `max_rounds` limits the search, and is 10,000 by default. Each round removes the negative eigenvalues, and then restores the diagonal and your locks.

The result has the repaired `table`, its `changes` with the largest first, the number of `rounds`, and your table's `conflict`. A conflict is the weighted sum of standardized variables that has the most negative variance, given as `terms` and a `variance`. It ignores trust and locks. `find_conflict(table)` finds it without a repair, and returns none for a valid table.

A table that had to be repaired normally has the *margin*, which means that no eigenvalue is below 5e-9. Your own Cholesky routine then accepts it too.

## Publishing a table
`publish(table, places, trust, locks, max_rounds, cutoff)` repairs your table and rounds it to 1 to 8 decimal places. The first two arguments are required. The result has the published `table`, its `changes` from yours, even those that are only rounding, and your table's `conflict`.

Every entry of the result *fits*, which means that printing it at those places and reading it back gives the same number. A valid table that already fits comes back unchanged, unless a cutoff sets some of it to zero. Any other result normally has the margin. With no cutoff, it's the simply rounded repair if that has the margin. Otherwise it's a near table by the same trust, and the same input always gives the same one.

A *part* of your table that has exactly zero with every other variable keeps those zeros, and never moves to make room for the rest. If it has the margin and would be published unchanged on its own, it's unchanged, even where rounding the repair would change it.

Readers take entries such as 0.01 for findings, but blanking them by hand usually breaks the table. So give a `cutoff`, which is 0 by default and needn't fit the places. A correlation that would have been published with a smaller size becomes zero, unless it's locked. The rounded value counts, so at two places 0.046 stays as 0.05 under a cutoff of 0.05. If the table still has the margin, nothing else moves. Otherwise other entries make room for the zeros, the less trusted ones most, and each ends at zero or at least the cutoff in size.

## What you can rely on
**These are proved,** for calls that don't panic:
- `Table` accepts exactly the rows that are described above, and keeps their lower half. Every table is exactly symmetric, with ones on its diagonal.
- A repaired or published table has your labels, and the very same number for each locked pair.
- The changes list each pair that moved, once, with its true values before and after, and no other pair. The largest is first, and `largest_changes` gives the start of that list.
- A result has a conflict exactly when your table is invalid, and it's the one that `find_conflict` gives. Its terms name your variables, with the heaviest first and positive, and no weight below 1e-9.
- A mistake in the trust, the locks, the places or the cutoff makes the call fail. The cutoff is blamed exactly when it's out of range and the places aren't.
- If there's no such mistake, repairing a valid table changes nothing. Nor does publishing one that fits and has nothing to set to zero. So you can publish a result again with the same places and locks, and the same cutoff or none, and it stays as it is.
- A repair never changes an entry to a number beyond 1 or -1.
- The locks that `repair` names as impossible are ones that you set, and they're all linked through shared variables.
- Each correlation in a published table is zero, is locked, or is at least the cutoff in size. With a cutoff above 0, only a locked one can be negative zero.
- A part that has zero with every other variable still has those zeros when it's published.

**These are checked on every call:**
- A repaired or published table has passed the factoring check. It's proved that no path skips the check, but that the check itself is right is only tested, for up to 60 variables.
- Each entry of a published table fits. It's proved that no path skips that check.
- A repair's distance from your table, which is the root of the sum that it minimizes, is within 0.03% of a lower bound for all tables that keep your locks and have no negative eigenvalue. For a small repair, that's 0.03% of the distance of a change of 1 to the most trusted pair. This check, and that no path skips it, are only tested.

**These are only tested:**
- A repair is found for all but a few hard tables, and it has the margin if the locks leave room, for trust ratios of up to 1e12.
- A repair is the nearest table, as judged by known answers and by an independent method.
- A conflict has the negative variance that it says, and that's still negative as printed. No combination has a lower one, and the squares of its weights add up to 1.
- The locks that are named as impossible can't hold together, even without the others, in tables of up to 10 variables. Just one or three are named where those will do, and publishing names the same ones.
- Each failure is of the right kind, comes in the order given below, and names the right locks.
- Publishing finds a table with the margin if there are no locks, with any cutoff. With no cutoff, it also does if scattered locks among up to 9 variables leave two steps of room. A *step* is one unit in the last place.
- A published table is near yours. With no locks or cutoff, its *typical change* (the root mean square, weighted by trust) is above the repair's by at most a step for each variable. With equal trust, it's at most one step above for drawn experts' guesses, and at one place for tables of one or two factors and 80 to 160 variables. With a cutoff there's no such limit.
- A published table is the simply rounded one where that will do, gains no negative zero, and is unchanged at more places. A part that needs no change gets none.
- Each entry that would have been below the cutoff is zero unless the zeros and the locks leave under 0.02 of room, and nothing else moves if the margin is kept. Beside one tight group of locks, a cutoff adds at most half of itself to the typical change of drawn experts' guesses.
- Adding a copy of a variable, locked at 1 or -1, doesn't cost any zero in a valid table that fits.
- No input causes a panic.

## Warnings
Several of these are about *tight* locks, which leave the other entries little or no room, as a lock near 1 does. [bench/README.md](bench/README.md) has the measurements behind them.

- **To make an entry certain, lock it, and don't use an enormous trust.** The check on a repair's nearness says little about pairs with far less trust than the most trusted one. Rounding also blunts it if one variable has over 1e5 times the trust of any other.
- **A repair can fail with `not_converged` though one exists.** The known causes are tight locks, extreme trust, huge entries and a low `max_rounds`.
- **Around tight locks, single entries can be off the nearest table's.** They've been seen to differ by 0.01, and by 0.1 under uneven trust. The check on nearness is partly an estimate there.
- **A result can lack the margin, so that plain Cholesky refuses it.** That happens if your table was singular and needed no change, if your locks are tight, or if the repair only just fits in `max_rounds`.
- **Large tables take time.** Repairing 100 variables took 0.02 s and 1,000 took 14 s, and publishing 1,000 took up to a minute. Tight locks can take minutes with a few hundred variables, or even with 100.
- **A published table needn't be the nearest, and its distance is neither proved nor checked, so read its largest changes.** Under many tight locks it can be far from the repair, and it isn't refused for that.
- **With locks, publishing can fail with `no_table_found` though a table exists.** Long chains of strong locks are a known cause. More places or a lower cutoff often help.
- **One place can be too coarse for a large table.** From about 25 variables, those that are alike may be given the same correlations. A singular table of 200 variables had a typical change of 0.26 at one place, and 0.05 at two.
- **A cutoff keeps its zeros even where that costs larger correlations, and it can empty a table.** If one of 150 variables has 0.5 with each of the others, and they have 0.04 among themselves, a cutoff of 0.1 at two places leaves no correlation at all.
- **Your locks may not allow a zero.** That entry is then raised to at least the cutoff in size, or the call fails with `no_table_found`. Zeros that the locks only just allow may also be raised, or shrink the entries around them. Two singular locked groups can lose their correlations with each other.
- **If a variable with a locked copy has a lock below the cutoff, lock the copy's entry too.** Otherwise no table is found.

## Failures
`Table` fails with a `TableError`. `repair` fails with a `RepairError`, and `publish` fails with the first of these that applies:

| Failure | Meaning |
|-|-|
| `PublishError.places_out_of_range(places)` | The places aren't from 1 to 8. |
| `PublishError.cutoff_out_of_range(cutoff)` | The cutoff isn't at least 0 and below 1. |
| `RepairError.unknown_label(label)`, `RepairError.invalid_trust(label)` | The trust or the locks have a mistake. |
| `PublishError.locks_do_not_fit(pairs)` | Those locked entries don't fit the places. A lock is never rounded. |
| `RepairError.impossible_locks(pairs)` | No valid table can keep those locks. |
| `RepairError.not_converged(rounds)` | The search found neither a contradiction nor a repair that passed its checks. It used up `max_rounds`, or rounding or overflow stopped it, or its table couldn't be shown to be near enough. |
| `PublishError.no_table_found(places)` | There's a repair, but no table was found at those places and that cutoff. This only happens with locks. |

If a lock is impossible by itself, just one such lock is named. Otherwise, if the three locks among some three variables can't hold together, just three such locks are named. Otherwise the named locks are all linked through variables that they share, but they needn't be the fewest.
