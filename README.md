# correlation
A Stet package that finds the nearest valid correlation table to an inconsistent one, and says what was impossible about the original. It alternates between removing negative eigenvalues and restoring the diagonal and your locked entries.

Add it to your program, where DIR is this folder:

    stet add DIR stats/correlation

## Example
This is demo/main.stet.
```stet
import stats/correlation { Pair, Table }

fn main() {
  guesses = Table(
    ["steel", "energy", "freight", "labor"],
    [[1.0, 0.8, -0.4, 0.2], [0.8, 1.0, 0.7, 0.1], [-0.4, 0.7, 1.0, 0.3], [0.2, 0.1, 0.3, 1.0]],
  )

  repaired = correlation.repair(
    guesses,
    trust: Map.of_pairs([("energy", 4.0), ("labor", 0.5)]),
    locks: [Pair("steel", "energy")],
  )

  if repaired.conflict is some(conflict) { Console.print("{conflict}") }
  for change in repaired.largest_changes(3) { Console.print("{change}") }
  for row in repaired.table.rows {
    Console.print(row.map(entry => entry.to_fixed(3).pad_start(7)).join(""))
  }
}
```
It prints a combination that no real data could have, the largest changes and the repaired table:
```text
0.613 * energy - 0.560 * steel - 0.534 * freight + 0.160 * labor has variance -0.314
steel and freight: -0.400 -> -0.015
energy and freight: 0.700 -> 0.582
steel and labor: 0.200 -> 0.096
  1.000  0.800 -0.015  0.096
  0.800  1.000  0.582  0.132
 -0.015  0.582  1.000  0.222
  0.096  0.132  0.222  1.000
```

## Calls
| Call | What it does |
|-|-|
| `Table(labels, rows)` | Makes a table. It fails with a `TableError` unless the rows are square, finite and symmetric, with ones on the diagonal, and the labels differ. |
| `table.labels`, `table.rows`, `table.get(a, b)` | Read it. |
| `table.is_valid()` | Runs the factoring check. |
| `find_conflict(table)` | Returns the combination with the most negative variance, as `terms` and a `variance`, or none if the table is valid. |
| `repair(table, trust, locks, max_rounds)` | Returns the repaired `table`, its `changes` with the largest first, the original's `conflict` and the number of `rounds`. Only the first argument is required. |

**Trust** is any number above 0, and 1 by default. The repair minimizes the sum over all pairs of trust(a) × trust(b) × change², so only ratios matter. To make an entry certain, lock it, and don't use an enormous trust.

**Valid** means that Cholesky factoring succeeds once n × 1e-13 is added to the diagonal, for n variables. So a singular table is valid. A repaired table normally has no eigenvalue below 5e-9, so that plain Cholesky accepts it too, but it can be singular if your locks force that or the search had trouble settling. Rounding a repaired table can make it invalid again.

| `repair` fails with | When |
|-|-|
| `:unknown_label`, `:invalid_trust` | The trust or the locks have a mistake. |
| `:impossible_locks(pairs)` | No valid table can keep those locks. |
| `:not_converged(rounds)` | It found neither a repair nor a contradiction within `max_rounds`, which is 10,000 by default, or its numbers overflowed. This is rare. It takes locks that leave almost no room, locks with trust ratios of about a million or more, or huge entries. |

A repair typically takes 10 to 100 rounds, each cubic in n. In bench/main.stet, 100 variables took 0.02 s, 500 took 2 s and 1,000 took 14 s. Locking a quarter of the variables under uneven trust took up to ten times as long.

## How far you can rely on it
**Proved:**
- Every table is exactly symmetric, with ones on its diagonal, and a repaired one has the original's labels.
- For each locked pair, `get` gives the very same number before and after a repair.
- A table that passes the factoring check comes back unchanged, with no changes or conflict listed, provided that the trust and locks have no mistake. If they have one, the call fails.
- The repair of any other table comes with a conflict.

**Checked on every call:** the table that's returned has passed the factoring check. It's proved that no path skips that check. That the check itself is right is only tested, against exact determinants and known eigenvalues.

**Only tested:**
- That a repair is found, and is the nearest. It's compared with a published example, and with an independent interior-point method to within 1e-4 in each entry, or 3e-3 around a singular locked block.
- That the listed changes and the conflict's negative variance are true.
- That locks are called impossible only when they are.
- That no input causes a panic.
