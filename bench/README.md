# Measurements
These are the figures behind the warnings in [the package's README](../README.md). Build a benchmark before you time it, from the package's folder:

    stet build bench/main.stet -o tmp/repairing
    tmp/repairing 100

    stet build bench/publishing.stet -o tmp/publishing
    tmp/publishing expert 12 1000 0.05

The first repairs tables of 100 variables. The second publishes 1,000 expert tables of 12 variables, with a cutoff of 0.05.

## How long a repair takes
A repair typically takes 10 to 100 rounds, and a round's time grows with the cube of the number of variables. In main.stet, 100 variables took 0.02 s, 500 took 2 s and 1,000 took 14 s. Locking a quarter of the variables under uneven trust took up to ten times as long.

Some locks take minutes among 400 variables. Two pairs that were locked at 1, and to each other at 0.333333 and 1/3, took 146 s. Locking every pair between two halves of the variables took 122 s.

If the search is still going after 500 rounds, or more where there are many locks, it tries Newton's method, which is slower but surer. That's skipped if `max_rounds` is under twice that wait, or if the table is too large: about 500 locks among 70 variables, or 340 variables with none. Hard tables of 100 variables took 25 to 95 s, and some still failed.

## How often a repair doesn't settle
This is how often `not_converged` came on random tables that all had a repair. Their locks were scattered and taken from a valid table, and their other entries were drawn from -1 to 1. The lower that table's rank, the less room its locks leave. The trust ratio is the highest trust over the lowest. Tests hold down some of these rates, on samples of 30 to 400.

| Variables | Pairs locked | Rank that the locks came from | Trust ratio | Didn't settle | Has a test |
|-|-|-|-|-|-|
| 6 | none | | 1e12 | 0 of 5,000 | yes |
| 6 | none | | 1e15 | 33% | no |
| 6 | 30% | full | 1e6 | 0 of 5,000 | yes |
| 6 | 30% | full | 1e12 | 2% | yes |
| 4 to 7, two of them near copies | 60% | 2 to 7 | 1 | 0.5% | yes |
| 10 | 40% | 3 | 1 | 0 of 5,000 | yes |
| 20 | 30% | 3 | 1 | 2% | yes |
| 40 | 30% | 3 | 1 | 0 of 100 | no |
| 40 | 15% | 3 | 1 | 12% | no |
| 70 | 10% | 3 | 1 | 8 of 10 | no |

## How near a repair is
Repairs were compared with other answers:
- They match a published example to its four places, and answers that are known by construction to 1e-5 in each entry. Those have up to 100 variables with locks, and trust ratios of up to 1e9 without.
- They match an independent interior-point method, for up to 6 variables, to 1e-4 in each entry. Around a singular locked group, that's 3e-3.
- Where the locks leave little or no room, they match that method's distance to 0.1% or better, for up to 20 variables. That covers singular groups that overlap, tight rings, a locked repaired table, scattered locks, and near copies beside unrelated variables with far more trust. Single entries there have been seen to differ by about 0.01, and by 0.1 at a trust ratio of 1,000.

## Publishing
A *step* is one unit in the last place, such as 0.01 at two places. The *typical change* is the root of the mean squared change over all pairs, weighted by trust. The *excess* is how far a published table's typical change is above the repair's, so it's what publishing costs. An *expert table* has each correlation drawn from -0.25, 0, 0.25, 0.5 and 0.75.

publishing.stet publishes each kind of table at 1, 2, 4, 6 and 8 places. The worst excess and the longest time are over all of those, unless the places are given. Times include the repair.

### With no locks and no cutoff
| Kind of table | Variables | Tables | Median excess at 2 places, in steps | Worst excess, in steps | Longest time |
|-|-|-|-|-|-|
| Expert | 12 | 1,000 | 0.13 | 0.37 | 2 ms |
| Expert | 200 | 5 | 0.53 | 0.64 | 0.4 s |
| Expert | 1,000 | 1 | 0.68 | 0.69 | 44 s |
| Expert, with trust from 1 to 1,000 | 200 | 5 | 0.59 | 0.99 | 0.4 s |
| Smooth yield curve | 12 | 1,000 | 0.97 | 1.3 | 1 ms |
| Smooth yield curve | 40 | 100 | 2.1 | 2.5 | 10 ms |
| Smooth yield curve | 200 | 5 | 5.9 | 7.3 | 0.5 s |
| Yield curve with errors of up to 0.02 | 40 | 100 | 1.6 | 2.0 | 13 ms |
| One factor | 100 | 20 | 0.29 | 0.64 | 43 ms |
| One factor | 300 | 5 | 0.29 | 0.52 | 0.6 s |
| One factor | 1,000 | 1 | 1.9 | 1.9 | 58 s |
| Valid, of rank 3 | 30 | 100 | 1.3 | 1.8 | 9 ms |
| Valid, of rank 3 | 200 | 5 | 4.1 | 5.0 | 0.5 s |

In a table of one factor, each correlation is the product of two loadings from 0.3 to 0.9. The expert table of 1,000 variables only took 44 s at one place, and at most 11 s at more.

### At one place
A large table is rounded differently at one place, so these are some of the same tables with that case apart.

| Kind of table | Variables | Worst excess at 1 place, in steps | Worst excess at 2 to 8 places, in steps |
|-|-|-|-|
| Expert, with trust from 1 to 1,000 | 200 | 0.99 | 0.63 |
| One factor | 100 | 0.64 | 0.29 |
| One factor | 300 | 0.52 | 0.29 |
| One factor | 1,000 | 0.54 | 1.9 |
| Valid, of rank 3 | 30 | 1.6 | 1.8 |
| Valid, of rank 3 | 200 | 2.6 | 5.0 |

A step is 0.1 there, so the tables of one factor had a typical change of under 0.07. Those of rank 3 had up to 0.16 for 30 variables and 0.26 for 200, which two places brought down to 0.05.

### With locks
| Locks in an expert table | Variables | Tables | Median excess at 2 places, in steps | Worst excess, in steps | Longest time |
|-|-|-|-|-|-|
| 20 variables at 0.5 | 100 | 10 | 0.45 | 0.47 | 0.1 s |
| 30% of pairs, from full rank | 12 | 1,000 | 0.10 | 0.31 | 1 ms |
| 30% of pairs, from full rank | 40 | 100 | 0.24 | 0.37 | 29 ms |
| A published table of 20 | 40 | 100 | 0.24 | 2.7 | 0.7 s |
| 20 pairs at 1 | 40 | 100 | 0.01 | 0.05 | 5 ms |
| The singular 0.6, 0.8, 0 | 12 | 1,000 | 0.05 | 0.52 | 3 ms |
| 20 pairs at a step below 1 | 40 | 100 | 2.7 | 54,000 | 0.3 s |
| 30% of pairs, from rank 3 | 12 | 124 to 243 | 0.57 | 2,200,000 | 0.2 s |
| A chain | 12 | 100 | 4.3 | 6.2 | 7 ms |
| A chain | 40 | 100 | 21 | 23 | 0.1 s |
| A chain | 100 | 5 | none was found | 6.9 | 1.5 s |

In a chain, each variable is locked to the next at 0.98, or at 0.9 for one place. The 54,000 steps were at 6 places, so they come to 0.054. The 2,200,000 were at 8 places, and come to 0.022.

A table was always found, except for these shares of the calls:

| Locks in an expert table | Variables | 1 place | 2 places | 4 places | 6 places | 8 places |
|-|-|-|-|-|-|-|
| 30% of pairs, from rank 3 | 12 | 15% | 6% | 4% | 3% | 1% |
| A chain | 40 | 100% | 0 | 0 | 0 | 0 |
| A chain | 100 | 100% | 100% | 0 | 0 | 0 |

At two places, a yield curve with every pair of neighbors locked at 0.99 was published for 20 points, but not for 30. At 0.98 it was published for 40 but not 60, and at 0.95 for 100.

### With a cutoff
Setting the small entries to zero by hand broke 188 of 200 expert tables of 12 variables at two places.

These were measured at two places, except for the lock at 0.999. The excess is a share of the cutoff, so 0.1 at a cutoff of 0.05 is 0.005.

| Locks in an expert table | Variables | Tables | Cutoff | Median excess | Worst excess | Longest time | No table found |
|-|-|-|-|-|-|-|-|
| None | 12 | 1,000 | 0.05 | 0.07 | 0.13 | 1 ms | 0 |
| None | 200 | 5 | 0.05 | 0.13 | 0.13 | 0.3 s | 0 |
| None | 200 | 5 | 0.2 | 0.63 | 0.64 | 1.7 s | 0 |
| None | 1,000 | 1 | 0.05 | 0.14 | 0.14 | 23 s | 0 |
| 30% of pairs, from full rank | 40 | 100 | 0.05 | 0.10 | 0.11 | 29 ms | 0 |
| A published table of 20 | 40 | 100 | 0.05 | 0.12 | 0.58 | 0.2 s | 0 |
| One pair at 0.99 | 12 | 1,000 | 0.05 | 0.08 | 0.23 | 1 ms | 0 |
| One pair at 0.999, at 4 places | 12 | 1,000 | 0.05 | 0.03 | 0.34 | 7 ms | 0 |
| 20 pairs at 1 | 40 | 100 | 0.05 | 0.01 | 0.01 | 5 ms | 0 |
| The singular 0.6, 0.8, 0 | 12 | 1,000 | 0.05 | 0.04 | 0.14 | 3 ms | 0 |
| 30% of pairs, from rank 3 | 12 | 192 | 0.05 | 0.18 | 2.5 | 0.1 s | 10% |
| 30% of pairs, from rank 3 | 12 | 192 | 0.2 | 0.24 | 0.68 | 0.3 s | 34% |

An expert table of 200 variables kept all of its correlations that were above a cutoff of 0.1, but only a fifth of those above a cutoff of 0.2.

Two singular locked groups lost their correlations with each other in about 1 expert table in 20, at 8 places.

At two places, with each variable locked to the next at 0.9, a cutoff of 0.2 worked for 20 variables but not 24. With locks of 0.95, a cutoff of 0.1 worked for 60 but not 80.
