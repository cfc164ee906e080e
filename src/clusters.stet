// Tables in which variables that are alike share their entries.
//
// With many variables and few places, the errors of rounding need more room than any table has. But
// if all the entries between two clusters are equal, there are only as many errors as in a table of
// the clusters. Room for those is made by raising the entries inside each cluster, which are few.

import math
import ./decimals { Places }
import ./matrices { Matrix, add_multiple }

type Cluster = List<Int>

// The clusters needn't be the best ones.
const rounds_of_sorting = 10

// How many amounts of shrinking, and of raising, are tried between 0 and 1.
const amounts = 40

// Returns entries that fit and are meant to be valid, with at most this many clusters.
pub fn shared_entries(rows: Matrix, count: Size, places: Places) -> Matrix {
  clusters = find(rows, count)
  means = matrices.build(clusters.size, (a, b) => mean_between(rows, clusters[a], clusters[b]))
  entries = round(means, clusters.map(cluster => F64(cluster.size)), places)
  var cluster_of = List.filled(rows.size, 0)
  for a, cluster in clusters {
    for i in cluster { cluster_of[i] = a }
  }

  matrices.build(rows.size, (i, j) => if i == j {
    1.0
  } else {
    entries[cluster_of[i]][cluster_of[j]]
  })
}

// Sorts the variables by k-means. Each center starts at the variable that's furthest from the rest.
fn find(rows: Matrix, count: Size) -> List<Cluster> {
  // A variable's own 1 would make it unlike all the others, so its largest correlation stands in.
  var points = copy rows
  for i, edit point in points {
    point[i] = 0.0
    point[i] = point.map(entry => entry.abs()).max() else panic("a row has its diagonal")
  }

  var centers: Matrix = [points[0]]
  while centers.size < count {
    furthest = points.find_max_by(point => distance(point, centers[nearest(centers, point)]))
    centers.push(points[furthest else panic("there's a first point")])
  }

  var clusters = List<Cluster>()
  for _ in 0..rounds_of_sorting {
    clusters = List.filled(centers.size, List<Int>())
    for i, point in points { clusters[nearest(centers, point)].push(i) }
    clusters.retain(cluster => not cluster.is_empty())
    centers = clusters.map(cluster => {
      var center = List.filled(rows.size, 0.0)
      for i in cluster {
        add_multiple(edit center, 1.0 / F64(cluster.size), points[i])
      }

      center
    })
  }

  clusters
}

fn nearest(centers: Matrix, point: [F64]) -> Int {
  centers.find_min_by(center => distance(center, point)) else panic("there's a center")
}

fn distance(a: [F64], b: [F64]) -> F64 { math.sum_of_pairs(a, b, (x, y) => (x - y).powi(2)).sqrt() }

// This leaves out the diagonal, so it's 0 inside a cluster of one.
fn mean_between(rows: Matrix, first: Cluster, second: Cluster) -> F64 {
  entries = first.flat_map(i => second.filter(j => j != i).map(j => rows[i][j]))
  if entries.is_empty() { 0.0 } else { math.sum(entries) / F64(entries.size) }
}

// Rounds the clusters' entries. For each amount by which they're all shrunk, those inside the
// clusters are raised as little as will do, and the nearest of those tables wins.
fn round(means: Matrix, sizes: [F64], places: Places) -> Matrix {
  highest = 1.0 - decimals.step(places)
  var best = matrices.build(sizes.size, (_, _) => 0.0)
  for shrinking in 0..amounts {
    share = 1.0 - F64(shrinking) / F64(amounts)
    var entries = means.map(row => row.map(mean => decimals.nearest(share * mean, places)))
    for raising in 0..amounts {
      for a, edit row in entries {
        raised = share * means[a][a] + F64(raising) / F64(amounts)
        row[a] = decimals.nearest(min(raised, highest), places)
      }

      if cost(entries, means, sizes) >= cost(best, means, sizes) { continue }
      if has_room(entries, sizes) { best = entries }
    }
  }

  best
}

// Whether the covariances of the clusters' averages are clear of singular. A difference between two
// members of a cluster always has room, since their entry is below 1.
fn has_room(entries: Matrix, sizes: [F64]) -> Bool {
  var covariances = copy entries
  for a, edit row in covariances { row[a] += (1.0 - row[a]) / sizes[a] }
  matrices.is_above(covariances, 1e-6)
}

fn cost(entries: Matrix, means: Matrix, sizes: [F64]) -> F64 {
  var total = 0.0
  for a, row in entries {
    for b, entry in row {
      pairs = sizes[a] * (if a == b { sizes[b] - 1.0 } else { sizes[b] })
      total += pairs * (entry - means[a][b]).powi(2)
    }
  }

  total
}
