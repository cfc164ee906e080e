// Finds the sets of variables that are linked to each other, directly or through others.

import ./locks { Cell }
import ./tables { Pair, Table }

// Returns each variable's root, which is the first variable of its set.
pub fn roots(size: Size, links: [Cell]) -> List<Int> {
  claim result.size == size
  claim every subset: Set<Int> {
    if none_leave(links, subset) { has_own_roots(subset, result) }
  }

  claim are_reached(result, links)

  var found = List.filled_by(size, i => i)
  for (i, j) in links {
    (earlier, later) = (min(found[i], found[j]), max(found[i], found[j]))
    if earlier != later {
      found = found.map(root => if root == later { earlier } else { root })
    }
  }

  found
}

// Whether no link has just one of its ends in the subset.
pub spec fn none_leave(links: [Cell], subset: Set<Int>) -> Bool {
  every (i, j) in links { subset.has(i) == subset.has(j) }
}

// The same, for just the links of the set that has this root.
pub spec fn none_leave_at(root: Int, found: [Int], links: [Cell], subset: Set<Int>) -> Bool {
  every (i, j) in links { found.get(i) != root or subset.has(i) == subset.has(j) }
}

// Whether each set's own links lead from its members to its root.
spec fn are_reached(found: [Int], links: [Cell]) -> Bool {
  every subset: Set<Int> {
    every i, root in found {
      if none_leave_at(root, found, links, subset) { subset.has(i) == subset.has(root) }
    }
  }
}

// Whether a subset is made of whole sets.
pub spec fn has_own_roots(subset: Set<Int>, found: [Int]) -> Bool {
  every i, root in found { subset.has(i) == subset.has(root) }
}

// Lists each set's members in order, given each variable's root.
pub fn sets(found: [Int]) -> List<List<Int>> {
  List.filled_by(found.size, i => i).group_by(i => found[i]).values()
}

// Whether the pairs are all linked through variables that they share. That's so if every subset of
// variables that splits no pair has all of the pairs, or none.
pub spec fn are_linked(labels: [Text], pairs: [Pair]) -> Bool {
  every subset: Set<Int> {
    if every pair in pairs {
      is_in(subset, labels, pair.first) == is_in(subset, labels, pair.second)
    } {
      every a in pairs {
        every b in pairs {
          is_in(subset, labels, a.first) == is_in(subset, labels, b.first)
        }
      }
    }
  }
}

spec fn is_in(subset: Set<Int>, labels: [Text], label: Str) -> Bool {
  labels.find(label) is some(i) and subset.has(i)
}
