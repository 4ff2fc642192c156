// Works out which names the *same lines make one station, and what to call it.
import graph { UnionFind }

// Maps each name in the pairs to the earliest of those that it's joined to, directly or through
// others. The names are in the order that the pairs first give them.
pub fn main_names(pairs: [(Text, Text)]) -> Map<Text, Text> {
  // Names that are joined are one station.
  claim every (one, other) in pairs { result.has(one) and result.get(one) == result.get(other) }

  // No others are, so a name is never called by one that the pairs don't lead to.
  claim every group: Set<Text> {
    if is_apart(group, pairs) {
      every name, main_name in result { group.has(name) == group.has(main_name) }
    }
  }

  numbers = numbered(pairs)
  names = numbers.keys()
  var stations = UnionFind.new()
  for done, (one, other) in pairs {
    invariant every (a, b) in pairs[..done] {
      stations.smallest_in_set(numbers[a]) == stations.smallest_in_set(numbers[b])
    }

    invariant every at in 0..names.size { 0 <= stations.smallest_in_set(at) <= at }
    invariant every group: Set<Text> {
      if is_apart(group, pairs) {
        every at, name in names {
          group.has(name) == group.has(names[stations.smallest_in_set(at)])
        }
      }
    }

    _ = stations.union(numbers[one], numbers[other])
  }

  // A set's root is its smallest number, which is its earliest name.
  roots = stations.labels(names.size)
  var found = Map<Text, Text>()
  for at, name in names {
    invariant every i in 0..at { found.get(names[i]) == names[roots[i]] }
    invariant every known, main_name in found {
      numbers.has(known) and main_name == names[roots[numbers[known]]]
    }

    found[name] = names[roots[at]]
  }

  found
}

// Numbers the names from 0, in the order that the pairs first give them.
fn numbered(pairs: [(Text, Text)]) -> Map<Text, Size> {
  claim every (one, other) in pairs { result.has(one) and result.has(other) }
  claim every name, number in result { result.keys().get(number) == name }

  var numbers = Map<Text, Size>()
  for (one, other) in pairs {
    if not numbers.has(one) { numbers[one] = numbers.size }
    if not numbers.has(other) { numbers[other] = numbers.size }
  }

  numbers
}

// Says that no pair joins a name in the group to one outside it.
spec fn is_apart(group: Set<Text>, pairs: [(Text, Text)]) -> Bool {
  every (one, other) in pairs { group.has(one) == group.has(other) }
}
