// Works out which names the *same lines make one station, and what to call it.
import graph { UnionFind }

// Maps each name in the pairs to the earliest of those that it's joined to, directly or through
// others. The names are in the order that the pairs first give them.
pub fn main_names(pairs: [(Text, Text)]) -> Map<Text, Text> {
  var numbers = Map<Text, Size>(), stations = UnionFind.new()
  for (one, other) in pairs {
    if not numbers.has(one) { numbers[one] = numbers.size }
    if not numbers.has(other) { numbers[other] = numbers.size }
    _ = stations.union(numbers[one], numbers[other])
  }

  // A set's root is its smallest number, which is its earliest name.
  names = numbers.keys()
  var found = Map<Text, Text>()
  for at, name in names { found[name] = names[stations.find(at)] }
  found
}
