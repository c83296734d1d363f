// Helpers on lists, with the claims that the rules' proofs need of them.

internal fn without_repeats<T: Equal + Copy>(items: [T]) -> List<T> {
  claim every item in items { result.has(item) }
  claim every item in result { items.has(item) }

  places = List.filled_by(items.size, at => at)
  places.filter(at => items.find(items[at]) == at).map(at => items[at])
}

internal fn sorted_list<T: Key + Ordered + Copy>(items: Set<T>) -> List<T> {
  claim every item: T { result.has(item) == items.has(item) }
  claim result.all_distinct(item => item) and result.is_sorted()

  var list = List<T>()
  for item in items { list.push(item) }
  list.sort()
  list
}
