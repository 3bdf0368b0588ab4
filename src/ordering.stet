// Puts the numbers of buckets or loads in the order that they're listed in.

// A repeat counts once.
pub fn lowest_first(numbers: [Int]) -> List<Int> {
  claim every number: Int { result.has(number) == numbers.has(number) }
  claim every i in 1..result.size { result[i - 1] < result[i] }

  sorted = numbers.sorted()
  var once = List<Int>()
  for at, number in sorted {
    invariant every it: Int { once.has(it) == sorted[..at].has(it) }
    invariant once.last() == sorted[..at].last()
      and every i in 1..once.size { once[i - 1] < once[i] }

    if once.last() != number { once.push(number) }
  }

  once
}
