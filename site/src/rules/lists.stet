// Keeps the first of each group of equal items.
pub fn without_repeats<T: Equal + Copy + Owned>(items: [T]) -> List<T> {
  claim every item in items { result.has(item) }
  claim every item in result { items.has(item) }
  claim every i in 0..result.size {
    every j in 0..i { result[i] != result[j] }
  }

  var kept = List<T>()
  for item in items {
    if not kept.has(item) { kept.push(item) }
  }

  kept
}

expect without_repeats([3, 1, 3, 2, 1]) == [3, 1, 2]
