// The words that claims use about lists.

// Each number is greater than all before it, so none comes twice.
pub spec fn are_rising(numbers: [Int]) -> Bool {
  every i, number in numbers {
    every j in 0..i { numbers[j] < number }
  }
}

pub spec fn all_differ<T: Exact + Equal>(items: [T]) -> Bool {
  every i, item in items {
    every j in 0..i { items[j] != item }
  }
}
