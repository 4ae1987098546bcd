// Deals the machine's processors out among the workers. A check starts on its worker's, and a
// confined step can't leave them, so its threads compete only with each other.

// Returns the processors that `worker`'s checks may use. If there aren't enough for each worker to
// have one, they all share them.
pub fn share(processors: [Int], workers: Size, worker: Int) -> List<Int> {
  require 0 <= worker < workers
  claim processors.is_empty() or not result.is_empty()
  claim if workers <= processors.size {
    every number in result {
      any i in 0..processors.size { processors[i] == number and i % workers == worker }
    }
  }

  if workers > processors.size { return processors }
  var own = List<Int>()
  for i, number in processors {
    invariant i <= worker or not own.is_empty()

    if i % workers == worker { own.push(number) }
  }

  own
}

// With enough processors, no two workers have one in common.
claim every processors: List<Int>, workers: Size, one: Size, other: Size {
  if one < other < workers <= processors.size and are_distinct(processors) {
    every mine in share(processors, workers, one) {
      every theirs in share(processors, workers, other) { mine != theirs }
    }
  }
}

spec fn are_distinct(numbers: [Int]) -> Bool {
  every i in 0..numbers.size {
    every j in 0..numbers.size { i == j or numbers[i] != numbers[j] }
  }
}

// They needn't be numbered from 0, as under taskset, and none is left idle.
expect share([2, 3, 6], 2, 0) == [2, 6] and share([2, 3, 6], 2, 1) == [3]
expect share([2, 3], 1, 0) == [2, 3] and share([2, 3], 3, 2) == [2, 3]
