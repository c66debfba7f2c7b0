import ./reading { read_numbers }

// There are few, so that they often make runs.
type Neighbor = Int where 90 <= it <= 99

test "a list of breakers reads back as the same ones, in order" (
  scattered: List<Breaker>,
  neighbors: List<Neighbor>,
) {
  breakers = scattered + neighbors.map(number => Breaker(number))
  expect read_numbers(numbers(breakers))
    == Set.of(breakers.map(breaker => Int(breaker))).keys().sorted()
}
