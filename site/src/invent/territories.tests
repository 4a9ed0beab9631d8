import random

test "every cell of land has just one owner" (seed: u32) {
  set_time_limit(120s)
  var rng = random.new(seed)
  holdings = territories(edit rng)
  expect holdings.sum(cells => Set.of(cells).size) == Set.of(holdings.flatten()).size
}
