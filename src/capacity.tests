// The sizes are in megabytes. Returns the connections and the budget, or none if it doesn't fit.
fn fit(memory: Size, catalog: Size, limit: Limit) -> (Int, Int)? {
  if (memory << 20) < least_memory(catalog << 20, limit) { return none }
  room = Capacity(memory << 20, catalog << 20, limit)
  (room.connections, room.budget)
}

test fit {
  64, 0, 10_000     => none
  65, 0, 10_000     => (1, 10_000)
  33, 0, 1          => (1, 281)
  512, 0, 10_000    => (7, 78_643)
  512, 0, 100_000   => (5, 100_000)
  512, 105, 10_000  => (5, 51_763)
  512, 525, 10_000  => none
  2048, 525, 10_000 => (18, 180_172)
  8192, 0, 10_000   => (204, 500_000)
  32_768, 0, 10_000 => (970, 500_000)
}
