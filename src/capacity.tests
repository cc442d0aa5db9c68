// The sizes are in megabytes. Returns the connections and the budget, or none if it doesn't fit.
fn fit(memory: Size, catalog: Size, limit: Limit) -> (Int, Int)? {
  if (memory << 20) < least_memory(catalog << 20, limit) { return none }
  shares = Capacity(memory << 20, catalog << 20, limit)
  (shares.connections, shares.allowed.budget)
}

test fit {
  58, 0, 10_000     => none
  59, 0, 10_000     => (1, 10_282)
  29, 0, 1          => (1, 42)
  512, 0, 10_000    => (5, 116_508)
  512, 0, 100_000   => (5, 116_508)
  512, 105, 10_000  => (4, 80_668)
  512, 105, 100_000 => (2, 100_000)
  512, 525, 10_000  => none
  2048, 0, 10_000   => (23, 466_033)
  2048, 525, 10_000 => (14, 286_833)
  8192, 0, 10_000   => (232, 500_000)
}
