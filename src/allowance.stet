// What queries may cost, each and together.
import server/slots
import ./cost { Limit }

// A query that finds no room in the budget within this time is refused.
const max_wait = 5s

pub data Allowance {
  limit: Limit,  // the most that one query may cost
  budget: Size,  // the most that the running queries may cost in all, which bounds their memory
}

// One address can't have the whole budget, since a client that doesn't read its replies keeps its
// queries running. A query that costs more than this runs as its address's only one.
fn Allowance.share_per_address(self) -> Size { @budget / 2 }

// Runs a query of this cost once the budget has room for it. Returns false if none came in time.
pub fn Allowance.run_when_free<E>(self, estimate: Size, run: fn() fails E) -> Bool {
  ran = slots.run_when_free_by_size(
    "queries",
    estimate,
    @budget,
    max_wait,
    max_per_tenant: @share_per_address(),
    run,
  )
  ran is not none
}
