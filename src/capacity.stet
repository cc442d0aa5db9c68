// Works out what fits in the server's memory beside its catalog. The sizes here were measured, and
// test/memory_drawn.stet holds the server to them.
import ./allowance { Allowance }
import ./cost { Limit }
import ./outbox

// What a request may hold that its cost doesn't show: its tasks, its line, and several copies of
// the ids in that line. A cheap query whose line is full of ids was measured at up to 182 KB.
const memory_per_request = 192 << 10

// Its buffers and its requests, apart from what those cost.
const memory_per_connection = (512 << 10) + outbox.max_running * memory_per_request

// What a running query may hold for each unit of its cost, with its replies. The most that was
// measured is 1.8 KB, for patches with the longest paths, about products with the longest ids.
const memory_per_cost = 2 << 10

// The most that running queries may cost in all, however much memory there is.
pub const max_budget = 500_000

// The runtime begins to stop tasks once three quarters of the memory is in use, so this leaves a
// margin for errors in the sizes above.
fn usable(memory: Int) -> Int { memory * 2 / 3 }

// The least memory that has room for the catalog, one connection and one query at the limit.
pub fn least_memory(catalog_size: Size, limit: Limit) -> Int {
  claim every memory: Size {
    (memory >= result)
      == (catalog_size + memory_per_connection + limit * memory_per_cost <= usable(memory))
  }

  ((catalog_size + memory_per_connection + limit * memory_per_cost) * 3).ceil_div(2)
}

pub data Capacity { allowed: Allowance, connections: Int }

// Queries get two thirds of the room that the catalog leaves, and connections get the rest. Either
// gets more if it needs that for one of its own.
pub fn Capacity.new(memory: Size, catalog_size: Size, limit: Limit) -> Capacity {
  require memory >= least_memory(catalog_size, limit)
  claim result.allowed.limit == limit
  claim limit <= result.allowed.budget <= max_budget and result.connections >= 1
  claim catalog_size
      + result.connections * memory_per_connection
      + result.allowed.budget * memory_per_cost
    <= usable(memory)

  spare_bytes = usable(memory) - catalog_size
  for_queries = min(spare_bytes * 2 / 3, spare_bytes - memory_per_connection)
  budget = (for_queries / memory_per_cost).clamp(limit, max_budget)
  connections = (spare_bytes - budget * memory_per_cost) / memory_per_connection
  Capacity { allowed: Allowance { limit, budget }, connections }
}
