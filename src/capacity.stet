// Works out what fits in the server's memory beside its catalog. The sizes here were measured, and
// test/drawn_memory.stet holds the server to them.
import ./cost { Limit }
import ./outbox

// What a request may hold that its cost doesn't show: its tasks, its line, and several copies of
// the ids in that line. A cheap query whose line is full of ids was measured at up to 182 KB.
const memory_per_request = 192 << 10

// Its buffers and its requests, apart from what those cost.
pub const memory_per_connection = (512 << 10) + outbox.max_running * memory_per_request

// What a running query may hold for each unit of its cost, with its replies. The most that was
// measured is 1.8 KB, for patches with the longest paths, about products with the longest ids.
const memory_per_cost = 2 << 10

// The runtime begins to stop tasks once three quarters of the memory is in use, so this leaves a
// margin for errors in the sizes above.
fn usable(memory: Int) -> Int { memory * 3 / 5 }

// The least memory that has room for the catalog, one connection and one query at the limit.
pub fn least_memory(catalog_size: Size, limit: Limit) -> Int {
  claim every memory: Size {
    (memory >= result)
      == (catalog_size + memory_per_connection + limit * memory_per_cost <= usable(memory))
  }

  ((catalog_size + memory_per_connection + limit * memory_per_cost) * 5).ceil_div(3)
}
