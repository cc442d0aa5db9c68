// The tasks that make one query's calls, so that its sources overlap while the query's own task
// keeps its state.
import queue
import tasks
import ./lookups { Batch, Fetched }
import ./schema { Source }

// A query has one call at a time to each source, so it needs no more workers than this, and no
// queue fills up.
const max_calls = Source.all.size

// Says that a worker has taken a batch.
data Receipt {}

shared port Batches = queue.Queue<Batch> { handle }
shared port Receipts = queue.Queue<Receipt> { handle }
shared port Results = queue.Queue<Fetched> { handle }

// Passes `body` a function that starts a call, and one that waits for the next result. Any calls
// that are still under way when it returns are canceled.
pub fn with_workers<E>(body: fn(fn(Batch) -> Bool, fn() -> tasks.Next<Fetched>) fails E) {
  with Batches = queue.Queue<Batch>.new(max_calls),
      Receipts = queue.Queue<Receipt>.new(max_calls),
      Results = queue.Queue<Fetched>.new(max_calls) {
    tasks.cancel_when(
      () => body(batch => start(batch), () => queue.pop(results)),
      () => tasks.each_index(max_calls, _ => work()),
    )
  }
}

// Waits until a worker has taken the batch, and a worker makes its call before it next waits.
// Otherwise the query could end first, and `done` would list a call that was never made.
fn start(batch: Batch) -> Bool { queue.put(batches, batch) and queue.pop(receipts) is :ok(_) }

fn work() {
  while queue.pop(batches) is :ok(batch) {
    if not queue.put(receipts, Receipt {}) { return }
    fetched = Fetched { source: batch.source, outcomes: lookups.fetch(batch) }
    if not queue.put(results, fetched) { return }
  }
}

fn batches(take step: queue.Request<Batch>) -> queue.Response<Batch> { Batches.handle(step) }

fn receipts(take step: queue.Request<Receipt>) -> queue.Response<Receipt> { Receipts.handle(step) }

fn results(take step: queue.Request<Fetched>) -> queue.Response<Fetched> { Results.handle(step) }
