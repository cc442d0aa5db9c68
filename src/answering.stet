// Carries out one request.
import queue
import tasks
import server/slots
import ./cost { Limit }
import ./execution { Execution }
import ./lookups { Batch, Lookup, Outcome }
import ./query { Selection }
import ./replies
import ./request { Request }
import ./schema { Source }
import ./stats { Stats }

// The total cost of the queries that may run at once, which bounds their memory. One address gets
// only half, since a client that doesn't read its replies keeps its queries running.
const max_running_cost = 500_000

// Passes the request's replies to `send`, in order.
pub fn answer<E>(asked: Request, limit: Limit, send: fn(Text) fails E) {
  // Lookups are only made for a query that fits the schema and the limit.
  claim before run_query(_, admitted, _) { cost.object_cost(admitted) <= limit }
  claim never uses lookups.Sources except [run_query, send]

  if asked.command is :schema { return send(replies.schema(asked.id)) }
  if asked.command is :stats { return send(replies.stats(asked.id, Stats.totals())) }
  selections = query.parse(asked.query) catch e { return send(replies.bad_query(asked.id, e)) }
  estimate = cost.estimate(selections)
  if asked.command is :cost { return send(replies.cost(asked.id, estimate, limit)) }
  if estimate > limit { return send(replies.too_costly(asked.id, estimate, limit)) }

  ran = slots.run_when_free_by_size(
    "queries",
    Size(estimate),
    max_running_cost,
    5s,
    max_per_tenant: max_running_cost / 2,
    () => run_query(asked, selections, send),
  )
  if ran is none { send(replies.error(asked.id, "busy")) }
}

data Fetched { source: Source, outcomes: List<Outcome> }

// This task keeps the query's state, and others make its calls, so that the sources overlap. The
// queues have room for a call to every source, which is the most that a query has at a time.
fn run_query<E>(asked: Request, selections: [Selection], send: fn(Text) fails E) {
  room = Source.all.size
  queue.Queue<Batch>.new(room).with_handle(batches => {
    queue.Queue<Fetched>.new(room).with_handle(
      results => tasks.cancel_when(
        () => drive(
          asked,
          selections,
          batch => queue.put(batches, batch),
          () => queue.pop(results),
          send,
        ),
        () => tasks.each_index(room, _ => {
          while queue.pop(batches) is :ok(batch) and queue.put(results, fetch(batch)) {}
        }),
      )
    )
  })
}

fn fetch(batch: Batch) -> Fetched {
  Fetched { source: batch.source, outcomes: lookups.fetch(batch) }
}

// If it's canceled, because the connection has ended, it returns without sending `done`.
fn drive<E>(
  asked: Request,
  selections: [Selection],
  start_call: fn(Batch) -> Bool,
  next_result: fn() -> tasks.Next<Fetched>,
  send: fn(Text) fails E,
) {
  // Nothing is looked up twice.
  claim before start(batch, _) {
    batch.is_sound() and every start(earlier, _) returned _ {
      every lookup in earlier.lookups { not batch.lookups.has(lookup) }
    }
  }

  // The first reply goes out before any slow call starts.
  claim before start(batch, _) {
    if asked.command is :query and not batch.source.is_quick { deliver called }
  }

  // It only waits when it has started a call whose result it hasn't had.
  claim before await_result(_) { await_result.calls.size < start.calls.size }

  // It waits only so many times, and then sends `done`, unless it's canceled.
  claim before await_result(_) { await_result.calls.size < cost.object_cost(selections) }
  claim if succeeds {
    start returned false
      or any await_result(_) returned next { next is not :ok(_) }
      or any replies.done(_, _) returned line { last deliver(sent, _) returned _ and sent == line }
  }

  var execution = Execution(selections), sizes = Map<Text, List<Int>>()
  while not execution.progress.is_done() {
    invariant start.calls.size == await_result.calls.size + execution.calls.size
    invariant asked.command is not :query or execution.progress.answer is :pending or deliver called
    invariant every start(earlier, _) returned _ {
      every lookup in earlier.lookups { execution.has_asked(lookup) }
    }

    invariant await_result.calls.size <= execution.progress.known.size
    invariant execution.progress.selections == selections

    spec previous = execution
    batches = execution.start_calls()
    for at, batch in batches {
      invariant start.calls.size == await_result.calls.size + previous.calls.size + at
      invariant every start(earlier, _) returned _ {
        every lookup in earlier.lookups {
          previous.has_asked(lookup) or any n in 0..at { batches[n].lookups.has(lookup) }
        }
      }

      if not start(batch, start_call) { return }
      sizes.get_or_insert(batch.source.name, []).push(batch.lookups.size)
    }

    proof execution.knows_less_than_its_cost()
    :ok(fetched) = await_result(next_result) else return
    patches = execution.finish_call(fetched.source, fetched.outcomes)
    if asked.command is :query and not patches.is_empty() {
      deliver(replies.patches(asked.id, patches, execution.progress.answer, selections), send)
    }
  }

  if asked.command is :wait {
    deliver(replies.data(asked.id, execution.progress.answer, selections), send)
  }

  deliver(replies.done(asked.id, sizes), send)
}

// A claim can't name a parameter's calls, so `drive` makes them all through these helpers.
fn start(batch: Batch, start_call: fn(Batch) -> Bool) -> Bool { start_call(batch) }

fn await_result(next_result: fn() -> tasks.Next<Fetched>) -> tasks.Next<Fetched> { next_result() }

fn deliver<E>(lines: Text, send: fn(Text) fails E) { send(lines) }
