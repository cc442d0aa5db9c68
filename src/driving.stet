// The loop that takes one query from its first call to `done`. The claims on `drive` are about the
// calls that it really starts, and the lines that it really sends.
import tasks
import ./cost
import ./execution { Execution }
import ./lookups { Batch, Outcome }
import ./query { Selection }
import ./replies
import ./request { Request }
import ./schema { Source }

pub data Fetched { source: Source, outcomes: List<Outcome> }

// If it's canceled, because the connection has ended, it returns without sending `done`.
pub fn drive<E>(
  asked: Request,
  selections: [Selection],
  start_call: fn(Batch) -> Bool,
  next_result: fn() -> tasks.Next<Fetched>,
  send: fn(Text) fails E,
) {
  // Nothing is looked up twice.
  claim before start(batch, _) {
    batch.is_sound() and every start(earlier, _) returned _ {
      every lookup in earlier.lookups { not batch.lookups.has(lookup) }
    }
  }

  // The first reply goes out before any slow call starts.
  claim before start(batch, _) {
    if asked.command is :query and not batch.source.is_quick { deliver called }
  }

  // It only waits when it has started a call whose result it hasn't had.
  claim before await_result(_) { await_result.calls.size < start.calls.size }

  // It waits only so many times, and then sends `done`, unless it's canceled.
  claim before await_result(_) { await_result.calls.size < cost.object_cost(selections) }
  claim if succeeds {
    start returned false
      or any await_result(_) returned next { next is not :ok(_) }
      or any replies.done(_, _) returned line { last deliver(sent, _) returned _ and sent == line }
  }

  var execution = Execution(selections), sizes = Map<Text, List<Int>>()
  while not execution.progress.is_done() {
    invariant start.calls.size == await_result.calls.size + execution.calls.size
    invariant asked.command is not :query or execution.progress.answer is :pending or deliver called
    invariant every start(earlier, _) returned _ {
      every lookup in earlier.lookups { execution.has_asked(lookup) }
    }

    invariant await_result.calls.size <= execution.progress.known.size
    invariant execution.progress.selections == selections

    spec previous = execution
    batches = execution.start_calls()
    for at, batch in batches {
      invariant start.calls.size == await_result.calls.size + previous.calls.size + at
      invariant every start(earlier, _) returned _ {
        every lookup in earlier.lookups {
          previous.has_asked(lookup) or any n in 0..at { batches[n].lookups.has(lookup) }
        }
      }

      if not start(batch, start_call) { return }
      sizes.get_or_insert(batch.source.name, []).push(batch.lookups.size)
    }

    proof execution.knows_less_than_its_cost()
    :ok(fetched) = await_result(next_result) else return
    patches = execution.finish_call(fetched.source, fetched.outcomes)
    if asked.command is :query and not patches.is_empty() {
      deliver(replies.patches(asked.id, patches, execution.progress.answer, selections), send)
    }
  }

  if asked.command is :wait {
    deliver(replies.data(asked.id, execution.progress.answer, selections), send)
  }

  deliver(replies.done(asked.id, sizes), send)
}

// A claim can't name a parameter's calls, so `drive` makes them all through these helpers.
fn start(batch: Batch, start_call: fn(Batch) -> Bool) -> Bool { start_call(batch) }

fn await_result(next_result: fn() -> tasks.Next<Fetched>) -> tasks.Next<Fetched> { next_result() }

fn deliver<E>(lines: Text, send: fn(Text) fails E) { send(lines) }
