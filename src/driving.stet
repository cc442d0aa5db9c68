// The loop that takes one query from its first call to `done`. The claims on `drive` are about the
// calls that it really starts, and the lines that it really sends.
import tasks
import ./client { builds }
import ./cost
import ./execution { Execution }
import ./lookups { Batch, Fetched, Lookup }
import ./query { Selection, fits_schema, awaits_only_quick }
import ./replies
import ./request { Request }
import ./value { Value, has_marked_values, has_quick_fields }
import ./wire { Json, Reply, shown }

// All that has been sent for a query. Only `deliver` adds to it.
type Sent { text: ProofOnly<List<u8>> = proof_only([]) }

// The lookups in all of a query's calls. Only `start` adds to them.
type Made { lookups: ProofOnly<List<Lookup>> = proof_only([]) }

// If it's canceled, because the connection has ended, it returns without sending `done`.
pub fn drive<E>(
  asked: Request,
  selections: [Selection],
  start_call: fn(Batch) -> Bool,
  next_result: fn() -> tasks.Next<Fetched>,
  send: fn(Text) fails E,
) {
  proved require fits_schema(selections, :store)

  // Whatever has been sent so far, a client can apply it. No patch precedes its parent or
  // overwrites anything.
  claim before deliver(sent, lines, _) {
    replies.done called or any page: Json { builds(sent.text + lines, asked.id, page) }
  }

  // No object that the client then has lacks a value in a marked field.
  claim before deliver(sent, lines, _) {
    replies.done called or any answer: Value {
      builds(sent.text + lines, asked.id, shown(answer, selections))
        and has_marked_values(answer, selections)
    }
  }

  // What comes before `done` adds up to the finished answer, whether or not the client waited.
  claim before replies.done(_, _) {
    last deliver(sent, _, _) returned _
      and last Execution.finish_call(ended, _, _) returned _
      and ended.progress.selections == selections
      and ended.progress.is_done()
      and builds(sent.text, asked.id, shown(ended.progress.answer, selections))
  }

  // Nothing follows `done`.
  claim after replies.done(_, _) returned _ {
    deliver.calls.size <= 1 and replies.done never called
  }

  // The first reply is one `data` line, which has every quick field.
  claim before deliver(_, lines, _) {
    deliver called or any first: Value {
      has_quick_fields(first, selections)
        and lines == wire.line(asked.id, Reply { path: [], data: shown(first, selections) })
    }
  }

  // Nothing is looked up twice.
  claim before start(_, batch, _) {
    batch.is_sound() and every start(_, earlier, _) returned _ {
      every lookup in earlier.lookups { not batch.lookups.has(lookup) }
    }
  }

  // It makes fewer lookups than its cost.
  claim before start(made, batch, _) {
    made.lookups.size + batch.lookups.size < cost.object_cost(selections)
  }

  // The first reply goes out before any slow call starts. `answer` refuses the marks that would
  // hold it back.
  claim before start(_, batch, _) {
    if asked.command is :query and awaits_only_quick(selections) and not batch.source.is_quick {
      deliver called
    }
  }

  // A result is used just as it arrived.
  claim before Execution.finish_call(_, source, outcomes) {
    last await_result(_) returned :ok(fetched)
      and source == fetched.source
      and identical(outcomes, fetched.outcomes[..])
  }

  // It only waits when it has started a call whose result it hasn't had.
  claim before await_result(_) { await_result.calls.size < start.calls.size }

  // It waits only so many times, and then sends `done`, unless it's canceled.
  claim before await_result(_) { await_result.calls.size < cost.object_cost(selections) }
  claim if succeeds {
    start returned false
      or any await_result(_) returned next { next is not :ok(_) }
      or any replies.done(_, _) returned line {
        last deliver(_, lines, _) returned _ and lines == line
      }
  }

  first_reply = asked.command.first_reply
  var execution = Execution(selections, first_reply)
  var sizes = Map<Text, List<Int>>(), sent = Sent {}, made = Made {}
  proof client.nothing_builds_pending(asked.id)
  while not execution.progress.is_done() {
    invariant start.calls.size == await_result.calls.size + execution.calls.size
    invariant not replies.done called
    invariant if first_reply is :whole_answer or execution.progress.answer is :pending {
      not deliver called and sent.text.size == 0
    } else {
      last deliver(latest, _, _) returned _ and latest.text == sent.text
    }

    invariant first_reply is :whole_answer
      or builds(sent.text, asked.id, shown(execution.progress.answer, selections))
    invariant execution.progress.answer is :pending
      or (last Execution.finish_call(latest, _, _) returned _ and identical(latest, execution))
    invariant every start(_, earlier, _) returned _ {
      every lookup in earlier.lookups { execution.has_asked(lookup) }
    }

    invariant await_result.calls.size <= execution.progress.known.size
    invariant execution.progress.selections == selections
    invariant made.lookups.all_distinct(lookup => lookup)
      and every lookup in made.lookups { execution.has_asked(lookup) }

    spec previous = execution
    batches = execution.start_calls()
    for at, batch in batches {
      invariant start.calls.size == await_result.calls.size + previous.calls.size + at
      invariant every start(_, earlier, _) returned _ {
        every lookup in earlier.lookups {
          previous.has_asked(lookup) or any n in 0..at { batches[n].lookups.has(lookup) }
        }
      }

      invariant made.lookups.all_distinct(lookup => lookup) and every lookup in made.lookups {
        execution.has_asked(lookup)
          and (previous.has_asked(lookup) or any n in 0..at { batches[n].source == lookup.source })
      }

      proof execution.asks_less_than_its_cost(made.lookups + batch.lookups.value)
      if not start(edit made, batch, start_call) { return }
      sizes.get_or_insert(batch.source.name, []).push(batch.lookups.size)
    }

    proof execution.knows_less_than_its_cost()
    :ok(fetched) = await_result(next_result) else return
    patches = execution.finish_call(fetched.source, fetched.outcomes)
    if first_reply is :quick_fields and not patches.is_empty() {
      prove if previous.progress.answer is :pending {
        wire.lines(asked.id, wire.replies_for(patches, execution.progress.answer, selections))
          == wire.line(asked.id, Reply {
            path: [],
            data: shown(execution.progress.answer, selections),
          })
      }

      proof client.answers_have_distinct_keys(execution.progress.answer, selections, :store)
      proof client.patches_build(
        sent.text, asked.id, previous.progress.answer, patches, execution.progress.answer,
        selections,
      )
      deliver(
        edit sent,
        replies.patches(asked.id, patches, execution.progress.answer, selections),
        send,
      )
    }
  }

  if first_reply is :whole_answer {
    proof client.data_builds(asked.id, shown(execution.progress.answer, selections))
    deliver(edit sent, replies.data(asked.id, execution.progress.answer, selections), send)
  }

  deliver(edit sent, replies.done(asked.id, sizes), send)
}

// A claim can't name a parameter's calls, so `drive` makes them all through these helpers.
fn start(edit made: Made, batch: Batch, start_call: fn(Batch) -> Bool) -> Bool {
  made.lookups = proof_only(made.lookups + batch.lookups.value)
  start_call(batch)
}

fn await_result(next_result: fn() -> tasks.Next<Fetched>) -> tasks.Next<Fetched> { next_result() }

fn deliver<E>(edit sent: Sent, lines: Text, send: fn(Text) fails E) {
  send(lines)
  sent.text = proof_only(sent.text + lines)
}
