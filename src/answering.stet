// Carries out one request.
import ./allowance { Allowance }
import ./calls
import ./cost { Limit }
import ./driving { drive }
import ./lookups
import ./query { Query }
import ./replies
import ./request { Request }
import ./stats { Stats }

// Passes the request's replies to `send`, in order.
pub fn answer<E>(asked: Request, allowed: Allowance, send: fn(Text) fails E) {
  // Lookups are only made for a query that fits the schema and the limit.
  claim before run_query(_, admitted, _) { cost.object_cost(admitted.selections) <= allowed.limit }
  claim never uses lookups.Sources except [run_query, send]

  // Only `wait` runs a query whose marks would hold its first reply back.
  claim before run_query(running, admitted, _) {
    running.command is :wait or query.awaits_only_quick(admitted.selections)
  }

  match asked.command {
    :schema => send(replies.schema(asked.id))
    :stats => send(replies.stats(asked.id, Stats.totals()))
    :cost => send(cost_reply(asked, allowed.limit))
    :query | :wait => run_or_refuse(asked, allowed, send)
  }
}

fn cost_reply(asked: Request, limit: Limit) -> Text {
  estimate = cost_of(asked) catch e { return replies.bad_query(asked.id, e) }
  replies.cost(asked.id, estimate, limit)
}

fn run_or_refuse<E>(asked: Request, allowed: Allowance, send: fn(Text) fails E) {
  estimate = cost_of(asked) catch e { return send(replies.bad_query(asked.id, e)) }
  if estimate > allowed.limit {
    return send(replies.too_costly(asked.id, estimate, allowed.limit))
  }

  // A parsed query can be 30 times the size of its text. So it isn't kept during a wait that the
  // budget doesn't cover, and is parsed again once there's room.
  has_run = allowed.run_when_free(Size(estimate), () => {
    parsed = query_of(asked) catch _ { panic("it was parsed for its cost") }
    run_query(asked, parsed, send)
  })

  if not has_run { send(replies.error(asked.id, "busy")) }
}

fn query_of(asked: Request) -> Query { query.parse(asked.query, asked.command.first_reply) }

fn cost_of(asked: Request) -> i128 {
  claim if succeeds and query_of(asked) returns parsed {
    result == cost.object_cost(parsed.selections)
  }

  cost.estimate(query_of(asked).selections)
}

fn run_query<E>(asked: Request, parsed: Query, send: fn(Text) fails E) {
  calls.with_workers((start_call, next_result) => {
    drive(asked, parsed.selections, start_call, next_result, send)
  })
}
