// Carries out one request.
import server/slots
import ./calls
import ./cost { Limit }
import ./driving { drive }
import ./lookups
import ./query { Query }
import ./replies
import ./request { FirstReply, Request }
import ./stats { Stats }

// Passes the request's replies to `send`, in order.
//
// The queries that run at once may cost `budget` in all, which bounds their memory. One address
// gets only half, since a client that doesn't read its replies keeps its queries running. A query
// that costs more than half runs as its address's only one.
pub fn answer<E>(asked: Request, limit: Limit, budget: Size, send: fn(Text) fails E) {
  // Lookups are only made for a query that fits the schema and the limit.
  claim before run_query(_, admitted, _) { cost.object_cost(admitted.selections) <= limit }
  claim never uses lookups.Sources except [run_query, send]

  // Only `wait` runs a query whose marks would hold its first reply back.
  claim before run_query(running, admitted, _) {
    running.command is :wait or query.awaits_only_quick(admitted.selections)
  }

  if asked.command is :schema { return send(replies.schema(asked.id)) }
  if asked.command is :stats { return send(replies.stats(asked.id, Stats.totals())) }

  first_reply = asked.command.first_reply

  // A parsed query can be 30 times the size of its text. So it isn't kept during a wait that the
  // budget doesn't cover, and is parsed again once there's room.
  estimate = cost_of(asked.query, first_reply) catch e {
    return send(replies.bad_query(asked.id, e))
  }

  if asked.command is :cost { return send(replies.cost(asked.id, estimate, limit)) }
  if estimate > limit { return send(replies.too_costly(asked.id, estimate, limit)) }

  ran = slots.run_when_free_by_size(
    "queries",
    Size(estimate),
    budget,
    5s,
    max_per_tenant: budget / 2,
    () => {
      parsed = query.parse(asked.query, first_reply) catch _ { panic("it was parsed for its cost") }
      run_query(asked, parsed, send)
    },
  )
  if ran is none { send(replies.error(asked.id, "busy")) }
}

fn cost_of(text: Str, first_reply: FirstReply) -> i128 {
  claim if succeeds and query.parse(text, first_reply) returns parsed {
    result == cost.object_cost(parsed.selections)
  }

  cost.estimate(query.parse(text, first_reply).selections)
}

fn run_query<E>(asked: Request, parsed: Query, send: fn(Text) fails E) {
  calls.with_workers((start_call, next_result) => {
    drive(asked, parsed.selections, start_call, next_result, send)
  })
}
