import sim
import ./lookups { Batch, Sources }

type BuggySources {}

BuggySources is Sources {
  fn fetch(self, _batch: Batch) -> Sources.fetch { panic("a bug") }
}

test "a request that panics is answered, and gives up its id"
    with Sources = BuggySources {}, Outbox = outbox.new() {
  sim.allow_panics(1)
  Outbox.begin("1")
  asked = Request { command: :query, id: "1", query: `{ products { id } }` }
  serve(asked, Allowance { limit: 100, budget: 100 })
  expect Outbox.take_text() == `{"id":"1","type":"error","code":"internal"}` + "\n"
  expect Outbox.is_idle()
}
