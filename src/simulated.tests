import sim
import ./helpers { sample_catalog }

// Asks the inventory about three variants, and returns each one's outcome and the time it took.
fn ask_inventory(behavior: Behavior) -> (List<Text>, Duration) {
  sim.set_max_delay(0ms)
  var contents = sample_catalog()
  contents.sources["inventory"] = behavior
  wanted =
    ["tent-2", "tent-3", "tent-9"].map(id => Lookup { source: :inventory, kind: :variant, id })
  start = Clock.monotonic()
  with Sources = SimulatedSources(contents) {
    outcomes = lookups.fetch(Batch { source: :inventory, lookups: Frozen.of(wanted) })
    (outcomes.map(describe), Clock.monotonic() - start)
  }
}

fn describe(outcome: Outcome) -> Text {
  match outcome {
    :found(record) => "{record.value[:variant_stock]}"
    :not_found => "not found"
    :failed => "failed"
  }
}

test "a batch takes one delay, and only the failing lookups fail" {
  (outcomes, time) = ask_inventory(Behavior { failing: Set.of(["tent-3"]) })
  expect outcomes == ["number(14)", "failed", "not found"]
  expect time == 120ms
}

test "every lookup fails if the source is down" {
  (outcomes, time) = ask_inventory(Behavior { is_down: true, delay_ms: 7 })
  expect outcomes == ["failed", "failed", "failed"]
  expect time == 7ms
}

test "a source gets five seconds to answer" {
  (outcomes, time) = ask_inventory(Behavior { delay_ms: 60_000 })
  expect outcomes == ["failed", "failed", "failed"]
  expect time == 5s
}
