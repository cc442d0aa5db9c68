import json
import random
import runtime
import sim
import tasks
import server/slots
import ./capacity { max_budget }
import ./catalog { Behavior, Catalog }
import ./helpers { CallSizes, listed_sizes, sample_catalog }
import ./lookups { Batch, Outcome, Record, Sources }
import ./model
import ./request { Command }
import ./simulated { SimulatedSources }

const most_allowed = Allowance { limit: 100_000, budget: max_budget }

fn replies_to(command: Command, text: Str, allowed: Allowance = most_allowed) -> Text {
  var lines = ""
  answer(Request { command, id: "q", query: text }, allowed, line => lines.add(line))
  lines
}

test "patches and waiting both give the model's answer, within the estimate" (seed: u64) {
  var rng = random.new(seed)
  shop = model.any_catalog(edit rng)
  with Sources = SimulatedSources(shop) {
    for picks in model.any_queries(edit rng, 5) {
      text = model.query_text(picks)
      expected = model.answer(shop, "store", "", picks)
      expect model.assemble(replies_to(:query, text).lines()).json() == expected.json()

      waited = replies_to(:wait, text)
      expect waited.lines().size == 2
      expect model.assemble(waited.lines()).json() == expected.json()
      expect model.value_count(expected) <= json.parse(replies_to(:cost, text)).at("cost").int()
    }
  }
}

// The calls that the sources have had, apart from this many earlier ones.
fn batches_after(earlier_calls: Size) -> List<Batch> {
  Sources.fetch.calls[earlier_calls..].map(call => call.args.batch)
}

// A query's first reply, how long it took, and the calls that were made before it.
data Opening { line: Text, time: Duration, batches: List<Batch> }

fn opening_of(shop: Catalog, text: Str) -> Opening {
  sim.set_max_delay(0ms)
  with Sources = SimulatedSources(shop) {
    (start, earlier_calls) = (Clock.monotonic(), Sources.fetch.calls.size)
    var first: Opening? = none
    answer(Request { command: :query, id: "q", query: text }, most_allowed, line => {
      if first is none {
        first = Opening {
          line,
          time: Clock.monotonic() - start,
          batches: batches_after(earlier_calls),
        }
      }
    })

    first else panic("there was no reply")
  }
}

test "the first reply has every quick field, and waits only for quick calls" (seed: u64) {
  var rng = random.new(seed)
  shop = model.any_catalog(edit rng)
  for picks in model.any_queries(edit rng, 5) {
    first = opening_of(shop, model.query_text(picks))
    shown = json.parse(first.line).at("data").tree()
    expected = model.first_reply(model.answer(shop, "store", "", picks), picks, shown)
    expect first.line == `{"id":"q","type":"data","data":` + expected.json() + "}\n"

    sources = first.batches.map(batch => batch.source)
    expect not sources.any(source => model.is_slow(source.name))
    expect first.time.ms() <= sources.sum(source => shop.sources[source.name].delay_ms else 0)
  }
}

test "slow fields add no time and no lookups before the first reply" (seed: u64) {
  var rng = random.new(seed)
  shop = model.any_catalog(edit rng)

  // The ids and this count leave each object something to select. The count goes first, so that the
  // first call has the store in the same place either way.
  count = model.Pick { key: "count", label: "product_count", id: "", first: 1, skip: 0, inner: [] }
  for drawn in model.any_queries(edit rng, 5) {
    picks = [count] + model.with_ids(drawn)
    full = opening_of(shop, model.query_text(picks))
    quick = opening_of(shop, model.query_text(model.without_slow_fields(picks)))
    expect full.time == quick.time and full.batches == quick.batches
  }
}

test "the first reply doesn't wait for a list that only a slow count needs" {
  var shop = sample_catalog()
  shop.sources["catalog"] = Behavior { delay_ms: 1000 }
  text = `{ product(id: "stove") { category { product_count(in_stock: true) } } `
    + `products(order: "price", first: 1) { name } }`
  expect opening_of(shop, text).time == 2005ms
}

test "`wait` has no first reply to hurry, so a slow count shares the page's calls"
    with Sources = SimulatedSources(sample_catalog()) {
  text = `{ product(id: "stove") { from_cents } product_count(min_cents: 1, in_stock: true) }`
  expect replies_to(:wait, text).contains(`"pricing":[4]`)
  expect replies_to(:query, text).contains(`"pricing":[1,3]`)
}

// Returns the number of lookups in each call to each source, as `done` should list them.
fn sizes_of(batches: [Batch]) -> CallSizes {
  var sizes = CallSizes()
  for batch in batches {
    sizes.get_or_insert(batch.source.name, []).push(batch.lookups.size)
  }

  sizes
}

test "no query looks anything up twice, and `done` lists the calls that it made" (seed: u64) {
  var rng = random.new(seed)
  with Sources = SimulatedSources(model.any_catalog(edit rng)) {
    for command in [Command.query, :wait, :query, :wait] {
      earlier_calls = Sources.fetch.calls.size
      text = model.query_text(model.any_picks(edit rng, "store", 5))
      lines = replies_to(command, text).lines()
      batches = batches_after(earlier_calls)
      all = batches.flat_map(batch => batch.lookups)
      expect Set.of(all).size == all.size
      expect all.size < json.parse(replies_to(:cost, text)).at("cost").int()
      expect listed_sizes(lines[lines.size - 1]) == sizes_of(batches)
      for batch in batches {
        expect batch.lookups.size > 0 and batch.lookups.all(each => each.source == batch.source)
      }
    }
  }
}

// A query can end with a call that it has only just started, if two sources answer at the same
// moment and the second spoils the object that the call was for.
test "by the time of `done`, the sources and `stats` have had just the calls that it lists" (
  seed: u64,
) {
  sim.set_max_delay(0ms)
  var rng = random.new(seed)
  var shop = model.any_catalog(edit rng)
  for source in shop.sources.keys() { shop.sources[source].delay_ms = rng.below(4) / 3 }
  shop.sources["pricing"].is_down = rng.below(2) == 0
  with Sources = SimulatedSources(shop) {
    for _ in 0..20 {
      fields = model.query_text(model.any_picks(edit rng, "product", 4)).trim_prefix("\{")
      command = [Command.query, :wait][rng.below(2)]
      asked = Request { command, id: "q", query: "\{ products \{ from_cents! {fields} }" }
      (earlier, earlier_calls) = (Stats.totals(), Sources.fetch.calls.size)
      answer(asked, most_allowed, lines => if lines.contains(`"type":"done"`) {
        listed = listed_sizes(lines)
        expect listed == sizes_of(batches_after(earlier_calls))
        for source, totals in Stats.totals() {
          sizes = listed.get(source) else []
          expect totals.calls - earlier[source].calls == sizes.size
          expect totals.lookups - earlier[source].lookups == sizes.sum()
        }
      })
    }
  }
}

fn page_from(shop: Catalog, text: Str) -> json.Tree {
  with Sources = SimulatedSources(shop) { model.assemble(replies_to(:query, text).lines()) }
}

test "a failed lookup changes only the optional fields that asked for it" (seed: u64) {
  var rng = random.new(seed)
  shop = model.any_catalog(edit rng)
  picks = model.with_ids(model.any_picks(edit rng, "store", 5))

  // Without `price_cents`, all that a query asks of these four sources is optional.
  text = model.query_text(picks).replace(": price_cents", ": sale_cents")
  healthy = page_from(shop, text)
  for source in ["pricing", "recommendations", "inventory", "reviews"] {
    id = "{rng.below(4)}"
    var faulty = copy shop
    faulty.sources[source].failing.add(id)
    expect page_from(faulty, text).json()
      == model.with_errors(healthy, "store", picks, faulty, source, id).json()
  }
}

const everything =
  `{ products { name stars variants { price_cents stock product { review_count } } `
    + `accessories { stars variants { stock } accessories { variants { stock sale_cents } } } } }`

test "nothing is looked up twice, and the first reply comes before any slow call"
    with Sources = SimulatedSources(sample_catalog()) {
  var calls_before_reply: Int? = none
  answer(Request { command: :query, id: "q", query: everything }, most_allowed, _ => {
    if calls_before_reply is none { calls_before_reply = Sources.fetch.calls.size }
  })

  batches = Sources.fetch.calls.map(call => call.args.batch)
  all = batches.flat_map(batch => batch.lookups)
  expect Set.of(all).size == all.size
  expect batches.map(batch => batch.source)[..4] == [:catalog, :catalog, :catalog, :pricing]
  expect batches.size == 7 and calls_before_reply == 4
}

test "a query that's refused makes no lookups" with Sources = SimulatedSources(sample_catalog()) {
  allowed = Allowance { ..most_allowed, limit: 21 }
  expect replies_to(each(Command.query, :wait), `{ products { name } }`, allowed)
    .contains("too_costly")
  expect replies_to(:query, `{ products { name weight } }`).contains("bad_query")
  expect replies_to(:cost, `{ products { name } }`).contains(`"cost":22`)
  expect Sources.fetch never called
}

test "the patches fit together and end, whichever calls are lost or late"
    with Sources = SimulatedSources(sample_catalog()) {
  lines = simulate(() => replies_to(:query, everything))
  expect model.assemble(lines.lines()).get("products") is not none
}

test "a drawn query ends whichever calls are lost, and only their sources fail" (seed: u64) {
  var rng = random.new(seed)
  shop = model.any_catalog(edit rng)
  picks = model.any_queries(edit rng, 1)[each(0, 1)]
  with Sources = SimulatedSources(shop) {
    lines = simulate(() => replies_to(:query, model.query_text(picks)))
    lost = Sources.fetch.calls
      .filter(call => call.result is not some(:answered(_)))
      .map(call => copy call.args.batch.source.name)
    expected = model.answer(shop, "store", "", picks)
    page = model.assemble(lines.lines())
    expect model.matches_but_for(lost, page, expected) and model.has_marked_values(page, picks)
  }
}

test "a source's answer fails if it has the wrong size, or lacks a required field"
    with Sources = SimulatedSources(sample_catalog()) {
  empty = Outcome.found(Frozen.of(Record()))
  Sources.fetch.answer_next(:answered(each([], [empty], [Outcome.not_found, :not_found])))
  expect model.assemble(replies_to(:query, `{ product(id: "tent") { name } }`).lines()).json()
    == `{"product":{"$error":"catalog"}}`
}

test "running queries may cost 500,000 in all, however many addresses they come from" {
  var shop = sample_catalog()
  shop.sources["reviews"] = Behavior { delay_ms: 4000 }
  shop.sources["catalog"] = Behavior { delay_ms: 2000 }
  large = `{ products(first: 100) { variants(first: 100) { sku name a: sku b: sku c: sku `
    + `d: sku e: sku f: sku } stars } }`  // It costs 90,302, and runs for 8 s.
  with Sources = SimulatedSources(shop) {
    ends = tasks.map_index(7, address => {
      runtime.set_tenant(address + 1)
      replies_to(:wait, large)
    })

    expect ends.count(lines => lines.contains(`"type":"done"`)) == 5
    expect ends.count(lines => lines.contains(`"code":"busy"`)) == 2
  }
}

test "a budget with room for just one query at the limit runs them one at a time" {
  sim.set_max_delay(0ms)
  var shop = sample_catalog()
  shop.sources["reviews"] = Behavior { delay_ms: 2000 }
  address_count = each(1, 4)
  with Sources = SimulatedSources(shop) {
    ends = tasks.map_index(4, n => {
      runtime.set_tenant(1 + n % address_count)
      replies_to(:wait, `{ products { stars } }`, Allowance { limit: 22, budget: 22 })
    })

    expect ends.count(lines => lines.contains(`"type":"done"`)) == 3
    expect ends.has(`{"id":"q","type":"error","code":"busy"}` + "\n")
  }
}

fn wide_query(fields: Int) -> Text {
  "\{ products(first: 3) \{ {List.filled_by(fields, n => "{n}:id").join(" ")} } }"
}

fn memory_left() -> Int {
  runtime.read(:memory_left) else panic("this task has a limit")
}

// Returns the bytes that a request holds while the budget is used up and its client isn't reading.
fn memory_while_waiting(command: Command, text: Str, limit: Limit) -> Int {
  asked = Request { command, id: "q", query: text }
  slots.run_when_free_by_size("queries", max_budget, max_budget, 1s, () => {
    tasks.isolated(limits: tasks.Limits { memory: 64 << 20 }, () => {
      start = memory_left()
      tasks.cancel_when(
        () => {
          _ = tasks.sleep(1s)
          start - memory_left()
        },
        () => answer(asked, Allowance { ..most_allowed, limit }, _ => { _ = tasks.sleep(1m) }),
      )
    })
  }) else panic("nothing else is running")
}

test "a wide query that waits for room holds less memory than the longest line"
    with Sources = SimulatedSources(sample_catalog()) {
  expect memory_while_waiting(:query, wide_query(2100), 10_000) < request.max_line_size
}

type Width = Int where 1 <= it <= 2100

test "outside the budget, no request holds more than the longest line" (width: Width, limit: Limit)
    with Sources = SimulatedSources(sample_catalog()) {
  text = wide_query(width) + each("", " a mistake")
  expect memory_while_waiting(each(Command.all), text, limit) < request.max_line_size
}

// Returns the answer and the sizes of the calls, for the shelter's name and its products by stars.
fn shelter_by_stars(shop: Catalog, filters: Str) -> (Text, Text) {
  text = "\{ category(id: \"shelter\") \{ name products(order: \"-stars\" {filters}) \{ id } } }"
  with Sources = SimulatedSources(shop) {
    lines = replies_to(:wait, text).lines()
    (model.assemble(lines).at("category").json(), json.parse(lines[1]).at("batches").json())
  }
}

test "a search fails only if a lookup that it needs does, and spoils nothing around it" {
  var shop = sample_catalog()
  shop.sources["reviews"] = Behavior { failing: Set.of(["tarp"]) }
  expect shelter_by_stars(shop, "").0 == `{"name":"Shelter","products":{"$error":"reviews"}}`
  expect shelter_by_stars(shop, "min_cents: 5000")
    == (
      `{"name":"Shelter","products":[{"id":"tent"}]}`,
      `{"catalog":[1,1],"pricing":[3],"reviews":[1]}`,
    )

  shop.sources["pricing"].is_down = true
  expect shelter_by_stars(shop, "min_cents: 5000")
    == (`{"name":"Shelter","products":{"$error":"pricing"}}`, `{"catalog":[1],"pricing":[3]}`)
}

test "a search's error names the same source, whichever answers first" {
  var shop = sample_catalog()
  shop.sources["inventory"] = Behavior { failing: Set.of(["tarp"]), delay_ms: each(1, 1000) }
  shop.sources["reviews"] = Behavior { failing: Set.of(["tent"]) }
  expect shelter_by_stars(shop, "in_stock: true").0
    == `{"name":"Shelter","products":{"$error":"inventory"}}`
}

// std sorts a list of over 20 items in another way, so this catalog is larger than the others.
test "the pages of a search have each of the model's matches once, and the count agrees" (
  seed: u64,
) {
  var rng = random.new(seed)
  var shop = model.any_catalog(edit rng, 70)
  for source in shop.sources.keys() { shop.sources[source] = Behavior {} }
  inner = [model.Pick { key: "id", label: "id", id: "", first: 1, skip: 0, inner: [] }]
  list = model.Pick { key: "page", label: "products", id: "", first: 100, skip: 0, inner }
  whole = model.Pick { ..model.with_search(edit rng, list), scan: none }
  count = model.Pick { ..whole, key: "count", label: "product_count", order: none, inner: [] }
  expected = model.answer(shop, "store", "", [whole]).list_at("page") else panic("it failed")

  first = 5 + rng.below(20)
  var seen = List<json.Tree>()
  for skip in 0..=70 by first {
    page = page_from(shop, model.query_text([model.Pick { ..whole, first, skip }, count]))
    expect page.at("count").as_int() == expected.size
    seen.extend(page.list_at("page") else panic("it failed"))
  }

  expect seen == expected
}

test "a search examines 500 products by default" {
  var rng = random.new(1)
  size = each(500, 501)
  var shop = model.any_catalog(edit rng, size)
  shop.sources.clear()
  shown = page_from(shop, `{ product_count(on_sale: true) }`).at("product_count").json()
  expect (shown == `{"$error":"scan"}`) == (size > 500)
}

test "an empty text is a value for a marked field" {
  var shop = sample_catalog()
  shop.products[0].description = ""
  expect page_from(shop, `{ product(id: "tent") { description! } }`).json()
    == `{"product":{"description":""}}`
}

test "a mark on a required field doesn't change the error for a record that lacks it"
    with Sources = SimulatedSources(sample_catalog()) {
  Sources.fetch.answer_next(:answered([Outcome.found(Frozen.of(Record()))]))
  expect model.assemble(replies_to(:query, `{ product(id: "tent") { name! } }`).lines()).json()
    == `{"product":{"$error":"catalog"}}`
}

test "marked fields have values, and marks that are met change no answer or cost" (seed: u64) {
  var rng = random.new(seed)
  var shop = model.any_catalog(edit rng)

  // Without `price_cents`, only the catalog's failures could hide a marked field in a spoiled
  // object.
  shop.sources["catalog"] = Behavior {}
  for _ in 0..5 {
    picks = model.with_marks(edit rng, "store", model.any_picks(edit rng, "store", 4))
    marked = model.query_text(picks).replace(": price_cents", ": sku")
    plain = marked.replace("!", "")
    (page, unmarked) = (page_from(shop, marked), page_from(shop, plain))
    expect model.has_marked_values(page, picks)
    expect (page == unmarked) == model.has_marked_values(unmarked, picks)
    expect replies_to(:cost, marked) == replies_to(:cost, plain)
  }
}

test "`wait` takes a mark on any slow field, and `query` only inside another" (seed: u64) {
  var rng = random.new(seed)
  shop = model.any_catalog(edit rng)
  with Sources = SimulatedSources(shop) {
    for _ in 0..5 {
      picks = model.with_marks(
        edit rng,
        "store",
        model.any_picks(edit rng, "store", 5),
        allows_slow_marks: true,
      )
      text = model.query_text(picks)
      page = model.assemble(replies_to(:wait, text).lines())
      expect page.json() == model.answer(shop, "store", "", picks).json()
      expect model.has_marked_values(page, picks)
      expect replies_to(:cost, text) == replies_to(:cost, text.replace("!", ""))

      earlier_calls = Sources.fetch.calls.size
      lines = replies_to(:query, text)
      if model.marks_outer_slow_field(picks) {
        expect json.parse(lines).at("code").text() == "bad_query"
        expect Sources.fetch.calls.size == earlier_calls
      } else {
        expect model.assemble(lines.lines()) == page
      }
    }
  }
}

test "the first marked field gives the error, whichever source answers first" {
  var shop = sample_catalog()
  shop.sources["inventory"] = Behavior { failing: Set.of(["pegs"]), delay_ms: each(1, 1000) }
  (fields, cause) =
    each(("stars! in_stock!", "missing"), ("in_stock! stars! description!", "inventory"))
  with Sources = SimulatedSources(shop) {
    lines = replies_to(:wait, "\{ product(id: \"pegs\") \{ {fields} } }").lines()
    expect model.assemble(lines).at("product").at("$error").text() == cause
  }
}
