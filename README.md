# Catalog Fields on Demand

A catalog server for page builders. They send nested selections over one TCP connection. The server checks each against its schema, refuses it if it could grow too large, and groups its lookups into calls to simulated sources. The first reply has the quick fields, and patches fill in the slow ones.

    stet build
    tmp/main --listen 127.0.0.1:9000 --catalog sample/catalog.json

Then send it this line, with `nc 127.0.0.1 9000` for instance:

    query 1 { product(id: "tent") { name variants { sku stock } accessories { name } } }

The replies come after about 5, 45 and 125 ms. The sample's inventory is set to fail for `tent-3`.

    {"id":"1","type":"data","data":{"product":{"name":"Ridge tent","variants":[{"sku":"tent-2","stock":{"$pending":true}},{"sku":"tent-3","stock":{"$pending":true}}],"accessories":{"$pending":true}}}}
    {"id":"1","type":"patch","path":["product","accessories"],"data":[{"name":"Alloy pegs"},{"name":"Ground tarp"}]}
    {"id":"1","type":"patch","path":["product","variants",0,"stock"],"data":14}
    {"id":"1","type":"patch","path":["product","variants",1,"stock"],"data":{"$error":"inventory"}}
    {"id":"1","type":"done","batches":{"catalog":[1,2,2],"recommendations":[1],"inventory":[2]}}

There's no sign-in or TLS, so anyone who can reach the port can read the catalog. The server is for page builders that you trust. Two addresses that don't read their replies can use up the budget for running queries for a minute, and one that floods it with long requests can delay others by seconds.

## Memory
`STET_MEMORY=2G` sets the server's memory, which is otherwise the container's or the machine's. The server shares out two thirds of it, and keeps the rest as a margin.

| This | Takes |
|-|-|
| The catalog | what the server measures once it's loaded. Expect up to the file's size, plus 1.5 KB for each product and 1 KB for each variant. Long ids and many accessories take more. |
| A connection | 20 MB |
| A running query | 2 KB for each unit of its cost, which is 20 MB at the default limit |

If those two thirds can't hold the catalog, one connection and one query at the cost limit, the server exits with 2 before it listens, and says how much to give it. Otherwise it divides the room that the catalog leaves:
- **Running queries get two thirds.** That sets their *budget*, which is the most that they may cost in all. It's never under the cost limit or over 500,000, and it always leaves room for one connection. One address may use half of it, or run one query that costs more. A query that finds no room within 5 s gets `busy`.
- **Connections get the rest.** A client that doesn't fit is told `full`.

So **give it 1.5 × (the catalog + 60 MB for each connection)**. If you raise `--max-cost`, add 3 KB for each unit that you raise it by. The server logs the catalog's size, the connections and the budget as it starts. In this table, each product has 4 variants and a description of 500 letters.

| Products | Catalog | Memory | Connections | Budget |
|-:|-:|-:|-:|-:|
| 4 | under 1 MB | 512 MB | 5 | 116,000 |
| 20,000 | 105 MB | 512 MB | 4 | 80,000 |
| 50,000 | 240 MB | 512 MB | 1 | 34,000 |
| 110,000 | 530 MB | 512 MB | it exits | |
| 110,000 | 530 MB | 2 GB | 14 | 285,000 |
| 4 | under 1 MB | 8 GB | 232 | 500,000 |

**Loading takes two to three times the catalog's size,** for a few seconds, whatever `STET_MEMORY` says. With 50,000 products, the process peaks at about 540 MB. A container or machine needs room for that peak too, or the system may kill the server before it can say what it needs.

## The protocol
A request is one line of up to 16 KB, and each reply is one line of JSON. The last line needs no line break if the client then closes its sending side. The client chooses the ID, from 1 to 64 letters, digits, `-`, `_` and `.`. A connection runs up to 100 requests side by side, so replies with different IDs may be interleaved.

| Request | Replies |
|-|-|
| `query ID SELECTION` | `data`, any number of `patch`, and `done`, which has the size of each call to each source |
| `wait ID SELECTION` | `data` with the whole answer, and `done` |
| `cost ID SELECTION` | `cost`, with the estimate and the limit |
| `schema ID` | `schema`, with each field's type, arguments, source and weight |
| `stats ID` | `stats`, with each source's calls and lookups so far |

To apply a patch, replace the `{"$pending":true}` at its `path` with its `data`, which may have pending fields of its own. A field that failed is `{"$error":SOURCE}`, and one that has no value is `null`. If a required or marked field fails, the error takes the place of its object.

A request can end with an `error` instead, whose `code` is `bad_query` (with a `message`, and a `column` in the selection), `too_costly`, `busy` or `internal`. Before the server closes a connection, it sends a `goodbye` whose `code` is `bad_request`, `line_too_long`, `idle`, `full` or `shutting_down`. It sends none to a client that has stopped reading or speaks HTTP or TLS, or once it has answered all the requests of one that has closed its own side.

## Selections
A selection is a list of fields in braces, up to 12 levels deep, and begins at Store. `alias: field` gives a field another name, of up to 32 letters. A list takes `first` (1 to 100, and 10 by default) and `skip`, as in `products(first: 20, skip: 40) { name }`. Here `?` marks an optional field.

| Source | Delay | Fields |
|-|-|-|
| catalog | quick, 2 ms | Store: `product(id)?` `products?` `category(id)?` `categories?` `product_count?`. Category: `id` `name` `products` `product_count?`. Product: `id` `name` `description?` `category` `variants`. Variant: `sku` `name` `product` |
| pricing | quick, 5 ms | Product: `from_cents?` `on_sale?`. Variant: `price_cents` `sale_cents?` |
| recommendations | slow, 40 ms | Product: `accessories?` |
| inventory | slow, 120 ms | Product: `in_stock?`. Variant: `stock?` |
| reviews | slow, 300 ms | Product: `stars?` `review_count?` |

`from_cents` is the least that a variant sells for, using its `sale_cents` if it has one, and is null with no variants. `on_sale` says whether any variant has `sale_cents`, and `in_stock` whether any has stock above 0. Each is one lookup of the product, so a failing SKU doesn't affect it.

A query's cost is the most values that its answer could hold, if every list were full, plus what its searches may examine. Each object, list, text, number and boolean counts as 1, and a description as 10. Keys and paths don't count. The limit is 10,000, and `--max-cost` sets it, up to 100,000.

## Filters, order and counts
Both `products` lists and `accessories` take the arguments below. `product_count` takes all but `order`, and says how many of its owner's products match.

    query 2 { category(id: "shelter") { product_count(in_stock: true) products(in_stock: true, order: "price", first: 2) { name from_cents } } }

| Argument | Meaning | Source |
|-|-|-|
| `min_cents`, `max_cents` | bounds on `from_cents`, 0 or more | pricing |
| `min_stars` | a bound on `stars`, from 1 to 5 | reviews |
| `on_sale` | `true` or `false`, which that field must equal | pricing |
| `in_stock` | the same | inventory |
| `order: "name"` | by the name's bytes, reading A–Z as a–z | catalog |
| `order: "price"` | by `from_cents` | pricing |
| `order: "stars"` | by `stars`, and then `review_count` in the same direction | reviews |
| `scan` | the most products to examine, from 1 to 100,000, and 500 by default | |

A product must pass every filter. Bounds are inclusive, and null never passes. A leading `-`, as in `"-price"`, makes an order descending. In both directions, nulls come last, and they and other ties keep the list's own order. `skip` and `first` apply after that.

A list or count with a filter or an order is a *search*. Any other ignores `scan`.
- **Cost.** A search costs `scan` more for each different source that it uses, and the lists around it multiply that. If the unfiltered list is longer than `scan`, the field is `{"$error":"scan"}`, and examines nothing.
- **Quick and slow.** Its quick sources are asked about every product in the list, and then its slow ones, side by side, about those that passed the quick filters. If it uses a slow source, it's a slow field, and is pending until it's settled.
- **Failures.** If one of those lookups fails, the field is an error that names the first to have failed of catalog, pricing, inventory and reviews. After a quick failure it asks no slow source. An unmarked search is optional, even on a category's `products`.

## Marks
A `!` after a field's name and any arguments says that its object is no use without it, as in `price: from_cents!` or `products(order: "price")! { id }`. Spaces may come before it. It isn't part of the key, and adds nothing to the cost.

    query 3 { products { name price: from_cents! } }

If a marked field is an error, that error takes the place of its object, and if it's null, `{"$error":"missing"}` does. `false`, 0, an empty text and an empty list are values. The error spreads as a required field's does, up to the nearest list item or unmarked optional field. A list item keeps its place, so paging and `product_count` are unchanged. If several marked or required fields spoil one object, the first in the selection gives the error.

| Field | Where it may be marked |
|-|-|
| One of the store's own | nowhere |
| Any other quick field or quick search | anywhere, though a mark on a required field changes nothing |
| Any other slow field or slow search | anywhere in `wait` and `cost`, but in `query` only inside another slow field |

A mark anywhere else is `bad_query`. A patch can't take an object back, so an object isn't sent until its marked fields are known, and the first reply to `query` never waits for a slow source. So `query` refuses `{ products { stars! } }`. It accepts `{ products { accessories { stars! } } }`, where `accessories` stays pending until those stars are in.

## The catalog file
It's read once, at the start. sample/catalog.json shows its form. Ids and names may have 200 bytes, and descriptions 2,000. Under `sources`, each source may have `delay_ms`, `is_down`, and `failing`, a list of the ids and SKUs whose lookups fail.

## What's proved
The proofs cover the reply lines that a query makes, byte for byte, and the calls that it asks for. Writing those lines to the connection, and passing those calls to the sources, are only tested. Nothing is proved about time, or about the memory that anything really takes. src/wire.stet says what the bytes are, and src/client.stet how a client applies them.

**Patches**
- The lines before `done` add up to the finished answer, with nothing left pending, and no line follows `done`. If the sources give the same outcomes, that's exactly the answer of a query that waited, in whatever order and batches the outcomes arrive.
- Each patch lands on a pending place that the lines before it have delivered. So none precedes its parent, and none overwrites anything.

**Failures**
- If only unmarked optional fields need the lookups that fail, those fields are errors, and the rest of the answer is unchanged. Unmarked searches are such fields, and a search's error names one of the sources that it uses. If no slow field is marked, this covers every failure of a slow source.
- Once its quick and marked fields are in, an object is shown unless a required field has failed or a marked one has no value. Each field keeps its own value when an unmarked optional one beside it fails. A slow source's failure never takes the place of a whole object that was found, unless the object waits for a marked slow field.

**Marks**
- No object that the client is given has null or an error in a marked field. Nor is a marked field pending, once the lines that were sent together have been applied.
- If every marked field has a value, the finished answer is the same as without the marks, as long as the sources give the same outcomes. A mark on a required field doesn't change the answer, even if that field fails.
- Marks add nothing to the cost.

**The first reply**
- It's one `data` line, in which only slow fields can be pending. Every quick field outside those has its value, null or an error.
- For `query`, no call to a slow source starts before it. That isn't a proof that it comes as soon as it could: which quick calls it waits for is only tested, and a query may wait behind others before it begins.

**Searches**
- A search's matches are the products that pass all its filters, each as often as its list has it, sorted by its order, with ties in the list's own order. What one filter lets through, and how two products compare, are only tested.
- A page has exactly the matches from `skip` on, up to `first` of them, and `product_count` is their number. So paging gives each match once, as long as the sources give each query the same outcomes.
- A search gives no list or count unless each of its sources has answered, without failing, for every product in the list. The one exception is a slow source and a product that a quick filter has ruled out.

**Lookups and cost**
- A query's calls have fewer lookups in all than its cost.
- A query looks nothing up twice, and a call only has lookups for its own source.
- Each lookup gets the outcome that its source gave for it, and keeps it. If a call has no proper answer, all its lookups fail.
- A query only waits for a source while it has a call under way, and no more times than its cost. Then it sends `done`, unless its connection has ended, or it has panicked or run out of memory.
- A query over the cost limit makes no lookups, and no other code reaches the sources.
- No answer holds more values than its estimate. Here a description counts as one value, and nothing is proved about an answer's bytes.
- A selection that's accepted has only its types' fields, and no object in it repeats a key.

**The rule for memory**
- At the sizes that are given under Memory, the catalog, the connections and the budget add up to at most two thirds of the memory, with at least one connection and room for one query at the limit. The least memory that it asks for is exactly the least in which those fit. Measuring the catalog, holding the server to those numbers, and that they're as large as the rule allows, are only tested.

## What's checked at run time
A result has to belong to a call that's under way, and have an outcome for each of its lookups. If that or any other guard fails, the request panics, and ends with `internal` in place of `done`. So does one that runs out of memory. Either can happen after the first reply, whose pending fields are then never filled in. Nothing proves that they don't happen.

## What's only tested
- That the answers have the right contents, and that a failed required or marked field spoils no more than it should, and with the right error. Random queries, marks, catalogs, delays and failures are compared with a plain model.
- That the worker tasks make each call once, side by side, and pass its result back unchanged, even if the call is lost. Getting to `done` depends on that.
- That the connection writes all of a query's lines, whole, in order and with no others under its ID, and that a JSON parser reads them as they were meant.
- What the other replies say, including that `done` and `stats` both have exactly the calls that a query made.
- That slow fields add no time or lookups before the first reply, apart from the store's own lookup in the first call to the catalog.
- That a selection and its marks are read as they were written, that a mark on one of the store's own fields is refused, that a valid selection within the limit is accepted, and that `--max-cost` sets that limit.
- The fields' weights, what a search costs, and which fields and searches are quick or optional. The proofs take those from schema.stet, query.stet and search.stet.
- That `from_cents`, `on_sale` and `in_stock` are worked out rightly, which of several failed sources a search names, and that it asks slow sources about no more products than it should.
- That lookups are grouped into few calls.
- That a query begins at once beside up to 99 others on its connection, if no earlier one is waiting for its ID or for room.
- That a client which closes its side gets each request answered once, with or without a last line break, and that an unfinished line isn't run otherwise.
- Many requests and clients at once, the budget that they share, the memory of waiting requests, slow readers, disconnects and shutdown. test/largest_queries.stet and test/connections.stet run the largest queries and searches, and a shutdown, through the built server.
- That a client is told `full` when there's no room for it, that those who are admitted have memory for 100 cheap or waiting queries each, that searches which fill an address's budget have memory too, and that a server which can't listen exits with 1. The scripts in test/ try these.
- That a server which listens has the memory to serve everyone whom it admits, and that one which hasn't exits with 2. The test/memory_for_ scripts try large catalogs and queries, and test/memory_drawn.stet draws catalogs, limits and amounts of memory.

## The code
capacity.stet works out what fits in memory. talk.stet and outbox.stet handle a connection, and answering.stet carries out a request. query.stet checks it against schema.stet, and cost.stet estimates it. driving.stet is a query's loop, and execution.stet keeps its calls that are under way. progress.stet keeps its answer, using resolve.stet for the answer so far and patch.stet for what's new in it. search.stet says what a search asks for, and matching.stet finds its matches. batching.stet chooses the next calls, which simulated.stet answers from catalog.stet.

wire.stet, client.stet, resolve_rules.stet, matching_rules.stet, failure_rules.stet and mark_rules.stet define the terms that the claims use, and src/proofs/ has their lemmas.
