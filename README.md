# Catalog Fields on Demand

This server gives a store's page builders just the part of the catalog that each page needs. A client sends a nested selection of fields over TCP. The first reply has the quick fields, such as prices, and patches fill in the slow ones, such as stock. A query that could grow too large is refused. The fields come from five simulated sources, which all answer from one catalog file.

## Run a query
Build the server, and start it on the sample catalog:

    stet build
    tmp/main --listen 127.0.0.1:9000 --catalog sample/catalog.json

Then send it a query from bash, in another terminal:

    exec 3<>/dev/tcp/127.0.0.1/9000
    echo 'query 1 { product(id: "tent") { name variants { sku stock } accessories { name } } }' >&3
    head -n 5 <&3

That prints:

    {"id":"1","type":"data","data":{"product":{"name":"Ridge tent","variants":[{"sku":"tent-2","stock":{"$pending":true}},{"sku":"tent-3","stock":{"$pending":true}}],"accessories":{"$pending":true}}}}
    {"id":"1","type":"patch","path":["product","accessories"],"data":[{"name":"Alloy pegs"},{"name":"Ground tarp"}]}
    {"id":"1","type":"patch","path":["product","variants",0,"stock"],"data":14}
    {"id":"1","type":"patch","path":["product","variants",1,"stock"],"data":{"$error":"inventory"}}
    {"id":"1","type":"done","batches":{"catalog":[1,2,2],"recommendations":[1],"inventory":[2]}}

The first reply comes after about 5 ms, the accessories after 45 and the stock after 125. The sample's inventory is set to fail for `tent-3`.

## Building a page

### Requests and replies
A request is one line of up to 16 KB, and each reply is one line of JSON. The last line needs no line break if the client then closes its sending side. The client chooses the ID, from 1 to 64 letters, digits, `-`, `_` and `.`. A connection runs up to 100 requests side by side, so replies with different IDs may be interleaved.

| Request | Replies |
|-|-|
| `query ID SELECTION` | `data`, any number of `patch`, and `done`, which has the size of each call to each source |
| `wait ID SELECTION` | `data` with the whole answer, and `done` |
| `cost ID SELECTION` | `cost`, with the estimate and the limit |
| `schema ID` | `schema`, with each field's type, arguments, source and weight |
| `stats ID` | `stats`, with each source's calls and lookups so far |

To apply a patch, replace the `{"$pending":true}` at its `path` with its `data`, which may have pending fields of its own. A field that failed is `{"$error":SOURCE}`, and one that has no value is `null`. If a required or marked field fails, the error takes the place of its object.

A request can end with an `error` instead, whose `code` is `bad_query` (with a `message`, and a `column` in the selection), `too_costly`, `busy` or `internal`. Before the server closes a connection, it sends a `goodbye` whose `code` is `bad_request`, `line_too_long`, `idle`, `full` or `shutting_down`. It sends none to a client that has stopped reading or speaks HTTP or TLS, or once it has answered all the requests of one that has closed its own side.

### Selections
A selection is a list of fields in braces, up to 12 levels deep, and begins at Store. `alias: field` gives a field another name, of up to 32 letters. A list takes `first` (1 to 100, 10 by default) and `skip`, as in `products(first: 20, skip: 40) { name }`. Below, a field is required unless `?` follows it.

| Source | Delay | Fields |
|-|-|-|
| catalog | quick, 2 ms | Store: `product(id)?` `products?` `category(id)?` `categories?` `product_count?`. Category: `id` `name` `products` `product_count?`. Product: `id` `name` `description?` `category` `variants`. Variant: `sku` `name` `product` |
| pricing | quick, 5 ms | Product: `from_cents?` `on_sale?`. Variant: `price_cents` `sale_cents?` |
| recommendations | slow, 40 ms | Product: `accessories?` |
| inventory | slow, 120 ms | Product: `in_stock?`. Variant: `stock?` |
| reviews | slow, 300 ms | Product: `stars?` `review_count?` |

`from_cents` is the least that a variant sells for, using its `sale_cents` if it has one, and is null with no variants. `on_sale` says whether any variant has `sale_cents`, and `in_stock` whether any has stock above 0. Each is one lookup of the product, so a failing SKU doesn't affect it.

### Cost
A query's cost is the most values that its answer could hold, if every list were full, plus what its searches may examine. So a query can be refused although today's catalog would give it a small answer. Each object, list, text, number and boolean counts as 1, and a description as 10. Keys and paths don't count. A query over the limit, 10,000 by default, gets `too_costly`.

### Filters, order and counts
Both `products` lists and `accessories` take the arguments below. `product_count` takes all but `order`, and says how many of its owner's products match.

    query 2 { category(id: "shelter") { product_count(in_stock: true) products(in_stock: true, order: "price", first: 2) { name from_cents } } }

| Argument | Meaning | Source |
|-|-|-|
| `min_cents`, `max_cents` | bounds on `from_cents`, 0 or more | pricing |
| `min_stars` | a bound on `stars`, from 1 to 5 | reviews |
| `on_sale` | `true` or `false`, which that field must equal | pricing |
| `in_stock` | the same | inventory |
| `order: "name"` | by the name's bytes, reading A–Z as a–z | catalog |
| `order: "price"` | by `from_cents` | pricing |
| `order: "stars"` | by `stars`, and then `review_count` in the same direction | reviews |
| `scan` | the most products to examine, from 1 to 100,000, and 500 by default | |

A product must pass every filter. Bounds are inclusive, and null never passes. A leading `-`, as in `"-price"`, makes an order descending. In both directions, nulls come last, and they and other ties keep the list's own order. `skip` and `first` apply after that.

A list or count with a filter or an order is a *search*. Any other ignores `scan`.
- **Cost.** A search costs `scan` more for each different source that it uses, and the lists around it multiply that. If the unfiltered list is longer than `scan`, the field is `{"$error":"scan"}`, and examines nothing.
- **Quick and slow.** Its quick sources are asked about every product in the list, and then its slow ones, side by side, about those that passed the quick filters. If it uses a slow source, it's a slow field, and is pending until it's settled.
- **Failures.** If one of those lookups fails, the field is an error that names the first to have failed of catalog, pricing, inventory and reviews. After a quick failure it asks no slow source. An unmarked search is optional, even on a category's `products`.

### Marks
A `!` after a field's name and any arguments says that its object is no use without it, as in `price: from_cents!` or `products(order: "price")! { id }`. Spaces may come before it. It isn't part of the key, and adds nothing to the cost.

    query 3 { products { name price: from_cents! } }

If a marked field is an error, that error takes the place of its object, and if it's null, `{"$error":"missing"}` does. `false`, 0, an empty text and an empty list are values. The error spreads as a required field's does, up to the nearest list item or unmarked optional field. A list item keeps its place, so paging and `product_count` are unchanged. If several marked or required fields spoil one object, the first in the selection gives the error.

Any field but the store's own may be marked, though a mark on a required field changes nothing. An object isn't sent until its marked fields are known, and the first reply to `query` never waits for a slow source. So `query`, unlike `wait` and `cost`, only takes a mark on a slow field that's inside another. A misplaced mark is `bad_query`. For example, `query` refuses `{ products { stars! } }`, but accepts `{ products { accessories { stars! } } }`, where `accessories` stays pending until those stars are in.

## Running the server
`--max-cost N` sets the cost limit, from 1 to 100,000. The server exits with 2 for a bad option, a bad catalog or too little memory, and with 1 if it can't listen.

**Run it only for clients that you trust.** There's no sign-in or TLS, so anyone who can reach the port can read the catalog. Two addresses that don't read their replies can use up the budget for running queries for a minute, and one that floods the server with long requests can delay others by seconds.

### The catalog file
The server reads the file once, at the start. sample/catalog.json shows its form. Ids and names may have 200 bytes, and descriptions 2,000. Under `sources`, each source may have `delay_ms`, `is_down`, and `failing`, a list of the ids and SKUs whose lookups fail.

### Memory
**Give the server 1.5 × (the catalog + 60 MB for each connection).** Add 3 KB for each unit that you raise `--max-cost` by. `STET_MEMORY=2G` sets its memory, which is otherwise the container's or the machine's.

The server keeps a third of that as a margin, and shares out the rest by these sizes:
- The catalog is measured once it's loaded. Expect up to the file's size, plus 1.5 KB for each product and 1 KB for each variant. Long ids and many accessories take more.
- A connection takes 20 MB.
- A running query takes 2 KB for each unit of its cost, or 20 MB at the default limit.

If the catalog, one connection and one query at the cost limit don't fit, the server exits with 2 before it listens, and says how much to give it. Otherwise it divides what the catalog leaves:
- **Running queries get two thirds.** That sets their *budget*, which is the most that they may cost in all. It's never under the cost limit or over 500,000, and it always leaves room for one connection. One address may use half of it, or run one query that costs more. A query that finds no room within 5 s gets `busy`.
- **Connections get the rest.** A client that doesn't fit is told `full`.

The server logs the catalog's size, the connections and the budget as it starts. In this table, each product has 4 variants and a description of 500 letters.

| Products | Catalog | Memory | Connections | Budget |
|-:|-:|-:|-:|-:|
| 4 | under 1 MB | 512 MB | 5 | 116,000 |
| 20,000 | 105 MB | 512 MB | 4 | 80,000 |
| 50,000 | 240 MB | 512 MB | 1 | 34,000 |
| 110,000 | 530 MB | 512 MB | it exits | |
| 110,000 | 530 MB | 2 GB | 14 | 285,000 |
| 4 | under 1 MB | 8 GB | 232 | 500,000 |

**Loading takes two to three times the catalog's size,** for a few seconds, whatever `STET_MEMORY` says. With 50,000 products, the process peaks at about 540 MB. A container or machine needs room for that peak too, or the system may kill the server before it can say what it needs.

## What's proved
The proofs cover the reply lines that a query makes, byte for byte, and the calls that it asks for. Writing those lines to the connection, and passing those calls to the sources, are only tested. Nothing is proved about time, or about the memory that anything really takes.

**Patches**
- The lines before `done` add up to the finished answer, with nothing left pending, and no line follows `done`. If the sources give the same outcomes, that's exactly the answer of a query that waited, in whatever order and batches the outcomes arrive.
- Each patch lands on a pending place that the lines before it have delivered. So none precedes its parent or overwrites anything.

**Failures**
- If only unmarked optional fields need the lookups that fail, those fields are errors, and the rest of the answer is unchanged. Unmarked searches are such fields, and a search's error names one of the sources that it uses. If no slow field is marked, this covers every failure of a slow source.
- Once its quick and marked fields are in, an object is shown unless a required field has failed or a marked one has no value. Each field keeps its own value when an unmarked optional one beside it fails. A slow source's failure never takes the place of a whole object that was found, unless the object waits for a marked slow field.

**Marks**
- No object that the client is given has null or an error in a marked field. Nor is a marked field pending, once the lines that were sent together have been applied.
- If every marked field has a value, the finished answer is the same as without the marks, as long as the sources give the same outcomes. A mark on a required field doesn't change the answer, even if that field fails.
- Marks add nothing to the cost.

**The first reply**
- It's one `data` line, in which only slow fields can be pending. Every quick field outside those has its value, null or an error.
- For `query`, no call to a slow source starts before it. That isn't a proof that it comes as soon as it could: which quick calls it waits for is only tested, and a query may wait behind others before it begins.

**Searches**
- A search's matches are the products that pass all its filters, each as often as its list has it, sorted by its order, with ties in the list's own order. What one filter lets through, and how two products compare, are only tested.
- A page has exactly the matches from `skip` on, up to `first` of them, and `product_count` is their number. So paging gives each match once, as long as the sources give each query the same outcomes.
- A search gives no list or count unless each of its sources has answered, without failing, for every product in the list. The one exception is a slow source and a product that a quick filter has ruled out.

**Lookups and cost**
- A query's calls have fewer lookups in all than its cost.
- A query looks nothing up twice, and a call only has lookups for its own source.
- Each lookup gets the outcome that its source gave for it, and keeps it. If a call has no proper answer, all its lookups fail.
- A query only waits for a source while it has a call under way, and no more times than its cost. Then it sends `done`, unless its connection has ended, or it has failed a check or run out of memory.
- A query over the cost limit makes no lookups, and no other code reaches the sources.
- No answer holds more values than its estimate. Here a description counts as one value, and nothing is proved about an answer's bytes.
- A selection that's accepted has only its types' fields, and no object in it repeats a key.

**The rule for memory**
- At the sizes that are given under Memory, the catalog, the connections and the budget add up to at most two thirds of the memory, with at least one connection and room for one query at the limit. The least memory that it asks for is exactly the least in which those fit. Measuring the catalog, holding the server to those numbers, and that they're as large as the rule allows, are only tested.

**What's checked at run time**

A result has to belong to a call that's under way, and have an outcome for each of its lookups. If that or any other check fails, or memory runs out, the request ends with `internal` in place of `done`, and its pending fields are never filled in. Nothing proves that this doesn't happen.

## What's only tested
- **Answers.** Random queries, marks, catalogs, delays and failures are compared with a plain model. That checks the answers' contents, and that a failed required or marked field gives the right error and spoils no more than it should. It covers `from_cents`, `on_sale`, `in_stock`, and which of several failed sources a search names.
- **Other replies.** Tests check what they say, including that `done` and `stats` have exactly the calls that a query made.
- **Selections.** Tests check that selections and marks are read as written, that a mark on the store's own field is refused, and that a valid selection is accepted within the limit that `--max-cost` sets. The proofs take on trust the fields' weights, what a search costs, and which fields and searches are quick or optional.
- **Calls.** Getting to `done` depends on workers that make each call once, side by side, and pass its result back unchanged, even if the call is lost. Tests check those, that lookups are grouped into few calls, and that a search asks slow sources about no extra products.
- **The first reply.** Tests check that slow fields add no time or lookups before it, apart from the store's own lookup in the first call to the catalog. They check that a query begins at once beside 99 others, if no earlier one is waiting for its ID or for room.
- **Connections.** Tests check that a query's lines are all written, whole, in order and with no others under its ID, and that a JSON parser reads them as meant. They cover a client that closes its side, unfinished lines, many clients at once, their shared budget, slow readers, disconnects and shutdown.
- **Memory and real sizes.** Tests measure what waiting requests hold. Scripts run the built server with the largest queries, full connections, full budgets, and large or random catalogs and limits. They check that it serves everyone whom it admits and tells the rest `full`, and that it exits if it lacks memory or can't listen.

NOTES.md has the finer rules, and AGENTS.md describes the code.
