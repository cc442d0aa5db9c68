# Reviews

## 2027-01-07, of a8c38db
Two bugs, and neither gives a wrong answer.

### Bugs
**1. At 512 MB, queries within the budget run out of memory and never get to `done`.**
- *Input.* Run with `STET_MEMORY=512M`. The catalog has 20,000 products, spread evenly over 8 categories, each with 4 variants and a description of 2,000 letters. Two clients, at different addresses, each send this 27 times with different IDs, all at once, and read their replies as they come. It costs 9,116.

      query 1 { categories(first: 7) { products(first: 100) { id name description } } }

- *Right answer.* Each query gets its `data` and `done`, or `busy` if there's no room. README.md asks for 512 MB, whatever the catalog, and rule 8 says that a query that has begun gets to `done`.
- *What it did.* 6 of the 54 ended with `internal`, in each of three runs, and the log said `task stopped: Memory`. The server stayed up. With 1 GB, all finished.
- *A small catalog does it too,* with two addresses that each send 25 queries:
  - With 100 products whose descriptions are 2,000 `"`, send `{ products(first: 98) { d0: description … d9: description } }`. 9 of the 50 ended with `internal`. With 640 MB, all finished.
  - With the sample catalog, begin at `category(id: "shelter")`, nest `products(first: 3)` five times with `category` between them, and select `stars` 38 times in the innermost. Give every field an alias of 32 letters. It costs 9,840. 14 of the 50 ended with `internal` after their first reply, leaving their stars pending.

**2. A slow count or list can hold up the first reply by one call to pricing.** This is minor at the usual 5 ms.
- *Input.* Use the sample catalog, with `"delay_ms": 1000` for pricing.

      query 1 { product(id: "stove") { category { products { variants { price_cents } } } } product_count(min_cents: 1, in_stock: true) }

- *Right answer.* The first reply comes after 1 s, as it does without `product_count`. NOTES.md says, "The first reply doesn't wait for a slow list's or count's lookups of products, even the quick ones."
- *What it did.* The first reply came after 2.0 s, with the count still pending. `done` listed `"pricing":[4,2]`: the count's four products, and only then the two variants.

### For the owner to decide
These are as README.md and NOTES.md say, but could hurt a user.
- **Two addresses that don't read can shut everyone else out.** Each sent 25 queries of cost 10,000 on each of three connections, and read nothing. A third address then got `busy` even for `{ product_count }`, for about a minute. There's no sign-in, so any stranger with two addresses can do it.
- **`cost` accepts a selection that `query` refuses.** `{ products { stars! } }` costs 22, and is `bad_query` for `query`. So `cost` can't be used to check a template. This belongs with the open question in NOTES.md.
- **A marked list can have nothing to show.** `{ product(id: "stove") { name variants! { sale_cents! } } }` gives the stove, with two errors for its variants, so a template still has to check each item.
- **The cost doesn't count keys or paths.** Each finished query on the sample catalog in bug 1 sent about 5 MB, nearly all of it the paths of patches.

### What I tried and found right
- 54,000 random `query` and `wait` requests on 180 random catalogs, against a model of my own. They had marks, searches, ties, failing and downed sources, the largest prices, and ids that were empty, quoted or not ASCII. The answers, the patches, the costs and the refusals all agreed.
- Misplaced marks, odd escapes, an id that looks like HTTP, 12 levels, lines of 16 KB and one byte more, and megabytes of junk after a running query.
- Catalog files that were empty of products, cut short, misspelled or had a repeated key, and one of 100,000 products.
- 50,000 requests on one connection, repeated IDs that took turns for 80 s after a half-close, a slow reader, resets during queries, an idle client, one address that held every connection, and a shutdown while busy.

## 2027-01-07, of c1ba714
Two more bugs, and neither gives a wrong answer. Both need a catalog that's large for the server's memory. Every catalog below has one category, and products with 4 variants and a description of 500 letters, unless it says otherwise.

### Bugs
**1. With a catalog that doesn't fit in its memory, the server says that it's listening, and then answers nobody.**
- *Input.* Run with `STET_MEMORY=512M` and 110,000 products, an 89 MB file. One client sends `query 1 { product_count }` or `schema 2`.
- *Right answer.* The server either answers, or says at the start that the catalog doesn't fit, and exits. README.md sets no limit on a catalog's size, and says that a client is told `full` when there's no room for it.
- *What it did.* It logged a line on its memory, printed `listening on …`, and stayed up. Clients could connect, but got no reply, `goodbye` or close in 10 s. On a like catalog, one waited 200 s and got nothing. The log kept repeating `task stopped: Memory`. A check that only connects to the port would call this server healthy.
- *Other sizes.* With descriptions of 2,000 letters, 100,000 products did it at 512 MB in each of three runs, and worked at 1 GB. 200,000 did it at 1 GB.

**2. With a large catalog, the server admits more connections than it has memory for.** Unlike the last review's bug 1, this uses under 2% of the budget.
- *Input.* Run with `STET_MEMORY=512M` and 70,000 products, a 56 MB file. Twelve clients, at different addresses, each send this 100 times with different IDs, all at once, and read their replies as they come. `xxx…` is 16,000 letters.

      query 1 { a: product(id: "p1") { stars } b: product(id: "xxx…") { id } }

- *Right answer.* Each client is told `full`, or gets `done` for all its queries. Rule 11 says that the server admits no more connections than it has memory for, even if each is full of cheap queries.
- *What it did.* It admitted all twelve, and 62 to 67 of the 1,200 queries ended with `internal`, in each of three runs. With 80,000 products, 508 did. With 100,000, all twelve connections were reset, with no reply or `goodbye`. With 50,000 products, or with 100,000 at 1 GB, all finished.

### For the owner to decide
- **Loading a catalog takes over twice the memory that holding it does, whatever `STET_MEMORY` says.** With 50,000 products, a 40 MB file, the process peaked at 536 MB and then held 265 MB. With 100,000 it peaked at over 1 GB. README.md asks for 512 MB and doesn't mention the catalog, so a container of that size would probably be killed at the start. I couldn't try one here.
- **One address can slow everyone with `cost`, which has no budget.** At 8 GB, it opened 100 connections, and on each sent 100 `cost` requests with 2,000 aliases. That took 49 s, during which another address's 7 ms query took up to 4.3 s.
- **When memory is short, a client that pauses is reset after 2 s,** and not after the minute that NOTES.md gives. The server library does that. It hit 3 of 12 clients that waited 3 s before reading, at 512 MB, with the last review's query for descriptions of `"`.
- **A blank line closes the connection** with `bad_request`, so one stray line break loses the requests after it.

### What I tried and found right
- Sources that take just under, exactly and far over 5 s, and queries that run for 72 s, past the idle limit.
- A line that arrives a byte at a time over 75 s, a client whose packets always end in mid-line, and new requests behind a minute of others that take turns.
- A client that reads at 20 KB/s for 150 s, a bad or long line behind a large reply that's read slowly, and a shutdown with 50 queries waiting for room.
- 3,600 connections that closed or reset with queries running or waiting. Afterward the whole budget was free, and memory hadn't grown.
- Bursts of up to 60,000 ordinary queries on 600 connections, and queries with 800 counts, 400 searches or 10 levels of accessories.
- A catalog reached through a link or a pipe, or with a byte order mark, fractions, bad UTF-8 or its contents twice. Also odd options, and texts that look like `$pending`.
