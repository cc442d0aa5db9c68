# Reviews

## 2027-01-07, of a8c38db
Two bugs, and neither gives a wrong answer.

### Bugs
**1. At 512 MB, queries within the budget run out of memory and never get to `done`.**
- *Input.* Run with `STET_MEMORY=512M`. The catalog has 20,000 products, spread evenly over 8 categories, each with 4 variants and a description of 2,000 letters. Two clients, at different addresses, each send this 27 times with different IDs, all at once, and read their replies as they come. It costs 9,116.

      query 1 { categories(first: 7) { products(first: 100) { id name description } } }

- *Right answer.* Each query gets its `data` and `done`, or `busy` if there's no room. README.md asks for 512 MB, whatever the catalog, and rule 8 says that a query that has begun gets to `done`.
- *What it did.* 6 of the 54 ended with `internal`, in each of three runs, and the log said `task stopped: Memory`. The server stayed up. With 1 GB, all finished.
- *A small catalog does it too,* with two addresses that each send 25 queries:
  - With 100 products whose descriptions are 2,000 `"`, send `{ products(first: 98) { d0: description … d9: description } }`. 9 of the 50 ended with `internal`. With 640 MB, all finished.
  - With the sample catalog, begin at `category(id: "shelter")`, nest `products(first: 3)` five times with `category` between them, and select `stars` 38 times in the innermost. Give every field an alias of 32 letters. It costs 9,840. 14 of the 50 ended with `internal` after their first reply, leaving their stars pending.

**2. A slow count or list can hold up the first reply by one call to pricing.** This is minor at the usual 5 ms.
- *Input.* Use the sample catalog, with `"delay_ms": 1000` for pricing.

      query 1 { product(id: "stove") { category { products { variants { price_cents } } } } product_count(min_cents: 1, in_stock: true) }

- *Right answer.* The first reply comes after 1 s, as it does without `product_count`. NOTES.md says, "The first reply doesn't wait for a slow list's or count's lookups of products, even the quick ones."
- *What it did.* The first reply came after 2.0 s, with the count still pending. `done` listed `"pricing":[4,2]`: the count's four products, and only then the two variants.

### For the owner to decide
These are as README.md and NOTES.md say, but could hurt a user.
- **Two addresses that don't read can shut everyone else out.** Each sent 25 queries of cost 10,000 on each of three connections, and read nothing. A third address then got `busy` even for `{ product_count }`, for about a minute. There's no sign-in, so any stranger with two addresses can do it.
- **`cost` accepts a selection that `query` refuses.** `{ products { stars! } }` costs 22, and is `bad_query` for `query`. So `cost` can't be used to check a template. This belongs with the open question in NOTES.md.
- **A marked list can have nothing to show.** `{ product(id: "stove") { name variants! { sale_cents! } } }` gives the stove, with two errors for its variants, so a template still has to check each item.
- **The cost doesn't count keys or paths.** Each finished query on the sample catalog in bug 1 sent about 5 MB, nearly all of it the paths of patches.

### What I tried and found right
- 54,000 random `query` and `wait` requests on 180 random catalogs, against a model of my own. They had marks, searches, ties, failing and downed sources, the largest prices, and ids that were empty, quoted or not ASCII. The answers, the patches, the costs and the refusals all agreed.
- Misplaced marks, odd escapes, an id that looks like HTTP, 12 levels, lines of 16 KB and one byte more, and megabytes of junk after a running query.
- Catalog files that were empty of products, cut short, misspelled or had a repeated key, and one of 100,000 products.
- 50,000 requests on one connection, repeated IDs that took turns for 80 s after a half-close, a slow reader, resets during queries, an idle client, one address that held every connection, and a shutdown while busy.
