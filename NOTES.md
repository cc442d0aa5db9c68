# Notes

## Open questions about the spec
There are none.

## Rules that must always hold
1. Applying all the patches to the first reply gives exactly the answer that I'd have got by waiting. No patch arrives before its parent, and none changes anything that I already have.
2. A failed optional field spoils nothing around it, unless I marked it.
3. A query over the cost limit makes no lookups. Any other makes fewer lookups than its cost, and its answer is no larger than that estimate.
4. The first reply to `query` has every quick field that isn't inside a slow one. Once my query has begun, that reply never waits for a slow source, or for a lookup of products that only a slow list or count needs.
5. Within a query, each source is asked about an object only once, so its fields agree wherever it appears.
6. A server that says it's listening serves everyone whom it admits, whatever its catalog and cost limit, and even if each connection is full of cheap queries or of queries that wait for room. A query within the limit runs if it's sent alone. Once a query has begun, it never ends for lack of memory, and gets to `done` whichever calls fail, unless its connection ends first.
7. While I have fewer than 100 requests running, my id is free and the budget has room, my query begins without waiting for any other, unless a line before it is waiting for its id. Room that an earlier query is waiting for doesn't count as free.
8. If I close my sending side and keep reading, each request that I sent is answered once, with or without a last line break.
9. Paging through a list gives every match exactly once, in order, and `product_count` with the same filters is their number. A failed filter or order gives an error, never a shorter or reordered list.
10. No object that I'm given has `null` or an error in a marked field.
11. A mark adds nothing to the cost, and one on a required field changes nothing. If every marked field has a value, the finished answer is the one that I'd get without the marks.
12. Once a query is over, `stats` has grown by exactly the calls and lookups that its `done` lists.

## Other rules

### Answers
- An unknown id gives `null`, and a `skip` past the end gives an empty list.
- Two fields of one object can't have the same name in the answer, even if they're the same field.
- A failed required field spoils its object even if an optional field came from the same lookup, as `sale_cents` does beside `price_cents`.
- A marked list has a value even if all its items are errors.
- `from_cents` uses a variant's `sale_cents` even if that's above its `price_cents`. A variant with no `stock` isn't in stock, and a product with no variants is neither on sale nor in stock.

### Searches
- `min_cents` and `max_cents` have to fit in 64 bits, as prices do. A minimum above the maximum matches nothing.
- An accessory that the catalog file lists twice is two entries of its list, with or without a filter or an order. Both count against `scan`.
- A search is settled only once all the sources that it has asked have answered, even if one has already failed.
- In `query`, a slow search makes its quick lookups after the first reply, so it may take one more call to a source than in `wait`. The first reply always waits for the query's first call to the catalog.
- A slow search that's settled before its object is sent comes with that object, even in the first reply, and has no patch. That can happen when the list is empty or longer than `scan`, a quick lookup fails, or nothing passes the quick filters. For the first reply, other fields must have needed the same lookups, apart from the store's lists.

### Calls to the sources
- A source is quick or slow by the schema, whatever delay the catalog file gives it.
- A query has one call at a time to each source, and its slow calls wait until its quick lookups are done. Nothing is kept between queries.
- A call fails after 5 s, and isn't tried again. A source's answer of the wrong type, or without a required field, is a failure too.
- A call that turns out not to be needed is still in `done` and `stats`, though the query doesn't wait for its answer.

### The budget
- A query counts against the budget until all but 64 KB of its replies have been written. So a client that doesn't read keeps its share until it has read nothing for a minute. If the budget is under twice the cost limit, one such client can hold most or all of it.
- One address's queries get room in the order that they came. So while a large one waits for room, a small one behind it waits too, even if it would fit.

### Connections
- The number of connections is exact, so one address on the server's own machine or network can hold them all.
- A connection's 101st request, or one whose id is still in use, waits, and so do the lines after it.
- When a client closes its side, whatever follows its last line break is treated exactly as if a line break had ended it. An unfinished line is never run when the connection ends in any other way: idle, reset or shutdown.
- A blank line is `bad_request`.
- A first line is only taken for HTTP if its line ending arrives. Without one, it's refused like any other bad line.
- A connection is closed after a minute without input. Then, or after a bad line or a half-close, its running requests finish first. A shutdown gives those, and the requests that have already arrived, 9 s.

### The catalog file
- The server exits with 2 if the catalog repeats an id, names a category, accessory or source that isn't there, or has a character below U+0020 other than a tab or a line break in an id, a name or a description.
- The ids in `failing` needn't exist. Each fails for every kind of object that has it, and `""` fails the store's lists.
