# Notes

## Open questions about the spec
There are none.

## Rules that must always hold
1. Applying all the patches to the first reply gives exactly the answer that I'd have got by waiting.
2. No patch arrives before its parent, and none changes anything that I already have.
3. A failed optional field spoils nothing around it, unless I marked it.
4. A query over the cost limit makes no lookups.
5. No answer is larger than its estimate.
6. Once my query has begun, its first reply never waits for a slow source, and has every quick field that isn't inside a slow one. A list or count is a slow field if its filters or order use a slow source.
7. Within a query, each source is asked about an object only once, so its fields agree wherever it appears.
8. Once my query has begun, it gets to `done`, whichever calls fail, unless my connection ends first.
9. While I have fewer than 100 requests running, my id is free and the budget has room, my query begins without waiting for any other, unless a line before it is waiting for its id. Room that an earlier query is waiting for doesn't count as free.
10. If I close my sending side and keep reading, each request that I sent is answered once, with or without a last line break.
11. A server that says it's listening serves everyone whom it admits, even if each connection is full of cheap queries or of queries that wait for room. No query that has begun ends for lack of memory, whatever the catalog.
12. Paging through a list gives every match exactly once, in order, and `product_count` with the same filters is their number.
13. A failed filter or order gives an error, never a shorter or reordered list.
14. A query makes fewer lookups than its cost.
15. No object that I'm given has `null` or an error in a marked field.
16. If every marked field has a value, the finished answer is the one that I'd get without the marks.
17. A mark adds nothing to the cost, and one on a required field changes nothing.
18. A query within the cost limit that's sent alone runs, whatever the limit is.
19. The first reply doesn't wait for a lookup of products that only a slow list or count needs.
20. Once a query is over, `stats` has grown by exactly the calls and lookups that its `done` lists.

## Other rules
- A failed required field, or a marked one with no value, spoils its object, up to the nearest unmarked optional field or list item. That's so even if an optional field came from the same lookup, as `sale_cents` does beside `price_cents`.
- Every slow field is optional, unless it's marked.
- A slow list or count that's settled before its object is sent comes with that object, even in the first reply, and has no patch. That can happen when the list is empty or longer than `scan`, a quick lookup fails, or nothing passes the quick filters. For the first reply, other fields must have needed the same lookups, apart from the store's lists.
- A query's cost is its worst case, from the query alone. So it can be refused although today's catalog would give it a small answer.
- A source is quick or slow by the schema, whatever delay the catalog file gives it.
- A call to a source fails after 5 s, and isn't tried again. A source's answer of the wrong type, or without a required field, is a failure too.
- If several marked or required fields spoil one object, the first in the selection gives the error, whichever is known first.
- A marked list has a value even if all its items are errors.
- Nothing is kept between queries.
- A query has one call at a time to each source, and its slow calls wait until its quick lookups are done.
- An unknown id gives `null`, and a `skip` past the end gives an empty list.
- A list or count with a filter or an order is settled only once all the sources that it has asked have answered, even if one has already failed.
- In `query`, a slow list or count makes its quick lookups after the first reply, so it may take one more call to a source than in `wait`. The first reply always waits for the query's first call to the catalog.
- A call that turns out not to be needed is still in `done` and `stats`, though the query doesn't wait for its answer.
- An accessory that the catalog file lists twice is two entries of its list, with or without a filter or an order. Both count against `scan`.
- `min_cents` and `max_cents` have to fit in 64 bits, as prices do. A minimum above the maximum matches nothing.
- `from_cents` uses a variant's `sale_cents` even if that's above its `price_cents`. A variant with no `stock` isn't in stock, and a product with no variants is neither on sale nor in stock.
- Two fields of one object can't have the same name in the answer, even if they're the same field.
- A connection runs 100 requests at a time. The 101st, or one whose id is still in use, waits, and so do the lines after it.
- A query counts against the budget until all but 64 KB of its replies have been written.
- The number of connections is exact, so one address on the server's own machine or network can hold them all.
- One address's queries get room in the order that they came. So while a large one waits for room, a small one behind it waits too, even if it would fit.
- A client that doesn't read keeps its share of the budget until it has read nothing for a minute. If the budget is under twice the cost limit, one such client can hold most or all of it.
- When a client closes its side, whatever follows its last line break is treated exactly as if a line break had ended it. An unfinished line is never run when the connection ends in any other way: idle, reset or shutdown.
- A blank line is `bad_request`.
- A first line is only taken for HTTP if its line ending arrives. Without one, it's refused like any other bad line.
- A connection is closed after a minute without input. Then, or after a bad line or a half-close, its running requests finish first. A shutdown gives those, and the requests that have already arrived, 9 s.
- The server exits with 2 if the catalog repeats an id, names a category, accessory or source that isn't there, or has a character below U+0020 other than a tab or a line break in an id, a name or a description.
- The ids in `failing` needn't exist. Each fails for every kind of object that has it, and `""` fails the store's lists.
