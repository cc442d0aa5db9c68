# Notes

## Open questions about the spec
- **What does a failed required field spoil?** The spec only covers optional ones. Here it spoils its object, and so on upward, as far as the nearest optional field or list item.
- **Can an optional field fail alone if a required one has the same source?** Not if the whole lookup fails, since both come from it. If pricing fails for a variant, `sale_cents` is just an error in place, unless `price_cents` is selected beside it, whose own failure spoils the variant.
- **May a slow field be required?** Not here. Its failure would have to take back an object that the client already has, so the schema makes every slow field optional.
- **What is a query's cost?** Here it's the most values that its answer could hold, worked out from the query alone. So a query can be refused although today's catalog would give it a small answer.
- **Should clients that don't read be cut off sooner?** Their queries keep their share of the budget until they have read nothing for a minute. So two addresses can use it all up, and others then get `busy`. The alternative is to drop such clients when room is short, which would drop honest slow ones too.
- **May a quick query wait behind slow ones?** Here it does if its connection already runs eight, or if the budget is used up, so rule 6 only holds once a query has begun. The alternative is to refuse it at once.
- **Should a last line without a line break be answered?** Here it's dropped without a reply when the client closes its side. The alternatives are to run it, or to send `bad_request`.

## Rules that must always hold
1. Applying all the patches to the first reply gives exactly the answer that I'd have got by waiting.
2. No patch arrives before its parent, and none changes anything that I already have.
3. A failed optional field spoils nothing around it.
4. A query over the cost limit makes no lookups.
5. No answer is larger than its estimate.
6. Once my query has begun, its first reply never waits for a slow source, and has every quick field that isn't inside a slow one.
7. Within a query, each source is asked about an object only once, so its fields agree wherever it appears.
8. Once my query has begun, it gets to `done`, whichever calls fail, unless my connection ends first.

## Other rules
- A source is quick or slow by the schema, whatever delay the catalog file gives it.
- A call to a source fails after 5 s, and isn't tried again. A source's answer of the wrong type, or without a required field, is a failure too.
- If several required fields of an object fail, the error names the source of the first one in the selection.
- Nothing is kept between queries.
- A query has one call at a time to each source, and its slow calls wait until its quick lookups are done.
- An unknown id gives `null`, and a `skip` past the end gives an empty list.
- Two fields of one object can't have the same name in the answer, even if they're the same field.
- A connection runs 8 requests at a time. A ninth, or one whose id is still in use, waits, and so do the lines after it.
- Running queries may cost 500,000 in all, and 250,000 for one address. A query counts until all but 64 KB of its replies have been written, and one that finds no room within 5 s gets `busy`.
- A connection is closed after a minute without input. Then, or after a bad line or a half-close, its running requests finish first. A shutdown gives those, and the requests that have already arrived, 9 s.
- The server exits with 2 if the catalog repeats an id, names a category, accessory or source that isn't there, or has a character below U+0020 other than a tab or a line break in an id, a name or a description.
- The ids in `failing` needn't exist. Each fails for every kind of object that has it, and `""` fails the store's lists.
