# Notes

## Open questions about the spec
- **What does a failed required field spoil?** The spec only covers optional ones. Here it spoils its object, and so on upward, as far as the nearest optional field or list item.
- **May a slow field be required?** Not here. Its failure would have to take back an object that the client already has, so the schema makes every slow field optional.
- **What is a query's cost?** Here it's the most values that its answer could hold, worked out from the query alone. So a query can be refused although today's catalog would give it a small answer.

## Rules that must always hold
1. Applying all the patches to the first reply gives exactly the answer that I'd have got by waiting.
2. No patch arrives before its parent, and none changes anything that I already have.
3. A failed optional field spoils nothing around it.
4. A query over the cost limit makes no lookups.
5. No answer is larger than its estimate.
6. My quick fields never wait for a slow source.
