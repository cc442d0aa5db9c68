# Catalog Fields on Demand

A catalog server that answers nested field selections over TCP. SPEC.md describes it.
