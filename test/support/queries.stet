// Queries, and parts of them, that take much memory for their cost.

// The longest name that a field can be given.
pub fn alias(n: Int) -> Text { "{n}".pad_start(32, 'a') }

// It costs almost nothing, but a query has several copies of each id.
pub fn cheap_query() -> Text {
  `{ a: product(id: "p1") { stars } b: product(id: "` + "x".repeat(16_000) + `") { id } }`
}

// Fields of the store that each name a different product, by an id of this size.
pub fn products_by_id(count: Size, id_size: Size) -> Text {
  List.filled_by(count, n => "a{n}:product(id:\"{n.zero_pad(id_size)}\")\{id}").join(" ")
}
