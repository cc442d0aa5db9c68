// Works out which of a list's products match a search, and in what order, as far as the lookups so
// far allow.
part of resolve

// The ids of all the matches, or else the value that their field has in place of them.
type Matches = all(List<Text>) | instead(Value)

type Stage = quick | slow

fn Stage.has(self, source: Source) -> Bool { source.is_quick == (self is :quick) }

// Adds the lookups that it lacks to `wanted`.
fn find_matches(search: Search, ids: [Text], known: Known, edit wanted: List<Lookup>) -> Matches {
  if ids.size > search.scan { return :instead(:too_long) }

  // The slow sources are only asked about the products that pass the quick filters.
  if examine(search, :quick, ids, known, edit wanted) is some(value) { return :instead(value) }
  passed = ids.filter(id => passes(search, :quick, id, known))
  if examine(search, :slow, passed, known, edit wanted) is some(value) { return :instead(value) }
  matches = passed.filter(id => passes(search, :slow, id, known))
  :all(if search.order is some(order) { in_order(order, matches, known) } else { matches })
}

// Returns none once this stage's sources have all answered for all these products. Until then it's
// pending, even after a failure, so that the error doesn't depend on which source answers first.
fn examine(
  search: Search,
  stage: Stage,
  ids: [Text],
  known: Known,
  edit wanted: List<Lookup>,
) -> Value? {
  start = wanted.size
  sources = Source.all.filter(source => stage.has(source) and search.uses(source))
  for source in sources {
    for id in ids {
      lookup = Lookup { source, kind: :product, id }
      if not known.has(lookup) { wanted.push(lookup) }
    }
  }

  if wanted.size > start { return :pending }
  :failed(try sources.first_where(source => has_failed(search, source, ids, known)))
}

fn has_failed(search: Search, source: Source, ids: [Text], known: Known) -> Bool {
  Field.all.any(field => {
    field.source == source
      and search.reads(field)
      and ids.any(id => product_value(field, id, known) is :failed(_))
  })
}

fn passes(search: Search, stage: Stage, id: Str, known: Known) -> Bool {
  search.filters.all(filter => {
    not stage.has(filter.field.source)
      or filter.condition.is_met_by(product_value(filter.field, id, known))
  })
}

// What a product is sorted by: a name in lower case, or else a number and its tie breaker.
type Rank = (Text, Int, Int)

// The sort is stable, so ties keep their order in both directions.
fn in_order(order: Order, ids: [Text], known: Known) -> List<Text> {
  ranks = ids.map(id => rank_of(order.key, id, known))
  ranks.sorted_indexes((a, b) => comes_before(a, b, order.is_descending)).map(at => ids[at])
}

// Returns none if the key's field is null. A null tie breaker counts as no reviews.
fn rank_of(key: SortKey, id: Str, known: Known) -> Rank? {
  match product_value(key.field, id, known) {
    :text(name) => (name.lower_ascii(), 0, 0)
    :number(number) => {
      tie = key.tie_breaker.map(field => product_value(field, id, known))
      ("", number, if tie is some(:number(count)) { count } else { 0 })
    }
    else => none
  }
}

// Nulls come last in both directions.
fn comes_before(first: Rank?, second: Rank?, is_descending: Bool) -> Bool {
  a = first else return false
  b = second else return true
  if is_descending { a > b } else { a < b }
}

// A search sees a product's plain field just as a query that selected it would.
fn product_value(field: Field, id: Str, known: Known) -> Value {
  outcome = known.get(Lookup { source: field.source, kind: :product, id }) else return :pending
  if read_field(field, none, outcome) is :leaf(value) { value } else { :null }
}
