// Works out which of a list's products match a search, and in what order, as far as the lookups so
// far allow.
part of resolve

// The ids of all the matches, or else the value that their field has in place of them.
type Matches = all(List<Text>) | instead(Value)

type Stage = quick | slow

fn Stage.has(self, source: Source) -> Bool { source.is_quick == (self is :quick) }

// Adds the lookups that it lacks to `wanted`.
fn find_matches(search: Search, ids: [Text], known: Known, edit wanted: List<Lookup>) -> Matches {
  require not search.is_empty()
  claim match result {
    :all(matches) =>
      search_obstacle(search, ids, known) is none and matches == matches_of(search, ids, known)
    :instead(value) => search_obstacle(search, ids, known) == some(value)
  }

  claim (old wanted).is_prefix_of(wanted)
  claim if result is :instead(:pending) {
    wanted.size > (old wanted).size and (has_quick(wanted) or not search.is_quick())
  }

  claim if knows_none(known, old wanted) { knows_none(known, wanted) }
  claim adds_only(wanted, old wanted, examined(search, ids, known))

  if ids.size > search.scan { return :instead(:over_scan) }

  // The slow sources are only asked about the products that pass the quick filters.
  if examine(search, :quick, ids, known, edit wanted) is some(value) { return :instead(value) }
  passed = ids.filter(id => passes(search, :quick, id, known))
  if examine(search, :slow, passed, known, edit wanted) is some(value) { return :instead(value) }
  matches = passed.filter(id => passes(search, :slow, id, known))
  :all(if search.order is some(order) { in_order(order, matches, known) } else { matches })
}

// Returns none once this stage's sources have all answered for all these products. Until then it's
// pending, even after a failure, so that the error doesn't depend on which source answers first.
fn examine(
  search: Search,
  stage: Stage,
  ids: [Text],
  known: Known,
  edit wanted: List<Lookup>,
) -> Value? {
  claim result == stage_obstacle(search, stage, ids, known)
  claim (old wanted).is_prefix_of(wanted)
  claim (result is some(:pending)) == (wanted.size > (old wanted).size)
  claim every lookup in wanted[(old wanted).size..] {
    asked(search, stage, ids).has(lookup) and not known.has(lookup)
  }

  start = wanted.size
  sources = Source.all.filter(source => stage.has(source) and search.uses(source))
  for done, source in sources {
    invariant (old wanted).is_prefix_of(wanted)
    invariant every lookup in wanted[start..] {
      asked(search, stage, ids).has(lookup) and not known.has(lookup)
    }

    invariant wanted.size > start or every lookup in asked(search, stage, ids) {
      known.has(lookup) or not sources[..done].has(lookup.source)
    }

    spec earlier = wanted.size
    for at, id in ids {
      invariant (old wanted).is_prefix_of(wanted) and wanted.size >= earlier
      invariant every lookup in wanted[start..] {
        asked(search, stage, ids).has(lookup) and not known.has(lookup)
      }

      invariant wanted.size > start
        or every done_id in ids[..at] { known.has(Lookup { source, kind: :product, id: done_id }) }

      lookup = Lookup { source, kind: :product, id }
      if not known.has(lookup) { wanted.push(lookup) }
    }
  }

  if wanted.size > start { return :pending }
  prove sources == sources_in(search, stage)
  prove every source in sources {
    has_failed(search, source, ids, known) == fails_in(search, source, ids, known)
  }

  :failed(try sources.first_where(source => has_failed(search, source, ids, known)))
}

fn has_failed(search: Search, source: Source, ids: [Text], known: Known) -> Bool {
  Field.all.any(field => {
    field.source == source
      and search.reads(field)
      and ids.any(id => product_value(field, id, known) is :failed(_))
  })
}

fn passes(search: Search, stage: Stage, id: Str, known: Known) -> Bool {
  search.filters.all(filter => {
    not stage.has(filter.field.source)
      or filter.condition.is_met_by(product_value(filter.field, id, known))
  })
}

// What a product is sorted by: a name in lower case, or else a number and its tie breaker.
type Rank = (Text, Int, Int)

fn in_order(order: Order, ids: [Text], known: Known) -> List<Text> {
  ranks = ids.map(id => rank_of(order.key, id, known))
  ranking(ranks, order.is_descending).map(at => ids[at])
}

// Returns the positions of the ranks, in order. Ties keep their order in both directions.
fn ranking(ranks: [Rank?], is_descending: Bool) -> List<Int> {
  claim result.size == ranks.size and every at in result { 0 <= at < ranks.size }
  claim result.all_distinct(at => at)
  claim every later in 0..result.size {
    every earlier in 0..later {
      not comes_before(ranks[result[later]], ranks[result[earlier]], is_descending)
        and (result[earlier] < result[later]
          or comes_before(ranks[result[earlier]], ranks[result[later]], is_descending))
    }
  }

  ranks.sorted_indexes((a, b) => comes_before(a, b, is_descending))
}

// Returns none if the key's field is null. A null tie breaker counts as no reviews.
fn rank_of(key: SortKey, id: Str, known: Known) -> Rank? {
  match product_value(key.field, id, known) {
    :text(name) => (name.lower_ascii(), 0, 0)
    :number(number) => {
      tie = key.tie_breaker.map(field => product_value(field, id, known))
      ("", number, if tie is some(:number(count)) { count } else { 0 })
    }
    else => none
  }
}

// Nulls come last in both directions.
fn comes_before(first: Rank?, second: Rank?, is_descending: Bool) -> Bool {
  a = first else return false
  b = second else return true
  if is_descending { a > b } else { a < b }
}

// A search sees a product's plain field just as a query that selected it would.
fn product_value(field: Field, id: Str, known: Known) -> Value {
  outcome = known.get(Lookup { source: field.source, kind: :product, id }) else return :pending
  if read_field(field, none, outcome) is :leaf(value) { value } else { :null }
}
