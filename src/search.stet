// The filters and order of a list or a count of products, and what they need from the sources.
import ./schema { Field, Source }
import ./value { Value }

pub const max_scan = 100_000
const default_scan = 500

pub type Scan = Int where 1 <= it <= max_scan

pub type Condition = at_least(Int) | at_most(Int) | equals(Bool)

// A condition on one of a product's fields.
pub data Filter { field: Field, condition: Condition }

// What a list can be ordered by. Products that are equal in `field` go by `tie_breaker`.
pub table SortKey | field: Field        | tie_breaker: Field? {
  name            | :product_name       | none
  price           | :product_from_cents | none
  stars           | :product_stars      | :product_reviews
}

// A tie breaker takes no lookup of its own.
claim every key: SortKey {
  if key.tie_breaker is some(field) { field.source == key.field.source }
}

pub data Order { key: SortKey, is_descending: Bool }

pub data Search {
  filters: List<Filter> = [],
  order: Order? = none,
  scan: Scan = default_scan,  // the most products that it may examine
}

// Null meets no condition.
pub fn Condition.is_met_by(self, value: Value) -> Bool {
  match self {
    :at_least(least) => value is :number(number) and number >= least
    :at_most(most) => value is :number(number) and number <= most
    :equals(wanted) => value is :bool(truth) and truth == wanted
  }
}

pub fn Search.add_filter(edit self, field: Field, condition: Condition) {
  @filters.push(Filter { field, condition })
}

// Whether it leaves its list as it is, and so examines nothing.
pub fn Search.is_empty(self) -> Bool { @filters.is_empty() and @order is none }

pub fn Search.reads(self, field: Field) -> Bool {
  @filters.any(filter => filter.field == field)
    or (@order is some(order) and (order.key.field == field or order.key.tie_breaker == field))
}

pub fn Search.uses(self, source: Source) -> Bool {
  @filters.any(filter => filter.field.source == source)
    or (@order is some(order) and order.key.field.source == source)
}

pub fn Search.is_quick(self) -> Bool {
  @is_empty() or Source.all.all(source => source.is_quick or not @uses(source))
}

// The most lookups that it can make, which it adds to its field's cost.
pub fn Search.cost(self) -> Int { @scan * Source.all.count(source => @uses(source)) }
