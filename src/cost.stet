// A query's cost is the most values that its answer could hold, whatever is in the catalog. Each
// object, list, text, number, boolean and null is one value, and a long text counts as several.
// Each lookup that a search could make counts as one more.
import ./query { Selection }

pub type Limit = Int where 1 <= it <= 100_000

pub const default_limit: Limit = 10_000

pub spec fn field_cost(selection: Selection) -> Int {
  claim result >= 1

  one = 1 + selection.children.sum(child => field_cost(child))
  selection.search.cost() + match selection.field.shape {
    :text | :number | :bool | :count => selection.field.weight()
    :one(_) | :by_id(_) => one
    :many(_) => 1 + selection.first * one
  }
}

pub spec fn object_cost(selections: [Selection]) -> Int {
  1 + selections.sum(selection => field_cost(selection))
}

// Twelve levels of full pages overflow an Int, but are far from filling an i128.
pub fn estimate(selections: [Selection]) -> i128 {
  claim result == object_cost(selections)

  var total: i128 = 1
  for selection in selections {
    one = estimate(selection.children)
    total += selection.search.cost()
    total += match selection.field.shape {
      :text | :number | :bool | :count => selection.field.weight()
      :one(_) | :by_id(_) => one
      :many(_) => 1 + one * selection.first
    }
  }

  total
}
