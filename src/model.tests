// A slow, plain account of what a query's answer is, and of what a client does with its replies. It
// reads the catalog file's own records, and shares no code with the server.
import json { Tree }
import random { Rng }
import ./catalog { Behavior, Catalog, Category, Product, Variant }

pub data Pick {
  key: Text,
  label: Text,
  id: Text,
  first: Int,
  skip: Int,
  inner: List<Pick>,
  filters: Map<Text, Tree> = Map(),
  order: Text? = none,
  scan: Int? = none,
  is_marked: Bool = false,
}

fn labels_of(kind: Str) -> List<Text> {
  words = match kind {
    "store" => "product products category categories product_count"
    "category" => "id name products product_count"
    "product" => "id name description category variants accessories stars review_count "
      + "from_cents on_sale in_stock"
    else => "sku name product price_cents sale_cents stock"
  }

  words.words().map(word => copy word)
}

table kind_in(label: Str) -> Str {
  "product" or "products" or "accessories" => "product"
  "category" or "categories"               => "category"
  "variants"                               => "variant"
  else                                     => ""
}

fn is_list(label: Str) -> Bool {
  label is "products" | "accessories" | "categories" | "variants"
}

fn any_id(edit rng: Rng) -> Text { "{rng.below(5)}" }  // The kinds share ids, and "4" is no one's.

pub fn any_picks(edit rng: Rng, kind: Str, levels: Int) -> List<Pick> {
  labels = labels_of(kind).filter(label => levels > 1 or kind_in(label) == "")
  var picks = List<Pick>()
  for at in 0..=rng.below(3) {
    label = labels[rng.below(labels.size)]
    inner = if kind_in(label) == "" { [] } else { any_picks(edit rng, kind_in(label), levels - 1) }
    id = if kind == "store" and label is "product" | "category" { any_id(edit rng) } else { "" }
    pick = Pick {
      key: "{label}_{levels}{at}",  // It differs by level, so that a path's keys can't be mixed up.
      label,
      id,
      first: 1 + rng.below(3),
      skip: rng.below(4) / 3,
      inner,
    }

    takes_search = label is "products" | "accessories" | "product_count"
    picks.push(if takes_search and rng.below(2) == 0 { with_search(edit rng, pick) } else { pick })
  }

  picks
}

pub fn with_search(edit rng: Rng, take pick: Pick) -> Pick {
  for name in ["min_cents", "max_cents"] {
    if rng.below(4) == 0 { pick.filters[name] = tree_of(rng.below(5)) }
  }

  if rng.below(4) == 0 { pick.filters["min_stars"] = tree_of(1 + rng.below(5)) }
  for name in ["on_sale", "in_stock"] {
    if rng.below(4) == 0 { pick.filters[name] = :bool(rng.below(2) == 0) }
  }

  if is_list(pick.label) and rng.below(2) == 0 {
    pick.order = ["", "-"][rng.below(2)] + ["name", "price", "stars"][rng.below(3)]
  }

  pick.scan = 1 + rng.below(12)
  pick
}

// Marks about half of the fields that `query` lets have a mark, or that `wait` does if
// `allows_slow_marks`.
pub fn with_marks(
  edit rng: Rng,
  kind: Str,
  picks: [Pick],
  allows_slow_marks: Bool = false,
) -> List<Pick> {
  var marked = List<Pick>()
  for pick in picks {
    is_marked =
      kind != "store" and (allows_slow_marks or not is_slow_pick(pick)) and rng.below(2) == 0
    inner =
      with_marks(edit rng, kind_in(pick.label), pick.inner, allows_slow_marks or is_slow_pick(pick))
    marked.push(Pick { ..pick, is_marked, inner })
  }

  marked
}

// Returns this many drawn queries, each followed by the same one with marks.
pub fn any_queries(edit rng: Rng, count: Int) -> List<List<Pick>> {
  var queries = List<List<Pick>>()
  for _ in 0..count {
    picks = any_picks(edit rng, "store", 5)
    queries.extend([picks, with_marks(edit rng, "store", picks)])
  }

  queries
}

pub fn query_text(picks: [Pick]) -> Text {
  var text = "\{ "
  for pick in picks {
    text.add("{pick.key}: {pick.label}")
    var arguments = pick.filters.map((name, value) => "{name}: {value.json()}")
    if pick.id != "" { arguments.push("id: \"{pick.id}\"") }
    if is_list(pick.label) { arguments.push("first: {pick.first}, skip: {pick.skip}") }
    if pick.order is some(order) { arguments.push("order: \"{order}\"") }
    if pick.scan is some(scan) { arguments.push("scan: {scan}") }
    if not arguments.is_empty() { text.add("({arguments.join(", ")})") }
    if pick.is_marked { text.add("!") }
    text.add(if pick.inner.is_empty() { " " } else { query_text(pick.inner) })
  }

  text + "} "
}

fn maybe(edit rng: Rng) -> Int? {
  if rng.below(4) == 0 { none } else { 1 + rng.below(5) }
}

// Some products, whose sources have random delays and failures.
pub fn any_catalog(edit rng: Rng, count: Int = 4) -> Catalog {
  var shop = Catalog {
    categories: List.filled_by(2, n => Category { id: "{n}", name: "c{n}" }),
    products: [],
  }

  for n in 0..count {
    var product = Product {
      id: "{n}",
      name: ["a", "A", "b", "B", "_", "ab", "é", "É"][rng.below(8)] + "{rng.below(2)}",
      category: "{rng.below(2)}",
      stars: maybe(edit rng),
    }

    product.review_count = rng.below(4)
    product.description = maybe(edit rng).map(word => "\"d{word}\"\n")
    for _ in 0..rng.below(4) { product.accessories.push("{rng.below(4)}") }
    for v in 0..rng.below(4) {
      (sale_cents, stock) = (maybe(edit rng), maybe(edit rng).map(each => each - 1))
      product.variants.push(Variant {
        sku: "{v * count + n}",
        name: "v{v}",
        price_cents: v,
        sale_cents,
        stock,
      })
    }

    shop.products.push(product)
  }

  for source in "catalog pricing recommendations inventory reviews".words() {
    failing = Set.of(List.filled_by(rng.below(3), _ => "{rng.below(9)}"))
    shop.sources[source] = Behavior {
      delay_ms: rng.below(200),
      is_down: rng.below(20) == 0,
      failing,
    }
  }

  shop
}

fn error_of(source: Str) -> Tree { json.from_members([("$error", json.from_text(source))]) }

// Returns the answer for one object, as if every source replied at once.
pub fn answer(shop: Catalog, kind: Str, id: Str, picks: [Pick]) -> Tree {
  var members = List<(Str, Tree)>()
  for pick in picks {
    is_optional = kind == "store"
      or not sources_used(pick).is_empty()
      or pick.label is "description" | "accessories" | "stars" | "review_count" | "sale_cents"
        | "stock" | "from_cents" | "on_sale" | "in_stock" | "product_count"
    member = field_of(shop, kind, if pick.id == "" { id } else { pick.id }, pick)
    if member.get("$error") is not none and (pick.is_marked or not is_optional) { return member }
    if member is :null and pick.is_marked { return error_of("missing") }
    members.push((pick.key, member))
  }

  json.from_members(members)
}

table source_of(label: Str) -> Str {
  "price_cents" or "sale_cents" => "pricing"
  "from_cents" or "on_sale"     => "pricing"
  "accessories"                 => "recommendations"
  "stock" or "in_stock"         => "inventory"
  "stars" or "review_count"     => "reviews"
  else                          => "catalog"
}

fn is_failing(shop: Catalog, source: Str, id: Str) -> Bool {
  shop.sources[source].is_down or shop.sources[source].failing.has(id)
}

fn field_of(shop: Catalog, kind: Str, id: Str, pick: Pick) -> Tree {
  source = source_of(pick.label)
  if is_failing(shop, source, id) { return error_of(source) }

  stored = matches(shop, kind, id, pick)
  if pick.label == "product_count" and stored is :list(links) { return tree_of(links.size) }
  if pick.inner.is_empty() or stored is :null | :object(_) { return stored }
  follow = link_answers(shop, pick, if stored is :list(links) { links } else { [stored] })
  if not is_list(pick.label) { return follow[0] }
  :list(copy follow[min(pick.skip, follow.size)..min(pick.skip + pick.first, follow.size)])
}

// In the order in which their failures are named.
fn sources_used(pick: Pick) -> List<Text> {
  var used = pick.filters.map((name, _) => source_for_argument(name))
  if pick.order is some(order) { used.push(source_for_argument(order.trim_prefix("-"))) }
  "catalog pricing inventory reviews".words().filter(each => used.has(each)).map(each => copy each)
}

table source_for_argument(word: Str) -> Str {
  "in_stock"             => "inventory"
  "min_stars" or "stars" => "reviews"
  "name"                 => "catalog"
  else                   => "pricing"
}

// Returns a field as it's stored, but with only the ids that match its search, or with its error.
fn matches(shop: Catalog, kind: Str, id: Str, pick: Pick) -> Tree {
  label = if pick.label == "product_count" { "products" } else { pick.label[..] }
  stored = stored_value(shop, kind, id, label)
  if sources_used(pick).is_empty() { return stored }

  :list(links) = stored else panic("only a list has a search")
  if links.size > (pick.scan else 500) { return error_of("scan") }
  var products = links.flat_map(link => shop.products.filter(each => each.id == link.as_text()))
  for slow in [false, true] {
    sources = sources_used(pick).filter(source => is_slow(source) == slow)
    for source in sources {
      if products.any(each => is_failing(shop, source, each.id)) { return error_of(source) }
    }

    for name, value in pick.filters {
      if sources.has(source_for_argument(name)) {
        products.retain(each => passes(each, name, value))
      }
    }
  }

  if pick.order is some(order) { products = ordered(products, order) }
  tree_of(products.map(each => each.id))
}

// Puts each product in turn after all those that it doesn't beat.
fn ordered(products: [Product], order: Str) -> List<Product> {
  var placed = List<Product>(), nulls = List<Product>()
  for product in products {
    own = sort_key(product, order) else {
      nulls.push(product)
      continue
    }

    at = placed.find_where(other => {
      theirs = sort_key(other, order) else panic("the nulls are kept apart")
      if order.starts_with("-") { theirs < own } else { own < theirs }
    })

    placed.insert(at else placed.size, product)
  }

  placed + nulls
}

fn sort_key(product: Product, order: Str) -> List<Int>? {
  match order.trim_prefix("-") {
    "name" => product.name.bytes.map(byte => Int(byte) + if byte is 'A'..='Z' { 32 } else { 0 })
    "price" => [try least_price(product)]
    else => [try product.stars, product.review_count]
  }
}

fn passes(product: Product, filter: Str, value: Tree) -> Bool {
  bound = value.as_int() else return product_value(product, filter) == value
  if filter == "min_stars" { return product.stars is some(stars) and bound <= stars }
  cents = least_price(product) else return false
  if filter == "min_cents" { bound <= cents } else { cents <= bound }
}

pub fn is_slow(source: Str) -> Bool { source is "recommendations" | "inventory" | "reviews" }

fn is_slow_pick(pick: Pick) -> Bool {
  is_slow(source_of(pick.label)) or sources_used(pick).any(source => is_slow(source))
}

pub fn without_slow_fields(picks: [Pick]) -> List<Pick> {
  picks
    .filter(pick => not is_slow_pick(pick))
    .map(pick => Pick { ..pick, inner: without_slow_fields(pick.inner) })
}

// Whether a slow field that isn't inside another has a mark.
pub fn marks_outer_slow_field(picks: [Pick]) -> Bool {
  picks.any(pick => if is_slow_pick(pick) {
    pick.is_marked
  } else {
    marks_outer_slow_field(pick.inner)
  })
}

// Returns what the first reply shows of a whole answer: every quick field, and no slow one. A slow
// search that the quick sources have settled may be there too, so that's taken from `shown`.
pub fn first_reply(whole: Tree, picks: [Pick], shown: Tree) -> Tree {
  if whole is :list(items) {
    :list(seen) = shown else panic("a list is missing")
    return :list(List.filled_by(items.size, at => first_reply(items[at], picks, seen[at])))
  }

  if whole is not :object(_) or whole.get("$error") is not none { return whole }

  var members = List<(Str, Tree)>()
  for pick in picks {
    (final, seen) = (whole.at(pick.key).tree(), shown.at(pick.key).tree())
    is_early = seen == final and could_need_no_slow_lookup(final)
    member = if is_slow(source_of(pick.label))
        or (sources_used(pick).any(source => is_slow(source)) and not is_early) {
      json.from_members([("$pending", Tree.bool(true))])
    } else {
      first_reply(final, pick.inner, seen)
    }

    members.push((pick.key, member))
  }

  json.from_members(members)
}

fn could_need_no_slow_lookup(search: Tree) -> Bool {
  search.json() is "[]" | "0"
    or ["scan", "catalog", "pricing"].any(cause => search == error_of(cause))
}

// Adds the key `who` to each object, so that an answer says which object is where.
pub fn with_ids(picks: [Pick]) -> List<Pick> {
  picks.map(pick => {
    if pick.inner.is_empty() { return pick }
    label = if pick.label == "variants" { "sku" } else { "id" }
    who = Pick { key: "who", label, id: "", first: 1, skip: 0, inner: [] }
    Pick { ..pick, inner: with_ids(pick.inner) + [who] }
  })
}

// Returns an answer that has ids, with an error in each field that this source has for this id,
// and in each search that asks about it. `faulty` is the catalog in which that lookup fails.
pub fn with_errors(
  healthy: Tree,
  kind: Str,
  picks: [Pick],
  faulty: Catalog,
  source: Str,
  id: Str,
) -> Tree {
  if healthy is :list(items) {
    return :list(items.map(item => with_errors(item, kind, picks, faulty, source, id)))
  }

  if healthy is not :object(_) or healthy.get("$error") is not none { return healthy }
  var members = List<(Str, Tree)>()
  who = healthy.at("who").as_text() else ""
  for pick in picks {
    is_lost = if source_of(pick.label) == source {
      who == id
    } else {
      sources_used(pick).has(source) and field_of(faulty, kind, who, pick) == error_of(source)
    }

    member = if is_lost {
      error_of(source)
    } else {
      before = healthy.at(pick.key).tree()
      with_errors(before, kind_in(pick.label), pick.inner, faulty, source, id)
    }

    members.push((pick.key, member))
  }

  json.from_members(members)
}

fn link_answers(shop: Catalog, pick: Pick, links: [Tree]) -> List<Tree> {
  links.map(
    link => answer(shop, kind_in(pick.label), link.as_text() else panic("an id"), pick.inner)
  )
}

fn tree_of<T: json.Json>(value: T) -> Tree { json.parse(json.encode(value)).tree() }

// Returns a field as the catalog file has it, with ids in place of objects.
fn stored_value(shop: Catalog, kind: Str, id: Str, label: Str) -> Tree {
  if kind == "store" {
    ids = if kind_in(label) == "product" {
      shop.products.map(each => each.id)
    } else {
      shop.categories.map(each => each.id)
    }

    return if is_list(label) { tree_of(ids) } else if ids.has(id) { :text(id) } else { :null }
  }

  for category in shop.categories {
    if kind != "category" or category.id != id { continue }
    return match label {
      "id" => :text(id)
      "name" => :text(category.name)
      else => tree_of(shop.products.filter(each => each.category == id).map(each => each.id))
    }
  }

  for product in shop.products {
    if kind == "product" and product.id == id { return product_value(product, label) }
    for variant in product.variants {
      if kind == "variant" and variant.sku == id { return variant_value(product, variant, label) }
    }
  }

  panic("every link leads to an object")
}

fn product_value(product: Product, label: Str) -> Tree {
  match label {
    "id" => :text(product.id)
    "name" => :text(product.name)
    "description" => tree_of(product.description)
    "category" => :text(product.category)
    "variants" => tree_of(product.variants.map(variant => variant.sku))
    "accessories" => tree_of(product.accessories)
    "stars" => tree_of(product.stars)
    "from_cents" => tree_of(least_price(product))
    "on_sale" =>
      :bool(product.variants.count(variant => variant.sale_cents is none) < product.variants.size)
    "in_stock" => :bool(product.variants.sum(variant => variant.stock else 0) > 0)
    else => tree_of(product.review_count)
  }
}

fn least_price(product: Product) -> Int? {
  var least: Int? = none
  for variant in product.variants {
    price: Int = if variant.sale_cents is some(cents) { cents } else { variant.price_cents }
    if price <= (least else price) { least = price }
  }

  least
}

fn variant_value(product: Product, variant: Variant, label: Str) -> Tree {
  match label {
    "sku" => :text(variant.sku)
    "name" => :text(variant.name)
    "product" => :text(product.id)
    "price_cents" => tree_of(variant.price_cents)
    "sale_cents" => tree_of(variant.sale_cents)
    else => tree_of(variant.stock)
  }
}

fn fill(edit place: Tree, path: [Tree], value: Tree) {
  [step, ..] = path else {
    expect place.json() == `{"$pending":true}`
    place = value
    return
  }

  if edit place is :list(items) {
    return fill(edit items[step.as_int() else panic("not an index")], path[1..], value)
  }

  key = step.as_text() else panic("not a key")
  expect place.edit_at([key], member => {
    fill(edit member, path[1..], value)
    true
  }) == true
}

// Returns what a client builds from one query's replies. Each patch has to land on a pending field
// that the client already has, and nothing may be pending at `done`.
pub fn assemble(lines: [Str]) -> Tree {
  replies = lines.map(line => json.parse(line).tree())
  expect replies[0].at("type").text() == "data"
  expect replies[replies.size - 1].at("type").text() == "done"

  var page = replies[0].at("data").tree()
  for patch in replies[1..replies.size - 1] {
    fill(edit page, patch.list_at("path") else panic("not a patch"), patch.at("data").tree())
  }

  expect not page.json().contains("$pending")
  page
}

// Whether a page is the expected one, apart from places that have an error from these sources.
pub fn matches_but_for(sources: [Text], page: Tree, expected: Tree) -> Bool {
  if page == expected or sources.any(source => page == error_of(source)) { return true }
  match (page, expected) {
    (:list(items), :list(right)) => all_match_but_for(sources, items, right)
    (:object(fields), :object(right)) =>
      fields.names == right.names and all_match_but_for(sources, fields.values, right.values)
    else => false
  }
}

fn all_match_but_for(sources: [Text], parts: [Tree], expected: [Tree]) -> Bool {
  parts.size == expected.size
    and every at in 0..parts.size { matches_but_for(sources, parts[at], expected[at]) }
}

// Whether each marked field of each object in the answer has a value.
pub fn has_marked_values(page: Tree, picks: [Pick]) -> Bool {
  if page is :list(items) { return items.all(item => has_marked_values(item, picks)) }
  if page is not :object(_) or page.get("$error") is not none { return true }
  picks.all(pick => {
    member = page.at(pick.key).tree()
    has_value = member is not :null and member.get("$error") is none
    (has_value or not pick.is_marked) and has_marked_values(member, pick.inner)
  })
}

pub fn value_count(tree: Tree) -> Int {
  match tree {
    :list(items) => 1 + items.sum(item => value_count(item))
    :object(fields) if tree.get("$error") is none =>
      1 + fields.values.sum(each => value_count(each))
    else => 1
  }
}
