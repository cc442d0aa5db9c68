// The catalog file, and how its contents are divided among the sources.
import json { Json }
import ./lookups { Datum, Lookup, Record, store_id }
import ./schema { Field, Kind, Source }

// A text may have this many bytes for each unit of its field's weight, so the cost limit bounds the
// bytes in an answer too.
const bytes_per_weight = 200

// JSON takes six bytes for most control characters, and at most doubles any other text.
fn fits(text: Str, weight: u8) -> Bool {
  text.size <= Int(weight) * bytes_per_weight
    and text.bytes.all(byte => byte >= ' ' or byte is '\n' | '\r' | '\t')
}

type Id = Text where fits(it, 1), "must be at most 200 bytes, with no control characters"
type Name = Text where fits(it, 1), "must be at most 200 bytes, with no control characters"

type Description = Text
  where fits(it, schema.description_weight),
    "must be at most 2000 bytes, with no control characters"

type Count = Int where it >= 0
type Stars = Int where 1 <= it <= 5
type Milliseconds = Int where 0 <= it <= 3_600_000

pub data Category { id: Id, name: Name }

pub data Variant {
  sku: Id,
  name: Name,
  price_cents: Count,
  sale_cents: Count? = none,
  stock: Count? = none,
}

pub data Product {
  id: Id,
  name: Name,
  description: Description? = none,
  category: Id,
  accessories: List<Id> = [],
  stars: Stars? = none,
  review_count: Count = 0,
  variants: List<Variant> = [],
}

// How a simulated source differs from its usual self.
pub data Behavior {
  delay_ms: Milliseconds? = none,
  is_down: Bool = false,
  failing: Set<Text> = Set(),  // the ids and SKUs whose lookups fail
}

pub data Catalog is Json {
  sources: Map<Text, Behavior> = Map(),
  categories: List<Category>,
  products: List<Product>,
}

pub type Records = Map<Lookup, Record>

pub data Inconsistent { message: Text }

pub Inconsistent is Shown {
  fn text(self) -> Text { @message }
}

// Returns the records of all the sources. Fails if an id is repeated or refers to nothing.
pub fn Catalog.records(self) -> Records fails Inconsistent {
  var records = Records()
  put(edit records, store_id, :store_categories, :links(@categories.map(each => each.id)))
  put(edit records, store_id, :store_products, :links(@products.map(each => each.id)))
  for category in @categories { add_category(edit records, category) }
  for product in @products { add_product(edit records, product) }
  for product in @products {
    for accessory in product.accessories { check_exists(records, :product, accessory) }
  }

  records
}

fn add_category(edit records: Records, category: Category) {
  id = category.id
  check_is_new(records, :category, id)
  put(edit records, id, :category_id, :text(id))
  put(edit records, id, :category_name, :text(category.name))
  put(edit records, id, :category_products, :links([]))
}

fn add_product(edit records: Records, product: Product) {
  id = product.id
  check_is_new(records, :product, id)
  check_exists(records, :category, product.category)
  put(edit records, id, :product_id, :text(id))
  put(edit records, id, :product_name, :text(product.name))
  put(edit records, id, :product_description, product.description.map(text => Datum.text(text)))
  put(edit records, id, :product_category, :link(product.category))
  put(edit records, id, :product_variants, :links(product.variants.map(each => each.sku)))
  put(edit records, id, :product_accessories, :links(product.accessories.map(each => each)))
  put(edit records, id, :product_stars, product.stars.map(stars => Datum.number(stars)))
  put(edit records, id, :product_reviews, :number(product.review_count))
  add_variant_summary(edit records, id, product.variants)
  for variant in product.variants { add_variant(edit records, id, variant) }

  edit category = records[lookup_of(:category_products, product.category)]
  :links(siblings) = edit category[:category_products] else panic("add_category makes this list")
  siblings.push(id)
}

// These are in the product's own records, so each takes one lookup, and no SKU's failure affects
// it.
fn add_variant_summary(edit records: Records, id: Str, variants: [Variant]) {
  least = variants.map(variant => variant.sale_cents else variant.price_cents).min()
  is_on_sale = variants.any(variant => variant.sale_cents is not none)
  is_in_stock = variants.any(variant => variant.stock is some(stock) and stock > 0)
  put(edit records, id, :product_from_cents, least.map(cents => Datum.number(cents)))
  put(edit records, id, :product_on_sale, :bool(is_on_sale))
  put(edit records, id, :product_in_stock, :bool(is_in_stock))
}

fn add_variant(edit records: Records, product_id: Str, variant: Variant) {
  sku = variant.sku
  check_is_new(records, :variant, sku)
  put(edit records, sku, :variant_sku, :text(sku))
  put(edit records, sku, :variant_name, :text(variant.name))
  put(edit records, sku, :variant_product, :link(product_id))
  put(edit records, sku, :variant_price, :number(variant.price_cents))
  put(edit records, sku, :variant_sale, variant.sale_cents.map(cents => Datum.number(cents)))
  put(edit records, sku, :variant_stock, variant.stock.map(stock => Datum.number(stock)))
}

fn lookup_of(field: Field, id: Str) -> Lookup {
  Lookup { source: field.source, kind: field.owner, id }
}

fn put(edit records: Records, id: Str, field: Field, take datum: Datum?) {
  edit record = records.get_or_insert(lookup_of(field, id), Record())
  if take datum is some(value) { record[field] = value }
}

fn exists(records: Records, kind: Kind, id: Str) -> Bool {
  records.has(Lookup { source: :catalog, kind, id })
}

fn check_is_new(records: Records, kind: Kind, id: Str) {
  if exists(records, kind, id) {
    fail Inconsistent { message: "{kind.name} {id} is listed twice" }
  }
}

fn check_exists(records: Records, kind: Kind, id: Str) {
  if not exists(records, kind, id) { fail Inconsistent { message: "there's no {kind.name} {id}" } }
}

// Returns each source's behavior. Fails if the file names a source that doesn't exist.
pub fn Catalog.behaviors(self) -> Map<Source, Behavior> fails Inconsistent {
  for name, _ in @sources {
    if Source.from_name(name) is none { fail Inconsistent { message: "there's no source {name}" } }
  }

  Map.of(Source.all, source => (source, @sources.get(source.name) else Behavior {}))
}
