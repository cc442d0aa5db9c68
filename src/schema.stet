// What a query may select, and which source has each field.

// The services that hold the catalog. The first reply waits only for the quick ones.
pub table Source  | is_quick: Bool | usual_delay: Duration {
  catalog         | true           | 2ms
  pricing         | true           | 5ms
  recommendations | false          | 40ms
  inventory       | false          | 120ms
  reviews         | false          | 300ms
}

// The types of object. A query begins at the store.
pub table Kind | title: Str {
  store        | "Store"
  category     | "Category"
  product      | "Product"
  variant      | "Variant"
}

pub type Shape =
  | text
  | number
  | bool
  | count  // How many products match, of those in its owner's `products`.
  | one(Kind)
  | by_id(Kind)  // The query names the object, with the argument `id`.
  | many(Kind)   // The query chooses a page of the list, with `first` and `skip`.

pub table Field       | owner: Kind | label: Str      | shape: Shape      | source: Source   | is_optional: Bool {
  store_product       | :store      | "product"       | :by_id(:product)  | :catalog         | true
  store_products      | :store      | "products"      | :many(:product)   | :catalog         | true
  store_category      | :store      | "category"      | :by_id(:category) | :catalog         | true
  store_categories    | :store      | "categories"    | :many(:category)  | :catalog         | true
  store_count         | :store      | "product_count" | :count            | :catalog         | true
  category_id         | :category   | "id"            | :text             | :catalog         | false
  category_name       | :category   | "name"          | :text             | :catalog         | false
  category_products   | :category   | "products"      | :many(:product)   | :catalog         | false
  category_count      | :category   | "product_count" | :count            | :catalog         | true
  product_id          | :product    | "id"            | :text             | :catalog         | false
  product_name        | :product    | "name"          | :text             | :catalog         | false
  product_description | :product    | "description"   | :text             | :catalog         | true
  product_category    | :product    | "category"      | :one(:category)   | :catalog         | false
  product_variants    | :product    | "variants"      | :many(:variant)   | :catalog         | false
  product_accessories | :product    | "accessories"   | :many(:product)   | :recommendations | true
  product_stars       | :product    | "stars"         | :number           | :reviews         | true
  product_reviews     | :product    | "review_count"  | :number           | :reviews         | true
  product_from_cents  | :product    | "from_cents"    | :number           | :pricing         | true
  product_on_sale     | :product    | "on_sale"       | :bool             | :pricing         | true
  product_in_stock    | :product    | "in_stock"      | :bool             | :inventory       | true
  variant_sku         | :variant    | "sku"           | :text             | :catalog         | false
  variant_name        | :variant    | "name"          | :text             | :catalog         | false
  variant_product     | :variant    | "product"       | :one(:product)    | :catalog         | false
  variant_price       | :variant    | "price_cents"   | :number           | :pricing         | false
  variant_sale        | :variant    | "sale_cents"    | :number           | :pricing         | true
  variant_stock       | :variant    | "stock"         | :number           | :inventory       | true
}

// A slow field arrives after its object was sent, when it's too late for a failure to spoil that.
claim every field: Field { field.source.is_quick or field.is_optional }

// In the order that `schema` lists them.
pub type Argument =
  | id
  | first
  | skip
  | min_cents
  | max_cents
  | min_stars
  | on_sale
  | in_stock
  | order
  | scan

pub fn Field.takes(self, argument: Argument) -> Bool {
  match argument {
    :id => @shape is :by_id(_)
    :first | :skip => @shape is :many(_)
    :order => @shape is :many(:product)
    :min_cents | :max_cents | :min_stars | :on_sale | :in_stock | :scan =>
      @shape is :many(:product) | :count
  }
}

pub const description_weight = 10

// What one value of this field adds to a query's cost.
pub fn Field.weight(self) -> Int {
  if self is :product_description { description_weight } else { 1 }
}

// The field of a source's record that this one is read from.
pub fn Field.stored_as(self) -> Field {
  match self {
    :store_count => :store_products
    :category_count => :category_products
    else => self
  }
}

// The type of the objects in such a field, or none if it holds a plain value.
pub fn Shape.kind(self) -> Kind? {
  match self {
    :text | :number | :bool | :count => none
    :one(kind) | :by_id(kind) | :many(kind) => kind
  }
}
