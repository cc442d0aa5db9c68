// Builds the catalogs that the scripts serve.
import io
import json
import /src/catalog { Behavior, Catalog, Category, Product, Variant }

pub const file_name = "catalog.json"

const sample_file: [u8] = embed "../../sample/catalog.json"

pub fn sample() -> Catalog { json.decode<Catalog>(sample_file) }

// The next server to start loads this one.
pub fn save(contents: Catalog) { io.save(file_name, json.encode(contents)) }

pub fn with_delay(take contents: Catalog, source: Str, delay_ms: Int) -> Catalog {
  contents.sources.get_or_insert(source, Behavior {}).delay_ms = delay_ms
  contents
}

// A catalog whose products are all alike, and are spread evenly over its categories.
pub data Shop {
  products: Size,
  categories: Size = 1,
  variants: Size = 4,
  accessories: Size = 0,
  id_size: Size = 0,  // Ids and SKUs are padded to this.
  name: Text = "n",
  description: Text? = "d".repeat(500),
  stars: Int? = 3,
  failing: Size = 0,  // how many ids, of no product, the reviews are set to fail for
}

pub fn Shop.catalog(self) -> Catalog {
  reviews = Behavior { failing: Set.of(List.filled_by(@failing, n => "x{n}")) }
  Catalog {
    sources: Map.of_pairs([("reviews", reviews)]),
    categories: List.filled_by(@categories, n => Category { id: "c{n}", name: "c" }),
    products: List.filled_by(@products, n => @product(n)),
  }
}

fn Shop.product(self, n: Int) -> Product {
  Product {
    id: @product_id(n),
    name: @name,
    description: @description,
    category: "c{n % @categories}",
    accessories: List.filled_by(@accessories, a => @product_id(n + 1 + a)),
    stars: @stars,
    variants: List.filled_by(@variants, v => Variant {
      sku: "s{n}-{v}".pad_end(@id_size),
      name: @name,
      price_cents: 1,
    }),
  }
}

fn Shop.product_id(self, n: Int) -> Text { "p{n % @products}".pad_end(@id_size) }

// 2,000 products, each of which has the next as its accessory. The first 100 have full pages of
// variants, and the longest descriptions. The reviews take 4 s.
pub fn full_pages() -> Catalog {
  small = Shop { products: 2000, variants: 1, accessories: 1, description: "\"", stars: none }
  large = Shop { ..small, variants: 100, description: "\"".repeat(2000) }
  var contents = small.catalog()
  for n, edit product in contents.products {
    if n < 100 { product = large.product(n) }
    product.name = "Product {n}"
    for v, edit variant in product.variants { variant.stock = v }
  }

  with_delay(contents, "reviews", 4000)
}
