{
  "sources": {
    "inventory": {"failing": ["tent-3"]},
    "pricing": {"failing": ["stove-xl"]}
  },
  "categories": [
    {"id": "shelter", "name": "Shelter"},
    {"id": "kitchen", "name": "Camp kitchen"}
  ],
  "products": [
    {
      "id": "tent",
      "name": "Ridge tent",
      "description": "A three-season tent that one person can pitch.",
      "category": "shelter",
      "accessories": ["pegs", "tarp"],
      "stars": 5,
      "review_count": 212,
      "variants": [
        {"sku": "tent-2", "name": "Two people", "price_cents": 24900, "stock": 14},
        {"sku": "tent-3", "name": "Three people", "price_cents": 29900, "sale_cents": 25900, "stock": 3}
      ]
    },
    {
      "id": "pegs",
      "name": "Alloy pegs",
      "category": "shelter",
      "variants": [{"sku": "pegs-8", "name": "Set of 8", "price_cents": 1200, "stock": 240}]
    },
    {
      "id": "tarp",
      "name": "Ground tarp",
      "category": "shelter",
      "accessories": ["pegs"],
      "stars": 4,
      "review_count": 37,
      "variants": [{"sku": "tarp-m", "name": "Medium", "price_cents": 3500, "stock": 0}]
    },
    {
      "id": "stove",
      "name": "Pocket stove",
      "description": "Boils a litre in four minutes.",
      "category": "kitchen",
      "stars": 4,
      "review_count": 88,
      "variants": [
        {"sku": "stove-s", "name": "Solo", "price_cents": 4500, "stock": 31},
        {"sku": "stove-xl", "name": "Group", "price_cents": 7900, "stock": 6}
      ]
    }
  ]
}
