import ./helpers { ledger_at }

test "the water's figures add up in ounces, even where each one rounded alone wouldn't" {
  // These are 55.2778 oz of water, and 0.0159 oz each of steam and vapor.
  var books = ledger_at(20)
  books.warm(0, 1_000_000_000)
  books.boil(0, 0, 450_000)
  books.evaporate(0, 450_000)
  expect Balance(books, :customary) == Balance { water: 5527, steam: 2, vapor: 1, poured: 5530 }
  expect Balance(books, :metric) == Balance { water: 15671, steam: 4, vapor: 5, poured: 15680 }
}
