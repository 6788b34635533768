// Where the water is, in the rounded figures that the panel shows.
import ./ledger { Ledger }
import ./units { Units }

// In notches, which are tenths of a gram or hundredths of an ounce.
pub data Balance { water: Int, steam: Int, vapor: Int, poured: Int }

// Running totals are what's rounded, so that the figures on the page add up too.
pub fn Balance.new(books: Ledger, units: Units) -> Balance {
  claim result.is_true_of(books, units)

  held = books.water + books.steam.sum()
  Balance {
    water: units.notches(books.water),
    steam: units.notches(held) - units.notches(books.water),
    vapor: units.notches(held + books.vapor) - units.notches(held),
    poured: units.notches(books.poured),
  }
}

// The figures add up, none is negative, and each is within a notch of the ledger's.
pub spec fn Balance.is_true_of(self, books: Ledger, units: Units) -> Bool {
  @water + @steam + @vapor == @poured
    and units.rounds_down_to(books.poured, @poured)
    and units.rounds_down_to(books.water, @water)
    and units.is_near(books.steam.sum(), @steam)
    and units.is_near(books.vapor, @vapor)
    and min(@steam, @vapor) >= 0
}
