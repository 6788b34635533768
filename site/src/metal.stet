// The heat in the kettle's floor. Each cell takes it from the flame, trades it with its neighbors,
// and gives it to the water that touches it.
import ./cells { Column, columns }
import ./heat { in_one_step, tap_temperature }
import ./ledger { Ledger, gram }
import ./water

// How far the gas is turned up, in percent.
pub type Flame = Int where 0 <= it <= 100

// The calories that warm one cell by a degree.
const capacity: F32 = 0.7

// The calories a second that a full flame gives to a cell.
const full_flame: F32 = 80

// These are in calories a second, for each degree of difference.
const through_metal: F32 = 12
const into_water: F32 = 0.9

// Metal that's this far above the room's temperature radiates all that a full flame gives it.
const hottest: F32 = 780

const hottest_when_wet: F32 = 155

pub fn temperature(books: Ledger, column: Column) -> F32 {
  tap_temperature + F32(books.heat[cells.metal(column)]) / (capacity * F32(gram))
}

// The temperature of a cell that has this heat, exactly and in thousandths of a degree.
pub spec fn thousandths(held: Int) -> Int { 20_000 + held / 700 }

// Water chills the skin of the metal that it touches, however hot that is within.
pub fn wet_temperature(books: Ledger, column: Column) -> F32 {
  min(temperature(books, column), hottest_when_wet)
}

// Only a film lets the metal get this hot.
pub fn is_overheated(books: Ledger, column: Column) -> Bool {
  temperature(books, column) > hottest_when_wet
}

pub fn mean_temperature(books: Ledger) -> F32 {
  var sum: F32 = 0
  for column in 0..columns { sum += temperature(books, column) }
  sum / F32(columns)
}

pub fn hottest_column(books: Ledger) -> Column {
  var found: Column = 0
  for column in 1..columns {
    if temperature(books, column) > temperature(books, found) { found = column }
  }

  found
}

pub fn total_heat(books: Ledger) -> Int { books.heat[cells.metal(0)..].sum() }

pub fn preheat(edit books: Ledger, degrees: F32) {
  for column in 0..columns {
    books.warm(cells.metal(column), heat.of((degrees - tap_temperature) * capacity))
  }
}

// The heat that the flame gives to the first `width` columns in one step.
pub spec fn supply(flame: Flame, width: Int) -> Int {
  require 0 <= width <= columns

  range_list(0, width).sum(column => in_one_step(from_flame(column, flame)))
}

pub fn step(edit books: Ledger, flame: Flame) {
  claim books.supplied == old books.supplied + supply(flame, columns)
  claim if flame == 0 { books.supplied == old books.supplied }
  claim books.poured == old books.poured

  before = List.filled_by(columns, column => temperature(books, column))
  for column in 0..columns {
    cell = cells.metal(column)
    radiated = full_flame * ((before[column] - tap_temperature) / hottest).powi(3)
    books.warm(cell, in_one_step(from_flame(column, flame)))
    books.cool(cell, in_one_step(radiated))
    if column > 0 {
      difference = before[column] - before[column - 1]
      books.trade(cell, cells.metal(column - 1), in_one_step(difference * through_metal))
    }
  }
}

// The flame is a little stronger in the middle.
fn from_flame(column: Column, flame: Flame) -> F32 {
  claim if flame == 0 { result == 0 }

  off_center = (F32(column) + 0.5) / F32(columns) * 2 - 1
  full_flame * F32(flame) / 100 * (1.1 - 0.3 * off_center * off_center)
}

// Trades heat between a cell of metal and the water on it.
pub fn touch_water(edit books: Ledger, column: Column) {
  above = cells.water(column, 0)
  difference = wet_temperature(books, column) - water.temperature(books, above)
  books.trade(cells.metal(column), above, in_one_step(difference * into_water))
}
