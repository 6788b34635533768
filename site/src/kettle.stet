// The whole kettle, and the order in which its parts move. Nothing here needs a GPU.
import ./cells
import ./convection
import ./currents { Currents }
import ./ledger { Ledger }
import ./metal { Flame }
import ./specks { Speck }
import ./water

pub const first_flame = 35

pub type Kettle {
  pub flame: Flame = first_flame,
  pub readonly books: Ledger,
  pub readonly currents: Currents = Currents(),
  pub readonly flour: List<Speck>,
  pub readonly steps: Int = 0,
}

// It has been on the stove for a while, so nobody has to wait for the first bubbles.
pub fn Kettle.new(water_degrees: F32 = 74) -> Kettle {
  var books = Ledger()
  books.pour(water.full)
  water.preheat(edit books, water_degrees)
  metal.preheat(edit books, 116)
  Kettle { books, flour: specks.scatter(water.depth(books)) }
}

pub fn Kettle.step(edit self) {
  @steps += 1
  metal.step(edit @books, @flame)
  for column in 0..cells.columns { metal.touch_water(edit @books, column) }
  convection.step(edit @books, edit @currents)
  specks.step(edit @flour, @currents, water.depth(@books), @steps)
}
