// The cold tap over the kettle. It opens when it's asked to or when the water is low, and closes
// when the kettle is full.
import shading { vec2 }
import ./cells { columns, rows }
import ./currents { Currents }
import ./ledger { Ledger, Mass, gram }
import ./water

pub const nozzle = vec2(41, 46)

const lowest = 19 * columns * gram
pub const brim = 30 * columns * gram
const in_each_step = 3 * gram / 2

// The block of cells, under the nozzle, that the cold water plunges into.
const plunge_width = 4
const plunge_depth = 8

// `is_refilling` means that it's open, and opened by itself. `stream` eases between 0 and 1 as the
// tap opens and closes.
pub type Tap {
  pub readonly is_open: Bool = false,
  pub readonly is_refilling: Bool = false,
  pub readonly stream: F32 = 0,
}

pub fn Tap.new() -> Tap { Tap {} }

pub fn Tap.open(edit self) { @is_open = true }

// The water that a step lets in. It's 1.5 g if the tap is open or the water is low, up to the brim.
pub spec fn Tap.flow(self, held: Mass) -> Int {
  if held < 1064 * gram or (@is_open and held < 1680 * gram) { 1_500_000 } else { 0 }
}

pub fn Tap.step(edit self, edit books: Ledger, edit currents: Currents) {
  claim books.poured == old books.poured + (old self).flow(old books.water)
  claim books.supplied == old books.supplied
  claim @is_open == (books.poured > old books.poured)

  @is_refilling = if @is_open { @is_refilling and books.water < brim } else { books.water < lowest }
  @is_open = (@is_open or books.water < lowest) and books.water < brim
  @stream = (@stream + (if @is_open { 0.15 } else { -0.08 })).clamp(0, 1)
  if not @is_open { return }

  books.pour(in_each_step)
  make_room(edit books)
  currents.push_around((water.column_at(nozzle.x), rows - plunge_depth / 2), vec2(0, -4))
}

// The cells share new water equally, which would cool them all alike. So each is given the heat
// that keeps it as it was, by the cells that the stream has pushed warm water out of.
fn make_room(edit books: Ledger) {
  left = water.column_at(nozzle.x) - plunge_width / 2
  for cell in 0..cells.water_count {
    plunged = cells.water(left + cell % plunge_width, rows - 1 - cell / plunge_width % plunge_depth)
    books.trade(plunged, cell, books.heat[cell] * in_each_step / books.water)
  }
}
