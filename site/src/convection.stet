// Heat moves through the water, and moves it: warm water rises, and takes its heat along.
import shading { vec2 }
import ./cells { columns, rows }
import ./currents { Currents }
import ./heat { in_one_step, step_seconds, tap_temperature }
import ./ledger { Ledger }
import ./water

// How quickly water gathers speed, for each degree that it's warmer than the rest.
const lift: F32 = 1.8

// The share of a difference in temperature that seeps between neighbors in a second.
const seepage: F32 = 0.5

pub fn step(edit books: Ledger, edit currents: Currents) {
  before = water.temperatures(books)
  mean = before.sum() / F32(cells.water_count)
  for row in 0..rows {
    for column in 0..columns {
      warmth = before[cells.water(column, row)] - mean
      currents.push(column, row, vec2(0, warmth * lift * step_seconds))
    }
  }

  currents.step()
  carry_heat(edit books, currents, before)
}

// Each cell trades with the one on its left, and with the one below it.
fn carry_heat(edit books: Ledger, currents: Currents, before: [F32]) {
  grams = water.share(books)
  for row in 0..rows {
    for column in 0..columns {
      cell = cells.water(column, row)
      if column > 0 {
        left = cells.water(column - 1, row)
        flow = currents.rightward(column, row)
        books.trade(left, cell, in_one_step(carried(flow, before[left], before[cell]) * grams))
      }

      if row > 0 {
        below = cells.water(column, row - 1)
        flow = currents.upward(column, row)
        books.trade(below, cell, in_one_step(carried(flow, before[below], before[cell]) * grams))
      }
    }
  }
}

// The heat that crosses from one gram of water to the next in a second. Flowing water has the
// temperature of the cell that it's leaving.
fn carried(flow: F32, from: F32, to: F32) -> F32 {
  flow * ((if flow > 0 { from } else { to }) - tap_temperature) + (from - to) * seepage
}
