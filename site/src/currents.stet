// How the water moves. It's kept as the spin at each corner of the cells, from which a stream
// function follows. The flow through a cell's side is the difference between that side's two ends,
// so as much water enters each cell as leaves it.
//
// Places and speeds here are counted in cells.
import shading { Vec2, mix, vec2 }
import ./cells { Column, Row, columns, rows }
import ./heat { step_seconds }

const stride = columns + 1
const corner_count = stride * (rows + 1)

// The share of its spin that the water loses in a second.
const drag: F32 = 0.45

// Heat can't be carried steadily by water that crosses more than half a cell in a step.
pub const top_speed: F32 = 24

const relaxing_rounds = 4
const over_relaxation: F32 = 1.75

pub type Currents { spin: List<F32>, stream: List<F32> }
  where spin.size == corner_count and stream.size == corner_count

pub fn Currents.new() -> Currents {
  Currents { spin: List.filled(corner_count, 0), stream: List.filled(corner_count, 0) }
}

// The flow into a cell through its left side.
pub fn Currents.rightward(self, column: Column, row: Row) -> F32 {
  @stream[(row + 1) * stride + column] - @stream[row * stride + column]
}

// The flow into a cell through its bottom.
pub fn Currents.upward(self, column: Column, row: Row) -> F32 {
  @stream[row * stride + column] - @stream[row * stride + column + 1]
}

// The velocity at a place in the kettle, allowing for cells that aren't square.
pub fn Currents.flow_at(self, at: Vec2, depth: F32) -> Vec2 {
  cell_size = vec2(1, depth / F32(rows))
  @velocity(at / cell_size) * cell_size
}

fn Currents.velocity(self, at: Vec2) -> Vec2 {
  vec2(
    sample(@stream, at.x, at.y + 0.5) - sample(@stream, at.x, at.y - 0.5),
    sample(@stream, at.x - 0.5, at.y) - sample(@stream, at.x + 0.5, at.y),
  )
}

// Shoves the water in one cell, which sets it turning on either side.
pub fn Currents.push(edit self, column: Column, row: Row, shove: Vec2) {
  corner = row * stride + column
  @spin[corner] += (shove.y - shove.x) / 2
  @spin[corner + 1] -= (shove.y + shove.x) / 2
  @spin[corner + stride] += (shove.y + shove.x) / 2
  @spin[corner + stride + 1] -= (shove.y - shove.x) / 2
}

// Shoves a cell and the eight around it.
pub fn Currents.push_around(edit self, center: (Column, Row), shove: Vec2) {
  for row in max(center.1 - 1, 0)..min(center.1 + 2, rows) {
    for column in max(center.0 - 1, 0)..min(center.0 + 2, columns) { @push(column, row, shove) }
  }
}

pub fn Currents.step(edit self) {
  @carry_spin()
  for _ in 0..relaxing_rounds { @relax() }
  @limit_speed()
}

// Each corner takes the spin from just upstream of it. Those on the walls have none.
fn Currents.carry_spin(edit self) {
  var carried: List<F32> = List.filled(corner_count, 0)
  for row in 1..rows {
    for column in 1..columns {
      corner = row * stride + column
      x = F32(column) - (@stream[corner + stride] - @stream[corner - stride]) * step_seconds / 2
      y = F32(row) - (@stream[corner - 1] - @stream[corner + 1]) * step_seconds / 2
      carried[corner] = sample(@spin, x, y) * (1 - drag * step_seconds)
    }
  }

  @spin = carried
}

// The stream changes little in a step, so a few rounds from the last answer keep up with it.
fn Currents.relax(edit self) {
  for row in 1..rows {
    for column in 1..columns {
      corner = row * stride + column
      beside = @stream[corner - 1] + @stream[corner + 1]
      above_and_below = @stream[corner - stride] + @stream[corner + stride]
      settled = (beside + above_and_below + @spin[corner]) / 4
      @stream[corner] = mix(@stream[corner], settled, over_relaxation)
    }
  }
}

fn Currents.limit_speed(edit self) {
  var fastest = top_speed
  for row in 0..rows {
    for column in 0..columns {
      fastest = max(fastest, max(@rightward(column, row).abs(), @upward(column, row).abs()))
    }
  }

  if fastest == top_speed { return }
  for corner in 0..corner_count {
    @spin[corner] *= top_speed / fastest
    @stream[corner] *= top_speed / fastest
  }
}

fn sample(corners: [F32], x: F32, y: F32) -> F32 {
  (column, row) = (x.to_int_clamped(0, columns - 1), y.to_int_clamped(0, rows - 1))
  (across, up) = ((x - F32(column)).clamp(0, 1), (y - F32(row)).clamp(0, 1))
  corner = row * stride + column
  below = mix(corners[corner], corners[corner + 1], across)
  above = mix(corners[corner + stride], corners[corner + stride + 1], across)
  mix(below, above, up)
}
