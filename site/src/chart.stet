// The boiling curve's dots and scales. Places are in the units of its picture, with y running down.

pub const left = 30.0
pub const right = 280.0
pub const top = 8.0
pub const bottom = 132.0

// This leaves room above it for the scale's unit.
const highest_line = 24.0

const hottest = 800.0

// The lines that are added as the floor cools. It's never colder than the tap.
const cooler_lines = [70, 50, 20]

// The trail keeps this many dots, and none is added closer than `spacing` to another.
const trail_length = 250
const spacing = 3.0

pub data Dot { degrees: F64, kilowatts: F64 }

// The lines are the figures that are labeled on each scale, from the lowest up.
pub type Chart {
  pub readonly trail: List<Dot> = [],
  pub readonly now: Dot? = none,
  pub readonly degree_lines: List<Int> = [90, 100, 125, 200, 400, 700],
  pub readonly kilowatt_lines: List<Int> = [0, 10, 20],
}

pub fn Chart.new() -> Chart { Chart {} }

pub fn Chart.plot(edit self, dot: Dot) {
  @make_room_for(dot)
  @now = dot
  if @trail.any(other => @distance(other, dot) < spacing) { return }
  @trail.push(dot)
  if @trail.size > trail_length { @trail.remove(0) }
}

// A quenched floor can pass ten times the heat of any boil. So each new line doubles the last,
// which leaves an ordinary boil a good part of the scale.
fn Chart.make_room_for(edit self, dot: Dot) {
  var most = @kilowatt_lines[@kilowatt_lines.size - 1]
  while dot.kilowatts > F64(most) {
    most *= 2
    @kilowatt_lines.push(most)
  }

  for line in cooler_lines {
    coolest = @degree_lines[0]
    if dot.degrees < F64(coolest) and line < coolest { @degree_lines.insert(0, line) }
  }
}

fn Chart.distance(self, from: Dot, to: Dot) -> F64 {
  (@x_of(to.degrees) - @x_of(from.degrees)).hypot(@y_of(to.kilowatts) - @y_of(from.kilowatts))
}

pub fn Chart.x_of(self, degrees: F64) -> F64 {
  start = stretched(F64(@degree_lines[0]))
  left + (right - left) * (stretched(degrees) - start) / (stretched(hottest) - start)
}

// Each doubling of the degrees above 80 takes the same room, which spreads out those near the boil.
// Below 90, it's the mirror image of that.
fn stretched(degrees: F64) -> F64 {
  if degrees >= 90 { ((degrees - 80) / 10).ln() } else { -((100 - degrees) / 10).ln() }
}

// The lines are evenly spaced, and so are the figures between one line and the next.
pub fn Chart.y_of(self, kilowatts: F64) -> F64 {
  var bands = 0.0
  for above in 1..@kilowatt_lines.size {
    (low, high) = (F64(@kilowatt_lines[above - 1]), F64(@kilowatt_lines[above]))
    if kilowatts > low { bands = F64(above - 1) + (kilowatts - low) / (high - low) }
  }

  bottom - (bottom - highest_line) * bands / F64(@kilowatt_lines.size - 1)
}
