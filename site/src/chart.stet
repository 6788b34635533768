// The boiling curve's dots and scales. Places are in the units of its picture, with y running down.

pub const left = 30.0
pub const right = 280.0
pub const top = 8.0
pub const bottom = 132.0

const coolest = 90.0
const hottest = 800.0
const most_kilowatts = 24.0

// The trail keeps this many dots, and none is added closer than `spacing` to another.
const trail_length = 250
const spacing = 3.0

pub data Dot { degrees: F64, kilowatts: F64 }

// The lines are the figures that are labeled on each scale, from the lowest up.
pub type Chart {
  pub readonly trail: List<Dot> = [],
  pub readonly now: Dot? = none,
  pub readonly degree_lines: List<Int> = [100, 125, 200, 400, 700],
  pub readonly kilowatt_lines: List<Int> = [0, 10, 20],
}

pub fn Chart.new() -> Chart { Chart {} }

pub fn Chart.plot(edit self, dot: Dot) {
  @now = dot
  if @trail.any(other => @distance(other, dot) < spacing) { return }
  @trail.push(dot)
  if @trail.size > trail_length { @trail.remove(0) }
}

fn Chart.distance(self, from: Dot, to: Dot) -> F64 {
  (@x_of(to.degrees) - @x_of(from.degrees)).hypot(@y_of(to.kilowatts) - @y_of(from.kilowatts))
}

// Each doubling of the degrees above 80 takes the same room, which spreads out those near the boil.
pub fn Chart.x_of(self, degrees: F64) -> F64 {
  stretch = ((degrees.clamp(coolest, hottest) - 80) / (coolest - 80)).ln()
  left + (right - left) * stretch / ((hottest - 80) / (coolest - 80)).ln()
}

pub fn Chart.y_of(self, kilowatts: F64) -> F64 {
  bottom - (bottom - top) * (kilowatts / most_kilowatts).clamp(0, 1)
}
