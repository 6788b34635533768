// The boiling curve: the heat that the floor passes on, against its temperature. The kettle draws
// it as it goes, so a cook can watch it climb, peak, and fall away when a film forms.
import ./gauges { Reading }

const left = 30.0
const right = 280.0
const top = 8.0
const bottom = 132.0

const coolest = 90.0
const hottest = 800.0
const most_kilowatts = 24.0

// The trail keeps this many dots, and none is closer than `spacing` to another.
const trail_length = 250
const spacing = 3.0

data Dot { x: F64, y: F64 }

var trail: List<Dot> = []
var now: Dot? = none

// Each doubling of the degrees above 80 takes the same room, which spreads out those near the boil.
fn x_of(degrees: F64) -> F64 {
  stretch = ((degrees.clamp(coolest, hottest) - 80) / (coolest - 80)).ln()
  left + (right - left) * stretch / ((hottest - 80) / (coolest - 80)).ln()
}

fn y_of(kilowatts: F64) -> F64 {
  bottom - (bottom - top) * (kilowatts / most_kilowatts).clamp(0, 1)
}

pub fn plot(reading: Reading) {
  dot = Dot { x: x_of(F64(reading.floor_degrees)), y: y_of(F64(reading.watts) / 1000) }
  @now = dot
  if @trail.any(other => (other.x - dot.x).hypot(other.y - dot.y) < spacing) { return }
  @trail.push(dot)
  if @trail.size > trail_length { @trail.remove(0) }
}

pub fn clear() { @trail = [] }

pub view Curve() {
  <section>
    <h3>"Your boiling curve"</h3>
    <svg
      class="curve"
      viewBox="0 0 288 166"
      role="img"
      aria-label="The heat that's passed, against the floor's temperature"
    >
      for kilowatts in [0, 10, 20] {
        y = y_of(F64(kilowatts))
        <line x1={left} x2={right} y1={y} y2={y}/>
        <text x={left - 6} y={y + 3} text-anchor="end">"{kilowatts}"</text>
      }
      for degrees in [100, 125, 200, 400, 700] {
        x = x_of(F64(degrees))
        <line x1={x} x2={x} y1={top} y2={bottom}/>
        <text x={x} y={bottom + 14} text-anchor="middle">"{degrees}"</text>
      }
      <text x={left - 6} y={top + 4} text-anchor="end">"kW"</text>
      <text x={(left + right) / 2} y={bottom + 30} text-anchor="middle">"Floor, °C"</text>
      for index, dot in @trail key index { <circle class="past" cx={dot.x} cy={dot.y} r="1.7"/> }
      if @now is some(dot) { <circle class="now" cx={dot.x} cy={dot.y} r="4"/> }
    </svg>
  </section>
}
