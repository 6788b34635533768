// The boiling curve: the heat that the floor passes on, against its temperature. The kettle draws
// it as it goes, so a cook can watch it climb, peak, and fall away when a film forms.
import ./chart { Chart, Dot, bottom, left, right, top }
import ./gauges { Reading }
import ./units { Units }

var drawn = Chart()

pub fn plot(reading: Reading) {
  @drawn.plot(Dot { degrees: F64(reading.floor_degrees), kilowatts: F64(reading.watts) / 1000 })
}

pub fn clear() { @drawn = Chart() }

pub view Curve(units: Units) {
  <section>
    <h3>"Your boiling curve"</h3>
    <svg
      class="curve"
      viewBox="0 0 288 166"
      role="img"
      aria-label="The heat that's passed, against the floor's temperature"
    >
      for kilowatts in @drawn.kilowatt_lines {
        y = @drawn.y_of(F64(kilowatts))
        <line x1={left} x2={right} y1={y} y2={y}/>
        <text x={left - 6} y={y + 3} text-anchor="end">"{kilowatts}"</text>
      }
      for degrees in @drawn.degree_lines {
        x = @drawn.x_of(F64(degrees))
        <line x1={x} x2={x} y1={top} y2={bottom}/>
        <text x={x} y={bottom + 15} text-anchor="middle">{units.degrees(F64(degrees))}</text>
      }
      <text x={left - 6} y={top + 4} text-anchor="end">"kW"</text>
      <text x={(left + right) / 2} y={bottom + 30} text-anchor="middle">
        "Floor, {units.scale}"
      </text>
      for index, dot in @drawn.trail key index {
        <circle class="past" cx={@drawn.x_of(dot.degrees)} cy={@drawn.y_of(dot.kilowatts)} r="1.7"/>
      }
      if @drawn.now is some(dot) {
        <circle class="now" cx={@drawn.x_of(dot.degrees)} cy={@drawn.y_of(dot.kilowatts)} r="4"/>
      }
    </svg>
  </section>
}
