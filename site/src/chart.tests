// The floor is never colder than the tap, and a full flame can't get it to 800 degrees. A floor of
// scratches that's quenched all at once can't pass 240 kilowatts.
data Figures { degrees: Degrees, watts: Watts }
type Degrees = Int where 20 <= it < 800
type Watts = Int where 0 <= it <= 300_000

fn plotted(readings: [Figures]) -> Chart {
  var chart = Chart()
  for figures in readings {
    chart.plot(Dot { degrees: F64(figures.degrees), kilowatts: F64(figures.watts) / 1000 })
  }

  chart
}

// What a cook would read a height as, from the labeled lines above and below it.
fn kilowatts_at(chart: Chart, y: F64) -> F64? {
  lines = chart.kilowatt_lines.map(line => (F64(line), chart.y_of(F64(line))))
  above = try lines[1..].find_where(line => line.1 <= y)
  (low, high) = (lines[above], lines[above + 1])
  low.0 + (high.0 - low.0) * (y - low.1) / (high.1 - low.1)
}

test "every dot is inside the plot, where the scales say" (first: Figures, rest: List<Figures>) {
  chart = plotted([first] + rest)
  newest = chart.now else panic("nothing was plotted")
  expect newest.degrees == F64((rest.last() else first).degrees)
  for dot in chart.trail + [newest] {
    (x, y) = (chart.x_of(dot.degrees), chart.y_of(dot.kilowatts))
    expect left <= x <= right and top <= y <= bottom
    expect kilowatts_at(chart, y) is some(read) and (read - dot.kilowatts).abs() < 0.001

    // No other temperature has the same place, and it's on the right side of each labeled one.
    expect x < chart.x_of(dot.degrees + 1) and F64(chart.degree_lines[0]) <= dot.degrees
    for line in chart.degree_lines {
      expect (x < chart.x_of(F64(line))) == (dot.degrees < F64(line))
    }
  }
}

test "an ordinary boil keeps a third of the scale, however much heat follows" (
  rest: List<Figures>,
) {
  chart = plotted(rest)
  highest = chart.y_of(F64(chart.kilowatt_lines.max() else 0))
  ordinary = bottom - chart.y_of(20)
  expect ordinary * 3.001 > bottom - highest and bottom - highest > 100
  if rest.all(figures => figures.watts <= 20_000) { expect ordinary > 100 }
}
