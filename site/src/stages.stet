// Names the kind of boiling that the kettle is doing at one moment. The gauges then wait for a name
// to settle before the panel shows it.
import ./cells { columns }
import ./kettle { Kettle }

pub type Stage = still | shy | simmer | rolling | roaring | patchy | blanket

// A film has to cover more columns than these to be named.
const patchy_width = columns / 10
const blanket_width = columns * 9 / 10

// Water is quiet if fewer bubbles than this end in a second.
const quiet_endings: F32 = 0.5

// Water that holds this many bubbles isn't still, even if it's quiet.
const lively_bubbles = 10

// Bubbles are shy if more than this many collapse for each one that bursts.
const shy_collapses: F32 = 2

// A rolling or a roaring boil needs all of these.
const rolling_watts: F32 = 7000
const rolling_degrees: F32 = 95
const rolling_bubbles = 30

// Over a floor that has a ridge, a boil roars from this flame up.
const roaring_flame = 80

// What the gauges have measured. `collapses` and `bursts` are how many there are in a second.
pub data Measures { watts: F32, water_degrees: F32, collapses: F32, bursts: F32 }

// The first stage that fits is the one, and a simmer is any bubbling that fits no other. `shown` is
// the stage that the panel has now.
pub fn stage_of(kettle: Kettle, measures: Measures, shown: Stage) -> Stage {
  covered = kettle.bottom.film.width()
  if covered > blanket_width { return :blanket }
  if covered > patchy_width { return :patchy }
  if is_still(kettle, measures, shown) { return :still }
  if is_shy(measures) { return :shy }
  if not is_boiling(kettle, measures) { return :simmer }
  if is_roaring(kettle) { :roaring } else { :rolling }
}

fn is_quiet(measures: Measures) -> Bool { measures.collapses + measures.bursts < quiet_endings }

// The rates take a moment to die down, so water that has no life in it is still whatever they say.
fn is_still(kettle: Kettle, measures: Measures, shown: Stage) -> Bool {
  afloat = kettle.swarm.bubbles.size
  is_lifeless = afloat == 0
    and kettle.bottom.film.width() == 0
    and kettle.bottom.sites.all(site => site.made == 0)

  // A slow simmer keeps its name between one burst and the next.
  is_lively = afloat >= lively_bubbles or (afloat > 0 and shown == :simmer)
  is_lifeless or (is_quiet(measures) and not is_lively)
}

fn is_shy(measures: Measures) -> Bool {
  not is_quiet(measures) and measures.collapses > measures.bursts * shy_collapses
}

// No one sign is enough. A hot floor can pass plenty of heat to cool water, and a few bubbles can
// all reach the top.
fn is_boiling(kettle: Kettle, measures: Measures) -> Bool {
  not is_quiet(measures)
    and measures.bursts >= measures.collapses
    and measures.watts >= rolling_watts
    and measures.water_degrees >= rolling_degrees
    and kettle.swarm.bubbles.size >= rolling_bubbles
}

fn is_roaring(kettle: Kettle) -> Bool {
  kettle.bottom.count(:ridged) > 0 and kettle.flame >= roaring_flame
}
