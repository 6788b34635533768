// Measures the kettle for the panel, and holds what it says steady from one reading to the next.
import shading { mix }
import ./balance { Balance }
import ./cells { columns }
import ./heat { nearly_boiling, step_seconds }
import ./kettle { Kettle, Tally }
import ./ledger { gram }
import ./metal { Flame }
import ./signs { Signs }
import ./stages { Measures, Stage, stage_of }
import ./tap
import ./units { Units }
import ./warming
import ./water

const steps_between_readings = 15

// A new stage or sign has to last for this many readings, so that the panel's words don't flicker.
const settling_readings = 5

// Bubbles have stopped collapsing, or bursting, once this many readings in a row have found none.
const pause_readings = 4

// After the tap shuts, its cold water counts for this many steps, or until it's nearly boiling.
const chill_steps = 600

// Dough counts as cold while it's more than this many degrees below the water.
const cold_dough_gap: F32 = 10

const joules_in_a_calorie: F32 = 4.184

// The tap's cold water is coming in at the cook's asking or because the water was low, or it
// lately has.
pub type Chill = pouring | refilling | lingering

// What the kettle has in it. The bagels are `gone` once a batch has been lifted out.
pub type BagelState = baked | raw | gone

// `watts` is the heat that's getting from the floor into the water and its steam, which is none
// while the water is the hotter of the two.
pub data Reading {
  stage: Stage,
  signs: Signs,
  chill: Chill?,
  bagel_state: BagelState,
  is_dough_cold: Bool,
  is_bursting: Bool,
  flame: Flame,
  scratches: Int,
  ridges: Int,
  water_degrees: F32,
  floor_degrees: F32,
  watts: F32,
  grams: Balance,
  ounces: Balance,
  is_full: Bool,
}

// `doubts` counts the readings in a row that have seen something other than what's `shown`.
data Settled<T> { shown: T, doubts: Size = 0 }

fn Settled.see<T: Equal + Copy>(edit self, take seen: T) {
  @doubts = if seen == @shown { 0 } else { @doubts + 1 }
  if @doubts >= settling_readings { (@shown, @doubts) = (seen, 0) }
}

// How often bubbles end in some way. It's smoothed over a few readings, and is 0 after a pause.
data Rate { each_second: F32 = 0, idle_readings: Size = 0 }

fn Rate.see(edit self, count: Int, seconds: F32) {
  @idle_readings = if count > 0 { 0 } else { @idle_readings + 1 }
  is_paused = @idle_readings >= pause_readings
  @each_second = if is_paused { 0 } else { mix(@each_second, F32(count) / seconds, 0.35) }
}

// `watts` is smoothed too.
pub type Gauges {
  last: Tally,
  last_step: Int,
  collapses: Rate = Rate {},
  bursts: Rate = Rate {},
  watts: F32? = none,
  stage: Settled<Stage> = Settled { shown: :shy },
  signs: Settled<Signs>,
  chill_steps_left: Size = 0,
}

pub fn Gauges.new(kettle: Kettle) -> Gauges {
  Gauges { last: kettle.tally, last_step: kettle.steps, signs: Settled { shown: Signs(kettle) } }
}

// Call this after each step. It gives a reading the first time, and then four times a second.
pub fn Gauges.read(edit self, kettle: Kettle) -> Reading? {
  claim if result is some(reading) {
    every units: Units { reading.balance(units).is_true_of(kettle.books, units) }
  }

  claim if kettle.steps - old @last_step >= 15 { result is not none }

  // No more than four readings in a row give a name that the kettle belies, and none is the first
  // to give it.
  claim if result is some(reading) { reading.stage == @stage.shown } else { @stage == old @stage }
  claim if result is some(reading) and belies(kettle, reading.stage) {
    0 < @stage.doubts == old @stage.doubts + 1
      and @stage.doubts <= 4
      and reading.stage == old @stage.shown
  }

  // A pour can begin and end between two readings.
  chill = @follow_tap(kettle)
  if @watts is not none and kettle.steps - @last_step < steps_between_readings { return none }

  seconds = F32(kettle.steps - replace(edit @last_step, kettle.steps)) * step_seconds
  (last, now) = (replace(edit @last, kettle.tally), kettle.tally)
  @collapses.see(now.collapses - last.collapses, seconds)
  @bursts.see(now.bursts - last.bursts, seconds)
  latest = F32(now.delivered - last.delivered) / seconds / F32(gram) * joules_in_a_calorie
  watts = mix(@watts else latest, latest, 0.5)
  @watts = watts
  water_degrees = water.mean_temperature(kettle.books)
  (collapses, bursts) = (@collapses.each_second, @bursts.each_second)
  @stage.see(stage_of(kettle, Measures { watts, water_degrees, collapses, bursts }, @stage.shown))
  @signs.see(Signs(kettle))

  Reading {
    stage: @stage.shown,
    signs: @signs.shown,
    chill,
    bagel_state: bagel_state_of(kettle),
    is_dough_cold: has_wet_dough_below(kettle, water_degrees - cold_dough_gap),
    is_bursting: bursts > 0,
    flame: kettle.flame,
    scratches: kettle.bottom.count(:scratched),
    ridges: kettle.bottom.count(:ridged),
    water_degrees,
    floor_degrees: metal.mean_temperature(kettle.books),
    watts: max(watts, 0),
    grams: Balance(kettle.books, :metric),
    ounces: Balance(kettle.books, :customary),
    is_full: kettle.books.water >= tap.brim,
  }
}

fn bagel_state_of(kettle: Kettle) -> BagelState {
  if kettle.batch is not none { return :raw }
  if kettle.floating.is_empty() { :gone } else { :baked }
}

fn has_wet_dough_below(kettle: Kettle, degrees: F32) -> Bool {
  if kettle.batch is none { return false }
  for piece, bagel in kettle.floating {
    is_colder = warming.temperature(kettle.books.dough[piece]) < degrees
    if is_colder and bagel.wetness != :dry { return true }
  }

  false
}

fn Gauges.follow_tap(edit self, kettle: Kettle) -> Chill? {
  if kettle.cold_tap.is_open {
    @chill_steps_left = chill_steps
    return if kettle.cold_tap.is_refilling { :refilling } else { :pouring }
  }

  if @chill_steps_left == 0 or water.mean_temperature(kettle.books) >= nearly_boiling {
    @chill_steps_left = 0
    return none
  }

  @chill_steps_left -= 1
  :lingering
}

pub fn Reading.balance(self, units: Units) -> Balance {
  if units == :metric { @grams } else { @ounces }
}

// ## For the claims

// Ten bubbles aren't still, lifeless water is nothing else, and cool or quiet water isn't a boil.
spec fn belies(kettle: Kettle, stage: Stage) -> Bool {
  if stage == :still { return kettle.swarm.bubbles.size >= 10 }
  if stage is (:rolling | :roaring) { return falls_short(kettle) }
  kettle.swarm.bubbles.is_empty() and every column in 0..columns {
    kettle.bottom.sites[column].made == 0 and not kettle.bottom.film.covers(column)
  }
}

spec fn falls_short(kettle: Kettle) -> Bool {
  not (water.mean_temperature(kettle.books) >= 95 and kettle.swarm.bubbles.size >= 30)
}

// Whatever came before, water that has fallen short for 90 steps, or a second and a half, isn't
// called a rolling or a roaring boil. `kettles` has the kettle after each of those steps. Nothing
// calls this. It would be a proof fn, if one could edit the gauges.
fn lemma_short_water_is_no_boil(before: Gauges, kettles: [Kettle]) -> Stage {
  proved require kettles.size >= 90 and before.last_step < kettles[0].steps
  proved require every k, kettle in kettles {
    kettle.steps == kettles[0].steps + k and falls_short(kettle)
  }

  claim result is not (:rolling | :roaring)

  var gauges = copy before
  first = kettles[0].steps
  for k, kettle in kettles {
    // A reading is never overdue, and each one since the first step has doubted the boil.
    invariant gauges.last_step < first + k
    invariant k == 0 or first + k - gauges.last_step <= 15
    invariant if gauges.stage.shown is (:rolling | :roaring) and gauges.last_step >= first {
      gauges.last_step - first < 15 * gauges.stage.doubts <= 60
    }

    _ = gauges.read(kettle)
  }

  gauges.stage.shown
}
