// Measures the kettle, and names the kind of boiling that it's doing.
import shading { mix }
import ./cells { columns }
import ./heat { step_seconds }
import ./kettle { Kettle, Tally }
import ./ledger { Ledger, gram }
import ./metal
import ./tap
import ./water

const steps_between_readings = 15

// A new stage has to last for this many readings, so that its name doesn't flicker.
const settling_readings = 5

const joules_in_a_calorie: F32 = 4.184

pub type Stage = still | shy | simmer | rolling | patchy | blanket | tamed

// In tenths of a gram.
pub data Balance { water: Int, steam: Int, vapor: Int, poured: Int }

// `watts` is the heat that's getting from the floor into the water and its steam.
pub data Reading {
  stage: Stage,
  water_degrees: F32,
  floor_degrees: F32,
  watts: F32,
  balance: Balance,
  is_full: Bool,
}

// `collapses` and `bursts` are for each second. Like `watts`, they're smoothed over a few readings.
pub type Gauges {
  last: Tally,
  last_step: Int,
  collapses: F32 = 0,
  bursts: F32 = 0,
  watts: F32? = none,
  stage: Stage = :shy,
  doubts: Int = 0,
}

pub fn Gauges.new(kettle: Kettle) -> Gauges {
  Gauges { last: kettle.tally, last_step: kettle.steps }
}

// Call this after each step. It gives a reading the first time, and then four times a second.
pub fn Gauges.read(edit self, kettle: Kettle) -> Reading? {
  if @watts is not none and kettle.steps - @last_step < steps_between_readings { return none }

  seconds = F32(kettle.steps - replace(edit @last_step, kettle.steps)) * step_seconds
  (last, now) = (replace(edit @last, kettle.tally), kettle.tally)
  @collapses = mix(@collapses, F32(now.collapses - last.collapses) / seconds, 0.35)
  @bursts = mix(@bursts, F32(now.bursts - last.bursts) / seconds, 0.35)
  latest = F32(now.delivered - last.delivered) / seconds / F32(gram) * joules_in_a_calorie
  watts = mix(@watts else latest, latest, 0.5)
  @watts = watts
  @settle_on(@stage_of(kettle, watts))

  Reading {
    stage: @stage,
    water_degrees: water.mean_temperature(kettle.books),
    floor_degrees: metal.mean_temperature(kettle.books),
    watts,
    balance: balance_of(kettle.books),
    is_full: kettle.books.water >= tap.brim,
  }
}

fn Gauges.stage_of(self, kettle: Kettle, watts: F32) -> Stage {
  covered = kettle.bottom.film.width()
  if covered > columns * 9 / 10 { return :blanket }
  if covered > columns / 10 { return :patchy }
  if @collapses + @bursts < 0.5 { return :still }
  if @collapses > @bursts * 2 { return :shy }
  if watts < 7000 or @collapses > @bursts { return :simmer }

  has_ridges = kettle.bottom.sites.any(site => site.finish == :ridged)
  if has_ridges and kettle.flame >= 80 { :tamed } else { :rolling }
}

fn Gauges.settle_on(edit self, seen: Stage) {
  @doubts = if seen == @stage { 0 } else { @doubts + 1 }
  if @doubts >= settling_readings { (@stage, @doubts) = (seen, 0) }
}

// Running totals are what's rounded, so that the figures on the page add up too.
fn balance_of(books: Ledger) -> Balance {
  claim result.water + result.steam + result.vapor == result.poured
  claim result.poured == books.poured / 100_000 and result.water == books.water / 100_000
  claim -100_000 < result.vapor * 100_000 - books.vapor < 100_000

  tenth = gram / 10
  held = books.water + books.steam.sum()
  Balance {
    water: books.water / tenth,
    steam: held / tenth - books.water / tenth,
    vapor: (held + books.vapor) / tenth - held / tenth,
    poured: books.poured / tenth,
  }
}
