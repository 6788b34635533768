import shading { vec2 }
import ./gauges { Gauges, Reading }
import ./hand { Hand, Tool }
import ./kettle { Kettle }
import ./ledger { Ledger, gram }
import ./metal
import ./water

// A ledger with evenly warm water. Unless it's told otherwise, it has as much as a new kettle, and
// its metal has no heat.
pub fn ledger_at(water_degrees: F32, metal_degrees: F32 = 20, grams: Size = 1568) -> Ledger {
  var books = Ledger()
  books.pour(grams * gram)
  water.preheat(edit books, water_degrees)
  metal.preheat(edit books, metal_degrees)
  books
}

// What a fresh page has, without the browser. `latest` is the reading that's on the panel.
pub data Stove { kettle: Kettle, dials: Gauges, latest: Reading }

pub fn Stove.new() -> Stove { Stove.under(Kettle.already_bubbling()) }

// One whose kettle has only just been put on, with water that's this warm.
pub fn Stove.at(water_degrees: F32) -> Stove { Stove.under(Kettle(water_degrees)) }

pub fn Stove.under(take kettle: Kettle) -> Stove {
  var dials = Gauges(kettle)
  kettle.step()
  latest = dials.read(kettle) else panic("the first step has a reading")
  Stove { kettle, dials, latest }
}

pub fn Stove.step(edit self) {
  @kettle.step()
  if @dials.read(@kettle) is some(reading) { @latest = reading }
}

// Lets this long pass over the flame as it is, and calls `check` after each step.
pub fn Stove.watch(edit self, seconds: Int, check: fn(Stove)) {
  for _ in 0..seconds * 60 {
    @step()
    check(self)
  }
}

// Sets the flame, and lets this long pass.
pub fn Stove.hold(edit self, flame: metal.Flame, seconds: Int) {
  @kettle.flame = flame
  for _ in 0..seconds * 60 { @step() }
}

// One drag along the whole floor, from left to right, in two seconds.
pub fn Stove.drag(edit self, tool: Tool) {
  var cook = Hand()
  cook.make(:press(1, vec2(0.5, 0)), tool, edit @kettle)
  for moment in 1..=120 {
    cook.make(:move(1, vec2(0.5 + 55 * F32(moment) / 120, 0)), tool, edit @kettle)
    @step()
  }
}

// There's no bubble, no film and no new steam.
pub fn is_lifeless(kettle: Kettle) -> Bool {
  kettle.swarm.bubbles.is_empty()
    and kettle.bottom.film.width() == 0
    and kettle.bottom.sites.all(site => site.made == 0)
}
