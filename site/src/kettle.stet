// The whole kettle, and the order in which its parts move. Nothing here needs a GPU.
import random { Rng }
import shading { Vec2, vec2 }
import ./bagels { Bagel, Hold }
import ./batches { Batch, Outcome }
import ./bubbles { Swarm }
import ./cells
import ./convection
import ./currents { Currents }
import ./floor { Floor }
import ./ledger { Ledger }
import ./metal { Flame }
import ./specks { Speck }
import ./spray { Spray }
import ./surface { Surface }
import ./tap { Tap }
import ./water

pub const first_flame = 25
pub const first_scratches = [11, 25, 43]

const outcomes_kept = 3

// The share of the bubbles' area by which they lift the surface.
const swelling: F32 = 0.25

// Running totals, for the gauges. `delivered` is the heat that has left the top of the floor.
pub data Tally { collapses: Int = 0, bursts: Int = 0, delivered: Int = 0 }

// `outcomes` are those of the last few batches, newest first.
pub type Kettle {
  pub flame: Flame = first_flame,
  pub readonly books: Ledger,
  pub readonly currents: Currents = Currents(),
  pub cold_tap: Tap = Tap(),
  pub bottom: Floor,
  pub readonly floating: List<Bagel>,
  pub readonly batch: Batch? = none,
  pub readonly outcomes: List<Outcome> = [],
  pub readonly swarm: Swarm = Swarm(),
  pub readonly top: Surface,
  pub readonly splashes: Spray = Spray(),
  pub readonly flour: List<Speck>,
  pub readonly tally: Tally = Tally {},
  pub readonly steps: Int = 0,
  rng: Rng = random.new(1),
}
  // All of the steam is on the floor or in a bubble.
  claim @swarm.holds(@books.steam)
  // A batch is three bagels, and without one no heat is left in dough.
  claim if @batch is none { @books.dough == [0, 0, 0] } else { @floating.size == 3 }
  // The bagels are all raw while there's a batch, and any that there are without one are baked.
  claim every bagel in @floating { bagel.is_raw == (@batch is not none) }
  // Nothing but a step moves any water or heat, except that dough takes its own heat out with it.
  claim every pub method except [step, add_or_lift_dough] { identical(@books, old @books) }
  // Nor does anything else cook or uncook a side.
  claim every pub method except [step, add_or_lift_dough] { identical(@batch, old @batch) }

pub fn Kettle.new(water_degrees: F32 = 72) -> Kettle {
  claim result.books.poured == water.full and not result.cold_tap.is_open
  claim result.flame == first_flame and result.bottom.film.strongest_flame == 0

  var books = Ledger()
  books.pour(water.full)
  water.preheat(edit books, water_degrees)
  metal.preheat(edit books, 110)
  var bottom = Floor()
  for column in first_scratches { bottom.refinish(column, :scratched) }
  depth = water.depth(books)
  Kettle {
    books,
    bottom,
    floating: bagels.baked(depth),
    top: Surface(depth),
    flour: specks.scatter(depth),
  }
}

// One that has been on the stove for a while, so that nobody has to wait for the first bubbles.
pub fn Kettle.already_bubbling() -> Kettle {
  claim result.bottom.film.strongest_flame <= first_flame

  var kettle = Kettle()
  for _ in 0..300 { kettle.step() }
  kettle
}

pub fn Kettle.step(edit self) {
  // Only the tap pours, and only the flame supplies heat.
  claim @books.poured == old @books.poured + (old @cold_tap).flow(old @books.water)
  claim @cold_tap.is_open == (@books.poured > old @books.poured)
  claim @books.supplied == old @books.supplied + metal.supply(old @flame, cells.columns)
  claim if old @flame == 0 { @books.supplied == old @books.supplied }

  // On any floor, each wet cell bubbles by its own finish.
  claim if old @books.water >= floor.enough_water {
    @bottom.has_boiled_by_finish(old @bottom.film, @books)
  }

  // A gentle flame brings no film, and a ridge keeps one off.
  claim @bottom.film.strongest_flame == max(old @bottom.film.strongest_flame, old @flame)
  claim if old @flame < 72 and (old @bottom.film).is_gone() { @bottom.film.is_gone() }
  claim @bottom.is_wet_by_ridges()

  // Over a strong flame, nothing but a ridge brings the water back.
  claim if old @flame >= 72 { @bottom.has_drained_only_by_ridges(old @bottom.film) }

  // A side cooks just while it's wet and hot enough, and a bagel that's dry trades no heat.
  claim (@batch is none) == (old @batch is none)
  claim if old @batch is some(before) and @batch is some(after) {
    every piece in 0..3 {
      after.cooked[piece].follows(before.cooked[piece], @floating[piece], @books.dough[piece])
        and (@floating[piece].wetness != :dry or @books.dough[piece] == old @books.dough[piece])
    }
  }

  // However a bagel came to be clear of the water, it's dry. Any other has its lower side wet.
  claim every bagel in @floating { bagel.is_as_wet_as_it_lies(@top) }

  @steps += 1
  @cold_tap.step(edit @books, edit @currents)
  @top.toss(tap.nozzle.x, 1.5, @cold_tap.stream * F32(@rng.float()) * -2)
  metal.step(edit @books, @flame)
  @boil()
  @move_bubbles()
  water.evaporate(edit @books)
  convection.step(edit @books, edit @currents)
  specks.step(edit @flour, @currents, water.depth(@books), @steps)
  @top.step(water.depth(@books) + bubbles.area_of(@books.steam.sum()) / water.width * swelling)
  @move_bagels()
  if edit @batch is some(batch) { batch.step(edit @books, @floating) }
  @splashes.step(@books.vapor, @top, edit @rng)
}

fn Kettle.boil(edit self) {
  before = metal.total_heat(@books)
  @bottom.step(edit @books, edit @swarm, edit @rng, @flame)
  @tally.delivered += before - metal.total_heat(@books)
}

fn Kettle.move_bubbles(edit self) {
  for ending in @swarm.step(edit @books, edit @currents, @top, edit @rng) {
    @splashes.mark(ending, edit @rng)
    if ending.fate == :collapsed {
      @tally.collapses += 1
    } else {
      @tally.bursts += 1
      @top.toss(ending.at.x, ending.radius + 0.8, min(ending.radius, 2) * 5.5)
      for edit bagel in @floating { bagel.jostle(ending) }
    }
  }
}

fn Kettle.move_bagels(edit self) {
  claim every bagel in @floating { bagel.is_as_wet_as_it_lies(@top) }

  depth = water.depth(@books)
  for edit bagel in @floating {
    under = vec2(bagel.at.x, min(bagel.at.y, depth - 2))
    bagel.float(edit @top, @currents.flow_at(under, depth))
  }

  bagels.bump(edit @floating)
}

pub fn Kettle.add_or_lift_dough(edit self) {
  claim (@batch is none) != (old @batch is none)
  claim if @batch is none { @floating.is_empty() and @books.is_lifted_from(old @books) }
  claim if @batch is not none { identical(@books, old @books) and @books.dough == [0, 0, 0] }
  claim every bagel in @floating { bagel.hold is :free }
  claim if @batch is some(batch) { batch.cooked.all(sides => sides.topped + sides.plain == 0) }

  // A batch that's lifted out is listed first, ahead of the two before it.
  claim if old @batch is some(batch) {
    @outcomes == [batch.outcome(old @books)] + (old @outcomes)[..min(old @outcomes.size, 2)]
  } else {
    @outcomes == old @outcomes
  }

  if @batch.take() is some(batch) {
    @outcomes.insert(0, batch.outcome(@books))
    @outcomes.truncate(outcomes_kept)
    @books.lift_dough()
    @floating = []
  } else {
    (@batch, @floating) = (Batch(@books), bagels.raw_batch())
  }
}

// Holds one bagel, or lets go of it. Either way, the others come free.
pub fn Kettle.hold_bagel(edit self, index: Int, hold: Hold) {
  for edit bagel in @floating { bagel.hold = :free }
  @floating[index].hold = hold
}

// Holds them all under, or lets them up if they are.
pub fn Kettle.dunk_all(edit self) {
  hold: Hold = if @floating.any(bagel => bagel.hold is :under) { :free } else { :under }
  for edit bagel in @floating { bagel.hold = hold }
}

pub fn Kettle.flip(edit self, index: Int) { @floating[index].flip() }

pub fn Kettle.flip_all(edit self) {
  for edit bagel in @floating { bagel.flip() }
}

// Draws a spoon through whatever water lies between two places.
pub fn Kettle.stir(edit self, from: Vec2, to: Vec2) {
  depth = water.depth(@books)
  pieces = (to - from).length().ceil().to_int_clamped(0, 100)
  for piece in 0..pieces {
    at = from.mix(to, F32(piece) / F32(pieces))
    if 0 < at.x < water.width and 0 < at.y < depth {
      @currents.push_around(
        water.cell_at(at, depth),
        (to - from) * 5 / max((to - from).length(), F32(pieces)),
      )
    }
  }
}
