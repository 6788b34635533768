// A blanket of steam between the metal and the water. It forms where too much heat makes bubbles
// faster than they can leave. Then the metal under it gets so hot that the water can't come back.
import shading { sqrt, vec2 }
import ./bubbles { Swarm, area_of, steam_to_fill }
import ./cells { Column, columns }
import ./heat { boiling_point, in_one_step, step_seconds }
import ./ledger { Ledger, Mass, heat_of_steam }
import ./metal { Flame }

// Bubbles join when the columns within `crowd_reach` make this much steam in a step, on average.
const crowded = 1450
const crowd_reach = 5

// The weakest flame that can keep them crowded, which is where an untouched floor gets a film.
pub const crowding_flame = 72

// A film breaks if the metal is cooler than this, which is known as the Leidenfrost point.
const lasting_temperature: F32 = 230

// The steps that a film takes to drain away, and that bubbles take to join again afterward.
const draining_steps = 80
const joining_steps = 14

// Over a gentle flame, a film may drain and form again for this many steps. Then it has to settle.
const wavering_steps = 600

// A settling film grows if it has red-hot metal and this much flame, and otherwise it only drains.
// Over a little more, draining would take minutes. Over a little less, its growth would stall.
const feeding_flame = 44

// The calories a second that cross the film, for each square root of a degree above the boil.
const leakage: F32 = 0.72

// A crest that's this high pinches off as a bubble.
const crest_height: F32 = 3.4
const crest_reach = 2
const fluidity: F32 = 5.5

// `steps` is how long it has been as it is.
data Patch { is_dry: Bool = false, steps: Int = 0 }

// What the flame is doing to the film. Over a strong flame it's `forced`. Over a gentle one it's
// `wavering` at first, and may drain and form again. Then it settles, by `growing` or `draining`.
type Trend = forced | wavering | growing | draining

// `has_scorched` means that some metal has been overheated ever since there was a film.
// `idle_steps` is how long it has been left to settle. `strongest_flame` is the most that it has
// ever had under it, which only the proofs keep.
pub type Film {
  patches: List<Patch>,
  has_scorched: Bool = false,
  idle_steps: Size = 0,
  pub readonly strongest_flame: ProofOnly<Flame> = proof_only(0),
} where patches.size == columns
  // Until the flame has been at 72% or more, there's never a film, whatever else has been done.
  claim @strongest_flame >= 72 or @is_gone()

// There's no film, and no metal that one has left overheated.
pub spec fn Film.is_gone(self) -> Bool {
  not @has_scorched and every column in 0..columns { not @covers(column) }
}

pub fn Film.new() -> Film {
  claim result.strongest_flame == 0

  Film { patches: List.filled(columns, Patch {}) }
}

pub fn Film.covers(self, column: Column) -> Bool { @patches[column].is_dry }

pub fn Film.width(self) -> Int { @patches.count(patch => patch.is_dry) }

pub fn Film.thickness(self, books: Ledger, column: Column) -> F32 {
  if @covers(column) { area_of(books.steam[column]) } else { 0 }
}

// Joins crowded bubbles, and breaks the film on cool metal. `made` is the steam that each wet
// column has just made, and `is_wicked` says which ones have water drawn down to them.
pub fn Film.spread(edit self, books: Ledger, made: [Mass], is_wicked: [Bool], flame: Flame) {
  require is_wicked.size == columns

  claim @strongest_flame == max(old @strongest_flame, flame)

  // However many bubbles there are, a flame below 72% only spreads a film to a column that's near
  // metal which an earlier film has overheated.
  claim if flame < 72 and (old self).is_gone() { @is_gone() }
  claim every column in 0..columns {
    if flame < 72 and @covers(column) and not old @covers(column) {
      any near in max(column - 5, 0)..min(column + 6, columns) {
        metal.temperature(books, near) > 155
      }
    }
  }

  // Once a film has drained and the metal has cooled, it's as if there had been none.
  spec is_cool = every column in 0..columns { metal.temperature(books, column) <= 155 }
  claim if is_cool and @width() == 0 { @is_gone() }

  // Wicking always breaks a film. Nothing else does while the metal is above 230 degrees.
  claim every column in 0..columns { not (is_wicked[column] and @covers(column)) }
  claim every column in 0..columns {
    if old @covers(column) and metal.temperature(books, column) > 230 {
      is_wicked[column] or @covers(column)
    }
  }

  // While the flame is strong enough to make a film, one only drains near where water is wicked.
  claim every column in 0..columns {
    if flame >= 72 and old @covers(column) and not @covers(column) {
      any near in max(column - 5, 0)..min(column + 6, columns) { is_wicked[near] }
    }
  }

  // After ten seconds of a gentle flame and no ridges, a film no longer comes and goes. It only
  // grows if there's red-hot metal and the flame is 44% or more, and otherwise it only drains.
  spec is_left_alone = flame < 72 and not is_wicked.has(true)
  spec is_glowing = any column in 0..columns { metal.temperature(books, column) > 230 }
  claim if is_left_alone { @idle_steps == old @idle_steps + 1 }
  claim every column in 0..columns {
    if is_left_alone and @idle_steps > 600 and @covers(column) != old @covers(column) {
      @covers(column) == (is_glowing and flame >= 44)
    }
  }

  @strongest_flame = proof_only(max(@strongest_flame, flame))
  @track_scorching(books)
  trend = @follow_flame(books, is_wicked, flame)
  crowding = @crowding(made, is_wicked)
  for column in 0..columns {
    is_dry = if is_wicked[column] {
      false
    } else if @covers(column) {
      not @drains_from(column, trend, books, is_wicked)
    } else {
      @forms_on(column, trend, books, crowding)
    }

    edit patch = @patches[column]
    patch = Patch { is_dry, steps: if is_dry == patch.is_dry { patch.steps + 1 } else { 0 } }
  }
}

// A film forms on a wet column when its bubbles are crowded and there's too much heat.
fn Film.forms_on(self, column: Column, trend: Trend, books: Ledger, crowding: [Mass]) -> Bool {
  if @patches[column].steps < joining_steps or not is_crowded(column, crowding) { return false }

  // A fresh scratch gives a rush of steam too, as it cools the metal. That soon passes, so the heat
  // has to be in the flame, or in metal that a film has overheated.
  match trend {
    :forced => true
    :wavering | :growing => @has_scorched and has_overheated_metal(books, around(column))
    :draining => false
  }
}

// A film drains from a dry column once it has had time to, unless the metal is red hot or the flame
// holds it there.
fn Film.drains_from(self, column: Column, trend: Trend, books: Ledger, is_wicked: [Bool]) -> Bool {
  if @patches[column].steps < draining_steps or is_red_hot(books, column) { return false }

  // Scratches can cool their neighbors enough to drain a young film, again and again. Over a flame
  // that's strong enough to make one or to grow it, only a ridge can.
  (from, to) = around(column)
  match trend {
    :forced | :growing => is_wicked[from..to].has(true)
    :wavering | :draining => true
  }
}

fn Film.track_scorching(edit self, books: Ledger) {
  @has_scorched = (@has_scorched or @width() > 0) and has_overheated_metal(books, (0, columns))
}

// Counts the steps toward settling. A strong flame starts the count again, and so does a ridge on a
// floor that has red-hot metal.
fn Film.follow_flame(edit self, books: Ledger, is_wicked: [Bool], flame: Flame) -> Trend {
  if flame >= crowding_flame {
    @idle_steps = 0
    return :forced
  }

  has_red_metal = List.filled_by(columns, column => is_red_hot(books, column)).has(true)
  @idle_steps = if has_red_metal and is_wicked.has(true) { 0 } else { @idle_steps + 1 }
  if @idle_steps <= wavering_steps { return :wavering }
  if has_red_metal and flame >= feeding_flame { :growing } else { :draining }
}

// The steam that each column adds to the crowd. A wicked one adds none, since its steam can always
// leave. A covered one makes no bubbles, but counting it as none would stop a film at its own edge,
// and counting it as more than `crowded` would let a film spread by itself. At exactly `crowded` it
// tips the average neither way, so the wet columns decide.
fn Film.crowding(self, made: [Mass], is_wicked: [Bool]) -> List<Mass> {
  List.filled_by(columns, column => {
    if is_wicked[column] { 0 } else if @covers(column) { crowded } else { made[column] }
  })
}

// A wet column is crowded if it's making steam, and those around it make too much.
fn is_crowded(column: Column, crowding: [Mass]) -> Bool {
  (from, to) = around(column)
  crowding[column] > 0 and crowding[from..to].sum() > crowded * (to - from)
}

// The first column that's within `crowd_reach`, and the one after the last.
fn around(column: Column) -> (Int, Int) {
  (max(column - crowd_reach, 0), min(column + crowd_reach + 1, columns))
}

fn has_overheated_metal(books: Ledger, stretch: (Int, Int)) -> Bool {
  for column in stretch.0..stretch.1 {
    if metal.is_overheated(books, column) { return true }
  }

  false
}

fn is_red_hot(books: Ledger, column: Column) -> Bool {
  metal.temperature(books, column) > lasting_temperature
}

// What little heat crosses the film keeps it supplied with steam, which gathers into crests.
pub fn Film.simmer(self, edit books: Ledger, edit swarm: Swarm) {
  proved require swarm.holds(books.steam)
  claim swarm.holds(books.steam)
  claim every column in 0..columns {
    @covers(column) or books.heat[cells.metal(column)] == old books.heat[cells.metal(column)]
  }

  for _ in 0..2 { @gather(edit books) }
  for column in 0..columns {
    if not @covers(column) { continue }
    excess = max(metal.temperature(books, column) - boiling_point, 0)
    books.boil(cells.metal(column), column, in_one_step(sqrt(excess) * leakage) / heat_of_steam)
    if @thickness(books, column) > crest_height { @pinch_off(edit books, edit swarm, column) }
  }
}

// The water's weight squeezes steam from thin places into thick ones, while surface tension smooths
// out the shortest ripples.
fn Film.gather(self, edit books: Ledger) {
  claim every pocket in columns..books.steam.size { books.steam[pocket] == old books.steam[pocket] }

  heights = List.filled_by(columns, column => @thickness(books, column))
  pull = List.filled_by(
    columns,
    column => heights[max(column - 1, 0)] + heights[min(column + 1, columns - 1)] - heights[column],
  )
  for right in 1..columns {
    left = right - 1
    if not (@covers(left) and @covers(right)) { continue }
    (from, to) = if pull[right] > pull[left] { (left, right) } else { (right, left) }
    rate = (pull[to] - pull[from]) * (heights[from] - 0.6).clamp(0, 1) * fluidity
    books.pass_steam(from, to, steam_to_fill(rate * step_seconds))
  }
}

fn Film.pinch_off(self, edit books: Ledger, edit swarm: Swarm, crest: Column) {
  proved require swarm.holds(books.steam)
  claim swarm.holds(books.steam)

  pocket = swarm.start_bubble(vec2(F32(crest) + 0.5, crest_height * 0.75)) else return
  for column in max(crest - crest_reach, 0)..min(crest + crest_reach + 1, columns) {
    if @covers(column) {
      books.pass_steam(column, pocket, books.steam[column] * 3 / 5)
    }
  }
}
