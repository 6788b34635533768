// Bubbles that have left the floor. They shrink in water that's below the boil, and swell in water
// that's above it.
import math { pi, tau }
import random { Rng }
import shading { Vec2, direction, sqrt, vec2 }
import ./cells { columns, rows }
import ./currents { Currents }
import ./heat { boiling_point, step_seconds }
import ./ledger { Ledger, Mass, Pocket, gram, heat_of_steam, is_changed_by, is_moved, pocket_count }
import ./surface { Surface }
import ./water

// A gram of steam fills this many cells. Real steam would fill 1,600, and hide everything.
const expansion: F32 = 60

// How fast a bubble's radius changes, for each degree that the water is from the boil.
const shrinking: F32 = 0.07

const smallest_radius: F32 = 0.12
const largest_merged_radius: F32 = 2.2

// How hard each cell of steam drags the water up.
const lift: F32 = 40

pub fn area_of(steam: Mass) -> F32 { F32(steam) / F32(gram) * expansion }

pub fn radius_of(steam: Mass) -> F32 {
  // Any steam at all has a size to be drawn at.
  claim (result > 0) == (steam > 0)

  sqrt(area_of(steam) / pi)
}

pub fn steam_to_fill(area: F32) -> Mass {
  (area / expansion * F32(gram)).to_int_clamped(0, water.full)
}

// `pocket` is where the ledger keeps its steam.
pub data Bubble { pocket: Pocket, at: Vec2, velocity: Vec2 = Vec2.zero(), age: F32 = 0 }

pub type Fate = collapsed | burst
pub data Ending { fate: Fate, at: Vec2, radius: F32 }

// `spare` has the pockets that no bubble is using. The first few are the floor's, one to a column.
pub type Swarm { pub readonly bubbles: List<Bubble> = [], spare: List<Pocket> }
  // Each of the others is either spare or one bubble's, so none is shared or mislaid.
  claim every pocket in 0..pocket_count {
    users(@bubbles, pocket) + @spare.count_of(pocket) == if pocket < columns { 0 } else { 1 }
  }
  claim @bubbles.size + @spare.size == pocket_count - columns

spec fn users(bubbles: [Bubble], pocket: Int) -> Int {
  bubbles.count(bubble => bubble.pocket == pocket)
}

// All of the steam that has left the floor is in one of these bubbles.
pub spec fn Swarm.holds(self, steam: [Mass]) -> Bool {
  every pocket in columns..steam.size { steam[pocket] == 0 or users(@bubbles, pocket) > 0 }
}

// No bubble shares its pocket with another, or with a column of the floor.
pub proof fn pockets_are_unshared(swarm: Swarm, one: Int, other: Int) {
  require 0 <= one < swarm.bubbles.size, 0 <= other < swarm.bubbles.size

  claim swarm.bubbles[one].pocket >= columns
  claim one == other or swarm.bubbles[one].pocket != swarm.bubbles[other].pocket

  pocket = swarm.bubbles[one].pocket
  prove users(swarm.bubbles, pocket) == 1
}

pub fn Swarm.new() -> Swarm {
  claim result.bubbles.is_empty()

  var spare = List<Pocket>()
  for pocket in columns..pocket_count { spare.push(pocket) }
  Swarm { spare }
}

// Starts an empty bubble, and returns the pocket to fill. It's none if they're all in use.
pub fn Swarm.start_bubble(edit self, at: Vec2) -> Pocket? {
  claim (result is none) == (old @bubbles.size == pocket_count - columns)
  claim if result is none { identical(self, old self) }
  claim if result is some(pocket) { identical(@bubbles, old @bubbles + [Bubble { pocket, at }]) }

  pocket = try @spare.pop()
  @bubbles.push(Bubble { pocket, at })
  pocket
}

// Returns what became of the bubbles that ended in this step.
pub fn Swarm.step(
  edit self,
  edit books: Ledger,
  edit currents: Currents,
  top: Surface,
  edit rng: Rng,
) -> List<Ending> {
  proved require @holds(books.steam)
  claim @holds(books.steam)
  claim every bubble in @bubbles { books.steam[bubble.pocket] > 0 }

  // Unless one bursts, all that the bubbles give up goes to the water.
  claim if result.all(ending => ending.fate == :collapsed) {
    books.vapor == old books.vapor and books.lost == old books.lost
  }

  claim every cell in cells.water_count..cells.count { books.heat[cell] == old books.heat[cell] }

  var endings = List<Ending>()
  depth = water.depth(books)
  for edit bubble in @bubbles {
    bubble.rise(radius_of(books.steam[bubble.pocket]), edit currents, depth)
    bubble.trade_heat(edit books, F32(rng.float()) * tau)
    if bubble.end(edit books, top) is some(ending) { endings.push(ending) }
  }

  @merge(edit books)
  @retire_empty(books)
  endings
}

fn Swarm.retire_empty(edit self, books: Ledger) {
  claim identical(@bubbles, (old @bubbles).filter(bubble => books.steam[bubble.pocket] > 0))

  for done, bubble in @bubbles {
    invariant every pocket in 0..pocket_count {
      @spare.count_of(pocket)
        == (old @spare).count_of(pocket)
          + (if books.steam[pocket] == 0 { users(@bubbles[..done], pocket) } else { 0 })
    }

    invariant @spare.size
      == old @spare.size + @bubbles[..done].count(one => books.steam[one.pocket] == 0)

    if books.steam[bubble.pocket] == 0 { @spare.push(bubble.pocket) }
  }

  @bubbles.retain(bubble => books.steam[bubble.pocket] > 0)
}

// Larger bubbles rise faster, and all of them zigzag.
fn Bubble.rise(edit self, radius: F32, edit currents: Currents, depth: F32) {
  @age += step_seconds
  zigzag = (@age * (5 + F32(@pocket % 5)) + F32(@pocket)).sin() * 3
  goal = currents.flow_at(@at, depth) * 0.7 + vec2(zigzag, 3 + sqrt(radius) * 8)
  @velocity = @velocity.mix(goal, 9 * step_seconds)
  @at += @velocity * step_seconds
  margin = min(radius, water.width / 2)
  @at = vec2(@at.x.clamp(margin, water.width - margin), max(@at.y, 0))

  (column, row) = water.cell_at(@at, depth)
  currents.push(column, row, vec2(0, min(pi * radius * radius, 5) * lift * step_seconds))
}

// In each step it trades with the water at one angle around its edge.
fn Bubble.trade_heat(self, edit books: Ledger, angle: F32) {
  // What it has paid changes by just what the cells give or get.
  claim is_changed_by(old books.paid, books.paid, @pocket, old books.heat.sum() - books.heat.sum())

  radius = radius_of(books.steam[@pocket])
  (column, row) = water.cell_at(@at + direction(angle) * radius, water.depth(books))
  cell = cells.water(column, row)
  excess = water.temperature(books, cell) - boiling_point
  steam = steam_to_fill(tau * radius * shrinking * excess.abs() * step_seconds)
  if excess > 0 { books.boil(cell, @pocket, steam) } else { books.condense(@pocket, cell, steam) }
}

// Bursts it if it has broken the surface, or collapses it if it's too small to last.
fn Bubble.end(self, edit books: Ledger, top: Surface) -> Ending? {
  // A collapsing bubble returns exactly the heat that it took to form, to one cell of the water.
  claim if result?.fate == :collapsed {
    books.water == old books.water + old books.steam[@pocket] and any cell in 0..cells.water_count {
      is_changed_by(old books.heat, books.heat, cell, old books.paid[@pocket])
    }
  }

  claim if result?.fate == :burst { books.vapor == old books.vapor + old books.steam[@pocket] }
  claim if result is none { identical(books, old books) }
  claim if result is not none {
    is_changed_by(old books.steam, books.steam, @pocket, -(old books.steam[@pocket]))
  }

  radius = radius_of(books.steam[@pocket])
  if @at.y > top.height_at(@at.x) {
    books.burst(@pocket)
    return Ending { fate: :burst, at: @at, radius }
  }

  if radius >= smallest_radius { return none }
  (column, row) = water.cell_at(@at, water.depth(books))
  books.condense(@pocket, cells.water(column, row), books.steam[@pocket])
  Ending { fate: :collapsed, at: @at, radius }
}

// Comparing every pair would be slow, so each bubble meets just the last one that was found in the
// same block of four cells.
fn Swarm.merge(edit self, edit books: Ledger) {
  proved require @holds(books.steam)
  claim @holds(books.steam)

  var last_in_block: List<Int?> = List.filled(columns * rows / 4, none)
  for index in 0..@bubbles.size {
    (column, row) = water.cell_at(@bubbles[index].at, water.depth(books))
    block = row / 2 * (columns / 2) + column / 2
    if last_in_block[block] is some(other) { @absorb_if_touching(edit books, index, other) }
    last_in_block[block] = index
  }
}

fn Swarm.absorb_if_touching(edit self, edit books: Ledger, index: Int, other_index: Int) {
  spec kept = old @bubbles[index].pocket
  spec absorbed = old @bubbles[other_index].pocket
  proved require @holds(books.steam)
  claim @holds(books.steam)

  // A merged bubble has paid what both of them had.
  claim identical(books, old books)
    or is_moved(old books.paid, books.paid, absorbed, kept, old books.paid[absorbed])

  (pocket, at) = (@bubbles[other_index].pocket, @bubbles[other_index].at)
  edit bubble = @bubbles[index]
  (own, added) = (books.steam[bubble.pocket], books.steam[pocket])
  radius = radius_of(own + added)
  if own == 0 or radius > largest_merged_radius or (at - bubble.at).length() > radius * 0.7 {
    return
  }

  bubble.at = bubble.at.mix(at, F32(added) / F32(own + added))
  books.pass_steam(pocket, bubble.pocket, added)
}
