// The top of the floor, where water turns into steam. Each column keeps the steam that clings to it
// in the pocket of the same number.
import random { Rng }
import shading { vec2 }
import ./bubbles { Swarm, area_of, radius_of, steam_to_fill }
import ./cells { Column, columns }
import ./film { Film }
import ./finish { Finish, degree }
import ./heat { boiling_point, step_seconds }
import ./ledger { Ledger, Mass }
import ./metal { Flame }
import ./water

// However fast a bubble grows, it takes about this many steps to pinch off.
const pinching_steps = 9

// The area that a clinging bubble loses in a second, for each degree that the water is below the
// boil.
const wilting: F32 = 0.03

// A ridge stands up through the steam, and wicks water down to this many columns on each side.
pub const ridge_reach = 3

// `age` is the steps since its bubble began, and `grip` varies how long that one holds on. `made`
// is the steam that it made in the latest step, which is none under a film.
pub data Site { finish: Finish = :smooth, age: Int = 0, grip: F32 = 1, made: Mass = 0 }

pub type Floor { pub readonly sites: List<Site>, pub readonly film: Film = Film() }
  where sites.size == columns

pub fn Floor.new() -> Floor {
  Floor {
    sites: List.filled_by(columns, column => Site { grip: 0.6 + shading.random(column) * 0.8 }),
  }
}

pub fn Floor.refinish(edit self, column: Column, to: Finish) { @sites[column].finish = to }

pub fn Floor.has_near(self, wanted: Finish, column: Column, reach: Size) -> Bool {
  @sites[max(column - reach, 0)..min(column + reach + 1, columns)].any(
    site => site.finish == wanted
  )
}

// For each column, whether a ridge draws water down to it.
pub fn Floor.wicked(self) -> List<Bool> {
  List.filled_by(columns, column => @has_near(:ridged, column, ridge_reach))
}

pub fn Floor.step(edit self, edit books: Ledger, edit swarm: Swarm, edit rng: Rng, flame: Flame) {
  proved require swarm.holds(books.steam)
  claim swarm.holds(books.steam)

  // All of the heat that it takes from the cells pays for steam.
  claim books.vapor == old books.vapor and books.lost == old books.lost

  for column in 0..columns {
    invariant swarm.holds(books.steam)

    edit site = @sites[column]
    site.made = 0
    if not @film.covers(column) {
      metal.touch_water(edit books, column)
      site.made = site.grow_bubble(edit books, column)
      if site.is_ripe(books, column) { site.let_go(edit books, edit swarm, edit rng, column) }
    }

    if site.made == 0 { wilt(edit books, column) }
  }

  @film.spread(books, @sites.map(site => site.made), @wicked(), flame)
  @film.simmer(edit books, edit swarm)
}

// Returns the steam that it made.
fn Site.grow_bubble(edit self, edit books: Ledger, column: Column) -> Mass {
  temperature = metal.wet_temperature(books, column) * F32(degree)
  steam = @finish.steam_at(temperature.to_int_clamped(0, 10_000 * degree))
  books.boil(cells.metal(column), column, steam)
  @age = if books.steam[column] > 0 { @age + 1 } else { 0 }
  steam
}

fn wilt(edit books: Ledger, column: Column) {
  above = cells.water(column, 0)
  chill = max(boiling_point - water.temperature(books, above), 0)
  books.condense(column, above, steam_to_fill(chill * wilting * step_seconds))
}

// A rough cell holds on to a larger bubble.
fn Site.is_ripe(self, books: Ledger, column: Column) -> Bool {
  full_size: F32 = if @finish == :smooth { 0.35 } else { 1.9 }
  F32(@age) >= F32(pinching_steps) * @grip
    and area_of(books.steam[column]) >= full_size * @grip * @grip
}

fn Site.let_go(edit self, edit books: Ledger, edit swarm: Swarm, edit rng: Rng, column: Column) {
  proved require swarm.holds(books.steam)
  claim swarm.holds(books.steam)

  steam = books.steam[column]
  pocket = swarm.start_bubble(vec2(F32(column) + 0.5, radius_of(steam))) else return
  books.pass_steam(column, pocket, steam)
  (@age, @grip) = (0, 0.6 + F32(rng.float()) * 0.8)
}
