// The top of the floor, where water turns into steam. Each column keeps the steam that clings to it
// in the pocket of the same number.
import random { Rng }
import shading { vec2 }
import ./bubbles { Swarm, area_of, radius_of, steam_to_fill }
import ./cells { Column, columns }
import ./film { Film }
import ./finish { Finish, Temperature, degree }
import ./heat { boiling_point, step_seconds }
import ./ledger { Ledger, Mass, gram, heat_of_steam, is_changed_by }
import ./metal { Flame }
import ./water

// However fast a bubble grows, it takes about this many steps to pinch off.
const pinching_steps = 9

// The area that a clinging bubble loses in a second, for each degree that the water is below the
// boil.
const wilting: F32 = 0.03

// A ridge stands up through the steam, and wicks water down to this many columns on each side.
pub const ridge_reach = 3

// `age` is the steps since its bubble began, and `grip` varies how long that one holds on. `made`
// is the steam that it made in the latest step, which is none under a film.
pub data Site { finish: Finish = :smooth, age: Int = 0, grip: F32 = 1, made: Mass = 0 }

pub type Floor { pub readonly sites: List<Site>, pub readonly film: Film = Film() }
  where sites.size == columns

pub fn Floor.new() -> Floor {
  claim result.film.strongest_flame == 0

  Floor {
    sites: List.filled_by(columns, column => Site { grip: 0.6 + shading.random(column) * 0.8 }),
  }
}

pub fn Floor.refinish(edit self, column: Column, to: Finish) {
  claim every k in 0..columns {
    @sites[k].finish == if k == column { to } else { old @sites[k].finish }
  }

  claim identical(@film, old @film)

  @sites[column].finish = to
}

pub fn Floor.count(self, wanted: Finish) -> Int { @sites.count(site => site.finish == wanted) }

pub fn Floor.has_near(self, wanted: Finish, column: Column, reach: Size) -> Bool {
  @sites[max(column - reach, 0)..min(column + reach + 1, columns)].any(
    site => site.finish == wanted
  )
}

// For each column, whether a ridge draws water down to it.
pub fn Floor.wicked(self) -> List<Bool> {
  List.filled_by(columns, column => @has_near(:ridged, column, ridge_reach))
}

pub fn Floor.step(edit self, edit books: Ledger, edit swarm: Swarm, edit rng: Rng, flame: Flame) {
  proved require swarm.holds(books.steam)
  claim swarm.holds(books.steam)

  // All of the heat that it takes from the cells pays for steam.
  claim books.vapor == old books.vapor and books.lost == old books.lost

  claim every column in 0..columns { @sites[column].finish == old @sites[column].finish }
  claim if old books.water >= enough_water { @has_boiled_by_finish(old @film, books) }

  claim @film.strongest_flame == max(old @film.strongest_flame, flame)
  claim if flame < 72 and (old @film).is_gone() { @film.is_gone() }
  claim @is_wet_by_ridges()
  claim if flame >= 72 { @has_drained_only_by_ridges(old @film) }

  for column in 0..columns {
    invariant swarm.holds(books.steam)
    invariant books.water >= old books.water - column * most_steam
    invariant every k in 0..columns { @sites[k].finish == old @sites[k].finish }
    invariant if old books.water >= enough_water {
      every k in 0..column {
        @film.covers(k) or @sites[k].fits(books.heat[cells.metal(k)])
      }
    }

    edit site = @sites[column]
    site.made = 0
    if not @film.covers(column) {
      metal.touch_water(edit books, column)
      site.made = site.grow_bubble(edit books, column)
      if site.is_ripe(books, column) { site.let_go(edit books, edit swarm, edit rng, column) }
    }

    if site.made == 0 { wilt(edit books, column) }
  }

  @film.spread(books, @sites.map(site => site.made), @wicked(), flame)
  @film.simmer(edit books, edit swarm)
}

// Returns the steam that it made.
fn Site.grow_bubble(edit self, edit books: Ledger, column: Column) -> Mass {
  spec cell = cells.metal(column)
  claim @finish == old @finish and result <= most_steam and books.water >= old books.water - result
  claim if old books.water >= most_steam {
    is_changed_by(old books.heat, books.heat, cell, -result * heat_of_steam)
      and is_changed_by(old books.steam, books.steam, column, result)
  }

  claim is_by_onset(@finish, metal.thousandths(old books.heat[cell]), result)

  proof skin_is_accurate(books, column)
  steam = @finish.steam_at(skin_temperature(books, column))
  books.boil(cells.metal(column), column, steam)
  @age = if books.steam[column] > 0 { @age + 1 } else { 0 }
  steam
}

fn skin_temperature(books: Ledger, column: Column) -> Temperature {
  (metal.wet_temperature(books, column) * F32(degree)).to_int_clamped(0, 10_000 * degree)
}

fn wilt(edit books: Ledger, column: Column) {
  above = cells.water(column, 0)
  chill = max(boiling_point - water.temperature(books, above), 0)
  books.condense(column, above, steam_to_fill(chill * wilting * step_seconds))
}

// A rough cell holds on to a larger bubble.
fn Site.is_ripe(self, books: Ledger, column: Column) -> Bool {
  full_size: F32 = if @finish == :smooth { 0.35 } else { 1.9 }
  F32(@age) >= F32(pinching_steps) * @grip
    and area_of(books.steam[column]) >= full_size * @grip * @grip
}

fn Site.let_go(edit self, edit books: Ledger, edit swarm: Swarm, edit rng: Rng, column: Column) {
  proved require swarm.holds(books.steam)
  claim swarm.holds(books.steam)

  steam = books.steam[column]
  pocket = swarm.start_bubble(vec2(F32(column) + 0.5, radius_of(steam))) else return
  books.pass_steam(column, pocket, steam)
  (@age, @grip) = (0, 0.6 + F32(rng.float()) * 0.8)
}

// ## For the claims

// No cell makes more than this in a step, so `enough_water` is enough for them all.
const most_steam = 27_000
pub const enough_water = 2 * gram

// A cell makes steam if it's above its onset, and not if it's below, to within 0.002 degrees.
spec fn is_by_onset(surface: Finish, temperature: Int, made: Int) -> Bool {
  if made > 0 {
    temperature > surface.onset * degree - 2
  } else {
    temperature <= surface.onset * degree + 2
  }
}

// How hot it was just before it made its steam, given the heat that that left.
spec fn Site.boiled_at(self, left: Int) -> Int { metal.thousandths(left + @made * heat_of_steam) }

spec fn Site.fits(self, left: Int) -> Bool { is_by_onset(@finish, @boiled_at(left), @made) }

// In the step that began with the film `before`, each cell that stayed wet went by its own finish
// and its own temperature.
pub spec fn Floor.has_boiled_by_finish(self, before: Film, books: Ledger) -> Bool {
  every column in 0..columns {
    before.covers(column)
      or @film.covers(column)
      or @sites[column].fits(books.heat[cells.metal(column)])
  }
}

// Each ridge keeps itself wet, and three cells on each side.
pub spec fn Floor.is_wet_by_ridges(self) -> Bool {
  every ridge in 0..columns {
    every column in 0..columns {
      @sites[ridge].finish != :ridged or (column - ridge).abs() > 3 or not @film.covers(column)
    }
  }
}

// Wherever the film `before` has gone, there's a ridge within eight cells.
pub spec fn Floor.has_drained_only_by_ridges(self, before: Film) -> Bool {
  every column in 0..columns {
    if before.covers(column) and not @film.covers(column) {
      any ridge in 0..columns {
        @sites[ridge].finish == :ridged and (column - ridge).abs() <= 8
      }
    }
  }
}

// On any floor, however it has been worked, no smooth cell bubbles unless each wet scratch that's
// within 15 degrees of it, or hotter, does too.
pub proof fn scratches_lead(
  bottom: Floor,
  before: Film,
  books: Ledger,
  smooth: Column,
  scratch: Column,
) {
  require bottom.has_boiled_by_finish(before, books)
  require bottom.sites[smooth].finish == :smooth and bottom.sites[scratch].finish == :scratched
  require every column in [smooth, scratch] {
    not before.covers(column) and not bottom.film.covers(column)
  }

  spec smooth_at = bottom.sites[smooth].boiled_at(books.heat[cells.metal(smooth)])
  spec scratch_at = bottom.sites[scratch].boiled_at(books.heat[cells.metal(scratch)])
  claim if bottom.sites[smooth].made > 0 and scratch_at >= smooth_at - 15_000 {
    bottom.sites[scratch].made > 0
  }

  claim if (scratch_at - 103_000).abs() > 2 {
    (bottom.sites[scratch].made > 0) == (scratch_at > 103_000)
  }

  claim if (smooth_at - 122_000).abs() > 2 {
    (bottom.sites[smooth].made > 0) == (smooth_at > 122_000)
  }
}

// The floats that read a cell's temperature are off by no more than two thousandths of a degree.
proof fn skin_is_accurate(books: Ledger, column: Column) {
  spec held = books.heat[cells.metal(column)]
  claim (skin_temperature(books, column) - min(metal.thousandths(held), 155_000)).abs() <= 2

  skin = metal.wet_temperature(books, column) * F32(degree)
  whole = skin_temperature(books, column)
  prove if held <= 95_000_000 {
    (F64(metal.temperature(books, column)) - (20 + F64(held) / 700_000)).abs() <= 0.0002
  }

  prove if held > 95_000_000 { metal.temperature(books, column) > 155 }
  prove if held > 95_000_000 { skin == 155_000 }
  prove if held <= 94_500_000 { (F64(skin) - (20_000 + F64(held) / 700)).abs() <= 0.5 }
  prove if held > 94_500_000 { (F64(skin) - 155_000).abs() <= 0.5 }
  prove 19_000 <= skin <= 156_000
  prove F64(whole) <= F64(skin) < F64(whole) + 1
  prove if held > 94_500_000 { 154_999 <= whole <= 155_000 }
  if held <= 94_500_000 {
    prove (F64(whole) - (20_000 + F64(held) / 700)).abs() <= 1.6
    prove (700 * (F64(whole) - 20_000) - F64(held)).abs() <= 1200
    scaled = 700 * (whole - 20_000)
    prove (F64(scaled) - 700 * (F64(whole) - 20_000)).abs() <= 1
    prove (F64(scaled) - F64(held)).abs() <= 1250
    prove (F64(scaled - held)).abs() <= 1260
    prove scaled - held <= 1300
    prove scaled - held >= -1300
  }
}
