// Where all of the water and all of the heat are. Other modules decide what should move, but can
// only move it through these methods, so the rules here hold whatever they do.
import ./cells { Cell }

// In micrograms.
pub type Mass = Int where it >= 0

// In microcalories, counted up from the temperature of the tap. One warms a microgram of water by
// one degree.
pub type Heat = Int where it >= 0

pub const gram = 1_000_000

// A microgram takes 80 to get from the tap to the boil, and 540 more to turn into steam.
pub const heat_of_steam = 620

// Each body of steam is kept in a pocket, whether it clings to the floor or floats free.
pub const pocket_count = 1024
pub type Pocket = Int where 0 <= it < pocket_count

// Each raw bagel of a batch is one piece of dough.
pub const piece_count = 3
pub type Piece = Int where 0 <= it < piece_count

// `vapor` has escaped from the kettle. `supplied` came from the flame, and `lost` went to the room.
// `paid` is the heat that the cells have given up for each pocket's steam, less what they've had
// back, and `given` is the same for each piece of dough. Only the proofs keep those two.
pub type Ledger {
  pub readonly poured: Mass = 0,
  pub readonly water: Mass = 0,
  pub readonly steam: List<Mass>,
  pub readonly vapor: Mass = 0,
  pub readonly supplied: Heat = 0,
  pub readonly heat: List<Heat>,
  pub readonly dough: List<Heat>,
  pub readonly lost: Heat = 0,
  pub readonly paid: ProofOnly<List<Int>> = proof_only(List.filled(pocket_count, 0)),
  pub readonly given: ProofOnly<List<Int>> = proof_only(List.filled(piece_count, 0)),
} where steam.size == pocket_count and heat.size == cells.count and dough.size == piece_count
  // Water, steam and escaped vapor always total what was poured.
  claim @water + @steam.sum() + @vapor == @poured
  // All of the flame's heat is in a cell, in the steam, in the dough or in the room.
  claim @heat.sum() + @steam.sum() * heat_of_steam + @dough.sum() + @lost == @supplied
  // However a pocket came by its steam, that holds exactly the heat that was paid for it.
  claim @paid.size == pocket_count
  claim every pocket in 0..pocket_count { @paid[pocket] == @steam[pocket] * heat_of_steam }
  // The dough holds exactly the heat that the water has given it, less what it gave back.
  claim @given.size == piece_count
  claim every piece in 0..piece_count { @given[piece] == @dough[piece] }

pub fn Ledger.new() -> Ledger {
  claim result.poured == 0 and result.supplied == 0

  Ledger {
    steam: List.filled(pocket_count, 0),
    heat: List.filled(cells.count, 0),
    dough: List.filled(piece_count, 0),
  }
}

// Tap water brings no heat with it.
pub fn Ledger.pour(edit self, mass: Mass) {
  claim identical(self, Ledger { ..old self, poured: @poured, water: @water })
  claim @water == old @water + mass

  @poured += mass
  @water += mass
}

// ## Heat

pub fn Ledger.warm(edit self, cell: Cell, heat: Heat) {
  claim identical(self, Ledger { ..old self, heat: @heat, supplied: @supplied })
  claim is_changed_by(old @heat, @heat, cell, heat)
  claim @supplied == old @supplied + heat

  @heat[cell] += heat
  @supplied += heat
}

// Gives heat to the room. Here and below, nothing gives more than it has.
pub fn Ledger.cool(edit self, cell: Cell, wanted: Heat) {
  claim identical(self, Ledger { ..old self, heat: @heat, lost: @lost })
  claim is_changed_by(old @heat, @heat, cell, -min(wanted, old @heat[cell]))

  heat = min(wanted, @heat[cell])
  @heat[cell] -= heat
  @lost += heat
}

// Moves heat from one cell to another, or the other way if `wanted` is negative.
pub fn Ledger.trade(edit self, from: Cell, to: Cell, wanted: Int) {
  claim identical(self, Ledger { ..old self, heat: @heat })
  claim is_moved(old @heat, @heat, from, to, max(-(old @heat[to]), min(wanted, old @heat[from])))

  heat = wanted.clamp(-@heat[to], @heat[from])
  @heat[from] -= heat
  @heat[to] += heat
}

// ## Dough

// Moves heat from a cell of water to a piece of dough, or the other way if `wanted` is negative.
pub fn Ledger.warm_dough(edit self, cell: Cell, piece: Piece, wanted: Int) {
  spec moved = max(-(old @dough[piece]), min(wanted, old @heat[cell]))
  proved require cell < cells.water_count
  claim identical(self, Ledger { ..old self, heat: @heat, dough: @dough, given: @given })
  claim is_changed_by(old @heat, @heat, cell, -moved)
  claim is_changed_by(old @dough, @dough, piece, moved)

  heat = wanted.clamp(-@dough[piece], @heat[cell])
  spec before = @heat[cell]
  @heat[cell] -= heat
  @dough[piece] += heat
  @given = proof_only(changed_by(@given, piece, before - @heat[cell]))
}

// Takes all of the dough out to the room, and its heat with it.
pub fn Ledger.lift_dough(edit self) {
  claim @is_lifted_from(old self)

  @lost += @dough.sum()
  @dough = List.filled(piece_count, 0)
  @given = proof_only(List.filled(piece_count, 0))
}

// ## Steam

// Turns water into steam with one cell's heat.
pub fn Ledger.boil(edit self, cell: Cell, pocket: Pocket, wanted: Mass) {
  spec made = min(wanted, min(old @water, old @heat[cell] / heat_of_steam))
  claim identical(self, Ledger {
    ..old self,
    water: @water,
    steam: @steam,
    heat: @heat,
    paid: @paid,
  })

  claim is_changed_by(old @steam, @steam, pocket, made)
  claim is_changed_by(old @heat, @heat, cell, -made * heat_of_steam)

  mass = min(wanted, @most_steam_from(cell))
  @water -= mass
  @steam[pocket] += mass
  spec before = @heat[cell]
  @heat[cell] -= mass * heat_of_steam
  @paid = proof_only(changed_by(@paid, pocket, before - @heat[cell]))
}

// Turns steam back into water, and gives its heat to one cell.
pub fn Ledger.condense(edit self, pocket: Pocket, cell: Cell, wanted: Mass) {
  spec gone = min(wanted, old @steam[pocket])
  claim identical(self, Ledger {
    ..old self,
    water: @water,
    steam: @steam,
    heat: @heat,
    paid: @paid,
  })

  claim is_changed_by(old @steam, @steam, pocket, -gone)
  claim is_changed_by(old @heat, @heat, cell, gone * heat_of_steam)

  mass = min(wanted, @steam[pocket])
  @steam[pocket] -= mass
  @water += mass
  spec before = @heat[cell]
  @heat[cell] += mass * heat_of_steam
  @paid = proof_only(changed_by(@paid, pocket, before - @heat[cell]))
}

// Moves steam between pockets, as when a bubble leaves the floor or joins another.
pub fn Ledger.pass_steam(edit self, from: Pocket, to: Pocket, wanted: Mass) {
  claim identical(self, Ledger { ..old self, steam: @steam, paid: @paid })
  claim is_moved(old @steam, @steam, from, to, min(wanted, old @steam[from]))

  mass = min(wanted, @steam[from])
  @steam[from] -= mass
  @steam[to] += mass
  spec share = mass * heat_of_steam
  @paid = proof_only(changed_by(changed_by(@paid, from, -share), to, share))
}

// Lets all of a pocket's steam out of the kettle, and its heat with it.
pub fn Ledger.burst(edit self, pocket: Pocket) {
  claim identical(self, Ledger {
    ..old self,
    steam: @steam,
    vapor: @vapor,
    lost: @lost,
    paid: @paid,
  })

  claim is_changed_by(old @steam, @steam, pocket, -(old @steam[pocket]))

  @vapor += @steam[pocket]
  @lost += @steam[pocket] * heat_of_steam
  @steam[pocket] = 0
  @paid = proof_only(@paid.with_item_at(pocket, 0))
}

// Turns water straight into vapor, as happens at the surface.
pub fn Ledger.evaporate(edit self, cell: Cell, wanted: Mass) {
  spec made = min(wanted, min(old @water, old @heat[cell] / heat_of_steam))
  claim @poured == old @poured and @supplied == old @supplied and @steam == old @steam
  claim @vapor == old @vapor + made
  claim is_changed_by(old @heat, @heat, cell, -made * heat_of_steam)

  mass = min(wanted, @most_steam_from(cell))
  @water -= mass
  @vapor += mass
  @heat[cell] -= mass * heat_of_steam
  @lost += mass * heat_of_steam
}

fn Ledger.most_steam_from(self, cell: Cell) -> Mass { min(@water, @heat[cell] / heat_of_steam) }

// ## For the claims

// The dough's heat has all gone to the room, and nothing else has changed.
pub spec fn Ledger.is_lifted_from(self, before: Ledger) -> Bool {
  @dough == [0, 0, 0]
    and @lost == before.lost + before.dough.sum()
    and identical(self, Ledger { ..before, dough: @dough, given: @given, lost: @lost })
}

// One entry has changed by `change`, and the rest are as they were.
pub spec fn is_changed_by(before: [Int], after: [Int], at: Int, change: Int) -> Bool {
  after.size == before.size and every k in 0..before.size {
    after[k] == before[k] + (if k == at { change } else { 0 })
  }
}

// One entry has given `amount` to another, and the rest are as they were.
pub spec fn is_moved(before: [Int], after: [Int], from: Int, to: Int, amount: Int) -> Bool {
  after.size == before.size and every k in 0..before.size {
    after[k]
      == before[k] - (if k == from { amount } else { 0 }) + (if k == to { amount } else { 0 })
  }
}

spec fn changed_by(before: [Int], at: Int, change: Int) -> [Int] {
  require 0 <= at < before.size

  before.with_item_at(at, before[at] + change)
}
