// How a bagel's two sides cook, and what a cook would say of them.
import ./bagels { Bagel, Side }
import ./heat { steps_in_a_second, tap_temperature }
import ./ledger { Heat }
import ./warming { piece_mass }

// A side is done as soon as it has had the first of these, and overdone as soon as it has had the
// second.
pub const seconds_until_done = 20
pub const seconds_until_overdone = 41
pub const steps_until_done = seconds_until_done * steps_in_a_second
pub const steps_until_overdone = seconds_until_overdone * steps_in_a_second

// A bagel cooks once it's this hot, which takes this much heat.
pub const cooking_degrees = 85
const cooking_heat = (cooking_degrees - tap_temperature) * piece_mass

pub type Doneness = underdone | done | overdone

pub table Verdict | label: Str {
  just_right      | "just right"
  uneven          | "uneven"
  underdone       | "underdone"
  overdone        | "overdone"
}

// The steps for which each side has cooked.
pub data Cooked { topped: Size = 0, plain: Size = 0 }

pub fn Cooked.on(self, side: Side) -> Size {
  if side == :topped { @topped } else { @plain }
}

pub fn Cooked.step(edit self, bagel: Bagel, held: Heat) {
  claim @follows(old self, bagel, held)

  if held < cooking_heat { return }
  if bagel.is_wet(:topped) { @topped += 1 }
  if bagel.is_wet(:plain) { @plain += 1 }
}

pub fn doneness(steps: Size) -> Doneness {
  claim (result == :underdone) == (steps < 1200) and (result == :overdone) == (steps >= 2460)

  if steps < steps_until_done { return :underdone }
  if steps < steps_until_overdone { :done } else { :overdone }
}

pub fn Cooked.verdict(self) -> Verdict {
  spec least = min(@topped, @plain)
  spec most = max(@topped, @plain)
  claim (result == :just_right) == (least >= 1200 and most < 2460)
  claim (result == :uneven) == (least < 1200 and most >= 2460)
  claim (result == :underdone) == (least < 1200 and most < 2460)

  verdict_of(doneness(@topped), doneness(@plain))
}

table verdict_of(one: Doneness, other: Doneness) -> Verdict {
  :done               | :done               => :just_right
  :underdone or :done | :underdone or :done => :underdone
  :overdone or :done  | :overdone or :done  => :overdone
  _                   | _                   => :uneven
}

// A side gains one step if it's wet and its bagel is at 85 degrees or more, and else stays as it
// is.
pub spec fn Cooked.follows(self, before: Cooked, bagel: Bagel, held: Int) -> Bool {
  is_hot = held >= (85 - 20) * 100_000_000
  every side: Side {
    is_wet = bagel.wetness == :both_sides or (bagel.wetness == :lower_side and bagel.down == side)
    @on(side) == before.on(side) + (if is_wet and is_hot { 1 } else { 0 })
  }
}
