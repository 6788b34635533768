// The kettle is all in Celsius and micrograms. This gives its figures in the units that a cook
// reads.
import ./bagels { Bagel, Side }
import ./cooking { Cooked }
import ./heat { tap_temperature }
import ./ledger { Heat, gram }
import ./warming { piece_mass }

// In micrograms. It's 16 ounces.
const pound = 453_592_370

pub table Units | label: Str | scale: Str {
  metric        | "°C, g"    | "°C"
  customary     | "°F, oz"   | "°F"
}

// To the nearest whole degree.
pub fn Units.degrees(self, celsius: F64) -> Text {
  (if self == :metric { celsius } else { celsius * 9 / 5 + 32 }).to_fixed(0)
}

pub fn Units.temperature(self, celsius: F64) -> Text { "{@degrees(celsius)} {@scale}" }

// The temperature of a bagel that holds this heat, rounded down.
pub fn Units.dough_degrees(self, held: Heat) -> Int {
  // These are in hundred-millionths of a degree.
  spec celsius = 2_000_000_000 + held
  spec exact = if self == :metric { celsius } else { celsius * 9 / 5 + 3_200_000_000 }
  claim result == exact / 100_000_000

  // Dough starts at a whole degree in either scale, so only what it has gained needs rounding.
  match self {
    :metric => tap_temperature + held / piece_mass
    :customary => tap_temperature * 9 / 5 + 32 + held * 9 / (5 * piece_mass)
  }
}

// A wet side cooks exactly when its bagel reads 185 °F or more, or 85 °C.
pub proof fn cooks_when_it_reads_hot(
  before: Cooked,
  after: Cooked,
  bagel: Bagel,
  side: Side,
  held: Heat,
) {
  spec has_cooked = after.on(side) > before.on(side)
  claim if after.follows(before, bagel, held) {
    has_cooked == (bagel.is_wet(side) and Units.customary.dough_degrees(held) >= 185)
      and has_cooked == (bagel.is_wet(side) and Units.metric.dough_degrees(held) >= 85)
  }
}

// A weight is shown in whole notches, which are tenths of a gram or hundredths of an ounce.
pub fn Units.notches(self, mass: Int) -> Int {
  claim if mass >= 0 { @rounds_down_to(mass, result) }

  if self == :metric { mass / (gram / 10) } else { mass * 1600 / pound }
}

pub fn Units.weight(self, notches: Int) -> Text {
  match self {
    :metric => "{(notches / 10).with_commas()}.{notches % 10} g"
    :customary => "{(notches / 100).with_commas()}.{(notches % 100).zero_pad(2)} oz"
  }
}

// The mass is less than a notch from the figure.
pub spec fn Units.is_near(self, mass: Int, notches: Int) -> Bool {
  match self {
    :metric => (notches * 100_000 - mass).abs() < 100_000
    :customary => (notches * 28_349_523_125 - mass * 100_000).abs() < 28_349_523_125
  }
}

pub spec fn Units.rounds_down_to(self, mass: Int, notches: Int) -> Bool {
  notches == if self == :metric { mass / 100_000 } else { mass * 100_000 / 28_349_523_125 }
}
