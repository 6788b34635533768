// Bagels, which float on the surface and are jostled by the bubbles that burst under them.
import shading { Vec2, saturate, vec2 }
import ./bubbles { Ending }
import ./heat { step_seconds }
import ./surface { Surface }
import ./water

pub const radius: F32 = 4.7

const gravity: F32 = 55

// It's seen from a little above, so it's not as tall as it's wide.
const half_height: F32 = 4

// A baked bagel can't be lifted past the kettle's shoulder. A raw one has to clear any boil, so it
// can go on up into the mouth, which is narrower by `overhang` on each side.
const shoulder: F32 = 34.5
const mouth: F32 = 42
const overhang: F32 = 7

// How far below the water's level a bagel is held under, which is out of reach of the waves.
const dunking_depth: F32 = 10

const seconds_to_flip: F32 = 0.5

pub table Topping | label: Str {
  sesame          | "Sesame"
  poppy           | "Poppy"
  salt            | "Salt"
}

pub type Side = topped | plain
pub type Wetness = dry | lower_side | both_sides

// A pointer draws a bagel `toward` itself.
pub type Hold = free | toward(Vec2) | under

// `is_raw` never changes, and a Kettle claims that it's true just while there's a batch.
// `roll` is how far it's tipped sideways, and `turn` is how far it has spun about its hole.
// `tumble` follows a flip, from 0 with the plain side down to 1 with the topped side down.
pub data Bagel {
  topping: Topping,
  is_raw: Bool = false,
  at: Vec2,
  velocity: Vec2 = Vec2.zero(),
  roll: F32 = 0,
  roll_speed: F32 = 0,
  turn: F32 = 0,
  hold: Hold = :free,
  down: Side = :plain,
  tumble: F32 = 0,
  wetness: Wetness = :dry,
}

// The three that a new kettle has, afloat at this level.
pub fn baked(level: F32) -> List<Bagel> { in_a_row(level, is_raw: false) }

// They drop in from the mouth.
pub fn raw_batch() -> List<Bagel> { in_a_row(mouth, is_raw: true) }

fn in_a_row(level: F32, is_raw: Bool) -> List<Bagel> {
  Topping.all.map(topping => Bagel {
    topping,
    is_raw,
    at: vec2(14 + F32(Int(topping)) * 14, level),
  })
}

pub fn Bagel.is_wet(self, side: Side) -> Bool {
  if side == @down { @wetness != :dry } else { @wetness == :both_sides }
}

pub fn Bagel.flip(edit self) {
  claim @down != old @down

  @down = if @down == :plain { :topped } else { :plain }
}

pub fn Bagel.jostle(edit self, burst: Ending) {
  if (burst.at - @at).length() > radius { return }

  side = (burst.at.x - @at.x) / radius
  force = min(burst.radius, 1.8)
  @velocity += vec2(-side * 1.5, 1.3) * force
  @roll_speed += side * force * 1.1
}

// `flow` is the velocity of the water under it.
pub fn Bagel.float(edit self, edit top: Surface, flow: Vec2) {
  claim @is_as_wet_as_it_lies(top) and top.has_the_shape_of(old top)

  sunk = saturate((top.height_at(@at.x) - @at.y) / 4 + 0.5)
  if 0 < sunk < 1 {
    top.toss(@at.x, radius * 0.6, @velocity.y * 1.5 * step_seconds)
  }

  @velocity.y += gravity * (sunk * 2.2 - 1) * step_seconds
  @velocity += (flow * 0.6 - @velocity) * (sunk * 5 * step_seconds)
  match @hold {
    :free => {}
    :toward(goal) => @velocity = (@within_kettle(goal) - @at) * 14
    // It can still be nudged sideways, so that the three make room for each other.
    :under => @velocity = vec2(@velocity.x * 0.7, (top.level - dunking_depth - @at.y) * 5)
  }

  moved = @at + @velocity * step_seconds
  @at = @within_kettle(moved)
  @velocity += (@at - moved) / step_seconds
  @rock((top.height_at(@at.x + 3) - top.height_at(@at.x - 3)) / 6)
  @wetness = @wetness_in(top)
}

// One that's left to float has just its lower side wet, however deep it bobs.
fn Bagel.wetness_in(self, top: Surface) -> Wetness {
  claim Bagel { ..self, wetness: result }.is_as_wet_as_it_lies(top)

  depth = top.height_at(@at.x) - @at.y
  if depth < -half_height { return :dry }
  if depth > half_height and @hold is not :free { :both_sides } else { :lower_side }
}

fn Bagel.rock(edit self, slope: F32) {
  @roll_speed += ((slope - @roll) * 22 - @roll_speed * 2.5) * step_seconds
  @roll += @roll_speed * step_seconds
  @turn += (@roll * 2 + @velocity.x * 0.1) * step_seconds
  flipping = step_seconds / seconds_to_flip
  @tumble = saturate(if @down == :topped { @tumble + flipping } else { @tumble - flipping })
}

fn Bagel.within_kettle(self, at: Vec2) -> Vec2 {
  y = at.y.clamp(radius + 2, if @is_raw { mouth } else { shoulder })
  margin = radius + ((y - shoulder) * 2).clamp(0, overhang)
  vec2(at.x.clamp(margin, water.width - margin), y)
}

// Bagels that overlap push each other apart, softly.
pub fn bump(edit all: List<Bagel>) {
  claim all.size == old all.size
  claim every k in 0..all.size {
    identical(all[k], Bagel { ..old all[k], velocity: all[k].velocity })
  }

  for later in 0..all.size {
    for earlier in 0..later {
      apart = all[later].at - all[earlier].at
      overlap = max(radius * 2 - apart.length(), 0)
      shove = (apart.normalize() else vec2(1, 0)) * (overlap * 45 * step_seconds)
      all[later].velocity += shove
      all[earlier].velocity -= shove
    }
  }
}

// Its edge is four cells from its middle. Only one that's held can have its upper side wet.
pub spec fn Bagel.is_as_wet_as_it_lies(self, top: Surface) -> Bool {
  depth = top.height_at(@at.x) - @at.y
  (@wetness == :dry) == (depth < -4)
    and (@wetness == :both_sides) == (depth > 4 and @hold is not :free)
}
