// Bagels, which float on the surface and are jostled by the bubbles that burst under them.
import shading { Vec2, saturate, vec2 }
import ./bubbles { Ending }
import ./heat { step_seconds }
import ./surface { Surface }
import ./water

pub const radius: F32 = 4.7

const gravity: F32 = 55

// A bagel can't be lifted past the kettle's shoulder.
const highest: F32 = 34.5

// How far below the water's level a bagel is held under, which is out of reach of the waves.
const dunking_depth: F32 = 10

const seconds_to_flip: F32 = 0.5

pub type Topping = sesame | poppy | salt
pub type Side = topped | plain

// A pointer draws a bagel `toward` itself.
pub type Hold = free | toward(Vec2) | under

// `roll` is how far it's tipped sideways, and `turn` is how far it has spun about its hole.
// `tumble` follows a flip, from 0 with the plain side down to 1 with the topped side down.
pub data Bagel {
  topping: Topping,
  at: Vec2,
  velocity: Vec2 = Vec2.zero(),
  roll: F32 = 0,
  roll_speed: F32 = 0,
  turn: F32 = 0,
  hold: Hold = :free,
  down: Side = :plain,
  tumble: F32 = 0,
}

pub fn batch(level: F32) -> List<Bagel> {
  Topping.all.map(topping => Bagel { topping, at: vec2(14 + F32(Int(topping)) * 14, level) })
}

pub fn Bagel.flip(edit self) {
  claim @down != old @down

  @down = if @down == :plain { :topped } else { :plain }
}

pub fn Bagel.jostle(edit self, burst: Ending) {
  if (burst.at - @at).length() > radius { return }

  side = (burst.at.x - @at.x) / radius
  force = min(burst.radius, 1.8)
  @velocity += vec2(-side * 1.5, 1.3) * force
  @roll_speed += side * force * 1.1
}

// `flow` is the velocity of the water under it.
pub fn Bagel.float(edit self, edit top: Surface, flow: Vec2) {
  wetness = saturate((top.height_at(@at.x) - @at.y) / 4 + 0.5)
  if 0 < wetness < 1 {
    top.toss(@at.x, radius * 0.6, @velocity.y * 1.5 * step_seconds)
  }

  @velocity.y += gravity * (wetness * 2.2 - 1) * step_seconds
  @velocity += (flow * 0.6 - @velocity) * (wetness * 5 * step_seconds)
  match @hold {
    :free => {}
    :toward(goal) => @velocity = (within_kettle(goal) - @at) * 14
    // It can still be nudged sideways, so that the three make room for each other.
    :under => @velocity = vec2(@velocity.x * 0.7, (top.level - dunking_depth - @at.y) * 5)
  }

  moved = @at + @velocity * step_seconds
  @at = within_kettle(moved)
  @velocity += (@at - moved) / step_seconds
  @rock((top.height_at(@at.x + 3) - top.height_at(@at.x - 3)) / 6)
}

fn Bagel.rock(edit self, slope: F32) {
  @roll_speed += ((slope - @roll) * 22 - @roll_speed * 2.5) * step_seconds
  @roll += @roll_speed * step_seconds
  @turn += (@roll * 2 + @velocity.x * 0.1) * step_seconds
  flipping = step_seconds / seconds_to_flip
  @tumble = saturate(if @down == :topped { @tumble + flipping } else { @tumble - flipping })
}

fn within_kettle(at: Vec2) -> Vec2 {
  vec2(at.x.clamp(radius, water.width - radius), at.y.clamp(radius + 2, highest))
}

// Bagels that overlap push each other apart, softly.
pub fn bump(edit all: List<Bagel>) {
  for later in 0..all.size {
    for earlier in 0..later {
      apart = all[later].at - all[earlier].at
      overlap = max(radius * 2 - apart.length(), 0)
      shove = (apart.normalize() else vec2(1, 0)) * (overlap * 45 * step_seconds)
      all[later].velocity += shove
      all[earlier].velocity -= shove
    }
  }
}
