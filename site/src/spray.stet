// What bubbles leave behind for a moment. These are only for show, and hold no water or heat.
import random { Rng }
import shading { Vec2, smoothstep, vec2 }
import ./bubbles { Ending }
import ./heat { step_seconds }
import ./ledger { Mass, gram }
import ./surface { Surface }
import ./water

const vapor_in_a_puff = gram / 8
const gravity: F32 = 70

// A ring spreads from a collapse, droplets fly from a burst, and vapor drifts off in puffs.
pub table Kind | seconds: F32 {
  ring         | 0.45
  droplet      | 1.2
  puff         | 3.6
}

// `age` runs from 0 to 1.
pub data Fleck { kind: Kind, at: Vec2, velocity: Vec2 = Vec2.zero(), age: F32 = 0 }

// `shown` is the vapor that has been given its puffs.
pub type Spray { pub readonly flecks: List<Fleck> = [], shown: Mass = 0 }

pub fn Spray.new() -> Spray { Spray {} }

pub fn Spray.mark(edit self, ending: Ending, edit rng: Rng) {
  if ending.fate == :collapsed {
    @flecks.push(Fleck { kind: :ring, at: ending.at })
    return
  }

  for _ in 0..(ending.radius * 1.7).to_int_clamped(0, 4) {
    (across, up) = rng.float32_pair()
    @flecks.push(Fleck {
      kind: :droplet,
      at: ending.at,
      velocity: vec2(across * 16 - 8, 13 + up * 14),
    })
  }
}

// `vapor` is all that has ever escaped.
pub fn Spray.step(edit self, vapor: Mass, top: Surface, edit rng: Rng) {
  while vapor - @shown >= vapor_in_a_puff {
    @shown += vapor_in_a_puff
    (across, up) = rng.float32_pair()
    @flecks.push(Fleck {
      kind: :puff,
      at: vec2(across * water.width, top.level),
      velocity: vec2(0, 8 + up * 6),
    })
  }

  for edit fleck in @flecks { fleck.drift() }
  @flecks.retain(fleck => fleck.age < 1 and not fleck.has_landed(top))
}

fn Fleck.drift(edit self) {
  @age += step_seconds / @kind.seconds
  @at += @velocity * step_seconds
  match @kind {
    :ring => {}
    :droplet => @velocity.y -= gravity * step_seconds
    // Vapor is drawn in toward the kettle's mouth.
    :puff => @velocity.x = (water.width / 2 - @at.x) * 0.4 * smoothstep(46, 36, @at.y)
  }
}

fn Fleck.has_landed(self, top: Surface) -> Bool {
  @kind == :droplet and @velocity.y < 0 and @at.y < top.height_at(@at.x)
}
