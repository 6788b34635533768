// Specks of flour, which drift with the water and show how it moves.
import shading { Vec2, random, vec2 }
import ./currents { Currents }
import ./heat { step_seconds }
import ./water

const speck_count = 700

// Each lives this many steps and then starts again elsewhere, so that they don't bunch up.
const lifetime = 240

// `age` runs from 0 to 1.
pub data Speck { at: Vec2, velocity: Vec2 = Vec2.zero(), age: F32 = 0 }

pub fn scatter(depth: F32) -> List<Speck> {
  List.filled_by(speck_count, seed => somewhere(seed, depth))
}

fn somewhere(seed: Int, depth: F32) -> Speck {
  Speck { at: vec2(random(seed * 2) * water.width, random(seed * 2 + 1) * depth) }
}

pub fn step(edit all: List<Speck>, currents: Currents, depth: F32, steps: Int) {
  for index in 0..all.size {
    edit speck = all[index]
    lived = (steps + index) % lifetime
    if lived == 0 { speck = somewhere(steps * speck_count + index, depth) }
    speck.age = F32(lived) / F32(lifetime)
    speck.velocity = currents.flow_at(speck.at, depth)
    speck.at += speck.velocity * step_seconds
  }
}
