// The top of the water, which steam swells and bursting bubbles toss.
import shading { fract, mix }
import ./cells { columns }
import ./heat { step_seconds }
import ./water

// How hard a wave is pulled toward its neighbors and toward the level, and how soon it dies down.
const tension: F32 = 110
const gravity: F32 = 9
const damping: F32 = 1.5
const viscosity: F32 = 1.6

const tallest_wave: F32 = 4

data Wave { height: F32 = 0, speed: F32 = 0 }

pub type Surface { pub readonly level: F32, waves: List<Wave> } where waves.size == columns

pub fn Surface.new(level: F32) -> Surface {
  Surface { level, waves: List.filled(columns, Wave {}) }
}

pub fn Surface.height_at(self, x: F32) -> F32 {
  (left, right) = (@waves[water.column_at(x - 0.5)], @waves[water.column_at(x + 0.5)])
  @level + mix(left.height, right.height, fract(x - 0.5))
}

// Throws the water within about `reach` of x upward, or downward if `speed` is negative.
pub fn Surface.toss(edit self, x: F32, reach: F32, speed: F32) {
  claim @has_the_shape_of(old self)

  for column in water.column_at(x - reach * 2)..=water.column_at(x + reach * 2) {
    @waves[column].speed += speed * (-((F32(column) + 0.5 - x) / reach).powi(2)).exp()
  }
}

pub fn Surface.step(edit self, level: F32) {
  @level = mix(@level, level, 5 * step_seconds)

  // Water that's thrown up in one place has to come from the rest.
  mean_speed = @waves.sum(wave => wave.speed) / F32(columns)
  @waves = List.filled_by(columns, column => {
    (left, here, right) =
      (@waves[max(column - 1, 0)], @waves[column], @waves[min(column + 1, columns - 1)])
    pull = (left.height + right.height - 2 * here.height) * tension - here.height * gravity
    drag = (left.speed + right.speed - 2 * here.speed) * viscosity
    speed = (here.speed - mean_speed) * (1 - damping * step_seconds) + (pull + drag) * step_seconds
    Wave { height: (here.height + speed * step_seconds).clamp(-tallest_wave, tallest_wave), speed }
  })
}

// The two differ at most in how fast their waves are moving.
pub spec fn Surface.has_the_shape_of(self, other: Surface) -> Bool {
  identical(@level, other.level)
    and every column in 0..columns { identical(@waves[column].height, other.waves[column].height) }
}
