// What a cell of the floor is like on top, and how readily that makes steam. A bubble needs a speck
// of gas to start from. A scratch traps some, and smooth metal has next to none.
import ./ledger { Mass }

// In thousandths of a degree Celsius.
pub type Temperature = Int where 0 <= it <= 10_000_000

pub const degree = 1000

// A cell starts to bubble above its `onset`, in degrees. For each degree more, it makes `vigor`
// micrograms of steam in each step.
pub table Finish | onset: Int | vigor: Int {
  smooth         | 122        | 80
  scratched      | 103        | 500
  ridged         | 110        | 200
}

// How much steam a wet cell makes in one step.
pub fn Finish.steam_at(self, temperature: Temperature) -> Mass {
  claim (result > 0) == (temperature > @onset * degree)
  claim if temperature <= 100_000 { result == 0 }

  (max(temperature - @onset * degree, 0) * @vigor).ceil_div(degree)
}

// A scratched cell starts bubbling at a lower temperature than a smooth one: at least 15 degrees
// lower. Both do start, and the smooth one never catches up.
pub proof fn scratches_bubble_first(temperature: Temperature, lower: Temperature) {
  spec smooth = Finish.smooth.steam_at(temperature)
  claim if smooth > 0 and lower >= temperature - 15_000 { Finish.scratched.steam_at(lower) > 0 }
  claim if temperature >= 125_000 { smooth > 0 }
  claim Finish.scratched.steam_at(temperature) >= smooth
}
