// Reads how the batch in the kettle is coming along, and what the cook should do next.
import ./bagels { Topping }
import ./cooking { Doneness, doneness }
import ./heat { steps_in_a_second }
import ./kettle { Kettle }
import ./ledger { Heat, Piece }

// Seconds are rounded down. A cook can only go by them, so the side's doneness does too.
pub type SideReading {
  pub readonly seconds: Int,
  pub readonly doneness: Doneness,
  pub readonly is_down: Bool,
}
  claim (@doneness == :underdone) == (@seconds < 20) and (@doneness == :overdone) == (@seconds > 40)

// `held` is the bagel's heat, from which its temperature is worked out in either scale.
pub data Progress { topping: Topping, held: Heat, plain: SideReading, topped: SideReading }

pub type Hint = wait | flip(List<Topping>) | lift_out

// It's empty while there's no dough.
pub fn read(kettle: Kettle) -> List<Progress> {
  batch = kettle.batch else return []
  List.filled_by(batch.cooked.size, piece => {
    (bagel, sides) = (kettle.floating[piece], batch.cooked[piece])
    Progress {
      topping: bagel.topping,
      held: kettle.books.dough[piece],
      plain: read_side(sides.plain, bagel.down == :plain),
      topped: read_side(sides.topped, bagel.down == :topped),
    }
  })
}

fn read_side(steps: Size, is_down: Bool) -> SideReading {
  SideReading { seconds: steps / steps_in_a_second, doneness: doneness(steps), is_down }
}

// Lifting out gives each bagel the verdict that its two figures in the table call for.
pub proof fn verdict_agrees_with_seconds(kettle: Kettle, piece: Piece) {
  claim if kettle.batch is some(batch) {
    (shown, verdict) = (read(kettle)[piece], batch.outcome(kettle.books).verdicts[piece])
    least = min(shown.plain.seconds, shown.topped.seconds)
    most = max(shown.plain.seconds, shown.topped.seconds)
    match verdict {
      :just_right => least >= 20 and most <= 40
      :underdone => least < 20 and most <= 40
      :overdone => least >= 20 and most > 40
      :uneven => least < 20 and most > 40
    }
  }
}

pub fn hint(all: [Progress]) -> Hint {
  if all.all(bagel => bagel.sides_left().is_empty()) { return :lift_out }

  due = all.filter(bagel => bagel.needs_flip()).map(bagel => bagel.topping)
  if due.is_empty() { :wait } else { :flip(due) }
}

fn Progress.sides_left(self) -> List<SideReading> {
  [@plain, @topped].filter(side => side.doneness == :underdone)
}

// The only side that has yet to be done is the upper one.
fn Progress.needs_flip(self) -> Bool { @sides_left() is [side] and not side.is_down }
