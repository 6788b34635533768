import shading { vec2 }
import ./bagels { Side }
import ./hand { Gesture, Hand }
import ./helpers { Stove }
import ./kettle { Kettle }
import ./metal { Flame }
import ./water

fn cooked_in(kettle: Kettle) -> List<Cooked> { kettle.batch?.cooked else [] }

// Flips the bagels when each lower side has had 22 seconds, and lifts them when the others have.
fn boil_well(edit stove: Stove) {
  stove.kettle.add_or_lift_dough()
  while cooked_in(stove.kettle).any(sides => sides.plain < 22 * 60) { stove.step() }
  stove.kettle.flip_all()
  while cooked_in(stove.kettle).any(sides => sides.topped < 22 * 60) { stove.step() }
  stove.kettle.add_or_lift_dough()
}

test "a batch is listed with the steps and the vapor of its own stay, and only three are kept" {
  var stove = Stove(), stays = List<Outcome>()
  for seconds in 1..=4 {
    stove.hold(55, 5)
    before = copy stove.kettle.books.vapor
    stove.kettle.add_or_lift_dough()
    stove.hold(55, seconds)
    stove.kettle.add_or_lift_dough()
    stays.push(Outcome {
      verdicts: [:underdone, :underdone, :underdone],
      steps: seconds * 60,
      vapor: stove.kettle.books.vapor - before,
    })
  }

  expect stove.kettle.outcomes == [stays[3], stays[2], stays[1]] and stays[1].vapor > 0
}

test "a rolling boil cooks hardly faster than a simmer, and wastes far more water" {
  set_time_limit(5m)
  var stove = Stove()
  stove.hold(25, 60)
  boil_well(edit stove)
  stove.hold(55, 10)
  boil_well(edit stove)

  [rolled, simmered] = stove.kettle.outcomes[..] else panic("there were two batches")
  expect (rolled.verdicts + simmered.verdicts).all(verdict => verdict == :just_right)
  expect (rolled.steps - simmered.steps).abs() < 12 * 60 and rolled.vapor > simmered.vapor * 2
}

test "the three stay wholly under in the fiercest boil, as the water falls and is refilled" {
  set_time_limit(5m)
  var stove = Stove()
  stove.drag(:ridge)
  stove.hold(100, 30)
  stove.kettle.add_or_lift_dough()
  stove.kettle.dunk_all()
  stove.hold(100, 1)
  stove.watch(60, now => expect now.kettle.floating.all(bagel => bagel.wetness == :both_sides))
  expect cooked_in(stove.kettle).all(sides => sides.topped == sides.plain and sides.plain > 0)
  expect stove.kettle.books.poured > water.full
}

test "a bagel can be held clear of the fiercest boil in a full kettle" {
  set_time_limit(5m)
  var stove = Stove()
  stove.drag(:ridge)
  stove.hold(100, 20)
  stove.kettle.add_or_lift_dough()
  stove.kettle.cold_tap.open()
  stove.kettle.hold_bagel(0, :toward(vec2(each(0, 28), 60)))
  stove.hold(100, 30)
  expect stove.kettle.books.dough[0] == 0 and cooked_in(stove.kettle)[1].plain > 0
}

// How far a bagel's middle is below the surface. Its edge is four cells from that.
fn depth_of(kettle: Kettle, piece: Int) -> F32 {
  at = kettle.floating[piece].at
  kettle.top.height_at(at.x) - at.y
}

test "a bagel that's flicked out of the water stands still until it touches it again" {
  set_time_limit(5m)
  var stove = Stove(), cook = Hand()
  stove.hold(55, 30)
  stove.kettle.add_or_lift_dough()
  stove.hold(55, 20)
  at = stove.kettle.floating[1].at
  cook.make(:press(1, at), :scratch, edit stove.kettle)
  cook.make(:move(1, at + vec2(0, 4)), :scratch, edit stove.kettle)
  stove.step()
  cook.make(:release(1), :scratch, edit stove.kettle)
  expect depth_of(stove.kettle, 1) > -4

  var steps_in_air = 0
  for _ in 0..120 {
    (held, seconds) = (copy stove.kettle.books.dough[1], cooked_in(stove.kettle)[1].plain)
    stove.step()
    if depth_of(stove.kettle, 1) < -4 {
      steps_in_air += 1
      expect stove.kettle.books.dough[1] == held and cooked_in(stove.kettle)[1].plain == seconds
    } else {
      expect stove.kettle.books.dough[1] != held and cooked_in(stove.kettle)[1].plain == seconds + 1
    }
  }

  expect 30 < steps_in_air < 90
}

type Move = add_or_lift | flip | dunk | pour | drag(piece: ledger.Piece, x: i8, y: i8) | let_go
data Handling { flame: Flame, move: Move }
type Handlings = List<Handling> where it.size <= 8

fn gestures_for(move: Move, kettle: Kettle) -> List<Gesture> {
  match move {
    :add_or_lift => [:add_or_lift_dough]
    :flip => [:flip_all]
    :dunk => [:dunk_all]
    :pour => [:open_tap]
    :let_go => [:release(1)]
    :drag(piece, x, y) => [
      :press(1, kettle.floating.get(piece)?.at else vec2(28, 28)),
      :move(1, vec2(F32(x), F32(y))),
    ]
  }
}

// Goes by where the bagel is and whether it's held, and not by what it says of itself.
fn is_in_water(kettle: Kettle, piece: Int, side: Side) -> Bool {
  (bagel, depth) = (kettle.floating[piece], depth_of(kettle, piece))
  if side == bagel.down { depth >= -4 } else { depth > 4 and bagel.hold is not :free }
}

test "whatever the cook does, no heat is mislaid, and only wet, hot sides cook" (all: Handlings) {
  set_time_limit(5m)
  var kettle = Kettle(water_degrees: 100), cook = Hand()
  kettle.flame = 55
  kettle.add_or_lift_dough()
  for _ in 0..12 * 60 { kettle.step() }
  for handling in all {
    kettle.flame = handling.flame
    for gesture in gestures_for(handling.move, kettle) { cook.make(gesture, :scratch, edit kettle) }
    for _ in 0..60 {
      (before, held) = (cooked_in(kettle), copy kettle.books.dough)
      kettle.step()
      books = kettle.books
      expect books.heat.sum() + books.steam.sum() * 620 + books.dough.sum() + books.lost
        == books.supplied
      for piece, sides in cooked_in(kettle) {
        if depth_of(kettle, piece) < -4 { expect books.dough[piece] == held[piece] }
        for side in Side.all {
          cooks = is_in_water(kettle, piece, side) and books.dough[piece] >= 6_500_000_000
          expect sides.on(side) - before[piece].on(side) == if cooks { 1 } else { 0 }
        }
      }
    }
  }
}
