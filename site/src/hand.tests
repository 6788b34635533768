import math
import shading { direction, vec2 }
import ./ledger { Piece }

// A new kettle, on which these gestures have been made and no time has passed.
fn kettle_given(tool: Tool, gestures: [Gesture]) -> Kettle {
  var kettle = Kettle(), hand = Hand {}
  for gesture in gestures { hand.make(gesture, tool, edit kettle) }
  kettle
}

fn marked(kettle: Kettle, wanted: Finish) -> List<Int> {
  List
    .filled_by(columns, column => Int(column))
    .filter(column => kettle.bottom.sites[column].finish == wanted)
}

test "a press by the floor marks one column, and the tool is put down when it ends" {
  kettle = kettle_given(:scratch, [
    :move(1, vec2(1, 1)), :press(1, vec2(4.5, 1)), :release(1), :move(1, vec2(50, 1)),
  ])
  expect marked(kettle, :scratched) == [4, 11, 25, 43]
}

test "a drag spaces its marks, in either direction, and stops at the wall" {
  expect marked(kettle_given(:ridge, [:press(1, vec2(2, 0)), :move(1, vec2(21, 0))]), :ridged)
    == [2, 8, 14, 20]
  expect marked(kettle_given(:ridge, [:press(1, vec2(15, 0)), :move(1, vec2(-90, 30))]), :ridged)
    == [3, 9, 15]
}

test "polishing takes out every mark that it passes" {
  expect marked(kettle_given(:polish, [:press(1, vec2(0, 0)), :move(1, vec2(30, 0))]), :scratched)
    == [43]
}

test "a press on the tap opens it" {
  var kettle = kettle_given(:scratch, [:press(1, vec2(54, 51))])
  kettle.step()
  expect kettle.books.poured > water.full
}

test "no other gesture opens the tap" {
  elsewhere =
    each(vec2(41, 0), vec2(41, 15), vec2(28, 28), vec2(41, 44), vec2(20, 51), vec2(60, 51))
  gestures: List<Gesture> = [
    :press(1, elsewhere),
    :move(1, vec2(54, 51)),
    :release(1),
    :shift_aim(13),
    :mark,
  ]
  var kettle = kettle_given(:scratch, gestures)
  kettle.step()
  expect kettle.books.poured == water.full
}

test "the keyboard aims from the middle" {
  expect marked(kettle_given(:ridge, [:shift_aim(-2), :mark, :shift_aim(99), :mark]), :ridged)
    == [26, 55]
}

test "a drag through the water stirs it, and marks nothing" {
  var kettle = kettle_given(:ridge, [:press(1, vec2(20, 15)), :move(1, vec2(30, 15))])
  for _ in 0..5 { kettle.step() }
  expect kettle.currents.flow_at(vec2(25, 15), 28).x > 3 and marked(kettle, :ridged).is_empty()
}

// A press at the first place, and a straight move to each of the others.
fn drag_along(path: [Vec2]) -> List<Gesture> {
  [Gesture.press(1, path[0])] + path[1..].map(to => Gesture.move(1, to))
}

test "a stir that begins low in the water marks nothing" {
  var kettle = kettle_given(:scratch, drag_along([vec2(4, 5.5), vec2(16, 20.5), vec2(52, 20.5)]))
  for _ in 0..5 { kettle.step() }
  expect marked(kettle, :scratched) == [11, 25, 43]
  expect kettle.currents.flow_at(vec2(34, 20.5), 28).x > 3
}

test "a press works the floor from three cells up, and above that it can take a sunken bagel" {
  expect marked(kettle_given(:ridge, [:press(1, vec2(4, 3))]), :ridged) == [4]
  expect marked(kettle_given(:ridge, [:press(1, vec2(4, 3.01))]), :ridged).is_empty()

  var kettle = Kettle(), hand = Hand {}
  kettle.hold_bagel(1, :toward(vec2(28, 0)))
  for _ in 0..60 { kettle.step() }
  for gesture in [Gesture.press(1, vec2(28, 4)), Gesture.release(1)] {
    hand.make(gesture, :ridge, edit kettle)
  }

  expect kettle.floating[1].down == :topped and marked(kettle, :ridged).is_empty()
}

test "a tool that's lifted marks nothing, and goes on where it comes back" {
  path = [vec2(4, -1), vec2(10, -1), vec2(10, 20), vec2(46, 20), vec2(46, -1), vec2(52, -1)]
  expect marked(kettle_given(:ridge, drag_along(path)), :ridged) == [4, 10, 46, 52]
  expect marked(kettle_given(:ridge, drag_along([vec2(4, 0), vec2(10, 6), vec2(50, 6)])), :ridged)
    == [4]
}

test "a drag that wobbles as high as five leaves the same marks as a straight one" {
  wobbly =
    List.filled_by(12, k => vec2(0.5 + F32(k) * 5, if k % 2 == 1 and k < 11 { 5 } else { -1 }))
  for path in [wobbly, [vec2(0.5, -1), vec2(55.5, -1)]] {
    expect marked(kettle_given(:ridge, drag_along(path)), :ridged) == List.filled_by(10, k => k * 6)
  }
}

// Places are in half cells, and reach a little past the walls.
type Across = Int where -4 <= it <= 116
type Up = Int where -4 <= it <= 24
type Path = List<(Across, Up)> where 1 <= it.size <= 6

// The heights of a straight move while it's over one column, found by taking small steps along it.
fn heights_over(column: Int, from: Vec2, to: Vec2) -> List<F64> {
  (start, end) = (from.to_f64(), to.to_f64())
  List
    .filled_by(513, k => start + (end - start) * (F64(k) / 512))
    .filter(at => at.x.floor().clamp(0, 55) == F64(column))
    .map(at => at.y)
}

test "any drag works just the columns that it's low over, and aims only there" (places: Path) {
  path = places.map(((x, y)) => vec2(F32(x), F32(y)) / 2)
  var kettle = Kettle(), hand = Hand {}
  for column in 0..columns { kettle.bottom.refinish(column, :ridged) }
  has_tool = path[0].y <= 3
  for index, gesture in drag_along(path) {
    before = marked(kettle, :smooth)
    hand.make(gesture, :polish, edit kettle)
    (from, to, polished) = (path[max(index - 1, 0)], path[index], marked(kettle, :smooth))
    for column in 0..columns {
      heights = heights_over(column, from, to)
      if not has_tool or heights.all(y => y >= 6) {
        expect polished.has(column) == before.has(column)
      } else if heights.all(y => y < 6) {
        expect polished.has(column)
      }
    }

    expect hand.aim == if has_tool and to.y < 6 { water.column_at(to.x) } else { none }
    expect hand.aim.map(column => polished.has(column)) != false
  }

  // Once the tool is put down, it would take a new press to mark.
  last = path[path.size - 1]
  hand.make(:release(1), :polish, edit kettle)
  expect (hand.aim is not none) == (has_tool and last.y <= 3)
  hand.make(:move(1, last), :polish, edit kettle)
  expect (hand.aim is not none) == (last.y <= 3)
}

test "a bagel can be held under, and comes up when it's let go or another finger lands" {
  ending = each(Gesture.release(1), Gesture.press(2, vec2(5, 15)))
  dunk: List<Gesture> = [:press(1, vec2(28, 28)), :move(1, vec2(30, 12))]
  var held = kettle_given(:scratch, dunk), freed = kettle_given(:scratch, dunk + [ending])
  for _ in 0..180 {
    held.step()
    freed.step()
  }

  expect (held.floating[1].at - vec2(30, 12)).length() < 0.1 and freed.floating[1].at.y > 26
}

test "hot metal bubbles as soon as it's scratched, and stops as soon as it's polished" {
  var kettle = Kettle.already_bubbling(), hand = Hand {}
  for (tool, bubbles) in [(Tool.scratch, true), (Tool.polish, false), (Tool.scratch, true)] {
    expect (kettle.bottom.sites[34].made > 0) != bubbles
    hand.make(:press(1, vec2(34.5, 0)), tool, edit kettle)
    for _ in 0..30 {
      kettle.step()
      expect (kettle.bottom.sites[34].made > 0) == bubbles and kettle.bottom.sites[35].made == 0
    }
  }
}

fn flipped(gestures: [Gesture]) -> List<Bool> {
  kettle_given(:scratch, gestures).floating.map(bagel => bagel.down == :topped)
}

test "a click flips just that bagel, even if it wobbles, and F flips all three" {
  click: List<Gesture> = [:press(1, vec2(28, 28)), :move(1, vec2(29, 28.5)), :release(1)]
  expect flipped(click) == [false, true, false] and flipped(click + click) == [false, false, false]
  expect flipped(click + [Gesture.flip_all]) == [true, false, true]
}

// One whose flame has been out for five seconds, with raw bagels or its first baked ones.
fn calm_kettle(is_raw: Bool) -> Kettle {
  var kettle = Kettle.already_bubbling()
  kettle.flame = 0
  if is_raw { kettle.add_or_lift_dough() }
  for _ in 0..300 { kettle.step() }
  kettle
}

// Neither clear of the water nor wholly under.
fn is_afloat(kettle: Kettle, piece: Int) -> Bool {
  at = kettle.floating[piece].at
  (kettle.top.height_at(at.x) - at.y).abs() <= 4
}

test "a click of 20 to 300 ms near a bagel's top or bottom flips it, and leaves it afloat" {
  calm = calm_kettle(each(true, false))
  for y in [F32(31), F32(23.6)] {
    for steps in [1, 2, 3, 6, 18] {
      var kettle = copy calm, hand = Hand {}
      hand.make(:press(1, vec2(calm.floating[1].at.x, y)), :scratch, edit kettle)
      for step in 0..steps + 120 {
        if step == steps { hand.make(:release(1), :scratch, edit kettle) }
        kettle.step()
        expect is_afloat(kettle, 1)
      }

      expect kettle.floating.map(bagel => bagel.down) == [:plain, :topped, :plain]
    }
  }
}

// `reach` is how far from the bagel's middle it lands, in tenths of a cell. It's held for one step
// for each wobble, which takes it up to 1.4 cells from there.
data Click { piece: Piece, degrees: u16, reach: Reach, wobbles: Wobbles }
type Reach = Int where 0 <= it <= 46
type Wobbles = List<(i8, i8)> where it.size <= 20

test "any click holds a bagel still, flips it, and leaves it bobbing in place" (
  is_raw: Bool,
  click: Click,
) {
  set_time_limit(5m)
  var kettle = Kettle(), hand = Hand {}
  kettle.flame = 0
  if is_raw {
    kettle.add_or_lift_dough()
    for _ in 0..180 { kettle.step() }
  }

  start = copy kettle.floating[click.piece].at
  outward = direction(F32(click.degrees) / 180 * math.pi)
  at = start + outward * (F32(click.reach) / 10)
  hand.make(:press(1, at), :scratch, edit kettle)
  for step in 0..click.wobbles.size + 45 {
    if click.wobbles.get(step) is some((x, y)) {
      hand.make(:move(1, at + vec2(F32(x), F32(y)) / 128), :scratch, edit kettle)
    } else if step == click.wobbles.size {
      hand.make(:release(1), :scratch, edit kettle)
    }

    kettle.step()
    now = kettle.floating[click.piece].at
    if step < click.wobbles.size { expect now == start }
    expect (now.y - kettle.top.height_at(now.x)).abs() < 1
  }

  for piece, bagel in kettle.floating { expect (bagel.down == :topped) == (piece == click.piece) }
}

test "a press catches a falling bagel where it is, until it's let go" {
  var kettle = kettle_given(:scratch, [:add_or_lift_dough]), hand = Hand {}
  for _ in 0..12 { kettle.step() }
  falling = copy kettle.floating[1].at
  hand.make(:press(1, falling - vec2(0, 4)), :scratch, edit kettle)
  for _ in 0..120 { kettle.step() }
  expect kettle.floating[1].at == falling and is_afloat(kettle, 0) and not is_afloat(kettle, 1)

  hand.make(:release(1), :scratch, edit kettle)
  for _ in 0..120 { kettle.step() }
  expect is_afloat(kettle, 1)
}

test "a click ends U's hold, and the bagels come up without leaving the water" {
  var kettle = kettle_given(:scratch, [:add_or_lift_dough, :dunk_all]), hand = Hand {}
  for _ in 0..120 { kettle.step() }
  hand.make(:press(1, kettle.floating[1].at + vec2(0, 4)), :scratch, edit kettle)
  kettle.step()
  hand.make(:release(1), :scratch, edit kettle)
  for _ in 0..120 {
    kettle.step()
    expect kettle.floating.all(bagel => bagel.wetness == :lower_side)
  }

  expect [0, 1, 2].all(piece => is_afloat(kettle, piece)) and kettle.floating[1].down == :topped
}

test "a bagel isn't flipped by a drag that comes back, or by a touch that's cut short" {
  rest: List<Gesture> = each(
    [:move(1, vec2(28, 20)), :move(1, vec2(28, 28)), :release(1)],
    [:cancel(1), :release(1)],
    [:release(2)],
    [:press(2, vec2(5, 15)), :release(1), :release(2)],
    [:dunk_all, :release(1)],
  )
  expect flipped([Gesture.press(1, vec2(28, 28))] + rest) == [false, false, false]
}

// Whether each bagel is deep in the water, three seconds after the gestures.
fn sunk(gestures: [Gesture]) -> List<Bool> {
  var kettle = kettle_given(:scratch, gestures)
  for _ in 0..180 { kettle.step() }
  kettle.floating.map(bagel => bagel.at.y < 20)
}

test "U holds all three under, until it's pressed again or one is grabbed" {
  expect sunk([:dunk_all]) == [true, true, true]
  expect sunk([:dunk_all, :dunk_all]) == [false, false, false]
  expect sunk([:dunk_all, :press(1, vec2(14, 28)), :move(1, vec2(14, 12))]) == [true, false, false]
  expect sunk([:dunk_all, :flip_all, :press(1, vec2(5, 15)), :release(1)]) == [true, true, true]
}

test "U takes over a bagel that's being dragged, and leaves a tool in the hand" {
  expect sunk([:press(1, vec2(14, 28)), :dunk_all, :move(1, vec2(14, 33)), :release(1)])
    == [true, true, true]
  expect marked(
    kettle_given(:ridge, [:press(1, vec2(2, 0)), :dunk_all, :move(1, vec2(9, 0))]),
    :ridged,
  ) == [2, 8]
}

test "adding or lifting dough ends a hold, and the rest of the drag does nothing" {
  hold: List<Gesture> = each([:press(1, vec2(28, 28))], [:press(1, vec2(28, 42))], [:dunk_all])
  rest: List<Gesture> = [:move(1, vec2(30, 12)), :move(1, vec2(30, 0)), :release(1)]
  swap: List<Gesture> = [:add_or_lift_dough]
  for gestures in [hold + swap + rest, swap + hold + swap + swap + rest] {
    expect sunk(gestures) == [false, false, false] and flipped(gestures) == [false, false, false]
    expect marked(kettle_given(:scratch, gestures), :scratched) == [11, 25, 43]
  }

  expect sunk(swap + hold + swap + rest + [Gesture.flip_all, Gesture.dunk_all]).is_empty()
}

test "a baked bagel can be lifted to the kettle's shoulder, and a raw one into its mouth" {
  (is_raw, highest) = each((false, F32(34.5)), (true, F32(42)))
  var kettle = Kettle.already_bubbling(), hand = Hand {}
  if is_raw { kettle.add_or_lift_dough() }
  for _ in 0..120 { kettle.step() }
  for gesture in drag_along([kettle.floating[1].at, vec2(28, 50)]) {
    hand.make(gesture, :scratch, edit kettle)
  }

  for _ in 0..180 { kettle.step() }
  expect (kettle.floating[1].at - vec2(28, highest)).length() < 0.001
}

test "a tool that's put down too high to press loses its aim, so the keys start from the middle" {
  drag = drag_along([vec2(4.5, 0), vec2(4.5, 5), vec2(8.5, 5)]) + [Gesture.release(1)]
  expect marked(kettle_given(:ridge, drag), :ridged) == [4]
  expect marked(kettle_given(:ridge, drag + [Gesture.mark]), :ridged) == [4]
  expect marked(kettle_given(:ridge, drag + [Gesture.mark, :shift_aim(1), :mark]), :ridged)
    == [4, 29]
}
