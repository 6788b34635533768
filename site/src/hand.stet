// What the cook's hand does to the kettle. It works the metal, picks up a bagel or stirs the water,
// depending on where it's pressed.
import shading { Vec2, mix }
import ./bagels
import ./cells { Column, columns }
import ./finish { Finish }
import ./kettle { Kettle }
import ./tap
import ./water

// As a tool is dragged, it leaves a `gap` of this many columns between its marks.
pub table Tool | label: Str | leaves: Finish | gap: Size {
  scratch      | "Scratch"  | :scratched     | 2
  ridge        | "Ridge"    | :ridged        | 5
  polish       | "Polish"   | :smooth        | 0
}

// The browser's number for the mouse, or for one finger.
pub type Pointer = Int

// A press that strays no farther than this is a click, since a finger is never quite still.
const click_slack: F32 = 1.5

// A press works the floor from as high as the first of these. Its drag may then wobble, but at the
// second the tool is off the metal.
const pressing_height: F32 = 3
const lifting_height: F32 = 6

// The first four are a pointer's. The browser may `cancel` a touch, which ends it without a click.
// The rest come from keys or buttons. Of those, `shift_aim` moves the aim along the floor, and
// `mark` uses the tool there.
pub type Gesture =
  | press(Pointer, Vec2)
  | move(Pointer, Vec2)
  | release(Pointer)
  | cancel(Pointer)
  | open_tap
  | add_or_lift_dough
  | shift_aim(Int)
  | mark
  | flip_all
  | dunk_all

type Grip = nothing | tool | spoon | bagel(Int)

// `aim` is the column that the tool would mark. `holder` is the pointer that pressed last.
// `click_at` is where it did, until it's dragged.
pub type Hand {
  pub readonly aim: Column? = none,
  at: Vec2 = Vec2.zero(),
  grip: Grip = :nothing,
  holder: Pointer? = none,
  click_at: Vec2? = none,
}

pub fn Hand.new() -> Hand { Hand {} }

pub fn Hand.make(edit self, gesture: Gesture, tool: Tool, edit kettle: Kettle) {
  claim moves_no_water_or_heat(gesture, old kettle, kettle)
  claim identical(kettle.bottom.film, old kettle.bottom.film)
  claim identical(kettle.bottom, old kettle.bottom) or (old self).may_work_floor(gesture)
  claim if @grip == :tool { (old self).may_hold_tool_after(gesture) }
  claim if @grip == :tool { @is_where_its_pointer_was(gesture, old self) }

  // Only the pointer that pressed last can drag what it holds, or let go of it.
  claim if gesture is :press(pointer, _) { @holder == pointer } else { @holder == old @holder }
  claim if @is_from_another_pointer(gesture) {
    identical(kettle, old kettle) and (old @grip == :nothing or identical(self, old self))
  }

  match gesture {
    :press(pointer, at) => @press(pointer, at, tool, edit kettle)
    :move(pointer, to) => if @grip == :nothing or @holder == pointer {
      @move(to, tool, edit kettle)
    }
    :release(pointer) => if @holder == pointer { @release(edit kettle) }
    :cancel(pointer) => if @holder == pointer { @let_go(edit kettle) }
    :open_tap => kettle.cold_tap.open()
    :add_or_lift_dough => {
      @let_go_of_bagel(edit kettle)
      kettle.add_or_lift_dough()
    }
    :shift_aim(by) =>
      @aim = ((@aim else columns / 2) + by.clamp(-columns, columns)).clamp(0, columns - 1)
    :mark => @mark(tool, edit kettle)
    :flip_all => kettle.flip_all()
    :dunk_all => {
      @let_go_of_bagel(edit kettle)
      kettle.dunk_all()
    }
  }
}

fn Hand.press(edit self, pointer: Pointer, at: Vec2, tool: Tool, edit kettle: Kettle) {
  // A second finger may land before the first has lifted.
  @let_go(edit kettle)
  (@holder, @at, @click_at, @aim) = (pointer, at, at, aim_from(at))
  touched = kettle.floating.find_where(bagel => (bagel.at - at).length() < bagels.radius)
  if @aim is not none {
    @grip = :tool
    @mark(tool, edit kettle)
  } else if touched is some(index) {
    // It's held where it is until it's dragged, so that a click doesn't move it.
    @grip = :bagel(index)
    kettle.hold_bagel(index, :toward(kettle.floating[index].at))
  } else if is_on_tap(at) {
    kettle.cold_tap.open()
  } else {
    @grip = :spoon
  }
}

fn Hand.release(edit self, edit kettle: Kettle) {
  if @grip is :bagel(index) and @click_at is not none { kettle.flip(index) }
  @let_go(edit kettle)
}

fn Hand.let_go(edit self, edit kettle: Kettle) {
  if @grip is :bagel(index) { kettle.hold_bagel(index, :free) }
  if @grip == :tool and aim_from(@at) is none { @aim = none }
  @grip = :nothing
}

// A drag with a tool or the spoon goes on.
fn Hand.let_go_of_bagel(edit self, edit kettle: Kettle) {
  if @grip is :bagel(_) { @let_go(edit kettle) }
}

fn Hand.mark(self, tool: Tool, edit kettle: Kettle) {
  if @aim is some(column) { kettle.bottom.refinish(column, tool.leaves) }
}

fn Hand.move(edit self, to: Vec2, tool: Tool, edit kettle: Kettle) {
  if @click_at is some(start) and (to - start).length() > click_slack { @click_at = none }
  match @grip {
    :nothing => @aim = aim_from(to)
    :tool => @drag_tool(to, tool, edit kettle)
    :spoon => kettle.stir(@at, to)
    :bagel(index) => if @click_at is none { kettle.hold_bagel(index, :toward(to)) }
  }

  @at = to
}

fn Hand.drag_tool(edit self, to: Vec2, tool: Tool, edit kettle: Kettle) {
  (was_down, is_down) = (is_tool_down(@at.y), is_tool_down(to.y))
  if was_down or is_down { tool.pass_between(@at, to, edit kettle) }
  @aim = if is_down { water.column_at(to.x) } else { none }
  if @aim is some(column) { tool.pass_over(column, edit kettle) }
}

fn is_tool_down(height: F32) -> Bool { height < lifting_height }

// A quick drag skips columns between one event and the next, so this visits them all, each at the
// height of a straight line between the two.
fn Tool.pass_between(self, from: Vec2, to: Vec2, edit kettle: Kettle) {
  end = water.column_at(to.x)
  var column = water.column_at(from.x)
  while (end - column).abs() > 1 {
    column += if column < end { 1 } else { -1 }
    height = mix(from.y, to.y, (F32(column) + 0.5 - from.x) / (to.x - from.x))
    if is_tool_down(height) { @pass_over(column, edit kettle) }
  }
}

fn Tool.pass_over(self, column: Column, edit kettle: Kettle) {
  if not kettle.bottom.has_near(@leaves, column, @gap) { kettle.bottom.refinish(column, @leaves) }
}

// The column that a press here would mark.
fn aim_from(at: Vec2) -> Column? {
  is_by_floor = -3 < at.x < water.width + 3 and -8 < at.y <= pressing_height
  if is_by_floor { water.column_at(at.x) } else { none }
}

fn is_on_tap(at: Vec2) -> Bool {
  -2 < at.x - tap.nozzle.x < 17 and 0 < at.y - tap.nozzle.y < 10
}

// ## For the claims

// The one exception is that dough takes its own heat with it when it's lifted out.
spec fn moves_no_water_or_heat(gesture: Gesture, before: Kettle, after: Kettle) -> Bool {
  if gesture is :add_or_lift_dough and before.batch is not none {
    after.books.is_lifted_from(before.books)
  } else {
    identical(after.books, before.books)
  }
}

spec fn is_low_press(gesture: Gesture) -> Bool { gesture is :press(_, at) and at.y <= 3 }

// The floor is only worked by a press within three cells of it, by a move of the tool that starts
// or ends below six cells, or by the key.
spec fn Hand.may_work_floor(self, gesture: Gesture) -> Bool {
  is_low_press(gesture)
    or (gesture is :move(_, to) and @grip == :tool and (@at.y < 6 or to.y < 6))
    or gesture is :mark
}

// Only such a press takes up the tool, and any other press puts it down.
spec fn Hand.may_hold_tool_after(self, gesture: Gesture) -> Bool {
  is_low_press(gesture) or (@grip == :tool and gesture is not :press(_, _))
}

// The hand's next move starts where its own pointer last was.
spec fn Hand.is_where_its_pointer_was(self, gesture: Gesture, before: Hand) -> Bool {
  if gesture is (:press(pointer, at) | :move(pointer, at)) and @holder == pointer {
    identical(@at, at)
  } else {
    identical(@at, before.at)
  }
}

spec fn Hand.is_from_another_pointer(self, gesture: Gesture) -> Bool {
  gesture is (:move(pointer, _) | :release(pointer) | :cancel(pointer)) and @holder != pointer
}
