import ./kettle { Kettle }

// The fastest that any bagel rocks in five seconds.
fn hardest_rocking(take kettle: Kettle) -> F32 {
  var hardest: F32 = 0
  for _ in 0..300 {
    kettle.step()
    for bagel in kettle.floating { hardest = max(hardest, bagel.roll_speed.abs()) }
  }

  hardest
}

test "bagels lie still over shy bubbles, and are jostled by ones that reach the top" {
  expect hardest_rocking(Kettle(water_degrees: 72)) < 0.1
  expect hardest_rocking(Kettle(water_degrees: 100)) > 1
}

test "a burst lifts the side of a bagel that it's under, and a far one does nothing" {
  var bagel = Bagel { topping: :salt, at: vec2(20, 28) }
  bagel.jostle(Ending { fate: :burst, at: vec2(30, 28), radius: 1 })
  expect bagel.velocity == Vec2.zero()
  bagel.jostle(Ending { fate: :burst, at: vec2(23, 28), radius: 1 })
  expect bagel.velocity.x < 0 and bagel.velocity.y > 0 and bagel.roll_speed > 0
}

test "bagels that are sunk in one place bob up side by side" {
  var all = baked(8).map(bagel => Bagel { ..bagel, at: vec2(28, 8) }), top = Surface(25)
  for _ in 0..900 {
    for edit bagel in all { bagel.float(edit top, Vec2.zero()) }
    bump(edit all)
  }

  across = all.map(bagel => bagel.at.x)
  expect all.all(bagel => (bagel.at.y - 25).abs() < 0.5)
  expect across[1] - across[0] > 9 and across[2] - across[1] > 9
}

// Calls `check` after each step, with the height of the water under the bagel.
fn float_for(edit bagel: Bagel, steps: Int, level: F32, check: fn(Bagel, F32)) {
  var top = Surface(level)
  for _ in 0..steps {
    bagel.float(edit top, Vec2.zero())
    check(bagel, top.height_at(bagel.at.x))
    top.step(level)
  }
}

test "free dough is dry in the air, and otherwise has just its lower side wet, however deep" {
  level: F32 = each(19, 28, 32)
  var bagel = raw_batch()[0]
  float_for(edit bagel, 20, level, (now, _) => expect now.wetness == :dry)
  float_for(edit bagel, 40, level, (_, _) => {})
  for speed in [F32(60), F32(-90)] {
    bagel.velocity.y = speed
    var farthest: F32 = 0
    float_for(edit bagel, 180, level, (now, height) => {
      farthest = max(farthest, (now.at.y - level) * speed / speed.abs())
      expect now.wetness == if now.at.y - height > 4 { :dry } else { :lower_side }
    })

    expect farthest > half_height
  }
}

test "raw dough can be held clear of a full kettle, even by a wall, or partly or wholly under" {
  (y, wetness) =
    each((F32(60), Wetness.dry), (F32(30), Wetness.lower_side), (F32(20), Wetness.both_sides))
  var bagel = Bagel { ..raw_batch()[1], hold: :toward(vec2(each(-9, 28, 70), y)) }
  float_for(edit bagel, 300, 33, (_, _) => {})
  expect bagel.wetness == wetness

  // The mouth runs from 7 to 49.
  if wetness == :dry {
    expect 6.9 < bagel.at.x - radius and bagel.at.x + radius < 49.1
  }
}
