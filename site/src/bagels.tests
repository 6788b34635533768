import ./kettle { Kettle }

// The fastest that any bagel rocks in five seconds.
fn hardest_rocking(take kettle: Kettle) -> F32 {
  var hardest: F32 = 0
  for _ in 0..300 {
    kettle.step()
    for bagel in kettle.floating { hardest = max(hardest, bagel.roll_speed.abs()) }
  }

  hardest
}

test "bagels lie still over shy bubbles, and are jostled by ones that reach the top" {
  expect hardest_rocking(Kettle(water_degrees: 72)) < 0.1
  expect hardest_rocking(Kettle(water_degrees: 100)) > 1
}

test "a burst lifts the side of a bagel that it's under, and a far one does nothing" {
  var bagel = Bagel { topping: :salt, at: vec2(20, 28) }
  bagel.jostle(Ending { fate: :burst, at: vec2(30, 28), radius: 1 })
  expect bagel.velocity == Vec2.zero()
  bagel.jostle(Ending { fate: :burst, at: vec2(23, 28), radius: 1 })
  expect bagel.velocity.x < 0 and bagel.velocity.y > 0 and bagel.roll_speed > 0
}

test "bagels that are sunk in one place bob up side by side" {
  var all = batch(8).map(bagel => Bagel { ..bagel, at: vec2(28, 8) }), top = Surface(25)
  for _ in 0..900 {
    for edit bagel in all { bagel.float(edit top, Vec2.zero()) }
    bump(edit all)
  }

  across = all.map(bagel => bagel.at.x)
  expect all.all(bagel => (bagel.at.y - 25).abs() < 0.5)
  expect across[1] - across[0] > 9 and across[2] - across[1] > 9
}
