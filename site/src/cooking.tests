import shading { vec2 }

test "a verdict goes by both sides, and a side is done from 20 seconds until it reaches 41" {
  (one, other, verdict) = each(
    (1200, 2459, Verdict.just_right),
    (1199, 2459, Verdict.underdone),
    (0, 0, Verdict.underdone),
    (1200, 2460, Verdict.overdone),
    (9000, 2460, Verdict.overdone),
    (1199, 2460, Verdict.uneven),
  )
  expect Cooked { topped: one, plain: other }.verdict() == verdict
  expect Cooked { topped: other, plain: one }.verdict() == verdict
}

test "a wet side starts to cook at 85 degrees, and no faster above that" {
  var cooked = Cooked {}
  bagel = Bagel { topping: :salt, at: vec2(20, 28), wetness: :lower_side }
  for held in [6_499_999_999, 6_500_000_000, 9_000_000_000, 0] { cooked.step(bagel, held) }
  expect cooked == Cooked { plain: 2 } and warming.temperature(6_500_000_000) == 85
}
