// A milligram of water, and the heat to boil a tenth of it, so that the sums can be done by hand.
fn tiny_ledger() -> Ledger {
  var ledger = Ledger()
  ledger.pour(1000)
  ledger.warm(0, 62_000)
  ledger
}

test "two bubbles that join and then shrink away repay all that they took" {
  var ledger = tiny_ledger()
  ledger.boil(0, 1, 30)
  ledger.boil(0, 2, 20)
  expect (ledger.water, ledger.heat[0]) == (950, 31_000)

  ledger.pass_steam(2, 1, 20)
  ledger.condense(1, 7, 10)
  ledger.condense(1, 8, 999)
  expect (ledger.water, ledger.heat[7], ledger.heat[8]) == (1000, 6200, 24_800)
}

test "steam that bursts and water that evaporates both count as vapor" {
  var ledger = tiny_ledger()
  ledger.boil(0, 1, 30)
  ledger.burst(1)
  ledger.evaporate(0, 5)
  expect (ledger.water, ledger.vapor, ledger.lost) == (965, 35, 21_700)
}

test "boiling stops when the heat or the water runs out" {
  var ledger = tiny_ledger()
  ledger.boil(0, 1, 5000)
  expect (ledger.steam[1], ledger.heat[0]) == (100, 0)

  ledger.warm(0, 9_000_000)
  ledger.boil(0, 1, 5000)
  expect (ledger.steam[1], ledger.water) == (1000, 0)
}

test "a cell can't give more heat than it has, in either direction" {
  var ledger = tiny_ledger()
  ledger.trade(0, 1, 99_000)
  ledger.trade(2, 1, -2000)
  ledger.cool(2, 5000)
  expect ledger.heat[..3] == [0, 60_000, 0] and ledger.lost == 2000
}

test "dough keeps what it's given, gives back no more than it has, and takes the rest with it" {
  var ledger = tiny_ledger()
  ledger.warm_dough(0, 1, 50_000)
  ledger.warm_dough(0, 2, 50_000)
  expect ledger.dough == [0, 50_000, 12_000] and ledger.heat[0] == 0

  ledger.warm_dough(7, 1, -8000)
  ledger.warm_dough(8, 2, -99_000)
  ledger.lift_dough()
  expect ledger.dough == [0, 0, 0] and ledger.heat[7..9] == [8000, 12_000]
  expect (ledger.lost, ledger.water) == (42_000, 1000)
}
