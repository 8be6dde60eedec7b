import ./helpers { rolled }

test "a night's best survives a worse evening, and a hungry one doesn't count" {
  rolls = ["PA(TEN)T", "L(ION)ESS", "PO(IN)T"].map(text => rolled(text))
  var ledger = Ledger()
  ledger.record(Game.resume(1, Moves { rolls: rolls[..2] }))
  expect ledger.best(1) is none
  ledger.record(Game.resume(1, Moves { rolls, hinted: ["POINT"] }))
  ledger.record(Game.resume(1, Moves { rolls, hinted: ["POINT", "POINT"] }))
  ledger.record(Game(1))
  ledger.record(Game(2))
  expect ledger.best(1) == 8500 and ledger.best(2) is none
}

test "saved moves that break the rules are dropped" {
  rolls = ["PA(TEN)T", "PO(TEN)T", "C(HE)AT"].map(text => rolled(text))
  game = Game.resume(1, Moves { rolls, hinted: ["POINT", "POINT", "POINT", "CHEAT"] })
  expect game.moves == Moves { rolls: rolls[..1], hinted: ["POINT", "POINT"] }
}
