import ./game { Game }
import ./helpers { rolled, winning_monday }
import ./menu { is_listed }

type Step =
  | roll(u8)
  | hint(u8)
  | close
  | go_back
  | start_over
  | see_solution
  | pencil(u8, u8)
  | rub_out(u8)

// The proof that a game resumes as it was stops at its moves, so this goes on through their JSON.
test "any game comes back from its saved text as it was" (night: Night, steps: [Step; 16]) {
  var game = Game(night), ledger = Ledger()
  stall = game.evening.start
  rolls = stall.possible_rolls().filter(roll => is_listed(roll.word()))
  for step in steps {
    match step {
      :roll(choice) => _ = game.make(rolls[Int(choice) % rolls.size])
      :hint(choice) => game.ask_for_hint(stall.orders[Int(choice) % stall.orders.size])
      :close => game.close_early()
      :go_back => game.take_back_mistake()
      :start_over => game.start_over()
      :see_solution => game.pay_for_solution()
      :pencil(place, choice) => _ = game.pencil(Int(place) % 8, rolls[Int(choice) % rolls.size])
      :rub_out(place) => game.rub_out(Int(place) % 8)
    }

    ledger.record(game)
    ledger.visit(night)
    loaded = json.decode<Ledger>(json.encode(ledger))
    expect loaded == ledger and read_ledger(json.encode(ledger)) == ledger
    expect read_undamaged(json.encode(ledger)) == ledger
    expect Game.resume(loaded.last_night, loaded.moves(night)) == game
  }
}

const sample_save = `{"last_night":2,"entries":[{"night":2,"moves":{"rolls":[{"wrapper":"LENT","filling":"AT","opening":1}],"hinted":["HEATER"]},"best":11500}]}`

expect read_ledger(sample_save)?.best(2) == 11500

test "a save with one character changed is refused, or can be played on and saved" (
  at: u8,
  character: Char,
) {
  place = Int(at) % sample_save.size
  text = "{sample_save[..place]}{character}{sample_save[place + 1..]}"
  var ledger = read_ledger(text) else return
  ledger.record(Game.resume(2, ledger.moves(2)))
  expect read_ledger(json.encode(ledger)) == ledger
}

// Writing back what was read gives the same nights, so reading dropped nothing and made nothing up.
fn loses_nothing(text: Str) -> Bool {
  before = json.parse_object(text) else return false
  after = json.parse_object(json.encode(read_ledger(text) else return false)) else return false
  before.at("entries").equals(after.at("entries"))
}

test "whichever character of a save is changed, it's damaged exactly when a night loses by it" {
  var game = Game(1), ledger = Ledger()
  _ = game.pencil(0, rolled("PA(TEN)T"))
  game.ask_for_hint("POINT")
  for text in winning_monday.words() { _ = game.make(rolled(text)) }
  ledger.record(game)
  ledger.record(Game(2))
  save = json.encode(ledger)
  character = each("z", "Z", "1", " ", ",", `"`, "")
  for at in 0..save.size {
    text = "{save[..at]}{character}{save[at + 1..]}"
    expect (read_undamaged(text) is not none) == loses_nothing(text)
  }
}
