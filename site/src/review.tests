import ./helpers { rolled }
import ./menu { is_listed }

test "a wasted roll can take from two customers at once" {
  var game = Game(1)
  expect game.make(rolled("L(ION)ESS")) and game.make(rolled("PA(IN)T"))
  expect verdict(game) == :spoiled(Mistake {
    at: 1,
    serving: Serving { roll: rolled("PA(IN)T"), eater: none },
    wrapper_was_for: :nakato,
    filling_was_for: :amina,
  })
}

test "however a night is played out, a roll is blamed just when someone goes hungry" (
  choices: [u8; 10],
) {
  var game = Game(1 + Int(choices[0]) % 7)
  for choice in choices {
    if game.is_closed() { break }
    rolls = game.evening.stall().possible_rolls().filter(roll => is_listed(roll.word()))
    expect game.make(rolls[Int(choice) % rolls.size])
  }

  expect game.is_closed()
  expect solution(game).size == game.customers().size
  if game.customers().all(customer => customer.meal is not none) {
    expect verdict(game) == :all_fed
  } else {
    :spoiled(mistake) = verdict(game) else panic("no roll was blamed")
    expect mistake.wrapper_was_for is not none or mistake.filling_was_for is not none
  }
}
