import ./helpers { rolled }
import ./menu { is_listed }
import ./nights { Night }

test "a wasted roll can take from two customers at once" {
  var game = Game(1)
  expect game.make(rolled("L(ION)ESS")) and game.make(rolled("PA(IN)T"))
  expect verdict(game) == :spoiled(Mistake {
    at: 1,
    serving: Serving { roll: rolled("PA(IN)T"), eater: none },
    wrapper_was_for: :nakato,
    filling_was_for: :amina,
  })
}

test "however a night is played out, a roll is blamed just when someone goes hungry" (
  night: Night,
  choices: [u8; 11],
) {
  // The first week is played most, so it gets half of the games.
  var game = Game(each(1 + night % 7, night))
  for choice in choices {
    if game.is_closed() { break }
    rolls = game.evening.stall().possible_rolls().filter(roll => is_listed(roll.word()))
    expect game.make(rolls[Int(choice) % rolls.size])
  }

  expect game.is_closed()
  expect_solution_feeds_each_once(game)
  if game.customers().all(customer => customer.meal is not none) {
    expect verdict(game) == :all_fed
  } else {
    :spoiled(mistake) = verdict(game) else panic("no roll was blamed")
    expect_true_reason(game, mistake)
  }
}

test "on every night, each trap is blamed and explained" {
  set_time_limit(120s)
  fresh = Game(each(1..=nights.weeks * 7))
  for trap in fresh.evening.start.traps() {
    var game = copy fresh
    expect game.make(trap)
    :spoiled(mistake) = verdict(game) else panic("no roll was blamed")
    expect mistake.at == 0 and mistake.serving.eater is not none
    expect_true_reason(game, mistake)
    expect_solution_feeds_each_once(game)
  }
}

fn expect_solution_feeds_each_once(game: Game) {
  meals = solution(game)
  expect meals.size == game.customers().size
  for customer in game.customers() {
    expect meals.count(meal => meal.eater == customer.person and meal.roll.word() == customer.order)
      == 1
  }
}

// Checks what the page says of a mistake against the solution that it shows.
fn expect_true_reason(game: Game, mistake: Mistake) {
  expect mistake.wrapper_was_for is not none or mistake.filling_was_for is not none
  fatal = mistake.serving.roll
  for meal in solution(game) {
    if meal.eater == mistake.serving.eater {
      // The page says that there was another way to roll it.
      expect meal.roll != fatal and meal.roll.word() == fatal.word()
    } else {
      expect (mistake.wrapper_was_for == meal.eater) == (meal.roll.wrapper == fatal.wrapper)
      expect (mistake.filling_was_for == meal.eater) == (meal.roll.filling == fatal.filling)
    }
  }
}
