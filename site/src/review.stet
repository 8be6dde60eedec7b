// What the closing review has to say about a game.
import ./evening { next_roll_is_allowed }
import ./game { Game, Serving }
import ./ledger { Star }
import ./people { Person }
import ./roll { fills }

pub type Verdict = all_fed | closed_early | spoiled(Mistake)

pub type Flaw = hint | fatal_roll | hint_and_fatal_roll

pub data Mistake {
  // This counts the rolls that came before.
  at: Int,
  serving: Serving,
  // These are the other customers whom its ingredients could have fed.
  wrapper_was_for: Person?,
  filling_was_for: Person?,
}

pub fn verdict(game: Game) -> Verdict {
  spec evening = game.evening
  claim (result == :all_fed) == evening.start.is_served_by(evening.rolls)
  claim (result is :spoiled(_)) == not evening.start.can_finish(evening.rolls)

  // The roll that's named is the first that made it impossible to serve everyone.
  claim if result is :spoiled(mistake) {
    evening.rolls.get(mistake.at) == mistake.serving.roll
      and not evening.had_hope_after(mistake.at + 1)
      and every count in 0..=mistake.at { evening.had_hope_after(count) }
  }

  claim if result is :spoiled(mistake) { game.servings().get(mistake.at) == mistake.serving }

  // The stall never shuts by itself on a player who could still win.
  claim if result == :closed_early and game.is_closed() { game.moves.has_closed_early }
  claim never panics except ["deep recursion"]

  if game.evening.first_fatal_roll() is some(at) { return :spoiled(explain(game, at)) }
  if game.has_fed_everyone() { :all_fed } else { :closed_early }
}

// Returns why the night has no star, though everyone ate.
pub fn flaw(game: Game, star: Star?) -> Flaw? {
  // A win with no star is never left unexplained, and nobody is blamed for what they didn't do.
  claim (result is not none)
    == (game.has_fed_everyone() and star != :full and not game.is_perfect())
  claim if result is some(named) {
    (named != :fatal_roll) == (game.moves.hinted.size > 0)
      and (named != :hint) == game.moves.has_had_fatal_roll
  }

  if star == :full or not game.has_fed_everyone() { return none }
  if game.moves.is_faultless() { return none }
  if game.moves.hinted.is_empty() { return :fatal_roll }
  if game.moves.has_had_fatal_roll { :hint_and_fatal_roll } else { :hint }
}

// Returns the customers as they could have been served, keeping the rolls before any mistake.
pub fn solution(game: Game) -> List<Serving> {
  claim game.evening.start.is_served_by(result.map(serving => serving.roll))
  claim every serving in result { game.was_ordered(serving) }
  claim never panics except ["deep recursion"]

  // It has each of the player's rolls that fed someone before the mistake.
  claim every at in 0..(game.evening.first_fatal_roll() else game.evening.rolls.size) {
    if game.evening.start.is_eaten(game.evening.rolls, at) {
      any serving in result { serving.roll == game.evening.rolls[at] }
    }
  }

  ideal = played_out(game)
  servings = ideal.servings()
  eaten = servings.filter(serving => serving.eater is not none)

  // The first roll to spell an order is eaten, so leaving out the stork's rolls loses no order.
  prove every order in game.evening.start.orders {
    any serving in eaten { serving.roll.spells(order) }
  } by {
    if ideal.evening.rolls.find_where(roll => roll.spells(order)) is some(at) {
      prove fills(ideal.evening.rolls, at, order)
      prove servings[at].eater is not none and servings[at].roll.spells(order)
      prove eaten.has(servings[at])
    }
  }

  eaten
}

// Returns the game as it would end if the player went back, and made no more mistakes.
fn played_out(game: Game) -> Game {
  spec kept = game.evening.first_fatal_roll() else game.evening.rolls.size
  claim result.has_same_night_as(game) and result.evening.start.is_served_by(result.evening.rolls)
  claim kept <= result.evening.rolls.size
    and result.evening.rolls[..kept] == game.evening.rolls[..kept]

  var ideal = game
  ideal.take_back_mistake()
  spec made = ideal.evening.rolls
  plan = ideal.evening.start.plan_after(ideal.evening.rolls)
    else panic("there's a plan until the fatal roll")
  for at, roll in plan {
    invariant ideal.has_same_night_as(game) and not ideal.moves.has_closed_early
    invariant ideal.evening.rolls == made + plan[..at]

    proof next_roll_is_allowed(ideal.evening, made + plan, made.size + at)
    if not ideal.make(roll) { panic("a plan's rolls can be made") }
  }

  ideal
}

fn explain(game: Game, at: Int) -> Mistake {
  // Whoever is named is another customer, whom the solution feeds with that ingredient.
  claim if result.wrapper_was_for is some(person) {
    result.serving.eater != person and any meal in solution(game) {
      meal.eater == person and meal.roll.wrapper == result.serving.roll.wrapper
    }
  }

  claim if result.filling_was_for is some(person) {
    result.serving.eater != person and any meal in solution(game) {
      meal.eater == person and meal.roll.filling == result.serving.roll.filling
    }
  }

  serving = game.servings()[at]
  others = solution(game).filter(other => other.eater != serving.eater)
  Mistake {
    at,
    serving,
    wrapper_was_for: others.first_where(other => other.roll.wrapper == serving.roll.wrapper)?.eater,
    filling_was_for: others.first_where(other => other.roll.filling == serving.roll.filling)?.eater,
  }
}
