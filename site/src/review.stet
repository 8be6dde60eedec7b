// What the closing review has to say about a game.
import ./game { Game, Serving }
import ./people { Person }

pub type Verdict = all_fed | closed_early | spoiled(Mistake)

pub data Mistake {
  // This counts the rolls that came before.
  at: Int,
  serving: Serving,
  // These are the other customers whom its ingredients could have fed.
  wrapper_was_for: Person?,
  filling_was_for: Person?,
}

pub fn verdict(game: Game) -> Verdict {
  spec evening = game.evening
  claim (result == :all_fed) == evening.start.is_served_by(evening.rolls)
  claim (result is :spoiled(_)) == not evening.start.can_finish(evening.rolls)

  // The roll that's named is the first that made it impossible to serve everyone.
  claim if result is :spoiled(mistake) {
    evening.rolls.get(mistake.at) == mistake.serving.roll
      and not evening.had_hope_after(mistake.at + 1)
      and every count in 0..=mistake.at { evening.had_hope_after(count) }
  }

  // The stall never shuts by itself on a player who could still win.
  claim if result == :closed_early and game.is_closed() { game.moves().has_closed_early }

  if game.evening.first_fatal_roll() is some(at) { return :spoiled(explain(game, at)) }
  if game.has_fed_everyone() { :all_fed } else { :closed_early }
}

// Returns the customers as they could have been served, keeping the rolls before any mistake.
pub fn solution(game: Game) -> List<Serving> {
  var ideal = game
  ideal.take_back_mistake()
  plan = ideal.evening.stall().find_plan() else panic("there's a plan until the fatal roll")
  for roll in plan {
    if not ideal.make(roll) { panic("a plan's rolls can be made") }
  }

  ideal.servings().filter(serving => serving.eater is not none)
}

fn explain(game: Game, at: Int) -> Mistake {
  serving = game.servings()[at]
  others = solution(game).filter(other => other.eater != serving.eater)
  Mistake {
    at,
    serving,
    wrapper_was_for: others.first_where(other => other.roll.wrapper == serving.roll.wrapper)?.eater,
    filling_was_for: others.first_where(other => other.roll.filling == serving.roll.filling)?.eater,
  }
}
