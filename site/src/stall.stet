// What's on the counter and who is waiting, and whether the one can stretch to the other.
import ./roll { Roll, Word, fills, rolls_of }

pub data Stall { wrappers: List<Word>, fillings: List<Word>, orders: List<Word> }

pub fn Stall.has_stock_for(self, roll: Roll) -> Bool {
  @wrappers.has(roll.wrapper) and @fillings.has(roll.filling)
}

// A roll uses up its ingredients, whether or not anyone ordered its word.
pub fn Stall.after(self, rolls: [Roll]) -> Stall {
  claim every other: Roll {
    result.has_stock_for(other)
      == (@has_stock_for(other) and every roll in rolls { not other.competes_with(roll) })
  }

  claim every order: Word {
    result.orders.has(order)
      == (@orders.has(order) and every roll in rolls { not roll.spells(order) })
  }

  words = rolls.map(roll => roll.word())
  Stall {
    wrappers: @wrappers.filter(wrapper => rolls.all(roll => roll.wrapper != wrapper)),
    fillings: @fillings.filter(filling => rolls.all(roll => roll.filling != filling)),
    orders: @orders.filter(order => not words.has(order)),
  }
}

// These rolls can all be made from the stock, with no ingredient used twice.
pub spec fn Stall.can_make(self, rolls: [Roll]) -> Bool {
  every i in 0..rolls.size {
    @has_stock_for(rolls[i]) and every j in 0..i { not rolls[i].competes_with(rolls[j]) }
  }
}

pub spec fn Stall.is_served_by(self, rolls: [Roll]) -> Bool {
  @can_make(rolls) and every order in @orders {
    any roll in rolls { roll.spells(order) }
  }
}

pub spec fn Stall.can_serve_everyone(self) -> Bool {
  any plan: [Roll] { @is_served_by(plan) }
}

pub spec fn Stall.can_finish(self, made: [Roll]) -> Bool {
  any rest: [Roll] { @is_served_by(made + rest) }
}

// After these rolls, what's left could still be rolled into a waiting customer's order.
pub spec fn Stall.can_serve_another(self, made: [Roll]) -> Bool {
  any next: Roll {
    @has_stock_for(next)
      and every roll in made { not next.competes_with(roll) }
      and any order in @orders {
        next.spells(order) and every roll in made { not roll.spells(order) }
      }
  }
}

// The roll at this position feeds a customer, and not the stork.
pub spec fn Stall.is_eaten(self, rolls: [Roll], at: Int) -> Bool {
  any order in @orders { fills(rolls, at, order) }
}

// Returns every roll of this stock, whether or not it spells a word.
pub fn Stall.possible_rolls(self) -> List<Roll> {
  claim every roll: Roll { result.has(roll) == @has_stock_for(roll) }

  @wrappers.flat_map(wrapper => @fillings.flat_map(filling => rolls_of(wrapper, filling)))
}

// Returns every roll of this stock that spells the word.
pub fn Stall.ways_to_make(self, word: Str) -> List<Roll> {
  claim every roll: Roll {
    result.has(roll) == (@has_stock_for(roll) and roll.word() == word)
  }

  @possible_rolls().filter(roll => roll.word() == word)
}

// Returns rolls that would serve everyone who is waiting, or none if no rolls would.
pub fn Stall.find_plan(self) -> List<Roll>? {
  claim if result is some(plan) { @is_served_by(plan) }
  claim if result is some(plan) {
    every at in 0..plan.size { @is_eaten(plan, at) }
  }

  claim (result is none) == not @can_serve_everyone()

  order = @orders.first() else return some([])
  ways = @ways_to_make(order)
  for tried, way in ways {
    invariant every plan: [Roll] {
      if @is_served_by(plan) {
        every earlier in ways[..tried] { not plan.has(earlier) }
      }
    }

    if @after([way]).find_plan() is some(rest) {
      proof plan_extends(self, [way], rest)
      proof eaten_after(self, [way], @after([way]), rest)
      prove fills([way] + rest, 0, order)
      return [way] + rest
    }

    prove every plan: [Roll] { not (@is_served_by(plan) and plan.has(way)) } by {
      plans_avoid_dead_end(self, way, plan)
    }
  }

  none
}

// Returns rolls that would serve everyone if they followed these, or none if no rolls would.
pub fn Stall.plan_after(self, made: [Roll]) -> List<Roll>? {
  proved require @can_make(made)
  claim if result is some(rest) { @is_served_by(made + rest) }
  claim if result is some(rest) {
    every at in made.size..made.size + rest.size { @is_eaten(made + rest, at) }
  }

  claim (result is none) == not @can_finish(made)

  if @after(made).find_plan() is some(rest) {
    proof eaten_after(self, made, @after(made), rest)
    return rest
  }

  none
}

// Returns the rolls that would satisfy one customer now, and leave another hungry later.
pub fn Stall.traps(self) -> List<Roll> {
  @orders.flat_map(order => @ways_to_make(order)).filter(way => @after([way]).find_plan() is none)
}

// Some rolls, followed by a plan for what they leave, are a plan.
proof fn plan_extends(stall: Stall, made: [Roll], rest: [Roll]) {
  require stall.can_make(made) and stall.after(made).is_served_by(rest)
  claim stall.is_served_by(made + rest)
}

// Rolls that feed those who are still waiting don't repeat an earlier roll's word.
proof fn eaten_after(stall: Stall, made: [Roll], left: Stall, rest: [Roll]) {
  require every order in left.orders {
    stall.orders.has(order) and every roll in made { not roll.spells(order) }
  }

  require every at in 0..rest.size { left.is_eaten(rest, at) }
  claim every at in made.size..made.size + rest.size { stall.is_eaten(made + rest, at) }
}

// A plan's rolls can be made in any order, so a roll that leaves no plan is part of none.
proof fn plans_avoid_dead_end(stall: Stall, roll: Roll, plan: [Roll]) {
  require not stall.after([roll]).can_serve_everyone()
  claim not (stall.is_served_by(plan) and plan.has(roll))

  if stall.is_served_by(plan) and plan.find(roll) is some(at) {
    prove stall.after([roll]).is_served_by(plan[..at] + plan[at + 1..])
  }
}

// If a night can be finished from here, it could have been from any earlier point.
pub proof fn lost_stays_lost(stall: Stall, made: [Roll], count: Int) {
  require 0 <= count <= made.size
  claim if stall.can_finish(made) { stall.can_finish(made[..count]) }

  prove every rest: [Roll] {
    if stall.is_served_by(made + rest) { stall.can_finish(made[..count]) }
  } by {
    // There are no more rolls than wrappers, so the joined list isn't too long to exist.
    pigeonhole(made + rest, roll => roll.wrapper, stall.wrappers)
    prove stall.is_served_by(made[..count] + (made[count..] + rest))
  }
}
