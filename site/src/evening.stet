// One evening's trade: the stall as it opened, and the rolls that have been made since.
import ./menu { is_listed }
import ./roll { Roll }
import ./stall { Stall, lost_stays_lost }

pub type Evening { pub readonly start: Stall, pub readonly rolls: List<Roll> }
  // The evening's stock can always serve everyone.
  claim @start.can_serve_everyone() and has_fair_orders(@start)
  // These don't rely on `has_fair_orders`, which the claim above shares with the code.
  claim @start.orders.all_distinct(order => order)
  claim every order in @start.orders { is_listed(order) }
  // Each ingredient comes from that stock, and is used once.
  claim @start.can_make(@rolls)
  // This doesn't rely on `competes_with`, which the claim above shares with the code.
  claim @rolls.all_distinct(roll => roll.wrapper) and @rolls.all_distinct(roll => roll.filling)
  // Only a listed word stays rolled.
  claim every roll in @rolls { is_listed(roll.word()) }

// A word that's off the list can't be rolled, and two customers mustn't share one roll.
fn has_fair_orders(stall: Stall) -> Bool {
  stall.orders.all(order => is_listed(order) and stall.orders.count(other => other == order) == 1)
}

// The stall doesn't open unless it can serve everyone.
pub fn Evening.open(start: Stall) -> Evening? {
  claim (result is not none) == (start.can_serve_everyone() and has_fair_orders(start))
  claim if result is some(evening) { evening.start == start and evening.rolls.is_empty() }

  if not has_fair_orders(start) or start.find_plan() is none { return none }
  Evening { start, rolls: [] }
}

// A roll that spells no listed word comes undone, and costs nothing.
pub fn Evening.make(edit self, roll: Roll) -> Bool {
  spec is_unused = every earlier in old @rolls { not roll.competes_with(earlier) }
  claim result == (@start.has_stock_for(roll) and is_unused and is_listed(roll.word()))
  claim if result { @rolls == old @rolls + [roll] } else { @rolls == old @rolls }
  claim @start == old @start

  if not @stall().has_stock_for(roll) or not is_listed(roll.word()) { return false }
  @rolls.push(roll)
  true
}

// Returns the stock that's left, and the orders that are waiting.
pub fn Evening.stall(self) -> Stall { @start.after(@rolls) }

// The first `count` rolls could have been followed by others so that everyone was served.
pub spec fn Evening.had_hope_after(self, count: Int) -> Bool {
  0 <= count <= @rolls.size and @start.can_finish(@rolls[..count])
}

// Returns the position of the first roll that made it impossible to serve everyone.
pub fn Evening.first_fatal_roll(self) -> Int? {
  claim match result {
    some(at) => 0 <= at < @rolls.size
      and not @had_hope_after(at + 1)
      and every count in 0..=at { @had_hope_after(count) }
    none => every count in 0..=@rolls.size { @had_hope_after(count) }
  }

  // No later roll makes up for a fatal one.
  claim (result is none) == @start.can_finish(@rolls)

  // Nobody who served everyone is blamed.
  claim if @start.is_served_by(@rolls) { result is none }

  for at in 0..@rolls.size {
    // If everyone was served, the rolls that really followed are a way to finish.
    prove @rolls[..at + 1] + @rolls[at + 1..] == @rolls
    proof lost_stays_lost(@start, @rolls, at + 1)
    if @start.plan_after(@rolls[..at + 1]) is none { return at }
  }

  none
}

// Goes back to just before the first fatal roll, if there was one.
pub fn Evening.take_back_mistake(edit self) {
  claim @start.can_finish(@rolls)
  claim @start == old @start
    and @rolls == (old @rolls)[..(old self).first_fatal_roll() else old @rolls.size]

  if @first_fatal_roll() is some(at) { @rolls.truncate(at) }
}

// The evening is over when no roll of what's left would serve anyone who's waiting.
pub fn Evening.is_over(self) -> Bool {
  claim result == every roll: Roll {
    not @stall().has_stock_for(roll) or every order in @stall().orders { not roll.spells(order) }
  }

  claim result == not @start.can_serve_another(@rolls)

  stall = @stall()
  stall.orders.all(order => stall.ways_to_make(order).is_empty())
}

// While an evening follows a plan, it stays open, and accepts any next roll that feeds someone.
pub proof fn next_roll_is_allowed(evening: Evening, plan: [Roll], at: Int) {
  require evening.start.can_make(plan) and evening.start.is_eaten(plan, at)
  require evening.rolls == plan[..at]
  claim not evening.is_over() and is_listed(plan[at].word())
  claim evening.start.has_stock_for(plan[at])
  claim every earlier in evening.rolls { not plan[at].competes_with(earlier) }
}
