// An evening as the player meets it, with a person behind each order.
import json { Json }
import ./customer { Customer, full_tip, price }
import ./evening { Evening }
import ./nights { Night }
import ./people { Person, person_at }
import ./roll { Roll, Word }

// A roll that was made. If nobody was waiting for it, it has no eater, and goes to the stork.
pub data Serving { roll: Roll, eater: Person? }

// All that the player has done, which is enough to rebuild a game.
pub data Moves { rolls: List<Roll> = [], hinted: List<Word> = [], has_closed_early: Bool = false }
pub Moves is Json

pub type Game {
  pub readonly night: Night,
  pub readonly evening: Evening,
  // An order is here once for each hint that its customer has given.
  hinted: List<Word> = [],
  has_closed_early: Bool = false,
}

pub fn Game.new(night: Night) -> Game {
  Game { night, evening: Evening.open(nights.stall_for(night)) else panic("every night can open") }
}

// Saved moves are played again through the rules, so those of a stale or edited save are dropped.
pub fn Game.resume(night: Night, moves: Moves) -> Game {
  var game = Game(night)
  for order in moves.hinted { game.ask_for_hint(order) }
  for roll in moves.rolls { _ = game.make(roll) }
  if moves.has_closed_early { game.close_early() }
  game
}

pub fn Game.moves(self) -> Moves {
  Moves { rolls: @evening.rolls, hinted: @hinted, has_closed_early: @has_closed_early }
}

pub fn Game.make(edit self, roll: Roll) -> Bool { not @is_closed() and @evening.make(roll) }

pub fn Game.ask_for_hint(edit self, order: Word) {
  if not @is_closed() and @customers().any(it => it.order == order and it.can_hint()) {
    @hinted.push(order)
  }
}

pub fn Game.is_closed(self) -> Bool { @has_closed_early or @evening.is_over() }

pub fn Game.close_early(edit self) { @has_closed_early = true }

// Opens the stall again, at the last point from which everyone could be served.
pub fn Game.take_back_mistake(edit self) {
  @evening.take_back_mistake()
  @has_closed_early = false
}

pub fn Game.customers(self) -> List<Customer> {
  var customers = List<Customer>()
  for place, order in @evening.start.orders {
    meal = @evening.rolls.first_where(roll => roll.word() == order)
    hints = @hinted.count(word => word == order)
    customers.push(Customer { order, person: person_at(@night, place), meal, hints })
  }

  customers
}

pub fn Game.servings(self) -> List<Serving> {
  customers = @customers()
  @evening.rolls.map(roll => Serving {
    roll,
    eater: customers.first_where(it => it.meal == roll)?.person,
  })
}

pub fn Game.has_fed_everyone(self) -> Bool { @evening.stall().orders.is_empty() }

pub fn Game.takings(self) -> Int { @customers().sum(it => it.payment()) }

pub fn Game.possible_takings(self) -> Int { @evening.start.orders.size * (price + full_tip) }
