// An evening as the player meets it, with a person behind each order.
import ./evening { Evening }
import ./nights { Night }
import ./people { Person, person_at }
import ./roll { Roll, Word }

pub data Customer { key order: Word, person: Person, meal: Roll? }

// A roll that was made. If nobody was waiting for it, it has no eater, and goes to the stork.
pub data Serving { roll: Roll, eater: Person? }

pub type Game {
  pub readonly night: Night,
  pub readonly evening: Evening,
  has_closed_early: Bool = false,
}

pub fn Game.new(night: Night) -> Game {
  Game { night, evening: Evening.open(nights.stall_for(night)) else panic("every night can open") }
}

pub fn Game.make(edit self, roll: Roll) -> Bool { not @is_closed() and @evening.make(roll) }

pub fn Game.is_closed(self) -> Bool { @has_closed_early or @evening.is_over() }

pub fn Game.close_early(edit self) { @has_closed_early = true }

// Opens the stall again, at the last point from which everyone could be served.
pub fn Game.take_back_mistake(edit self) {
  @evening.take_back_mistake()
  @has_closed_early = false
}

pub fn Game.customers(self) -> List<Customer> {
  var customers = List<Customer>()
  for place, order in @evening.start.orders {
    meal = @evening.rolls.first_where(roll => roll.word() == order)
    customers.push(Customer { order, person: person_at(@night, place), meal })
  }

  customers
}

pub fn Game.servings(self) -> List<Serving> {
  customers = @customers()
  @evening.rolls.map(roll => Serving {
    roll,
    eater: customers.first_where(customer => customer.meal == roll)?.person,
  })
}
