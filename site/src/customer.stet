// One customer: what they'll let slip about their order, and what they pay.
import ./people { Person }
import ./roll { Roll, Word }

// Money is in Ugandan shillings.
pub const price = 2000
pub const full_tip = 1000
pub const hint_cost = 500
pub const max_hints = 2

pub type Hints = Int where 0 <= it <= max_hints

pub data Customer { key order: Word, person: Person, meal: Roll?, hints: Hints }

pub fn Customer.can_hint(self) -> Bool { @hints_left() > 0 }

pub fn Customer.hints_left(self) -> Hints {
  if @meal is none { max_hints - @hints } else { 0 }
}

// The first hint gives the word's two ends, and the second gives all of it.
pub fn Customer.hint(self) -> Text? {
  last = @order.size - 1
  match @hints {
    0 => none
    1 => "{@order[..1]}{"·".repeat(last - 1)}{@order[last..]}"
    else => @order
  }
}

pub fn Customer.payment(self) -> Int {
  // Hints only ever come out of the tip, and nobody pays for a meal that they didn't get.
  claim if @meal is none { result == 0 } else { price <= result <= price + full_tip }

  if @meal is none { 0 } else { price + full_tip - @hints * hint_cost }
}
