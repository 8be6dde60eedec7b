// An evening as the player meets it, with a person behind each order.
import json { Json }
import ./customer { Customer, full_tip, hint_cost, max_hints, price }
import ./evening { Evening }
import ./menu { is_listed }
import ./nights { Night }
import ./people { Person, person_at }
import ./plan { Note, Plan }
import ./roll { Roll, Word, fills }
import ./stall { lost_stays_lost }

// A roll that was made. If nobody was waiting for it, it has no eater, and goes to the stork.
pub data Serving { roll: Roll, eater: Person? }

// What came of the rolls of a plan.
pub data Tally { served: Int = 0, wasted: Int = 0, undone: Int = 0 }

// All that the player has done, which is enough to rebuild a game.
pub data Moves {
  rolls: List<Roll> = [],
  // An order is here once for each hint that its customer has given.
  hinted: List<Word> = [],
  has_closed_early: Bool = false,
  // What's pencilled for each place in the queue, whether or not it shows.
  notes: Map<Int, Roll> = Map(),
  // This outlasts the roll itself, and nothing may show it before the review.
  has_had_fatal_roll: Bool = false,
}

pub Moves is Json

// Each customer has the larger of their two numbers of hints, and a fatal roll in either counts.
pub fn Moves.with_past_of(self, other: Moves) -> Moves {
  claim result.rolls == @rolls and result.has_closed_early == @has_closed_early
  claim identical(result.notes, @notes)
  claim result.has_had_fatal_roll == (@has_had_fatal_roll or other.has_had_fatal_roll)
  claim every order: Word {
    result.hints_for(order) == max(@hints_for(order), other.hints_for(order))
  }

  claim result.hinted.is_empty() == (@hinted.is_empty() and other.hinted.is_empty())
  claim if @has_past_of(other) { identical(result, self) }

  var merged = Moves { ..self, has_had_fatal_roll: @has_had_fatal_roll or other.has_had_fatal_roll }
  for at, order in other.hinted {
    invariant every word: Word {
      max(@hints_for(word), other.hinted[..at].count(it => it == word))
        <= merged.hints_for(word)
        <= max(@hints_for(word), other.hints_for(word))
    }

    if merged.hints_for(order) < other.hints_for(order) { merged.hinted.push(order) }
  }

  merged
}

pub fn Moves.hints_for(self, order: Word) -> Int { @hinted.count(word => word == order) }

pub fn Moves.is_faultless(self) -> Bool { @hinted.is_empty() and not @has_had_fatal_roll }

pub spec fn Moves.has_past_of(self, other: Moves) -> Bool {
  every order: Word { @hints_for(order) >= other.hints_for(order) }
    and (@has_had_fatal_roll or not other.has_had_fatal_roll)
}

// The night and the moves settle the whole game. So a move begins by claiming which fields of
// `moves` it may change, and all else stays as it was.
pub type Game {
  pub readonly night: Night,
  pub readonly moves: Moves,
  pub readonly evening: Evening,
}
  // The stock is the night's own, so a save needs only the night's number.
  claim @evening.start == nights.stall_for(@night)
  claim every method { @has_same_night_as(old self) }
  // The evening follows the moves' rolls, and holds them to the four rules.
  claim @evening.rolls == @moves.rolls
  // No roll was made once the evening was over.
  claim every count in 0..@evening.rolls.size {
    @evening.start.can_serve_another(@evening.rolls[..count])
  }
  // Only tonight's customers give hints, and none gives too many.
  claim every order in @moves.hinted {
    @evening.start.orders.has(order) and @moves.hinted.count(word => word == order) <= max_hints
  }
  // No fatal roll goes unnoticed.
  claim @moves.has_had_fatal_roll or @evening.start.can_finish(@evening.rolls)
  // No move gives back a hint that was paid for, or forgives a fatal roll.
  claim every method { @moves.has_past_of(old @moves) }

pub fn Game.new(night: Night) -> Game {
  claim result.night == night and result.evening.start == nights.stall_for(night)
  claim identical(result.moves, Moves {})

  evening = Evening.open(nights.stall_for(night)) else panic("every night can open")
  Game { night, moves: Moves {}, evening }
}

// Saved moves are played again through the rules, so those of a stale or edited save are dropped.
pub fn Game.resume(night: Night, moves: Moves) -> Game {
  // Any game's own moves bring it back just as it was.
  claim every saved: Game {
    if saved.is_saved_as(night, moves) { identical(result, saved) }
  }

  claim result.night == night

  // The rolls, hints and closing are replayed below. The other fields can break no rule.
  var game = Game(night)
  game.moves = Moves { ..moves, rolls: [], hinted: [], has_closed_early: false }
  for count, order in moves.hinted {
    invariant every saved: Game {
      if saved.is_saved_as(night, moves) { game.moves.hinted == saved.moves.hinted[..count] }
    }

    // Hints are replayed before any roll, so everyone is still waiting, and none is refused.
    prove every saved: Game {
      if saved.is_saved_as(night, moves) { game.would_give_hint(order) }
    } by {
      prove saved.moves.hinted == game.moves.hinted + [order] + saved.moves.hinted[count + 1..]
      prove game.evening.start.orders.has(order) and saved.hints_for(order) <= max_hints
      prove game.evening.start.can_serve_another(game.evening.rolls)
    }

    game.ask_for_hint(order)
  }

  for count, roll in moves.rolls {
    invariant every saved: Game {
      if saved.is_saved_as(night, moves) {
        game.moves.hinted == saved.moves.hinted
          and game.evening.rolls == saved.evening.rolls[..count]
          and game.moves.has_had_fatal_roll == saved.moves.has_had_fatal_roll
      }
    }

    // If the game never had a fatal roll, replaying it finds none.
    proof lost_stays_lost(game.evening.start, moves.rolls, count + 1)
    _ = game.make(roll)
  }

  if moves.has_closed_early { game.close_early() }
  game
}

pub fn Game.make(edit self, roll: Roll) -> Bool {
  claim identical(@moves, Moves {
    ..old @moves,
    rolls: @moves.rolls,
    has_had_fatal_roll: @moves.has_had_fatal_roll,
  })

  spec is_stocked = old @evening.start.has_stock_for(roll)
  spec is_unused = every earlier in old @evening.rolls { not roll.competes_with(earlier) }
  claim result == (not old @is_closed() and is_stocked and is_unused and is_listed(roll.word()))
  claim if result {
    @evening.rolls == old @evening.rolls + [roll]
  } else {
    identical(self, old self)
  }

  claim @moves.has_had_fatal_roll
    == (old @moves.has_had_fatal_roll or not @evening.start.can_finish(@evening.rolls))

  if @is_closed() or not @evening.make(roll) { return false }
  @moves.rolls.push(roll)
  @moves.has_had_fatal_roll =
    @moves.has_had_fatal_roll or @evening.start.plan_after(@evening.rolls) is none
  true
}

pub fn Game.ask_for_hint(edit self, order: Word) {
  claim identical(@moves, Moves { ..old @moves, hinted: @moves.hinted })
  claim @moves.hinted
    == if old @would_give_hint(order) { old @moves.hinted + [order] } else { old @moves.hinted }

  if not @is_closed() and @customers().any(it => it.order == order and it.can_hint()) {
    @moves.hinted.push(order)
  }
}

// Any roll can be pencilled for anyone who's waiting, and only their note changes.
pub fn Game.pencil(edit self, place: Int, roll: Roll) -> Bool {
  claim @differs_only_in_note(old self, place) and @takings() == old @takings()
  claim result == (old self).is_waiting_at(place)
  claim if result { @moves.notes.get(place) == roll } else { identical(self, old self) }

  if not @is_waiting_at(place) { return false }
  @moves.notes[place] = roll
  true
}

pub fn Game.rub_out(edit self, place: Int) {
  claim @differs_only_in_note(old self, place) and not @moves.notes.has(place)

  _ = @moves.notes.swap_remove(place)
}

// A note shows just while its customer is waiting at an open stall.
pub fn Game.plan(self) -> Plan {
  claim every note: Note {
    result.notes.has(note)
      == (@is_waiting_at(note.place) and @moves.notes.get(note.place) == note.roll)
  }

  claim every at in 1..result.notes.size { result.notes[at - 1].place < result.notes[at].place }
  claim result.wrappers == @evening.stall().wrappers
    and result.fillings == @evening.stall().fillings

  var notes = List<Note>()
  for place in 0..@evening.start.orders.size {
    invariant every note: Note {
      notes.has(note)
        == (note.place < place
          and @is_waiting_at(note.place)
          and @moves.notes.get(note.place) == note.roll)
    }

    if @moves.notes.get(place) is some(roll) and @is_waiting_at(place) {
      notes.push(Note { place, roll })
    }
  }

  stall = @evening.stall()
  Plan { notes, wrappers: stall.wrappers, fillings: stall.fillings }
}

// The rolls are settled first, so a note is still rolled if an earlier one has fed its customer.
pub fn Game.cook_plan(edit self) -> Tally? {
  spec shown = old @plan()
  claim (result is not none) == shown.can_cook()
  claim if result is none { identical(self, old self) }
  claim if result is not none { identical(self, (old self).after_rolling(shown.notes)) }
  claim if result is some(tally) {
    tally.served + tally.wasted == @evening.rolls.size - old @evening.rolls.size
      and (@is_closed() or tally.served + tally.wasted + tally.undone == shown.notes.size)
  }

  plan = @plan()
  if not plan.can_cook() { return none }
  made_before = @evening.rolls.size
  var undone = 0
  for at, note in plan.notes {
    invariant identical(self, (old self).after_rolling(plan.notes[..at]))
    invariant @is_closed() or @evening.rolls.size - made_before + undone == at

    // A closed stall refuses the rest, which doesn't count as coming undone.
    if not @make(note.roll) and not @is_closed() { undone += 1 }
  }

  made = @servings()[made_before..]
  wasted = made.count(serving => serving.eater is none)
  Tally { served: made.size - wasted, wasted, undone }
}

fn Game.is_waiting_at(self, place: Int) -> Bool {
  claim result
    == (not @is_closed() and @evening.start.orders.get(place) is some(order) and @is_hungry(order))

  customers = @customers()
  0 <= place < customers.size and customers[place].meal is none and not @is_closed()
}

pub fn Game.solution_price(self) -> Int {
  claim result == @evening.start.orders.sum(order => if @has_served(order) {
    0
  } else {
    hint_cost * (max_hints - @hints_for(order))
  })

  @customers().sum(it => it.hints_left() * hint_cost)
}

// Seeing the solution counts as taking every remaining hint of each customer who's still hungry.
pub fn Game.pay_for_solution(edit self) {
  claim identical(@moves, Moves { ..old @moves, hinted: @moves.hinted })
  claim every order: Word {
    @hints_for(order) == if @is_hungry(order) { max_hints } else { (old self).hints_for(order) }
  }

  // It costs what was quoted, just once, and none of that comes from those who have eaten.
  claim (@moves.hinted.size - old @moves.hinted.size) * hint_cost == old @solution_price()
  claim @solution_price() == 0 and @takings() == old @takings()

  customers = @customers()
  var owed = List<Word>()
  for place, customer in customers {
    invariant owed.size * hint_cost == customers[..place].sum(it => it.hints_left() * hint_cost)
    invariant every order: Word {
      owed.count(word => word == order)
        == if @evening.start.orders[..place].has(order) and @is_hungry(order) {
          max_hints - @hints_for(order)
        } else {
          0
        }
    }

    owed += List.filled(customer.hints_left(), customer.order)
  }

  @moves.hinted += owed
}

pub fn Game.is_closed(self) -> Bool {
  claim result == (@moves.has_closed_early or not @evening.start.can_serve_another(@evening.rolls))

  @moves.has_closed_early or @evening.is_over()
}

pub fn Game.close_early(edit self) {
  claim identical(@moves, Moves { ..old @moves, has_closed_early: true }) and @is_closed()

  @moves.has_closed_early = true
}

// Opens the stall again, at the last point from which everyone could be served.
pub fn Game.take_back_mistake(edit self) {
  claim identical(@moves, Moves { ..old @moves, rolls: @moves.rolls, has_closed_early: false })
  spec before = old @evening
  claim @evening.rolls == before.rolls[..before.first_fatal_roll() else before.rolls.size]

  // The player is never sent back to a night that's lost, or to a stall that's shut.
  claim @evening.start.can_finish(@evening.rolls)
  claim @has_fed_everyone() or not @is_closed()

  @evening.take_back_mistake()
  @moves.rolls = @evening.rolls
  @moves.has_closed_early = false
}

// The stock comes back, the stall opens and the notes go, but hints stay with their night for good.
pub fn Game.start_over(edit self) {
  claim identical(@moves, Moves { ..old @moves, rolls: [], has_closed_early: false, notes: Map() })

  @evening = Game(@night).evening
  @moves = Moves { ..@moves, rolls: [], has_closed_early: false, notes: Map() }
}

pub fn Game.customers(self) -> List<Customer> {
  claim result.size == @evening.start.orders.size
  claim every place, customer in result { @has_customer(place, customer) }

  var customers = List<Customer>()
  for place, order in @evening.start.orders {
    invariant customers.size == place

    meal = @evening.rolls.first_where(roll => roll.word() == order)
    hints = @moves.hinted.count(word => word == order)
    customers.push(Customer { order, person: person_at(@night, place), meal, hints })
  }

  customers
}

pub fn Game.servings(self) -> List<Serving> {
  claim result.map(serving => serving.roll) == @evening.rolls

  // A roll goes to someone who ordered it, and the stork gets only those that fill no order.
  claim every serving in result { serving.eater is none or @was_ordered(serving) }
  claim every at, serving in result {
    (serving.eater is none)
      == every order in @evening.start.orders { not fills(@evening.rolls, at, order) }
  }

  customers = @customers()
  @evening.rolls.map(roll => Serving {
    roll,
    eater: customers.first_where(it => it.meal == roll)?.person,
  })
}

pub fn Game.has_fed_everyone(self) -> Bool {
  claim result == @evening.start.is_served_by(@evening.rolls)

  @evening.stall().orders.is_empty()
}

pub fn Game.is_perfect(self) -> Bool {
  claim result
    == (@evening.start.is_served_by(@evening.rolls)
      and @moves.hinted.is_empty()
      and not @moves.has_had_fatal_roll)

  @has_fed_everyone() and @moves.is_faultless()
}

pub fn Game.takings(self) -> Int {
  claim 0 <= result <= @possible_takings()
  claim if @has_fed_everyone() and @moves.hinted.is_empty() { result == @possible_takings() }
  claim result == @evening.start.orders.sum(order => if @has_served(order) {
    price + full_tip - hint_cost * @hints_for(order)
  } else {
    0
  })

  @customers().sum(it => it.payment())
}

pub fn Game.possible_takings(self) -> Int { @evening.start.orders.size * (price + full_tip) }

// The serving's eater is in tonight's queue, and asked for its word.
pub spec fn Game.was_ordered(self, serving: Serving) -> Bool {
  any place, order in @evening.start.orders {
    serving.roll.spells(order) and serving.eater == person_at(@night, place)
  }
}

pub spec fn Game.has_same_night_as(self, other: Game) -> Bool {
  @night == other.night and @evening.start == other.evening.start
}

// The game as it would be if the cook tried each of these rolls by hand. Only claims call this, but
// a spec function can't call `make`.
fn Game.after_rolling(self, notes: [Note]) -> Game {
  last = notes.last() else return copy self
  var game = @after_rolling(notes[..notes.size - 1])
  _ = game.make(last.roll)
  game
}

spec fn Game.differs_only_in_note(self, other: Game, place: Int) -> Bool {
  identical(@moves, Moves { ..other.moves, notes: @moves.notes }) and every at: Int {
    at == place or @moves.notes.get(at) == other.moves.notes.get(at)
  }
}

spec fn Game.has_served(self, order: Word) -> Bool {
  any roll in @evening.rolls { roll.spells(order) }
}

spec fn Game.is_hungry(self, order: Word) -> Bool {
  @evening.start.orders.has(order) and not @has_served(order)
}

spec fn Game.hints_for(self, order: Word) -> Int { @moves.hinted.count(word => word == order) }

spec fn Game.would_give_hint(self, order: Word) -> Bool {
  not @is_closed() and @is_hungry(order) and @hints_for(order) < max_hints
}

// A customer's meal is the first roll that spelled their order.
spec fn Game.has_customer(self, place: Int, customer: Customer) -> Bool {
  @evening.start.orders.get(place) == customer.order
    and customer.person == person_at(@night, place)
    and customer.meal == @evening.rolls.first_where(roll => roll.spells(customer.order))
    and customer.hints == @hints_for(customer.order)
}

spec fn Game.is_saved_as(self, night: Night, moves: Moves) -> Bool {
  @night == night and identical(@moves, moves)
}
