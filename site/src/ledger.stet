// What the browser remembers: where each night stands, its best takings, and its star.
import json { Json }
import ./game { Game, Moves }
import ./nights { Night }

pub type Star = full | empty

// `best` counts only evenings on which everyone ate. `has_star` is none in a save from before
// there were stars, and `has_reviewed_fatal_roll` in one from before there were empty stars.
data Entry {
  night: Night,
  moves: Moves,
  best: Int?,
  has_star: Bool? = none,
  has_reviewed_fatal_roll: Bool? = none,
}

Entry is Json

pub type Ledger { pub readonly last_night: Night = 1, entries: List<Entry> = [] }
  claim every method { keeps_best_takings(old self, self) }
  // No night loses a hint that was paid for, or forgets a fatal roll.
  claim every method {
    every night: Night { @moves(night).has_past_of((old self).moves(night)) }
  }
  // A star is never lost.
  claim every method {
    every night: Night { @has_star(night) or not (old self).has_star(night) }
  }
  // An empty star that has gone never comes back, since that could give a later roll away.
  claim every method {
    every night: Night {
      @is_known_spoiled(night) or not (old self).is_known_spoiled(night)
    }
  }

pub Ledger is Json

pub fn Ledger.new() -> Ledger {
  claim every night: Night {
    result.best(night) is none and result.moves(night) == Moves {} and not result.has_star(night)
  }

  claim every night: Night { result.star(night) == :empty }

  Ledger {}
}

pub fn read_ledger(text: Str) -> Ledger? {
  if json.try_decode<Ledger>(text) is some(whole) { return whole }

  // A damaged save is read a night at a time, so that one bad night doesn't take the rest with it.
  saved = try json.parse_object(text)
  entries = try saved.at("entries").as_list()
  Ledger {
    last_night: Night.of(saved.at("last_night").as_int() else 1) else 1,
    entries: entries.filter_map(entry => json.try_decode<Entry>(entry.json())),
  }
}

// Returns none if the save is damaged. A fault outside the list of nights, as in the last night
// played, loses no progress, and doesn't count.
pub fn read_undamaged(text: Str) -> Ledger? {
  saved = try json.parse_object(text)
  entries = try saved.at("entries").as_list()
  if entries.any(entry => has_unknown_field(entry)) { return none }
  ledger = try read_ledger(text)
  if ledger.entries.size == entries.list().size { ledger } else { none }
}

// Every name that any version has written in a night. `json.decode_strict` would need no list, but
// makes the page a seventh larger.
const field_names: List<Text> = [
  "night", "moves", "best", "has_star", "has_reviewed_fatal_roll", "rolls", "hinted",
  "has_closed_early", "notes", "has_had_fatal_roll", "wrapper", "filling", "opening",
]

fn has_unknown_field(node: json.Node) -> Bool {
  match node.value() {
    :object(fields) => fields.any(it => not field_names.has(it.name) or has_unknown_field(it.value))
    :list(items) => items.any(item => has_unknown_field(item))
    else => false
  }
}

pub fn Ledger.moves(self, night: Night) -> Moves {
  @entries.first_where(entry => entry.night == night)?.moves else Moves {}
}

pub fn Ledger.best(self, night: Night) -> Int? {
  entry = try @entries.first_where(entry => entry.night == night)
  entry.best
}

pub fn Ledger.has_star(self, night: Night) -> Bool {
  @entries.first_where(entry => entry.night == night)?.has_star == true
}

// A save from before stars doesn't record past mistakes, so its night is judged by the rolls and
// hints that it holds. That takes a replay, so it's done when it's needed, and not as a year loads.
pub fn Ledger.is_unjudged(self, night: Night) -> Bool {
  @entries.first_where(entry => entry.night == night) is some(entry) and entry.has_star is none
}

pub fn Ledger.shows_star(self, night: Night) -> Bool {
  claim if not @is_unjudged(night) { result == @has_star(night) }

  if @is_unjudged(night) {
    Game.resume(night, @moves(night)).is_perfect()
  } else {
    @has_star(night)
  }
}

// An empty star is still to play for, as far as the player knows. If it went before a fatal roll's
// review, it would give the roll away.
pub fn Ledger.star(self, night: Night) -> Star? {
  claim (result == :full) == @shows_star(night)
  claim (result is none) == (@is_known_spoiled(night) and not @shows_star(night))

  if @shows_star(night) { return :full }
  if not @moves(night).hinted.is_empty() or @has_reviewed_fatal_roll(night) { return none }
  :empty
}

// The stall has closed at least once since the night's first fatal roll.
fn Ledger.has_reviewed_fatal_roll(self, night: Night) -> Bool {
  entry = @entries.first_where(it => it.night == night) else return false
  entry.has_reviewed_fatal_roll else (entry.infer_review() == true)
}

// An older save doesn't record reviews, but a fatal roll has had one if the stall is closed, or if
// the roll has been taken back. Returns none if the night has had no fatal roll.
fn Entry.infer_review(self) -> Bool? {
  // This saves a replay. Only a save from before stars can hold a fatal roll and not say so.
  may_hold_one = @has_star is none and not @moves.rolls.is_empty()
  if not @moves.has_had_fatal_roll and not may_hold_one { return none }

  game = Game.resume(@night, @moves)
  if not game.moves().has_had_fatal_roll { return none }
  game.is_closed() or game.evening.first_fatal_roll() is none
}

pub fn Ledger.record(edit self, game: Game) {
  spec best_before = old @best(game.night)
  claim identical(@moves(game.night), game.moves().with_past_of(old @moves(game.night)))
  claim if game.has_fed_everyone() {
    @best(game.night) == max(best_before else 0, game.takings())
  } else {
    @best(game.night) == best_before
  }

  // A star is earned by a perfect evening, but never after a hint or a fatal roll on that night.
  claim @has_star(game.night)
    == (old @has_star(game.night) or (game.is_perfect() and old @moves(game.night).is_faultless()))

  claim @has_reviewed_fatal_roll(game.night)
    == (old @has_reviewed_fatal_roll(game.night)
      or (game.is_closed() and @moves(game.night).has_had_fatal_roll))

  // No roll at an open stall, however bad, shows in the star.
  claim if old @star(game.night) == :empty
      and not game.is_closed()
      and game.moves().hinted.is_empty() {
    @star(game.night) is not none
  }

  // Nobody loses an empty star without a hint or a fatal roll, or leaves a review with a false one.
  claim if old @star(game.night) == :empty and @moves(game.night).is_faultless() {
    @star(game.night) is not none
  }

  claim if game.is_closed() and @star(game.night) == :empty { @moves(game.night).is_faultless() }

  // The other nights are left as they were.
  claim every night: Night {
    if night != game.night { @agrees_with(old self, night) }
  }

  best: Int? = if game.has_fed_everyone() { game.takings() } else { none }
  past = @moves(game.night)
  has_star = game.is_perfect() and past.is_faultless()
  has_had_fatal_roll = game.moves().has_had_fatal_roll or past.has_had_fatal_roll
  @enter(game.night, game.moves(), best, has_star, has_had_fatal_roll and game.is_closed())
}

// Adds the nights that were played in another ledger, whose rolls and notes replace this one's.
pub fn Ledger.merge(edit self, later: Ledger) {
  claim every night: Night {
    @best(night) == higher((old self).best(night), later.best(night))
  }

  claim every night: Night {
    @has_star(night) == ((old self).has_star(night) or later.has_star(night))
  }

  claim every night: Night {
    @has_reviewed_fatal_roll(night)
      == ((old self).has_reviewed_fatal_roll(night) or later.has_reviewed_fatal_roll(night))
  }

  claim every night: Night {
    if later.entries.any(entry => entry.night == night) {
      identical(@moves(night), later.moves(night).with_past_of((old self).moves(night)))
    } else {
      identical(@moves(night), (old self).moves(night))
    }
  }

  for next in 1..=nights.weeks * 7 {
    invariant every night: Night {
      if night < next and later.has(night) {
        identical(@moves(night), later.moves(night).with_past_of((old self).moves(night)))
          and @best(night) == higher((old self).best(night), later.best(night))
          and @has_star(night) == ((old self).has_star(night) or later.has_star(night))
          and @has_reviewed_fatal_roll(night)
            == ((old self).has_reviewed_fatal_roll(night) or later.has_reviewed_fatal_roll(night))
      } else {
        @agrees_with(old self, night)
      }
    }

    if later.has(next) {
      @enter(
        next,
        later.moves(next),
        later.best(next),
        later.has_star(next),
        later.has_reviewed_fatal_roll(next),
      )
    }
  }
}

pub fn Ledger.visit(edit self, night: Night) {
  claim @last_night == night and identical(@entries, old @entries)

  @last_night = night
}

fn Ledger.has(self, night: Night) -> Bool { @entries.any(entry => entry.night == night) }

fn Ledger.enter(
  edit self,
  night: Night,
  moves: Moves,
  best: Int?,
  has_star: Bool,
  has_reviewed_fatal_roll: Bool,
) {
  claim identical(@moves(night), moves.with_past_of(old @moves(night)))
  claim @best(night) == higher(old @best(night), best)
  claim @has_star(night) == (old @has_star(night) or has_star)
  claim @has_reviewed_fatal_roll(night)
    == (old @has_reviewed_fatal_roll(night) or has_reviewed_fatal_roll)
  claim every other: Night {
    if other != night { @agrees_with(old self, other) }
  }

  entry = Entry {
    night,
    moves: moves.with_past_of(@moves(night)),
    best: higher(@best(night), best),
    has_star: @has_star(night) or has_star,
    has_reviewed_fatal_roll: @has_reviewed_fatal_roll(night) or has_reviewed_fatal_roll,
  }

  @entries.retain(other => other.night != night)
  @entries.push(entry)
}

fn higher(one: Int?, other: Int?) -> Int? {
  claim result == one or result == other
  claim if one is some(least) { result is some(best) and best >= least }
  claim if other is some(least) { result is some(best) and best >= least }

  first = one else return other
  max(first, other else first)
}

spec fn Ledger.is_known_spoiled(self, night: Night) -> Bool {
  @moves(night).hinted.size > 0 or @has_reviewed_fatal_roll(night)
}

spec fn Ledger.agrees_with(self, other: Ledger, night: Night) -> Bool {
  identical(@moves(night), other.moves(night))
    and @best(night) == other.best(night)
    and @has_star(night) == other.has_star(night)
    and @has_reviewed_fatal_roll(night) == other.has_reviewed_fatal_roll(night)
}

// No night's best takings fall, or are forgotten.
spec fn keeps_best_takings(before: Ledger, after: Ledger) -> Bool {
  every night: Night {
    if before.best(night) is some(was) { after.best(night) is some(now) and now >= was }
  }
}
