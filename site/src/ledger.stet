// What the browser remembers: where each night stands, its best takings, and its star.
import json { Json }
import ./entry { Entry }
import ./game { Game, Moves }
import ./nights { Night }

pub type Star = full | empty

pub type Ledger { pub readonly last_night: Night = 1, entries: List<Entry> = [] }
  claim every method { keeps_best_takings(old self, self) }
  // No night loses a hint that was paid for, or forgets a fatal roll.
  claim every method {
    every night: Night { @moves(night).has_past_of((old self).moves(night)) }
  }
  // A star is never lost.
  claim every method {
    every night: Night {
      @has_star_on_record(night) or not (old self).has_star_on_record(night)
    }
  }
  // An empty star that has gone never comes back, since that could give a later roll away.
  claim every method {
    every night: Night {
      @is_known_spoiled(night) or not (old self).is_known_spoiled(night)
    }
  }

pub Ledger is Json

pub fn Ledger.new() -> Ledger {
  claim every night: Night {
    result.best(night) is none
      and result.moves(night) == Moves {}
      and not result.has_star_on_record(night)
  }

  claim every night: Night { result.star(night) == :empty }

  Ledger {}
}

pub fn Ledger.of(last_night: Night, take entries: List<Entry>) -> Ledger {
  Ledger { last_night, entries }
}

fn Ledger.entry(self, night: Night) -> read Entry? { @entries.first_where(it => it.night == night) }

pub fn Ledger.moves(self, night: Night) -> Moves { @entry(night)?.moves else Moves {} }

pub fn Ledger.best(self, night: Night) -> Int? { @entry(night)?.best }

// The night is from a save from before stars, and hasn't been played since.
pub fn Ledger.is_unjudged(self, night: Night) -> Bool { @entry(night)?.version() == :before_stars }

// An unjudged night has no star on record, even if it has earned one.
pub fn Ledger.has_star_on_record(self, night: Night) -> Bool {
  @entry(night) is some(entry) and entry.has_star_on_record()
}

fn Ledger.has_earned_star(self, night: Night) -> Bool {
  claim if not @is_unjudged(night) { result == @has_star_on_record(night) }

  @entry(night) is some(entry) and entry.has_earned_star()
}

fn Ledger.was_fatal_roll_reviewed(self, night: Night) -> Bool {
  @entry(night) is some(entry) and entry.was_fatal_roll_reviewed()
}

// An empty star is still to play for, as far as the player knows. If it went before a fatal roll's
// review, it would give the roll away.
pub fn Ledger.star(self, night: Night) -> Star? {
  claim (result == :full) == @has_earned_star(night)
  claim (result is none) == (@is_known_spoiled(night) and not @has_earned_star(night))

  if @has_earned_star(night) { return :full }
  if not @moves(night).hinted.is_empty() or @was_fatal_roll_reviewed(night) { return none }
  :empty
}

pub fn Ledger.record(edit self, game: Game) {
  spec best_before = old @best(game.night)
  claim identical(@moves(game.night), game.moves.with_past_of(old @moves(game.night)))
  claim if game.has_fed_everyone() {
    @best(game.night) == max(best_before else 0, game.takings())
  } else {
    @best(game.night) == best_before
  }

  // A star is earned by a perfect evening, but never after a hint or a fatal roll on that night.
  claim @has_star_on_record(game.night)
    == (old @has_star_on_record(game.night)
      or (game.is_perfect() and old @moves(game.night).is_faultless()))

  claim @was_fatal_roll_reviewed(game.night)
    == (old @was_fatal_roll_reviewed(game.night)
      or (game.is_closed() and @moves(game.night).has_had_fatal_roll))

  // No roll at an open stall, however bad, shows in the star.
  claim if old @star(game.night) == :empty
      and not game.is_closed()
      and game.moves.hinted.is_empty() {
    @star(game.night) is not none
  }

  // Nobody loses an empty star without a hint or a fatal roll, or leaves a review with a false one.
  claim if old @star(game.night) == :empty and @moves(game.night).is_faultless() {
    @star(game.night) is not none
  }

  claim if game.is_closed() and @star(game.night) == :empty { @moves(game.night).is_faultless() }

  // The other nights are left as they were.
  claim every night: Night {
    if night != game.night { @agrees_with(old self, night) }
  }

  past = @moves(game.night)
  @enter(Entry {
    night: game.night,
    moves: game.moves,
    best: if game.has_fed_everyone() { game.takings() } else { none },
    has_star: game.is_perfect() and past.is_faultless(),
    has_reviewed_fatal_roll: game.is_closed()
      and (game.moves.has_had_fatal_roll or past.has_had_fatal_roll),
  })
}

// Adds the nights that were played in another ledger, whose rolls and notes replace this one's.
pub fn Ledger.merge(edit self, later: Ledger) {
  claim every night: Night {
    @best(night) == higher((old self).best(night), later.best(night))
  }

  claim every night: Night {
    @has_star_on_record(night)
      == ((old self).has_star_on_record(night) or later.has_star_on_record(night))
  }

  claim every night: Night {
    @was_fatal_roll_reviewed(night)
      == ((old self).was_fatal_roll_reviewed(night) or later.was_fatal_roll_reviewed(night))
  }

  claim every night: Night {
    if later.entries.any(entry => entry.night == night) {
      identical(@moves(night), later.moves(night).with_past_of((old self).moves(night)))
    } else {
      identical(@moves(night), (old self).moves(night))
    }
  }

  for next in 1..=nights.weeks * 7 {
    invariant every night: Night {
      if night < next and later.entry(night) is not none {
        identical(@moves(night), later.moves(night).with_past_of((old self).moves(night)))
          and @best(night) == higher((old self).best(night), later.best(night))
          and @has_star_on_record(night)
            == ((old self).has_star_on_record(night) or later.has_star_on_record(night))
          and @was_fatal_roll_reviewed(night)
            == ((old self).was_fatal_roll_reviewed(night) or later.was_fatal_roll_reviewed(night))
      } else {
        @agrees_with(old self, night)
      }
    }

    if later.entry(next) is some(entry) { @enter(entry) }
  }
}

pub fn Ledger.visit(edit self, night: Night) {
  claim @last_night == night and identical(@entries, old @entries)

  @last_night = night
}

// Combines a later entry with the one that its night has. What's kept is in today's version.
fn Ledger.enter(edit self, later: Entry) {
  spec tonight = later.night
  claim identical(@moves(tonight), later.moves.with_past_of(old @moves(tonight)))
  claim @best(tonight) == higher(old @best(tonight), later.best)
  claim @has_star_on_record(tonight)
    == (old @has_star_on_record(tonight) or later.has_star_on_record())
  claim @was_fatal_roll_reviewed(tonight)
    == (old @was_fatal_roll_reviewed(tonight) or later.was_fatal_roll_reviewed())
  claim every other: Night {
    if other != tonight { @agrees_with(old self, other) }
  }

  night = later.night
  entry = Entry {
    night,
    moves: later.moves.with_past_of(@moves(night)),
    best: higher(@best(night), later.best),
    has_star: @has_star_on_record(night) or later.has_star_on_record(),
    has_reviewed_fatal_roll: @was_fatal_roll_reviewed(night) or later.was_fatal_roll_reviewed(),
  }

  @entries.retain(other => other.night != night)
  @entries.push(entry)
}

fn higher(one: Int?, other: Int?) -> Int? {
  claim result == one or result == other
  claim if one is some(least) { result is some(best) and best >= least }
  claim if other is some(least) { result is some(best) and best >= least }

  first = one else return other
  max(first, other else first)
}

spec fn Ledger.is_known_spoiled(self, night: Night) -> Bool {
  @moves(night).hinted.size > 0 or @was_fatal_roll_reviewed(night)
}

spec fn Ledger.agrees_with(self, other: Ledger, night: Night) -> Bool {
  identical(@moves(night), other.moves(night))
    and @best(night) == other.best(night)
    and @has_star_on_record(night) == other.has_star_on_record(night)
    and @was_fatal_roll_reviewed(night) == other.was_fatal_roll_reviewed(night)
}

// No night's best takings fall, or are forgotten.
spec fn keeps_best_takings(before: Ledger, after: Ledger) -> Bool {
  every night: Night {
    if before.best(night) is some(was) { after.best(night) is some(now) and now >= was }
  }
}
