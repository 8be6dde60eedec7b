// One night's entry in the ledger, and how to judge one that an older version of the game saved.
import json { Json }
import ./game { Game, Moves }
import ./nights { Night }

// `best` counts only evenings on which everyone ate. Older versions didn't record the last two.
pub data Entry {
  night: Night,
  moves: Moves,
  best: Int?,
  has_star: Bool? = none,
  has_reviewed_fatal_roll: Bool? = none,
}

pub Entry is Json

pub type Version = before_stars | before_empty_stars | current

pub fn Entry.version(self) -> Version {
  if @has_star is none { return :before_stars }
  if @has_reviewed_fatal_roll is none { :before_empty_stars } else { :current }
}

pub fn Entry.has_star_on_record(self) -> Bool { @has_star == true }

// A save from before stars doesn't record past mistakes, so its night is judged by the rolls and
// hints that it holds. That takes a replay, so it's done when it's needed, and not as a year loads.
pub fn Entry.has_earned_star(self) -> Bool {
  if @version() == :before_stars { @replay().is_perfect() } else { @has_star_on_record() }
}

// The stall has closed at least once since the night's first fatal roll.
pub fn Entry.was_fatal_roll_reviewed(self) -> Bool {
  if @has_reviewed_fatal_roll is some(recorded) { return recorded }

  // This saves a replay. Only a save from before stars can hold a fatal roll and not say so.
  may_hide_one = @version() == :before_stars and not @moves.rolls.is_empty()
  if not @moves.has_had_fatal_roll and not may_hide_one { return false }

  // An older save doesn't record reviews, but a fatal roll has had one if the stall is closed, or
  // if the roll has been taken back.
  game = @replay()
  game.moves.has_had_fatal_roll and (game.is_closed() or game.evening.first_fatal_roll() is none)
}

fn Entry.replay(self) -> Game { Game.resume(@night, @moves) }
