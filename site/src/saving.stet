// The ledger that the page goes by: what's stored, and what this tab has played since.
import ./game { Game }
import ./ledger { Ledger }
import ./nights { Night }
import ./save_slot
import ./sound

// The nights that this tab has played since a save last worked.
var unsaved = Ledger()

pub live ledger = {
  var all = save_slot.stored
  all.merge(@unsaved)
  all
}

// The message is for the save that the page opened on, and stays until it's dismissed.
pub var shows_damage = save_slot.is_damaged

// Nothing waits to be saved unless the latest try failed.
tested claim if not save_slot.has_failed { @unsaved == Ledger() }

pub fn dismiss_damage() { @shows_damage = false }

pub fn saved_game(night: Night) -> Game { Game.resume(night, @ledger.moves(night)) }

// Returns the night's game, and saves that it's now the last one played.
pub fn open_night(night: Night) -> Game {
  save_slot.read_again()
  game = saved_game(night)
  write(night)
  game
}

// Brings all that's known of a night into the ledger, before a move on it is recorded.
pub fn catch_up(night: Night) {
  // A tab that was asleep may not have heard of another's save, or of its hints and fatal rolls.
  save_slot.read_again()

  // An old save's star or fatal roll is only in its rolls, which the move is about to replace.
  if @ledger.is_unjudged(night) { @unsaved.record(saved_game(night)) }
}

pub fn record(game: Game) {
  @unsaved.record(game)
  write(game.night)
}

fn write(tonight: Night) {
  var latest = copy @ledger
  latest.visit(tonight)
  if save_slot.write(latest) { @unsaved = Ledger() }

  // Every slot shares one warning, which stays until they've all been saved.
  sound.save_if_unsaved()
}
