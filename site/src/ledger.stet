// What the browser remembers: where each night stands, and its best takings.
import json { Json }
import ./game { Game, Moves }
import ./nights { Night }

// `best` counts only evenings on which everyone ate.
data Entry { night: Night, moves: Moves, best: Int? }
Entry is Json

pub type Ledger { pub readonly last_night: Night = 1, entries: List<Entry> = [] }
pub Ledger is Json

pub fn Ledger.new() -> Ledger { Ledger {} }

pub fn Ledger.moves(self, night: Night) -> Moves {
  @entries.first_where(entry => entry.night == night)?.moves else Moves {}
}

pub fn Ledger.best(self, night: Night) -> Int? {
  entry = try @entries.first_where(entry => entry.night == night)
  entry.best
}

pub fn Ledger.record(edit self, game: Game) {
  var best = @best(game.night)
  if game.has_fed_everyone() { best = max(best else 0, game.takings()) }
  @entries.retain(entry => entry.night != game.night)
  @entries.push(Entry { night: game.night, moves: game.moves(), best })
  @last_night = game.night
}
