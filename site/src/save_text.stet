// Reads a ledger from the text of a save, which may be damaged.
import json
import ./entry { Entry }
import ./ledger { Ledger }
import ./nights { Night }

// Every name that any version has written in a night. `json.decode_strict` would need no list, but
// makes the page a seventh larger.
const field_names: List<Text> = [
  "night", "moves", "best", "has_star", "has_reviewed_fatal_roll", "rolls", "hinted",
  "has_closed_early", "notes", "has_had_fatal_roll", "wrapper", "filling", "opening",
]

// Returns all that can be read, so that one bad night doesn't take the rest with it.
pub fn read_ledger(text: Str) -> Ledger? {
  if json.try_decode<Ledger>(text) is some(whole) { return whole }
  save = try json.parse_object(text)
  Ledger.of(last_night_in(save), readable_entries(try save.at("entries").as_list()))
}

// Returns none if the save is damaged.
pub fn read_undamaged(text: Str) -> Ledger? {
  save = try json.parse_object(text)
  written = try save.at("entries").as_list()
  if written.any(entry => has_unknown_field(entry)) { return none }
  if json.try_decode<Ledger>(text) is some(whole) { return whole }

  // A fault outside the list of nights, as in the last night played, loses no progress.
  entries = readable_entries(written)
  if entries.size < written.count() { none } else { Ledger.of(last_night_in(save), entries) }
}

fn last_night_in(save: json.Doc) -> Night { Night.of(save.at("last_night").as_int() else 1) else 1 }

fn readable_entries(written: json.Items) -> List<Entry> {
  written.filter_map(entry => json.try_decode<Entry>(entry.json()))
}

fn has_unknown_field(node: json.Node) -> Bool {
  match node.value() {
    :object(fields) => fields.any(it => not field_names.has(it.name) or has_unknown_field(it.value))
    :list(items) => items.any(item => has_unknown_field(item))
    else => false
  }
}
