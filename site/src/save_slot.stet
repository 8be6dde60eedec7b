// The ledger that's in the browser's storage. All that works around Stet's slot is in this file.
import storage
import ./ledger { Ledger }
import ./save_text { read_ledger, read_undamaged }

const key = "ledger"

// A slot keeps a copy of text that it can't read, or else refuses to save over it. So the slot
// reads only an undamaged save, and `read_stored` reads what it can of any other.
live slot = storage.slot(key, Ledger(), from_text: read_undamaged)
pub live is_damaged = @slot.is_unreadable
pub live has_failed = @slot.has_failed

// What storage had when it was last read or written.
pub var stored = read_stored()

pub fn read_again() {
  @slot.read_again()
  @stored = read_stored()
}

// Returns false if there's no room.
pub fn write(ledger: Ledger) -> Bool {
  // A slot skips a value that it already has, even if damaged text has since taken its place.
  if @is_damaged and @slot.value == ledger { @slot.set(@stored) }
  @slot.set(ledger)
  is_written = not @has_failed
  read_again()
  is_written
}

// A slot stops following storage once a write has failed, so this listens for other tabs itself.
pub helper watch(on.outside_change) {
  fn hear() {
    read_again()
    on.outside_change()
  }

  live other_tabs = storage.watch(key, on.outside_change: hear())
}

fn read_stored() -> Ledger {
  // The slot has the value that it couldn't write, and not what storage has.
  if @has_failed { return read_past_slot() else Ledger() }

  // If none of the text can be read, the slot still has the last save that could.
  if @is_damaged { return read_past_slot() else @slot.value }
  @slot.value
}

fn read_past_slot() -> Ledger? { read_ledger(Storage.get(:local, key) else "") }
