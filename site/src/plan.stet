// The notes that are showing, and what the page says of them. A plan has no orders, and this file
// doesn't read the word list, so nothing here can give an answer away.
import ./roll { Roll, Word }

// `place` counts the customers who are ahead in the queue, fed or not.
pub data Note { place: Int, roll: Roll }

// The wrappers and fillings are those that are left.
pub data Plan { notes: List<Note>, wrappers: List<Word>, fillings: List<Word> }

pub table Warning | text: Str {
  clash           | "Clash"
  used_up         | "Used up"
}

// How an ingredient is marked in its tray.
pub type Mark = pencilled | clashing

pub fn Plan.note_at(self, place: Int) -> Note? { @notes.first_where(note => note.place == place) }

pub fn Plan.is_used_up(self, note: Note) -> Bool {
  not @wrappers.has(note.roll.wrapper) or not @fillings.has(note.roll.filling)
}

pub fn Plan.warning(self, note: Note) -> Warning? {
  claim (result == :used_up) == not @is_in_stock(note.roll)
  claim (result == :clash)
    == (@is_in_stock(note.roll) and any other in @notes {
      other.place != note.place
        and @is_in_stock(other.roll)
        and (other.roll.wrapper == note.roll.wrapper or other.roll.filling == note.roll.filling)
    })

  if @is_used_up(note) { return :used_up }
  others = @usable_notes().filter(other => other.place != note.place)
  if others.any(other => other.roll.competes_with(note.roll)) { :clash } else { none }
}

pub fn Plan.can_cook(self) -> Bool {
  claim result == (not @notes.is_empty() and every note in @notes { @warning(note) is none })

  not @notes.is_empty() and @notes.all(note => @warning(note) is none)
}

pub fn Plan.wrapper_mark(self, word: Word) -> Mark? {
  claim result == mark_for(@notes.count(it => @is_in_stock(it.roll) and it.roll.wrapper == word))

  mark_for(@usable_notes().count(note => note.roll.wrapper == word))
}

pub fn Plan.filling_mark(self, word: Word) -> Mark? {
  claim result == mark_for(@notes.count(it => @is_in_stock(it.roll) and it.roll.filling == word))

  mark_for(@usable_notes().count(note => note.roll.filling == word))
}

table mark_for(notes: Int) -> Mark? {
  0    => none
  1    => :pencilled
  else => :clashing
}

fn Plan.usable_notes(self) -> List<Note> { @notes.filter(note => not @is_used_up(note)) }

spec fn Plan.is_in_stock(self, roll: Roll) -> Bool {
  @wrappers.has(roll.wrapper) and @fillings.has(roll.filling)
}
