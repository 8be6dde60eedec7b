// The notes that are showing, and what the page says of them. A plan has no orders, and this file
// doesn't read the word list, so nothing here can give an answer away.
import ./roll { Roll, Word }

// `place` counts the customers who are ahead in the queue, fed or not.
pub data Note { place: Int, roll: Roll }

// The wrappers and fillings are those that are left.
pub data Plan { notes: List<Note>, wrappers: List<Word>, fillings: List<Word> }

pub fn Plan.note_at(self, place: Int) -> Note? { @notes.first_where(note => note.place == place) }

pub fn Plan.is_used_up(self, note: Note) -> Bool {
  not @wrappers.has(note.roll.wrapper) or not @fillings.has(note.roll.filling)
}
