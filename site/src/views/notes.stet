// The line by a waiting customer's clue, on which a roll can be pencilled.
import icons { Icon }
import ../plan { Note }
import ../play
import ./clicks { is_first_click }

// These buttons take each other's places, so each ignores the second half of a double click.
pub view NoteLine(place: Int, name: Str) {
  // This takes the focus when one of its buttons goes.
  <div class="note-line" tabindex="-1">
    if play.plan.note_at(place) is some(note) { <Pencilled note={note} name={name}/> }
    if play.pan.roll() is not none {
      <button
        class="plain pencil"
        aria-label="Pencil in for {name}"
        aria-keyshortcuts="{place + 1}"
        on.click={if is_first_click(event) { play.pencil(place) }}
      >
        "Pencil in"
      </button>
    }
  </div>
}

view Pencilled(note: Note, name: Str) {
  live roll = note.roll
  live warning = play.plan.warning(note)

  <span class="jotting">
    <button
      class="plain note"
      aria-label="{name}’s note: {@roll.word()}, {@roll.filling} in {@roll.wrapper}"
      aria-disabled={@warning == :used_up}
      on.click={if is_first_click(event) { play.choose_note(note.place) }}
    >
      {@roll.front()}<u>{@roll.filling}</u>{@roll.back()}
    </button>
    <button
      class="plain rub-out"
      aria-label="Rub out {name}’s note"
      on.click={if is_first_click(event) { play.rub_out(note.place) }}
    >
      <Icon name={icons.eraser}/>
    </button>
  </span>
  if @warning is some(warning) { <span class="caution">{warning.text}</span> }
}
