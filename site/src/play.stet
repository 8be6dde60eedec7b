// Tonight's game, and everything that the player can do to it.
import router
import ./game { Game, Moves, Serving, Tally }
import ./ledger { Star }
import ./nights { Night }
import ./pan { Pan }
import ./roll { Roll, Word }
import ./save_slot
import ./saving { saved_game }
import ./sound

pub type Outcome = made(Serving) | undone(Roll) | cooked(Tally)

pub var game = saved_game(night_on_load())
pub live stall = @game.evening.stall()
pub live customers = @game.customers()
pub live plan = @game.plan()
pub live is_reviewing = @game.is_closed() and not admire_roll.running
pub var pan = Pan()

// What came of the latest roll, until the cook next touches the pan.
pub var outcome: Outcome? = none

pub var shows_solution = false

var star_before_roll: Star? = none

live other_tabs = save_slot.watch(on.outside_change: follow_other_tab())

// The solution never shows unpaid, and isn't left open for the next review.
tested claim if @shows_solution { @is_reviewing and @game.solution_price() == 0 }

// Once everyone has eaten, the review settles the star one way or the other.
tested claim if @is_reviewing and @game.has_fed_everyone() { star(@game.night) != :empty }

// Every move is in the ledger, even after a save has failed. The last case is for a stale save.
tested claim saving.ledger.moves(@game.night) == @game.moves or saved_game(@game.night) == @game

// A reload would open the night that's showing, whatever other tabs have played.
tested claim night_on_load() == @game.night

// The pan never holds an ingredient that's been used, or is from another night.
tested claim if @pan.wrapper is some(word) { @stall.wrappers.has(word) }
tested claim if @pan.filling is some(word) { @stall.fillings.has(word) }

// A roll that closes the stall is saved at once, but the star that it costs waits for the review.
pub fn star(night: Night) -> Star? {
  if saving.ledger.star(night) is some(standing) { return standing }
  awaits_review = night == @game.night and @game.is_closed() and not @is_reviewing
  if awaits_review { @star_before_roll } else { none }
}

pub fn pick_wrapper(word: Word) {
  if @game.is_closed() { return }
  @pan.pick_wrapper(word)
  @outcome = none
}

pub fn pick_filling(word: Word) {
  if @game.is_closed() { return }
  @pan.pick_filling(word)
  @outcome = none
}

pub fn open_at(opening: Int) {
  if @pan.wrapper is none { return }
  @pan.open_at(opening)
  @outcome = none
}

// A wrapper that's still shut opens at its first gap.
pub fn move_opening(step: Int) { open_at(@pan.opening.map(opening => opening + step) else 1) }

pub fn put_back() {
  if @pan != Pan() { wipe_worktop() }
}

pub fn roll_up() {
  roll = @pan.roll() else return
  if @game.make(roll) {
    serving = @game.servings().last() else panic("a roll that's made is served")
    @outcome = :made(serving)
    @pan = Pan()
    finish_rolling(has_served: serving.eater is not none)
  } else {
    @outcome = :undone(roll)
    sound.play(:undone)
  }
}

pub fn cook_plan() {
  tally = @game.cook_plan() else return
  @outcome = :cooked(tally)
  @pan = Pan()
  if tally.served + tally.wasted == 0 { return sound.play(:undone) }
  finish_rolling(has_served: tally.served > 0)
}

fn finish_rolling(has_served: Bool) {
  @star_before_roll = saving.ledger.star(@game.night)
  record_move()
  sound.play(tune_for(has_served))
  admire_roll()
}

fn tune_for(has_served: Bool) -> sound.Tune {
  if @game.has_fed_everyone() { :feast } else if has_served { :served } else { :wasted }
}

// The review waits for this, so that the evening's last roll is seen too.
action admire_roll() {
  restart if running

  await sleep(1.6s)
}

pub fn pencil(place: Int) {
  roll = @pan.roll() else return
  if not @game.pencil(place, roll) { return }
  record_move()
  wipe_worktop()
}

pub fn rub_out(place: Int) {
  @game.rub_out(place)
  record_move()
}

pub fn choose_note(place: Int) {
  note = @plan.note_at(place) else return
  if @plan.is_used_up(note) { return }
  @pan = Pan.holding(note.roll)
  @outcome = none
}

pub fn ask_for_hint(order: Word) {
  @game.ask_for_hint(order)
  record_move()
}

pub fn close_early() {
  @game.close_early()
  record_move()
  wipe_worktop()
}

pub fn toggle_solution() {
  @shows_solution = not @shows_solution
  if @shows_solution {
    @game.pay_for_solution()
    record_move()
  }
}

pub fn take_back_mistake() {
  @game.take_back_mistake()
  record_move()
  wipe_worktop()
}

pub fn start_over() {
  @game.start_over()
  record_move()
  wipe_worktop()
}

pub fn go_to(night: Night) {
  @game = saving.open_night(night)
  wipe_worktop()
  put_night_in_address()
  Window.scroll_to("top")
}

fn wipe_worktop() {
  admire_roll.stop()
  @pan = Pan()
  @outcome = none
  @shows_solution = false
}

fn record_move() {
  saving.catch_up(@game.night)
  take_on_saved_past()
  saving.record(@game)
}

// The hints and fatal roll that the ledger has for tonight count, though this game didn't see them.
fn take_on_saved_past() {
  moves = @game.moves.with_past_of(saving.ledger.moves(@game.night))
  if moves != @game.moves { @game = Game.resume(@game.night, moves) }
}

fn follow_other_tab() {
  // The other tab's night is now the last one played, and a reload mustn't jump to it.
  if night_on_load() != @game.night { put_night_in_address() }
  before = @game.moves
  if saving.ledger.moves(@game.night) == before { return }
  @game = saved_game(@game.night)

  // If the only news is of a fatal roll, emptying the pan would give it away.
  if @game.moves != Moves { ..before, has_had_fatal_roll: true } { wipe_worktop() }
}

fn put_night_in_address() { router.replace("?night={@game.night}") }

fn night_on_load() -> Night { linked_night() else saving.ledger.last_night }

fn linked_night() -> Night? { Night.of(try (try router.query("night")).to_int()) }
