// The page's state, and everything that the player can do to it.
import router
import storage
import ./game { Game, Moves, Serving, Tally }
import ./ledger { Ledger, Star, read_ledger, read_undamaged }
import ./nights { Night }
import ./pan { Pan }
import ./roll { Roll, Word }
import ./sound

pub type Outcome = made(Serving) | undone(Roll) | cooked(Tally)

const save_key = "ledger"

// A slot keeps a copy of text that it can't read, or else refuses to save over it. So the slot
// reads only an undamaged save, and the page reads what it can of any other.
live saved = storage.slot(save_key, Ledger(), from_text: read_undamaged)
pub var shows_damage = @saved.is_unreadable

// What storage has. A slot stops following that once a save has failed, so the page does it itself.
var stored = stored_ledger()
live other_tabs = storage.watch(save_key, on.outside_change: follow_other_tab())

// The nights that this tab has played since a save last worked.
var unsaved = Ledger()

pub live ledger = {
  var all = @stored
  all.merge(@unsaved)
  all
}

pub var game = saved_game(night_on_load())
pub live stall = @game.evening.stall()
pub live customers = @game.customers()
pub live plan = @game.plan()
pub live is_reviewing = @game.is_closed() and not admire_roll.running
pub var pan = Pan()

// What came of the latest roll, until the cook next touches the pan.
pub var outcome: Outcome? = none

pub var shows_solution = false

var star_before_roll: Star? = none

// The solution never shows unpaid, and isn't left open for the next review.
tested claim if @shows_solution { @is_reviewing and @game.solution_price() == 0 }

// Once everyone has eaten, the review settles the star one way or the other.
tested claim if @is_reviewing and @game.has_fed_everyone() { star(@game.night) != :empty }

// Every move is in the ledger, even after a save has failed. The last case is for a stale save.
tested claim @ledger.moves(@game.night) == @game.moves() or saved_game(@game.night) == @game

// Nothing waits to be saved unless the latest try failed.
tested claim if not @saved.has_failed { @unsaved == Ledger() }

// A reload would open the night that's showing, whatever other tabs have played.
tested claim night_on_load() == @game.night

// The pan never holds an ingredient that's been used, or is from another night.
tested claim if @pan.wrapper is some(word) { @stall.wrappers.has(word) }
tested claim if @pan.filling is some(word) { @stall.fillings.has(word) }

// A roll that closes the stall is saved at once, but the star that it costs waits for the review.
pub fn star(night: Night) -> Star? {
  if @ledger.star(night) is some(standing) { return standing }
  awaits_review = night == @game.night and @game.is_closed() and not @is_reviewing
  if awaits_review { @star_before_roll } else { none }
}

pub fn dismiss_damage() { @shows_damage = false }

pub fn pick_wrapper(word: Word) {
  if @game.is_closed() { return }
  @pan.pick_wrapper(word)
  @outcome = none
}

pub fn pick_filling(word: Word) {
  if @game.is_closed() { return }
  @pan.pick_filling(word)
  @outcome = none
}

pub fn open_at(opening: Int) {
  if @pan.wrapper is none { return }
  @pan.open_at(opening)
  @outcome = none
}

// A wrapper that's still shut opens at its first gap.
pub fn move_opening(step: Int) { open_at(@pan.opening.map(opening => opening + step) else 1) }

pub fn put_back() {
  if @pan != Pan() { wipe_worktop() }
}

pub fn roll_up() {
  roll = @pan.roll() else return
  if @game.make(roll) {
    serving = @game.servings().last() else panic("a roll that's made is served")
    @outcome = :made(serving)
    @pan = Pan()
    finish_rolling(has_served: serving.eater is not none)
  } else {
    @outcome = :undone(roll)
    sound.play(:undone)
  }
}

pub fn cook_plan() {
  tally = @game.cook_plan() else return
  @outcome = :cooked(tally)
  @pan = Pan()
  if tally.served + tally.wasted == 0 { return sound.play(:undone) }
  finish_rolling(has_served: tally.served > 0)
}

fn finish_rolling(has_served: Bool) {
  @star_before_roll = @ledger.star(@game.night)
  save()
  sound.play(tune_for(has_served))
  admire_roll()
}

fn tune_for(has_served: Bool) -> sound.Tune {
  if @game.has_fed_everyone() { :feast } else if has_served { :served } else { :wasted }
}

// The review waits for this, so that the evening's last roll is seen too.
action admire_roll() {
  restart if running

  await sleep(1.6s)
}

pub fn pencil(place: Int) {
  roll = @pan.roll() else return
  if not @game.pencil(place, roll) { return }
  save()
  wipe_worktop()
}

pub fn rub_out(place: Int) {
  @game.rub_out(place)
  save()
}

pub fn choose_note(place: Int) {
  note = @plan.note_at(place) else return
  if @plan.is_used_up(note) { return }
  @pan = Pan.holding(note.roll)
  @outcome = none
}

pub fn ask_for_hint(order: Word) {
  @game.ask_for_hint(order)
  save()
}

pub fn close_early() {
  @game.close_early()
  save()
  wipe_worktop()
}

pub fn toggle_solution() {
  @shows_solution = not @shows_solution
  if @shows_solution {
    @game.pay_for_solution()
    save()
  }
}

pub fn take_back_mistake() {
  @game.take_back_mistake()
  save()
  wipe_worktop()
}

pub fn start_over() {
  @game.start_over()
  save()
  wipe_worktop()
}

pub fn go_to(night: Night) {
  read_storage()
  @game = saved_game(night)
  write_storage()
  wipe_worktop()
  put_night_in_address()
  Window.scroll_to("top")
}

fn put_night_in_address() { router.replace("?night={@game.night}") }

fn night_on_load() -> Night { linked_night() else @stored.last_night }

fn linked_night() -> Night? { Night.of(try (try router.query("night")).to_int()) }

fn wipe_worktop() {
  admire_roll.stop()
  @pan = Pan()
  @outcome = none
  @shows_solution = false
}

fn saved_game(night: Night) -> Game { Game.resume(night, @ledger.moves(night)) }

fn save() {
  // A tab that was asleep may not have heard of another's save, or of its hints and fatal rolls.
  read_storage()

  // An old save's star or fatal roll is only in its rolls, which this move is about to replace.
  if @ledger.is_unjudged(@game.night) { @unsaved.record(saved_game(@game.night)) }
  moves = @game.moves().with_past_of(@ledger.moves(@game.night))
  if moves != @game.moves() { @game = Game.resume(@game.night, moves) }
  @unsaved.record(@game)
  write_storage()
}

fn stored_ledger() -> Ledger {
  if not @saved.has_failed and not @saved.is_unreadable { return @saved.value }
  if read_ledger(Storage.get(:local, save_key) else "") is some(readable) { return readable }

  // Unless its own save has failed, the slot still has the last one that it could read.
  if @saved.has_failed { Ledger() } else { @saved.value }
}

fn read_storage() {
  @saved.read_again()
  @stored = stored_ledger()
}

fn write_storage() {
  var latest = copy @ledger
  latest.visit(@game.night)

  // A slot skips a value that it already has, even if damaged text has since taken its place.
  if @saved.is_unreadable and @saved.value == latest { @saved.set(@stored) }
  @saved.set(latest)
  if not @saved.has_failed { @unsaved = Ledger() }
  read_storage()

  // Every slot shares one warning, which stays until they've all been saved.
  sound.save_if_unsaved()
}

fn follow_other_tab() {
  read_storage()

  // The other tab's night is now the last one played, and a reload mustn't jump to it.
  if night_on_load() != @game.night { put_night_in_address() }
  before = @game.moves()
  if @ledger.moves(@game.night) == before { return }
  @game = saved_game(@game.night)

  // If the only news is of a fatal roll, emptying the pan would give it away.
  if @game.moves() != Moves { ..before, has_had_fatal_roll: true } { wipe_worktop() }
}
