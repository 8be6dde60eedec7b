// The page's state, and everything that the player can do to it.
import ./game { Game, Serving }
import ./pan { Pan }
import ./roll { Roll, Word }

pub type Outcome = made(Serving) | undone(Roll)

pub var game = Game(1)
pub live stall = @game.evening.stall()
pub live customers = @game.customers()
pub var pan = Pan()

// What came of the latest roll, until the cook next touches the pan.
pub var outcome: Outcome? = none

pub fn pick_wrapper(word: Word) {
  @pan.pick_wrapper(word)
  @outcome = none
}

pub fn pick_filling(word: Word) {
  @pan.pick_filling(word)
  @outcome = none
}

pub fn open_at(opening: Int) {
  @pan.open_at(opening)
  @outcome = none
}

pub fn roll_up() {
  roll = @pan.roll() else return
  if @game.make(roll) and @game.servings().last() is some(serving) {
    @outcome = :made(serving)
    @pan = Pan()
  } else {
    @outcome = :undone(roll)
  }
}
