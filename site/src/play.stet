// The page's state, and everything that the player can do to it.
import ./evening { Evening }
import ./nights
import ./pan { Pan }
import ./roll { Roll, Word }

pub type Fate = served | wasted | undone
pub data Outcome { roll: Roll, fate: Fate }

pub var evening = Evening.open(nights.stall_for(1)) else panic("every night can open")
pub live stall = @evening.stall()
pub var pan = Pan()

// What came of the latest roll, until the cook next touches the pan.
pub var outcome: Outcome? = none

pub fn pick_wrapper(word: Word) {
  @pan.pick_wrapper(word)
  @outcome = none
}

pub fn pick_filling(word: Word) {
  @pan.pick_filling(word)
  @outcome = none
}

pub fn open_at(opening: Int) {
  @pan.open_at(opening)
  @outcome = none
}

pub fn roll_up() {
  roll = @pan.roll() else return
  was_ordered = @stall.orders.has(roll.word())
  if not @evening.make(roll) {
    @outcome = Outcome { roll, fate: :undone }
    return
  }

  @outcome = Outcome { roll, fate: if was_ordered { :served } else { :wasted } }
  @pan = Pan()
}
