// What the cook has chosen so far, for the next roll.
import ./roll { Roll, Word }

pub type Pan {
  pub readonly wrapper: Word? = none,
  pub readonly filling: Word? = none,
  pub readonly opening: Int? = none,
}
  // A wrapper is only ever open between two of its letters.
  claim if @opening is some(at) { @wrapper is some(word) and 1 <= at < word.size }

pub fn Pan.new() -> Pan { Pan {} }

pub fn Pan.holding(roll: Roll) -> Pan {
  claim result.roll() == roll

  Pan { wrapper: roll.wrapper, filling: roll.filling, opening: roll.opening }
}

// Picking the wrapper that's already in the pan puts it back.
pub fn Pan.pick_wrapper(edit self, word: Word) {
  claim if old @wrapper == word { @wrapper is none } else { @wrapper == word }
  claim @filling == old @filling

  is_putting_back = @wrapper == word
  @wrapper = if is_putting_back { none } else { word }

  // Two letters leave no choice of where to open.
  @opening = if not is_putting_back and word.size == 2 { 1 } else { none }
}

pub fn Pan.pick_filling(edit self, word: Word) {
  claim if old @filling == word { @filling is none } else { @filling == word }
  claim @wrapper == old @wrapper and @opening == old @opening

  @filling = if @filling == word { none } else { word }
}

pub fn Pan.open_at(edit self, opening: Int) {
  // Every gap can be chosen.
  claim if @wrapper is some(word) and 0 < opening < word.size { @opening == opening }
  claim @wrapper == old @wrapper and @filling == old @filling

  if @wrapper is some(word) and 1 <= opening < word.size { @opening = opening }
}

pub fn Pan.roll(self) -> Roll? {
  // The cook gets the roll that they chose, once they've made all three choices.
  claim match result {
    some(roll) => @wrapper == roll.wrapper and @filling == roll.filling and @opening == roll.opening
    none => @wrapper is none or @filling is none or @opening is none
  }

  claim never panics

  Roll { wrapper: try @wrapper, filling: try @filling, opening: try @opening }
}
