// What the cook has chosen so far, for the next roll.
import ./roll { Roll, Word }

pub type Pan {
  pub readonly wrapper: Word? = none,
  pub readonly filling: Word? = none,
  pub readonly opening: Int? = none,
}
  // A wrapper is only ever open between two of its letters.
  claim if @opening is some(at) { @wrapper is some(word) and 1 <= at < word.size }

pub fn Pan.new() -> Pan { Pan {} }

// Picking the wrapper that's already in the pan puts it back.
pub fn Pan.pick_wrapper(edit self, word: Word) {
  is_putting_back = @wrapper == word
  @wrapper = if is_putting_back { none } else { word }

  // Two letters leave no choice of where to open.
  @opening = if not is_putting_back and word.size == 2 { 1 } else { none }
}

pub fn Pan.pick_filling(edit self, word: Word) {
  @filling = if @filling == word { none } else { word }
}

pub fn Pan.open_at(edit self, opening: Int) {
  if @wrapper is some(word) and 1 <= opening < word.size { @opening = opening }
}

pub fn Pan.roll(self) -> Roll? {
  claim never panics

  Roll { wrapper: try @wrapper, filling: try @filling, opening: try @opening }
}
