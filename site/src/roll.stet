// What a roll is, and which word it spells.
import json { Json }

// Words are spelled in capitals, so each byte is one letter.
pub type Word = Text where it.size > 0 and it.bytes.all(letter => letter is 'A'..='Z')

// `opening` counts the wrapper's letters that come before the filling.
pub data Roll { wrapper: Word, filling: Word, opening: Int } where 1 <= opening < wrapper.size
pub Roll is Json

pub fn Roll.front(self) -> Str { @wrapper[..@opening] }

pub fn Roll.back(self) -> Str { @wrapper[@opening..] }

pub spec fn Roll.spells(self, word: Str) -> Bool {
  word.bytes == @wrapper.bytes[..@opening] + @filling.bytes + @wrapper.bytes[@opening..]
}

// An order is filled by the first roll that spells it.
pub spec fn fills(rolls: [Roll], at: Int, order: Str) -> Bool {
  0 <= at < rolls.size
    and rolls[at].spells(order)
    and every earlier in 0..at { not rolls[earlier].spells(order) }
}

pub fn Roll.word(self) -> Text {
  claim @spells(result)

  // The filling stays whole, and the wrapper is round it, with a letter or more on each side.
  spec end = @opening + @filling.size
  claim 0 < @opening and end < result.size
  claim result.bytes[@opening..end] == @filling.bytes
  claim result.bytes[..@opening] + result.bytes[end..] == @wrapper.bytes

  "{@front()}{@filling}{@back()}"
}

pub fn Roll.competes_with(self, other: Roll) -> Bool {
  @wrapper == other.wrapper or @filling == other.filling
}

// Returns a roll for each place where the wrapper can be opened.
pub fn rolls_of(wrapper: Word, filling: Word) -> List<Roll> {
  claim every roll: Roll {
    result.has(roll) == (roll.wrapper == wrapper and roll.filling == filling)
  }

  var rolls = List<Roll>()
  for opening in 1..wrapper.size {
    invariant every roll: Roll {
      rolls.has(roll)
        == (roll.wrapper == wrapper and roll.filling == filling and roll.opening < opening)
    }

    rolls.push(Roll { wrapper, filling, opening })
  }

  rolls
}

// Reads a roll that's written with its filling in brackets, such as "PA(TEN)T".
pub fn Roll.parse(text: Str) -> Roll? {
  (front, some(rest)) = text.cut('(') else return none
  (filling, some(back)) = rest.cut(')') else return none
  if front.is_empty() or back.is_empty() { return none }
  Roll { wrapper: try Word.of("{front}{back}"), filling: try Word.of(filling), opening: front.size }
}
