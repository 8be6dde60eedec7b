import ./roll { Roll, Word }
import ./stall { Stall }

pub fn rolled(text: Str) -> Roll { Roll.parse(text) else panic("that isn't a roll") }

pub fn words(text: Str) -> List<Word> {
  text.words().list().map(word => Word.of(word) else panic("that isn't a word"))
}

// PATENT is PA(TEN)T or P(AT)ENT, but POTENT can't do without PENT.
pub fn forked_stall() -> Stall {
  Stall {
    wrappers: words("PENT PAT CAT"),
    fillings: words("AT TEN OT HE"),
    orders: words("PATENT POTENT CHEAT"),
  }
}
