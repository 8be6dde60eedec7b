import ./evening { Evening }
import ./menu { read_words }
import ./roll { Roll, Word }
import ./stall { Stall }

pub const winning_monday = "PA(TEN)T L(ION)ESS PO(IN)T"
pub const winning_tuesday = "H(EAT)ER P(ITCH)ER L(AT)ENT MAN(ATE)E"

pub fn rolled(text: Str) -> Roll { Roll.parse(text) else panic("that isn't a roll") }

// PATENT is PA(TEN)T or P(AT)ENT, but POTENT can't do without PENT.
pub fn forked_stall() -> Stall {
  Stall {
    wrappers: read_words("PENT PAT CAT"),
    fillings: read_words("AT TEN OT HE"),
    orders: read_words("PATENT POTENT CHEAT"),
  }
}

// Opens the stall, and makes rolls such as "PA(TEN)T C(HE)AT".
pub fn played(stall: Stall, rolls: Str) -> Evening {
  var evening = Evening.open(stall) else panic("that stall can't open")
  for text in rolls.words() {
    if not evening.make(rolled(text)) { panic("that roll was refused") }
  }

  evening
}
