import ./helpers { forked_stall, rolled }
import ./menu { read_words }

expect forked_stall().ways_to_make("PATENT") == [rolled("P(AT)ENT"), rolled("PA(TEN)T")]

test "the search backs out of a roll that would starve a later customer" {
  plan = forked_stall().find_plan() else []
  expect plan == [rolled("PA(TEN)T"), rolled("P(OT)ENT"), rolled("C(HE)AT")]
  expect forked_stall().after([rolled("P(AT)ENT")]).find_plan() is none
}

test "a roll that nobody ordered still uses up its ingredients" {
  expect forked_stall().after([rolled("C(AT)AT")]) == Stall {
    wrappers: read_words("PENT PAT"),
    fillings: read_words("TEN OT HE"),
    orders: read_words("PATENT POTENT CHEAT"),
  }
}

test "an empty queue needs no stock, and a customer needs some" {
  expect Stall { wrappers: [], fillings: [], orders: [] }.find_plan() is some([])
  expect Stall { wrappers: [], fillings: [], orders: read_words("PATENT") }.find_plan() is none
}
