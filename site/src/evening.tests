import ./helpers { forked_stall, played, rolled }
import ./menu { read_words }

test "a stall doesn't open if it's short of stock, or an order is unlisted or repeated" {
  orders = read_words(each("PATENT PAINT", "PTENAT", "PATENT PATENT"))
  expect Evening.open(Stall { ..forked_stall(), orders }) is none
}

test "a used wrapper, a used filling, a stranger and a non-word are all refused" {
  stall = Stall { ..forked_stall(), wrappers: read_words("PENT PAT CAT LENT") }
  var evening = played(stall, "P(AT)ENT")
  expect not evening.make(rolled(each("P(OT)ENT", "L(AT)ENT", "PA(IN)T", "P(TEN)AT")))
  expect evening.rolls == [rolled("P(AT)ENT")]
}

test "the fatal roll is named, even though it served someone and the evening went on" {
  expect played(forked_stall(), "P(AT)ENT C(HE)AT").first_fatal_roll() == 0
  expect played(forked_stall(), "C(HE)AT P(AT)ENT PA(TEN)T").first_fatal_roll() == 1
  expect played(forked_stall(), "PA(TEN)T C(HE)AT").first_fatal_roll() is none
  expect played(forked_stall(), "").first_fatal_roll() is none
}

test "wasting spare ingredients isn't fatal" {
  stall = Stall { ..forked_stall(), wrappers: read_words("PENT PAT CAT LENT") }
  expect played(stall, "L(AT)ENT").first_fatal_roll() is none
}

test "the evening goes on while anyone can be served" {
  expect not played(forked_stall(), "P(AT)ENT").is_over()
  expect played(forked_stall(), "P(AT)ENT C(HE)AT").is_over()
  expect played(forked_stall(), "PA(TEN)T C(HE)AT P(OT)ENT").is_over()
}
