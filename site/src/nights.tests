import crc
import ./evening { Evening }
import ./game { Game }
import ./helpers { rolled }
import ./menu

expect weekday(1) == :monday and weekday(7) == :sunday and weekday(9) == :tuesday
expect stall_for(2).traps() == [rolled("HE(ATE)R")]

test "each night of the first week opens, and has a clue for each order" {
  stall = stall_for(each(1..=7))
  expect Evening.open(stall) is not none
  expect stall.orders.all(order => menu.clue_for(order).size > 0)
}

test "the traps multiply through the first week" {
  expect [1, 2, 3, 4, 5, 6, 7].map(night => stall_for(night).traps().size) == [0, 1, 1, 2, 3, 3, 4]
}

test "every invented night opens, with its weekday's crowd and traps" {
  set_time_limit(120s)
  night = each(8..=weeks * 7)
  stall = stall_for(night)
  expect Evening.open(stall) is not none
  expect stall.orders.size == weekday(night).customers
  expect stall.traps().size >= weekday(night).forks
  expect crowd.strays(stall).size >= 3
}

test "on every night, each customer has a clue, and nobody queues twice" {
  set_time_limit(120s)
  customers = Game(each(1..=weeks * 7)).customers()
  expect customers.all(customer => menu.clue_for(customer.order).size > 0)
  expect Set.of(customers.map(customer => customer.person)).size == customers.size
}

test "a night is the same each time, and differs from the next week's" {
  expect stall_for(14) == stall_for(14) and stall_for(14).orders != stall_for(21).orders
}

// Returns all that a link or a save relies on: the stock, the queue in its order, and the rolls
// that go to the stork.
fn describe(night: Night) -> List<Text> {
  stall = stall_for(night)
  strays = crowd.strays(stall).map(roll => roll.word()).sorted()
  [stall.wrappers.join(" "), stall.fillings.join(" "), stall.orders.join(" "), strays.join(" ")]
}

test "night 40 is the puzzle that was published" {
  expect describe(40) == [
    "DOE LENT PATE PER PRIME RED REED RING",
    "AM AT FIN FINE LAST RIM SIGN US",
    "RESIGNED REFINED LAMENT RATING DOUSE PLASTER PRIMATE",
    "LATENT PATER PRIMER RATED REAMED REUSED",
  ]
}

// A checksum of each week as it was published. If one no longer matches, the generator, the word
// list or `random` has changed that week's puzzles. Shared links would then open other puzzles, and
// players would lose their saved rolls, so don't just copy in the new number.
const published_weeks: List<u32> = [
  0xddbb3843, 0xf5db04c9, 0x5169b5f4, 0xc66893b8, 0x392555d0, 0xa318fd59, 0xdf0837e5, 0x0ab4f85f,
  0x632602ba, 0x88be3201, 0x3d4dfe73, 0xa2f14d25, 0xd6be2805, 0x4862182a, 0x015fb07a, 0x797062f6,
  0xfb28a263, 0xc9c53a31, 0x0240a005, 0x14c5545b, 0xa76b6f39, 0x3b8b0cda, 0x8123ed53, 0x13467be5,
  0x7b9f11d8, 0xc3a314e6, 0xee99a7f3, 0xf41aabc3, 0x76987e63, 0x7a5768a6, 0x755dd407, 0x2291dd13,
  0x5c0bab1c, 0x6ce8d5c9, 0xa882179a, 0x0308cb58, 0xc2f66bfd, 0xa76bd140, 0x98a090cc, 0x200c6d50,
  0xdc4ad286, 0x680c93df, 0xb9c240b2, 0xfae56fd1, 0x1de40d45, 0x65fdcfca, 0x630099d0, 0x8ae29bb5,
  0x7145ff61, 0x9b92b4a9, 0x66fd832f, 0xaf8acb91,
]

test "every week has the puzzles that were published" {
  set_time_limit(120s)
  number = each(1..=weeks)
  var text = ""
  for night in number * 7 - 6..=number * 7 { text.add("{describe(night).join(" / ")}\n") }
  expect crc.crc32(0, text) == published_weeks[number - 1]
}

expect published_weeks.size == weeks
