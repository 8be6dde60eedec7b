import ./evening { Evening }
import ./helpers { rolled }
import ./menu

expect weekday(1) == :monday and weekday(7) == :sunday and weekday(9) == :tuesday
expect stall_for(2).traps() == [rolled("HE(ATE)R")]

test "each night of the first week opens, and has a clue for each order" {
  stall = stall_for(each(1..=7))
  expect Evening.open(stall) is not none
  expect stall.orders.all(order => menu.clue_for(order).size > 0)
}

test "the traps multiply through the first week" {
  expect [1, 2, 3, 4, 5, 6, 7].map(night => stall_for(night).traps().size) == [0, 1, 1, 2, 3, 3, 4]
}

test "every invented night opens, with its weekday's crowd and traps" {
  set_time_limit(120s)
  night = each(8..=weeks * 7)
  stall = stall_for(night)
  expect Evening.open(stall) is not none
  expect stall.orders.size == weekday(night).customers
  expect stall.traps().size >= weekday(night).forks
  expect crowd.strays(stall).size >= 3
}

test "a night is the same each time, and differs from the next week's" {
  expect stall_for(14) == stall_for(14) and stall_for(14).orders != stall_for(21).orders
}
