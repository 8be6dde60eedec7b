import ./evening { Evening }
import ./helpers { rolled }
import ./menu

expect weekday(1) == "Monday" and weekday(7) == "Sunday"
expect stall_for(2).traps() == [rolled("HE(ATE)R")]

test "each night of the first week opens, and has a clue for each order" {
  stall = stall_for(each(1..=7))
  expect Evening.open(stall) is not none
  expect stall.orders.all(order => menu.clue_for(order).size > 0)
}

test "the traps multiply through the first week" {
  expect [1, 2, 3, 4, 5, 6, 7].map(night => stall_for(night).traps().size) == [0, 1, 1, 2, 3, 3, 4]
}
