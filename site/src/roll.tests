import ./helpers { rolled }

expect Roll { wrapper: "PAT", filling: "TEN", opening: 2 }.word() == "PATENT"
expect Roll { wrapper: "PAT", filling: "TEN", opening: 1 }.word() == "PTENAT"
expect Roll.parse("PA(TEN)T") == Roll { wrapper: "PAT", filling: "TEN", opening: 2 }

test "a filling can't hang out of either end, or be missing" {
  expect Roll.parse(each("(TEN)PAT", "PAT(TEN)", "PA()T", "PATENT", "PA(TEN", "pa(ten)t")) is none
}

test "rolls compete for a wrapper or a filling, and those are separate stocks" {
  expect rolled("PA(TEN)T").competes_with(rolled("MAR(TEN)S"))
  expect rolled("PA(TEN)T").competes_with(rolled("PA(IN)T"))
  expect not rolled("PA(TEN)T").competes_with(rolled("TE(NO)N"))
}
