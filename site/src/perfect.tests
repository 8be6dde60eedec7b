import test_tabs { css, wait }
import ./player {
  cook, is_perfect, meals, notes, open_quiet_tab, pencil, said, serve_monday, starred_days, stock,
}

with test_tabs

test "a harmless roll for the stork doesn't spoil a night, and its star is for good" {
  tab = open_quiet_tab("/?night=7")
  cook(tab, "WA(SHIN)G")
  expect said(tab).ends_with("The stork gets it.")
  cook(tab, "S(HALL)OW SOR(BE)T S(INK)ING HOS(TAG)E BA(KIN)G M(ALL)ET STA(GIN)G S(WE)ET")
  wait(2s)
  expect tab.is_visible("You took USh 24,000 of a possible 24,000.") and is_perfect(tab)
  tab.click("Start over")
  cook(tab, "S(ORB)ET")
  tab.click("Close early")
  expect tab.has_text(css(".verdict"), "Roll 1, ORB in SET,") and not is_perfect(tab)
  expect starred_days(tab) == ["Sunday"]
  tab.visit("/?night=1")
  tab.click("Hint, Okello, for 500 shillings")
  serve_monday(tab)
  expect tab.texts(css(".takings")) == ["USh 8,500"] and starred_days(tab) == ["Sunday"]
}

test "nor does closing early, starting over or a roll that comes undone" {
  tab = open_quiet_tab("/")
  cook(tab, "P(TEN)AT")
  tab.click("Close early")
  expect not is_perfect(tab)
  tab.click(each("Open up again", "Start over"))
  serve_monday(tab)
  expect is_perfect(tab)
  tab.reload()
  expect is_perfect(tab)
}

test "a hint spoils a night, and so does seeing the solution" {
  (looks, takings) = each((false, "8,500"), (true, "6,000"))
  tab = open_quiet_tab("/")
  if looks {
    tab.click("Close early")
    tab.click(css("summary"))
    tab.click("Start over")
  } else {
    tab.click("Hint, Okello, for 500 shillings")
  }

  serve_monday(tab)
  expect tab.is_visible("You took USh {takings} of a possible 9,000.") and not is_perfect(tab)
  expect starred_days(tab) == []
}

test "going back, starting over and reloading don't forgive a fatal roll" {
  tab = open_quiet_tab("/")
  cook(tab, "PA(IN)T")
  tab.click("Close early")
  tab.click(each("Go back to before roll 1", "Start over"))
  if each(false, true) { tab.reload() }
  serve_monday(tab)
  expect tab.is_visible("You took USh 9,000 of a possible 9,000.") and not is_perfect(tab)
  expect starred_days(tab) == []
}

test "a fatal roll that another tab saved counts, even in a tab that slept through it" {
  tab = open_quiet_tab("/")
  cook(tab, "PA(TEN)T PO(IN)T")
  save = `{"entries":[{"night":1,"moves":{"has_had_fatal_roll":true}}]}`
  tab.store(:local, "ledger", save, is_heard: false)
  cook(tab, "L(ION)ESS")
  wait(2s)
  expect tab.is_visible("Everyone ate!") and not is_perfect(tab) and starred_days(tab) == []
}

test "before the review, a fatal roll shows just as the right one would" {
  screens = ["H(EAT)ER", "HE(ATE)R"].map(roll => {
    tab = open_quiet_tab("/?night=2")
    tab.store(:local, "ledger", "\{\}")
    cook(tab, roll)
    wait(2s)
    tab.click("Tuesday, week 1")
    shown = (tab.texts(css("header, .queue, .stove, dialog")), tab.count(css(".night-star")))
    tab.close()
    shown
  })

  expect screens[0] == screens[1]
}

test "another tab's fatal roll doesn't give itself away by emptying this one's pan" {
  first = open_quiet_tab("/?night=2")
  second = open_quiet_tab("/?night=2")
  first.set_storage_full(true)
  cook(first, "L(AT)ENT")
  first.click("PER chapati")
  first.set_storage_full(false)
  cook(second, each("H(EAT)ER", "HE(ATE)R"))
  expect said(first) == "Now pick an omelet to go inside."
}

test "a night keeps its star, though a later evening with a hint isn't perfect" {
  tab = open_quiet_tab("/")
  serve_monday(tab)
  tab.click("Start over")
  tab.click("Hint, Okello, for 500 shillings")
  serve_monday(tab)
  tab.reload()
  expect tab.is_visible("Everyone ate!") and not is_perfect(tab) and starred_days(tab) == ["Monday"]
}

test "of two tabs, the notes go with the rolls that are kept, and a fatal roll counts" {
  first = open_quiet_tab("/?night=1")
  second = open_quiet_tab("/?night=1")
  first.set_storage_full(true)
  cook(first, "PA(IN)T")
  first.set_storage_full(false)
  pencil(second, "PA(TEN)T", "Nakato")
  expect notes(second) == "Nakato PATENT"
  first.click("Close early")
  first.click("Go back to before roll 1")
  for tab in [first, second] {
    expect notes(tab) == "" and meals(tab) == [] and stock(tab) == "LESS PAT POT / IN ION TEN"
  }

  serve_monday(second)
  expect second.is_visible("You took USh 9,000 of a possible 9,000.")
  expect not is_perfect(second) and starred_days(second) == []
}

test "a star from either tab counts, whichever saves last" {
  first = open_quiet_tab("/?night=1")
  second = open_quiet_tab("/?night=1")
  first.set_storage_full(true)
  serve_monday(first)
  cook(second, "PA(IN)T")
  first.set_storage_full(false)
  if each(false, true) { first.click("Start over") }
  second.click("Close early")
  first.click("Start over")
  for tab in [first, second] {
    tab.reload()
    expect starred_days(tab) == ["Monday"]
  }
}
