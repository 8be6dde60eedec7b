// How a night's star is earned and lost, and where the page shows it.
import test_tabs { BrowserTab, css, role, wait }
import ../player {
  cook, is_perfect, meals, notes, open_quiet_tab, pencil, said, serve_monday, serve_tuesday,
  standings, stock, tonights_star, week_of_stars, why_no_star,
}
import ../samples { entry, save_of }

with test_tabs

test "every night has a star to play for, and one that's earned stays full" {
  tab = open_quiet_tab("/?night=364")
  expect week_of_stars(tab) == "☆☆☆☆☆☆☆"
  tab.visit("/?night=1")
  expect week_of_stars(tab) == "☆☆☆☆☆☆☆"
  serve_monday(tab)
  expect is_perfect(tab) and why_no_star(tab) == "" and week_of_stars(tab) == "★☆☆☆☆☆☆"
  tab.click("Start over")
  tab.click("Hint, Okello, for 500 shillings")
  serve_monday(tab)
  expect tab.is_visible("You took USh 8,500 of a possible 9,000.")
  expect not is_perfect(tab) and why_no_star(tab) == "" and week_of_stars(tab) == "★☆☆☆☆☆☆"
}

test "a night keeps its star, though a later evening with a hint isn't perfect" {
  tab = open_quiet_tab("/")
  serve_monday(tab)
  tab.click("Start over")
  tab.click("Hint, Okello, for 500 shillings")
  serve_monday(tab)
  tab.reload()
  expect tab.is_visible("Everyone ate!") and not is_perfect(tab) and week_of_stars(tab) == "★☆☆☆☆☆☆"
}

test "a harmless roll for the stork doesn't spoil a night, and its star is for good" {
  tab = open_quiet_tab("/?night=7")
  cook(tab, "WA(SHIN)G")
  expect said(tab).ends_with("The stork gets it.")
  cook(tab, "S(HALL)OW SOR(BE)T S(INK)ING HOS(TAG)E BA(KIN)G M(ALL)ET STA(GIN)G S(WE)ET")
  wait(2s)
  expect tab.is_visible("You took USh 24,000 of a possible 24,000.") and is_perfect(tab)
  tab.click("Start over")
  cook(tab, "S(ORB)ET")
  tab.click("Close early")
  expect tab.has_text(css(".verdict"), "Roll 1, ORB in SET,") and not is_perfect(tab)
  expect week_of_stars(tab) == "☆☆☆☆☆☆★"
  tab.visit("/?night=1")
  tab.click("Hint, Okello, for 500 shillings")
  serve_monday(tab)
  expect tab.texts(css(".takings")) == ["USh 8,500"] and week_of_stars(tab) == "-☆☆☆☆☆★"
}

test "nor does closing early, starting over or a roll that comes undone" {
  tab = open_quiet_tab("/")
  cook(tab, "P(TEN)AT")
  tab.click("Close early")
  expect not is_perfect(tab)
  tab.click(each("Open up again", "Start over"))
  serve_monday(tab)
  expect is_perfect(tab)
  tab.reload()
  expect is_perfect(tab)
}

test "a hint spoils a night, and so does seeing the solution" {
  (looks, takings) = each((false, "8,500"), (true, "6,000"))
  tab = open_quiet_tab("/")
  if looks {
    tab.click("Close early")
    tab.click(css("summary"))
    tab.click("Start over")
  } else {
    tab.click("Hint, Okello, for 500 shillings")
  }

  serve_monday(tab)
  expect tab.is_visible("You took USh {takings} of a possible 9,000.") and not is_perfect(tab)
  expect week_of_stars(tab) == "-☆☆☆☆☆☆"
}

test "going back, starting over and reloading don't forgive a fatal roll" {
  tab = open_quiet_tab("/")
  cook(tab, "PA(IN)T")
  tab.click("Close early")
  tab.click(each("Go back to before roll 1", "Start over"))
  if each(false, true) { tab.reload() }
  serve_monday(tab)
  expect tab.is_visible("You took USh 9,000 of a possible 9,000.") and not is_perfect(tab)
  expect week_of_stars(tab) == "-☆☆☆☆☆☆"
}

test "a hint takes the empty star at once, and only that night's" {
  tab = open_quiet_tab("/")
  tab.click("Hint, Okello, for 500 shillings")
  expect week_of_stars(tab) == "-☆☆☆☆☆☆" and standings(tab)[0] == "Fresh stock"
  tab.reload()
  expect week_of_stars(tab) == "-☆☆☆☆☆☆"
  serve_monday(tab)
  expect tab.is_visible("You took USh 8,500 of a possible 9,000.")
  expect why_no_star(tab) == "No star: you took a hint."
  tab.click("Open on Tuesday")
  expect week_of_stars(tab) == "-☆☆☆☆☆☆"
}

test "notes, a harmless roll, one that comes undone and closing early leave the star to play for" {
  tab = open_quiet_tab("/?night=7")
  pencil(tab, "S(WE)ET", "Namuli")
  expect week_of_stars(tab) == "☆☆☆☆☆☆☆"
  cook(tab, "WA(SHIN)G")
  expect said(tab).ends_with("The stork gets it.") and week_of_stars(tab) == "☆☆☆☆☆☆☆"
  cook(tab, "B(BE)AG")
  expect said(tab).contains("comes undone") and week_of_stars(tab) == "☆☆☆☆☆☆☆"
  tab.click("Close early")
  expect week_of_stars(tab) == "☆☆☆☆☆☆☆"
  tab.click("Open up again")
  expect week_of_stars(tab) == "☆☆☆☆☆☆☆"
}

test "a fatal roll takes the empty star at the review, for good" {
  tab = open_quiet_tab("/?night=2")
  cook(tab, "HE(ATE)R")
  tab.click("Close early")
  expect week_of_stars(tab) == "☆-☆☆☆☆☆" and why_no_star(tab) == ""
  tab.click(each("Go back to before roll 1", "Start over"))
  expect week_of_stars(tab) == "☆-☆☆☆☆☆"
  tab.reload()
  expect week_of_stars(tab) == "☆-☆☆☆☆☆"
  serve_tuesday(tab)
  expect tab.is_visible("You took USh 12,000 of a possible 12,000.")
  expect why_no_star(tab) == "No star: an earlier roll ran the stock short."
  expect week_of_stars(tab) == "☆-☆☆☆☆☆"
}

test "before the review, a fatal roll shows just as the right one would" {
  screens = ["H(EAT)ER", "HE(ATE)R"].map(roll => {
    tab = open_quiet_tab("/?night=2")
    tab.store(:local, "ledger", "\{\}")
    cook(tab, roll)
    wait(2s)
    tab.click("Tuesday, week 1")
    shown = (tab.texts(css("header, .queue, .stove, dialog")), tab.count(css(".night-star")))
    tab.close()
    shown
  })

  expect screens[0] == screens[1]
}

test "before the review, a fatal roll leaves the star, after a reload and from elsewhere too" {
  tab = open_quiet_tab("/?night=2")
  other = open_quiet_tab("/?night=2")
  cook(tab, "HE(ATE)R")
  wait(2s)
  expect week_of_stars(tab) == "☆☆☆☆☆☆☆" and week_of_stars(other) == "☆☆☆☆☆☆☆"
  tab.reload()
  expect week_of_stars(tab) == "☆☆☆☆☆☆☆"
  tab.visit("/?night=1")
  expect week_of_stars(tab) == "☆☆☆☆☆☆☆"
}

test "when a roll closes the stall, the star stays as it was until the review appears" {
  tab = open_quiet_tab("/?night=2")
  is_planned = each(false, true)
  for week in ["☆☆☆☆☆☆☆", "☆-☆☆☆☆☆"] {
    cook(tab, "HE(ATE)R P(ITCH)ER")
    if is_planned {
      pencil(tab, "L(AT)ENT", "Musa")
      tab.click("Cook the plan")
    } else {
      cook(tab, "L(AT)ENT")
    }

    expect tab.is_disabled("Close early") and week_of_stars(tab) == week
    expect tab.count(css(".closing")) == 0
    wait(2s)
    expect tab.is_visible("1 customer went hungry") and week_of_stars(tab) == "☆-☆☆☆☆☆"
    tab.click("Start over")
  }
}

test "leaving in the pause before a review loses the star, and the review waits on its night" {
  tab = open_quiet_tab("/?night=2")
  cook(tab, "HE(ATE)R P(ITCH)ER L(AT)ENT")
  tab.click("Tuesday, week 1")
  expect tab.count(css(".closing")) == 0
  tab.click(css(".day b", text: "Monday"))
  wait(2s)
  expect stock(tab) == "LESS PAT POT / IN ION TEN" and tab.count(css(".closing")) == 0
  expect standings(tab)[1] == "Started" and week_of_stars(tab) == "☆-☆☆☆☆☆"
  tab.click("Monday, week 1")
  tab.click(css(".day b", text: "Tuesday"))
  expect tab.is_visible("1 customer went hungry")
  expect tab.has_text(css(".verdict"), "Roll 1, ATE in HER,")
}

test "a hint doesn't wait for the last roll to be admired" {
  tab = open_quiet_tab("/")
  cook(tab, "PA(TEN)T")
  tab.click("Hint, Okello, for 500 shillings")
  expect tonights_star(tab) == "-"
}

test "a second fatal roll doesn't give itself away by bringing the star back" {
  tab = open_quiet_tab("/?night=2")
  cook(tab, "HE(ATE)R")
  tab.click("Close early")
  tab.click("Go back to before roll 1")
  cook(tab, "HE(ATE)R")
  expect week_of_stars(tab) == "☆-☆☆☆☆☆"
  tab.reload()
  expect week_of_stars(tab) == "☆-☆☆☆☆☆"
}

test "a fatal roll that another tab saved counts, even in a tab that slept through it" {
  tab = open_quiet_tab("/")
  cook(tab, "PA(TEN)T PO(IN)T")
  save = save_of([entry(1, has_had_fatal_roll: true)])
  tab.store(:local, "ledger", save, is_heard: false)
  cook(tab, "L(ION)ESS")
  wait(2s)
  expect tab.is_visible("Everyone ate!") and not is_perfect(tab) and week_of_stars(tab) == "-☆☆☆☆☆☆"
}

test "another tab's fatal roll doesn't give itself away by emptying this one's pan" {
  first = open_quiet_tab("/?night=2")
  second = open_quiet_tab("/?night=2")
  first.set_storage_full(true)
  cook(first, "L(AT)ENT")
  first.click("PER chapati")
  first.set_storage_full(false)
  cook(second, each("H(EAT)ER", "HE(ATE)R"))
  expect said(first) == "Now pick an omelet to go inside."
}

test "of two tabs, the notes go with the rolls that are kept, and a fatal roll counts" {
  first = open_quiet_tab("/?night=1")
  second = open_quiet_tab("/?night=1")
  first.set_storage_full(true)
  cook(first, "PA(IN)T")
  first.set_storage_full(false)
  pencil(second, "PA(TEN)T", "Nakato")
  expect notes(second) == "Nakato PATENT"
  first.click("Close early")
  first.click("Go back to before roll 1")
  for tab in [first, second] {
    expect notes(tab) == "" and meals(tab) == [] and stock(tab) == "LESS PAT POT / IN ION TEN"
  }

  serve_monday(second)
  expect second.is_visible("You took USh 9,000 of a possible 9,000.")
  expect not is_perfect(second) and week_of_stars(second) == "-☆☆☆☆☆☆"
}

test "a star from either tab counts, whichever saves last" {
  first = open_quiet_tab("/?night=1")
  second = open_quiet_tab("/?night=1")
  first.set_storage_full(true)
  serve_monday(first)
  cook(second, "PA(IN)T")
  first.set_storage_full(false)
  if each(false, true) { first.click("Start over") }
  second.click("Close early")
  first.click("Start over")
  for tab in [first, second] {
    tab.reload()
    expect week_of_stars(tab) == "★☆☆☆☆☆☆"
  }
}

test "another tab's fatal roll leaves the star until a review, though this tab's rolls replace it" {
  first = open_quiet_tab("/?night=2")
  second = open_quiet_tab("/?night=2")
  first.set_storage_full(true)
  cook(first, "L(AT)ENT")
  first.set_storage_full(false)
  cook(second, "HE(ATE)R")
  cook(first, "H(EAT)ER")
  for tab in [first, second] { expect week_of_stars(tab) == "☆☆☆☆☆☆☆" }
  cook(first, "P(ITCH)ER MAN(ATE)E")
  wait(2s)
  for tab in [first, second] {
    expect week_of_stars(tab) == "☆-☆☆☆☆☆"
    expect why_no_star(tab) == "No star: an earlier roll ran the stock short."
  }
}

test "showing the solution takes the star in both tabs" {
  first = open_quiet_tab("/?night=2")
  second = open_quiet_tab("/?night=2")
  first.click("Close early")
  first.click(css("summary", text: "Show a way to serve everyone −4,000"))
  for tab in [first, second] { expect week_of_stars(tab) == "☆-☆☆☆☆☆" }
  first.click("Open up again")
  serve_tuesday(first)
  expect first.is_visible("You took USh 8,000 of a possible 12,000.")
  for tab in [first, second] { expect why_no_star(tab) == "No star: you took a hint." }
}

test "the review names both a hint and a fatal roll" {
  tab = open_quiet_tab("/")
  cook(tab, "PA(IN)T")
  tab.click("Close early")
  tab.click(css("summary", text: "Show a way to serve everyone −3,000"))
  tab.click("Start over")
  serve_monday(tab)
  expect tab.is_visible("You took USh 6,000 of a possible 9,000.")
  expect why_no_star(tab) == "No star: you took a hint, and an earlier roll ran the stock short."
}

test "the star beside the takings has its name as a tooltip, for the pointer and the keyboard" {
  tab = open_quiet_tab("/")
  tab.hover(role(:img, "Star to play for"))
  wait(1s)
  expect tonights_star(tab) == "☆" and tab.texts(role(:tooltip)) == ["Star to play for"]
  serve_monday(tab)
  tab.press_in(css(".takings"), "tab")
  wait(1s)
  expect tonights_star(tab) == "★" and tab.texts(role(:tooltip)) == ["Perfect night"]
}
