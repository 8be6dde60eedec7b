import test_tabs { css, wait }
import ./player {
  cook, is_perfect, meals, notes, open_quiet_tab, open_saved_tab, pencil, said, serve_monday,
  standings, starred_days, stock, week_of_stars,
}

with test_tabs

test "a harmless roll for the stork doesn't spoil a night, and its star is for good" {
  tab = open_quiet_tab("/?night=7")
  cook(tab, "WA(SHIN)G")
  expect said(tab).ends_with("The stork gets it.")
  cook(tab, "S(HALL)OW SOR(BE)T S(INK)ING HOS(TAG)E BA(KIN)G M(ALL)ET STA(GIN)G S(WE)ET")
  wait(2s)
  expect tab.is_visible("You took USh 24,000 of a possible 24,000.") and is_perfect(tab)
  tab.click("Start over")
  cook(tab, "S(ORB)ET")
  tab.click("Close early")
  expect tab.has_text(css(".verdict"), "Roll 1, ORB in SET,") and not is_perfect(tab)
  expect starred_days(tab) == ["Sunday"]
  tab.visit("/?night=1")
  tab.click("Hint, Okello, for 500 shillings")
  serve_monday(tab)
  expect tab.texts(css(".takings")) == ["USh 8,500"] and starred_days(tab) == ["Sunday"]
}

test "nor does closing early, starting over or a roll that comes undone" {
  tab = open_quiet_tab("/")
  cook(tab, "P(TEN)AT")
  tab.click("Close early")
  expect not is_perfect(tab)
  tab.click(each("Open up again", "Start over"))
  serve_monday(tab)
  expect is_perfect(tab)
  tab.reload()
  expect is_perfect(tab)
}

test "a hint spoils a night, and so does seeing the solution" {
  (looks, takings) = each((false, "8,500"), (true, "6,000"))
  tab = open_quiet_tab("/")
  if looks {
    tab.click("Close early")
    tab.click(css("summary"))
    tab.click("Start over")
  } else {
    tab.click("Hint, Okello, for 500 shillings")
  }

  serve_monday(tab)
  expect tab.is_visible("You took USh {takings} of a possible 9,000.") and not is_perfect(tab)
  expect starred_days(tab) == []
}

test "going back, starting over and reloading don't forgive a fatal roll" {
  tab = open_quiet_tab("/")
  cook(tab, "PA(IN)T")
  tab.click("Close early")
  tab.click(each("Go back to before roll 1", "Start over"))
  if each(false, true) { tab.reload() }
  serve_monday(tab)
  expect tab.is_visible("You took USh 9,000 of a possible 9,000.") and not is_perfect(tab)
  expect starred_days(tab) == []
}

test "a fatal roll that another tab saved counts, even in a tab that slept through it" {
  tab = open_quiet_tab("/")
  cook(tab, "PA(TEN)T PO(IN)T")
  save = `{"entries":[{"night":1,"moves":{"has_had_fatal_roll":true}}]}`
  tab.store(:local, "ledger", save, is_heard: false)
  cook(tab, "L(ION)ESS")
  wait(2s)
  expect tab.is_visible("Everyone ate!") and not is_perfect(tab) and starred_days(tab) == []
}

test "before the review, a fatal roll shows just as the right one would" {
  screens = ["H(EAT)ER", "HE(ATE)R"].map(roll => {
    tab = open_quiet_tab("/?night=2")
    tab.store(:local, "ledger", "\{\}")
    cook(tab, roll)
    wait(2s)
    tab.click("Tuesday, week 1")
    shown = (tab.texts(css("header, .queue, .stove, dialog")), tab.count(css(".night-star")))
    tab.close()
    shown
  })

  expect screens[0] == screens[1]
}

test "another tab's fatal roll doesn't give itself away by emptying this one's pan" {
  first = open_quiet_tab("/?night=2")
  second = open_quiet_tab("/?night=2")
  first.set_storage_full(true)
  cook(first, "L(AT)ENT")
  first.click("PER chapati")
  first.set_storage_full(false)
  cook(second, each("H(EAT)ER", "HE(ATE)R"))
  expect said(first) == "Now pick an omelet to go inside."
}

test "a night keeps its star, though a later evening with a hint isn't perfect" {
  tab = open_quiet_tab("/")
  serve_monday(tab)
  tab.click("Start over")
  tab.click("Hint, Okello, for 500 shillings")
  serve_monday(tab)
  tab.reload()
  expect tab.is_visible("Everyone ate!") and not is_perfect(tab) and starred_days(tab) == ["Monday"]
}

test "of two tabs, the notes go with the rolls that are kept, and a fatal roll counts" {
  first = open_quiet_tab("/?night=1")
  second = open_quiet_tab("/?night=1")
  first.set_storage_full(true)
  cook(first, "PA(IN)T")
  first.set_storage_full(false)
  pencil(second, "PA(TEN)T", "Nakato")
  expect notes(second) == "Nakato PATENT"
  first.click("Close early")
  first.click("Go back to before roll 1")
  for tab in [first, second] {
    expect notes(tab) == "" and meals(tab) == [] and stock(tab) == "LESS PAT POT / IN ION TEN"
  }

  serve_monday(second)
  expect second.is_visible("You took USh 9,000 of a possible 9,000.")
  expect not is_perfect(second) and starred_days(second) == []
}

test "a star from either tab counts, whichever saves last" {
  first = open_quiet_tab("/?night=1")
  second = open_quiet_tab("/?night=1")
  first.set_storage_full(true)
  serve_monday(first)
  cook(second, "PA(IN)T")
  first.set_storage_full(false)
  if each(false, true) { first.click("Start over") }
  second.click("Close early")
  first.click("Start over")
  for tab in [first, second] {
    tab.reload()
    expect starred_days(tab) == ["Monday"]
  }
}

const old_monday = `{"night":1,"moves":{"rolls":[{"wrapper":"PAT","filling":"TEN","opening":2},{"wrapper":"LESS","filling":"ION","opening":1},{"wrapper":"POT","filling":"IN","opening":2}],"hinted":[],"has_closed_early":false},"best":9000}`
const old_tuesday = `{"night":2,"moves":{"rolls":[{"wrapper":"HER","filling":"ATE","opening":2}],"hinted":[],"has_closed_early":false}}`

fn old_save(entries: [Str]) -> Text { `{"last_night":1,"entries":[` + entries.join(",") + `]}` }

test "a save from before stars is judged by the rolls that it holds" {
  tab = open_saved_tab(old_save([old_monday, old_tuesday]))
  expect is_perfect(tab) and starred_days(tab) == ["Monday"]
  tab.click("Start over")
  tab.reload()
  expect notes(tab) == "" and starred_days(tab) == ["Monday"]
  tab.visit("/?night=2")
  expect notes(tab) == "" and meals(tab) == ["HEATER"]
  tab.click("Close early")
  tab.click("Go back to before roll 1")
  cook(tab, "H(EAT)ER P(ITCH)ER L(AT)ENT MAN(ATE)E")
  wait(2s)
  expect tab.is_visible("You took USh 12,000 of a possible 12,000.") and not is_perfect(tab)
  expect starred_days(tab) == ["Monday"]
}

test "an old win has its star without being opened, unless it had a hint or was started over" {
  hinted = old_monday.replace(`"hinted":[]`, `"hinted":["POINT"]`)
  started_over = `{"night":1,"moves":{},"best":9000}`
  (monday, stars) = each((old_monday[..], 1), (hinted[..], 0), (started_over, 0))
  tab = open_saved_tab(old_save([monday]))
  tab.visit("/?night=2")
  cook(tab, "L(AT)ENT")
  tab.reload()
  expect starred_days(tab).size == stars and standings(tab)[0] == "Everyone ate · USh 9,000"
}

test "an old save's night is judged before a tab that slept through it replaces its rolls" {
  paint = `{"night":1,"moves":{"rolls":[{"wrapper":"PAT","filling":"IN","opening":2}]}}`
  (monday, stars) = each((old_monday[..], 1), (paint, 0))
  tab = open_quiet_tab("/?night=1")
  tab.store(:local, "ledger", old_save([monday]), is_heard: false)
  cook(tab, "L(ION)ESS")
  expect starred_days(tab).size == stars
  cook(tab, "PA(TEN)T PO(IN)T")
  expect starred_days(tab).size == stars
}

test "an old win with no star, hint or fatal roll on record has its star to play for" {
  tuesday = `{"night":2,"moves":{},"best":12000}`
  wednesday = `{"night":3,"moves":{"hinted":["TITAN"]}}`
  tab = open_saved_tab(old_save([old_monday, tuesday, wednesday]))
  expect week_of_stars(tab) == "★☆-☆☆☆☆"
  tab.visit("/?night=2")
  cook(tab, "H(EAT)ER P(ITCH)ER L(AT)ENT MAN(ATE)E")
  expect week_of_stars(tab) == "★★-☆☆☆☆"
}

// This is Tuesday after HE(ATE)R, as the version that had only full stars saved it.
const spoiled_tuesday = `{"night":2,"moves":{"rolls":[{"wrapper":"HER","filling":"ATE","opening":2}],"hinted":[],"has_closed_early":false,"notes":[],"has_had_fatal_roll":true},"has_star":false}`

test "an old save's fatal roll leaves the star until its review" {
  tab = open_saved_tab(old_save([each(old_tuesday, spoiled_tuesday)]))
  expect week_of_stars(tab) == "☆☆☆☆☆☆☆"
  tab.visit("/?night=2")
  cook(tab, "L(AT)ENT")
  expect meals(tab) == ["HEATER", "LATENT"] and week_of_stars(tab) == "☆☆☆☆☆☆☆"
  tab.click("Close early")
  expect week_of_stars(tab) == "☆-☆☆☆☆☆"
}

test "an old save that's at the review of a fatal roll has no star, then or afterward" {
  tuesday = each(old_tuesday, spoiled_tuesday).replace(`early":false`, `early":true`)
  tab = open_saved_tab(old_save([tuesday]))
  expect week_of_stars(tab) == "☆-☆☆☆☆☆"
  tab.visit("/?night=2")
  tab.click("Go back to before roll 1")
  tab.reload()
  expect week_of_stars(tab) == "☆-☆☆☆☆☆"
}

test "nor has one whose fatal roll was taken back, even once another is made" {
  tuesday = spoiled_tuesday.replace(`{"wrapper":"HER","filling":"ATE","opening":2}`, "")
  tab = open_saved_tab(old_save([tuesday]))
  expect week_of_stars(tab) == "☆-☆☆☆☆☆"
  tab.visit("/?night=2")
  tab.set_storage_full(each(false, true))
  cook(tab, "HE(ATE)R")
  expect meals(tab) == ["HEATER"] and week_of_stars(tab) == "☆-☆☆☆☆☆"
  tab.reload()
  expect week_of_stars(tab) == "☆-☆☆☆☆☆"
}
