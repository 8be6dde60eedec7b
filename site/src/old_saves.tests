// Saves that earlier versions of the game wrote. Their nights are typed out, so that they stay as
// they were when today's code changes.
import test_tabs { css, wait }
import ./helpers { winning_tuesday }
import ./player {
  cook, damage_message, is_perfect, meals, notes, open_quiet_tab, open_saved_tab, serve_monday,
  serve_tuesday, standings, stock, week_of_stars, why_no_star,
}
import ./samples { changed, save_of }

with test_tabs

// These are from before stars: a won Monday, and Tuesday after the fatal HE(ATE)R.
const old_monday = `{"night":1,"moves":{"rolls":[{"wrapper":"PAT","filling":"TEN","opening":2},{"wrapper":"LESS","filling":"ION","opening":1},{"wrapper":"POT","filling":"IN","opening":2}],"hinted":[],"has_closed_early":false},"best":9000}`
const old_tuesday = `{"night":2,"moves":{"rolls":[{"wrapper":"HER","filling":"ATE","opening":2}],"hinted":[],"has_closed_early":false}}`

// This is the same Tuesday, as the version that had only full stars saved it.
const spoiled_tuesday = `{"night":2,"moves":{"rolls":[{"wrapper":"HER","filling":"ATE","opening":2}],"hinted":[],"has_closed_early":false,"notes":[],"has_had_fatal_roll":true},"has_star":false}`

fn old_save(entries: [Str]) -> Text { save_of(entries, last_night: 1) }

test "a save from the first version still resumes on an invented night" {
  friday = `{"night":40,"moves":{"rolls":[{"wrapper":"LENT","filling":"AM","opening":1}],"hinted":["DOUSE"],"has_closed_early":false},"best":20500}`
  tab = open_saved_tab(save_of([friday], last_night: 40), address: "/")
  expect stock(tab) == "DOE PATE PER PRIME RED REED RING / AT FIN FINE LAST RIM SIGN US"
  expect tab.texts(css(".meal, .hint")) == ["", "", "LAMENT", "", "D···E", "", ""]
  tab.click("Friday, week 6")
  expect tab.texts(css(".standing"))[4] == "Everyone ate · USh 20,500"
}

test "a best from the version that refunded hints rises with a better evening" {
  tab = open_saved_tab(`{"entries":[{"night":1,"moves":{},"best":8500}]}`)
  expect standings(tab)[0] == "Everyone ate · USh 8,500"
  serve_monday(tab)
  expect standings(tab)[0] == "Everyone ate · USh 9,000"
}

test "a best from when the solution was free outlasts paying for it" {
  tab = open_saved_tab(old_save([old_monday]))
  expect tab.is_visible("You took USh 9,000 of a possible 9,000.")
  tab.click("Start over")
  tab.click("Close early")
  tab.click("Show a way to serve everyone −3,000")
  tab.click("Start over")
  serve_monday(tab)
  expect tab.is_visible("You took USh 6,000 of a possible 9,000.")
  expect standings(tab)[0] == "Everyone ate · USh 9,000"
}

test "a win that was saved before stars, or before empty stars, opens with no message" {
  starred_monday = changed(
    old_monday,
    `},"best":9000`,
    `,"notes":[],"has_had_fatal_roll":false},"best":9000,"has_star":true`,
  )

  tab = open_saved_tab(old_save([each(old_monday[..], starred_monday[..])]))
  expect not tab.is_visible(damage_message) and week_of_stars(tab) == "★☆☆☆☆☆☆"
}

test "a save from before stars is judged by the rolls that it holds" {
  tab = open_saved_tab(old_save([old_monday, old_tuesday]))
  expect is_perfect(tab) and week_of_stars(tab) == "★☆☆☆☆☆☆"
  tab.click("Start over")
  tab.reload()
  expect notes(tab) == "" and week_of_stars(tab) == "★☆☆☆☆☆☆"
  tab.visit("/?night=2")
  expect notes(tab) == "" and meals(tab) == ["HEATER"]
  tab.click("Close early")
  tab.click("Go back to before roll 1")
  serve_tuesday(tab)
  expect tab.is_visible("You took USh 12,000 of a possible 12,000.") and not is_perfect(tab)
  expect week_of_stars(tab) == "★-☆☆☆☆☆"
}

test "a save from before stars can still earn one, unless a fatal roll has shut the stall" {
  monday = `{"night":1,"moves":{"rolls":[{"wrapper":"PAT","filling":"TEN","opening":2}],"hinted":[],"has_closed_early":false}}`
  tuesday = `{"night":2,"moves":{"rolls":[{"wrapper":"HER","filling":"ATE","opening":2},{"wrapper":"PER","filling":"ITCH","opening":1},{"wrapper":"LENT","filling":"AT","opening":1}],"hinted":[],"has_closed_early":false}}`
  tab = open_saved_tab(old_save([monday, tuesday]))
  expect not tab.is_visible(damage_message) and week_of_stars(tab) == "☆-☆☆☆☆☆"
  cook(tab, "L(ION)ESS PO(IN)T")
  wait(2s)
  expect is_perfect(tab)
  tab.click("Open on Tuesday")
  tab.click("Go back to before roll 1")
  serve_tuesday(tab)
  expect tab.texts(css(".takings")) == ["USh 12,000"]
  expect why_no_star(tab) == "No star: an earlier roll ran the stock short."
}

test "an old win has its star without being opened, unless it had a hint or was started over" {
  hinted = changed(old_monday, `"hinted":[]`, `"hinted":["POINT"]`)
  started_over = `{"night":1,"moves":{},"best":9000}`
  (monday, star) = each((old_monday[..], "★"), (hinted[..], "-"), (started_over, "☆"))
  tab = open_saved_tab(old_save([monday]))
  tab.visit("/?night=2")
  cook(tab, "L(AT)ENT")
  tab.reload()
  expect week_of_stars(tab) == "{star}☆☆☆☆☆☆" and standings(tab)[0] == "Everyone ate · USh 9,000"
}

test "an old save's night is judged before a tab that slept through it replaces its rolls" {
  paint = `{"night":1,"moves":{"rolls":[{"wrapper":"PAT","filling":"IN","opening":2}]}}`
  (monday, before_review, at_review) = each((old_monday[..], "★", "★"), (paint, "☆", "-"))
  tab = open_quiet_tab("/?night=1")
  tab.store(:local, "ledger", old_save([monday]), is_heard: false)
  cook(tab, "L(ION)ESS")
  expect week_of_stars(tab) == "{before_review}☆☆☆☆☆☆"
  cook(tab, "PA(TEN)T PO(IN)T")
  expect week_of_stars(tab) == "{before_review}☆☆☆☆☆☆"
  wait(2s)
  expect week_of_stars(tab) == "{at_review}☆☆☆☆☆☆"
}

test "an old win with no star, hint or fatal roll on record has its star to play for" {
  tuesday = `{"night":2,"moves":{},"best":12000}`
  wednesday = `{"night":3,"moves":{"hinted":["TITAN"]}}`
  tab = open_saved_tab(old_save([old_monday, tuesday, wednesday]))
  expect week_of_stars(tab) == "★☆-☆☆☆☆"
  tab.visit("/?night=2")
  cook(tab, winning_tuesday)
  expect week_of_stars(tab) == "★★-☆☆☆☆"
}

test "an old save's fatal roll leaves the star until its review" {
  tab = open_saved_tab(old_save([each(old_tuesday, spoiled_tuesday)]))
  expect week_of_stars(tab) == "☆☆☆☆☆☆☆"
  tab.visit("/?night=2")
  cook(tab, "L(AT)ENT")
  expect meals(tab) == ["HEATER", "LATENT"] and week_of_stars(tab) == "☆☆☆☆☆☆☆"
  tab.click("Close early")
  expect week_of_stars(tab) == "☆-☆☆☆☆☆"
}

test "an old save that's at the review of a fatal roll has no star, then or afterward" {
  tuesday = changed(each(old_tuesday, spoiled_tuesday), `early":false`, `early":true`)
  tab = open_saved_tab(old_save([tuesday]))
  expect week_of_stars(tab) == "☆-☆☆☆☆☆"
  tab.visit("/?night=2")
  tab.click("Go back to before roll 1")
  tab.reload()
  expect week_of_stars(tab) == "☆-☆☆☆☆☆"
}

test "nor has one whose fatal roll was taken back, even once another is made" {
  tuesday = changed(spoiled_tuesday, `{"wrapper":"HER","filling":"ATE","opening":2}`, "")
  tab = open_saved_tab(old_save([tuesday]))
  expect week_of_stars(tab) == "☆-☆☆☆☆☆"
  tab.visit("/?night=2")
  tab.set_storage_full(each(false, true))
  cook(tab, "HE(ATE)R")
  expect meals(tab) == ["HEATER"] and week_of_stars(tab) == "☆-☆☆☆☆☆"
  tab.reload()
  expect week_of_stars(tab) == "☆-☆☆☆☆☆"
}
