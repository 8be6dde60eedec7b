// What the page saves, and how it copes with full storage and other tabs.
import test_tabs { css, open_tab, role }
import ./player {
  cook, damage_message, meals, notes, open_quiet_tab, open_saved_tab, pencil, said, saving_warning,
  serve_monday, standings, stock, tonights_star,
}
import ./samples { entry, save_of }

with test_tabs

test "a night is saved as exactly this text, and comes back from it" {
  save = `{"last_night":2,"entries":[{"night":2,"moves":{"rolls":[{"wrapper":"HER","filling":"ATE","opening":2}],"hinted":["LATENT"],"has_closed_early":true,"notes":[[3,{"wrapper":"MANE","filling":"ATE","opening":3}]],"has_had_fatal_roll":true},"has_star":false,"has_reviewed_fatal_roll":true}]}`
  played = open_quiet_tab("/?night=2")
  pencil(played, "MAN(ATE)E", "Akello")
  played.click("Hint, Musa, for 500 shillings")
  cook(played, "HE(ATE)R")
  played.click("Close early")
  expect played.stored(:local, "ledger") == save
  played.close()

  tab = open_saved_tab(save, address: "/")
  expect tab.is_visible("Tuesday, week 1") and not tab.is_visible(damage_message)
  expect tonights_star(tab) == "-" and tab.has_text(css(".verdict"), "Roll 1, ATE in HER,")
  expect tab.texts(css("summary")) == ["Show a way to serve everyone −2,500"]
  tab.click("Go back to before roll 1")
  expect notes(tab) == "Akello MANATEE" and tab.texts(css(".hint")) == ["", "", "L····T", ""]
}

test "a reload keeps the rolls, the hints and a closed stall" {
  tab = open_tab("/")
  cook(tab, "PA(TEN)T")
  tab.reload()
  expect stock(tab) == "LESS POT / IN ION"
  tab.click("Hint, Okello, for 500 shillings")
  tab.reload()
  expect tab.texts(css(".hint")) == ["L·····S", ""]
  tab.click("Close early")
  tab.reload()
  expect tab.is_visible("2 customers went hungry")
}

test "a reload stays on this tab's night, though another tab has played since" {
  tab = open_quiet_tab("/")
  cook(tab, "PA(TEN)T")
  tab.click("POT chapati")
  cook(open_tab("/?night=2"), "L(AT)ENT")
  expect tab.is_focused("POT chapati") and said(tab) == "Now pick an omelet to go inside."
  tab.reload()
  expect stock(tab) == "LESS POT / IN ION"
}

test "two tabs can't both use one ingredient" {
  first = open_tab("/")
  second = open_tab("/")
  second.click("POT chapati")
  second.click("TEN omelet")
  second.click("Open between PO and T")
  cook(first, "PA(TEN)T")
  expect stock(second) == "LESS POT / IN ION" and second.is_disabled("Roll it")
  cook(second, "PO(IN)T")
  expect stock(first) == "LESS / ION"
}

test "a solution that full storage couldn't save is shown, and a reload forgets it" {
  tab = open_quiet_tab("/")
  tab.click("Close early")
  expect tab.is_visible("The pan stayed empty.")
  tab.set_storage_full(true)
  tab.click("Show a way to serve everyone −3,000")
  expect tab.texts(css("details .rolled")) == ["PATENT", "LIONESS", "POINT"]
  expect tab.is_visible(saving_warning) and tonights_star(tab) == "-"
  tab.reload()
  expect tab.texts(css("summary, details .rolled")) == ["Show a way to serve everyone −3,000"]
  expect tonights_star(tab) == "☆"
}

test "once there's room, a move saves the night before too" {
  tab = open_quiet_tab("/")
  tab.set_storage_full(true)
  serve_monday(tab)
  tab.click("Open on Tuesday")
  expect tab.has_text(role(:alert), saving_warning)
  tab.set_storage_full(false)
  cook(tab, "L(AT)ENT")
  expect tab.count(role(:alert)) == 0
  tab.reload()
  expect meals(tab) == ["LATENT"] and standings(tab)[0] == "Everyone ate · USh 9,000"
}

test "once there's room, a tab saves again, though another has saved meanwhile" {
  first = open_quiet_tab(each("/?night=1", "/"))
  second = open_quiet_tab("/?night=2")
  first.set_storage_full(true)
  cook(first, "PA(TEN)T")
  expect first.count(role(:alert)) == 1
  first.set_storage_full(false)
  cook(second, "L(AT)ENT")
  cook(first, "L(ION)ESS PO(IN)T")
  expect first.count(role(:alert)) == 0
  first.reload()
  second.reload()
  expect standings(first)[0] == "Everyone ate · USh 9,000" and meals(second) == ["LATENT"]
  expect first.texts(css(".closing h2")) == ["Everyone ate!"]
}

test "a tab that slept through another's save keeps its own roll, and takes the other's hints" {
  tab = open_quiet_tab("/")
  cook(tab, "PA(TEN)T PO(IN)T")
  save = save_of([entry(1, hinted: "LIONESS"), entry(2, best: 12000)])
  tab.store(:local, "ledger", save, is_heard: false)
  cook(tab, "L(ION)ESS")
  for _ in 0..2 {
    expect meals(tab) == ["PATENT", "LIONESS", "POINT"]
    expect tab.texts(css(".takings")) == ["USh 8,500"]
    expect standings(tab)[..2] == ["Everyone ate · USh 8,500", "Everyone ate · USh 12,000"]
    tab.reload()
  }
}

test "once there's room, the warning goes, even if the sound was switched meanwhile" {
  tab = open_tab("/")
  tab.set_storage_full(true)
  tab.click("Sound")
  cook(tab, "PA(TEN)T")
  tab.set_storage_full(false)
  cook(tab, "PO(IN)T")
  expect tab.count(role(:alert)) == 0
  tab.reload()
  expect meals(tab) == ["PATENT", "POINT"] and tab.attribute("Sound", "aria-pressed") == "false"
}
