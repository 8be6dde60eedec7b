import test_tabs { css, open_tab, role }
import ./player { cook, meals, open_quiet_tab, saving_warning, serve_monday, standings }
import ./samples { entry, save_of }

with test_tabs

test "once there's room, a move saves the night before too" {
  tab = open_quiet_tab("/")
  tab.set_storage_full(true)
  serve_monday(tab)
  tab.click("Open on Tuesday")
  expect tab.has_text(role(:alert), saving_warning)
  tab.set_storage_full(false)
  cook(tab, "L(AT)ENT")
  expect tab.count(role(:alert)) == 0
  tab.reload()
  expect meals(tab) == ["LATENT"] and standings(tab)[0] == "Everyone ate · USh 9,000"
}

test "once there's room, a tab saves again, though another has saved meanwhile" {
  first = open_quiet_tab(each("/?night=1", "/"))
  second = open_quiet_tab("/?night=2")
  first.set_storage_full(true)
  cook(first, "PA(TEN)T")
  expect first.count(role(:alert)) == 1
  first.set_storage_full(false)
  cook(second, "L(AT)ENT")
  cook(first, "L(ION)ESS PO(IN)T")
  expect first.count(role(:alert)) == 0
  first.reload()
  second.reload()
  expect standings(first)[0] == "Everyone ate · USh 9,000" and meals(second) == ["LATENT"]
  expect first.texts(css(".closing h2")) == ["Everyone ate!"]
}

test "a tab that slept through another's save keeps its own roll, and takes the other's hints" {
  tab = open_quiet_tab("/")
  cook(tab, "PA(TEN)T PO(IN)T")
  save = save_of([entry(1, hinted: "LIONESS"), entry(2, best: 12000)])
  tab.store(:local, "ledger", save, is_heard: false)
  cook(tab, "L(ION)ESS")
  for _ in 0..2 {
    expect meals(tab) == ["PATENT", "LIONESS", "POINT"]
    expect tab.texts(css(".takings")) == ["USh 8,500"]
    expect standings(tab)[..2] == ["Everyone ate · USh 8,500", "Everyone ate · USh 12,000"]
    tab.reload()
  }
}

test "once there's room, the warning goes, even if the sound was switched meanwhile" {
  tab = open_tab("/")
  tab.set_storage_full(true)
  tab.click("Sound")
  cook(tab, "PA(TEN)T")
  tab.set_storage_full(false)
  cook(tab, "PO(IN)T")
  expect tab.count(role(:alert)) == 0
  tab.reload()
  expect meals(tab) == ["PATENT", "POINT"] and tab.attribute("Sound", "aria-pressed") == "false"
}
