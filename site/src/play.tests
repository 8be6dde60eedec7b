import test_tabs { role }
import ./player { cook, meals, open_quiet_tab, serve_monday, standings }

with test_tabs

test "once there's room, a move saves the night before too" {
  tab = open_quiet_tab("/")
  tab.set_storage_full(true)
  serve_monday(tab)
  tab.click("Open on Tuesday")
  expect tab.has_text(role(:alert), "Your changes couldn't be saved on this device.")
  tab.set_storage_full(false)
  cook(tab, "L(AT)ENT")
  expect tab.count(role(:alert)) == 0
  tab.reload()
  expect meals(tab) == ["LATENT"] and standings(tab)[0] == "Everyone ate · USh 9,000"
}
