import test_tabs { css }
import ../player { cook, meals, open_quiet_tab, open_saved_tab, standings }

with test_tabs

const message = "Some saved progress couldn’t be read."

test "a night that can't be read is announced, until a move has been saved" {
  won = `{"night":2,"moves":{},"best":12000}`
  damaged = `{"night":3,"moves":{"hinted":["titan"]}}`
  tab = open_saved_tab(`{"entries":[` + "{won},{damaged}" + `]}`)
  expect tab.is_visible(message)
  expect standings(tab)[1..3] == ["Everyone ate · USh 12,000", "Fresh stock"]
  cook(tab, "PA(TEN)T")
  tab.reload()
  expect not tab.is_visible(message) and meals(tab) == ["PATENT"]
}

test "a save that can't be read at all is announced, and the message can be dismissed" {
  tab = open_saved_tab(each("not JSON", "", "[]", `{"entries":7}`))
  expect tab.is_visible(message)
  tab.click("Dismiss")
  expect not tab.is_visible(message)
  cook(tab, "PA(TEN)T")
  tab.reload()
  expect not tab.is_visible(message) and meals(tab) == ["PATENT"]
}

test "a first visit brings no message" { expect not open_quiet_tab("/").is_visible(message) }

test "a save whose nights can all be read brings no message" {
  entries = `"entries":[{"night":3,"moves":{"hinted":["TITAN"]},"best":14500}]`
  tab = open_saved_tab("\{\"last_night\":{each(3, -3)},{entries}\}")
  expect not tab.is_visible(message) and standings(tab)[2] == "Everyone ate · USh 14,500"
}

test "the message fits a phone, and covers nothing that the cook needs" {
  tab = open_saved_tab("not JSON")
  tab.resize(340, 700)
  tab.click("Hint, Nakato, for 500 shillings")
  cook(tab, "PA(TEN)T")
  tab.click("Close early")
  tab.click("Show a way to serve everyone −2,000")
  expect tab.is_visible(message) and not tab.overflows_horizontally(css("html"))
}
