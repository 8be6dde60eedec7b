import test_tabs { css, open_tab, wait }
import ../helpers { winning_monday, winning_tuesday }
import ../player { cook, open_quiet_tab, said, serve_monday, standings, stock, stork }
import ../samples { entry, save_of }

with test_tabs

test "the last roll is seen in the pan, and then the review opens" {
  tab = open_tab("/")
  cook(tab, "PO(IN)T PA(TEN)T L(ION)ESS")
  expect said(tab) == "LIONESS! “Webale,” says Okello."
  wait(2s)
  expect tab.is_visible("Everyone ate!")
  expect tab.texts(css(".recipe")) == ["IN in POT", "TEN in PAT", "ION in LESS"]
  expect tab.texts(css(".eater")) == ["Amina", "Nakato", "Okello"]
  expect tab.count(css(".fatal")) == 0
}

test "the review names the first fatal roll and not a later one, and can go back to it" {
  tab = open_tab("/")
  cook(tab, "LES(ION)S PA(IN)T")
  wait(2s)
  expect tab.is_visible("3 customers went hungry")
  expect tab.texts(css(".verdict, .reason")) == [
    "Roll 1, ION in LESS, was the first that made it impossible to serve everyone.",
    "Nobody was waiting for LESIONS. The LESS chapati could have fed Okello. The ION omelet could have fed Okello.",
  ]
  expect tab.texts(css(".fatal .rolled, .fatal .eater")) == ["LESIONS", "The stork"]
  tab.click("Go back to before roll 1")
  expect stock(tab) == "LESS PAT POT / IN ION TEN"
}

test "the solution and going back both keep the rolls that did no harm" {
  tab = open_tab("/")
  cook(tab, "L(ION)ESS PO(TEN)T")
  wait(2s)
  expect tab.texts(css(".hungry .name")) == ["Nakato", "Amina"]
  tab.click("Show a way to serve everyone −2,000")
  expect tab.texts(css("details .recipe")) == ["ION in LESS", "TEN in PAT", "IN in POT"]
  tab.click("Go back to before roll 2")
  expect stock(tab) == "PAT POT / IN TEN"
}

test "closing early blames no roll, and the stall can open again or start over" {
  tab = open_tab("/")
  cook(tab, "PA(TEN)T")
  tab.click("Close early")
  expect tab.is_visible("2 customers went hungry")
  expect tab.has_text(css(".verdict"), "No roll is to blame.")
  tab.click("Open up again")
  expect stock(tab) == "LESS POT / IN ION"
  tab.click("Close early")
  tab.click("Start over")
  expect stock(tab) == "LESS PAT POT / IN ION TEN"
  expect said(tab) == "Read the orders, then pick a chapati."
}

test "the right word, rolled the wrong way, is only named at closing time" {
  tab = open_tab("/?night=2")
  cook(tab, "L(AT)ENT HE(ATE)R")
  wait(2s)
  expect said(tab) == "HEATER! “Webale,” says Mugisha."
  cook(tab, "P(ITCH)ER")
  wait(2s)
  expect tab.texts(css(".closing h2, .verdict, .reason")) == [
    "1 customer went hungry",
    "Roll 2, ATE in HER, was the first that made it impossible to serve everyone.",
    "Mugisha did want HEATER, but there was another way to roll it. The ATE omelet could have fed Akello.",
  ]
  expect tab.texts(css(".fatal .recipe")) == ["ATE in HER"]
}

test "a word that's rolled twice feeds its customer once, and then the stork" {
  tab = open_tab("/?night=5")
  cook(tab, "D(ON)ATE DON(AT)E")
  tab.click("Close early")
  expect tab.texts(css(".eater")) == ["Namuli", "The stork"]
  expect tab.texts(css(".fatal .recipe, .takings")) == ["USh 3,000", "AT in DONE"]
}

test "leftovers can't be picked between the last roll and the review" {
  tab = open_tab("/?night=3")
  cook(tab, "SHE(ARE)D RES(OR)T T(IT)AN VER(IF)Y DR(EAR)Y")
  tab.click("ME chapati")
  tab.click("ROD omelet")
  expect said(tab).starts_with("DREARY!") and tab.is_disabled("Roll it")
}

test "going back and starting over both outlast a reload" {
  tab = open_tab("/")
  cook(tab, "L(ION)ESS PO(TEN)T")
  wait(2s)
  tab.click("Go back to before roll 2")
  tab.reload()
  expect stock(tab) == "PAT POT / IN TEN"
  tab.click("Close early")
  tab.click("Start over")
  tab.reload()
  expect stock(tab) == "LESS PAT POT / IN ION TEN"
}

test "going back keeps the hints and what they cost, even one bought after the fatal roll" {
  tab = open_tab("/")
  tab.click("Hint, Okello, for 500 shillings")
  cook(tab, "PO(TEN)T")
  tab.click("Hint, Amina, for 500 shillings")
  tab.click("Close early")
  tab.click("Go back to before roll 1")
  expect tab.texts(css(".hint")) == ["", "L·····S", "P···T"]
  tab.click("Close early")
  tab.click("Open up again")
  tab.reload()
  expect tab.texts(css(".hint")) == ["", "L·····S", "P···T"]
  cook(tab, winning_monday)
  expect tab.texts(css(".takings")) == ["USh 8,000"]
}

test "starting over keeps the hints, and what they cost" {
  tab = open_tab("/")
  tab.click("Hint, Okello, for 500 shillings")
  tab.click("Close early")
  tab.click("Start over")
  expect tab.texts(css(".hint")) == ["", "L·····S", ""]
  tab.reload()
  expect tab.texts(css(".hint")) == ["", "L·····S", ""]
  cook(tab, "L(ION)ESS")
  expect tab.texts(css(".takings")) == ["USh 2,500"]
}

test "a hint stays with its own night, even after everyone ate" {
  tab = open_quiet_tab("/")
  tab.click("Hint, Okello, for 500 shillings")
  serve_monday(tab)
  expect tab.is_visible("You took USh 8,500 of a possible 9,000.")
  tab.click("Start over")
  expect tab.texts(css(".hint")) == ["", "L·····S", ""]
  serve_monday(tab)
  expect tab.is_visible("You took USh 8,500 of a possible 9,000.")
  tab.click("Open on Tuesday")
  expect tab.texts(css(".hint")) == ["", "", "", ""]
}

test "the list numbers the rolls as the verdict does, and the stork counts only its own" {
  tab = open_tab("/")
  cook(tab, "L(ION)ESS PO(TEN)T")
  wait(2s)
  expect tab.has_text(css(".verdict"), "Roll 2, TEN in POT,")
  expect tab.texts(css(".fatal .turn, .fatal .recipe")) == ["2", "TEN in POT"]
  expect stork(tab) == "A marabou stork that has eaten 1 roll"
}

test "a solution is offered when one customer is left, and no roll is to blame" {
  tab = open_tab("/")
  cook(tab, "PO(IN)T PA(TEN)T")
  tab.click("Close early")
  tab.click("Show a way to serve everyone −1,000")
  expect tab.texts(css("details .rolled")) == ["POINT", "PATENT", "LIONESS"]
  expect tab.texts(css("details .eater")) == ["Amina", "Nakato", "Okello"]
}

test "no hint is offered between the last roll and the review" {
  tab = open_tab("/")
  cook(tab, "L(ION)ESS")
  expect tab.count(css(".ask")) == 2
  cook(tab, "PO(TEN)T")
  expect tab.count(css(".customer.waiting")) == 2 and tab.count(css(".ask")) == 0
}

test "asking for one night's solution doesn't give away another's" {
  tab = open_tab("/?night=2")
  tab.click("Close early")
  tab.visit("/?night=1")
  tab.click("Close early")
  tab.click("Show a way to serve everyone −3,000")
  expect tab.texts(css("details .rolled")) == ["PATENT", "LIONESS", "POINT"]
  tab.click("Monday, week 1")
  tab.click(css(".day b", text: "Tuesday"))
  expect tab.is_visible("4 customers went hungry")
  expect tab.texts(css("details .rolled")) == []
}

test "the solution takes every hint of everyone who's hungry" {
  tab = open_quiet_tab("/")
  tab.click("Close early")
  tab.click("Show a way to serve everyone −3,000")
  tab.click("Open up again")
  expect tab.texts(css(".hint")) == ["PATENT", "LIONESS", "POINT"] and tab.count(css(".ask")) == 0
  serve_monday(tab)
  expect tab.is_visible("You took USh 6,000 of a possible 9,000.")
  expect standings(tab)[0] == "Everyone ate · USh 6,000"
}

test "the solution costs only the hints that are left, and a reload hides it but keeps the charge" {
  tab = open_quiet_tab("/")
  cook(tab, "PA(TEN)T")
  tab.click("Hint, Okello, for 500 shillings")
  tab.click("Close early")
  tab.click("Show a way to serve everyone −1,500")
  expect tab.texts(css("details .rolled")) == ["PATENT", "LIONESS", "POINT"]
  tab.reload()
  expect tab.texts(css("summary, details .rolled")) == ["Show a way to serve everyone"]
  tab.click("Open up again")
  cook(tab, "L(ION)ESS PO(IN)T")
  wait(2s)
  expect tab.is_visible("You took USh 7,000 of a possible 9,000.")
}

test "those who ate lose nothing to the solution, even if the fatal roll fed them" {
  (looks, takings) = each((true, "USh 11,000"), (false, "USh 12,000"))
  tab = open_quiet_tab("/?night=2")
  cook(tab, "HE(ATE)R P(ITCH)ER L(AT)ENT")
  wait(2s)
  expect tab.texts(css(".hungry .name, summary"))
    == ["Akello", "Show a way to serve everyone −1,000"]
  if looks { tab.click(css("summary")) }
  expect tab.is_visible("You took USh 9,000 of a possible 12,000.")
  expect tab.has_text(css(".verdict"), "Roll 1, ATE in HER,")
  tab.click("Go back to before roll 1")
  cook(tab, winning_tuesday)
  expect tab.texts(css(".takings")) == [takings]
}

test "a solution that's paid for starts out hidden in the next review, and is free to see" {
  tab = open_quiet_tab("/")
  tab.click("Close early")
  tab.click("Show a way to serve everyone −3,000")
  tab.click(each("Open up again", "Start over"))
  tab.click("Close early")
  expect tab.texts(css("details .rolled")) == []
  tab.click("Show a way to serve everyone")
  expect tab.texts(css("details .rolled")) == ["PATENT", "LIONESS", "POINT"]
}

test "the keyboard shows the solution, and hides it again" {
  tab = open_quiet_tab("/")
  tab.click("Close early")
  tab.press_in("Show a way to serve everyone −3,000", "enter")
  expect tab.texts(css("details .rolled")) == ["PATENT", "LIONESS", "POINT"]
  tab.press("enter")
  expect tab.texts(css("summary, details .rolled")) == ["Show a way to serve everyone"]
}

test "the solution is hidden when another tab's save leaves someone else hungry" {
  tab = open_quiet_tab("/")
  cook(tab, "PA(TEN)T L(ION)ESS")
  tab.click("Close early")
  tab.click("Show a way to serve everyone −1,000")

  // The other tab has started over and closed early, and this one hears of both at once.
  monday = entry(1, hinted: "POINT POINT", has_closed_early: true)
  tab.store(:local, "ledger", save_of([monday]))
  expect tab.texts(css("summary, details .rolled")) == ["Show a way to serve everyone −2,000"]
}

test "a double click leaves the solution showing" {
  tab = open_quiet_tab("/")
  tab.click("Close early")
  tab.double_click("Show a way to serve everyone −3,000")
  expect tab.texts(css("details .rolled")) == ["PATENT", "LIONESS", "POINT"]
}
