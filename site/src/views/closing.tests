import test_tabs { css, open_tab, wait }
import ../player { cook, said, stock }

with test_tabs

test "the last roll is seen in the pan, and then the review opens" {
  tab = open_tab("/")
  cook(tab, "PO(IN)T PA(TEN)T L(ION)ESS")
  expect said(tab) == "LIONESS! “Webale,” says Okello."
  wait(2s)
  expect tab.is_visible("Everyone ate!")
  expect tab.texts(css(".recipe")) == ["IN in POT", "TEN in PAT", "ION in LESS"]
  expect tab.texts(css(".eater")) == ["Amina", "Nakato", "Okello"]
  expect tab.count(css(".fatal")) == 0
}

test "the review names the first fatal roll and not a later one, and can go back to it" {
  tab = open_tab("/")
  cook(tab, "LES(ION)S PA(IN)T")
  wait(2s)
  expect tab.is_visible("3 customers went hungry")
  expect tab.texts(css(".verdict, .reason")) == [
    "Roll 1, ION in LESS, was the first that made it impossible to serve everyone.",
    "Nobody was waiting for LESIONS. The LESS chapati could have fed Okello. The ION omelet could have fed Okello.",
  ]
  expect tab.texts(css(".fatal .rolled, .fatal .eater")) == ["LESIONS", "The stork"]
  tab.click("Go back to before roll 1")
  expect stock(tab) == "LESS PAT POT / IN ION TEN"
}

test "the solution and going back both keep the rolls that did no harm" {
  tab = open_tab("/")
  cook(tab, "L(ION)ESS PO(TEN)T")
  wait(2s)
  expect tab.texts(css(".hungry .name")) == ["Nakato", "Amina"]
  tab.click("Show a way to serve everyone")
  expect tab.texts(css("details .recipe")) == ["ION in LESS", "TEN in PAT", "IN in POT"]
  tab.click("Go back to before roll 2")
  expect stock(tab) == "PAT POT / IN TEN"
}

test "closing early blames no roll, and the stall can open again or start over" {
  tab = open_tab("/")
  cook(tab, "PA(TEN)T")
  tab.click("Close early")
  expect tab.is_visible("2 customers went hungry")
  expect tab.has_text(css(".verdict"), "No roll is to blame.")
  tab.click("Open up again")
  expect stock(tab) == "LESS POT / IN ION"
  tab.click("Close early")
  tab.click("Start over")
  expect stock(tab) == "LESS PAT POT / IN ION TEN"
  expect said(tab) == "Read the orders, then pick a chapati."
}
