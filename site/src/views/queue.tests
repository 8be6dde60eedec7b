import test_tabs { css }
import ../player { cook, open_quiet_tab, said }

with test_tabs

test "SKINNY's clue doesn't fit SKIMPY, which is still a trap" {
  tab = open_quiet_tab("/?night=4")
  expect tab.has_text(css(".customer", showing: "Nakato"), "Thin and bony (6)")
  cook(tab, "SK(IMP)Y")
  expect said(tab) == "SKIMPY is a word, but nobody’s waiting for it. The stork gets it."
  tab.click("Close early")
  expect tab.is_visible("Go back to before roll 1")
}

test "PENDANT's clue doesn't fit PENDENT" {
  (night, name) = each((158, "Sanyu"), (244, "Amina"))
  tab = open_quiet_tab("/?night={night}")
  expect tab.has_text(css(".customer", showing: name), "A hanging jewel, ending in an insect (7)")
  cook(tab, "P(END)ANT")
  expect said(tab) == "PENDANT! “Webale,” says {name}."
}
