import test_tabs { BrowserTab, css, open_tab, wait }
import ../nights
import ../player { cook, meals, open_quiet_tab, standings, stock }

with test_tabs

test "a good night leads to the next, and the calendar shows where each stands" {
  set_time_limit(120s)
  tab = open_tab("/")
  cook(tab, "PO(IN)T PA(TEN)T L(ION)ESS")
  wait(2s)
  tab.click("Open on Tuesday")
  expect stock(tab) == "HER LENT MANE PER / AT ATE EAT ITCH"
  cook(tab, "L(AT)ENT")
  tab.click("Tuesday, week 1")
  expect tab.texts(css(".standing"))[..3] == ["Everyone ate · USh 9,000", "Started", "Fresh stock"]
  tab.click(css(".day b", text: "Monday"))
  expect tab.is_visible("Everyone ate!")
}

test "changing the night empties the pan, and is kept in the address and for the next visit" {
  tab = open_tab("/")
  tab.click("PAT chapati")
  tab.click("Monday, week 1")
  tab.click("Next week")
  tab.click(css(".day b", text: "Sunday"))
  expect tab.count(css(".pan .letter")) == 0 and tab.count(css(".customer")) == 8
  expect tab.address() == "/?night=14"
  tab.visit("/")
  expect tab.is_visible("Sunday, week 2")
}

test "a link to a night that doesn't exist opens the first" {
  tab = open_tab(each("/?night=0", "/?night=365", "/?night=soon"))
  expect tab.is_visible("Monday, week 1")
}

test "the year's last night can be won, and has no night after it" {
  set_time_limit(120s)
  plan = nights.stall_for(364).find_plan() else []
  tab = open_tab("/?night=364")
  for roll in plan { cook(tab, "{roll.front()}({roll.filling}){roll.back()}") }
  wait(2s)
  expect tab.is_visible("You took USh 24,000 of a possible 24,000.")
  expect tab.texts(css(".closing button")) == ["Start over"]
  tab.click("Sunday, week 52")
  expect tab.is_disabled("Next week")
}

// The other tests of the generator run it as native code, and this one runs the page's JavaScript.
test "a link opens the puzzle that was published" {
  tab = open_tab("/?night=40")
  expect stock(tab) == "DOE LENT PATE PER PRIME RED REED RING / AM AT FIN FINE LAST RIM SIGN US"
  expect tab.texts(css(".name")).join(" ") == "Nakato Okello Amina Mugisha Sanyu Musa Akello"
}

test "a night's best outlasts starting over and another tab's night" {
  set_time_limit(120s)
  tab = open_tab("/?night=1")
  other = open_tab("/?night=2")
  tab.click("Hint, Okello, for 500 shillings")
  cook(tab, "PO(IN)T PA(TEN)T L(ION)ESS")
  cook(other, "L(AT)ENT")
  wait(2s)
  tab.click("Start over")
  other.click("Tuesday, week 1")
  expect other.texts(css(".standing"))[..3]
    == ["Everyone ate · USh 8,500", "Started", "Fresh stock"]
  cook(tab, "PO(IN)T PA(TEN)T L(ION)ESS")
  expect other.texts(css(".standing"))[..3]
    == ["Everyone ate · USh 8,500", "Started", "Fresh stock"]
}

test "a link wins over the night that was played last" {
  tab = open_tab("/?night=2")
  tab.click("Close early")
  tab.visit("/?night=40")
  expect tab.is_visible("Friday, week 6")
}

test "the plain address opens the night last played or chosen, and not one that a link showed" {
  tab = open_quiet_tab("/?night=2")
  cook(tab, "L(AT)ENT")
  tab.visit("/?night=3")
  tab.visit("/")
  expect meals(tab) == ["LATENT"]
  tab.click("Tuesday, week 1")
  tab.click(css(".day b", text: "Friday"))
  tab.visit("/")
  expect tab.is_visible("Friday, week 1")
  week = standings(tab)
  expect week[1] == "Started" and week[4] == "Fresh stock"
}

type Stage = untouched | cooking | just_won | closed_early | lost

// Plays Monday or Tuesday up to a stage, and leaves open all that can be.
fn play_until(tab: BrowserTab, night: Int, stage: Stage) {
  good = if night == 1 { "L(ION)ESS" } else { "L(AT)ENT" }
  winning = if night == 1 { "PO(IN)T PA(TEN)T" } else { "H(EAT)ER P(ITCH)ER MAN(ATE)E" }
  losing = if night == 1 { "PO(TEN)T" } else { "HE(ATE)R P(ITCH)ER" }
  unlisted = if night == 1 { "P(TEN)AT" } else { "M(EAT)ANE" }
  match stage {
    :untouched => {}
    :cooking => cook(tab, "{good} {unlisted}")
    :just_won => cook(tab, "{good} {winning}")
    :closed_early => tab.click("Close early")
    :lost => cook(tab, "{good} {losing}")
  }

  if stage is :closed_early | :lost {
    wait(2s)
    tab.click(css("summary"))
  }
}

test "a night from the calendar looks as it does after a reload, whatever was showing before" {
  set_time_limit(120s)
  tab = open_quiet_tab("/?night=2")
  play_until(tab, 2, each(Stage.cooking, Stage.lost))
  tab.visit("/?night=1")
  play_until(tab, 1, each(Stage.all))
  tab.click("Monday, week 1")
  tab.click(css(".day b", text: "Tuesday"))
  shown = tab.screen()
  tab.reload()
  expect shown == tab.screen()
}

test "Enter on Next week goes past tonight's week" {
  tab = open_tab("/?night=8")
  tab.click("Monday, week 2")
  tab.press_in("Previous week", "enter")
  tab.press_in("Next week", "enter")
  tab.press("enter")
  expect tab.texts(css("dialog h2")) == ["Week 3"]
}

test "the calendar opens with the focus on tonight, and paging never moves the focus" {
  set_time_limit(120s)
  tab = open_tab(each("/?night=1", "/?night=40", "/?night=364"))
  tab.click(css(".controls button:first-child"))
  expect tab.is_focused(css(".day[aria-current=true]"))

  // This comes back to tonight's week from each side, and runs into each end of the year.
  for direction in "Next Previous Previous Next".words() {
    tab.press_in("{direction} week", "enter")
    expect tab.is_focused("{direction} week")
  }
}
