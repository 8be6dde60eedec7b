import test_tabs { css, open_blank_tab, open_tab, role, wait }
import ./helpers { winning_monday }
import ./keys
import ./player { cook, fill_pan, meals, notes, open_quiet_tab, said, stock, stork }

with test_tabs

test "the page talks the cook through a first roll" {
  tab = open_tab("/")
  expect stock(tab) == "LESS PAT POT / IN ION TEN"
  expect said(tab) == "Read the orders, then pick a chapati."
  tab.click("PAT chapati")
  expect said(tab) == "Now pick an omelet to go inside."
  tab.click("TEN omelet")
  expect tab.count(css(".gap")) == 2
  tab.click("Open between PA and T")
  expect tab.texts(css(".wrapper .letter, .wrapper .filling")) == ["P", "A", "TEN", "T"]
  expect said(tab) == "That spells PATENT. Is it what someone wants?"
  tab.click("Roll it")
  expect said(tab) == "PATENT! “Webale,” says Nakato."
  expect stock(tab) == "LESS POT / IN ION"
  expect tab.is_disabled("Roll it")
}

test "README.md's example wins the first night" {
  tab = open_quiet_tab("/")
  cook(tab, winning_monday)
  expect tab.texts(css(".fed .name, .fed .meal")).join(" ")
    == "Nakato PATENT Okello LIONESS Amina POINT"
  wait(2s)
  expect tab.texts(css(".closing h2, .perfect, .total"))
    == ["Everyone ate!", "A perfect night!", "You took USh 9,000 of a possible 9,000."]
}

test "a roll that isn't a word costs nothing, and can be opened elsewhere" {
  tab = open_tab("/")
  cook(tab, "P(TEN)AT")
  expect said(tab) == "PTENAT isn’t on the stall’s list, so it comes undone. Nothing is lost."
  expect stock(tab) == "LESS PAT POT / IN ION TEN"
  tab.click("Open between PA and T")
  tab.click("Roll it")
  expect stock(tab) == "LESS POT / IN ION"
}

test "a word that nobody ordered uses up its ingredients" {
  tab = open_tab("/")
  cook(tab, "PA(IN)T")
  expect said(tab) == "PAINT is a word, but nobody’s waiting for it. The stork gets it."
  expect stock(tab) == "LESS POT / ION TEN"
  expect stork(tab) == "A marabou stork that has eaten 1 roll"
}

test "the stork counts its rolls, and going back takes them away" {
  tab = open_quiet_tab("/")
  expect stork(tab) == "A marabou stork that has eaten 0 rolls"
  cook(tab, "LES(ION)S PA(IN)T")
  expect stork(tab) == "A marabou stork that has eaten 2 rolls"
  wait(2s)
  tab.click("Go back to before roll 1")
  expect stork(tab) == "A marabou stork that has eaten 0 rolls"
}

test "changing the wrapper forgets where it was open, and picking twice puts a thing back" {
  tab = open_tab("/")
  tab.click("TEN omelet")
  tab.click("LESS chapati")
  tab.click("Open between LES and S")
  tab.click("PAT chapati")
  expect said(tab) == "Choose a gap between the letters to open the chapati."
  expect tab.texts(css(".tray [aria-pressed=true]")) == ["PAT", "TEN"]
  tab.click("PAT chapati")
  tab.click("TEN omelet")
  expect tab.count(css(".tray [aria-pressed=true]")) == 0
}

test "every clue shows from the start, and a roll goes to whoever asked for it" {
  tab = open_tab("/")
  expect tab.texts(css(".clue"))
    == ["An inventor’s protection (6)", "The huntress of the pride (7)", "A pencil’s sharp end (5)"]
  cook(tab, "PO(IN)T")
  expect tab.texts(css(".fed .name, .fed .meal")) == ["Amina", "POINT"]
  expect tab.texts(css(".waiting .name")) == ["Nakato", "Okello"]
  expect tab.count(css(".fed .mouth-fed")) == 1 and tab.count(css(".mouth-waiting")) == 2
}

test "hints give the ends and then the word, and come out of that customer's tip" {
  tab = open_tab("/")
  tab.click("Hint, Okello, for 500 shillings")
  tab.click("Hint, Amina, for 500 shillings")
  tab.click("Tell me, Amina, for 500 shillings")
  expect tab.texts(css(".hint")) == ["", "L·····S", "POINT"]
  expect tab.texts(css(".ask")) == ["Hint −500", "Tell me −500"]
  expect tab.texts(css(".takings")) == ["USh 0"]
  cook(tab, "L(ION)ESS")
  expect tab.texts(css(".takings")) == ["USh 2,500"]
  cook(tab, "PO(IN)T PA(TEN)T")
  wait(2s)
  expect tab.is_visible("You took USh 7,500 of a possible 9,000.")
}

test "the arrows move the filling but never out of the wrapper, R rolls, and Escape puts back" {
  tab = open_tab("/")
  tab.press("r")
  tab.click("PAT chapati")
  tab.click("TEN omelet")
  for _ in 0..3 { tab.press("left") }
  expect said(tab).contains("PTENAT")
  for _ in 0..3 { tab.press("right") }
  tab.press("r")
  tab.press("r")
  expect stock(tab) == "LESS POT / IN ION" and tab.texts(css(".meal")) == ["PATENT"]
  tab.click("POT chapati")
  tab.press("escape")
  expect said(tab) == "Read the orders, then pick a chapati."
}

test "reading the rules leaves the pan as it was" {
  tab = open_tab("/")
  tab.click("PAT chapati")
  tab.click("How to play")
  expect tab.has_text(css("dialog"), "Each ingredient is used once.")
  tab.press("escape")
  expect tab.count(css("dialog")) == 0 and said(tab) == "Now pick an omelet to go inside."
}

test "the shortcuts do nothing while a dialog is open" {
  tab = open_quiet_tab("/")
  fill_pan(tab, "PA(TEN)T")
  tab.click(each("How to play", "Monday, week 1"))
  for key in ["r", "1", "left"] { tab.press(key) }
  tab.click("Back to the stall")
  expect stock(tab) == "LESS PAT POT / IN ION TEN" and meals(tab) == [] and notes(tab) == ""
  expect said(tab) == "That spells PATENT. Is it what someone wants?"
}

test "the rules say what help costs" {
  tab = open_tab("/")
  tab.click("How to play")
  expect tab.has_text(css("dialog"), "Hints are never refunded")
  expect tab.has_text(css("dialog"), "every remaining hint of each customer who’s still hungry")
  expect tab.has_text(css("dialog"), "the solution costs 500 shillings for each of those hints.")
}

test "the rules explain notes, the plan and a perfect night" {
  tab = open_tab("/")
  tab.click("How to play")
  for words in [
    "Pencil in",
    "Keys 1 to 8",
    "rub it out",
    "Clash",
    "Used up",
    "Cook the plan",
    "A perfect night earns a star",
    "An empty star",
  ] {
    expect tab.has_text(css("dialog"), words)
  }
}

test "the sound stays off once it's turned off" {
  tab = open_tab("/")
  expect tab.attribute("Sound", "aria-pressed") == "true"
  tab.click("Sound")
  tab.reload()
  expect tab.attribute("Sound", "aria-pressed") == "false"
}

test "the busiest night fits a phone's width, while cooking and in the review" {
  set_time_limit(120s)
  tab = open_tab("/?night=7")
  tab.resize(340, 700)
  cook(tab, "SH(ALL)OW")
  expect not tab.overflows_horizontally(css("html"))
  tab.click("Close early")
  expect not tab.overflows_horizontally(css("html"))
}

test "a fresh night 7 shows its clues, trays, pan and Roll it without scrolling" {
  set_time_limit(120s)
  (width, height) = each((390, 844), (820, 700))
  tab = open_blank_tab()
  if each(false, true) { tab.add_touch_screen() }
  tab.visit("/?night=7")
  tab.resize(width, height)
  boxes = tab.bounding_boxes(css(".clue, .chapati, .omelet, .pan, .roll"))
  expect boxes.size == 8 + 10 + 10 + 2
  expect boxes.all(box => box.y >= 0.0 and box.y + box.height <= F64(height))
  expect tab.bounding_box(css("html")).height <= F64(height)
  expect not tab.overflows_horizontally(css("html"))
}

test "random play never breaks the page" {
  set_time_limit(120s)
  open_tab(each("/", "/?night=7", "/?night=364")).run_random_steps(60)
}

test "a two-letter chapati opens by itself, and another tab's night leaves it in the pan" {
  tab = open_tab("/?night=3")
  tab.click("ME chapati")
  tab.click("OR omelet")
  cook(open_tab("/?night=1"), "PA(TEN)T")
  expect said(tab) == "That spells MORE. Is it what someone wants?"
}

test "a double click buys one hint" {
  tab = open_tab("/")
  tab.double_click("Hint, Okello, for 500 shillings")
  expect tab.texts(css(".hint")) == ["", "L·····S", ""]
}

test "an arrow key after the last roll doesn't ask for another" {
  tab = open_quiet_tab("/")
  cook(tab, "PO(IN)T PA(TEN)T L(ION)ESS")
  tab.press("left")
  expect said(tab) == "LIONESS! “Webale,” says Okello."
}

test "a shortcut that has nothing to act on leaves the page as it was" {
  set_time_limit(120s)
  tab = open_quiet_tab("/")
  shortcut = each(keys.commands.map(command => command.keys))

  // These feed a customer, feed the stork, and close the stall.
  for roll in ["PO(IN)T", "LES(ION)S", "PA(TEN)T"] {
    cook(tab, roll)
    shown = tab.screen()
    tab.press(shortcut)
    expect tab.screen() == shown
  }
}

test "the keyboard can find out what the takings are" {
  tab = open_tab("/")
  tab.press("tab")
  wait(1s)
  expect tab.texts(role(:tooltip)) == ["Tonight’s takings, in shillings"]
}

test "Tab reaches everything that has a tooltip, while cooking and in the review" {
  set_time_limit(120s)
  tab = open_tab("/")
  if each(false, true) { tab.click("Close early") }
  var reached = Set<Text>()
  for _ in 0..20 {
    tab.press("tab")
    if tab.count(css("[data-tip]:focus")) > 0 {
      reached.add(tab.attribute(css(":focus"), "data-tip") else panic("it has a tip"))
    }
  }

  expect reached.size == tab.count(css("[data-tip]"))
}
