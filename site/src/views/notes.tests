import test_tabs { css, wait }
import ../helpers { rolled }
import ../player { cook, fill_pan, marks, meals, notes, open_quiet_tab, pencil, said, stock }

with test_tabs

test "each waiting customer offers to pencil in a roll, but only a complete one" {
  tab = open_quiet_tab("/")
  cook(tab, "L(ION)ESS")
  tab.click("PAT chapati")
  tab.click("TEN omelet")
  tab.press("1")
  expect tab.count(css(".pencil")) == 0 and notes(tab) == ""
  tab.click("Open between P and AT")
  expect tab.texts(css(".customer:has(.pencil) .name, .pencil"))
    == ["Nakato", "Pencil in", "Amina", "Pencil in"]
}

test "a note marks its omelet, replaces the last, empties the pan and uses nothing up" {
  tab = open_quiet_tab("/")
  pencil(tab, "PA(TEN)T", "Amina")
  expect notes(tab) == "Amina PATENT" and tab.texts(css(".note u")) == ["TEN"]
  pencil(tab, "LE(IN)SS", "Amina")
  expect notes(tab) == "Amina LEINSS" and meals(tab) == [] and tab.is_disabled("Roll it")
  expect stock(tab) == "LESS PAT POT / IN ION TEN" and tab.texts(css(".takings")) == ["USh 0"]
}

test "the keys go by place in the queue, and do nothing where nobody's waiting" {
  tab = open_quiet_tab("/")
  cook(tab, "PA(TEN)T")
  fill_pan(tab, "PO(IN)T")
  for key in ["1", "4", "8"] { tab.press(key) }
  expect notes(tab) == "" and said(tab).starts_with("That spells POINT.")
  tab.press("2")
  expect notes(tab) == "Okello POINT" and tab.is_disabled("Roll it")
  tab.visit("/?night=7")
  fill_pan(tab, "S(WE)ET")
  tab.press("8")
  expect notes(tab) == "Namuli SWEET"
}

test "choosing a note puts its roll in the pan, whatever was there, and keeps the note" {
  tab = open_quiet_tab("/")
  pencil(tab, "PA(TEN)T", "Okello")
  fill_pan(tab, each("P(TEN)AT", "PO(IN)T"))
  tab.click("Okello’s note: PATENT, TEN in PAT")
  expect tab.texts(css(".wrapper .letter, .wrapper .filling")) == ["P", "A", "TEN", "T"]
  expect notes(tab) == "Okello PATENT"
}

test "a note whose chapati or omelet has gone is used up, and can only be rubbed out" {
  tab = open_quiet_tab("/")
  pencil(tab, each("P(IN)AT", "P(TEN)OT"), "Amina")
  cook(tab, "PA(TEN)T")
  expect tab.texts(css(".caution")) == ["Used up"] and tab.is_disabled(css(".note"))
  tab.fire_event(css(".note"), "click")
  expect tab.is_disabled("Roll it") and said(tab).starts_with("PATENT!")
  tab.click("Rub out Amina’s note")
  expect notes(tab) == ""
}

test "pencilling and rubbing out are saved, with their own night" {
  tab = open_quiet_tab("/")
  pencil(tab, "PA(TEN)T", "Nakato")
  pencil(tab, "PO(IN)T", "Amina")
  tab.reload()
  expect notes(tab) == "Nakato PATENT Amina POINT"
  tab.click("Rub out Nakato’s note")
  tab.visit("/?night=2")
  expect notes(tab) == ""
  tab.visit("/?night=1")
  expect notes(tab) == "Amina POINT"
}

test "notes are hidden while the stall is closed, and only starting over rubs them out" {
  tab = open_quiet_tab("/")
  pencil(tab, "PO(IN)T", "Amina")
  pencil(tab, "L(ION)ESS", "Okello")
  tab.click("Close early")
  expect notes(tab) == ""
  tab.click("Open up again")
  cook(tab, "L(ION)ESS")
  expect notes(tab) == "Amina POINT"
  cook(tab, "PO(TEN)T")
  expect notes(tab) == ""
  wait(2s)
  tab.click("Go back to before roll 2")
  expect notes(tab) == "Amina POINT"
  tab.click("Close early")
  tab.click("Start over")
  expect notes(tab) == ""
}

test "the keyboard pencils, chooses and rubs out, and keeps its place by that customer" {
  tab = open_quiet_tab("/")
  fill_pan(tab, "PO(IN)T")
  tab.press_in("Pencil in for Okello", "enter")
  tab.press("tab")
  expect tab.is_focused("Okello’s note: POINT, IN in POT")
  tab.press("enter")
  expect said(tab).starts_with("That spells POINT.")
  tab.press("tab")
  tab.press("enter")
  tab.press("tab")
  expect notes(tab) == "" and tab.is_focused("Pencil in for Okello")
}

test "a double click does just what its first half asked for" {
  set_time_limit(120s)
  tab = open_quiet_tab("/")
  tab.resize(each(390, 1280), 844)
  fill_pan(tab, "L(ION)ESS")
  tab.double_click("Pencil in for Okello")
  expect notes(tab) == "Okello LIONESS" and tab.is_disabled("Roll it")
  tab.double_click(css(".note"))
  tab.double_click("Rub out Okello’s note")
  expect notes(tab) == "" and tab.is_enabled("Roll it") and tab.texts(css(".hint")) == ["", "", ""]
}

test "notes that share a chapati or an omelet clash, and the tray marks it by more than color" {
  (second, marked) =
    each(("P(ION)AT", "LESS IN ION TEN / PAT"), ("PO(TEN)T", "LESS PAT POT IN / TEN"))
  tab = open_quiet_tab("/")
  pencil(tab, "PA(TEN)T", "Nakato")
  pencil(tab, "L(IN)ESS", "Okello")
  pencil(tab, second, "Amina")
  expect tab.texts(css(".customer:has(.caution) .name, .caution"))
    == ["Nakato", "Clash", "Amina", "Clash"]
  expect marks(tab) == marked and stock(tab) == "LESS PAT POT / IN ION TEN"
  expect tab.attribute("LESS chapati", "aria-description") == "pencilled"
  expect tab.attribute(css(".clashing"), "aria-description") == "clashing"
  expect tab.attribute(css(".clashing path:first-child"), "d")
    != tab.attribute(css(".chapati:first-child path:first-child"), "d")
}

test "a note that's used up or hidden marks and clashes with nothing" {
  tab = open_quiet_tab("/?night=2")
  pencil(tab, "H(EAT)ER", "Mugisha")
  pencil(tab, "P(EAT)ER", "Sanyu")
  pencil(tab, "H(ITCH)ER", "Akello")
  pencil(tab, "H(EAT)ER", "Musa")
  expect marks(tab) == "PER ITCH / HER EAT"
  cook(tab, "L(AT)ENT P(ITCH)ER")
  expect notes(tab) == "Mugisha HEATER Akello HITCHER Used up" and marks(tab) == "HER EAT / "
}

test "a right note looks just like a wrong one, a trap or nonsense" {
  tab = open_quiet_tab("/?night=2")
  text = each("HE(ATE)R", "H(EAT)ER", "H(AT)ER", "HE(AT)R")
  roll = rolled(text)
  pencil(tab, text, "Mugisha")
  expect notes(tab) == "Mugisha {roll.word()}" and marks(tab) == "HER {roll.filling} / "
  expect tab.texts(css(".waiting .name, .takings"))
    == ["USh 0", "Mugisha", "Sanyu", "Musa", "Akello"]
  expect said(tab) == "Read every order before you pick a chapati. Some can be rolled two ways."
}

test "notes cover no clue, hint or name, and cause no sideways scrolling" {
  set_time_limit(120s)
  (width, height) = each((340, 700), (390, 844), (820, 700), (1024, 768), (1280, 800))
  tab = open_quiet_tab("/?night=7")
  tab.resize(width, height)
  tab.click("Hint, Kato, for 500 shillings")
  tab.click("Hint, Babirye, for 500 shillings")
  tab.click("Tell me, Babirye, for 500 shillings")
  pencil(tab, "SH(SHIN)OW", "Musa")
  for name in "Kato Babirye Namuli".words() { pencil(tab, "SH(HALL)OW", name) }
  pencil(tab, "W(HALL)AG", "Opio")
  cook(tab, "WA(SHIN)G")
  fill_pan(tab, "SH(HALL)OW")
  expect tab.texts(css(".caution")) == ["Used up", "Clash", "Clash", "Used up", "Clash"]
  others = tab.bounding_boxes(css(".clue, .hint, .ask, .name"))
  for part in tab.bounding_boxes(css(".note, .rub-out, .caution, .pencil")) {
    expect not others.any(box => box.overlaps(part))
  }

  expect not tab.overflows_horizontally(css("html"))
}

test "the pan stays put while a roll is chosen, and a full plan still fits the screen" {
  set_time_limit(120s)
  (width, height) = each((390, 844), (820, 700))
  tab = open_quiet_tab("/?night=7")
  tab.resize(width, height)
  fresh = tab.bounding_box("Roll it")
  for place in 1..=8 {
    fill_pan(tab, "SH(HALL)OW")
    expect tab.bounding_box("Roll it").y == fresh.y
    tab.press("{place}")
  }

  expect tab.count(css(".caution")) == 8 and tab.bounding_box("Roll it").y == fresh.y
}
