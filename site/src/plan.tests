import test_tabs { css, wait }
import ./game { Game, Moves, Tally }
import ./menu { is_listed }
import ./nights { Night }
import ./player {
  cook, fill_pan, is_perfect, marks, meals, notes, open_quiet_tab, pencil, said, serve_tuesday,
  stock, week_of_stars,
}
import ./review { solution, verdict }

test "a clash stops the plan from being cooked, until it's pencilled over" with test_tabs {
  tab = open_quiet_tab("/")
  expect tab.is_disabled("Cook the plan")
  pencil(tab, "PO(IN)T", "Amina")
  pencil(tab, "PA(IN)T", "Nakato")
  expect notes(tab) == "Nakato PAINT Clash Amina POINT Clash" and marks(tab) == "PAT POT / IN"
  expect tab.is_disabled("Cook the plan")
  tab.fire_event("Cook the plan", "click")
  expect stock(tab) == "LESS PAT POT / IN ION TEN" and tab.texts(css(".takings")) == ["USh 0"]
  fill_pan(tab, "PA(TEN)T")
  tab.press("1")
  expect notes(tab) == "Nakato PATENT Amina POINT" and marks(tab) == "PAT POT IN TEN / "
  pencil(tab, "L(ION)ESS", "Okello")
  tab.reload()
  tab.click("Cook the plan")
  expect said(tab) == "3 served."
  wait(2s)
  expect tab.texts(css(".closing .rolled")) == ["PATENT", "LIONESS", "POINT"]
  expect tab.is_visible("You took USh 9,000 of a possible 9,000.") and is_perfect(tab)
  expect week_of_stars(tab) == "★☆☆☆☆☆☆"
}

test "part of a plan can be cooked, which empties the pan and is saved" with test_tabs {
  tab = open_quiet_tab("/?night=2")
  pencil(tab, "HE(ATE)R", "Mugisha")
  pencil(tab, "MAN(ATE)E", "Akello")
  expect notes(tab) == "Mugisha HEATER Clash Akello MANATEE Clash"
  tab.click("Rub out Mugisha’s note")
  fill_pan(tab, "L(AT)ENT")
  tab.press_in("Cook the plan", "enter")
  wait(2s)
  expect said(tab) == "1 served." and tab.count(css(".tray [aria-pressed=true]")) == 0
  expect tab.is_focused("Cook the plan")
  tab.reload()
  expect tab.texts(css(".takings")) == ["USh 3,000"] and tab.is_enabled("Close early")
}

test "a roll by hand can use up a note, and going back restores only the note" with test_tabs {
  tab = open_quiet_tab("/?night=2")
  pencil(tab, "H(EAT)ER", "Mugisha")
  pencil(tab, "MAN(ATE)E", "Akello")
  cook(tab, "HE(ATE)R")
  expect meals(tab) == ["HEATER"] and notes(tab) == "Akello MANATEE Used up"
  expect marks(tab) == " / " and tab.is_disabled("Cook the plan")
  tab.click("Close early")
  tab.click("Go back to before roll 1")
  expect notes(tab) == "Mugisha HEATER Akello MANATEE" and tab.is_enabled("Cook the plan")
  tab.reload()
  for _ in 0..2 {
    serve_tuesday(tab)
    expect tab.is_visible("You took USh 12,000 of a possible 12,000.") and not is_perfect(tab)
    expect week_of_stars(tab) == "☆-☆☆☆☆☆"
    tab.click("Start over")
    expect notes(tab) == ""
  }
}

test "each roll goes to whoever wants it, and one that comes undone stays pencilled"
    with test_tabs {
  tab = open_quiet_tab("/")
  pencil(tab, "PO(IN)T", "Nakato")
  pencil(tab, "LE(ION)SS", "Okello")
  pencil(tab, "PA(TEN)T", "Amina")
  tab.double_click("Cook the plan")
  expect said(tab) == "2 served, 1 came undone." and notes(tab) == "Okello LEIONSS"
  expect tab.texts(css(".fed .name, .fed .meal")) == ["Nakato", "PATENT", "Amina", "POINT"]
  tab.click("Cook the plan")
  expect said(tab) == "1 came undone."
  tab.click(css(".note"))
  tab.press("left")
  tab.press("r")
  wait(2s)
  expect tab.texts(css(".closing .rolled")) == ["POINT", "PATENT", "LIONESS"] and is_perfect(tab)
}

test "if the stall closes partway through a plan, the rest isn't rolled" with test_tabs {
  tab = open_quiet_tab("/")
  pencil(tab, "PA(IN)T", "Nakato")
  pencil(tab, "L(ION)ESS", "Okello")
  pencil(tab, "PO(TEN)T", "Amina")
  tab.click("Cook the plan")
  expect said(tab) == "1 served, 1 to the stork." and tab.is_disabled("Cook the plan")
  wait(2s)
  expect tab.texts(css(".closing .rolled")) == ["PAINT", "LIONESS"]
  expect tab.is_visible("You took USh 3,000 of a possible 9,000.")
  tab.click("Go back to before roll 1")
  expect notes(tab) == "Nakato PAINT Okello LIONESS Amina POTENT"
}

test "the line counts all three things that can come of a roll" with test_tabs {
  tab = open_quiet_tab("/?night=7")
  pencil(tab, "B(BE)AG", "Musa")
  pencil(tab, "WA(SHIN)G", "Akello")
  pencil(tab, "S(INK)ING", "Kato")
  pencil(tab, "S(WE)ET", "Opio")
  tab.click("Cook the plan")
  expect said(tab) == "2 served, 1 to the stork, 1 came undone."
}

data Jotting { is_word: Bool, choice: u16 }

test "on any night, a plan changes no review, and cooks as its rolls would by hand" (
  night: Night,
  jottings: [Jotting; 8],
) {
  fresh = Game(each(1 + night % 7, night))
  var planned = copy fresh, by_hand = copy fresh
  var rolls = List<Roll>()
  for place in 0..fresh.customers().size {
    free = fresh.evening.start.after(rolls).possible_rolls()
    choices = free.filter(roll => is_listed(roll.word()) == jottings[place].is_word)
    if choices.is_empty() { continue }
    roll = choices[Int(jottings[place].choice) % choices.size]
    rolls.push(roll)
    expect planned.pencil(place, roll)
  }

  expect verdict(planned) == verdict(fresh) and solution(planned) == solution(fresh)
  var undone = 0
  for roll in rolls {
    if by_hand.is_closed() { break }
    if not by_hand.make(roll) { undone += 1 }
  }

  served = by_hand.customers().count(customer => customer.meal is not none)
  wasted = by_hand.evening.rolls.size - served
  expect planned.cook_plan() == Tally { served, wasted, undone }
  expect Moves { ..planned.moves, notes: Map() } == by_hand.moves
  expect verdict(planned) == verdict(by_hand)
}
