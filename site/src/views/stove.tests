import random
import test_tabs { BrowserTab, css, open_blank_tab, wait }
import ../helpers { rolled }
import ../nights { Night }
import ../player { is_perfect, said }
import ../roll { Roll }

with test_tabs

// Without motion, an ingredient is in its place as soon as it's picked.
fn open_touch_screen(night: Night, width: Int, height: Int) -> BrowserTab {
  tab = open_blank_tab()
  tab.add_touch_screen()
  tab.set_reduced_motion(true)
  tab.store(:local, "muted", "true")
  tab.visit("/?night={night}")
  tab.resize(width, height)
  tab
}

// A finger lands on the very middle of the sign, whatever is drawn there.
fn tap_plus(tab: BrowserTab, opening: Int) {
  // Scrolling can bring it under the last tap, and the two would then count as a double tap.
  wait(600ms)
  plus = css(".gap:nth-of-type({opening}) .slit")
  box = tab.bounding_box(plus)
  tab.finger_down(plus, box.width / 2.0, box.height / 2.0)
  tab.finger_up()
}

test "with SOW and HALL in the pan, both can be read, and the first + spells SHALLOW" {
  set_time_limit(120s)
  (width, height) = each((390, 844), (390, 664), (360, 740), (320, 568), (820, 700))
  tab = open_touch_screen(7, width, height)
  must_fit = (width, height) is (390, 844) | (820, 700)
  for ingredient in each(["SOW chapati", "HALL omelet"], ["HALL omelet", "SOW chapati"]) {
    tab.tap(ingredient)
    if must_fit { expect tab.bounding_box(css("html")).height <= F64(height) }
  }

  expect tab.texts(css(".letter, .slit, .filling")) == ["S", "+", "O", "+", "W", "HALL"]
  omelet = tab.bounding_box(css(".filling"))
  expect not tab.bounding_boxes(css(".letter, .slit")).any(box => box.overlaps(omelet))
  tap_plus(tab, 1)
  expect said(tab) == "That spells SHALLOW. Is it what someone wants?"
  if must_fit { expect tab.bounding_box(css("html")).height <= F64(height) }
}

test "night 4 can be made perfect on a phone, in the order that the page asks for" {
  set_time_limit(120s)
  tab = open_touch_screen(4, 360, 740)
  for text in "ST(INK)Y B(ALL)ET CO(AS)T WIN(KIN)G SK(INN)Y L(IMP)ET".words() {
    roll = rolled(text)
    tab.tap("{roll.wrapper} chapati")
    tab.tap("{roll.filling} omelet")
    tap_plus(tab, roll.opening)
    tab.tap("Roll it")
  }

  wait(2s)
  expect tab.texts(css(".takings")) == ["USh 18,000"] and is_perfect(tab)
}

// Each case takes seconds in Chromium, so a few are drawn from seeds, and most are phones.
test "on any screen, all that's in the pan can be read, and a + opens its gap" {
  set_time_limit(120s)
  var rng = random.new(each(1..=32))
  night = rng.between(1, nights.weeks * 7)
  widest = if rng.below(3) > 0 { 640 } else { 1400 }
  tab = open_touch_screen(night, rng.between(320, widest), rng.between(320, 1000))
  rolls = nights.stall_for(night).possible_rolls()
  fill_and_empty_pan(tab, rolls[rng.below(rolls.size)])
}

// These are the narrowest pan, and the shallowest of each layout.
test "the year's widest ingredients can be read in the smallest pans" {
  set_time_limit(120s)
  (night, text) = each((46, "DOW(EACH)N"), (210, "B(EACH)ROOM"), (14, "D(MUSE)ONE"))
  (width, height) = each((320, 568), (568, 320), (844, 390), (1024, 600))
  fill_and_empty_pan(open_touch_screen(night, width, height), rolled(text))
}

// Looks at the pan with just the omelet, with both, with the roll, and with just the open chapati.
fn fill_and_empty_pan(tab: BrowserTab, roll: Roll) {
  tab.tap("{roll.filling} omelet")
  expect_nothing_hidden(tab)
  tab.tap("{roll.wrapper} chapati")
  expect_nothing_hidden(tab)

  // Two letters open by themselves, and leave no + to tap.
  if roll.wrapper.size > 2 { tap_plus(tab, roll.opening) }
  expect said(tab) == "That spells {roll.word()}. Is it what someone wants?"
  expect_nothing_hidden(tab)
  tab.tap("{roll.filling} omelet")
  expect_nothing_hidden(tab)
}

// What's in the pan is no wider than the pan, and is clear of itself, the stock and the line below.
fn expect_nothing_hidden(tab: BrowserTab) {
  pan = tab.bounding_box(css(".pan"))
  parts = tab.bounding_boxes(css(".letter, .slit, .filling"))
  others = tab.bounding_boxes(css(".chapati, .omelet, .say"))
  for at, part in parts {
    expect pan.x <= part.x and part.x + part.width <= pan.x + pan.width
    expect not (parts[..at] + others).any(box => box.overlaps(part))
  }
}
