import test_tabs { BrowserTab, css, open_blank_tab, wait }
import ../helpers { rolled }
import ../player { is_perfect, said }

with test_tabs

// Without motion, an ingredient is in its place as soon as it's picked.
fn open_touch_screen(night: Int, width: Int, height: Int) -> BrowserTab {
  tab = open_blank_tab()
  tab.add_touch_screen()
  tab.set_reduced_motion(true)
  tab.store(:local, "muted", "true")
  tab.visit("/?night={night}")
  tab.resize(width, height)
  tab
}

// A finger lands on the very middle of the sign, whatever is drawn there.
fn tap_plus(tab: BrowserTab, opening: Int) {
  plus = css(".gap:nth-of-type({opening}) .slit")
  box = tab.bounding_box(plus)
  tab.finger_down(plus, box.width / 2.0, box.height / 2.0)
  tab.finger_up()
}

test "with SOW and HALL in the pan, both can be read, and the first + spells SHALLOW" {
  set_time_limit(120s)
  (width, height) = each((390, 844), (390, 664), (360, 740), (320, 568), (820, 700))
  tab = open_touch_screen(7, width, height)
  must_fit = (width, height) is (390, 844) | (820, 700)
  for ingredient in each(["SOW chapati", "HALL omelet"], ["HALL omelet", "SOW chapati"]) {
    tab.tap(ingredient)
    if must_fit { expect tab.bounding_box(css("html")).height <= F64(height) }
  }

  expect tab.texts(css(".letter, .slit, .filling")) == ["S", "+", "O", "+", "W", "HALL"]
  omelet = tab.bounding_box(css(".filling"))
  expect not tab.bounding_boxes(css(".letter, .slit")).any(box => box.overlaps(omelet))
  tap_plus(tab, 1)
  expect said(tab) == "That spells SHALLOW. Is it what someone wants?"
  if must_fit { expect tab.bounding_box(css("html")).height <= F64(height) }
}

test "night 4 can be made perfect on a phone, in the order that the page asks for" {
  set_time_limit(120s)
  tab = open_touch_screen(4, 360, 740)
  for text in "ST(INK)Y B(ALL)ET CO(AS)T WIN(KIN)G SK(INN)Y L(IMP)ET".words() {
    roll = rolled(text)
    tab.tap("{roll.wrapper} chapati")
    tab.tap("{roll.filling} omelet")
    tap_plus(tab, roll.opening)
    tab.tap("Roll it")
  }

  wait(2s)
  expect tab.texts(css(".takings")) == ["USh 18,000"] and is_perfect(tab)
}
