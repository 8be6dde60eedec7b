// The steps that a player takes, for the page's tests.
import test_tabs { BrowserTab, css, open_blank_tab }
import ./helpers { rolled }

// Sound needs Chromium, so a test of many cases is much quicker without it.
pub fn open_quiet_tab(address: Str) -> BrowserTab {
  tab = open_blank_tab()
  tab.store(:local, "muted", "true")
  tab.visit(address)
  tab
}

// Makes rolls such as "PA(TEN)T PO(IN)T".
pub fn cook(tab: BrowserTab, rolls: Str) {
  for text in rolls.words() {
    roll = rolled(text)
    tab.click("{roll.wrapper} chapati")
    tab.click("{roll.filling} omelet")
    tab.click("Open between {roll.front()} and {roll.back()}")
    tab.click("Roll it")
  }
}

pub fn said(tab: BrowserTab) -> Text { tab.texts(css(".say")).join("") }

pub fn stock(tab: BrowserTab) -> Text {
  wrappers = tab.texts(css(".chapati:not([disabled])")).join(" ")
  fillings = tab.texts(css(".omelet:not([disabled])")).join(" ")
  "{wrappers} / {fillings}"
}
