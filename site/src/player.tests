// The steps that a player takes, for the page's tests.
import test_tabs { BrowserTab, css, open_blank_tab, wait }
import ./helpers { rolled, winning_monday, winning_tuesday }

pub const damage_message = "Some saved progress couldn’t be read."
pub const saving_warning = "Your changes couldn't be saved on this device."

// Sound needs Chromium, so a test of many cases is much quicker without it.
pub fn open_quiet_tab(address: Str) -> BrowserTab {
  tab = open_blank_tab()
  tab.store(:local, "muted", "true")
  tab.visit(address)
  tab
}

pub fn open_saved_tab(save: Str, address: Str = "/?night=1") -> BrowserTab {
  tab = open_blank_tab()
  tab.store(:local, "ledger", save)
  tab.close()
  open_quiet_tab(address)
}

// Makes rolls such as "PA(TEN)T PO(IN)T".
pub fn cook(tab: BrowserTab, rolls: Str) {
  for text in rolls.words() {
    fill_pan(tab, text)
    tab.click("Roll it")
  }
}

pub fn fill_pan(tab: BrowserTab, text: Str) {
  roll = rolled(text)
  tab.click("{roll.wrapper} chapati")
  tab.click("{roll.filling} omelet")
  tab.click("Open between {roll.front()} and {roll.back()}")
}

pub fn pencil(tab: BrowserTab, text: Str, name: Str) {
  fill_pan(tab, text)
  tab.click("Pencil in for {name}")
}

// Returns each note that shows, after its customer's name and before any warning.
pub fn notes(tab: BrowserTab) -> Text {
  tab.texts(css(".customer:has(.note) .name, .note, .caution")).join(" ")
}

// Feeds everyone on night 1, and waits for the review.
pub fn serve_monday(tab: BrowserTab) {
  cook(tab, winning_monday)
  wait(2s)
}

pub fn serve_tuesday(tab: BrowserTab) {
  cook(tab, winning_tuesday)
  wait(2s)
}

pub fn said(tab: BrowserTab) -> Text { tab.texts(css(".say")).join("") }

pub fn meals(tab: BrowserTab) -> List<Text> { tab.texts(css(".meal")) }

pub fn stork(tab: BrowserTab) -> Text? { tab.attribute(css(".stork"), "aria-label") }

pub fn stock(tab: BrowserTab) -> Text {
  wrappers = tab.texts(css(".chapati:not([disabled])")).join(" ")
  fillings = tab.texts(css(".omelet:not([disabled])")).join(" ")
  "{wrappers} / {fillings}"
}

// Reads this week from the calendar, and shuts it again.
pub fn standings(tab: BrowserTab) -> List<Text> {
  tab.click(css(".controls button:first-child"))
  week = tab.texts(css(".standing"))
  tab.click("Back to the stall")
  week
}

// Returns the ingredients that are marked as pencilled, and then those that clash.
pub fn marks(tab: BrowserTab) -> Text {
  "{tab.texts(css(".pencilled")).join(" ")} / {tab.texts(css(".clashing")).join(" ")}"
}

pub fn is_perfect(tab: BrowserTab) -> Bool { tab.is_visible("A perfect night!") }

pub fn why_no_star(tab: BrowserTab) -> Text { tab.texts(css(".no-star")).join("") }

// Reads this week's stars from the calendar, as in "★☆-☆☆☆☆", and shuts it again. Tonight's has
// to be the one beside the takings.
pub fn week_of_stars(tab: BrowserTab) -> Text {
  tab.click(css(".controls button:first-child"))
  week = List.filled_by(7, day => star_in(tab, ".day:nth-child({day + 1})")).join("")
  expect star_in(tab, ".day[aria-current=true]") == tonights_star(tab)
  tab.click("Back to the stall")
  week
}

pub fn tonights_star(tab: BrowserTab) -> Text { star_in(tab, ".tonight") }

// The name that a screen reader gives the star has to agree with how it's drawn.
fn star_in(tab: BrowserTab, selector: Str) -> Text {
  star = css("{selector} [role=img]")
  if tab.count(star) == 0 { return "-" }
  is_solid = tab.count(css("{selector} .solid")) == 1
  expect tab.name_of(star) == if is_solid { "Perfect night" } else { "Star to play for" }
  if is_solid { "★" } else { "☆" }
}
