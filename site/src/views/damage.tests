// Saves that have been damaged or edited, as the player meets them.
import random
import test_tabs { BrowserTab, css, open_tab }
import ../player {
  cook, damage_message, meals, notes, open_quiet_tab, open_saved_tab, saving_warning, serve_monday,
  serve_tuesday, standings, stock, week_of_stars,
}
import ../samples { changed, entry, save_of }

with test_tabs

test "a night that can't be read is announced until a move is saved, and erases no other's best" {
  damaged = save_of([entry(2, best: 12000), entry(3, hinted: "titan")])
  tab = open_saved_tab(damaged)
  expect tab.is_visible(damage_message)
  expect standings(tab)[1..3] == ["Everyone ate · USh 12,000", "Fresh stock"]
  cook(tab, "PA(TEN)T")
  tab.reload()
  expect not tab.is_visible(damage_message) and meals(tab) == ["PATENT"]
  expect standings(tab)[1] == "Everyone ate · USh 12,000"
  expect tab.stored(:local, "ledger.unread") == damaged
}

test "whichever value in a save is damaged, the other nights keep their rolls and their best" {
  set_time_limit(120s)
  monday = entry(1, rolls: "PA(TEN)T")
  tuesday = entry(2, rolls: "L(AT)ENT", hinted: "HEATER", has_closed_early: true, best: 12000)
  wednesday = entry(3, best: 14500)
  (name, value) = each(
    ("last_night", "2"),
    ("night", "2"),
    ("wrapper", `"LENT"`),
    ("filling", `"AT"`),
    ("opening", "1"),
    ("hinted", `["HEATER"]`),
    ("has_closed_early", "true"),
    ("best", "12000"),
  )

  wrong = each("-1", "365", `"soon"`, "null", "[0]")
  save = save_of([monday, tuesday, wednesday], last_night: 2)
  tab = open_saved_tab(changed(save, "\"{name}\":{value}", "\"{name}\":{wrong}"))
  expect stock(tab) == "LESS POT / IN ION"
  tab.click("Monday, week 1")
  expect tab.texts(css(".standing"))[2] == "Everyone ate · USh 14,500"
}

test "a save that can't be read at all is announced, and the message can be dismissed" {
  tab = open_saved_tab(each("not JSON", "", "[]", `{"entries":7}`))
  expect tab.is_visible(damage_message)
  tab.click("Dismiss")
  expect not tab.is_visible(damage_message)
  cook(tab, "PA(TEN)T")
  tab.reload()
  expect not tab.is_visible(damage_message) and meals(tab) == ["PATENT"]
}

test "the message returns until a move is saved, and each damaged text gets a key of its own" {
  first = open_saved_tab("first")
  expect first.is_visible(damage_message)
  first.click("Dismiss")
  first.reload()
  expect first.is_visible(damage_message)
  cook(first, "PA(TEN)T")
  expect first.is_visible(damage_message)
  first.reload()
  expect not first.is_visible(damage_message) and meals(first) == ["PATENT"]
  first.close()

  second = open_saved_tab("second")
  expect second.is_visible(damage_message) and meals(second) == []
  cook(second, "PO(IN)T")
  expect second.stored(:local, "ledger.unread") == "first"
  expect second.stored(:local, "ledger.unread.2") == "second"
}

test "the stall stays open if its save is nonsense, or storage is full" {
  tab = open_tab("/")
  tab.store(:local, "ledger", `{"last_night": -3}`)
  tab.reload()
  tab.set_storage_full(true)
  cook(tab, "PA(TEN)T PO(IN)T")
  expect stock(tab) == "LESS / ION"
}

test "a save that breaks the rules opens with just its fair moves" {
  monday = entry(1, rolls: "PA(TEN)T PO(TEN)T", hinted: "POINT POINT POINT CHEAT")
  tab = open_saved_tab(save_of([monday]), address: "/")
  expect stock(tab) == "LESS POT / IN ION" and tab.texts(css(".hint")) == ["", "POINT"]
}

test "a saved note for nobody doesn't show, and one from another stock is used up" {
  monday = entry(1, notes: [(-1, "C(HE)AT"), (1, "C(HE)AT"), (3, "C(HE)AT")])
  tab = open_saved_tab(save_of([monday]))
  expect notes(tab) == "Okello CHEAT Used up" and tab.is_disabled("Cook the plan")
}

test "a first visit brings no message" { expect not open_quiet_tab("/").is_visible(damage_message) }

test "a save whose nights can all be read brings no message" {
  wednesday = entry(3, hinted: "TITAN", best: 14500)
  tab = open_saved_tab(save_of([wednesday], last_night: each(3, -3)))
  expect not tab.is_visible(damage_message) and standings(tab)[2] == "Everyone ate · USh 14,500"
}

test "the message fits a phone, and covers nothing that the cook needs" {
  tab = open_saved_tab("not JSON")
  tab.resize(340, 700)
  tab.click("Hint, Nakato, for 500 shillings")
  cook(tab, "PA(TEN)T")
  tab.click("Close early")
  tab.click("Show a way to serve everyone −2,000")
  expect tab.is_visible(damage_message) and not tab.overflows_horizontally(css("html"))
}

fn win_two_nights() -> BrowserTab {
  tab = open_quiet_tab("/?night=1")
  serve_monday(tab)
  tab.click("Open on Tuesday")
  serve_tuesday(tab)
  tab
}

// Changes the first `right` in the save, and returns the text.
fn miswrite(tab: BrowserTab, right: Str, wrong: Str, is_heard: Bool = false) -> Text {
  save = tab.stored(:local, "ledger") else panic("there's a save")
  damaged = changed(save, right, wrong)
  tab.store(:local, "ledger", damaged, is_heard: is_heard)
  damaged
}

fn is_in_browser(tab: BrowserTab, text: Str) -> Bool {
  tab.stored_keys(:local).any(key => key.starts_with("ledger") and tab.stored(:local, key) == text)
}

fn hints(tab: BrowserTab) -> Text { tab.texts(css(".hint")).join("") }

test "a save with no list of nights is announced, and its text is kept" {
  tab = win_two_nights()
  damaged = miswrite(tab, "entries", "entriez")
  tab.visit("/?night=5")
  expect tab.is_visible(damage_message) and standings(tab)[..2] == ["Fresh stock", "Fresh stock"]
  tab.click("Hint, Amina, for 500 shillings")
  hint = hints(tab)
  tab.reload()
  expect not tab.is_visible(damage_message) and is_in_browser(tab, damaged)
  expect hint != "" and hints(tab) == hint
}

test "a night with a misspelled field is announced, and keeps the rest" {
  (right, wrong, eaten, monday) =
    each(("best", "besu", 3, "Started"), ("rolls", "rollz", 0, "Everyone ate · USh 9,000"))

  tab = win_two_nights()
  _ = miswrite(tab, right, wrong)
  tab.visit("/?night=1")
  expect tab.is_visible(damage_message) and meals(tab).size == eaten
  expect standings(tab)[..2] == [monday, "Everyone ate · USh 12,000"]
  expect week_of_stars(tab) == "★★☆☆☆☆☆"
}

test "two wins open with no message, even if the last night played is misspelled" {
  tab = win_two_nights()
  _ = miswrite(tab, "last_night", each("last_night", "last_nighx"))
  tab.visit("/")
  expect not tab.is_visible(damage_message) and week_of_stars(tab) == "★★☆☆☆☆☆"
}

const quota = 5 * 1024 * 1024
const bulk_size = quota - 20_000

// Stet has a short key of its own, which a test can't see. This leaves space for it.
const least_room = 300
const ample_room = 10_000

// Fills the site's storage but for `room` characters. A shorter save can then still replace a
// longer one, as it can't after `set_storage_full`. The bulk is slow to store, so it's stored once.
fn leave_room(tab: BrowserTab, room: Int) {
  if not tab.stored_keys(:local).has("bulk") { tab.store(:local, "bulk", "x".repeat(bulk_size)) }
  tab.store(:local, "padding", "")
  used = tab.stored_keys(:local).sum(key => {
    key.size + if key == "bulk" { bulk_size } else { (tab.stored(:local, key) else "").size }
  })

  tab.store(:local, "padding", "x".repeat(quota - used - room))
}

test "with no room to keep a damaged night's text, a move waits to be saved" {
  set_time_limit(120s)
  tab = win_two_nights()
  damaged = miswrite(tab, `"PAT"`, `"pAT"`)
  tab.visit("/?night=5")
  expect tab.is_visible(damage_message)
  leave_room(tab, least_room)
  tab.click("Hint, Amina, for 500 shillings")
  hint = hints(tab)
  expect hint != "" and tab.is_visible(saving_warning) and is_in_browser(tab, damaged)
  leave_room(tab, ample_room)
  cook(tab, "RE(WAR)D")
  expect not tab.is_visible(saving_warning)
  tab.reload()
  expect hints(tab) == hint and meals(tab) == ["REWARD"] and week_of_stars(tab) == "☆★☆☆-☆☆"
  expect is_in_browser(tab, damaged)
}

// These lose a night, a field, the list of nights, and the whole save.
const mistakes: List<(Text, Text)> = [
  (`"night":`, `"night":-`),
  (`"has_closed_early"`, `"has_closed_earlz"`),
  (`"entries"`, `"entriez"`),
  (`{`, ""),
]

fn close_or_open(tab: BrowserTab) {
  tab.click(if tab.is_disabled("Close early") { "Open up again" } else { "Close early" })
}

// Real storage needs Chromium, which is slow, so a few sessions are drawn from seeds.
test "whatever the damage and the room, no move in either tab destroys a damaged text" {
  set_time_limit(120s)
  var rng = random.new(each(1..=8)), damaged = List<Text>()
  tabs = [open_quiet_tab("/?night=1"), open_quiet_tab("/?night=2")]
  for tab in tabs { close_or_open(tab) }
  for _ in 0..5 {
    tab = tabs[rng.below(2)]
    if not damaged.any(text => tab.stored(:local, "ledger") == text) {
      (right, wrong) = mistakes[rng.below(mistakes.size)]
      leave_room(tab, ample_room)
      damaged.push(miswrite(tab, right, wrong))
    }

    if rng.below(2) == 0 {
      tab.reload()
      expect tab.is_visible(damage_message)
    }

    room = [least_room, least_room + rng.below(600), ample_room][rng.below(3)]
    leave_room(tab, room)
    before = tab.stored(:local, "ledger")
    close_or_open(tab)
    expect damaged.all(text => is_in_browser(tab, text))
    if tab.stored(:local, "ledger") == before { expect tab.is_visible(saving_warning) }
    if room == ample_room { expect not tab.is_visible(saving_warning) }
  }
}

test "a roll that damage took from an open page is saved when it's made again" {
  tab = open_quiet_tab("/")
  cook(tab, "PA(TEN)T")
  damaged = miswrite(tab, "rolls", "rollz", is_heard: true)
  expect meals(tab) == []
  cook(tab, "PA(TEN)T")
  tab.reload()
  expect meals(tab) == ["PATENT"] and is_in_browser(tab, damaged)
}

test "an open page keeps what it had when the whole save is ruined" {
  tab = open_quiet_tab("/")
  cook(tab, "PA(TEN)T")
  tab.store(:local, "ledger", "not JSON")
  cook(tab, "PO(IN)T")
  tab.reload()
  expect meals(tab) == ["PATENT", "POINT"] and is_in_browser(tab, "not JSON")
}
