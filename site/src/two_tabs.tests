// Two tabs play Monday and Tuesday while storage fills and empties, beside a model of the rules.
import test_tabs { BrowserTab, css, role, wait }
import ./helpers { rolled }
import ./ledger { Ledger }
import ./people { person_at }
import ./player { cook, is_perfect, meals, open_quiet_tab, pencil, tonights_star, why_no_star }
import ./save_text { read_ledger }

with test_tabs

table Day | night: Int | title: Str | blunder: Str | rolls: List<Text> {
  monday  | 1          | "Monday"   | "PA(IN)T"    | ["PA(TEN)T", "L(ION)ESS", "PO(IN)T"]
  tuesday | 2          | "Tuesday"  | "P(AT)ER"    | ["H(EAT)ER", "P(ITCH)ER", "L(AT)ENT", "MAN(ATE)E"]
}

type Move = roll | serve_the_rest | hint | see_solution | start_over | toggle_note | blunder
type Act = play(Move) | choose(Day) | reload
data Step { is_second_tab: Bool, is_full: Bool, act: Act }

// Customers are fed in the queue's order, and `hints` has a number for each place in it.
data Standing {
  fed: Int = 0,
  hints: List<Int> = [0, 0, 0, 0],
  best: Int = 0,
  // Only the last customer ever has a note.
  has_note: Bool = false,
  // The day's blunder is fatal, and is taken back by the next move.
  holds_blunder: Bool = false,
  has_blundered: Bool = false,
  // A review has been shown since then.
  knows_of_blunder: Bool = false,
  has_star: Bool = false,
}

type Book = Map<Day, Standing>
data Cook { tab: BrowserTab, day: Day = :monday, unsaved: Book = Map(), is_warned: Bool = false }

test "whatever two tabs play, a move saves all of it once there's room" (steps: [Step; 10]) {
  set_time_limit(120s)
  play_out(steps)
}

test "on one night, the last tab's rolls are kept, with the higher best and the larger hints" {
  saves_last = each(false, true)
  play_out([
    Step { is_second_tab: false, is_full: true, act: :play(:hint) },
    Step { is_second_tab: false, is_full: true, act: :play(:serve_the_rest) },
    Step { is_second_tab: true, is_full: true, act: :play(:roll) },
    Step { is_second_tab: true, is_full: true, act: :play(:see_solution) },
    Step { is_second_tab: not saves_last, is_full: false, act: :choose(:monday) },
    Step { is_second_tab: saves_last, is_full: false, act: :choose(:tuesday) },
  ])
}

test "a night that a tab only looked at doesn't replace another tab's rolls" {
  play_out([
    Step { is_second_tab: false, is_full: true, act: :choose(:monday) },
    Step { is_second_tab: false, is_full: true, act: :choose(:tuesday) },
    Step { is_second_tab: true, is_full: false, act: :play(:roll) },
    Step { is_second_tab: false, is_full: false, act: :play(:roll) },
  ])
}

test "choosing tonight again on full storage loses nothing" {
  play_out([
    Step { is_second_tab: false, is_full: false, act: :play(:roll) },
    Step { is_second_tab: false, is_full: true, act: :choose(:monday) },
    Step { is_second_tab: false, is_full: true, act: :reload },
  ])
}

test "a tab saves again after another has saved the very same roll" {
  play_out([
    Step { is_second_tab: false, is_full: true, act: :play(:roll) },
    Step { is_second_tab: true, is_full: false, act: :play(:roll) },
    Step { is_second_tab: true, is_full: false, act: :play(:serve_the_rest) },
    Step { is_second_tab: false, is_full: false, act: :play(:hint) },
  ])
}

test "on one night, the last tab's notes are kept, with the other's star or fatal roll" {
  saves_last = each(false, true)
  play_out([
    Step {
      is_second_tab: false,
      is_full: true,
      act: :play(each(Move.serve_the_rest, Move.blunder)),
    },
    Step { is_second_tab: true, is_full: true, act: :play(:toggle_note) },
    Step { is_second_tab: not saves_last, is_full: false, act: :choose(:monday) },
    Step { is_second_tab: saves_last, is_full: false, act: :choose(:monday) },
    Step { is_second_tab: true, is_full: false, act: :play(:toggle_note) },
    Step { is_second_tab: true, is_full: false, act: :play(:serve_the_rest) },
  ])
}

fn play_out(steps: [Step]) {
  var cooks = List.filled_by(2, _ => Cook { tab: open_quiet_tab("/?night=1") })
  var stored: Book = Map()
  for step in steps {
    cooks[0].tab.set_storage_full(step.is_full)
    cooks[if step.is_second_tab { 1 } else { 0 }].act(step, edit stored)
    expect_stored(cooks[0].tab, stored)
    for each_cook in cooks { each_cook.expect_shown(stored) }
  }
}

fn Cook.act(edit self, step: Step, edit stored: Book) {
  size_before = stored_text(@tab).size
  match step.act {
    :play(move) => @unsaved[@day] = make(@tab, @day, move, @sees(@day, stored))
    :choose(day) => {
      @tab.click("{@day.title}, week 1")
      @tab.click(css(".day b", text: day.title))
      @day = day
    }
    :reload => {
      @tab.reload()
      @unsaved = Map()
      @is_warned = false
      return
    }
  }

  // Full storage still takes a save that needs no more room than the last.
  @is_warned = step.is_full and @tab.count(role(:alert)) > 0
  if @is_warned { return }
  expect not step.is_full or stored_text(@tab).size <= size_before
  for day in Day.all { stored[day] = @sees(day, stored) }
  @unsaved = Map()
}

fn Cook.sees(self, day: Day, stored: Book) -> Standing {
  theirs = stored.get(day) else Standing {}
  mine = @unsaved.get(day) else return theirs
  Standing {
    ..mine,
    hints: List.filled_by(4, place => max(mine.hints[place], theirs.hints[place])),
    best: max(mine.best, theirs.best),
    has_blundered: mine.has_blundered or theirs.has_blundered,
    knows_of_blunder: mine.knows_of_blunder or theirs.knows_of_blunder,
    has_star: mine.has_star or theirs.has_star,
  }
}

// Makes the move in the tab, and returns where the night should then stand.
fn make(tab: BrowserTab, day: Day, move: Move, before: Standing) -> Standing {
  var now = before
  everyone = day.rolls.size
  if now.holds_blunder {
    tab.click("Close early")
    tab.click("Go back to before roll 1")
    now.holds_blunder = false
    now.see_review()
  } else if now.fed == everyone or move == :start_over or (move == :blunder and now.fed > 0) {
    if now.fed < everyone {
      tab.click("Close early")
      now.see_review()
    }

    tab.click("Start over")
    now.fed = 0
    now.has_note = false
  } else if move == :blunder {
    cook(tab, day.blunder)
    now.holds_blunder = true
    now.has_blundered = true
  } else if move == :toggle_note {
    name = person_at(day.night, everyone - 1).first_name
    if now.has_note {
      tab.click("Rub out {name}’s note")
    } else {
      pencil(tab, day.rolls[everyone - 1], name)
    }

    now.has_note = not now.has_note
  } else if move == :see_solution {
    tab.click("Close early")
    tab.click(css("summary"))
    tab.click("Open up again")
    now.see_review()
    for place in now.fed..everyone { now.hints[place] = 2 }
  } else if move == :hint and now.hints[now.fed] < 2 {
    tab.click(css(".customer:nth-child({now.fed + 1}) .ask"))
    now.hints[now.fed] += 1
  } else {
    now.fed = if move == :serve_the_rest { everyone } else { now.fed + 1 }
    cook(tab, day.rolls[before.fed..now.fed].join(" "))
    if now.fed == everyone {
      now.best = max(now.best, 3000 * everyone - 500 * now.hints.sum())
      if now.hints.sum() == 0 and not now.has_blundered { now.has_star = true }
      now.see_review()
    }
  }

  if now.fed == everyone { wait(2s) }
  now
}

fn Standing.see_review(edit self) { @knows_of_blunder = @has_blundered }

fn Standing.star(self) -> Str {
  if @has_star { "★" } else if @hints.sum() > 0 or @knows_of_blunder { "-" } else { "☆" }
}

fn stored_text(tab: BrowserTab) -> Text { tab.stored(:local, "ledger") else "" }

fn expect_stored(tab: BrowserTab, stored: Book) {
  save = read_ledger(stored_text(tab)) else Ledger()
  for day in Day.all {
    standing = stored.get(day) else Standing {}
    moves = save.moves(day.night)
    served = day.rolls[..standing.fed].map(text => rolled(text))
    expect moves.rolls == if standing.holds_blunder { [rolled(day.blunder)] } else { served }
    expect moves.notes.size == if standing.has_note { 1 } else { 0 }
    expect moves.has_had_fatal_roll == standing.has_blundered
    expect save.has_star_on_record(day.night) == standing.has_star
    expect (save.best(day.night) else 0) == standing.best
    for place, text in day.rolls {
      expect moves.hinted.count(order => order == rolled(text).word()) == standing.hints[place]
    }
  }
}

fn Cook.expect_shown(self, stored: Book) {
  standing = @sees(@day, stored)
  expect @tab.count(role(:alert)) == if @is_warned { 1 } else { 0 }
  expect meals(@tab) == @day.rolls[..standing.fed].map(text => rolled(text).word())
  has_fed_everyone = standing.fed == @day.rolls.size
  expect @tab.count(css(".note")) == if standing.has_note and not has_fed_everyone { 1 } else { 0 }
  expect is_perfect(@tab)
    == (has_fed_everyone and standing.hints.sum() == 0 and not standing.has_blundered)
  expect tonights_star(@tab) == standing.star()
  reason = why_no_star(@tab)
  owes_reason = has_fed_everyone and not standing.has_star
  expect reason.contains("hint") == (owes_reason and standing.hints.sum() > 0)
  expect reason.contains("earlier roll") == (owes_reason and standing.has_blundered)
  offers = standing.hints[standing.fed..@day.rolls.size].filter(hints => hints < 2)
  expect @tab.texts(css(".ask")) == offers.map(hints => "{["Hint", "Tell me"][hints]} −500")
}
