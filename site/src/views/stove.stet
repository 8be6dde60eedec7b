// The pan on its charcoal stove, where a wrapper is opened and rolled.
import ../game { Tally }
import ../play { Outcome }
import ../roll { Word }
import ./clicks { is_first_click }
import ./help { Example }
import ./rolled { Rolled }

pub view Stove() {
  live is_first_roll = play.game.night == 1 and play.game.evening.rolls.is_empty()

  <div class="stove">
    <div class="pan">
      if play.pan.wrapper is some(wrapper) {
        <OpenWrapper key={wrapper} wrapper={wrapper}/>
      } else if play.outcome is some(:made(serving)) {
        <div class="finished" aria-hidden="true"><Rolled roll={serving.roll}/></div>
      } else if @is_first_roll and play.pan.filling is none {
        <Example/>
      }
      if play.pan.filling is some(filling) and play.pan.opening is none {
        <span class="filling waiting">{filling}</span>
      }
    </div>
    <p class="say" role="status">
      if play.outcome is some(outcome) { {describe(outcome)} } else { {@next_step} }
    </p>
    // A disabled button would drop the keyboard's focus after every roll.
    <div class="actions">
      <button class="roll" aria-disabled={play.pan.roll() is none} on.click={play.roll_up()}>
        "Roll it"
      </button>
      // The second half of a double click would cook what the first had left, and replace its line.
      <button
        class="cook"
        aria-disabled={not play.plan.can_cook()}
        on.click={if is_first_click(event) { play.cook_plan() }}
      >
        "Cook the plan"
      </button>
    </div>
  </div>
}

view OpenWrapper(wrapper: Word) {
  <div
    class="wrapper"
    class.long={wrapper.size > 4}
    class.undone={play.outcome is some(:undone(_))}
  >
    for at in 0..wrapper.size {
      if at > 0 { <Gap wrapper={wrapper} opening={at}/> }
      <span class="letter">{wrapper[at..at + 1]}</span>
    }
  </div>
}

view Gap(wrapper: Word, opening: Int) {
  live is_open = play.pan.opening == opening

  <button
    class="plain gap"
    aria-label="Open between {wrapper[..opening]} and {wrapper[opening..]}"
    aria-pressed={@is_open}
    on.click={play.open_at(opening)}
  >
    if @is_open and play.pan.filling is some(filling) {
      <span class="filling">{filling}</span>
    } else {
      <span class="slit">"+"</span>
    }
  </button>
}

live next_step: Text = if play.pan.roll() is some(roll) {
  "That spells {roll.word()}. Is it what someone wants?"
} else if play.pan.wrapper is none and play.game.night > 1 {
  "Read every order before you pick a chapati. Some can be rolled two ways."
} else if play.pan.wrapper is none {
  "Read the orders, then pick a chapati."
} else if play.pan.filling is none {
  "Now pick an omelet to go inside."
} else {
  "Choose a gap between the letters to open the chapati."
}

fn describe(outcome: Outcome) -> Text {
  match outcome {
    :made(serving) if serving.eater is some(eater) =>
      "{serving.roll.word()}! “Webale,” says {eater.first_name}."
    :made(serving) =>
      "{serving.roll.word()} is a word, but nobody’s waiting for it. The stork gets it."
    :undone(roll) => "{roll.word()} isn’t on the stall’s list, so it comes undone. Nothing is lost."
    :cooked(tally) => sum_up(tally)
  }
}

fn sum_up(tally: Tally) -> Text {
  var parts = List<Text>()
  if tally.served > 0 { parts.push("{tally.served} served") }
  if tally.wasted > 0 { parts.push("{tally.wasted} to the stork") }
  if tally.undone > 0 { parts.push("{tally.undone} came undone") }
  "{parts.join(", ")}."
}
