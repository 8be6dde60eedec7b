// The closing review, which takes the counter's place when the evening is over.
import icons { Icon }
import ../game { Serving }
import ../nights { Night }
import ../play
import ../review { Flaw, Mistake }
import ./clicks { is_first_click }
import ./rolled { Rolled }

pub view Closing() {
  live verdict = review.verdict(play.game)
  live hungry = play.customers.count(customer => customer.meal is none)
  live fatal_at: Int? = if @verdict is :spoiled(mistake) { mistake.at } else { none }

  <section class="closing light" aria-label="Closing review" tabindex="-1" autofocus>
    <div class="summary">
      <h2>
        if @hungry == 0 {
          "Everyone ate!"
        } else {
          "{@hungry.with_noun("customer", "customers")} went hungry"
        }
      </h2>
      if play.game.is_perfect() {
        <p class="perfect"><Icon name={icons.star}/>"A perfect night!"</p>
      } else if review.flaw(play.game, play.star(play.game.night)) is some(flaw) {
        <p class="no-star">"No star: {describe(flaw)}."</p>
      }
      <p class="verdict">
        match @verdict {
          :all_fed => "The stock stretched to the last customer. Webale nnyo, cook: thank you very much."
          :closed_early => "No roll is to blame. When you closed, the stock could still serve everyone."
          :spoiled(mistake) => "{blame(mistake)}"
        }
      </p>
      if @verdict is :spoiled(mistake) { <p class="reason">{explain(mistake)}</p> }
      <p class="total">
        "You took USh {play.game.takings().with_commas()} of a possible {play.game.possible_takings().with_commas()}."
      </p>
      <div class="row">
        if @verdict != :all_fed {
          <button class="primary" on.click={play.take_back_mistake()}>
            if @fatal_at is some(at) { "Go back to before roll {at + 1}" } else { "Open up again" }
          </button>
        } else if Night.of(play.game.night + 1) is some(next) {
          <button class="primary" on.click={play.go_to(next)}>
            "Open on {nights.weekday(next).title}"
          </button>
        }
        <button on.click={play.start_over()}>"Start over"</button>
      </div>
    </div>
    <div>
      <h3>"Your rolls"</h3>
      if play.game.evening.rolls.is_empty() { <p>"The pan stayed empty."</p> }
      <Servings servings={play.game.servings()} fatal_at={@fatal_at}/>
      if @hungry > 0 { <Solution/> }
    </div>
  </section>
}

// The answers stay out of the page until they're paid for, since a browser's Find would open them.
view Solution() {
  live price = play.game.solution_price()

  <details open={play.shows_solution}>
    // The second half of a double click would hide what the first had paid for.
    <summary on.click.prevent={if is_first_click(event) { play.toggle_solution() }}>
      "Show a way to serve everyone"
      if @price > 0 { " −{@price.with_commas()}" }
    </summary>
    if play.shows_solution {
      <Servings servings={review.solution(play.game)} fatal_at={none}/>
    }
  </details>
}

view Servings(servings: [Serving], fatal_at: Int?) {
  <ol>
    for at, serving in servings key at {
      <li class.fatal={fatal_at == at}>
        <span class="turn">{at + 1}</span>
        <Rolled roll={serving.roll}/>
        <span class="recipe">"{serving.roll.filling} in {serving.roll.wrapper}"</span>
        <span class="eater">{serving.eater?.first_name else "The stork"}</span>
      </li>
    }
  </ol>
}

table describe(flaw: Flaw) -> Str {
  :hint                => "you took a hint"
  :fatal_roll          => "an earlier roll ran the stock short"
  :hint_and_fatal_roll => "you took a hint, and an earlier roll ran the stock short"
}

fn blame(mistake: Mistake) -> Text {
  roll = mistake.serving.roll
  "Roll {mistake.at + 1}, {roll.filling} in {roll.wrapper}, was the first that made it impossible to serve everyone."
}

fn explain(mistake: Mistake) -> Text {
  roll = mistake.serving.roll
  var text = match mistake.serving.eater {
    some(eater) =>
      "{eater.first_name} did want {roll.word()}, but there was another way to roll it."
    none => "Nobody was waiting for {roll.word()}."
  }

  if mistake.wrapper_was_for is some(person) {
    text += " The {roll.wrapper} chapati could have fed {person.first_name}."
  }

  if mistake.filling_was_for is some(person) {
    text += " The {roll.filling} omelet could have fed {person.first_name}."
  }

  text
}
