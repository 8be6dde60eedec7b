import ./keys
import ./play
import ./saving
import ./views/closing { Closing }
import ./views/counter { Counter }
import ./views/damage { DamageNotice }
import ./views/masthead { Masthead }
import ./views/queue { Queue }
import ./views/skyline { Skyline }
import ./views/stork { Stork }

view Page() {
  <main class="page dark" on.keydown={keys.press(event)}>
    <div class="scene">
      <Skyline/>
      <Masthead/>
      if saving.shows_damage { <DamageNotice/> }
      <div class="street">
        <Queue/>
        <Stork meals={play.game.servings().count(serving => serving.eater is none)}/>
      </div>
    </div>
    <div class="worktop">
      // Each night has its own review, which takes the focus as it appears.
      if play.is_reviewing { <Closing key={play.game.night}/> } else { <Counter/> }
    </div>
  </main>
}
