// The stall's painted sign, and the controls beside it.
import ../nights
import ../play

pub view Masthead() {
  <header>
    <h1>"Roll " <b>"One Word"</b> " in Another"</h1>
    <div class="controls">
      <span class="takings">"USh {play.game.takings().with_commas()}"</span>
      <span class="night">{nights.weekday(play.game.night).title}</span>
      <button disabled={play.game.is_closed()} on.click={play.close_early()}>"Close early"</button>
    </div>
  </header>
}
