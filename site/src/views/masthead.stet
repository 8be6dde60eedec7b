// The stall's painted sign, and the controls beside it.
import icons { Icon }
import ../nights
import ../play
import ./calendar { Calendar }

pub view Masthead() {
  var shows_calendar = false
  live night = play.game.night

  <header>
    <h1>"Roll " <b>"One Word"</b> " in Another"</h1>
    <div class="controls">
      <span class="takings">"USh {play.game.takings().with_commas()}"</span>
      <button on.click={@shows_calendar = true}>
        <Icon name={icons.calendar}/>
        "{nights.weekday(@night).title}, week {nights.week(@night)}"
      </button>
      <button disabled={play.game.is_closed()} on.click={play.close_early()}>"Close early"</button>
    </div>
  </header>
  if @shows_calendar { <Calendar on.close={@shows_calendar = false}/> }
}
