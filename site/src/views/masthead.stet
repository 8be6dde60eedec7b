// The stall's painted sign, and the controls beside it.
import icons { Icon }
import widgets/tooltips
import ../nights
import ../play
import ../sound
import ./calendar { Calendar }
import ./help { Help }
import ./star { NightStar, star_name }

pub view Masthead() {
  var shows_calendar = false
  var shows_help = false
  live night = play.game.night

  <header id="top">
    <h1>"Roll " <b>"One Word"</b> " in Another"</h1>
    <div class="tonight">
      <span class="takings" tabindex="0" data-tip="Tonight’s takings, in shillings">
        "USh {play.game.takings().with_commas()}"
      </span>
      if play.star(@night) is some(star) {
        <NightStar star={star} tabindex="0" data-tip={star_name(star)}/>
      }
    </div>
    <div class="controls">
      <button on.click={@shows_calendar = true}>
        <Icon name={icons.calendar}/>
        "{nights.weekday(@night).title}, week {nights.week(@night)}"
      </button>
      <button disabled={play.game.is_closed()} on.click={play.close_early()}>"Close early"</button>
      <button
        class="icon"
        aria-label="Sound"
        data-tip="Sound"
        aria-pressed={sound.is_on}
        on.click={sound.toggle()}
      >
        <Icon name={if sound.is_on { icons.volume_2 } else { icons.volume_x }}/>
      </button>
      <button
        class="icon"
        aria-label="How to play"
        data-tip="How to play"
        on.click={@shows_help = true}
      >
        <Icon name={icons.circle_question_mark}/>
      </button>
    </div>
  </header>
  <tooltips.Tooltips/>
  if @shows_help { <Help on.close={@shows_help = false}/> }
  if @shows_calendar { <Calendar on.close={@shows_calendar = false}/> }
}
