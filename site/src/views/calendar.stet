// The dialog for choosing a night, a week at a time.
import icons { Icon }
import widgets/dialog
import ../nights { Night }
import ../play
import ../saving
import ./star { NightStar }

pub view Calendar(on.close) {
  var week = nights.week(play.game.night)

  // Tonight gets the focus as the dialog opens, but mustn't take it from an arrow later.
  var has_paged = false

  fn turn_to(number: Int) {
    @week = number.clamp(1, nights.weeks)
    @has_paged = true
  }

  <dialog.Dialog aria-label="Choose a night" on.close={on.close()}>
    <div class="week">
      <button
        class="icon"
        aria-label="Previous week"
        aria-disabled={@week == 1}
        on.click={turn_to(@week - 1)}
      >
        <Icon name={icons.chevron_left}/>
      </button>
      <h2>"Week {@week}"</h2>
      <button
        class="icon"
        aria-label="Next week"
        aria-disabled={@week == nights.weeks}
        on.click={turn_to(@week + 1)}
      >
        <Icon name={icons.chevron_right}/>
      </button>
    </div>
    <div class="days">
      for night in @week * 7 - 6..=@week * 7 {
        <button
          class="day"
          aria-current={night == play.game.night}
          autofocus={night == play.game.night and not @has_paged}
          on.click={
            play.go_to(night)
            on.close()
          }
        >
          <b>{nights.weekday(night).title}</b>
          if play.star(night) is some(star) { <NightStar star={star}/> }
          <Standing night={night}/>
        </button>
      }
    </div>
    <footer><button on.click={on.close()}>"Back to the stall"</button></footer>
  </dialog.Dialog>
}

view Standing(night: Night) {
  if saving.ledger.best(night) is some(best) {
    <span class="standing success">"Everyone ate · USh {best.with_commas()}"</span>
  } else if saving.ledger.moves(night).rolls.is_empty() {
    <span class="standing muted">"Fresh stock"</span>
  } else {
    <span class="standing warning">"Started"</span>
  }
}
