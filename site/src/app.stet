import ./menu
import ./play
import ./views/counter { Counter }

view Page() {
  <div class="page dark">
    <main>
      <ul>
        for order in play.stall.orders { <li class="clue">{menu.clue_for(order)}</li> }
      </ul>
      <div class="worktop"><Counter/></div>
    </main>
  </div>
}
