import widgets/dialog
import widgets/shortcuts
import ../customer { hint_cost }
import ../keys
import ../roll { Roll }
import ./rolled { Rolled }

const patent = Roll { wrapper: "PAT", filling: "TEN", opening: 2 }

pub view Help(on.close) {
  <dialog.Dialog aria-label="How to play" on.close={on.close()}>
    <h2 tabindex="-1" autofocus>"How to play"</h2>
    <p>"In Kampala, an omelet rolled in a chapati is a rolex. At this stall, both are words."</p>
    <Example/>
    <ul>
      <li>
        "Pick a chapati and an omelet, and choose a gap between the chapati’s letters. Serve the customers in any order."
      </li>
      <li>
        "Each ingredient is used once. A word that nobody’s waiting for goes to the stork, but a roll that’s not on the stall’s list just comes undone."
      </li>
      <li>
        "Some orders can be rolled two ways, and one way may take what another customer needs."
      </li>
      <li>
        "The stock can always serve everyone. If it stops being able to, the closing review names the roll that did it."
      </li>
      <li>
        "A hint comes out of that customer’s tip. Hints are never refunded, even if you start over."
      </li>
      <li>
        "Showing a way to serve everyone takes every remaining hint of each customer who’s still hungry, so the solution costs {hint_cost} shillings for each of those hints."
      </li>
    </ul>
    <h3>"Planning"</h3>
    <ul>
      <li>
        "With a roll in the pan, choose “Pencil in” to note it by a customer’s clue. Keys 1 to 8 do the same, by place in the queue. It’s free, and never tells you whether you’re right."
      </li>
      <li>
        "Choose a note to put it back in the pan, or use its eraser to rub it out. Starting over rubs them all out."
      </li>
      <li>
        "The trays mark what’s pencilled. Notes that share a chapati or an omelet say “Clash”, and one whose ingredient has gone says “Used up”."
      </li>
      <li>
        "When no note says either, “Cook the plan” rolls them in queue order, just as you would by hand."
      </li>
      <li>
        "A perfect night earns a star in the calendar. Feed everyone, without ever taking a hint that night, or making a roll that the review would blame. Going back or starting over won’t forgive one."
      </li>
      <li>
        "An empty star, in the calendar or beside the takings, is still to play for, and goes when you take a hint or the review blames a roll."
      </li>
    </ul>
    <div class="wide-only"><shortcuts.Sheet commands={keys.commands}/></div>
    <footer><button class="primary" on.click={on.close()}>"Back to the stall"</button></footer>
  </dialog.Dialog>
}

pub view Example() {
  <p class="example">
    <span><b class="inner">{patent.filling}</b> " inside " <b>{patent.wrapper}</b> " makes"</span>
    <span class="result"><Rolled roll={patent}/></span>
  </p>
}
