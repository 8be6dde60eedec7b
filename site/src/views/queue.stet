// Tonight's customers, each with a clue to their order.
import ../customer { Customer, hint_cost }
import ../menu
import ../play
import ./clicks { is_first_click }
import ./notes { NoteLine }
import ./portrait { Mood, Portrait }
import ./rolled { Rolled }

pub view Queue() {
  <ul class="queue" class.feasting={play.game.has_fed_everyone()} aria-label="Customers">
    for place, customer in play.customers { <Place place={place} customer={customer}/> }
  </ul>
}

view Place(place: Int, customer: Customer) {
  live mood: Mood = if customer.meal is not none {
    :fed
  } else if play.is_reviewing {
    :hungry
  } else {
    :waiting
  }

  <li class="customer {@mood.name}">
    <div class="person">
      <Portrait person={customer.person} mood={@mood}/>
      <span class="name">{customer.person.first_name}</span>
    </div>
    <div class="bubble">
      <p class="clue">
        {menu.clue_for(customer.order)} " " <small>"({customer.order.size})"</small>
      </p>
      if customer.meal is some(meal) {
        <p class="meal"><Rolled roll={meal}/></p>
      } else if @mood == :hungry {
        <p class="grumble">"Still hungry"</p>
      } else {
        if not play.game.is_closed() {
          <NoteLine place={place} name={customer.person.first_name}/>
        }
        <Hint customer={customer}/>
      }
    </div>
  </li>
}

view Hint(customer: Customer) {
  live offer = if customer.hints == 0 { "Hint" } else { "Tell me" }

  <div class="help">
    <span class="hint" aria-live="polite">{customer.hint() else ""}</span>
    if customer.can_hint() and not play.game.is_closed() {
      // The second half of a double click would give the whole word away.
      <button
        class="plain ask"
        aria-label="{@offer}, {customer.person.first_name}, for {hint_cost} shillings"
        on.click={if is_first_click(event) { play.ask_for_hint(customer.order) }}
      >
        "{@offer} −{hint_cost}"
      </button>
    }
  </div>
}
