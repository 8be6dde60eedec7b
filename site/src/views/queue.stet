// Tonight's customers, each with a clue to their order.
import ../game { Customer }
import ../menu
import ../play
import ./portrait { Mood, Portrait }
import ./rolled { Rolled }

pub view Queue() {
  <ul class="queue" aria-label="Customers">
    for customer in play.customers { <Place customer={customer}/> }
  </ul>
}

view Place(customer: Customer) {
  live mood: Mood = if customer.meal is not none {
    :fed
  } else if play.is_reviewing {
    :hungry
  } else {
    :waiting
  }

  <li class="customer {@mood.name}">
    <div class="person">
      <Portrait person={customer.person} mood={@mood}/>
      <span class="name">{customer.person.first_name}</span>
    </div>
    <div class="bubble">
      <p class="clue">
        {menu.clue_for(customer.order)} " " <small>"({customer.order.size})"</small>
      </p>
      if customer.meal is some(meal) { <p class="meal"><Rolled roll={meal}/></p> }
    </div>
  </li>
}
