// The line of orders, as tickets on a rail.
import ../cones/customers { Customer }
import ../rules/order { Order }
import ../rules/piece { Piece }
import ../session
import ./swatch { Swatch }

pub view Line() {
  served = session.game.plates.size

  <ol class="rail" class.still={session.happening.is_instant()} aria-label="Orders">
    for place, order in session.game.orders key place {
      <Ticket
        customer={Customer.all[place]}
        order={order}
        is_served={place < served}
        is_just_served={place == served - 1 and session.last_cut == :accepted}
        is_next={place == served}
      />
    }
  </ol>
}

view Ticket(
  customer: Customer,
  order: Order,
  is_served: Bool,
  is_just_served: Bool,
  is_next: Bool,
) {
  <li
    class="ticket"
    class.served={is_served}
    aria-current={is_next}
    style.border-top-color={customer.coat}
  >
    <h3>
      {customer.title}
      if is_next { <small>" next"</small> }
    </h3>
    <ol>
      for i, ingredient in order.ingredients key i {
        <li><Swatch piece={Piece { ingredient }}/>{ingredient.name}</li>
      }
    </ol>
    if is_served {
      <span class="stamp" class.fresh={is_just_served}>"Served"</span>
    }
  </li>
}
