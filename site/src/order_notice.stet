// Tells whoever is ordering that the compartment already has an order.
import icons { Icon }
import ../../src/account
import ../../src/orders
import ../../src/queue
import ../../src/tickets { Ticket }
import ./compartments { orders_for }
import ./ticket_words { TrayList }

// A passenger can't see anyone else's compartment or destination, so they're told only of their own
// orders. `changing` is the id of the order that the form is for, if it has been placed.
pub view OrderNotice(code: Text, typed: Str, changing: Str?) {
  live me = Server.account.me()

  // This is there even when it's empty, so that a screen reader announces what comes into it.
  <div class="order-notice" role="status">
    if @me?.is_steward == true {
      <AnyonesOrders code={code} typed={typed} changing={changing}/>
    } else {
      <OwnOrders code={code} typed={typed} changing={changing}/>
    }
  </div>
}

view AnyonesOrders(code: Text, typed: Str, changing: Str?) {
  live tickets = Server.queue.list(code)

  for ticket in orders_for(typed, @tickets else [], changing) { <Line ticket={ticket}/> }
}

view OwnOrders(code: Text, typed: Str, changing: Str?) {
  live tickets = Server.orders.mine(code)

  for ticket in orders_for(typed, @tickets else [], changing) { <Line ticket={ticket}/> }
}

view Line(ticket: Ticket) {
  <p class="alert warning">
    <Icon name={icons.triangle_alert}/>
    <span>
      "Compartment {ticket.choice.compartment} already has an order: " <TrayList ticket={ticket}/>
      " for {ticket.station}, {outcome(ticket)}."
    </span>
  </p>
}

fn outcome(ticket: Ticket) -> Text {
  knock = ticket.knock else return "can't be served in time"
  if ticket.status is :served { "served at {knock.label}" } else { "knock at {knock.label}" }
}
