// Tells a passenger when to expect the knock, and why.
import calls
import icons { Icon }
import widgets/dialog
import ../../share/breakfast { max_trays_per_order }
import ../../share/minutes { span }
import ../../share/status { Status }
import ../../src/journey { Journey }
import ../../src/orders
import ../../src/tickets { Ticket }
import ./order_forms { OrderEditor }
import ./ticket_words { tray_list, TrayList }
import ./tray_picture { TrayPicture }

// `may_have_more` is false once the passenger has all the trays that they're allowed.
pub view KnockCard(train: Journey, ticket: Ticket, may_have_more: Bool) {
  live decision = calls.deciding_on(ticket.choice)
  live is_waiting = ticket.status.is_waiting()
  var is_editing = false

  fn cancel() {
    if await dialog.confirm(
      "Cancel your order of {tray_list(ticket)}?",
      accept: "Cancel the order",
      decline: "Keep it",
      is_destructive: true,
    ) {
      await Server.orders.cancel(train.code, ticket.id, @decision.seen)
    }
  }

  <article class="card knock knock-{ticket.status.name}">
    <div class="sky" role="status">
      <h2>{headline(ticket.status, ticket.trays.size)}</h2>
      if ticket.knock is some(knock) { <p class="knock-time">{knock.label}</p> }
      if @is_waiting and ticket.knock is some(knock) {
        <p class="countdown" aria-live="off">"in {span(knock.minute - train.now.minute)}"</p>
      }
      <p class="why">{explanation(ticket)}</p>
    </div>
    <div class="row knock-order">
      <TrayPicture picture={ticket.trays[0].picture}/>
      <div>
        <strong><TrayList ticket={ticket}/></strong>
        <small>
          "Compartment {ticket.choice.compartment} · {ticket.station} at {ticket.arrival.label}"
        </small>
        if not ticket.choice.note.is_blank() { <small>"“{ticket.choice.note}”"</small> }
      </div>
      if @is_waiting {
        <span class="row-buttons end">
          <button aria-label="Change {tray_list(ticket)}" on.click={@is_editing = true}>
            "Change"
          </button>
          <button class="ghost" aria-label="Cancel {tray_list(ticket)}" on.click={await cancel()}>
            "Cancel"
          </button>
        </span>
      }
    </div>
    if may_have_more and can_grow(ticket) {
      <div class="row knock-more">
        <button class="primary" on.click={@is_editing = true}>
          <Icon name={icons.plus}/>"Add to this order"
        </button>
        <small>"It all comes with one knock."</small>
      </div>
    }
    if @is_editing {
      <OrderEditor train={train} ticket={ticket} key={ticket.id} on.close={@is_editing = false}/>
    }
  </article>
}

// A flagged order has no time for the trays that it has.
pub fn can_grow(ticket: Ticket) -> Bool {
  ticket.status.is_expected() and ticket.trays.size < max_trays_per_order
}

table headline(status: Status, tray_count: Int) -> Str {
  :on_time or :early or :late | _ => "Expect a knock at"
  :started or :rushed         | 1 => "Your tray is on its way"
  :started or :rushed         | _ => "Your trays are on their way"
  :out_of_time                | _ => "We can't reach you in time"
  :served                     | _ => "Served at"
  :called_off                 | _ => "This order was called off"
}

fn explanation(ticket: Ticket) -> Text {
  knock = ticket.due()
  moved = span((knock - ticket.wanted.minute).abs())
  time_left = "You'll have {span(ticket.arrival.minute - knock)} before {ticket.station}."
  match ticket.status {
    :on_time => "Just as you asked. {time_left}"
    :early => "That's {moved} earlier than you asked, so that everyone can be served. {time_left}"
    :late => "Sorry, that's {moved} later than you asked. {time_left}"
    :out_of_time => "Sorry, this order can't come with time to eat before {ticket.station}. Don't wait for a knock. The dining car can see this too."
    :started => "It has been started, so a delay won't move this time."
    :rushed => "There won't be much time before {ticket.station}, so be ready to take it with you."
    :served => "Enjoy your breakfast."
    :called_off => "Sorry, the dining car won't be bringing this order. Don't wait for a knock."
  }
}
