// The one trip that the attendant should be thinking about, large enough to read on the move.
import icons { Icon }
import ../../share/minutes { span }
import ../../src/journey { Journey }
import ../../src/queue { Risk }
import ../../src/tickets { Ticket }
import ./compartments { OrderCounts }
import ./queue_buttons { MarkServedButton, PutBackButton, StartButton }
import ./ticket_words { byline, SharedMark, TrayList }
import ./trips { minutes_until_due }

pub view NextTrip(train: Journey, ticket: Ticket, risks: List<Risk>, counts: OrderCounts) {
  live is_in_hand = ticket.status.is_in_hand()
  live due_in = minutes_until_due(train, ticket)

  <article class="card next-trip dark" class.in-hand={@is_in_hand}>
    <h2>
      if @is_in_hand {
        "In hand"
      } else if @due_in == 0 {
        "Next: start now"
      } else {
        "Next: start in {span(@due_in)}"
      }
    </h2>
    <dl>
      <div><dt>"Compartment"</dt><dd>{ticket.choice.compartment}</dd></div>
      <div><dt>"Knock at"</dt><dd>{ticket.knock?.label else ""}</dd></div>
    </dl>
    <div class="next-order">
      <strong><TrayList ticket={ticket}/></strong>
      <small>"{byline(ticket)} · {ticket.station} at {ticket.arrival.label}"</small>
      <SharedMark ticket={ticket} counts={counts}/>
      if not ticket.choice.note.is_blank() { <p class="note">{ticket.choice.note}</p> }
      if ticket.status is :rushed {
        <p class="danger">"There won't be time to eat this, so pack it to go."</p>
      }
    </div>
    <div class="next-buttons">
      if @is_in_hand {
        <MarkServedButton class="primary" code={train.code} ticket={ticket}/>
        <PutBackButton code={train.code} ticket={ticket} risks={risks}/>
      } else {
        <StartButton class="primary" train={train} ticket={ticket} risks={risks}>
          <Icon name={icons.play}/>"Start this order"
        </StartButton>
      }
    </div>
  </article>
}
