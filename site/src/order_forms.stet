// The forms in which someone chooses their trays, a station and a time.
import drafts
import editing { Draft }
import widgets/dialog
import ../../src/journey { Journey }
import ../../src/order { Choice }
import ../../src/orders
import ../../src/tickets { Ticket }
import ./order_fields { is_ahead, OrderFields }

pub view FirstOrderForm(train: Journey) {
  var draft = Draft<Choice>.blank()

  if reason_closed(train) is some(reason) {
    <p class="empty">{reason}</p>
    return
  }
  <form
    class="order-form"
    edits={edit @draft}
    key={train.code}
    on.submit={_ = await Server.orders.place(train.code, form)}
  >
    <OrderFields train={train} choice={edit @draft}/>
    // Without this, a reload would empty the form, since its trays aren't in fields.
    <drafts.Autosave name="first order"/>
    <footer><button class="primary">"Order breakfast"</button></footer>
  </form>
}

fn reason_closed(train: Journey) -> Text? {
  if train.menu.is_empty() or train.stations.is_empty() {
    return "The steward is still setting up breakfast. The menu will appear here."
  }

  if train.menu.all(it => it.is_sold_out) { return "Sorry, everything has sold out." }
  if not train.stations.any(it => is_ahead(train, it)) { return "Breakfast is over on this train." }
  none
}

// `like` is an earlier order, whose compartment, station and time this one starts with.
pub view NewOrderDialog(train: Journey, like: Choice? = none, on.close) {
  var draft = Draft<Choice>.blank().preset((edit new) => if like is some(earlier) {
    new.stop_id.set(earlier.stop_id)
    new.lead.set(earlier.lead)
    new.compartment.set(earlier.compartment)
  })

  <dialog.Dialog class="roomy" aria-label="New order" on.close={on.close()}>
    if reason_closed(train) is some(reason) {
      <p class="empty">{reason}</p>
      <button type="button" on.click={on.close()}>"Close"</button>
    } else {
      <form
        class="order-form"
        edits={edit @draft}
        key={train.code}
        on.submit={
          _ = await Server.orders.place(train.code, form)
          on.close()
        }
      >
        <OrderFields train={train} choice={edit @draft}/>
        <footer>
          <button type="button" on.click={on.close()}>"Close"</button>
          <button class="primary">"Order breakfast"</button>
        </footer>
      </form>
    }
  </dialog.Dialog>
}

pub view OrderEditor(train: Journey, ticket: Ticket, on.close) {
  var draft = Draft.of(ticket.choice)

  <dialog.Dialog class="roomy" aria-label="Change your order" on.close={on.close()}>
    <form
      class="order-form"
      edits={edit @draft}
      key={ticket.id}
      on.submit={
        await Server.orders.change(train.code, ticket.id, form)
        on.close()
      }
    >
      <OrderFields train={train} saved={ticket} choice={edit @draft}/>
      <footer>
        <button type="button" on.click={on.close()}>"Close"</button>
        <button class="primary">"Save changes"</button>
      </footer>
    </form>
  </dialog.Dialog>
}
