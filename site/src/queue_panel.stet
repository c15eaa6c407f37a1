// The dining car's working screen.
import icons { Icon }
import ../../share/breakfast { minutes_to_eat }
import ../../src/journey { Journey }
import ../../src/queue { Risk }
import ../../src/tickets { Ticket }
import ./compartments { count_orders, OrderCounts }
import ./next_trip { NextTrip }
import ./order_forms { NewOrderDialog }
import ./queue_buttons { CallOffButton, PutBackButton, StartButton }
import ./queue_table { QueueTable }
import ./route_line { DelayNews, RouteLine }
import ./ticket_words { byline, SharedMark, TrayList }
import ./timeline { Timeline }
import ./tray_picture { TrayPicture }

pub view QueuePanel(train: Journey, tickets: List<Ticket>, risks: List<Risk>) {
  live in_hand = tickets.first_where(it => it.status.is_in_hand())
  live expected = tickets.filter(it => it.status.is_expected())
  live flagged = tickets.filter(it => it.status is :out_of_time)
  live finished = tickets.filter(it => it.status.is_finished())
  live counts = count_orders(tickets)

  <div class="with-aside">
    <div class="stack">
      if (@in_hand else @expected.first()) is some(next) {
        <NextTrip train={train} ticket={next} risks={risks} counts={@counts} key={next.id}/>
      } else if tickets.is_empty() {
        <p class="empty">
          "No orders yet. Give passengers the boarding code, and their trays will line up here."
        </p>
      } else if @flagged.is_empty() {
        <p class="empty">"That's every tray. Time for your own coffee."</p>
      }
      if not @flagged.is_empty() {
        <Flagged train={train} tickets={@flagged} risks={risks} counts={@counts}/>
      }
      <Timeline
        train={train}
        tickets={tickets.filter(it => it.status.is_in_hand() or it.status.is_expected())}
      />
      if not @expected.is_empty() {
        <QueueTable train={train} expected={@expected} risks={risks} counts={@counts}/>
      }
      if not @finished.is_empty() {
        <Finished code={train.code} tickets={@finished} risks={risks}/>
      }
    </div>
    <div class="stack">
      <RunningCard train={train}/>
      <KitchenCard train={train} expected={@expected}/>
    </div>
  </div>
}

view Flagged(train: Journey, tickets: List<Ticket>, risks: List<Risk>, counts: OrderCounts) {
  tray_count = tickets.sum(it => it.trays.size)

  <div class="flagged">
    <h2 role="alert">
      <Icon name={icons.flag}/>"{tray_count.with_noun("tray", "trays")} can't be served in time"
    </h2>
    <p>
      "There'd be less than {minutes_to_eat} minutes to eat. If the train is running late, record that first."
    </p>
    <ul class="list">
      for ticket in tickets {
        <li>
          <div>
            <strong>
              "Compartment {ticket.choice.compartment} · " <TrayList ticket={ticket}/>
            </strong>
            <small>"{byline(ticket)} · {ticket.station} at {ticket.arrival.label}"</small>
            <SharedMark ticket={ticket} counts={counts}/>
          </div>
          <span class="row-buttons">
            <StartButton
              class="small"
              aria-label="Start {ticket.choice.compartment} anyway"
              train={train}
              ticket={ticket}
              risks={risks}
            >
              "Start anyway"
            </StartButton>
            <CallOffButton train={train} ticket={ticket}/>
          </span>
        </li>
      }
    </ul>
  </div>
}

view Finished(code: Text, tickets: List<Ticket>, risks: List<Risk>) {
  <details class="finished">
    <summary>"Finished ({tickets.size})"</summary>
    <ul class="list">
      for ticket in tickets.reversed() {
        <li>
          <div>
            "Compartment {ticket.choice.compartment} · " <TrayList ticket={ticket}/>
            <small>
              if ticket.knock is some(knock) { "Served at {knock.label}" } else { "Called off" }
            </small>
          </div>
          <PutBackButton code={code} ticket={ticket} risks={risks}/>
        </li>
      }
    </ul>
  </details>
}

view KitchenCard(train: Journey, expected: List<Ticket>) {
  var is_ordering = false

  <div class="card stack">
    <h2>"Still to make"</h2>
    <ul class="tally">
      for tray in train.menu {
        <li class="row">
          <TrayPicture picture={tray.details.picture}/>
          {tray.details.name}
          <strong class="end number">
            "{expected.sum(it => it.choice.tray_ids.count(id => id == tray.id))}"
          </strong>
        </li>
      }
    </ul>
    <button on.click={@is_ordering = true}><Icon name={icons.plus}/>"Take an order"</button>
    if @is_ordering {
      <NewOrderDialog train={train} on.close={@is_ordering = false}/>
    }
  </div>
}

view RunningCard(train: Journey) {
  <div class="card stack">
    <h2>"How we're running"</h2>
    if train.news is some(news) { <DelayNews news={news}/> }
    if train.stations.is_empty() { <p class="muted">"This train has no stops yet."</p> }
    <RouteLine train={train}/>
  </div>
}
