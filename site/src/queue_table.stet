// The waiting orders that have a knock to come, in the order that they're to be served.
import fields
import extra/data_table { column }
import ../../share/minutes { span }
import ../../src/journey { Journey }
import ../../src/queue { Risk }
import ../../src/tickets { Ticket }
import ./compartments { OrderCounts }
import ./queue_buttons { CallOffButton, StartButton }
import ./ticket_words { byline, SharedMark, tray_list, TrayList }

// What the table sorts and searches by. The cells are drawn from the ticket.
data Line {
  id: Text,
  knock: Moment,
  compartment: Text,
  passenger: Text,
  trays: Text,
  station: Text,
}

Line is fields.Fields

fn line_for(ticket: Ticket) -> Line {
  Line {
    id: ticket.id,
    knock: Moment.from_seconds(ticket.due() * 60),
    compartment: ticket.choice.compartment,
    passenger: byline(ticket),
    trays: tray_list(ticket),
    station: ticket.station,
  }
}

pub view QueueTable(
  train: Journey,
  expected: List<Ticket>,
  risks: List<Risk>,
  counts: OrderCounts,
) {
  live columns = [
    column("knock", "Knock", searchable: false),
    column("compartment", "Compartment", cell_class: "wrap", also_shows: ["passenger"]),
    column("trays", "Trays", cell_class: "wrap"),
    column("station", "Getting off", cell_class: "wrap"),
    data_table.actions_column("Actions", width: 150),
  ]
  live table =
    data_table.table(expected.map(line_for), line => line.id, @columns, default_sort: "knock")

  <div class="row">
    <h2>"Waiting ({expected.size})"</h2>
    <div class="end"><data_table.Search table={@table}/></div>
  </div>
  <data_table.Table class="queue in-pane" table={@table} label="Waiting orders">
    view cell(line, field) {
      if expected.first_where(it => it.id == line.id) is some(ticket) {
        <Cell train={train} ticket={ticket} risks={risks} counts={counts} field={field}/>
      }
    }
  </data_table.Table>
  if @table.page_count > 1 { <data_table.Footer table={@table}/> }
}

view Cell(train: Journey, ticket: Ticket, risks: List<Risk>, counts: OrderCounts, field: Text) {
  match field {
    "knock" => <span class="knock-cell">
      <strong class="time">{ticket.knock?.label else ""}</strong><Shift ticket={ticket}/>
    </span>
    "compartment" => <div>
      <strong class="compartment">{ticket.choice.compartment}</strong>
      <small>{byline(ticket)}</small>
      <SharedMark ticket={ticket} counts={counts}/>
    </div>
    "trays" => {
      <div>
        <span class="trays"><TrayList ticket={ticket}/></span>
        if not ticket.choice.note.is_blank() { <small class="note">{ticket.choice.note}</small> }
      </div>
    }
    "station" => <div>{ticket.station}<small class="time">{ticket.arrival.label}</small></div>
    else => {
      <span class="row-buttons">
        <StartButton
          class="small"
          aria-label="Start {ticket.choice.compartment}"
          train={train}
          ticket={ticket}
          risks={risks}
        >
          "Start"
        </StartButton>
        <CallOffButton train={train} ticket={ticket}/>
      </span>
    }
  }
}

view Shift(ticket: Ticket) {
  knock = ticket.knock else return
  moved = span((knock.minute - ticket.wanted.minute).abs())

  if ticket.status is :early { <span class="badge">"{moved} early"</span> }
  if ticket.status is :late { <span class="badge warning">"{moved} late"</span> }
}
