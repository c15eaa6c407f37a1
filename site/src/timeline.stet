// The rest of the attendant's morning, drawn to scale, so that the rushes and the breaks stand out.
import ../../share/minutes { Minute }
import ../../src/journey { Journey }
import ../../src/tickets { Ticket }
import ./ticket_words { tray_list }
import ./trips { trip_length }

// On a narrow screen, the drawing scrolls sideways before the shortest trip gets under this many
// pixels wide.
const least_trip_width = 20

data Scale { start: Minute, length: Int }

fn Scale.percent_for(self, duration: Int) -> F64 { F64(duration) * 100.0 / F64(@length) }
fn Scale.percent_at(self, minute: Minute) -> F64 { @percent_for(minute - @start) }

// `tickets` has the orders that are in hand or have a knock to come.
pub view Timeline(train: Journey, tickets: List<Ticket>) {
  pace = train.details.minutes_per_tray
  knocks = tickets.filter_map(it => it.knock?.minute)
  starts = tickets.filter_map(it => (try it.knock).minute - trip_length(train, it.trays.size))
  start = starts.min() else return
  end = (knocks + tickets.map(it => it.arrival.minute)).max() else return
  scale = Scale { start, length: end - start }

  <div
    class="timeline card"
    role="group"
    aria-label="Trays and stops over the morning"
    tabindex="0"
  >
    <div class="track" style.--least-width="{scale.length * least_trip_width / pace}px">
      for ticket in tickets {
        knock = ticket.knock else continue
        length = trip_length(train, ticket.trays.size)
        <span
          class="trip trip-{ticket.status.name}"
          data-tip="{tray_list(ticket)} to {ticket.choice.compartment} at {knock.label}"
          style.left="{scale.percent_at(knock.minute - length)}%"
          style.width="{scale.percent_for(length)}%"
        >
          <span>{ticket.choice.compartment}</span>
        </span>
      }
      for station in train.stations if scale.start < station.expected.minute <= end {
        <div class="call" style.left="{scale.percent_at(station.expected.minute)}%">
          <span><strong>{station.expected.label}</strong>" {station.details.name}"</span>
        </div>
      }
    </div>
  </div>
}
