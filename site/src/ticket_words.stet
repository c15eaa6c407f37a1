// How the parts of an order are written out.
import ../../src/tickets { Ticket }
import ./compartments { mark_for, OrderCounts }

// Such as "2 × Continental, 1 × Omelet".
pub fn tray_list(ticket: Ticket) -> Text { portions(ticket).join(", ") }

// The same, but where it has to wrap, each number stays with its tray.
pub view TrayList(ticket: Ticket) {
  parts = portions(ticket)

  for i, part in parts key i {
    if i + 1 < parts.size {
      <span class="portion">"{part},"</span>" "
    } else {
      <span class="portion">{part}</span>
    }
  }
}

fn portions(ticket: Ticket) -> List<Text> {
  ids = ticket.choice.tray_ids
  var parts = List<Text>()
  for i, id in ids {
    if not ids[..i].has(id) {
      parts.push("{ids.count(it => it == id)} × {ticket.trays[i].name}")
    }
  }

  parts
}

// A steward who takes an order isn't its passenger.
pub fn byline(ticket: Ticket) -> Text {
  if ticket.is_by_steward { "Taken by {ticket.ordered_by}" } else { ticket.ordered_by }
}

pub view SharedMark(ticket: Ticket, counts: OrderCounts) {
  count = mark_for(ticket, counts) else return

  <p class="badge warning shared">"{count} orders for this compartment"</p>
}
