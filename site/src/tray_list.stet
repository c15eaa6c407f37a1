// How an order's trays are written out.
import ../../src/tickets { Ticket }

// Such as "2 × Continental, 1 × Omelet".
pub fn tray_list(ticket: Ticket) -> Text {
  ids = ticket.choice.tray_ids
  var parts = List<Text>()
  for i, id in ids {
    if not ids[..i].has(id) {
      parts.push("{ids.count(it => it == id)} × {ticket.trays[i].name}")
    }
  }

  parts.join(", ")
}
