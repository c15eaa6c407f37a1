// Finds the orders that share a compartment. Only the page does this, so it can't refuse, merge or
// move one.
import ../../src/tickets { Ticket }

// Two compartments match if they have the same key.
fn key_of(compartment: Str) -> Text { compartment.replace(" ", "").lower_ascii() }

expect key_of(" 12  a ") == key_of("12A") and key_of("Royal Suite") == key_of("ROYALSUITE")
expect ["07", "70", "7.", "7\t"].all(it => key_of(it) != key_of("7"))
expect key_of("É") != key_of("é")

// The orders that a form tells of, leaving out the one that it's `changing`.
pub fn orders_for(typed: Str, tickets: [Ticket], changing: Str?) -> List<Ticket> {
  wanted = key_of(typed)
  tickets.filter(
    it => it.status is not :called_off and it.id != changing and key_of(it.choice.compartment) == wanted
  )
}

// How many orders each compartment has, by its key.
pub type OrderCounts = Map<Text, Int>

pub fn count_orders(tickets: [Ticket]) -> OrderCounts {
  var counts = OrderCounts()
  for it in tickets {
    if it.status is not :called_off { counts.get_or_insert(key_of(it.choice.compartment), 0) += 1 }
  }

  counts
}

// The number in this order's mark, or none if it has its compartment to itself.
pub fn mark_for(ticket: Ticket, counts: OrderCounts) -> Int? {
  count = try counts.get(key_of(ticket.choice.compartment))
  if count > 1 { count } else { none }
}
