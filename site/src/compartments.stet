// Finds the orders that share a compartment. Only the page does this, so it can't refuse, merge or
// move one.
import ../../src/tickets { Ticket }

// Two compartments match if they have the same key.
fn key_of(compartment: Str) -> Text { compartment.replace(" ", "").lower_ascii() }

expect key_of(" 12  a ") == key_of("12A") and key_of("Royal Suite") == key_of("ROYALSUITE")
expect ["07", "70", "7.", "7\t"].all(it => key_of(it) != key_of("7"))
expect key_of("É") != key_of("é")

// The orders that a form tells of, leaving out the one that it's `changing`.
pub fn orders_for(typed: Str, tickets: [Ticket], changing: Str?) -> List<Ticket> {
  claim result == tickets.filter(it => counts_for(it, typed) and it.id != changing)

  wanted = key_of(typed)
  tickets.filter(
    it => it.status is not :called_off
      and it.id != changing
      and key_of(it.choice.compartment) == wanted
  )
}

// How many orders each compartment has, by its key.
pub type OrderCounts = Map<Text, Int>

pub fn count_orders(tickets: [Ticket]) -> OrderCounts {
  claim every key: Text { (result.get(key) else 0) == number_under(key, tickets) }

  var counts = OrderCounts()
  for it in tickets {
    if it.status is not :called_off { counts.get_or_insert(key_of(it.choice.compartment), 0) += 1 }
  }

  counts
}

// The number in this order's mark, or none if it has its compartment to itself.
pub fn mark_for(ticket: Ticket, counts: OrderCounts) -> Int? {
  count = try counts.get(key_of(ticket.choice.compartment))
  if count > 1 { count } else { none }
}

// An order that's still to be served is marked just when another that counts shares its
// compartment, and its number is that of all such orders, itself included.
pub proof fn is_marked_just_when_shared(tickets: [Ticket], place: Size) {
  require place < tickets.size and tickets[place].status is not :served | :called_off

  spec compartment = tickets[place].choice.compartment
  spec mark = mark_for(tickets[place], count_orders(tickets))
  claim (mark is not none)
    == any i, other in tickets { i != place and counts_for(other, compartment) }
  claim if mark is some(number) { number == tickets.count(it => counts_for(it, compartment)) }
}

spec fn counts_for(ticket: Ticket, compartment: Str) -> Bool {
  ticket.status is not :called_off
    and ticket.choice.compartment.replace(" ", "").lower_ascii()
      == compartment.replace(" ", "").lower_ascii()
}

spec fn number_under(key: Str, tickets: [Ticket]) -> Int {
  tickets.count(it => it.status is not :called_off and key_of(it.choice.compartment) == key)
}
