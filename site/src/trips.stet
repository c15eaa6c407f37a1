// How long the attendant's trips take, and when each has to start.
import ../../share/breakfast
import ../../src/journey { Journey }
import ../../src/tickets { Ticket }

pub fn trip_length(train: Journey, tray_count: Int) -> Int {
  details = train.details
  breakfast.trip_length(tray_count, details.minutes_per_tray, details.minutes_per_extra_tray)
}

// How long the attendant can wait before starting this order.
pub fn minutes_until_due(train: Journey, ticket: Ticket) -> Int {
  max(0, ticket.minutes_early(train.now.minute + trip_length(train, ticket.trays.size)))
}
