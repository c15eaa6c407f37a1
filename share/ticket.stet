// An order as the page shows it, and the questions that the server and the page must answer alike.
import ./minutes { Minute, Time }
import ./status { Status }

// Use this as `Ticket`, from src/tickets.stet. The choice and the trays are parameters only because
// their types are saved, and so are kept in src/, which a shared file can't import.
pub data TicketOf<Choice, Tray> {
  key id: Text,
  choice: Choice,
  ordered_by: Text,
  is_by_steward: Bool,
  trays: List<Tray>,  // one for each of the choice's ids
  station: Text,
  arrival: Time,
  wanted: Time,
  knock: Time?,
  status: Status,
  press_count: Int,
}

// The order's knock, or if it has none, the time that was asked for.
pub fn TicketOf.due(self) -> Minute { (@knock else @wanted).minute }

// How early a knock at this minute would be. The page asks by this, and the server refuses by it.
pub fn TicketOf.minutes_early(self, knock: Minute) -> Int { @due() - knock }

// A waiting order, as the steward's screen had it when they pressed Start or Call off.
pub data Cue {
  id: Text,
  press_count: Int,
  wanted: Minute,
  knock: Minute?,     // none if it's flagged
  report_count: Int,  // the train's
}

pub fn TicketOf.cue(self, report_count: Int) -> Cue {
  Cue {
    id: @id,
    press_count: @press_count,
    wanted: @wanted.minute,
    knock: @knock?.minute,
    report_count,
  }
}
