// An order is for one tray, which takes the attendant one trip.
import server/private_rows { Private }
import ../share/minutes { Minute }
import ./train { Remark }

pub type Compartment = Text
  where not it.is_blank() and it.char_count() <= 20,
    "Enter your compartment, in up to 20 characters."

// How many minutes before their stop a passenger wants the knock.
pub type Lead = Int where 15 <= it <= 180, "Choose from 15 minutes to 3 hours."

pub type ChosenTray = Text where not it.is_empty(), "Choose a tray."

pub data Choice {
  tray_id: ChosenTray,
  stop_id: Text,
  lead: Lead = 45,
  compartment: Compartment,
  note: Remark = "",
}

// A tray that's waiting has no saved time, since that follows the train. Starting it fixes one.
pub type Stage = waiting | started(knock: Minute) | served(at: Minute) | called_off

// The choice's owner is whoever ordered. A steward may have done so for someone else, so such an
// order is only theirs for as long as they're a steward.
pub data Order { choice: Private<Choice>, stage: Stage = :waiting, is_by_steward: Bool = false }
