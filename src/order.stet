// An order is for one to four trays, which the attendant brings in one trip.
import server/private_rows { Private }
import server/store
import ../share/breakfast { max_trays_per_order }
import ../share/minutes { Minute }
import ./train { Remark }

pub type Compartment = Text
  where not it.is_blank() and it.char_count() <= 20,
    "Enter your compartment, in up to 20 characters."

// How many minutes before their stop a passenger wants the knock.
pub type Lead = Int where 15 <= it <= 180, "Choose from 15 minutes to 3 hours."

// An id from the menu for each tray, so two of a kind have theirs twice.
pub type ChosenTrays = List<Text>
  where 1 <= it.size <= max_trays_per_order, "Choose from 1 to 4 trays."

pub data Choice {
  tray_ids: ChosenTrays,
  stop_id: Text,
  lead: Lead = 45,
  compartment: Compartment,
  note: Remark = "",
}

pub Choice is store.Row {
  version = 2

  fn upgrade(take old: ChoiceV1) -> Choice {
    Choice {
      tray_ids: [old.tray_id],
      stop_id: old.stop_id,
      lead: old.lead,
      compartment: old.compartment,
      note: old.note,
    }
  }
}

// A choice as it was saved when every order had one tray.
data ChoiceV1 {
  tray_id: ChosenTray,
  stop_id: Text,
  lead: Lead = 45,
  compartment: Compartment,
  note: Remark = "",
}

pub ChoiceV1 is store.Row

type ChosenTray = Text where not it.is_empty(), "Choose a tray."

// An order that's waiting has no saved time, since that follows the train. Starting it fixes one.
pub type Stage = waiting | started(knock: Minute) | served(at: Minute) | called_off

// The choice's owner is whoever ordered. A steward may have done so for someone else, so such an
// order is only theirs for as long as they're a steward. When a steward is made a passenger, all
// of their orders come to count as such.
pub data Order {
  choice: Private<Choice>,
  stage: Stage = :waiting,
  is_by_steward: Bool = false,
  press_count: Int = 0,  // how many of the stewards' presses have been saved
}

pub fn Order.after_press(self, stage: Stage) -> Order {
  Order { ..self, stage, press_count: @press_count + 1 }
}
