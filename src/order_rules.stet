// How a saved order may change. `State.rules` holds every change to these. In each, `was` is none
// for an order that's being added, and `now` is none for one that's being removed.
import server/members { NewRole }
import ./order { Order }
import ./roles { Role }

pub fn is_chosen_by(user_id: Str, was: Order?, now: Order?) -> Bool {
  current = now else return true
  previous = was else return current.choice.owner == user_id
  current.choice == previous.choice
    or (previous.choice.owner == user_id and current.choice.owner == user_id)
}

// An order is a steward's for good if one placed it, or once its owner has been made a passenger.
// Only a steward can then touch it. `given` has the roles that this change gives.
pub fn stays_with_stewards(is_steward: Bool, given: [NewRole], was: Order?, now: Order?) -> Bool {
  previous = was else return now?.is_by_steward == is_steward
  if previous.is_by_steward and not is_steward { return false }
  current = now else return true
  is_demoted = given.any(it => it.id == previous.choice.owner and it.role < Role.steward.rank())
  current.is_by_steward == previous.is_by_steward
    or (current.is_by_steward and is_steward and is_demoted)
}

pub fn keeps_stage(was: Order?, now: Order?) -> Bool {
  current = now else return true
  current.stage == (was?.stage else :waiting)
}

// The count shows a press that a screen has missed, even if the order is back as it was. So it
// rises with each change of stage, and never falls.
pub fn counts_each_press(was: Order?, now: Order?) -> Bool {
  previous = was else return true
  current = now else return true
  current.press_count > previous.press_count
    or (current.press_count == previous.press_count and current.stage == previous.stage)
}

// A steward can finish a started tray or put it back, but never as part of a change to the train.
pub fn leaves_started_tray(was: Order?, now: Order?, has_train_changed: Bool) -> Bool {
  previous = was else return true
  if previous.stage is not :started(_) { return true }
  current = now else return false
  if current == Order { ..previous, is_by_steward: current.is_by_steward } { return true }
  not has_train_changed and current.choice == previous.choice and current.stage is not :started(_)
}
