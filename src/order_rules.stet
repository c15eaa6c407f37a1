// How a saved order may change. `State.rules` holds every change to these. In each, `was` is none
// for an order that's being added, and `now` is none for one that's being removed.
import ./order { Order }

pub fn is_chosen_by(user_id: Str, was: Order?, now: Order?) -> Bool {
  current = now else return true
  previous = was else return current.choice.owner == user_id
  current.choice == previous.choice
    or (previous.choice.owner == user_id and current.choice.owner == user_id)
}

// An order says for good whether a steward placed it. If one did, only a steward can touch it.
pub fn stays_with_stewards(is_steward: Bool, was: Order?, now: Order?) -> Bool {
  previous = was else return now?.is_by_steward == is_steward
  if previous.is_by_steward and not is_steward { return false }
  current = now else return true
  current.is_by_steward == previous.is_by_steward
}

pub fn keeps_stage(was: Order?, now: Order?) -> Bool {
  current = now else return true
  current.stage == (was?.stage else :waiting)
}

// A steward can finish a started tray or put it back, but never as part of a change to the train.
pub fn leaves_started_tray(was: Order?, now: Order?, has_train_changed: Bool) -> Bool {
  previous = was else return true
  if previous.stage is not :started(_) or now == previous { return true }
  current = now else return false
  not has_train_changed and current.choice == previous.choice and current.stage is not :started(_)
}
