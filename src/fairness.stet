// The two theorems that README.md rests on for who can lose a knock when someone places or changes
// an order. Each compares the forecasts from just before and just after.
part proofs/fairness

import ./admission { Hearing }
import ./order { Choice }
import ./promises { Morning, morning_on, waiting_needs, Wish, with_order }
import ./train_clock { TrainClock }

// A new order never takes an earlier one's knock.
pub proof fn a_new_order_costs_nobody(before: Morning, after: Morning, new: Wish) {
  require are_alike(before, after) and new.stage is :waiting
  require after.orders == before.orders + [new]
  claim nobody_loses_out(before, after)

  prove after.turns() == before.turns()
  prove every i in 0..before.orders.size { after.orders[..i] == before.orders[..i] }
}

// Removing trays is the only change that can take someone's knock. A new time before the same
// station never could, so admission.stet only judges whether that makes anyone late. A new station
// or another tray could, and is then refused.
pub proof fn only_removing_trays_costs_anybody(hearing: Hearing, was: Choice, choice: Choice) {
  require hearing.orders.get(hearing.place) == some((was, :waiting))
  require choice.tray_ids.size >= was.tray_ids.size
  require is_same_trip(was, choice) or hearing.is_true_verdict(choice, :accepted)
  claim if TrainClock(hearing.train.details) returns _ {
    promises.nobody_goes_unfed(hearing.train, hearing.orders, hearing.place, choice, hearing.now)
  }

  if is_same_trip(was, choice) and TrainClock(hearing.train.details) returns _ {
    Hearing { train, orders, place, now, .. } = hearing
    changed = with_order(orders, place, choice)
    before = morning_on(train, orders, now, [])
    after = morning_on(train, changed, now, [])
    prove every i in 0..orders.size {
      is_same_trip(orders[i].0, changed[i].0) and orders[i].1 == changed[i].1
    }

    the_same_needs_are_fed(before, after)
  }
}

// ## What the claims mean

spec fn is_same_trip(was: Choice, now: Choice) -> Bool {
  now.stop_id == was.stop_id and now.tray_ids.size == was.tray_ids.size
}

// Both are true forecasts, for one kitchen at one minute.
spec fn are_alike(before: Morning, after: Morning) -> Bool {
  before.turns_nobody_away_needlessly()
    and after.turns_nobody_away_needlessly()
    and (before.opens, before.now) == (after.opens, after.now)
}

spec fn nobody_loses_out(before: Morning, after: Morning) -> Bool {
  every i in 0..before.orders.size { before.planned(i) is none or after.planned(i) is not none }
}
