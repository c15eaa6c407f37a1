// Proves that a new order or a new time can't cost anyone their breakfast, by comparing the
// forecasts from just before and just after. A new station or another tray can, so
// admission.stet checks for that.
import ../share/minutes { Minute }
import ./admission { Hearing }
import ./order { Choice }
import ./promises { Morning, morning_on, waiting_needs, Wish, with_order }
import ./train_clock { TrainClock }

pub proof fn a_new_order_costs_nobody(before: Morning, after: Morning, new: Wish) {
  require are_alike(before, after) and new.stage is :waiting
  require after.orders == before.orders + [new]
  claim nobody_loses_out(before, after)

  prove after.turns() == before.turns()
  prove every i in 0..before.orders.size { after.orders[..i] == before.orders[..i] }
}

// Choosing another time before the same station isn't judged at all, and doesn't need to be.
pub proof fn a_new_time_costs_nobody(before: Morning, after: Morning, place: Size, wanted: Minute) {
  require are_alike(before, after) and place < before.orders.size
  require after.orders == before.orders.with_item_at(place, Wish { ..before.orders[place], wanted })
  claim nobody_loses_out(before, after)

  prove after.turns() == before.turns()
  prove every i in 0..before.orders.size {
    waiting_needs(after.orders[..i]) == waiting_needs(before.orders[..i])
  } by {
    wanted_times_are_ignored(before.orders, after.orders, i)
  }
}

// Whatever else it changes, an accepted change that keeps as many trays takes nobody's knock.
pub proof fn only_removing_trays_costs_anybody(hearing: Hearing, was: Choice, choice: Choice) {
  require hearing.orders.get(hearing.place) == some((was, :waiting))
  require choice.tray_ids.size >= was.tray_ids.size
  require is_same_trip(was, choice) or hearing.is_true_verdict(choice, :accepted)
  claim if TrainClock(hearing.train.details) returns _ {
    promises.nobody_goes_unfed(hearing.train, hearing.orders, hearing.place, choice, hearing.now)
  }

  if is_same_trip(was, choice) and TrainClock(hearing.train.details) returns _ {
    Hearing { train, orders, place, now, .. } = hearing
    changed = with_order(orders, place, choice)
    before = morning_on(train, orders, now, [])
    after = morning_on(train, changed, now, [])
    prove every i in 0..orders.size {
      is_same_trip(orders[i].0, changed[i].0) and orders[i].1 == changed[i].1
    }

    the_same_needs_are_fed(before, after)
  }
}

proof fn the_same_needs_are_fed(before: Morning, after: Morning) {
  require after.orders.size == before.orders.size
    and (after.opens, after.now) == (before.opens, before.now)
  require every i, it in before.orders {
    it.need() == after.orders[i].need() and it.stage == after.orders[i].stage
  }

  claim every i in 0..before.orders.size { before.feeds(i) == after.feeds(i) }

  prove after.turns() == before.turns()
  prove every i in 0..before.orders.size {
    waiting_needs(after.orders[..i]) == waiting_needs(before.orders[..i])
  } by {
    wanted_times_are_ignored(before.orders, after.orders, i)
  }
}

spec fn is_same_trip(was: Choice, now: Choice) -> Bool {
  now.stop_id == was.stop_id and now.tray_ids.size == was.tray_ids.size
}

// Both are true forecasts, for one kitchen at one minute.
spec fn are_alike(before: Morning, after: Morning) -> Bool {
  before.turns_nobody_away_needlessly()
    and after.turns_nobody_away_needlessly()
    and (before.opens, before.now) == (after.opens, after.now)
}

spec fn nobody_loses_out(before: Morning, after: Morning) -> Bool {
  every i in 0..before.orders.size { before.planned(i) is none or after.planned(i) is not none }
}

proof fn wanted_times_are_ignored(one: [Wish], other: [Wish], count: Int) {
  require 0 <= count <= one.size and other.size == one.size
  require every i, it in one { it.need() == other[i].need() and it.stage == other[i].stage }

  claim waiting_needs(one[..count]) == waiting_needs(other[..count])

  if count > 0 { wanted_times_are_ignored(one, other, count - 1) }
}
