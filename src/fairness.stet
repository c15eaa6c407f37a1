// Proves that a new order or a new time can't cost anyone their breakfast, by comparing the
// forecasts from just before and just after. A new station can, so admission.stet checks for that.
import ../share/minutes { Minute }
import ./promises { Morning, waiting_needs, Wish }

pub proof fn a_new_order_costs_nobody(before: Morning, after: Morning, new: Wish) {
  require are_alike(before, after) and new.stage is :waiting
  require after.orders == before.orders + [new]
  claim nobody_loses_out(before, after)

  prove after.turns() == before.turns()
  prove every i in 0..before.orders.size { after.orders[..i] == before.orders[..i] }
}

// Choosing another time before the same station isn't judged at all, and doesn't need to be.
pub proof fn a_new_time_costs_nobody(before: Morning, after: Morning, place: Size, wanted: Minute) {
  require are_alike(before, after) and place < before.orders.size
  require after.orders == before.orders.with_item_at(place, Wish { ..before.orders[place], wanted })
  claim nobody_loses_out(before, after)

  prove after.turns() == before.turns()
  prove every i in 0..before.orders.size {
    waiting_needs(after.orders[..i]) == waiting_needs(before.orders[..i])
  } by {
    wanted_times_are_ignored(before.orders, after.orders, i)
  }
}

// Both are true forecasts, for one kitchen at one minute.
spec fn are_alike(before: Morning, after: Morning) -> Bool {
  before.turns_nobody_away_needlessly()
    and after.turns_nobody_away_needlessly()
    and (before.opens, before.now) == (after.opens, after.now)
}

spec fn nobody_loses_out(before: Morning, after: Morning) -> Bool {
  every i in 0..before.orders.size { before.planned(i) is none or after.planned(i) is not none }
}

proof fn wanted_times_are_ignored(one: [Wish], other: [Wish], count: Int) {
  require 0 <= count <= one.size and other.size == one.size
  require every i, it in one { it.need() == other[i].need() and it.stage == other[i].stage }

  claim waiting_needs(one[..count]) == waiting_needs(other[..count])

  if count > 0 { wanted_times_are_ignored(one, other, count - 1) }
}
