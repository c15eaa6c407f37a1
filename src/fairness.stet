// Proves that no passenger can cost another their breakfast. Each theorem compares the forecasts
// from just before and just after a change.
part proofs/fairness

import ../share/minutes { Minute }
import ./promises { free_at, Morning, waiting_deadlines, Wish }
import ./turns { due_by, Turns }

pub proof fn a_new_order_costs_nobody(before: Morning, after: Morning, new: Wish) {
  require are_alike(before, after) and new.stage is :waiting
  require after.orders == before.orders + [new]
  claim nobody_loses_out(before, after)

  prove after.turns() == before.turns()
  prove every i in 0..before.orders.size { after.orders[..i] == before.orders[..i] }
}

pub proof fn the_newest_is_served_if_there_is_room(before: Morning, after: Morning, new: Wish) {
  require after.turns_nobody_away_needlessly() and new.stage is :waiting
  require identical(after, Morning { ..before, orders: before.orders + [new], told: after.told })
  claim (after.planned(before.orders.size) is not none) == before.has_room_by(new.deadline)

  prove after.turns() == before.turns()
  prove after.orders[..before.orders.size] == before.orders
}

// An order that moves is judged as if it were the newest, and is then planned in its old `place`.
pub proof fn a_move_costs_nobody(before: Morning, after: Morning, place: Size, moved: Wish) {
  require are_alike(before, after) and moved.stage is :waiting
  require place < before.orders.size and before.orders[place].stage is :waiting
  require after.orders == before.orders.with_item_at(place, moved)
  require without(before, place).has_room_by(moved.deadline)
  claim nobody_loses_out(before, after)
  claim after.planned(place) is not none

  the_turns_stay(before, after, place, moved)
  prove every i in 0..before.orders.size {
    if i == place or before.planned(i) is not none { after.planned(i) is not none }
  } by {
    each_keeps_a_turn(before, after, place, moved, i)
  }
}

// Choosing another time before the same station isn't judged at all, and doesn't need to be.
pub proof fn a_new_time_costs_nobody(before: Morning, after: Morning, place: Size, wanted: Minute) {
  require are_alike(before, after) and place < before.orders.size
  require after.orders == before.orders.with_item_at(place, Wish { ..before.orders[place], wanted })
  claim nobody_loses_out(before, after)

  prove after.turns() == before.turns()
  prove every i in 0..before.orders.size {
    waiting_deadlines(after.orders[..i]) == waiting_deadlines(before.orders[..i])
  } by {
    wanted_times_are_ignored(before.orders, after.orders, i)
  }
}

// Both are true forecasts, for one kitchen at one minute.
spec fn are_alike(before: Morning, after: Morning) -> Bool {
  before.turns_nobody_away_needlessly()
    and after.turns_nobody_away_needlessly()
    and (before.opens, before.pace, before.now) == (after.opens, after.pace, after.now)
}

spec fn nobody_loses_out(before: Morning, after: Morning) -> Bool {
  every i in 0..before.orders.size { before.planned(i) is none or after.planned(i) is not none }
}

spec fn without(today: Morning, place: Size) -> Morning {
  require place < today.orders.size

  Morning { ..today, orders: today.orders[..place] + today.orders[place + 1..], told: [] }
}
