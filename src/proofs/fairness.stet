// Why the time that an order is wanted makes no difference to who is fed.
part of fairness

proof fn the_same_needs_are_fed(before: Morning, after: Morning) {
  require after.orders.size == before.orders.size
    and (after.opens, after.now) == (before.opens, before.now)
  require every i, it in before.orders {
    it.need() == after.orders[i].need() and it.stage == after.orders[i].stage
  }

  claim every i in 0..before.orders.size { before.feeds(i) == after.feeds(i) }

  prove after.turns() == before.turns()
  prove every i in 0..before.orders.size {
    waiting_needs(after.orders[..i]) == waiting_needs(before.orders[..i])
  } by {
    wanted_times_are_ignored(before.orders, after.orders, i)
  }
}

proof fn wanted_times_are_ignored(one: [Wish], other: [Wish], count: Int) {
  require 0 <= count <= one.size and other.size == one.size
  require every i, it in one { it.need() == other[i].need() and it.stage == other[i].stage }

  claim waiting_needs(one[..count]) == waiting_needs(other[..count])

  if count > 0 { wanted_times_are_ignored(one, other, count - 1) }
}
