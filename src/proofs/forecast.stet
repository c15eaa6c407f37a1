// The lemmas that carry the planner's claims over to a forecast.
part of forecast

proof fn the_spacing_carries_over(today: Morning, requests: [Request], knocks: [Minute?]) {
  require requests.size == today.orders.size and knocks.size == today.orders.size
  require every i, it in today.orders {
    today.planned(i) == knocks[i] and requests[i].length == it.length
  }

  require every i, it in today.orders {
    if knocks[i] is some(knock) {
      requests[i].wanted == it.wanted
        and requests[i].deadline == it.deadline
        and spacing.has_no_break(knocks, requests, knock, it.wanted)
        and (knock <= it.wanted or spacing.is_busy(knocks, requests, today.turns().free, knock))
    }
  }

  require spacing.are_in_order(knocks, requests)
  claim today.is_early_only_for_a_clash()
    and today.is_late_only_when_busy()
    and today.goes_in_order()
}

proof fn promises_take_time(needs: [Need], turns: Turns) {
  require take_time(needs)
  claim take_time(turns.promised(needs))

  if needs.size > 0 { promises_take_time(needs[..needs.size - 1], turns) }
}

proof fn some_of_it_is_due(needs: [Need], minute: Minute) {
  require take_time(needs)
  claim 0 <= due_by(minute, needs) <= total_length(needs)

  if needs.size > 0 { some_of_it_is_due(needs[..needs.size - 1], minute) }
}

proof fn the_last_in_line_fits(need: Need, earlier: [Need], turns: Turns) {
  require take_time(earlier)
  claim if turns.free + total_length(turns.promised(earlier)) + need.length <= need.deadline {
    turns.serves(need, earlier)
  }

  taken = turns.promised(earlier)
  promises_take_time(earlier, turns)
  some_of_it_is_due(taken, need.deadline)
  prove every it in taken { due_by(it.deadline, taken) <= total_length(taken) } by {
    some_of_it_is_due(taken, it.deadline)
  }
}

// The planner is given every order, but those that aren't waiting make no difference to it.
proof fn only_waiting_orders_count(wishes: [Wish], needs: [Need], count: Int, turns: Turns) {
  require 0 <= count <= wishes.size and needs.size == wishes.size
  require take_time(needs)
  require every i, it in wishes {
    if it.stage is :waiting { needs[i] == it.need() } else { needs[i].deadline <= turns.free }
  }

  claim turns.promised(needs[..count]) == turns.promised(waiting_needs(wishes[..count]))

  if count > 0 {
    only_waiting_orders_count(wishes, needs, count - 1, turns)
    prove wishes[..count] == wishes[..count - 1] + [wishes[count - 1]]
    if wishes[count - 1].stage is :waiting {
      prove waiting_needs(wishes[..count])
        == waiting_needs(wishes[..count - 1]) + [needs[count - 1]]
    } else {
      prove waiting_needs(wishes[..count]) == waiting_needs(wishes[..count - 1])
      promises_take_time(needs[..count - 1], turns)
      some_of_it_is_due(turns.promised(needs[..count - 1]), needs[count - 1].deadline)
      prove not turns.fits(needs[count - 1], turns.promised(needs[..count - 1]))
    }
  }
}

proof fn each_promise_is_a_knock(today: Morning, count: Int) {
  require today.turns_nobody_away_needlessly()
  require 0 <= count <= today.orders.size
  claim total_length(today.turns().promised(waiting_needs(today.orders[..count])))
    == today.minutes_ahead_of(count)

  if count > 0 {
    each_promise_is_a_knock(today, count - 1)
    prove today.orders[..count] == today.orders[..count - 1] + [today.orders[count - 1]]
  }
}

proof fn whoever_could_wait_is_fed(today: Morning) {
  require today.turns_nobody_away_needlessly() and every it in today.orders { it.length > 0 }
  claim today.feeds_whoever_could_wait()

  prove every i, it in today.orders {
    if today.turns().free + today.minutes_ahead_of(i) + it.length <= it.deadline {
      today.turns().serves(it.need(), waiting_needs(today.orders[..i]))
    }
  } by {
    each_promise_is_a_knock(today, i)
    the_last_in_line_fits(it.need(), waiting_needs(today.orders[..i]), today.turns())
  }
}

// Follows the run of trips that begins with an early one, from the knock for order number `j`.
proof fn the_run_reaches_the_wanted_time(today: Morning, i: Int, j: Int, next: Minute) {
  require today.is_early_only_for_a_clash() and every it in today.orders { it.length > 0 }
  require today.planned(j) == some(next)
  require today.planned(i) is some(knock) and knock <= next < today.orders[i].wanted
  claim today.is_busy_in(today.orders[i].wanted - 1)
  decreases today.orders[i].wanted - next

  prove every k, it in today.orders {
    if today.planned(k) == some(next + it.length) { today.is_busy_in(today.orders[i].wanted - 1) }
  } by {
    if next + it.length < today.orders[i].wanted {
      the_run_reaches_the_wanted_time(today, i, k, next + it.length)
    }
  }
}

proof fn people_are_left_to_sleep(today: Morning) {
  require today.is_early_only_for_a_clash() and every it in today.orders { it.length > 0 }
  claim today.lets_people_sleep()

  prove every i, it in today.orders {
    if today.planned(i) is some(knock) and knock < it.wanted { today.is_busy_in(it.wanted - 1) }
  } by {
    the_run_reaches_the_wanted_time(today, i, i, today.planned(i) else 0)
  }
}
