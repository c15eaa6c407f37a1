// The lemmas that carry the planner's claims over to a forecast.
part of forecast

// The planner is given every order, but those that aren't waiting make no difference to it.
proof fn only_waiting_trays_count(wishes: [Wish], deadlines: [Minute], count: Int, turns: Turns) {
  require 0 <= count <= wishes.size and deadlines.size == wishes.size
  require every i, it in wishes {
    if it.stage is :waiting { deadlines[i] == it.deadline } else { deadlines[i] < turns.first }
  }

  claim turns.promised(deadlines[..count]) == turns.promised(waiting_deadlines(wishes[..count]))

  if count > 0 {
    only_waiting_trays_count(wishes, deadlines, count - 1, turns)
    prove wishes[..count] == wishes[..count - 1] + [wishes[count - 1]]
  }
}

proof fn each_promise_is_a_knock(today: Morning, count: Int) {
  require today.turns_nobody_away_needlessly()
  require 0 <= count <= today.orders.size
  claim today.turns().promised(waiting_deadlines(today.orders[..count])).size
    == today.knocks_ahead_of(count)

  if count > 0 {
    each_promise_is_a_knock(today, count - 1)
    prove today.orders[..count] == today.orders[..count - 1] + [today.orders[count - 1]]
  }
}

proof fn whoever_could_wait_is_fed(today: Morning) {
  require today.turns_nobody_away_needlessly()
  claim today.feeds_whoever_could_wait()

  prove every i in 0..today.orders.size {
    today.turns().promised(waiting_deadlines(today.orders[..i])).size == today.knocks_ahead_of(i)
  } by {
    each_promise_is_a_knock(today, i)
  }
}

// Follows the run of trays that begins with an early one, from the knock at `next`.
proof fn the_run_reaches_the_wanted_time(today: Morning, i: Int, next: Minute) {
  require today.is_early_only_for_a_clash() and today.knocks_at(next)
  require today.planned(i) is some(knock) and knock <= next < today.orders[i].wanted + today.pace
  claim today.is_busy_at(today.orders[i].wanted)
  decreases today.orders[i].wanted + today.pace - next

  if next < today.orders[i].wanted { the_run_reaches_the_wanted_time(today, i, next + today.pace) }
}

proof fn people_are_left_to_sleep(today: Morning) {
  require today.is_early_only_for_a_clash()
  claim today.lets_people_sleep()

  prove every i, it in today.orders {
    if today.planned(i) is some(knock) and knock < it.wanted { today.is_busy_at(it.wanted) }
  } by {
    the_run_reaches_the_wanted_time(today, i, today.planned(i) else 0)
  }
}
