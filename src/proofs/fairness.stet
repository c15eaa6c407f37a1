// A move is taken in two halves. Leaving the old station frees a turn, which hurts nobody. Joining
// the new one takes a turn that was spare after everyone else's, so it was spare all along.
part of fairness

proof fn fits_whenever_later(turns: Turns, deadline: Minute, taken: [Minute], minute: Minute) {
  require turns.fits(deadline, taken) and deadline <= minute
  claim turns.has_spare(minute, taken)
  decreases minute - deadline

  if deadline < minute and not taken.has(minute) {
    fits_whenever_later(turns, deadline, taken, minute - 1)
    count_same(taken, it => it <= minute, it => it <= minute - 1)
  }
}

// If a tray doesn't fit, this is a minute from its deadline on by which every turn is taken.
spec fn bottleneck(turns: Turns, deadline: Minute, taken: [Minute]) -> Minute {
  claim result >= deadline and turns.has_spare(result, taken) == turns.fits(deadline, taken)

  taken.first_where(it => it >= deadline and not turns.has_spare(it, taken)) else deadline
}

// The order `left` was between `ahead` and `behind`. If one of those behind has taken the turn that
// it freed, this is a minute by which the turns are full again.
spec fn refilled_by(turns: Turns, ahead: [Minute], left: Minute, behind: [Minute]) -> Minute? {
  newest = try behind.last()
  rest = behind[..behind.size - 1]
  if refilled_by(turns, ahead, left, rest) is some(minute) { return minute }
  if turns.serves(newest, ahead + [left] + rest) or not turns.serves(newest, ahead + rest) {
    return none
  }

  bottleneck(turns, newest, turns.promised(ahead + [left] + rest))
}

// Either the freed turn is still free, or it's been taken and everything after it is as it was.
proof fn leaving_frees_a_turn(
  turns: Turns,
  ahead: [Minute],
  left: Minute,
  behind: [Minute],
  minute: Minute,
) {
  require turns.serves(left, ahead)

  spec was = turns.promised(ahead + [left] + behind)
  spec now = turns.promised(ahead + behind)
  claim if refilled_by(turns, ahead, left, behind) is some(full) {
    not turns.has_spare(full, was) and (minute < full or due_by(minute, was) == due_by(minute, now))
  } else {
    due_by(minute, was) == due_by(minute, now) + Int(left <= minute)
  }

  decreases behind.size

  if behind.last() is some(newest) {
    rest = behind[..behind.size - 1]
    (with_it, without_it) = (turns.promised(ahead + [left] + rest), turns.promised(ahead + rest))
    (one, other) = (bottleneck(turns, newest, with_it), bottleneck(turns, newest, without_it))
    leaving_frees_a_turn(turns, ahead, left, rest, minute)
    leaving_frees_a_turn(turns, ahead, left, rest, one)
    leaving_frees_a_turn(turns, ahead, left, rest, other)
    if turns.fits(newest, with_it) { fits_whenever_later(turns, newest, with_it, other) }
    if turns.fits(newest, without_it) { fits_whenever_later(turns, newest, without_it, one) }
    if refilled_by(turns, ahead, left, rest) is some(full) and newest <= full {
      leaving_frees_a_turn(turns, ahead, left, rest, full)
      if turns.fits(newest, with_it) { fits_whenever_later(turns, newest, with_it, full) }
      if turns.fits(newest, without_it) { fits_whenever_later(turns, newest, without_it, full) }
    }

    one_more(turns, ahead + [left] + rest, newest)
    one_more(turns, ahead + rest, newest)
    prove behind == rest + [newest]
  } else {
    one_more(turns, ahead, left)
  }
}

proof fn one_more(turns: Turns, earlier: [Minute], newest: Minute) {
  spec taken = turns.promised(earlier)
  claim turns.promised(earlier + [newest])
    == if turns.fits(newest, taken) { taken + [newest] } else { taken }
}

proof fn leaving_hurts_nobody(
  turns: Turns,
  ahead: [Minute],
  left: Minute,
  behind: [Minute],
  deadline: Minute,
) {
  require turns.serves(deadline, ahead + [left] + behind)
  claim turns.serves(deadline, ahead + behind)

  if turns.serves(left, ahead) {
    was = turns.promised(ahead + [left] + behind)
    minute = bottleneck(turns, deadline, turns.promised(ahead + behind))
    leaving_frees_a_turn(turns, ahead, left, behind, minute)
    fits_whenever_later(turns, deadline, was, minute)
    if refilled_by(turns, ahead, left, behind) is some(full) and deadline <= full {
      fits_whenever_later(turns, deadline, was, full)
    }
  } else {
    a_flagged_tray_is_ignored(turns, ahead, left, behind)
  }
}

proof fn a_flagged_tray_is_ignored(
  turns: Turns,
  ahead: [Minute],
  flagged: Minute,
  behind: [Minute],
) {
  require not turns.serves(flagged, ahead)
  claim turns.promised(ahead + [flagged] + behind) == turns.promised(ahead + behind)

  if behind.last() is some(newest) {
    rest = behind[..behind.size - 1]
    a_flagged_tray_is_ignored(turns, ahead, flagged, rest)
    one_more(turns, ahead + [flagged] + rest, newest)
    one_more(turns, ahead + rest, newest)
    prove behind == rest + [newest]
  }
}

proof fn was_spare_all_along(turns: Turns, ahead: [Minute], behind: [Minute], deadline: Minute) {
  require turns.serves(deadline, ahead + behind)
  claim turns.serves(deadline, ahead)

  if behind.last() is some(newest) {
    rest = behind[..behind.size - 1]
    one_more(turns, ahead + rest, newest)
    prove behind == rest + [newest]
    was_spare_all_along(turns, ahead, rest, deadline)
  }
}

// If `joined` still fits after `newest` has been judged, it makes no difference to `newest`.
proof fn either_may_go_first(
  turns: Turns,
  taken: [Minute],
  with_it: [Minute],
  joined: Minute,
  newest: Minute,
) {
  require is_permutation(with_it, taken + [joined])
  require not turns.fits(newest, taken) or turns.fits(joined, taken + [newest])
  claim turns.fits(newest, with_it) == turns.fits(newest, taken)

  minute = bottleneck(turns, newest, with_it)
  if turns.fits(newest, with_it) {
    fits_whenever_later(turns, newest, with_it, bottleneck(turns, newest, taken))
  } else if turns.fits(newest, taken) {
    fits_whenever_later(turns, newest, taken, minute)
    if joined <= minute { fits_whenever_later(turns, joined, taken + [newest], minute) }
  }
}

proof fn joining_adds_one(turns: Turns, ahead: [Minute], joined: Minute, behind: [Minute]) {
  require turns.serves(joined, ahead + behind)
  claim is_permutation(
    turns.promised(ahead + [joined] + behind),
    turns.promised(ahead + behind) + [joined],
  )

  if behind.last() is some(newest) {
    rest = behind[..behind.size - 1]
    prove behind == rest + [newest]
    was_spare_all_along(turns, ahead + rest, [newest], joined)
    joining_adds_one(turns, ahead, joined, rest)
    one_more(turns, ahead + [joined] + rest, newest)
    one_more(turns, ahead + rest, newest)
    either_may_go_first(
      turns,
      turns.promised(ahead + rest),
      turns.promised(ahead + [joined] + rest),
      joined,
      newest,
    )
  } else {
    one_more(turns, ahead, joined)
  }
}

proof fn joining_hurts_nobody(
  turns: Turns,
  ahead: [Minute],
  joined: Minute,
  behind: [Minute],
  deadline: Minute,
) {
  require turns.serves(joined, ahead + behind + [deadline])
    and turns.serves(deadline, ahead + behind)
  claim turns.serves(deadline, ahead + [joined] + behind)

  was_spare_all_along(turns, ahead + behind, [deadline], joined)
  joining_adds_one(turns, ahead, joined, behind)
  one_more(turns, ahead + behind, deadline)
  either_may_go_first(
    turns,
    turns.promised(ahead + behind),
    turns.promised(ahead + [joined] + behind),
    joined,
    deadline,
  )
}

// ## From deadlines back to orders

proof fn the_turns_stay(before: Morning, after: Morning, place: Size, moved: Wish) {
  require are_alike(before, after) and moved.stage is :waiting
  require place < before.orders.size and before.orders[place].stage is :waiting
  require after.orders == before.orders.with_item_at(place, moved)
  claim after.turns() == before.turns() and without(before, place).turns() == before.turns()
}

proof fn split_at(orders: [Wish], at: Int) {
  require 0 <= at < orders.size and orders[at].stage is :waiting
  claim waiting_deadlines(orders)
    == waiting_deadlines(orders[..at]) + [orders[at].deadline] + waiting_deadlines(orders[at + 1..])

  prove orders == orders[..at] + [orders[at]] + orders[at + 1..]
}

proof fn each_keeps_a_turn(before: Morning, after: Morning, place: Size, moved: Wish, i: Int) {
  require are_alike(before, after) and moved.stage is :waiting
  require place < before.orders.size and before.orders[place].stage is :waiting
  require after.orders == before.orders.with_item_at(place, moved)
  require without(before, place).has_room_by(moved.deadline)
  require i == place or before.planned(i) is not none
  claim after.planned(i) is not none

  the_turns_stay(before, after, place, moved)
  (turns, orders) = (before.turns(), before.orders)
  (ahead, behind) = (waiting_deadlines(orders[..place]), waiting_deadlines(orders[place + 1..]))
  prove turns.serves(moved.deadline, ahead + behind)
  if i <= place {
    was_spare_all_along(turns, ahead, behind, moved.deadline)
    prove after.orders[..i] == orders[..i]
  } else {
    (between, deadline) = (waiting_deadlines(orders[place + 1..i]), orders[i].deadline)
    split_at(orders[..i], place)
    split_at(after.orders[..i], place)
    split_at(orders[place + 1..], i - place - 1)
    prove waiting_deadlines(after.orders[..i]) == ahead + [moved.deadline] + between
    leaving_hurts_nobody(turns, ahead, orders[place].deadline, between, deadline)
    was_spare_all_along(
      turns,
      ahead + between + [deadline],
      waiting_deadlines(orders[i + 1..]),
      moved.deadline,
    )
    joining_hurts_nobody(turns, ahead, moved.deadline, between, deadline)
  }
}

proof fn wanted_times_are_ignored(one: [Wish], other: [Wish], count: Int) {
  require 0 <= count <= one.size and other.size == one.size
  require every i, it in one {
    it.deadline == other[i].deadline and it.stage == other[i].stage
  }

  claim waiting_deadlines(one[..count]) == waiting_deadlines(other[..count])

  if count > 0 { wanted_times_are_ignored(one, other, count - 1) }
}
