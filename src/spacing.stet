// Spaces the orders that are waiting so that a single attendant can serve them.
//
// Each order is one trip, which ends at its knock. Planning takes two passes. The first finds the
// orders that can all be served before their deadlines. The second goes backward from the last of
// them, and has each knock come as close to the time that's wanted as the trip after it allows.
part proofs/spacing

import ../share/minutes { Minute }
import ./turns { due_by, Need, take_time, total_length, Turns }

pub type TripLength = Int where it >= 1

// After its `deadline`, a knock is of no use to the passenger.
pub data Request { wanted: Minute, deadline: Minute, length: TripLength } where wanted <= deadline

// Returns when to knock for each request, or none for one that can't be served by its deadline.
// Pass the requests in the order that they were made, which decides ties. The attendant could set
// out at `free`.
pub fn plan(requests: [Request], free: Minute) -> List<Minute?> {
  claim result.size == requests.size

  // Nobody is promised a knock that the attendant can't make, or that would come too late to eat.
  claim are_in_time(result, requests, free)

  // The attendant's trips never overlap.
  claim are_spaced(result, requests)

  // Nobody is woken early except to make way for another trip, nor any earlier than they have to
  // be. The attendant has no break from their knock until the time that they wanted.
  claim every i in 0..requests.size {
    if result[i] is some(knock) { has_no_break(result, requests, knock, requests[i].wanted) }
  }

  // Orders come in the order that they're wanted, unless one would then miss its deadline.
  claim are_in_order(result, requests)

  // An order is only late if the attendant has no free minute before it.
  claim every i in 0..requests.size {
    if result[i] is some(knock) and knock > requests[i].wanted {
      is_busy(result, requests, free, knock)
    }
  }

  // A request is turned away just when those before it leave too little time for all of its trip.
  claim every i in 0..requests.size { (result[i] is not none) == is_served(requests, i, free) }

  var line = servable(requests, free)
  spec whole_line = line
  var knocks = List<Minute?>.filled(requests.size, none)
  var soonest = end_of(requests, line, free)
  var following: Minute? = none
  while not line.is_empty() {
    // Those who are still in line can all be served in time, and have no knock yet.
    invariant knocks.size == requests.size and is_line(line, requests.size)
    invariant are_met(needs_in(line, requests), free)
    invariant soonest == free + total_length(needs_in(line, requests))
    invariant every position in line { knocks[position] is none }

    // The trips so far keep the rules. The earliest starts at `following`, which leaves room for
    // the line.
    invariant are_in_time(knocks, requests, free) and are_spaced(knocks, requests)
    invariant if following is some(next) { has_start(knocks, requests, next) and next >= soonest }
    invariant every i in 0..requests.size {
      if knocks[i] is some(knock) {
        following is some(next) and next <= knock - requests[i].length
      }
    }

    // Once an order is late, each one before it comes as soon as it can.
    invariant every i in 0..requests.size {
      if knocks[i] is some(knock) and knock > requests[i].wanted {
        following is some(next) and next == soonest and is_busy(knocks, requests, soonest, knock)
      }
    }

    // Those who are still in line will come before every knock so far, and rightly so.
    invariant are_in_order(knocks, requests)
    invariant every position in line {
      every j in 0..requests.size {
        if knocks[j] is some(later) {
          may_come_before(requests, position, j, later)
            and (later >= requests[position].wanted or has_start(knocks, requests, later))
        }
      }
    }

    invariant every i in 0..requests.size {
      if knocks[i] is some(knock) { has_no_break(knocks, requests, knock, requests[i].wanted) }
    }

    // Nobody leaves the line without a knock.
    invariant every i in 0..requests.size {
      (knocks[i] is not none or line.has(i)) == whole_line.has(i)
    }

    place = best_to_go_last(requests, line, soonest)
    spec waiting = needs_in(line, requests)
    last = line.remove(place)
    prove needs_in(line, requests) == waiting.without(place)
    proof the_rest_are_still_met(waiting, place, free)
    Request { wanted, length, .. } = requests[last]
    latest = if following is some(next) { min(wanted, next) } else { wanted }
    knock = max(soonest, latest)
    knocks[last] = knock
    following = knock - length
    soonest -= length
  }

  knocks
}

// Returns the positions of the requests that can be served, with the nearest deadline first. One is
// left out if taking it would cost an earlier request its breakfast.
fn servable(requests: [Request], free: Minute) -> List<Size> {
  claim is_line(result, requests.size) and are_met(needs_in(result, requests), free)
  claim every i in 0..requests.size { result.has(i) == is_served(requests, i, free) }

  spec turns = Turns { free }
  var line = List<Size>()
  for position, request in requests {
    invariant is_line(line, position) and are_met(needs_in(line, requests), free)
    invariant is_sorted(needs_in(line, requests))
    invariant is_permutation(
      needs_in(line, requests),
      turns.promised(needs_of(requests)[..position]),
    )
    invariant every i in 0..position { line.has(i) == is_served(requests, i, free) }

    place = place_by_deadline(requests, line, request.deadline)
    var longer = copy line
    longer.insert(place, position)

    spec (taken, with_newcomer) = (needs_in(line, requests), needs_in(longer, requests))
    spec earlier = turns.promised(needs_of(requests)[..position])
    proof has_room_if_it_fits(taken, place, need_of(request), with_newcomer, turns)
    proof order_is_ignored(taken, earlier, need_of(request), turns)
    if all_in_time(requests, longer, free) { line = longer }
  }

  line
}

fn place_by_deadline(requests: [Request], line: [Size], deadline: Minute) -> Size {
  ahead = line.find_last_where(it => requests[it].deadline <= deadline) else return 0
  ahead + 1
}

fn all_in_time(requests: [Request], line: [Size], free: Minute) -> Bool {
  claim result == are_met(needs_in(line, requests), free)

  var knock = free
  for ahead, position in line {
    invariant knock == free + total_length(needs_in(line, requests)[..ahead])
    invariant are_met(needs_in(line, requests)[..ahead], free)

    knock += requests[position].length
    if requests[position].deadline < knock { return false }
  }

  true
}

// The last knock, if the attendant serves the whole line without a break.
fn end_of(requests: [Request], line: [Size], free: Minute) -> Minute {
  claim result == free + total_length(needs_in(line, requests))

  free + line.sum(position => Int(requests[position].length))
}

// Of those in line who can wait until `soonest`, finds the one who wants to sleep longest.
fn best_to_go_last(requests: [Request], line: [Size], soonest: Minute) -> Size {
  claim result == line.size - 1 or requests[line[result]].deadline >= soonest
  claim every position in line {
    requests[position].deadline < soonest or not goes_after(requests, position, line[result])
  }

  var best: Size = line.size - 1
  for place, position in line {
    can_wait = requests[position].deadline >= soonest
    if can_wait and goes_after(requests, position, line[best]) { best = place }
  }

  best
}

// In a tie it's the newcomer who moves earlier.
fn goes_after(requests: [Request], one: Size, other: Size) -> Bool {
  (wanted, other_wanted) = (requests[one].wanted, requests[other].wanted)
  if wanted == other_wanted { one < other } else { wanted > other_wanted }
}

// ## What the claims mean

spec fn are_in_time(knocks: [Minute?], requests: [Request], free: Minute) -> Bool {
  every i in 0..min(knocks.size, requests.size) {
    if knocks[i] is some(knock) { free + requests[i].length <= knock <= requests[i].deadline }
  }
}

spec fn are_spaced(knocks: [Minute?], requests: [Request]) -> Bool {
  every i in 0..min(knocks.size, requests.size) {
    every j in 0..i {
      if knocks[i] is some(one) and knocks[j] is some(other) {
        one + requests[j].length <= other or other + requests[i].length <= one
      }
    }
  }
}

// Each knock from the minute `from` up to `until` has another trip straight after it.
pub spec fn has_no_break(knocks: [Minute?], requests: [Request], from: Int, until: Int) -> Bool {
  every j in 0..knocks.size {
    if knocks[j] is some(knock) and from <= knock < until { has_start(knocks, requests, knock) }
  }
}

pub spec fn are_in_order(knocks: [Minute?], requests: [Request]) -> Bool {
  every i in 0..knocks.size {
    every j in 0..knocks.size {
      if knocks[i] is some(sooner) and knocks[j] is some(later) and sooner < later {
        may_come_before(requests, i, j, later)
      }
    }
  }
}

// Request `i` is wanted sooner than `j`, or is the newcomer in a tie, or can't wait until `later`.
spec fn may_come_before(requests: [Request], i: Int, j: Int, later: Int) -> Bool {
  0 <= i < requests.size
    and 0 <= j < requests.size
    and (requests[i].wanted < requests[j].wanted
      or (requests[i].wanted == requests[j].wanted and i > j)
      or requests[i].deadline < later)
}

// Every minute from `from` up to `until` is part of a trip.
pub spec fn is_busy(knocks: [Minute?], requests: [Request], from: Int, until: Int) -> Bool {
  every minute in from..until { is_on_a_trip(knocks, requests, minute) }
}

spec fn is_on_a_trip(knocks: [Minute?], requests: [Request], minute: Int) -> Bool {
  any i in 0..min(knocks.size, requests.size) {
    knocks[i] is some(knock) and knock - requests[i].length <= minute < knock
  }
}

spec fn need_of(request: Request) -> Need {
  Need { deadline: request.deadline, length: request.length }
}

pub spec fn needs_of(requests: [Request]) -> [Need] { requests.map(it => need_of(it)) }

spec fn is_served(requests: [Request], position: Int, free: Minute) -> Bool {
  0 <= position < requests.size
    and Turns { free }.serves(need_of(requests[position]), needs_of(requests)[..position])
}

spec fn has_start(knocks: [Minute?], requests: [Request], minute: Int) -> Bool {
  any i in 0..min(knocks.size, requests.size) {
    knocks[i] is some(knock) and knock - requests[i].length == minute
  }
}

// A line has some of the first `count` requests, and none of them twice.
spec fn is_line(line: [Size], count: Int) -> Bool {
  every i in 0..line.size {
    line[i] < count and every j in 0..i { line[j] != line[i] }
  }
}

spec fn needs_in(line: [Size], requests: [Request]) -> [Need] {
  line.map(position => if position < requests.size {
    need_of(requests[position])
  } else {
    Need { deadline: 0, length: 1 }
  })
}

// Served in this order and without a break, each is in time.
spec fn are_met(needs: [Need], free: Minute) -> Bool {
  every ahead in 0..needs.size {
    free + total_length(needs[..ahead + 1]) <= needs[ahead].deadline
  }
}
