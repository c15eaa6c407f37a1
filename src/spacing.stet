// Spaces the trays that are waiting so that a single attendant can serve them.
//
// The attendant could first knock at `first`, and again every `pace` minutes. Call those times the
// turns. Planning takes two passes. The first finds the trays that can all be given a turn before
// their deadlines. The second goes backward from the last of them, and has each knock come as close
// to the time that's wanted as the one after it allows.
part proofs/spacing

import ../share/minutes { Minute }
import ./train { MinutesPerTray }
import ./turns { due_by, Turns }

// After its `deadline`, a tray is of no use to the passenger.
pub data Request { wanted: Minute, deadline: Minute } where wanted <= deadline

pub data Attendant { first: Minute, pace: MinutesPerTray }

// The soonest that the attendant can knock with `ahead` other trays to serve before.
fn Attendant.turn(self, ahead: Int) -> Minute { @first + ahead * @pace }

// Returns when to knock for each request, or none for one that can't be served by its deadline.
// Pass the requests in the order that they were made, which decides ties.
pub fn plan(requests: [Request], attendant: Attendant) -> List<Minute?> {
  claim result.size == requests.size

  // Nobody is promised a knock that the attendant can't make, or that would come too late to eat.
  claim are_in_time(result, requests, attendant)

  // The attendant is never given two trays at once.
  claim are_spaced(result, attendant.pace)

  // Nobody is woken early, except to make way for a tray that comes straight after theirs.
  claim early_only_for_a_clash(result, requests, attendant.pace)

  // Nor any earlier than they have to be. The attendant has no break until the time they wanted.
  claim every i in 0..requests.size {
    if result[i] is some(knock) {
      has_no_break(result, attendant.pace, knock, requests[i].wanted)
    }
  }

  // Trays come in the order that they're wanted, unless one would then miss its deadline.
  claim are_in_order(result, requests)

  // A tray is only late if the attendant has no free minute before it.
  claim every i in 0..requests.size {
    if result[i] is some(knock) and knock > requests[i].wanted {
      is_busy(result, attendant, 0, knock)
    }
  }

  // A request is turned away just when those before it need every turn that it could have had.
  claim every i in 0..requests.size { (result[i] is not none) == is_served(requests, i, attendant) }

  var line = servable(requests, attendant)
  spec whole_line = line
  var knocks = List<Minute?>.filled(requests.size, none)
  var following: Minute? = none
  while not line.is_empty() {
    // Those who are still in line can all be served in time, and have no knock yet.
    invariant knocks.size == requests.size and is_line(line, requests.size)
    invariant have_turns(requests, line, attendant)
    invariant every position in line { knocks[position] is none }

    // The knocks so far keep the rules. `following` is the earliest, and leaves room for the line.
    invariant are_in_time(knocks, requests, attendant) and are_spaced(knocks, attendant.pace)
    invariant if following is some(next) {
      has_knock(knocks, next) and next >= attendant.first + line.size * attendant.pace
    }

    invariant every knock in knocks {
      if knock is some(minute) { following is some(next) and next <= minute }
    }

    // Once a tray is late, each one before it takes the soonest turn that it can.
    invariant every i in 0..requests.size {
      if knocks[i] is some(knock) and knock > requests[i].wanted {
        following is some(next)
          and next == attendant.first + line.size * attendant.pace
          and is_busy(knocks, attendant, line.size, knock)
      }
    }

    // Those who are still in line will come before every knock so far, and rightly so.
    invariant are_in_order(knocks, requests)
    invariant every position in line {
      every j in 0..requests.size {
        if knocks[j] is some(later) {
          may_come_before(requests, position, j, later)
            and (later >= requests[position].wanted or has_knock(knocks, later + attendant.pace))
        }
      }
    }

    invariant every i in 0..requests.size {
      if knocks[i] is some(knock) {
        has_no_break(knocks, attendant.pace, knock, requests[i].wanted)
      }
    }

    // Nobody leaves the line without a knock.
    invariant every i in 0..requests.size {
      (knocks[i] is not none or line.has(i)) == whole_line.has(i)
    }

    soonest = attendant.turn(line.size - 1)
    last = line.remove(best_to_go_last(requests, line, soonest))
    wanted = requests[last].wanted
    latest = if following is some(next) { min(wanted, next - attendant.pace) } else { wanted }
    following = max(soonest, latest)
    knocks[last] = following
  }

  knocks
}

// Returns the positions of the requests that can be served, with the nearest deadline first. One is
// left out if taking it would cost an earlier request its breakfast.
fn servable(requests: [Request], attendant: Attendant) -> List<Size> {
  claim is_line(result, requests.size) and have_turns(requests, result, attendant)
  claim every i in 0..requests.size { result.has(i) == is_served(requests, i, attendant) }

  var line = List<Size>()
  for position, request in requests {
    invariant is_line(line, position) and have_turns(requests, line, attendant)
    invariant is_sorted(deadlines_in(line, requests))
    invariant is_permutation(
      deadlines_in(line, requests),
      attendant.turns().promised(deadlines_of(requests)[..position]),
    )
    invariant every i in 0..position { line.has(i) == is_served(requests, i, attendant) }

    place = place_by_deadline(requests, line, request.deadline)
    var longer = copy line
    longer.insert(place, position)

    spec (taken, with_newcomer) = (deadlines_in(line, requests), deadlines_in(longer, requests))
    spec earlier = attendant.turns().promised(deadlines_of(requests)[..position])
    proof has_room_if_it_fits(taken, place, request.deadline, with_newcomer, attendant.turns())
    proof order_is_ignored(taken, earlier, request.deadline, attendant.turns())
    prove have_turns(requests, longer, attendant) == are_met(with_newcomer, attendant.turns())
    if all_in_time(requests, longer, attendant) { line = longer }
  }

  line
}

fn place_by_deadline(requests: [Request], line: [Size], deadline: Minute) -> Size {
  ahead = line.find_last_where(it => requests[it].deadline <= deadline) else return 0
  ahead + 1
}

fn all_in_time(requests: [Request], line: [Size], attendant: Attendant) -> Bool {
  claim result == have_turns(requests, line, attendant)

  for ahead, position in line {
    if requests[position].deadline < attendant.turn(ahead) { return false }
  }

  true
}

// Of those in line who can wait until `soonest`, finds the one who wants to sleep longest.
fn best_to_go_last(requests: [Request], line: [Size], soonest: Minute) -> Size {
  claim result == line.size - 1 or requests[line[result]].deadline >= soonest
  claim every position in line {
    requests[position].deadline < soonest or not goes_after(requests, position, line[result])
  }

  var best: Size = line.size - 1
  for place, position in line {
    can_wait = requests[position].deadline >= soonest
    if can_wait and goes_after(requests, position, line[best]) { best = place }
  }

  best
}

// In a tie it's the newcomer who moves earlier.
fn goes_after(requests: [Request], one: Size, other: Size) -> Bool {
  (wanted, other_wanted) = (requests[one].wanted, requests[other].wanted)
  if wanted == other_wanted { one < other } else { wanted > other_wanted }
}

// ## What the claims mean

pub spec fn Attendant.turns(self) -> Turns { Turns { first: @first, pace: @pace } }

spec fn are_in_time(knocks: [Minute?], requests: [Request], attendant: Attendant) -> Bool {
  every i in 0..min(knocks.size, requests.size) {
    if knocks[i] is some(knock) { attendant.first <= knock <= requests[i].deadline }
  }
}

spec fn are_spaced(knocks: [Minute?], pace: Int) -> Bool {
  every i in 0..knocks.size {
    every j in 0..i {
      if knocks[i] is some(one) and knocks[j] is some(other) {
        one + pace <= other or other + pace <= one
      }
    }
  }
}

spec fn early_only_for_a_clash(knocks: [Minute?], requests: [Request], pace: Int) -> Bool {
  every i in 0..min(knocks.size, requests.size) {
    if knocks[i] is some(knock) and knock < requests[i].wanted { has_knock(knocks, knock + pace) }
  }
}

// Each knock from the minute `from` up to `until` has another straight after it.
spec fn has_no_break(knocks: [Minute?], pace: Int, from: Int, until: Int) -> Bool {
  every j in 0..knocks.size {
    if knocks[j] is some(knock) and from <= knock < until { has_knock(knocks, knock + pace) }
  }
}

spec fn are_in_order(knocks: [Minute?], requests: [Request]) -> Bool {
  every i in 0..knocks.size {
    every j in 0..knocks.size {
      if knocks[i] is some(sooner) and knocks[j] is some(later) and sooner < later {
        may_come_before(requests, i, j, later)
      }
    }
  }
}

// Request `i` is wanted sooner than `j`, or is the newcomer in a tie, or can't wait until `later`.
spec fn may_come_before(requests: [Request], i: Int, j: Int, later: Int) -> Bool {
  0 <= i < requests.size
    and 0 <= j < requests.size
    and (requests[i].wanted < requests[j].wanted
      or (requests[i].wanted == requests[j].wanted and i > j)
      or requests[i].deadline < later)
}

// Every turn is taken, from turn number `from_turn` up to the minute `until`.
spec fn is_busy(knocks: [Minute?], attendant: Attendant, from_turn: Int, until: Minute) -> Bool {
  every turn in from_turn..knocks.size {
    if attendant.first + turn * attendant.pace < until {
      has_knock(knocks, attendant.first + turn * attendant.pace)
    }
  }
}

pub spec fn deadlines_of(requests: [Request]) -> [Minute] { requests.map(it => it.deadline) }

spec fn is_served(requests: [Request], position: Int, attendant: Attendant) -> Bool {
  0 <= position < requests.size
    and attendant.turns().serves(requests[position].deadline, deadlines_of(requests)[..position])
}

spec fn has_knock(knocks: [Minute?], minute: Int) -> Bool {
  any i in 0..knocks.size { knocks[i] is some(knock) and knock == minute }
}

// A line has some of the first `count` requests, and none of them twice.
spec fn is_line(line: [Size], count: Int) -> Bool {
  every i in 0..line.size {
    line[i] < count and every j in 0..i { line[j] != line[i] }
  }
}

spec fn have_turns(requests: [Request], line: [Size], attendant: Attendant) -> Bool {
  every ahead in 0..line.size {
    line[ahead] < requests.size
      and attendant.first + ahead * attendant.pace <= requests[line[ahead]].deadline
  }
}
