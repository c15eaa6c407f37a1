// Who gets breakfast when there isn't time for everyone. This only adds up minutes, and shares no
// code with the planner, which is proved to agree with it. None of it is ever run.
import ../share/minutes { Minute }

// An order needs `length` minutes of the attendant's time before its `deadline`.
pub spec data Need { deadline: Minute, length: Int }

// The attendant could set out at `free`, and again as soon as each trip has ended.
pub spec data Turns { free: Minute }

// Whether an order is served, given the needs of the waiting orders that were placed before it.
pub spec fn Turns.serves(self, need: Need, earlier: [Need]) -> Bool {
  @fits(need, @promised(earlier))
}

// The needs of the orders that are served. It's first come, first served.
pub spec fn Turns.promised(self, needs: [Need]) -> [Need] {
  claim result.size <= needs.size

  newest = needs.last() else return []
  earlier = @promised(needs[..needs.size - 1])
  if @fits(newest, earlier) { earlier + [newest] } else { earlier }
}

// One more order fits unless, by its deadline or some later one, there'd be more work than time.
pub spec fn Turns.fits(self, need: Need, taken: [Need]) -> Bool {
  @spare_by(need.deadline, taken) >= need.length and every other in taken {
    other.deadline < need.deadline or @spare_by(other.deadline, taken) >= need.length
  }
}

// The time that's left before `minute`, once every order that's due by then has had its own.
pub spec fn Turns.spare_by(self, minute: Minute, taken: [Need]) -> Int {
  minute - @free - due_by(minute, taken)
}

pub spec fn due_by(minute: Minute, needs: [Need]) -> Int {
  needs.sum(it => if it.deadline <= minute { it.length } else { 0 })
}

pub spec fn total_length(needs: [Need]) -> Int { needs.sum(it => it.length) }

pub spec fn take_time(needs: [Need]) -> Bool {
  every it in needs { it.length > 0 }
}
