// Who gets breakfast when there isn't time for everyone. This only counts turns and deadlines, and
// shares no code with the planner, which is proved to agree with it. None of it is ever run.
import ../share/minutes { Minute }
import ./train { MinutesPerTray }

// The attendant could knock at `first`, and again every `pace` minutes.
pub spec data Turns { first: Minute, pace: MinutesPerTray }

// Whether a tray is served, given the deadlines of the waiting trays that were ordered before it.
pub spec fn Turns.serves(self, deadline: Minute, earlier: [Minute]) -> Bool {
  @fits(deadline, @promised(earlier))
}

// The deadlines of the trays that are served. It's first come, first served.
pub spec fn Turns.promised(self, deadlines: [Minute]) -> [Minute] {
  claim result.size <= deadlines.size

  newest = deadlines.last() else return []
  earlier = @promised(deadlines[..deadlines.size - 1])
  if @fits(newest, earlier) { earlier + [newest] } else { earlier }
}

// One more tray fits unless, by its deadline or some later one, there'd be more trays than turns.
pub spec fn Turns.fits(self, deadline: Minute, taken: [Minute]) -> Bool {
  @has_spare(deadline, taken)
    and every other in taken { other < deadline or @has_spare(other, taken) }
}

// Whether there's a turn by `minute` for every tray that's due by then, and for one more.
pub spec fn Turns.has_spare(self, minute: Minute, taken: [Minute]) -> Bool {
  @first + due_by(minute, taken) * @pace <= minute
}

pub spec fn due_by(minute: Minute, deadlines: [Minute]) -> Int {
  deadlines.count(it => it <= minute)
}
