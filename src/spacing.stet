// Spaces the trays that are waiting so that a single attendant can serve them.
//
// The attendant could first knock at `first`, and again every `pace` minutes. Call those times the
// turns. Planning takes two passes. The first finds the trays that can all be given a turn before
// their deadlines. The second goes backward from the last of them, and has each knock come as close
// to the time that's wanted as the one after it allows.
import ../share/minutes { Minute }
import ./train { MinutesPerTray }

// After its `deadline`, a tray is of no use to the passenger.
pub data Request { wanted: Minute, deadline: Minute } where wanted <= deadline

pub data Attendant { first: Minute, pace: MinutesPerTray }

// The soonest that the attendant can knock with `ahead` other trays to serve before.
fn Attendant.turn(self, ahead: Int) -> Minute { @first + ahead * @pace }

// Returns when to knock for each request, or none for one that can't be served by its deadline.
// Pass the requests in the order that they were made, which decides ties.
pub fn plan(requests: [Request], attendant: Attendant) -> List<Minute?> {
  var line = servable(requests, attendant)
  var knocks = List<Minute?>.filled(requests.size, none)
  var following: Minute? = none
  while not line.is_empty() {
    soonest = attendant.turn(line.size - 1)
    last = line.remove(best_to_go_last(requests, line, soonest))
    wanted = requests[last].wanted
    latest = if following is some(next) { min(wanted, next - attendant.pace) } else { wanted }
    following = max(soonest, latest)
    knocks[last] = following
  }

  knocks
}

// Returns the positions of the requests that can be served, with the nearest deadline first. One is
// left out if taking it would cost an earlier request its breakfast.
fn servable(requests: [Request], attendant: Attendant) -> List<Size> {
  var line = List<Size>()
  for position, request in requests {
    var longer = copy line
    longer.insert(place_by_deadline(requests, line, request.deadline), position)
    if all_in_time(requests, longer, attendant) { line = longer }
  }

  line
}

fn place_by_deadline(requests: [Request], line: [Size], deadline: Minute) -> Size {
  ahead = line.find_last_where(it => requests[it].deadline <= deadline) else return 0
  ahead + 1
}

fn all_in_time(requests: [Request], line: [Size], attendant: Attendant) -> Bool {
  for ahead, position in line {
    if requests[position].deadline < attendant.turn(ahead) { return false }
  }

  true
}

// Of those in line who can wait until `soonest`, finds the one who wants to sleep longest.
fn best_to_go_last(requests: [Request], line: [Size], soonest: Minute) -> Size {
  var best: Size = line.size - 1
  for place, position in line {
    can_wait = requests[position].deadline >= soonest
    if can_wait and goes_after(requests, position, line[best], soonest) { best = place }
  }

  best
}

// In a tie it's the newcomer who moves: earlier if there's room, and otherwise later.
fn goes_after(requests: [Request], one: Size, other: Size, soonest: Minute) -> Bool {
  wanted = requests[one].wanted
  if wanted != requests[other].wanted { return wanted > requests[other].wanted }
  if wanted >= soonest { one < other } else { one > other }
}
