// A train's stops, and how late it is at each.
import time
import ../share/minutes { Minute }
import ./train { Name }

pub type Day = day_before | breakfast_day

pub data StopDetails { name: Name, day: Day = :breakfast_day, arrives: time.TimeOfDay }

// How many minutes behind the timetable the train is.
pub type Delay = Int where 0 <= it <= 1440, "Enter from 0 to 1,440 minutes."

pub data Stop { id: Text, details: StopDetails, delay: Delay = 0 }

// Minutes on the clock since the day before began, which puts the stops in order.
pub fn StopDetails.position(self) -> Int { (Int(@day) * 24 + @arrives.hour) * 60 + @arrives.minute }

// Adds a stop in its place along the line. The train is as late there as at the stop before.
pub fn insert(edit stops: List<Stop>, id: Str, details: StopDetails) {
  place = stops.count(it => it.details.position() < details.position())
  delay: Delay = if place == 0 { 0 } else { stops[place - 1].delay }
  stops.insert(place, Stop { id, details, delay })
}

// A stop keeps its delay, unless its new time takes it to another part of the line.
pub fn correct(edit stops: List<Stop>, place: Size, details: StopDetails) {
  was = stops.remove(place)
  insert(edit stops, was.id, details)
  if stops[place].id == was.id { stops[place].delay = was.delay }
}

// Makes the train `delay` minutes late from the stop at `place` onward. `scheduled` has each stop's
// timetabled arrival.
pub fn record_delay(edit stops: List<Stop>, scheduled: [Minute], place: Size, delay: Delay) {
  require place < stops.size and scheduled.size == stops.size
  claim stops.size == old stops.size
  claim every i in 0..stops.size {
    stops[i].id == (old stops)[i].id and stops[i].details == (old stops)[i].details
  }

  claim every i in place..stops.size { stops[i].delay == delay }

  // An earlier stop is never made later, and only changes if there'd be too much to make up.
  claim every i in 0..place { stops[i].delay <= (old stops)[i].delay }
  claim every i in 0..place {
    stops[i].delay
      == guessed_delay((old stops)[i].delay, stops[i + 1].delay, scheduled[i + 1] - scheduled[i])
  }

  claim if is_ascending(scheduled) { are_believable(stops, scheduled) }

  for i in place..stops.size { stops[i].delay = delay }
  limit_time_made_up(edit stops, scheduled)
}

// Where the train would have to make up over half of the time between two stops, it has probably
// done so sooner. So the first of them takes the second's delay.
pub fn limit_time_made_up(edit stops: List<Stop>, scheduled: [Minute]) {
  require scheduled.size == stops.size
  claim stops.size == old stops.size
  claim every i, was in old stops {
    stops[i] == Stop { ..was, delay: stops[i].delay }
      and stops[i].delay
        == if i + 1 < stops.size {
          guessed_delay(was.delay, stops[i + 1].delay, scheduled[i + 1] - scheduled[i])
        } else {
          was.delay
        }
  }

  claim if is_ascending(scheduled) { are_believable(stops, scheduled) }

  for next in reverse 1..stops.size {
    invariant stops.size == old stops.size
    invariant every i, was in old stops {
      stops[i] == Stop { ..was, delay: stops[i].delay }
        and stops[i].delay
          == if next <= i + 1 < stops.size {
            guessed_delay(was.delay, stops[i + 1].delay, scheduled[i + 1] - scheduled[i])
          } else {
            was.delay
          }
    }

    made_up = stops[next - 1].delay - stops[next].delay
    if made_up > 0 and 2 * made_up > scheduled[next] - scheduled[next - 1] {
      stops[next - 1].delay = stops[next].delay
    }
  }
}

// ## What the claims mean

// A stop's delay, given its `own`, the `next` stop's, and the timetabled minutes between them.
pub spec fn guessed_delay(own: Int, next: Int, timetabled: Int) -> Int {
  if own > next and 2 * (own - next) > timetabled { next } else { own }
}

// Between any two stops, the train takes at least half of the time that the timetable gives it.
// So no stop is expected after one that's further down the line. If one were, its passengers could
// be left asleep until the train had gone past.
spec fn are_believable(stops: [Stop], scheduled: [Minute]) -> Bool {
  every j in 0..min(stops.size, scheduled.size) {
    every i in 0..j {
      2 * (stops[i].delay - stops[j].delay) <= scheduled[j] - scheduled[i]
    }
  }
}

spec fn is_ascending(scheduled: [Minute]) -> Bool {
  every j in 0..scheduled.size {
    every i in 0..j { scheduled[i] <= scheduled[j] }
  }
}
