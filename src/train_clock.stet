// Converts between instants and the clocks on board. A passenger's phone may be in any time zone,
// and may have other rules for the train's. So the server writes out each time that it sends, and
// sends the offsets for any that the page works out.
import time
import tzdata
import zone
import ../share/minutes { Minute, Offsets, Time }
import ./timetable { Day, Stop }
import ./train { TrainDetails }

pub type TrainClock { zone: zone.Zone, morning: time.Date }

pub fn TrainClock.new(details: TrainDetails) -> TrainClock {
  TrainClock {
    zone: tzdata.load(details.zone) else panic("a train's zone is checked before it's saved"),
    morning: details.morning,
  }
}

pub fn minute_of(moment: Moment) -> Minute { moment.seconds().floor_div(60) }

// On a night when the clocks go back, a time that comes twice means the first. When they go
// forward, one that's skipped means the minute that they jump, which keeps the stops in order.
pub fn TrainClock.minute_at(self, day: Day, wall: time.TimeOfDay) -> Minute {
  date = match day {
    :day_before => @morning.plus_days(-1) else panic("a morning that has passed is refused")
    :breakfast_day => @morning
  }

  match @zone.to_moment(zone.LocalTime { date, time: wall }) {
    :unique(moment) | :ambiguous(moment, _) => minute_of(moment)
    :skipped(before, _) => minute_of(@zone.next_change(before) else panic("the clocks do jump"))
  }
}

pub fn TrainClock.scheduled(self, stop: Stop) -> Minute {
  @minute_at(stop.details.day, stop.details.arrives)
}

pub fn TrainClock.expected(self, stop: Stop) -> Minute { @scheduled(stop) + stop.delay }

pub fn TrainClock.show(self, minute: Minute) -> Time {
  Time { minute, label: @zone.format("%H:%M", Moment.from_seconds(minute * 60)) }
}

// These label each minute from `from` through `until` as `show` does.
pub fn TrainClock.offsets(self, from: Minute, until: Minute) -> Offsets {
  var moment = Moment.from_seconds(from * 60)
  var found = Offsets { first: @zone.offset_at(moment).seconds / 60, changes: [] }
  while @zone.next_change(moment) is some(change) and minute_of(change) <= until {
    found.changes.push((minute_of(change), @zone.offset_at(change).seconds / 60))
    moment = change
  }

  found
}
