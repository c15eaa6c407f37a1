// A train's stops.
import time
import ./train { Name }

pub type Day = day_before | breakfast_day

pub data StopDetails { name: Name, day: Day = :breakfast_day, arrives: time.TimeOfDay }

pub data Stop { id: Text, details: StopDetails }

// Minutes on the clock since the day before began, which puts the stops in order.
pub fn StopDetails.position(self) -> Int { (Int(@day) * 24 + @arrives.hour) * 60 + @arrives.minute }

// Adds a stop in its place along the line.
pub fn insert(edit stops: List<Stop>, id: Str, details: StopDetails) {
  place = stops.count(it => it.details.position() < details.position())
  stops.insert(place, Stop { id, details })
}
