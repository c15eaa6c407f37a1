// One night's run of a train, as its steward enters it.
import calls
import time
import ../share/breakfast
import ../share/minutes { Minute }
import ./timetable { Delay, Stop }
import ./train_clock { TrainClock }

// A form shows the message that follows each `where`.
pub type Name = Text
  where not it.is_blank() and it.char_count() <= 60, "Enter a name of up to 60 characters."

pub type Remark = Text where it.char_count() <= 200, "Keep it to 200 characters."
pub type MinutesPerTray = Int where 1 <= it <= 30, "Allow from 1 to 30 minutes."
pub type MinutesPerExtraTray = Int where 0 <= it <= 30, "Allow from 0 to 30 minutes."

pub data TrainDetails {
  name: Name,
  morning: time.Date,  // the day on which breakfast is served
  zone: Text,          // such as Europe/Vienna
  kitchen_opens: time.TimeOfDay,
  minutes_per_tray: MinutesPerTray,
  minutes_per_extra_tray: MinutesPerExtraTray = 2,
}

pub type Picture = pastry | eggs | bowl | sandwich | fruit | coffee
pub data TrayDetails { name: Name, description: Remark = "", picture: Picture = :pastry }
pub data Tray { key id: Text, details: TrayDetails, is_sold_out: Bool = false }

// The latest delay, as passengers are told of it.
pub data Bulletin { at: Minute, station: Text, minutes: Delay, reason: Remark }

pub data Train {
  details: TrainDetails,
  stops: List<Stop> = [],  // in the order that it reaches them
  menu: List<Tray> = [],
  bulletin: Bulletin? = none,
  report_count: Int = 0,  // how many times a delay has been recorded
}

// The same train on another morning, when it isn't late yet and nothing has sold out.
pub fn Train.on_morning(self, morning: time.Date) -> Train {
  Train {
    details: TrainDetails { ..@details, morning },
    stops: @stops.map(it => Stop { ..it, delay: 0 }),
    menu: @menu.map(it => Tray { ..it, is_sold_out: false }),
    report_count: 0,
  }
}

// Call this after changing the timetable. Where the train has made up time, a stop's delay may
// now be too long for the gap before the next one.
pub fn Train.limit_time_made_up(edit self) {
  clock = TrainClock(@details)
  scheduled = @stops.map(it => clock.scheduled(it))
  timetable.limit_time_made_up(edit @stops, scheduled)
}

pub fn Train.trip_length(self, tray_count: Int) -> Int {
  breakfast.trip_length(tray_count, @details.minutes_per_tray, @details.minutes_per_extra_tray)
}

pub fn Train.find_stop(self, id: Str) -> Size {
  @stops.find_where(it => it.id == id)
    else fail calls.invalid("That stop is no longer in the timetable.")
}

pub fn Train.find_tray(self, id: Str) -> Size {
  @menu.find_where(it => it.id == id) else fail calls.invalid("That tray is no longer on the menu.")
}
