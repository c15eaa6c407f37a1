// For times that only the page works out. The server writes out the rest.
import locale
import time
import ../../share/breakfast
import ../../share/minutes { Minute }
import ../../src/journey { Journey }

pub fn clock_label(train: Journey, minute: Minute) -> Text {
  moment = Moment.from_seconds(minute * 60)
  offset = locale.utc_offset(moment, train.details.zone) else return "--:--"
  wall = time.time_of_day(moment + offset)
  "{wall.hour.zero_pad(2)}:{wall.minute.zero_pad(2)}"
}

pub fn trip_length(train: Journey, tray_count: Int) -> Int {
  details = train.details
  breakfast.trip_length(tray_count, details.minutes_per_tray, details.minutes_per_extra_tray)
}
