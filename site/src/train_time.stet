// How long things take on a train.
import ../../share/breakfast
import ../../src/journey { Journey }

pub fn trip_length(train: Journey, tray_count: Int) -> Int {
  details = train.details
  breakfast.trip_length(tray_count, details.minutes_per_tray, details.minutes_per_extra_tray)
}
