// What everyone on board may know about their train. Nothing here depends on an order.
import calls
import server/backend { Now, User }
import ../share/minutes { Offsets, Time }
import ./access
import ./codes
import ./state { State }
import ./timetable { Delay, StopDetails }
import ./train { Train, TrainDetails, Tray }
import ./train_clock { minute_of, TrainClock }

pub data Station {
  key id: Text,
  details: StopDetails,
  scheduled: Time,
  delay: Delay,
  expected: Time,
}

pub data News { at: Time, station: Text, minutes: Delay, reason: Text }

pub data Journey {
  code: Text,
  details: TrainDetails,
  now: Time,
  kitchen_opens: Time,
  offsets: Offsets,  // for any time at which a new order could have its knock
  stations: List<Station>,
  menu: List<Tray>,
  news: News?,
  report_count: Int,
}

// No knock is this many minutes after both now and the kitchen's opening, since the last stop is on
// the same day as that, and at most a day late.
const knock_horizon = 3 * 24 * 60

// Turns what a passenger typed into their train's code.
export query find(_: User, db: State, code: Text) -> Text {
  tidied = codes.tidy(code)
  if not db.trains.has(tidied) {
    fail calls.invalid(
      "No train has that boarding code. Check it against your card.",
      field: "code",
    )
  }

  tidied
}

export query get(_: User, db: State, now: Now, code: Text) -> Journey {
  saved = access.train(db, code)
  clock = TrainClock(saved.details)
  opens = clock.minute_at(:breakfast_day, saved.details.kitchen_opens)
  earliest = max(minute_of(now), opens)
  Journey {
    code,
    details: saved.details,
    now: clock.show(minute_of(now)),
    kitchen_opens: clock.show(opens),
    offsets: clock.offsets(earliest, earliest + knock_horizon),
    stations: stations_of(saved, clock),
    menu: saved.menu,
    news: saved.bulletin.map(it => News {
      at: clock.show(it.at),
      station: it.station,
      minutes: it.minutes,
      reason: it.reason,
    }),
    report_count: saved.report_count,
  }
}

fn stations_of(saved: Train, clock: TrainClock) -> List<Station> {
  saved.stops.map(stop => Station {
    id: stop.id,
    details: stop.details,
    scheduled: clock.show(clock.scheduled(stop)),
    delay: stop.delay,
    expected: clock.show(clock.expected(stop)),
  })
}
