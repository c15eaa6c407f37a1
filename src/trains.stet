// What a steward does to a train as a whole.
import calls { Edit }
import text_search
import time
import tzdata
import server/backend { After, Now, Staff, Tx, User }
import ./access
import ./codes
import ./sample
import ./state { State }
import ./train { Train, TrainDetails }
import ./train_clock { minute_of, TrainClock }

pub data ListedTrain {
  key code: Text,
  name: Text,
  morning: time.Date,
  has_passed: Bool,
  order_count: Int,
}

// Gives the trains in the order that they run.
export query list(steward: Staff, db: State, now: Now) -> List<ListedTrain> {
  listed = access.all_trains(db, steward).map(((code, saved)) => ListedTrain {
    code,
    name: saved.details.name,
    morning: saved.details.morning,
    has_passed: has_passed(saved.details, now),
    order_count: db.orders.count_under(code),
  })

  listed.sorted_by(it => (it.morning.day_number(), it.name[..]))
}

export query zones(_: Staff, typed: Text) -> List<Text> {
  wanted = typed.trim().replace(" ", "_")
  var found = tzdata.names().filter(name => text_search.contains(name, wanted))
  found.truncate(50)
  found
}

// Returns the new train's boarding code.
export mutation add(_: Staff, details: TrainDetails) -> After<NewTrain, Text> {
  After(NewTrain { code: codes.random(), train: Train { details } })
}

export mutation add_sample(_: Staff, morning: time.Date) -> After<NewTrain, Text> {
  After(NewTrain { code: codes.random(), train: sample.alpine_sleeper(morning) })
}

data NewTrain { code: Text, train: Train }

NewTrain is backend.Change {
  fn save(self, _: Staff, edit db: State, edit tx: Tx) -> Text {
    check_not_past(@train.details, tx.now)
    db.trains.insert(@code, @train)
    @code
  }
}

// Returns the copy's boarding code.
export mutation run_again(_: Staff, code: Text, morning: time.Date) -> After<Rerun, Text> {
  After(Rerun { original: code, code: codes.random(), morning })
}

data Rerun { original: Text, code: Text, morning: time.Date }

Rerun is backend.Change {
  fn save(self, _: Staff, edit db: State, edit tx: Tx) -> Text {
    rerun = access.train(db, @original).on_morning(@morning)
    check_not_past(rerun.details, tx.now)
    db.trains.insert(@code, rerun)
    @code
  }
}

export mutation update(
  _: Staff,
  edit db: State,
  now: Now,
  code: Text,
  change: Edit<TrainDetails>,
) -> TrainDetails {
  was = access.train(db, code)
  if has_passed(was.details, now) {
    fail calls.invalid("This train's morning has passed, so its settings can't be changed.")
  }

  var saved = Train { ..was, details: change.over(was.details) }
  check_not_past(saved.details, now)
  saved.limit_time_made_up()
  if saved.details.morning != was.details.morning { check_may_move(db, code, was, saved, now) }
  db.trains.put(code, saved)
  saved.details
}

// A new date would bring back a finished run's orders and delays, and wake whoever has those berths
// next. So a train that has either can't leave such a morning, or be moved to one and be stuck.
fn check_may_move(db: State, code: Str, was: Train, moved: Train, now: Moment) {
  if db.orders.count_under(code) == 0 and was.stops.all(it => it.delay == 0) { return }
  if has_arrived(was, now) {
    message = "This train has finished its run. For another morning, use Run it again."
    fail calls.invalid(message, field: "morning")
  }

  if has_arrived(moved, now) {
    fail calls.invalid("On that morning, the train would already have arrived.", field: "morning")
  }
}

fn has_arrived(saved: Train, now: Moment) -> Bool {
  last = saved.stops.last() else return false
  TrainClock(saved.details).expected(last) < minute_of(now)
}

export mutation delete(steward: Staff, edit db: State, now: Now, code: Text) {
  orders = access.visible_orders(db, User.of_staff(steward), code, now)
  if orders.any(it => it.outlook.status.is_expected()) {
    fail calls.invalid("Someone is still expecting a knock. Serve their tray or call it off first.")
  }

  for key in db.orders.all().under(code).keys() {
    // Only this train's orders have gone, and none of them was in hand.
    invariant every seen: (Text, Text) {
      was = (old db).orders.row(seen)
      db.orders.row(seen) == was
        or (db.orders.row(seen) is none and seen.0 == code and was?.stage is not some(:started(_)))
    }

    if db.orders.get(key)?.stage is some(:started(_)) {
      fail calls.invalid("A tray is still in hand. Mark it served first.")
    }

    db.orders.remove(key)
  }

  db.trains.remove(code)
}

fn check_not_past(details: TrainDetails, now: Moment) {
  if has_passed(details, now) {
    fail calls.invalid("That morning has already passed.", field: "morning")
  }
}

fn has_passed(details: TrainDetails, now: Moment) -> Bool {
  zone = tzdata.load(details.zone)
    else fail calls.invalid("Choose a time zone from the list.", field: "zone")
  details.morning < zone.to_local(now).date
}
