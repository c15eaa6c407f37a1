// A steward's changes to a train's timetable.
import calls { Edit, Seen }
import server/backend { Now, Staff, Tx, User }
import ./access
import ./state { State }
import ./timetable { StopDetails }
import ./train { Train }

export mutation add(_: Staff, edit db: State, edit tx: Tx, code: Text, details: StopDetails) {
  var saved = access.train(db, code)
  id = tx.new_id()
  check_time_is_free(saved, id, details)
  timetable.insert(edit saved.stops, id, details)
  saved.limit_time_made_up()
  db.trains.put(code, saved)
}

export mutation update(
  _: Staff,
  edit db: State,
  code: Text,
  id: Text,
  change: Edit<StopDetails>,
) -> StopDetails {
  var saved = access.train(db, code)
  place = saved.find_stop(id)
  details = change.over(saved.stops[place].details)
  check_time_is_free(saved, id, details)
  timetable.correct(edit saved.stops, place, details)
  saved.limit_time_made_up()
  db.trains.put(code, saved)
  details
}

export mutation remove(
  steward: Staff,
  edit db: State,
  now: Now,
  code: Text,
  id: Text,
  seen: Seen<StopDetails>,
) {
  var saved = access.train(db, code)
  place = saved.find_stop(id)
  seen.check_unchanged(saved.stops[place].details)
  orders = access.visible_orders(db, User.of_staff(steward), code, now)
  if orders.any(it => it.choice.stop_id == id) {
    fail calls.invalid("Someone has ordered breakfast for that stop, so it can't be removed.")
  }

  _ = saved.stops.remove(place)
  saved.limit_time_made_up()
  db.trains.put(code, saved)
}

fn check_time_is_free(saved: Train, id: Str, details: StopDetails) {
  for other in saved.stops {
    if other.id != id and other.details.position() == details.position() {
      fail calls.invalid("The train is at {other.details.name} then.", field: "arrives")
    }
  }
}
