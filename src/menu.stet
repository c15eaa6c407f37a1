// A steward's changes to a train's breakfast menu.
import calls { Edit, Seen }
import server/backend { Now, Staff, Tx, User }
import ./access
import ./state { State }
import ./train { Tray, TrayDetails }

export mutation add(_: Staff, edit db: State, edit tx: Tx, code: Text, details: TrayDetails) {
  var saved = access.train(db, code)
  saved.menu.push(Tray { id: tx.new_id(), details })
  db.trains.put(code, saved)
}

export mutation update(
  _: Staff,
  edit db: State,
  code: Text,
  id: Text,
  change: Edit<TrayDetails>,
) -> TrayDetails {
  var saved = access.train(db, code)
  place = saved.find_tray(id)
  details = change.over(saved.menu[place].details)
  saved.menu[place].details = details
  db.trains.put(code, saved)
  details
}

// This only stops new orders. Those that have been taken still stand.
export mutation set_sold_out(_: Staff, edit db: State, code: Text, id: Text, is_sold_out: Bool) {
  var saved = access.train(db, code)
  place = saved.find_tray(id)
  saved.menu[place].is_sold_out = is_sold_out
  db.trains.put(code, saved)
}

export mutation remove(
  steward: Staff,
  edit db: State,
  now: Now,
  code: Text,
  id: Text,
  seen: Seen<TrayDetails>,
) {
  var saved = access.train(db, code)
  place = saved.find_tray(id)
  seen.check_unchanged(saved.menu[place].details)
  orders = access.visible_orders(db, User.of_staff(steward), code, now)
  if orders.any(it => it.choice.tray_ids.has(id)) {
    fail calls.invalid("Someone has ordered that tray. Mark it sold out instead.")
  }

  _ = saved.menu.remove(place)
  db.trains.put(code, saved)
}
