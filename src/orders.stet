// What passengers do with their own orders.
import calls { Edit, Seen }
import time
import server/backend { Now, Tx, User }
import server/private_rows { Private }
import ../share/minutes { span }
import ./access
import ./order { Choice, Order, Stage }
import ./state { State }
import ./ticket_promises { are_true_tickets, choice_in, is_verdict_on, orderer }
import ./tickets { Ticket }

pub data Ride { key code: Text, name: Text, morning: time.Date, tray_count: Int }

// The trains on which the user has ordered, with the latest morning first.
export query my_rides(user: User, db: State) -> List<Ride> {
  rides = access.own_tray_counts(db, user).map((code, tray_count) => {
    details = access.train(db, code).details
    Ride { code, name: details.name, morning: details.morning, tray_count }
  })

  rides.sorted_by(it => -it.morning.day_number())
}

export query mine(user: User, db: State, now: Now, code: Text) -> List<Ticket> {
  claim if succeeds { are_true_tickets(result, db, code, now, orderer(user)) }

  tickets.write(db, code, access.own_orders(db, user, code, now))
}

export mutation place(user: User, edit db: State, edit tx: Tx, code: Text, choice: Choice) -> Text {
  claim if succeeds {
    is_verdict_on(:accepted, old db, orderer(user), code, result, choice, tx.now)
  }

  claim if succeeds { has_only_saved(db, old db, code, result, choice) }
  claim if succeeds { gains_none_sold_out(db, code, choice.tray_ids, []) }

  access.check_may_add(db, user, code, choice.tray_ids.size)
  check_stock(db, code, choice.tray_ids, [])
  id = tx.new_id()
  check_timing(db, user, code, id, choice, tx.now)
  is_by_steward = access.is_steward(user)
  db.orders.insert((code, id), Order { choice: Private(user.id, choice), is_by_steward })
  id
}

export mutation change(
  user: User,
  edit db: State,
  now: Now,
  code: Text,
  id: Text,
  edited: Edit<Choice>,
) -> Choice {
  claim if succeeds {
    (old db).orders.row((code, id)) is some(was)
      and was.stage is :waiting
      and (asks_no_more(choice_in(was), result)
        or is_verdict_on(:accepted, old db, orderer(user), code, id, result, now))
      and gains_none_sold_out(db, code, result.tray_ids, choice_in(was).tray_ids)
  }

  claim if succeeds { has_only_saved(db, old db, code, id, result) }

  (saved, stage) = access.own_order(db, user, code, id)
  check_still_waiting(stage)
  choice = edited.over(saved)
  added = choice.tray_ids.size - saved.tray_ids.size
  if added > 0 { access.check_may_add(db, user, code, added) }
  check_stock(db, code, choice.tray_ids, saved.tray_ids)
  if added > 0 or choice.stop_id != saved.stop_id or choice.lead != saved.lead {
    check_timing(db, user, code, id, choice, now)
  }

  _ = db.orders.update((code, id), it => { it.choice = Private(user.id, choice) })
  choice
}

export mutation cancel(user: User, edit db: State, code: Text, id: Text, seen: Seen<Choice>) {
  (saved, stage) = access.own_order(db, user, code, id)
  check_still_waiting(stage)
  seen.check_unchanged(saved)
  db.orders.remove((code, id))
}

// An order may keep the sold-out trays that it `had`, but gain none.
fn check_stock(db: State, code: Str, wanted: [Text], had: [Text]) {
  claim if succeeds { gains_none_sold_out(db, code, wanted, had) }

  train = access.train(db, code)
  for id in wanted {
    tray = train.menu[train.find_tray(id)]
    if tray.is_sold_out and wanted.count(it => it == id) > had.count(it => it == id) {
      fail calls.invalid("Sorry, {tray.details.name} has sold out. Choose another tray.")
    }
  }
}

fn check_timing(db: State, user: User, code: Str, id: Str, choice: Choice, now: Moment) {
  match access.verdict_on(db, user, code, id, choice, now) {
    :accepted => {}
    :no_time => {
      fail calls.invalid("Sorry, we can't get a tray to you in time to eat before that station.")
    }
    :too_many(at_most) => {
      fail calls.invalid(
        "Sorry, we can't get {choice.tray_ids.size} trays to you in time to eat before that station. There's time for {at_most.with_noun("tray", "trays")}."
      )
    }
    :too_soon(instead) => {
      fail calls.invalid(
        "Sorry, we can't promise that time. Choose {span(instead)} before your stop."
      )
    }
  }
}

fn check_still_waiting(stage: Stage) {
  match stage {
    :waiting => {}
    :started(_) => fail calls.invalid("Your order has been started, so it's too late to change it.")
    :served(_) => fail calls.invalid("Your order has already been served.")
    :called_off => fail calls.invalid("The dining car has called off this order.")
  }
}

// The same station and time, and no more trays than before.
spec fn asks_no_more(was: Choice, now: Choice) -> Bool {
  (now.stop_id, now.lead) == (was.stop_id, was.lead) and now.tray_ids.size <= was.tray_ids.size
}

// Each tray is on the menu, and either isn't sold out or is one of those that the order `had`.
spec fn gains_none_sold_out(db: State, code: Str, ids: [Text], had: [Text]) -> Bool {
  train = db.trains.row(code) else return false
  every id in ids {
    train.menu.first_where(it => it.id == id) is some(tray)
      and (not tray.is_sold_out or ids.count(it => it == id) <= had.count(it => it == id))
  }
}

// The order `id` is now waiting with this choice, and no train or other order has changed.
spec fn has_only_saved(db: State, was: State, code: Text, id: Text, choice: Choice) -> Bool {
  saved = db.orders.row((code, id)) else return false
  choice_in(saved) == choice
    and saved.stage is :waiting
    and db.orders.differs_only_at(was.orders, (code, id))
    and identical(db.trains, was.trains)
}
