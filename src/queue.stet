// Working through the dining car's queue.
import calls { Seen }
import server/backend { Now, Staff, User }
import ../share/status { Status }
import ../share/ticket { Cue }
import ./access { OpenedOrder }
import ./forecast
import ./order { Choice }
import ./presses
import ./promises { trip_for }
import ./roles { Role }
import ./state { State }
import ./ticket_promises { are_true_tickets, flags_only, is_next_press, wakes_early_by_at_most }
import ./tickets { Ticket }
import ./train_clock { minute_of }
import ./warnings

// Gives every order on the train, by the time of its knock.
export query list(steward: Staff, db: State, now: Now, code: Text) -> List<Ticket> {
  // The server only lets a steward in, but the type `Staff` doesn't tell the prover that.
  claim if succeeds and steward.role >= Role.steward.rank() {
    any all: List<Ticket> {
      are_true_tickets(all, db, code, now, none) and is_permutation(result, all)
    }
  }

  claim if succeeds {
    every j, later in result {
      every i in 0..j {
        if result[i].knock is some(one) and later.knock is some(next) { one.minute <= next.minute }
      }
    }
  }

  all_tickets(db, steward, code, now).sorted_by(it => it.due())
}

pub data Loser { id: Text, compartment: Text }

// The orders that would be flagged if the order `id` were started, or put back if it isn't waiting.
pub data Risk { id: Text, losers: List<Loser> }

// Leaves out each order whose button would flag nobody.
export query risks(steward: Staff, db: State, now: Now, code: Text) -> List<Risk> {
  orders = all_orders(db, steward, code, now)
  (timings, opens) =
    forecast.timings_on(access.train(db, code), orders.map(it => (it.choice, it.stage)))
  var found = List<Risk>()
  for place, lost in warnings.losers(timings, opens, minute_of(now)) {
    losers = lost.map(i => Loser { id: orders[i].id, compartment: orders[i].choice.compartment })
    if not losers.is_empty() { found.push(Risk { id: orders[place].id, losers }) }
  }

  found
}

// ## The four buttons
// A check that fails saves nothing, even if it comes after the `put`.

// `warned` has the ids of the orders that the steward was told would lose their knocks.
// `agreed_early` is how many minutes early they agreed to knock.
export mutation start(
  steward: Staff,
  edit db: State,
  now: Now,
  code: Text,
  cue: Cue,
  chosen: Seen<Choice>,
  warned: List<Text> = [],
  agreed_early: Int = 0,
) {
  claim if succeeds { is_next_press(old db, db, code, cue.id, cue.press_count) }
  claim if succeeds and steward.role >= Role.steward.rank() {
    flags_only(old db, db, code, now, cue.id, warned)
  }

  claim if succeeds and steward.role >= Role.steward.rank() {
    wakes_early_by_at_most(max(5, agreed_early), old db, db, code, now, cue.id)
  }

  // The knock leaves the full time for the trays that the steward saw.
  claim if succeeds {
    db.trains.row(code) is some(train)
      and db.orders.row((code, cue.id)) is some(started)
      and started.stage is :started(fixed)
      and fixed == now.seconds().floor_div(60) + trip_for(train, chosen.value)
  }

  saved = access.order_to_work_on(db, steward, code, cue.id)
  presses.check_no_press_missed(saved, cue.press_count)
  presses.check_waiting(saved)
  (running, current) = (access.train(db, code), find(db, steward, code, cue.id, now))
  chosen.check_unchanged(current.choice)
  presses.check_not_moved(cue, current, running)
  presses.check_none_in_hand(db, code)

  // These are the order's trays, since it's as the steward saw it.
  knock = minute_of(now) + running.trip_length(chosen.value.tray_ids.size)
  presses.check_not_too_early(current, knock, agreed_early)

  before = all_orders(db, steward, code, now)
  db.orders.put((code, cue.id), saved.after_press(:started(knock)))
  presses.check_flags_only_warned(before, all_orders(db, steward, code, now), cue.id, warned)
}

export mutation call_off(
  steward: Staff,
  edit db: State,
  now: Now,
  code: Text,
  cue: Cue,
  chosen: Seen<Choice>,
) {
  claim if succeeds { is_next_press(old db, db, code, cue.id, cue.press_count) }

  saved = access.order_to_work_on(db, steward, code, cue.id)
  presses.check_no_press_missed(saved, cue.press_count)
  presses.check_waiting(saved)
  current = find(db, steward, code, cue.id, now)
  chosen.check_unchanged(current.choice)
  presses.check_not_moved(cue, current, access.train(db, code))

  db.orders.put((code, cue.id), saved.after_press(:called_off))
}

export mutation serve(
  steward: Staff,
  edit db: State,
  now: Now,
  code: Text,
  id: Text,
  press_count: Int,
) {
  claim if succeeds { is_next_press(old db, db, code, id, press_count) }

  saved = access.order_to_work_on(db, steward, code, id)
  presses.check_no_press_missed(saved, press_count)
  presses.check_in_hand(saved)

  db.orders.put((code, id), saved.after_press(:served(minute_of(now))))
}

// Undoes a press of any of the other buttons, by having the order wait again.
export mutation put_back(
  steward: Staff,
  edit db: State,
  now: Now,
  code: Text,
  id: Text,
  press_count: Int,
  seen: Seen<Status>,
  warned: List<Text> = [],
) {
  claim if succeeds { is_next_press(old db, db, code, id, press_count) }
  claim if succeeds and steward.role >= Role.steward.rank() {
    flags_only(old db, db, code, now, id, warned)
  }

  saved = access.order_to_work_on(db, steward, code, id)
  presses.check_no_press_missed(saved, press_count)
  seen.check_unchanged(find(db, steward, code, id, now).status)

  before = all_orders(db, steward, code, now)
  db.orders.put((code, id), saved.after_press(:waiting))
  presses.check_flags_only_warned(before, all_orders(db, steward, code, now), id, warned)
}

// ## Looking orders up

fn all_orders(db: State, steward: Staff, code: Str, now: Moment) -> List<OpenedOrder> {
  access.visible_orders(db, User.of_staff(steward), code, now)
}

fn all_tickets(db: State, steward: Staff, code: Str, now: Moment) -> List<Ticket> {
  claim if succeeds and steward.role >= Role.steward.rank() {
    are_true_tickets(result, db, code, now, none)
  }

  tickets.write(db, code, all_orders(db, steward, code, now))
}

fn find(db: State, steward: Staff, code: Str, id: Str, now: Moment) -> Ticket {
  all_tickets(db, steward, code, now).first_where(it => it.id == id)
    else panic("its row has just been found")
}
