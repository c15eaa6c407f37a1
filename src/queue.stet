// Working through the dining car's queue.
import calls { Seen }
import server/backend { Now, Staff, User }
import ../share/breakfast { harmless_minutes_early }
import ../share/minutes { span }
import ../share/status { Status }
import ../share/ticket { Cue }
import ./access { OpenedOrder }
import ./forecast
import ./order { Choice, Order, Stage }
import ./presses
import ./promises { trip_for }
import ./roles { Role }
import ./state { State }
import ./ticket_promises {
  are_only_flagged_if_warned, are_true_tickets, flags_only, is_next_press, wakes_early_by_at_most,
}
import ./tickets { Ticket }
import ./train_clock { minute_of }

// Gives every order on the train, by the time of its knock.
export query list(steward: Staff, db: State, now: Now, code: Text) -> List<Ticket> {
  // The server only lets a steward in, but the type `Staff` doesn't tell the prover that.
  claim if succeeds and steward.role >= Role.steward.rank() {
    any all: List<Ticket> {
      are_true_tickets(all, db, code, now, none) and is_permutation(result, all)
    }
  }

  claim if succeeds {
    every j, later in result {
      every i in 0..j {
        if result[i].knock is some(one) and later.knock is some(next) { one.minute <= next.minute }
      }
    }
  }

  all_tickets(db, steward, code, now).sorted_by(it => it.due())
}

pub data Loser { id: Text, compartment: Text }

// The orders that would be flagged if the order `id` were started, or put back if it isn't waiting.
pub data Risk { id: Text, losers: List<Loser> }

// Leaves out each order whose button would flag nobody.
export query risks(steward: Staff, db: State, now: Now, code: Text) -> List<Risk> {
  orders = access.visible_orders(db, User.of_staff(steward), code, now)
  (timings, opens) =
    forecast.timings_on(access.train(db, code), orders.map(it => (it.choice, it.stage)))
  var found = List<Risk>()
  for place, lost in presses.losers(timings, opens, minute_of(now)) {
    losers = lost.map(i => Loser { id: orders[i].id, compartment: orders[i].choice.compartment })
    if not losers.is_empty() { found.push(Risk { id: orders[place].id, losers }) }
  }

  found
}

// `warned` has the ids of the orders that the steward was told would lose their knocks.
// `agreed_early` is how many minutes early they agreed to knock.
export mutation start(
  steward: Staff,
  edit db: State,
  now: Now,
  code: Text,
  cue: Cue,
  chosen: Seen<Choice>,
  warned: List<Text> = [],
  agreed_early: Int = 0,
) {
  claim if succeeds { is_next_press(old db, db, code, cue.id, cue.press_count) }
  claim if succeeds and steward.role >= Role.steward.rank() {
    flags_only(old db, db, code, now, cue.id, warned)
  }

  claim if succeeds and steward.role >= Role.steward.rank() {
    wakes_early_by_at_most(max(5, agreed_early), old db, db, code, now, cue.id)
  }

  // The knock leaves the full time for the trays that the steward saw.
  claim if succeeds {
    db.trains.row(code) is some(train)
      and db.orders.row((code, cue.id)) is some(started)
      and started.stage is :started(fixed)
      and fixed == now.seconds().floor_div(60) + trip_for(train, chosen.value)
  }

  var (saved, ticket) = waiting_order(db, steward, code, cue, chosen, now)
  if db.orders.count_by(it => it.in_hand, code) > 0 {
    fail calls.invalid("Another tray is already on its way. Finish that one first.")
  }

  // These are the order's trays, since it's as the steward saw it.
  length = access.train(db, code).trip_length(chosen.value.tray_ids.size)
  knock = minute_of(now) + length
  early_by = ticket.minutes_early(knock)
  if early_by > max(harmless_minutes_early, agreed_early) {
    fail calls.invalid("That would now knock {span(early_by)} early. Look at the queue again.")
  }

  saved.stage = :started(knock)
  save_if_warned(edit db, steward, code, cue.id, saved, now, warned)
}

export mutation call_off(
  steward: Staff,
  edit db: State,
  now: Now,
  code: Text,
  cue: Cue,
  chosen: Seen<Choice>,
) {
  claim if succeeds { is_next_press(old db, db, code, cue.id, cue.press_count) }

  var saved = waiting_order(db, steward, code, cue, chosen, now).0
  saved.stage = :called_off
  db.orders.put((code, cue.id), saved)
}

export mutation serve(
  steward: Staff,
  edit db: State,
  now: Now,
  code: Text,
  id: Text,
  press_count: Int,
) {
  claim if succeeds { is_next_press(old db, db, code, id, press_count) }

  var saved = pressed_order(db, steward, code, id, press_count)
  if saved.stage is not :started(_) { fail calls.invalid(where_it_is(saved.stage)) }
  saved.stage = :served(minute_of(now))
  db.orders.put((code, id), saved)
}

// Undoes a press of any of the other buttons, by having the order wait again.
export mutation put_back(
  steward: Staff,
  edit db: State,
  now: Now,
  code: Text,
  id: Text,
  press_count: Int,
  seen: Seen<Status>,
  warned: List<Text> = [],
) {
  claim if succeeds { is_next_press(old db, db, code, id, press_count) }
  claim if succeeds and steward.role >= Role.steward.rank() {
    flags_only(old db, db, code, now, id, warned)
  }

  var saved = pressed_order(db, steward, code, id, press_count)
  seen.check_unchanged(find(db, steward, code, id, now).status)
  saved.stage = :waiting
  save_if_warned(edit db, steward, code, id, saved, now, warned)
}

// Refuses a press that would flag an order which the steward wasn't told of.
fn save_if_warned(
  edit db: State,
  steward: Staff,
  code: Text,
  id: Text,
  pressed: Order,
  now: Moment,
  warned: [Text],
) {
  before = access.visible_orders(db, User.of_staff(steward), code, now)
  db.orders.put((code, id), pressed)
  after = access.visible_orders(db, User.of_staff(steward), code, now)
  if not were_all_warned_of(before, after, id, warned) {
    fail calls.invalid(
      "That would now cost another compartment its knock. Look at the queue again."
    )
  }
}

fn were_all_warned_of(
  before: [OpenedOrder],
  after: [OpenedOrder],
  id: Str,
  warned: [Text],
) -> Bool {
  claim result == are_only_flagged_if_warned(before, after, id, warned)

  for it in after {
    if it.outlook.status is not :out_of_time or it.id == id or warned.has(it.id) { continue }
    if before.any(was => was.id == it.id and was.outlook.status is not :out_of_time) {
      return false
    }
  }

  true
}

fn all_tickets(db: State, steward: Staff, code: Str, now: Moment) -> List<Ticket> {
  claim if succeeds and steward.role >= Role.steward.rank() {
    are_true_tickets(result, db, code, now, none)
  }

  tickets.write(db, code, access.visible_orders(db, User.of_staff(steward), code, now))
}

fn find(db: State, steward: Staff, code: Str, id: Str, now: Moment) -> Ticket {
  all_tickets(db, steward, code, now).first_where(it => it.id == id)
    else panic("its row has just been found")
}

// Gives the order with this press counted, unless the steward's screen had missed an earlier one.
fn pressed_order(db: State, steward: Staff, code: Str, id: Str, shown_count: Int) -> Order {
  saved = access.order_to_work_on(db, steward, code, id)
  if saved.press_count != shown_count {
    fail calls.invalid(
      "Another press came first. {where_it_is(saved.stage)} Look at the queue again."
    )
  }

  Order { ..saved, press_count: saved.press_count + 1 }
}

// The same, if the order is still waiting, and is as the steward saw it.
fn waiting_order(
  db: State,
  steward: Staff,
  code: Str,
  cue: Cue,
  chosen: Seen<Choice>,
  now: Moment,
) -> (Order, Ticket) {
  saved = pressed_order(db, steward, code, cue.id, cue.press_count)
  if saved.stage is not :waiting { fail calls.invalid(where_it_is(saved.stage)) }
  ticket = find(db, steward, code, cue.id, now)
  chosen.check_unchanged(ticket.choice)
  Seen.of((cue.wanted, cue.knock is none))
    .check_unchanged((ticket.wanted.minute, ticket.status is :out_of_time))

  // A delay can move the knock alone, by moving an order that it clashes with. So can other orders
  // and the clock, which don't stop a press.
  if cue.report_count != access.train(db, code).report_count {
    Seen.of(cue.knock).check_unchanged(ticket.knock?.minute)
  }

  (saved, ticket)
}

table where_it_is(stage: Stage) -> Str {
  :waiting    => "That tray hasn't been started."
  :started(_) => "That tray has already been started."
  :served(_)  => "That tray has already been served."
  :called_off => "That order has been called off."
}
