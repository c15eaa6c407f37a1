// What stops a steward's press. One may be held up in a tunnel, so it's judged when it arrives.
// Each button's mutation, in queue.stet, lists the checks that it has.
import calls { Seen }
import ../share/breakfast { harmless_minutes_early }
import ../share/minutes { Minute, span }
import ../share/ticket { Cue }
import ./access { OpenedOrder }
import ./order { Order, Stage }
import ./state { State }
import ./ticket_promises { are_only_flagged_if_warned }
import ./tickets { Ticket }
import ./train { Train }

// The count shows a newer press even if that left the order as it was.
pub fn check_no_press_missed(saved: Order, shown_count: Int) {
  if saved.press_count != shown_count {
    fail calls.invalid(
      "Another press came first. {where_it_is(saved.stage)} Look at the queue again."
    )
  }
}

pub fn check_waiting(saved: Order) {
  if saved.stage is not :waiting { fail calls.invalid(where_it_is(saved.stage)) }
}

pub fn check_in_hand(saved: Order) {
  if saved.stage is not :started(_) { fail calls.invalid(where_it_is(saved.stage)) }
}

pub fn check_none_in_hand(db: State, code: Str) {
  if db.orders.count_by(it => it.in_hand, code) > 0 {
    fail calls.invalid("Another tray is already on its way. Finish that one first.")
  }
}

// Stops the press if the order's wanted time or its flag isn't as it was at the press, or if a
// delay has since moved its knock. The values are wrapped in a Seen so that this is refused just as
// a changed choice is, with Stet's own `changed_elsewhere` error.
pub fn check_not_moved(cue: Cue, current: Ticket, running: Train) {
  Seen.of((cue.wanted, cue.knock is none))
    .check_unchanged((current.wanted.minute, current.status is :out_of_time))

  // A delay can move the knock alone, by moving an order that it clashes with. So can other orders
  // and the clock, which don't stop a press.
  if cue.report_count != running.report_count {
    Seen.of(cue.knock).check_unchanged(current.knock?.minute)
  }
}

// `agreed_early` is how many minutes early the steward agreed to knock.
pub fn check_not_too_early(current: Ticket, knock: Minute, agreed_early: Int) {
  early_by = current.minutes_early(knock)
  if early_by > max(harmless_minutes_early, agreed_early) {
    fail calls.invalid("That would now knock {span(early_by)} early. Look at the queue again.")
  }
}

// Compares the train's orders from before and after the press on the order `id`. `warned` has the
// ids of those that the steward was told would lose their knocks.
pub fn check_flags_only_warned(
  before: [OpenedOrder],
  after: [OpenedOrder],
  id: Str,
  warned: [Text],
) {
  claim succeeds == are_only_flagged_if_warned(before, after, id, warned)

  for it in after {
    if it.outlook.status is not :out_of_time or it.id == id or warned.has(it.id) { continue }
    if before.any(was => was.id == it.id and was.outlook.status is not :out_of_time) {
      fail calls.invalid(
        "That would now cost another compartment its knock. Look at the queue again."
      )
    }
  }
}

table where_it_is(stage: Stage) -> Str {
  :waiting    => "That tray hasn't been started."
  :started(_) => "That tray has already been started."
  :served(_)  => "That tray has already been served."
  :called_off => "That order has been called off."
}
