// Who may see what. Queries and mutations get their rows from here. An export that only stewards
// may call also says so itself, by taking `Staff`.
import calls
import server/backend { Staff, User }
import server/private_rows
import ../share/breakfast { max_trays_each }
import ./admission { Hearing, Verdict }
import ./forecast { Outlook }
import ./order { Choice, Order, Stage }
import ./roles { Role }
import ./state { State }
import ./ticket_promises {
  are_true_orders, is_listed_for, is_true_forecast, opened_row, opened_rows, orderer, Orderer,
  is_verdict_on,
}
import ./train { Train }

pub fn is_steward(user: User) -> Bool { user.role >= Role.steward.rank() }

// ## Trains

// Only stewards can list the trains, since that gives away their codes.
pub fn all_trains(db: State, _steward: Staff) -> List<(Text, Train)> {
  db.trains.all().map(row => (row.key(), row.value()))
}

// Knowing a train's code is all that it takes to see the train.
pub fn train(db: State, code: Str) -> Train {
  db.trains.get(code) else fail calls.not_found("No train has that boarding code.")
}

// ## Orders
// One passenger's knock depends on everyone's stations. So `visible_orders` and `verdict_on` look
// inside all of a train's orders, and give back only what the caller may know.

pub data OpenedOrder {
  id: Text,
  owner: Text,
  is_by_steward: Bool,
  choice: Choice,
  stage: Stage,
  press_count: Int,
  outlook: Outlook,
}

// An order that counts as taken by a steward may be for someone else, so it's only its owner's
// while they have that role.
fn is_own(user: User, owner: Str, is_by_steward: Bool) -> Bool {
  owner == user.id and (not is_by_steward or is_steward(user))
}

// Gives the orders that `user` may see, in the order that they were placed.
pub fn visible_orders(db: State, user: User, code: Str, now: Moment) -> List<OpenedOrder> {
  claim if succeeds and user.role < Role.steward.rank() {
    every it in result { it.owner == user.id and not it.is_by_steward }
  }

  claim if succeeds { are_true_orders(result, db, code, now, limited_to(user)) }

  rows = db.orders.all().under(code).to_list()
  opened = rows.map(((_, saved)) => (open(saved), saved.stage))
  outlooks = forecast.for_train(train(db, code), opened, now)
  prove is_true_forecast(outlooks, db, code, now)
  spec everyone = opened_rows(rows, outlooks)
  var visible = List<OpenedOrder>()
  for i, ((_, id), saved) in rows {
    invariant visible == everyone[..i].filter(it => is_listed_for(limited_to(user), it))

    prove everyone[i] == opened_row(rows[i], outlooks[i])
    owner = saved.choice.owner
    if is_own(user, owner, saved.is_by_steward) or is_steward(user) {
      visible.push(OpenedOrder {
        id,
        owner,
        is_by_steward: saved.is_by_steward,
        choice: open(saved),
        stage: saved.stage,
        press_count: saved.press_count,
        outlook: outlooks[i],
      })
    }
  }

  visible
}

// The one person whose orders `user` may see, or none if they may see everyone's.
spec fn limited_to(user: User) -> Orderer? {
  if user.role < Role.steward.rank() { orderer(user) } else { none }
}

// Whether `user` may have this choice for the order `id`, given what it would do to the others.
pub fn verdict_on(
  db: State,
  user: User,
  code: Str,
  id: Str,
  choice: Choice,
  now: Moment,
) -> Verdict {
  claim if succeeds {
    is_verdict_on(result, db, orderer(user), code, id, choice, now)
  }

  rows = db.orders.all().under(code).to_list()
  place = rows.find_where(((key, _)) => key.1 == id) else rows.size
  opened = rows.map(((_, saved)) => (open(saved), saved.stage))

  // Each order that a steward takes counts as a different person's.
  is_by_steward = rows.get(place)?.1.is_by_steward else is_steward(user)
  is_same_person = rows.map(
    ((_, saved)) => saved.choice.owner == user.id and not saved.is_by_steward and not is_by_steward
  )

  hearing = Hearing { train: train(db, code), orders: opened, is_same_person, place, now }
  hearing.judge(choice)
}

fn open(saved: Order) -> Choice {
  saved.choice.read(private_rows.read_as(saved.choice.owner)) else never
}

pub fn own_orders(db: State, user: User, code: Str, now: Moment) -> List<OpenedOrder> {
  claim if succeeds { are_true_orders(result, db, code, now, orderer(user)) }

  visible_orders(db, user, code, now).filter(it => is_own(user, it.owner, it.is_by_steward))
}

// How many trays the user has ordered on each train, by its code.
pub fn own_tray_counts(db: State, user: User) -> Map<Text, Int> {
  var counts = Map<Text, Int>()
  for ((code, id), saved) in db.orders.all_with_key(it => it.owner, user.id).to_list() {
    if not is_own(user, saved.choice.owner, saved.is_by_steward) { continue }
    counts.get_or_insert(code, 0) += own_order(db, user, code, id).0.tray_ids.size
  }

  counts
}

// Someone else's order is refused just as one that doesn't exist is.
pub fn own_order(db: State, user: User, code: Str, id: Str) -> (Choice, Stage) {
  claim if succeeds {
    db.orders.row((code, id)) is some(saved)
      and saved.choice.owner == user.id
      and (user.role >= Role.steward.rank() or not saved.is_by_steward)
  }

  if db.orders.get((code, id)) is some(saved)
      and is_own(user, saved.choice.owner, saved.is_by_steward) {
    return (open(saved), saved.stage)
  }

  fail calls.not_found("That order has been canceled.")
}

// A steward changes an order's stage, and leaves its choice sealed.
pub fn order_to_work_on(db: State, _steward: Staff, code: Str, id: Str) -> Order {
  db.orders.get((code, id)) else fail calls.not_found("That order has been canceled.")
}

// Checks that `user` may have `added` more trays. A steward has no limit, since they order for
// whoever has no phone.
pub fn check_may_add(db: State, user: User, code: Str, added: Int) {
  if is_steward(user) { return }
  var held = 0
  for ((_, id), saved) in db.orders.all().under(code).to_list() {
    if is_own(user, saved.choice.owner, saved.is_by_steward) and saved.stage is not :called_off {
      held += own_order(db, user, code, id).0.tray_ids.size
    }
  }

  if held + added > max_trays_each {
    fail calls.invalid("You can order up to {max_trays_each} trays. For more, ask the steward.")
  }
}
