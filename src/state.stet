// What the server saves, and the rules that every change has to follow.
import server/members
import server/private_rows
import server/saved_state
import server/store
import ./order { Order }
import ./order_rules
import ./roles { Role }
import ./train { Train }
import ./train_clock { TrainClock }

pub type UserName = Text
  where not it.is_blank() and it.char_count() <= 100, "Enter a name of up to 100 characters."

pub data OrderIndexes { owner: store.Index<Text>, in_hand: store.Index<Text> }

pub OrderIndexes is store.Indexes<(Text, Text), Order> {
  fn add_keys(edit self, key: (Text, Text), saved: Order) {
    @owner.add(saved.choice.owner)

    // A train has one attendant, so the store refuses a second started tray under the same code.
    if saved.stage is :started(_) { @in_hand.add_unique(key.0) }
  }
}

pub type State {
  pub names: store.Table<Text, UserName> = store.Table(),  // by user id
  pub trains: store.Table<Text, Train> = store.Table(),    // by boarding code

  // By boarding code and id, so a train's orders are together, in the order that they were placed.
  pub orders: store.Table<(Text, Text), Order, store.InMemory, OrderIndexes> = store.Table(),
}

pub State is store.Tables

pub const database = saved_state.Database<State>.new()

// Users sign in with an email address that they've shown is theirs. Their session is in a cookie.
pub const store_options: saved_state.Options = saved_state.Options {
  members: members.Options {
    token_transport: :cookie,
    names: :confirmed_emails,
    top_role: Role.admin.rank(),  // so that an admin who leaves can be removed by another
  },
}

pub State is saved_state.Stored {
  keeps_members = true
  keeps_jobs = true
  staff_role = Role.steward.rank()  // The lowest rank for an export that takes `Staff`.

  // This runs after every change. If a rule is broken, nothing is saved.
  fn rules(before: State, after: State, edit tx: saved_state.Tx) {
    State { names, trains, orders } = after
    is_steward = tx.role >= Role.steward.rank()
    roles_given = tx.members.new_roles().list()

    only_own_name = names.all_changes(before.names, (member_id, _, _) => member_id == tx.user_id)
    tx.guard_rule("only a steward can set someone else's name", only_own_name or is_steward)

    by_steward = trains.all_changes(before.trains, (_, _, _) => is_steward)
    kept_trains = tx.keeps_rule("only a steward can change a train", by_steward)
    proved require kept_trains

    own_choices = orders.all_changes(
      before.orders,
      (_, was, now) => order_rules.is_chosen_by(tx.user_id, was, now),
    )
    kept_choices = tx.keeps_rule("nobody can make or change someone else's choice", own_choices)
    proved require kept_choices

    own_removals = orders.all_changes(before.orders, (key, was, now) => {
      now is not none or was?.choice.owner == tx.user_id or not trains.has(key.0)
    })

    kept_removals =
      tx.keeps_rule("an order only goes if its owner cancels it, or its train goes", own_removals)
    proved require kept_removals

    taken_stay = orders.all_changes(
      before.orders,
      (_, was, now) => order_rules.stays_with_stewards(is_steward, roles_given, was, now),
    )
    kept_taken = tx.keeps_rule("only a steward can touch an order that a steward took", taken_stay)
    proved require kept_taken

    // An order that the first release saved doesn't say whether a steward took it for someone else.
    none_are_kept = roles_given.all(given => {
      given.role >= Role.steward.rank()
        or orders.all_with_key(it => it.owner, given.id).values().all(it => it.is_by_steward)
    })

    tx.guard_rule("whoever is made a passenger keeps no earlier order", none_are_kept)

    same_stages =
      orders.all_changes(before.orders, (_, was, now) => order_rules.keeps_stage(was, now))
    kept_stages =
      tx.keeps_rule("only a steward can start or finish a tray", same_stages or is_steward)
    proved require kept_stages

    counted =
      orders.all_changes(before.orders, (_, was, now) => order_rules.counts_each_press(was, now))
    kept_count = tx.keeps_rule("each press on an order is counted", counted)
    proved require kept_count

    started_stay = orders.all_changes(before.orders, (key, was, now) => {
      order_rules.leaves_started_tray(was, now, trains.get(key.0) != before.trains.get(key.0))
    })

    kept_started = tx.keeps_rule("a tray that has been started is never moved", started_stay)
    proved require kept_started

    // Either a new order or a change to its train could break this.
    new_are_offered = orders.all_changes(before.orders, (key, _, now) => {
      now is not some(saved) or after.offers(key.0, [saved])
    })

    old_are_offered = trains.all_changes(
      before.trains,
      (code, _, _) => after.offers(code, orders.all().under(code).values()),
    )
    tx.guard_rule(
      "an order's station and trays are on its train",
      new_are_offered and old_are_offered,
    )

    // A train that an earlier release saved may break this, until its stops or settings change.
    stay_believable = trains.all_changes(before.trains, (_, was, now) => {
      now is not some(saved)
        or (was?.stops == saved.stops and was?.details == saved.details)
        or has_believable_times(saved)
    })

    tx.guard_rule("a train makes up at most half of the time between two stops", stay_believable)
  }
}

// This also keeps the stops in order.
fn has_believable_times(running: Train) -> Bool {
  clock = TrainClock(running.details)
  for next in 1..running.stops.size {
    (from, to) = (running.stops[next - 1], running.stops[next])
    timetabled = clock.scheduled(to) - clock.scheduled(from)
    if 2 * (clock.expected(to) - clock.expected(from)) < timetabled { return false }
  }

  true
}

fn State.offers(self, code: Str, orders: [Order]) -> Bool {
  running = @trains.get(code) else return orders.is_empty()
  orders.all(saved => {
    choice = saved.choice.read(private_rows.read_as(saved.choice.owner)) else never
    running.stops.any(it => it.id == choice.stop_id)
      and choice.tray_ids.all(id => running.menu.any(it => it.id == id))
  })
}
