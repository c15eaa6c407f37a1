// What the server saves, and the rules that every change has to follow.
part role_rules
part order_rules
part train_rules

import server/members
import server/private_rows
import server/saved_state
import server/store
import ./order { Order }
import ./roles { Role }
import ./train { Train }
import ./train_clock { TrainClock }

pub type UserName = Text
  where not it.is_blank() and it.char_count() <= 100, "Enter a name of up to 100 characters."

pub data OrderIndexes { owner: store.Index<Text>, in_hand: store.Index<Text> }

pub OrderIndexes is store.Indexes<(Text, Text), Order> {
  fn add_keys(edit self, key: (Text, Text), saved: Order) {
    @owner.add(saved.choice.owner)

    // A train has one attendant, so the store refuses a second started order under the same code.
    if saved.stage is :started(_) { @in_hand.add_unique(key.0) }
  }
}

pub type State {
  pub names: store.Table<Text, UserName> = store.Table(),  // by user id
  pub trains: store.Table<Text, Train> = store.Table(),    // by boarding code

  // By boarding code and id, so a train's orders are together, in the order that they were placed.
  pub orders: store.Table<(Text, Text), Order, store.InMemory, OrderIndexes> = store.Table(),
}

pub State is store.Tables

pub const database = saved_state.Database<State>.new()

// Users sign in with an email address that they've shown is theirs. Their session is in a cookie.
pub const store_options: saved_state.Options = saved_state.Options {
  members: members.Options {
    token_transport: :cookie,
    names: :confirmed_emails,
    top_role: Role.admin.rank(),  // so that an admin who leaves can be removed by another
  },
}

pub State is saved_state.Stored {
  keeps_members = true
  keeps_jobs = true
  staff_role = Role.steward.rank()  // The lowest rank for an export that takes `Staff`.

  // This runs after every change. If a rule is broken, nothing is saved.
  fn rules(before: State, after: State, edit tx: saved_state.Tx) {
    State { names: _, trains: _, orders: _ } = after  // A new table won't compile until it's here.
    change = Change(before, after, tx)

    // Roles
    tx.guard_rule("only a steward can set someone else's name", change.may_set_names())

    kept_trains = tx.keeps_rule("only a steward can change a train", change.may_edit_trains())
    proved require kept_trains

    kept_stages =
      tx.keeps_rule("only a steward can start or finish an order", change.may_set_stages())
    proved require kept_stages

    kept_taken = tx.keeps_rule(
      "only a steward can touch an order that a steward took",
      change.may_touch_taken(),
    )
    proved require kept_taken

    // Demotion
    kept_marks = tx.keeps_rule(
      "only placing or demotion makes an order a steward's, and that's for good",
      change.marks_truly(),
    )
    proved require kept_marks

    tx.guard_rule(
      "whoever is made a passenger keeps no earlier order",
      change.marks_all_of_demoted(),
    )

    // Orders
    kept_choices =
      tx.keeps_rule("nobody can make or change someone else's choice", change.keeps_choices())
    proved require kept_choices

    kept_removals = tx.keeps_rule(
      "an order only goes if its owner cancels it, or its train goes",
      change.keeps_orders(),
    )
    proved require kept_removals

    kept_counts = tx.keeps_rule("each press on an order is counted", change.counts_presses())
    proved require kept_counts

    kept_started =
      tx.keeps_rule("an order that has been started is never moved", change.leaves_started())
    proved require kept_started

    // Timetables and menus
    tx.guard_rule("an order's station and trays are on its train", change.offers_orders())
    tx.guard_rule(
      "a train makes up at most half of the time between two stops",
      change.stays_believable(),
    )
  }
}

// All that a rule has to go by. `all_changes` gives it each row that changed, as it `was` and as it
// is `now`. A row is none before it's added, and after it's removed.
data Change {
  before: read State,
  after: read State,
  user_id: Text,
  is_steward: Bool,
  roles_given: List<members.NewRole>,
}

fn Change.new(before: State, after: State, tx: saved_state.Tx) -> Change {
  from before, after

  Change {
    before,
    after,
    user_id: tx.user_id,
    is_steward: tx.role >= Role.steward.rank(),
    roles_given: tx.members.new_roles().list(),
  }
}
