// These tests break each rule in `State.rules` on purpose. The mutations never do, so nothing else
// would notice if a rule were weakened or removed.
import server/private_rows { Private }
import ./order { Choice, Stage }
import ./stops { stop_at }
import ./timetable { Delay, Stop }
import ./train { Tray, TrayDetails }
import ./trains { night_owl }

const steward = Role.steward.rank()

const eggs_at_erie = Choice { tray_ids: ["eggs"], stop_id: "erie", compartment: "12" }

fn State.force_order(
  edit self,
  id: Str,
  owner: Str,
  stage: Stage = :waiting,
  choice: Choice = eggs_at_erie,
  is_by_steward: Bool = false,
) {
  // A new stage is counted as a press, so that it's judged by the other rules.
  was = @orders.get(("owl", id))
  press_count = (was?.press_count else 0) + if was?.stage == stage { 0 } else { 1 }
  @orders.put(("owl", id), Order {
    choice: Private(owner, choice),
    stage,
    is_by_steward,
    press_count,
  })
}

// Ann has one order that's waiting, and one that has been started. Sam took another as a steward.
fn sample_state() -> State {
  var sample = State {}
  erie = Stop { id: "erie", details: stop_at("Erie", "07:20") }
  eggs = Tray { id: "eggs", details: TrayDetails { name: "Eggs" } }
  sample.trains.insert("owl", Train { details: night_owl(), stops: [erie], menu: [eggs] })
  sample.force_order("waiting", "ann")
  sample.force_order("started", "ann", :started(100))
  sample.force_order("taken", "sam", is_by_steward: true)
  sample
}

fn is_allowed(user_id: Str, role: Int = 0, make_edit: fn(edit State)) -> Bool {
  before = sample_state()
  var after = copy before, tx = saved_state.fake_tx(user_id, Moment.epoch(), role)
  make_edit(edit after)
  saved_state.run_rules(before, after, edit tx)
  tx.broken_rule is none
}

test "only a steward can set someone else's name" {
  expect is_allowed("ann", current => current.names.put("ann", "Ann"))
  expect not is_allowed("bo", current => current.names.put("ann", "Ann"))
  expect is_allowed("bo", steward, current => current.names.put("ann", "Ann"))
}

test "only a steward can change a train" {
  expect is_allowed("sam", steward, current => current.trains.put("lark", Train {
    details: night_owl(),
  }))

  expect not is_allowed("ann", current => current.trains.put("lark", Train {
    details: night_owl(),
  }))

  expect not is_allowed("ann", current => current.trains.remove("owl"))
}

test "nobody can make, change or cancel someone else's choice" {
  (moved, role) = (Choice { ..eggs_at_erie, compartment: "13" }, each(0, steward))
  expect is_allowed("ann", role, it => it.force_order("waiting", "ann", choice: moved))
  expect not is_allowed("bo", role, it => it.force_order("waiting", "ann", choice: moved))
  expect not is_allowed("bo", role, it => it.force_order("waiting", "bo"))
  expect not is_allowed("bo", role, it => it.force_order("new", "ann"))
  expect is_allowed("ann", role, it => it.orders.remove(("owl", "waiting")))
  expect not is_allowed("bo", role, it => it.orders.remove(("owl", "waiting")))
}

test "only a steward can touch an order that a steward took" {
  (moved, role, is_marked) =
    (Choice { ..eggs_at_erie, compartment: "13" }, each(0, steward), each(false, true))
  expect is_allowed("sam", role, it => it.force_order("taken", "sam", :waiting, moved, is_marked))
    == (is_marked and role == steward)
  expect is_allowed("sam", role, it => it.orders.remove(("owl", "taken"))) == (role == steward)
}

// Cy placed an order that isn't marked as a steward's. An admin gives Cy `role`, and in the same
// change may mark it.
fn may_give_role(role: Role, stage: Stage, is_marked: Bool) -> Bool {
  var before = sample_state(), tx = saved_state.fake_tx("admin", Moment.epoch(), Role.admin.rank())
  cy = members.add_account(edit tx, "cy@example.com", members.no_password(), database).id
  before.force_order("started", cy, stage)
  var after = copy before
  members.set_role(edit tx, cy, role.rank(), members.allowed_by_app(), database)
  after.force_order("started", cy, stage, is_by_steward: is_marked)
  saved_state.run_rules(before, after, edit tx)
  tx.broken_rule is none
}

test "whoever is made a passenger keeps no earlier order" {
  (role, stage) = (each(Role.all), each(Stage.waiting, :started(100), :served(100), :called_off))
  expect may_give_role(role, stage, is_marked: false) == (role is not :passenger)
}

test "a new order counts as a steward's just when one places it" {
  (role, is_marked) = (each(0, steward), each(false, true))
  expect is_allowed("sam", role, it => it.force_order("new", "sam", is_by_steward: is_marked))
    == (is_marked == (role == steward))
}

test "a passenger's order only comes to count as a steward's when its owner is made a passenger" {
  (role, stage) = (each(Role.all), each(Stage.waiting, :started(100), :served(100), :called_off))
  expect may_give_role(role, stage, is_marked: true) == (role is :passenger)
  expect not is_allowed("sam", steward, it => it.force_order("waiting", "ann", is_by_steward: true))
}

test "only a steward can start or finish an order" {
  expect is_allowed("sam", steward, it => it.force_order("started", "ann", :served(100)))
  expect not is_allowed("ann", it => it.force_order(each("started", "new"), "ann", :served(100)))
}

test "each press on an order is counted" {
  (stage, added) = (each(Stage.waiting, :served(100), :called_off), each(-1, 0, 1))
  is_saved = is_allowed("sam", steward, it => {
    _ = it.orders.update(("owl", "waiting"), saved => {
      saved.stage = stage
      saved.press_count += added
    })
  })

  expect is_saved == (added == 1 or (added == 0 and stage is :waiting))
}

test "an order that has been started is never moved" {
  changed =
    each(Choice { ..eggs_at_erie, lead: 15 }, Choice { ..eggs_at_erie, tray_ids: ["eggs", "eggs"] })
  expect not is_allowed("sam", steward, it => it.force_order("started", "ann", :started(130)))
  expect not is_allowed("ann", it => it.force_order("started", "ann", :started(100), changed))
  expect not is_allowed("ann", it => it.orders.remove(("owl", "started")))
  expect not is_allowed("sam", steward, it => {
    _ = it.orders.update(("owl", "started"), saved => { saved.press_count += 1 })
  })

  expect not is_allowed("sam", steward, it => {
    _ = it.trains.update("owl", owl => { owl.stops[0].delay = 30 })
    it.force_order("started", "ann", :waiting)
  })
}

test "an order's station and trays are on its train" {
  second = each("eggs", "caviar")
  two_trays = Choice { ..eggs_at_erie, tray_ids: ["eggs", second] }
  expect is_allowed("bo", it => it.force_order("new", "bo", choice: two_trays))
    == (second == "eggs")
  expect not is_allowed("bo", it => it.force_order("new", "bo", choice: Choice {
    ..eggs_at_erie,
    stop_id: "oz",
  }))

  expect not is_allowed("sam", steward, it => {
    _ = it.trains.update("owl", owl => owl.menu.clear())
  })

  expect not is_allowed("sam", steward, it => it.trains.remove("owl"))
}

// It's 110 minutes from Cleveland to Erie.
test "a train makes up at most half of the time between two stops, so they stay in order" {
  delay: Delay = each(55, 56, 110, 111)
  cleveland = Stop { id: "cleveland", details: stop_at("Cleveland", "05:30"), delay }
  is_saved = is_allowed("sam", steward, it => {
    _ = it.trains.update("owl", owl => owl.stops.insert(0, cleveland))
  })

  expect is_saved == (delay == 55)
}

test "a train that was saved making up more than that can still have its menu changed" {
  var before = sample_state(), tx = saved_state.fake_tx("sam", Moment.epoch(), steward)
  cleveland = Stop { id: "cleveland", details: stop_at("Cleveland", "05:30"), delay: 110 }
  _ = before.trains.update("owl", owl => owl.stops.insert(0, cleveland))
  var after = copy before
  _ = after.trains.update("owl", owl => { owl.menu[0].is_sold_out = true })
  saved_state.run_rules(before, after, edit tx)
  expect tx.broken_rule is none
}

test "a train has only one order in hand" {
  (code, stage) = (each("owl", "lark"), each(Stage.waiting, :started(106), :served(106)))
  second = Order { choice: Private("bo", eggs_at_erie), stage }
  expect sample_state().orders.has_conflict((code, "new"), second)
    == (code == "owl" and stage is :started(_))
}
