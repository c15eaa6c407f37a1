// These tests break each rule in `State.rules` on purpose. The mutations never do, so nothing else
// would notice if a rule were weakened or removed.
import ./trains { night_owl }

const steward = Role.steward.rank()

fn sample_state() -> State {
  var sample = State {}
  sample.trains.insert("owl", Train { details: night_owl() })
  sample
}

fn is_allowed(user_id: Str, role: Int = 0, make_edit: fn(edit State)) -> Bool {
  before = sample_state()
  var after = copy before, tx = saved_state.fake_tx(user_id, Moment.epoch(), role)
  make_edit(edit after)
  saved_state.run_rules(before, after, edit tx)
  tx.broken_rule is none
}

test "only a steward can set someone else's name" {
  expect is_allowed("ann", current => current.names.put("ann", "Ann"))
  expect not is_allowed("bo", current => current.names.put("ann", "Ann"))
  expect is_allowed("bo", steward, current => current.names.put("ann", "Ann"))
}

test "only a steward can change a train" {
  expect is_allowed("sam", steward, current => current.trains.put("lark", Train {
    details: night_owl(),
  }))

  expect not is_allowed("ann", current => current.trains.put("lark", Train {
    details: night_owl(),
  }))

  expect not is_allowed("ann", current => current.trains.remove("owl"))
}
