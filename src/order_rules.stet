// How a saved order may change, whoever changes it. `State.rules` gives each rule its name.
part of state

fn Change.keeps_choices(self) -> Bool {
  @after.orders.all_changes(@before.orders, (_, was, now) => {
    current = now else return true
    is_own = current.choice.owner == @user_id
    previous = was else return is_own
    current.choice == previous.choice or (is_own and previous.choice.owner == @user_id)
  })
}

fn Change.keeps_orders(self) -> Bool {
  @after.orders.all_changes(@before.orders, (key, was, now) => {
    now is not none or was?.choice.owner == @user_id or not @after.trains.has(key.0)
  })
}

// The count shows a press that a screen has missed, even if the order is back as it was. So it
// rises with each change of stage, and never falls.
fn Change.counts_presses(self) -> Bool {
  @after.orders.all_changes(@before.orders, (_, was, now) => {
    previous = was else return true
    current = now else return true
    current.press_count > previous.press_count
      or (current.press_count == previous.press_count and current.stage == previous.stage)
  })
}

// A started order keeps its choice. The only press that it takes is one that finishes it or puts it
// back, and never as part of a change to its train.
fn Change.leaves_started(self) -> Bool {
  @after.orders.all_changes(@before.orders, (key, was, now) => {
    previous = was else return true
    if previous.stage is not :started(_) { return true }
    current = now else return false
    is_same_train = @after.trains.get(key.0) == @before.trains.get(key.0)
    may_be_pressed = is_same_train and current.stage is not :started(_)
    current.choice == previous.choice and (may_be_pressed or not is_pressed(previous, current))
  })
}

fn is_pressed(previous: Order, current: Order) -> Bool {
  (current.stage, current.press_count) != (previous.stage, previous.press_count)
}
