// What a saved train's stops and menu have to keep to. `State.rules` gives each rule its name.
part of state

// Either a new order or a change to its train could break this.
fn Change.offers_orders(self) -> Bool {
  new_are_offered = @after.orders.all_changes(@before.orders, (key, _, now) => {
    now is not some(saved) or @after.offers(key.0, [saved])
  })

  new_are_offered and @after.trains.all_changes(@before.trains, (code, _, _) => {
    @after.offers(code, @after.orders.all().under(code).values())
  })
}

// A train that an earlier release saved may break this, until its stops or settings change.
fn Change.stays_believable(self) -> Bool {
  @after.trains.all_changes(@before.trains, (_, was, now) => {
    now is not some(saved)
      or (was?.stops == saved.stops and was?.details == saved.details)
      or has_believable_times(saved)
  })
}

fn State.offers(self, code: Str, orders: [Order]) -> Bool {
  running = @trains.get(code) else return orders.is_empty()
  orders.all(saved => {
    choice = saved.choice.read(private_rows.read_as(saved.choice.owner)) else never
    running.stops.any(it => it.id == choice.stop_id)
      and choice.tray_ids.all(id => running.menu.any(it => it.id == id))
  })
}

// This also keeps the stops in order.
fn has_believable_times(running: Train) -> Bool {
  clock = TrainClock(running.details)
  for next in 1..running.stops.size {
    (from, to) = (running.stops[next - 1], running.stops[next])
    timetabled = clock.scheduled(to) - clock.scheduled(from)
    if 2 * (clock.expected(to) - clock.expected(from)) < timetabled { return false }
  }

  true
}
