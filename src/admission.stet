// Decides whether to take a new or changed order, by comparing forecasts with and without it.
import ./forecast { Outlook }
import ./order { Choice, Stage }
import ./promises { morning_on, with_order }
import ./train { Train }

// Whether order number `place` would have a knock with this choice, and every tray that has one
// would keep it. A new order's place is the one after the last.
pub fn has_room(
  saved: Train,
  orders: [(Choice, Stage)],
  place: Size,
  choice: Choice,
  now: Moment,
) -> Bool {
  require place <= orders.size
  claim if succeeds {
    result == promises.has_room_at(saved, orders, place, choice, now)
  }

  before = forecast.for_train(saved, orders, now)
  after = forecast_with(saved, orders, place, choice, now)
  for i, was in before {
    if was.is_expected() and not after[i].is_expected() { return false }
  }

  after[place].is_expected()
}

fn forecast_with(
  saved: Train,
  take orders: List<(Choice, Stage)>,
  place: Size,
  choice: Choice,
  now: Moment,
) -> List<Outlook> {
  claim if succeeds {
    morning_on(saved, with_order(old orders, place, choice), now, result).keeps_every_promise()
  }

  claim if succeeds {
    morning_on(saved, with_order(old orders, place, choice), now, []).feeds_just(result)
  }

  if place < orders.size {
    orders[place] = (choice, :waiting)
  } else {
    orders.push((choice, :waiting))
  }

  forecast.for_train(saved, orders, now)
}
