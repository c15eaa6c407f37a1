// Works out whose orders each press of Start or Put back would flag, so that the page can warn of
// them. A whole forecast for each button would be too slow for a full train, so this only adds up
// minutes.
import ../share/breakfast { minutes_to_eat }
import ../share/minutes { Minute }
import ./forecast { Timing }

// For each order, gives the places of the others that would lose their knocks if its button were
// pressed. That's Start if it's waiting, and otherwise Put back.
pub fn losers(orders: [Timing], opens: Minute, now: Minute) -> List<List<Size>> {
  arrivals = Set.of(orders.map(it => it.arrival)).into_list()
  was_fed = who_is_fed(orders, arrivals, opens, now)
  is_one_in_hand = orders.any(it => it.stage is :started(_))
  List.filled_by(orders.size, place => {
    is_start = orders[place].stage is :waiting
    if is_start and is_one_in_hand { return [] }  // That press is refused.
    var after = orders.list()
    after[place].stage = if is_start { :started(now + orders[place].length) } else { :waiting }
    is_fed = who_is_fed(after, arrivals, opens, now)
    var lost = List<Size>()
    for i in 0..orders.size {
      if i != place and was_fed[i] and not is_fed[i] { lost.push(i) }
    }

    lost
  })
}

// `arrivals` has that of each order's stop.
fn who_is_fed(orders: [Timing], arrivals: [Minute], opens: Minute, now: Minute) -> List<Bool> {
  free = forecast.free_from(orders, max(now, opens))

  // For each stop, the minutes that are left once all who get off by then have been served.
  var spare = arrivals.map(it => it - minutes_to_eat - free)
  var fed = List<Bool>()
  for order in orders {
    var is_fed = order.stage is :waiting
    for stop, arrival in arrivals {
      if arrival >= order.arrival and spare[stop] < order.length { is_fed = false }
    }

    if is_fed {
      for stop, arrival in arrivals {
        if arrival >= order.arrival { spare[stop] -= order.length }
      }
    }

    fed.push(is_fed)
  }

  fed
}
