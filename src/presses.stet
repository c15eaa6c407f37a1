// Works out whose trays would be flagged by each press of Start or Put back. A whole forecast for
// each button would be too slow for a full train, so this only counts turns.
import ../share/breakfast { minutes_to_eat }
import ../share/minutes { Minute }
import ./forecast { Kitchen, Timing }

// For each order, gives the places of the others that would lose their knocks if its button were
// pressed. That's Start if it's waiting, and otherwise Put back.
pub fn losers(orders: [Timing], kitchen: Kitchen, now: Minute) -> List<List<Size>> {
  arrivals = Set.of(orders.map(it => it.arrival)).into_list()
  was_fed = who_is_fed(orders, arrivals, kitchen, now)
  is_one_in_hand = orders.any(it => it.stage is :started(_))
  List.filled_by(orders.size, place => {
    is_start = orders[place].stage is :waiting
    if is_start and is_one_in_hand { return [] }  // That press is refused.
    var after = orders.list()
    after[place].stage = if is_start { :started(now + kitchen.pace) } else { :waiting }
    is_fed = who_is_fed(after, arrivals, kitchen, now)
    var lost = List<Size>()
    for i in 0..orders.size {
      if i != place and was_fed[i] and not is_fed[i] { lost.push(i) }
    }

    lost
  })
}

// `arrivals` has that of each order's stop.
fn who_is_fed(orders: [Timing], arrivals: [Minute], kitchen: Kitchen, now: Minute) -> List<Bool> {
  first = forecast.attendant_for(orders, kitchen, now).first

  // For each stop, the turn that's left once all who get off by then have been served.
  var next_turns = List.filled(arrivals.size, first)
  var fed = List<Bool>()
  for order in orders {
    var is_fed = order.stage is :waiting
    for stop, arrival in arrivals {
      if arrival >= order.arrival and next_turns[stop] > arrival - minutes_to_eat { is_fed = false }
    }

    if is_fed {
      for stop, arrival in arrivals {
        if arrival >= order.arrival { next_turns[stop] += kitchen.pace }
      }
    }

    fed.push(is_fed)
  }

  fed
}
