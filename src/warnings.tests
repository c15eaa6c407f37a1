import ./order { Stage }
import ./spacing { TripLength }

const opens_at_100 = 100

fn arriving(arrival: Minute, stage: Stage = :waiting, length: TripLength = 6) -> Timing {
  Timing { arrival, lead: 20, length, stage }
}

fn losers_by_forecast(orders: [Timing], place: Size, now: Minute) -> List<Size> {
  var after = orders.list()
  after[place].stage = if orders[place].stage is :waiting {
    :started(now + orders[place].length)
  } else {
    :waiting
  }

  if after.count(it => it.stage is :started(_)) > 1 and after[place].stage is not :waiting {
    return []
  }

  told = forecast.outlooks(after, opens_at_100, now)
  var lost = List<Size>()
  for i, was in forecast.outlooks(orders, opens_at_100, now) {
    if i != place and was.knock is not none and told[i].status is :out_of_time { lost.push(i) }
  }

  lost
}

test "every press on every small train flags just whom a whole forecast would" {
  set_time_limit(2m)
  (now, first_stage) = (each(90, 96, 100, 103), each(Stage.waiting, :called_off, :started(104)))
  lengths: List<TripLength> = each([6, 6, 6, 6, 6], [10, 12, 6, 8, 6])
  stops = [116, 120, 122, 130, 134]
  for number in 0..stops.size.pow(5) {
    var orders = List.filled_by(
      5,
      digit => arriving(stops[number / stops.size.pow(digit) % stops.size], length: lengths[digit]),
    )
    orders[number % 3].stage = first_stage
    expect losers(orders, opens_at_100, now)
      == List.filled_by(orders.size, place => losers_by_forecast(orders, place, now))
  }
}

type Soon = Int where 110 <= it <= 160
type Length = Int where 1 <= it <= 12
type Booked = List<(Soon, Length, Bool)> where it.size <= 14
type Dawn = Int where 90 <= it <= 115

test "so does every press on a busier one" (booked: Booked, now: Dawn, in_hand: Dawn?) {
  var orders = booked.map(
    ((arrival, length, is_off)) => arriving(
      arrival,
      if is_off { :called_off } else { :waiting },
      length,
    )
  )
  if in_hand is some(knock) { orders.insert(0, arriving(130, :started(knock))) }
  expect losers(orders, opens_at_100, now)
    == List.filled_by(orders.size, place => losers_by_forecast(orders, place, now))
}
