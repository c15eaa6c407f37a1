// Works out when each of a train's orders will come, as things stand, and which to flag.
part proofs/forecast

import ../share/breakfast { minutes_to_eat }
import ../share/minutes { Minute }
import ../share/status { Status }
import ./order { Choice, Lead, Stage }
import ./promises { Morning, waiting_needs, Wish, wish }
import ./turns { due_by, Need, take_time, total_length, Turns }
import ./spacing { Request, TripLength }
import ./train { Train }
import ./train_clock { minute_of, TrainClock }

// What matters about an order for timing it. `arrival` includes any delay.
pub data Timing { arrival: Minute, lead: Lead, length: TripLength, stage: Stage }

pub data Outlook { status: Status, knock: Minute? }

// Pass the orders in the order that they were placed.
pub fn for_train(saved: Train, orders: [(Choice, Stage)], now: Moment) -> List<Outlook> {
  claim succeeds == every (choice, _) in orders { saved.stops.any(it => it.id == choice.stop_id) }
  claim if succeeds {
    promises.morning_on(saved, orders, now, result).keeps_every_promise()
  }

  claim if succeeds {
    promises.morning_on(saved, orders, now, []).feeds_just(result)
  }

  (timings, opens) = timings_on(saved, orders)
  told = outlooks(timings, opens, minute_of(now))
  prove identical(
    promises.morning_on(saved, orders, now, told),
    morning(timings, opens, minute_of(now), told),
  )
  told
}

// Also gives the minute at which the kitchen opens.
pub fn timings_on(saved: Train, orders: [(Choice, Stage)]) -> (List<Timing>, Minute) {
  clock = TrainClock(saved.details)
  arrivals = saved.stops.map(it => clock.expected(it))
  timings = orders.map(((choice, stage)) => Timing {
    arrival: arrivals[saved.find_stop(choice.stop_id)],
    lead: choice.lead,
    length: saved.trip_length(choice.tray_ids.size),
    stage,
  })

  (timings, clock.minute_at(:breakfast_day, saved.details.kitchen_opens))
}

// Nobody's knock or flag depends on anyone's compartment, so it can't give one away.
pub proof fn compartments_are_ignored(
  saved: Train,
  one: [(Choice, Stage)],
  other: [(Choice, Stage)],
  now: Moment,
) {
  require other.size == one.size and every i, (choice, stage) in one {
    other[i] == (Choice { ..choice, compartment: other[i].0.compartment }, stage)
  }

  claim if for_train(saved, one, now) returns told
      and for_train(saved, other, now) returns also_told {
    identical(told, also_told)
  }
}

pub fn outlooks(orders: [Timing], opens: Minute, now: Minute) -> List<Outlook> {
  claim morning(orders, opens, now, result).shows_each_status()
  claim morning(orders, opens, now, result).knocks_in_time()
  claim morning(orders, opens, now, result).has_one_trip_at_a_time()
  claim morning(orders, opens, now, result).is_early_only_for_a_clash()
  claim morning(orders, opens, now, result).is_late_only_when_busy()
  claim morning(orders, opens, now, result).goes_in_order()
  claim morning(orders, opens, now, result).turns_nobody_away_needlessly()
  claim morning(orders, opens, now, result).feeds_whoever_could_wait()
  claim morning(orders, opens, now, result).lets_people_sleep()

  free = free_from(orders, max(now, opens))
  requests = orders.map(it => request_for(it, now))
  knocks = spacing.plan(requests, free)
  told = List.filled_by(orders.size, i => outlook_for(orders[i], knocks[i], now))

  spec today = morning(orders, opens, now, told)
  prove today.turns().free == free
  prove every i in 0..orders.size { today.planned(i) == knocks[i] }
  prove every i in 0..orders.size { requests[i].length == today.orders[i].length }
  prove every i in 0..orders.size {
    if knocks[i] is not none {
      requests[i].wanted == today.orders[i].wanted
        and requests[i].deadline == today.orders[i].deadline
    }
  }

  proof the_spacing_carries_over(today, requests, knocks)
  prove every i in 0..orders.size {
    today.turns().promised(spacing.needs_of(requests)[..i])
      == today.turns().promised(waiting_needs(today.orders[..i]))
  } by {
    only_waiting_orders_count(today.orders, spacing.needs_of(requests), i, today.turns())
  }

  proof whoever_could_wait_is_fed(today)
  proof people_are_left_to_sleep(today)
  told
}

// When the attendant could next set out, from `earliest` on.
pub fn free_from(orders: [Timing], earliest: Minute) -> Minute {
  claim result >= earliest
  claim every it in orders {
    if it.stage is :started(knock) { result >= knock }
  }

  claim result == earliest or any it in orders { it.stage is :started(knock) and result == knock }

  var free = earliest
  for it in orders {
    if it.stage is :started(knock) { free = max(free, knock) }
  }

  free
}

fn request_for(timing: Timing, now: Minute) -> Request {
  Timing { arrival, lead, length, stage } = timing

  // An order that isn't waiting needs no turn, and gets none with a deadline that's already here.
  if stage is not :waiting { return Request { wanted: now, deadline: now, length } }
  Request { wanted: arrival - lead, deadline: arrival - minutes_to_eat, length }
}

fn outlook_for(timing: Timing, planned: Minute?, now: Minute) -> Outlook {
  match timing.stage {
    :waiting => Outlook {
      status: waiting_status(planned, timing.arrival - timing.lead),
      knock: planned,
    }
    :started(knock) => {
      is_rushed = max(knock, now) > timing.arrival - minutes_to_eat
      Outlook { status: if is_rushed { :rushed } else { :started }, knock }
    }
    :served(at) => Outlook { status: :served, knock: at }
    :called_off => Outlook { status: :called_off, knock: none }
  }
}

fn waiting_status(planned: Minute?, wanted: Minute) -> Status {
  knock = planned else return :out_of_time
  if knock < wanted { :early } else if knock > wanted { :late } else { :on_time }
}

// ## What the claims mean

spec fn morning(orders: [Timing], opens: Minute, now: Minute, told: [Outlook]) -> Morning {
  Morning {
    orders: orders.map(it => wish(it.arrival, it.lead, it.length, it.stage)),
    told,
    opens,
    now,
  }
}
