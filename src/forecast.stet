// Works out when each of a train's trays will come, as things stand, and which to flag.
import ../share/breakfast { minutes_to_eat }
import ../share/minutes { Minute }
import ./order { Choice, Lead, Stage }
import ./spacing { Attendant, Request }
import ./train { MinutesPerTray, Train }
import ./train_clock { minute_of, TrainClock }

// What matters about an order for timing it. `arrival` includes any delay.
pub data Timing { arrival: Minute, lead: Lead, stage: Stage }

pub data Kitchen { opens: Minute, pace: MinutesPerTray }

pub type Status =
  | on_time
  | early        // moved earlier, to make way for another tray
  | late         // after the time that was asked for, but with time to eat
  | out_of_time  // can't be served with time to eat, so it has no knock
  | started
  | rushed  // started, but won't leave time to eat
  | served
  | called_off

pub data Outlook { status: Status, knock: Minute? }

// Pass the orders in the order that they were placed.
pub fn for_train(saved: Train, orders: [(Choice, Stage)], now: Moment) -> List<Outlook> {
  clock = TrainClock(saved.details)
  arrivals = saved.stops.map(it => clock.expected(it))
  timings = orders.map(((choice, stage)) => Timing {
    arrival: arrivals[saved.find_stop(choice.stop_id)],
    lead: choice.lead,
    stage,
  })

  kitchen = Kitchen {
    opens: clock.minute_at(:breakfast_day, saved.details.kitchen_opens),
    pace: saved.details.minutes_per_tray,
  }

  outlooks(timings, kitchen, minute_of(now))
}

pub fn outlooks(orders: [Timing], kitchen: Kitchen, now: Minute) -> List<Outlook> {
  claim result.size == orders.size

  // No delay moves a tray that has been started.
  claim every i in 0..orders.size {
    if orders[i].stage is :started(knock) { result[i].knock == knock }
  }

  // A waiting tray is either flagged, or still to come with ten minutes left to eat it.
  claim every i in 0..orders.size {
    if orders[i].stage is :waiting {
      match result[i].knock {
        some(knock) => max(now, kitchen.opens) + kitchen.pace <= knock <= orders[i].arrival - 10
        none => result[i].status is :out_of_time
      }
    }
  }

  // One that will come after the time that was asked for is flagged too.
  claim every i in 0..orders.size {
    if orders[i].stage is :waiting and result[i].knock is some(knock) {
      (result[i].status is :late) == (knock > orders[i].arrival - orders[i].lead)
    }
  }

  // The attendant finishes the tray in hand before the next one is due to start.
  claim every i in 0..orders.size {
    every other in orders {
      if orders[i].stage is :waiting
          and result[i].knock is some(knock)
          and other.stage is :started(busy_until) {
        busy_until + kitchen.pace <= knock
      }
    }
  }

  // Nor do two waiting trays overlap.
  claim every i in 0..orders.size {
    every j in 0..i {
      if orders[i].stage is :waiting
          and orders[j].stage is :waiting
          and result[i].knock is some(one)
          and result[j].knock is some(other) {
        one + kitchen.pace <= other or other + kitchen.pace <= one
      }
    }
  }

  attendant = Attendant {
    first: free_from(orders, max(now, kitchen.opens)) + kitchen.pace,
    pace: kitchen.pace,
  }

  knocks = spacing.plan(orders.map(it => request_for(it, now)), attendant)
  List.filled_by(orders.size, i => outlook_for(orders[i], knocks[i], now))
}

fn free_from(orders: [Timing], earliest: Minute) -> Minute {
  claim result >= earliest
  claim every it in orders {
    if it.stage is :started(knock) { result >= knock }
  }

  var free = earliest
  for it in orders {
    if it.stage is :started(knock) { free = max(free, knock) }
  }

  free
}

fn request_for(timing: Timing, now: Minute) -> Request {
  // A tray that isn't waiting needs no turn, and gets none with a deadline that's already here.
  if timing.stage is not :waiting { return Request { wanted: now, deadline: now } }
  Request { wanted: timing.arrival - timing.lead, deadline: timing.arrival - minutes_to_eat }
}

fn outlook_for(timing: Timing, planned: Minute?, now: Minute) -> Outlook {
  match timing.stage {
    :waiting => Outlook {
      status: waiting_status(planned, timing.arrival - timing.lead),
      knock: planned,
    }
    :started(knock) => {
      is_rushed = max(knock, now) > timing.arrival - minutes_to_eat
      Outlook { status: if is_rushed { :rushed } else { :started }, knock }
    }
    :served(at) => Outlook { status: :served, knock: at }
    :called_off => Outlook { status: :called_off, knock: none }
  }
}

fn waiting_status(planned: Minute?, wanted: Minute) -> Status {
  knock = planned else return :out_of_time
  if knock < wanted { :early } else if knock > wanted { :late } else { :on_time }
}
