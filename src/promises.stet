// What a forecast promises, in the terms of NOTES.md. These spell out their own numbers and call
// none of the code that they judge, so that one slip can't change both. None of it is ever run.
import ../share/minutes { Minute }
import ./forecast { Outlook }
import ./order { Choice, Stage }
import ./train { Train }
import ./train_clock { TrainClock }
import ./turns { Need, Turns }

pub spec data Wish { wanted: Minute, deadline: Minute, length: Int, stage: Stage }

pub spec fn wish(arrival: Minute, lead: Int, length: Int, stage: Stage) -> Wish {
  Wish { wanted: arrival - lead, deadline: arrival - 10, length, stage }
}

pub spec fn Wish.need(self) -> Need { Need { deadline: @deadline, length: @length } }

// A train's orders at one minute, in the order that they were placed, and what each is `told`.
pub spec data Morning { orders: List<Wish>, told: List<Outlook>, opens: Minute, now: Minute }

// Each order goes by its own stop's timetabled arrival and delay, and by its own trays.
pub spec fn morning_on(
  saved: Train,
  orders: [(Choice, Stage)],
  now: Moment,
  told: [Outlook],
) -> Morning {
  clock = TrainClock(saved.details)
  Morning {
    orders: orders.map(
      ((choice, stage)) => wish(
        arrival_at(saved, clock, choice.stop_id),
        choice.lead,
        trip_for(saved, choice),
        stage,
      )
    ),
    told,
    opens: clock.minute_at(:breakfast_day, saved.details.kitchen_opens),
    now: now.seconds().floor_div(60),
  }
}

// Order number `place` would be served with this choice, and so would each one that is now.
pub spec fn has_room_at(
  saved: Train,
  orders: [(Choice, Stage)],
  place: Int,
  choice: Choice,
  now: Moment,
) -> Bool {
  morning_on(saved, with_order(orders, place, choice), now, []).feeds(place)
    and nobody_goes_unfed(saved, orders, place, choice, now)
}

pub spec fn nobody_goes_unfed(
  saved: Train,
  orders: [(Choice, Stage)],
  place: Int,
  choice: Choice,
  now: Moment,
) -> Bool {
  before = morning_on(saved, orders, now, [])
  after = morning_on(saved, with_order(orders, place, choice), now, [])
  every i in 0..orders.size { not before.feeds(i) or after.feeds(i) }
}

// A changed order keeps its place, and a new one goes last.
pub spec fn with_order(orders: [(Choice, Stage)], place: Int, choice: Choice) -> [(Choice, Stage)] {
  if 0 <= place < orders.size {
    orders.with_item_at(place, (choice, :waiting))
  } else {
    orders + [(choice, :waiting)]
  }
}

pub spec fn trip_for(saved: Train, choice: Choice) -> Int {
  saved.details.minutes_per_tray + (choice.tray_ids.size - 1) * saved.details.minutes_per_extra_tray
}

pub spec fn arrival_at(saved: Train, clock: TrainClock, stop_id: Str) -> Minute {
  stop = saved.stops.first_where(it => it.id == stop_id) else return 0
  clock.minute_at(stop.details.day, stop.details.arrives) + stop.delay
}

pub spec fn Morning.keeps_every_promise(self) -> Bool {
  @shows_each_status()
    and @knocks_in_time()
    and @has_one_trip_at_a_time()
    and @is_early_only_for_a_clash()
    and @is_late_only_when_busy()
    and @goes_in_order()
    and @turns_nobody_away_needlessly()
    and @feeds_whoever_could_wait()
    and @lets_people_sleep()
}

// ## The rules

// Each order is told just when it's early, late or flagged, and a started one keeps its knock.
pub spec fn Morning.shows_each_status(self) -> Bool {
  @told.size == @orders.size and every i, order in @orders { is_told_truly(order, @told[i], @now) }
}

spec fn is_told_truly(order: Wish, told: Outlook, now: Minute) -> Bool {
  match (order.stage, told.status, told.knock) {
    (:waiting, :on_time, some(knock)) => knock == order.wanted
    (:waiting, :early, some(knock)) => knock < order.wanted
    (:waiting, :late, some(knock)) => knock > order.wanted
    (:started(fixed), :started, some(knock)) => knock == fixed and max(knock, now) <= order.deadline
    (:started(fixed), :rushed, some(knock)) => knock == fixed and max(knock, now) > order.deadline
    (:served(at), :served, some(knock)) => knock == at
    (:waiting, :out_of_time, none) | (:called_off, :called_off, none) => true
    else => false
  }
}

// Each knock that's to come leaves the full time for its trip, and ten minutes to eat.
pub spec fn Morning.knocks_in_time(self) -> Bool {
  every i, order in @orders {
    if @planned(i) is some(knock) { max(@now, @opens) + order.length <= knock <= order.deadline }
  }
}

// No waiting order's trip overlaps another's, or the one in hand.
pub spec fn Morning.has_one_trip_at_a_time(self) -> Bool {
  every i, order in @orders {
    if @planned(i) is some(knock) {
      every j, other in @orders {
        if other.stage is :started(busy_until) {
          busy_until + order.length <= knock
        } else if j < i and @planned(j) is some(other_knock) {
          knock + other.length <= other_knock or other_knock + order.length <= knock
        }
      }
    }
  }
}

// From an early knock until the time that was wanted, each trip has another straight after it.
pub spec fn Morning.is_early_only_for_a_clash(self) -> Bool {
  every i, order in @orders {
    every j in 0..@orders.size {
      if @planned(i) is some(knock) and @planned(j) is some(next) and knock <= next < order.wanted {
        @sets_out_at(next)
      }
    }
  }
}

// Before a late knock, the attendant has no free minute.
pub spec fn Morning.is_late_only_when_busy(self) -> Bool {
  every i, order in @orders {
    if @planned(i) is some(knock) and knock > order.wanted {
      every minute in @turns().free..knock { @is_busy_in(minute) }
    }
  }
}

// Of two orders, the first is wanted sooner, or is the later order in a tie, or can't wait.
pub spec fn Morning.goes_in_order(self) -> Bool {
  every i, one in @orders {
    every j, other in @orders {
      if @planned(i) is some(sooner) and @planned(j) is some(later) and sooner < later {
        one.wanted < other.wanted or (one.wanted == other.wanted and i > j) or one.deadline < later
      }
    }
  }
}

// A waiting order has a knock unless the earlier ones that are still waiting leave too little time.
pub spec fn Morning.turns_nobody_away_needlessly(self) -> Bool {
  every i, order in @orders {
    if order.stage is :waiting {
      (@planned(i) is not none) == @turns().serves(order.need(), waiting_needs(@orders[..i]))
    }
  }
}

// ## The harm that must never be done, whatever the rules say

// Nobody goes hungry who could wait for all the earlier orders that still have a knock to come.
pub spec fn Morning.feeds_whoever_could_wait(self) -> Bool {
  every i, order in @orders {
    if order.stage is :waiting
        and @turns().free + @minutes_ahead_of(i) + order.length <= order.deadline {
      @planned(i) is not none
    }
  }
}

// Nobody is woken early if the attendant has nothing else to do at the time that they asked for.
pub spec fn Morning.lets_people_sleep(self) -> Bool {
  every i, order in @orders {
    if @planned(i) is some(knock) and knock < order.wanted { @is_busy_in(order.wanted - 1) }
  }
}

// ## The words that those use

// Whether order number `i` is waiting and has a turn, which is just when it's given a knock.
pub spec fn Morning.feeds(self, i: Int) -> Bool {
  0 <= i < @orders.size
    and @orders[i].stage is :waiting
    and @turns().serves(@orders[i].need(), waiting_needs(@orders[..i]))
}

// The orders that are `told` to expect a knock are just the ones that are fed.
pub spec fn Morning.feeds_just(self, told: [Outlook]) -> Bool {
  told.size == @orders.size
    and every i, it in told { (it.status is :on_time | :early | :late) == @feeds(i) }
}

pub spec fn Morning.minutes_ahead_of(self, i: Int) -> Int {
  range_list(0, i).sum(earlier => @minutes_for(earlier))
}

// How much of the attendant's time is set aside for order number `i`.
pub spec fn Morning.minutes_for(self, i: Int) -> Int {
  if @planned(i) is not none { @orders[i].length } else { 0 }
}

// Whether the minute that begins at `minute` is part of a trip.
pub spec fn Morning.is_busy_in(self, minute: Minute) -> Bool {
  any i in 0..@orders.size {
    @planned(i) is some(knock) and knock - @orders[i].length <= minute < knock
  }
}

pub spec fn waiting_needs(orders: [Wish]) -> [Need] {
  orders.filter(it => it.stage is :waiting).map(it => it.need())
}

// The knock of order number `i`, if it's waiting and has one.
pub spec fn Morning.planned(self, i: Int) -> Minute? {
  if 0 <= i < min(@orders.size, @told.size) and @orders[i].stage is :waiting {
    @told[i].knock
  } else {
    none
  }
}

pub spec fn Morning.sets_out_at(self, minute: Minute) -> Bool {
  any i in 0..@orders.size {
    @planned(i) is some(knock) and knock - @orders[i].length == minute
  }
}

pub spec fn Morning.turns(self) -> Turns { Turns { free: free_at(@orders, max(@now, @opens)) } }

// The first minute from `earliest` on at which no order is in hand.
pub spec fn free_at(orders: [Wish], earliest: Minute) -> Minute {
  claim result >= earliest and every it in orders {
    if it.stage is :started(knock) { result >= knock }
  }

  claim result == earliest or any it in orders { it.stage is :started(knock) and result == knock }

  last = orders.last() else return earliest
  free = free_at(orders[..orders.size - 1], earliest)
  if last.stage is :started(knock) { max(free, knock) } else { free }
}
