// Recording that a train is running late. Serving times are worked out from the stops whenever
// they're asked for, so a delay changes no order.
import calls { Seen }
import server/backend { Now, Staff }
import ./access
import ./state { State }
import ./timetable { Delay, guessed_delay, Stop }
import ./train { Bulletin, Remark, TrainDetails }
import ./train_clock { minute_of, TrainClock }

// How the train was running when the steward looked, so that a report which was held up in a tunnel
// can't undo a newer one. The count shows a newer one that left each stop's delay as it was.
pub data Running { delays: List<Delay>, report_count: Int }

export mutation record(
  _: Staff,
  edit db: State,
  now: Now,
  code: Text,
  seen: Seen<Running>,
  stop_id: Text,
  minutes: Delay,
  reason: Remark,
) {
  claim identical(db.orders, old db.orders)
  claim if succeeds {
    (old db).trains.row(code) is some(was)
      and db.trains.row(code) is some(delayed)
      and was.stops.find_where(it => it.id == stop_id) is some(from)
      and delayed.details == was.details
      and delayed.stops.size == was.stops.size
      and every i, stop in delayed.stops {
        stop == Stop { ..was.stops[i], delay: stop.delay }
          and stop.delay
            == if i >= from {
              minutes
            } else {
              guessed_delay(
                was.stops[i].delay,
                delayed.stops[i + 1].delay,
                minutes_between(was.details, was.stops[i], was.stops[i + 1]),
              )
            }
      }
  }

  var saved = access.train(db, code)
  place = saved.find_stop(stop_id)
  seen.check_unchanged(
    Running { delays: saved.stops.map(it => it.delay), report_count: saved.report_count },
    message: "Someone has just changed this train's times. Check them, and try again.",
  )

  clock = TrainClock(saved.details)
  scheduled = saved.stops.map(it => clock.scheduled(it))
  timetable.record_delay(edit saved.stops, scheduled, place, minutes)
  saved.report_count += 1
  saved.bulletin = Bulletin {
    at: minute_of(now),
    station: saved.stops[place].details.name,
    minutes,
    reason,
  }

  db.trains.put(code, saved)
}

// By the timetable.
spec fn minutes_between(details: TrainDetails, earlier: Stop, later: Stop) -> Int {
  clock = TrainClock(details)
  clock.minute_at(later.details.day, later.details.arrives)
    - clock.minute_at(earlier.details.day, earlier.details.arrives)
}
