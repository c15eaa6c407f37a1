import calls { Edit, Seen }
import test_tabs { becomes_true, css, wait }
import server/scenarios
import ./aboard { Aboard, set_up_train }
import ./account { joined }
import ./journey
import ./main { play }
import ./stops { stop_at }
import ./timetable { StopDetails }
import ./train { TrainDetails }
import ./trains { night_owl, on_day }

test "a delay shows at its stop and at those after it" with scenarios, test_tabs {
  play(() => {
    owl = set_up_train()
    wait(2h)
    tab = owl.open_queue()
    tab.click("Record a delay")
    expect tab.value("From this stop onward") == owl.stop("Erie")  // That's the next stop.
    tab.type("Minutes behind the timetable", "-5")
    tab.click("Update the times")
    expect tab.is_visible("Enter from 0 to 1,440 minutes.")
    tab.type("Minutes behind the timetable", "75")
    tab.click("Update the times")
    expect tab.texts(css(".route strong")) == ["05:30", "08:35", "10:00"]
    expect tab.texts(css(".route s")) == ["was 07:20", "was 08:45"]
    expect tab.is_visible("Running 1 h 15 min late from Erie")
      and tab.is_visible("Reported at 06:00")
  })
}

test "a passenger's open page has the latest report, and any reason" with scenarios, test_tabs {
  play(() => {
    owl = set_up_train()
    tab = owl.open_ride(joined("ann"))
    owl.delay("Erie", 20, reason: "Signal failure")
    expect becomes_true(5s, () => tab.is_visible("Running 20 min late from Erie"))
    expect tab.texts(css(".news small")) == ["Signal failure · Reported at 04:00"]
    expect tab.texts(css(".route strong")) == ["05:30", "07:40", "09:05"]

    owl.delay("Buffalo", 0)
    expect becomes_true(5s, () => tab.is_visible("On time from Buffalo"))
    expect tab.texts(css(".news small")) == ["Reported at 04:00"]
    expect tab.texts(css(".route strong")) == ["05:30", "07:40", "08:45"]
  })
}

test "a delay replaces the last one, and a train can make up time" with scenarios {
  play(() => {
    owl = set_up_train()
    owl.delay("Erie", 20)
    owl.delay("Cleveland", 120)
    expect owl.delays() == [120, 120, 120]

    // The train can make up 42 of the 85 minutes from Erie to Buffalo, and 55 before that.
    owl.delay("Buffalo", 78)
    expect owl.delays() == [120, 120, 78]
    owl.delay("Buffalo", 10)
    expect owl.delays() == [10, 10, 10]
  })
}

test "a stop that's added after a delay is as late as the one before it" with scenarios {
  play(() => {
    owl = set_up_train()
    owl.delay("Erie", 20)
    owl.steward.send(Server.stops.add(owl.code, stop_at("Utica", "12:10")))
    owl.steward.send(Server.stops.add(owl.code, stop_at("Elyria", "04:50")))
    expect owl.delays() == [0, 0, 20, 20, 20]
  })
}

test "a corrected stop keeps its delay, unless it moves along the line" with scenarios {
  play(() => {
    owl = set_up_train()
    owl.delay("Erie", 20)
    nudge = Edit.of(stop_at("Erie", "07:20"), stop_at("Erie", "07:25"))
    _ = owl.steward.send(Server.stops.update(owl.code, owl.stop("Erie"), nudge))
    expect owl.delays() == [0, 20, 20]
    to_the_end = Edit.of(stop_at("Cleveland", "05:30"), stop_at("Cleveland", "09:30"))
    _ = owl.steward.send(Server.stops.update(owl.code, owl.stop("Cleveland"), to_the_end))
    expect owl.delays() == [20, 20, 20]
  })
}

test "neither a passenger nor a steward whose screen is behind can record a delay" with scenarios {
  play(() => {
    owl = set_up_train()
    report = Server.delays.record(owl.code, owl.seen_times(), owl.stop("Erie"), 10, "")
    expect joined("ann").send(report) fails e and e.kind is :forbidden
    owl.delay("Erie", 40)
    expect owl.steward.send(report) fails e and e.message.contains("has just changed")
    expect owl.delays() == [0, 40, 40]
  })
}

test "a report that's held up in a tunnel doesn't undo a newer one that says on time"
    with scenarios, test_tabs {
  play(() => {
    owl = set_up_train()
    tab = owl.open_queue()
    tab.click("Record a delay")
    tab.type("Minutes behind the timetable", "60")
    tab.set_network(:late_request(10s))
    tab.click("Update the times")
    owl.delay("Cleveland", 0)
    wait(30s)
    expect owl.delays() == [0, 0, 0]
    expect tab.has_text(css("dialog"), "Someone has just changed this train's times.")
  })
}

test "a report is saved just when no other has come since its screen was drawn" with scenarios {
  (was_late, station) = (each(false, true), each("Cleveland", "Erie"))
  since: List<Delay> = each([], [0], [20], [20, 0], [20, 20], [0, 20])
  play(() => {
    owl = set_up_train()
    if was_late { owl.delay("Erie", 20) }
    held_up = Server.delays.record(owl.code, owl.seen_times(), owl.stop("Erie"), 60, "")
    for minutes in since { owl.delay(station, minutes) }
    newest = owl.delays()
    expect (owl.steward.post_call(held_up).status() == 200) == since.is_empty()
    expect owl.delays() == if since.is_empty() { [0, 60, 60] } else { newest }
  })
}

fn expected_times(owl: Aboard) -> List<Text> {
  owl.steward.send(Server.journey.get(owl.code)).stations.map(it => it.expected.label)
}

test "nobody is left asleep past their stop when the train makes up two hours" with scenarios {
  play(() => {
    (owl, ann) = (set_up_train(), joined("ann"))
    _ = owl.order(ann, "Erie", 30)
    owl.delay("Cleveland", 120)
    owl.delay("Buffalo", 0)
    expect owl.knocks(ann) == ["06:50 on_time"]
    expect expected_times(owl) == ["05:30", "07:20", "08:45"]
  })
}

// It's 110 minutes from Cleveland to Erie, and 85 from there to Buffalo.
test "a stop keeps its delay if the train could make that up in half the time to the next"
    with scenarios {
  (late_by, cleveland, erie, knock) = each(
    (42, "06:12", "08:02", "07:32"),
    (43, "06:13", "07:20", "06:50"),
    (55, "06:25", "07:20", "06:50"),
    (56, "05:30", "07:20", "06:50"),
  )
  play(() => {
    (owl, ann) = (set_up_train(), joined("ann"))
    _ = owl.order(ann, "Erie", 30)
    owl.delay("Cleveland", late_by)
    owl.delay("Buffalo", 0)
    expect expected_times(owl) == [cleveland, erie, "08:45"]
    expect owl.knocks(ann) == ["{knock} on_time"]
  })
}

test "a stop that's added just before the train is back on time is on time too" with scenarios {
  play(() => {
    owl = set_up_train()
    owl.delay("Cleveland", 30)
    owl.delay("Buffalo", 0)
    owl.steward.send(Server.stops.add(owl.code, stop_at("Dunkirk", "08:30")))
    expect expected_times(owl) == ["06:00", "07:50", "08:30", "08:45"]
  })
}

// In New York, 02:00 becomes 03:00 that night.
fn move_to_the_short_night(owl: Aboard) {
  moved = Edit.of(night_owl(), TrainDetails { ..night_owl(), morning: on_day("2027-03-14") })
  _ = owl.steward.send(Server.trains.update(owl.code, moved))
}

test "a stop whose time the clocks skip isn't left after the next one" with scenarios {
  play(() => {
    owl = set_up_train()
    move_to_the_short_night(owl)
    owl.steward.send(Server.stops.add(owl.code, stop_at("Bryan", "02:40")))
    owl.steward.send(Server.stops.add(owl.code, stop_at("Toledo", "03:15")))
    owl.delay("Toledo", 0)
    expect expected_times(owl)[..2] == ["03:00", "03:15"]
  })
}

// The train makes up all that it may, so its stops are expected at 07:17, 08:12 and 08:55.
fn train_that_made_up_time() -> Aboard {
  owl = set_up_train()
  owl.delay("Cleveland", 107)
  owl.delay("Erie", 52)
  owl.delay("Buffalo", 10)
  expect expected_times(owl) == ["07:17", "08:12", "08:55"]
  owl
}

test "a stop that's added where the train made up time isn't left after the next one"
    with scenarios {
  play(() => {
    (owl, ann) = (train_that_made_up_time(), joined("ann"))
    owl.steward.send(Server.stops.add(owl.code, stop_at("Dunkirk", "08:10")))
    _ = owl.order(ann, "Dunkirk", 30)
    expect owl.knocks(ann) == ["07:50 on_time"]
    expect expected_times(owl) == ["05:40", "07:30", "08:20", "08:55"]
  })
}

test "correcting a stop's time doesn't leave any stop after the next one" with scenarios {
  (name, was, corrected, times) = each(
    ("Erie", "07:20", "08:10", "05:40 08:20 08:55"),
    ("Buffalo", "08:45", "07:55", "05:40 07:30 08:05"),
    ("Cleveland", "05:30", "05:31", "06:23 08:12 08:55"),
    ("Cleveland", "05:30", "05:29", "07:16 08:12 08:55"),
  )
  play(() => {
    owl = train_that_made_up_time()
    correction = Edit.of(stop_at(name, was), stop_at(name, corrected))
    _ = owl.steward.send(Server.stops.update(owl.code, owl.stop(name), correction))
    expect expected_times(owl).join(" ") == times
  })
}

// Bryan is four hours before Cleveland, or three on that night.
test "moving a late train to a shorter night leaves it less time to make up" with scenarios {
  (late_by, bryan) = each((90, "04:00"), (91, "01:30"), (120, "01:30"))
  play(() => {
    owl = set_up_train()
    owl.steward.send(Server.stops.add(owl.code, stop_at("Bryan", "01:30")))
    owl.delay("Bryan", late_by)
    owl.delay("Cleveland", 0)
    expect owl.delays() == [late_by, 0, 0, 0]
    move_to_the_short_night(owl)
    expect expected_times(owl) == [bryan, "05:30", "07:20", "08:45"]
  })
}

// ## Generated nights
// Every stop is between 01:00 and 08:45, so the clocks may go forward between two of them.

type Pick = Int where 0 <= it <= 5
type QuarterHour = Int where 4 <= it <= 35
type Lateness = Int where 0 <= it <= 240

type Change =
  | report(Pick, Lateness)
  | add(QuarterHour)
  | correct(Pick, QuarterHour)
  | remove(Pick)
  | move(is_short_night: Bool, is_in_new_york: Bool)

type Changes = List<Change> where it.size <= 12

fn stop_for(quarter: QuarterHour) -> StopDetails {
  stop_at("Halt", "{(quarter / 4).zero_pad(2)}:{(quarter % 4 * 15).zero_pad(2)}")
}

fn make(owl: Aboard, change: Change) {
  (sam, code, shown) = (owl.steward, owl.code, owl.steward.send(Server.journey.get(owl.code)))
  stations = shown.stations
  match change {
    :report(pick, minutes) => {
      id = stations[pick % stations.size].id
      sam.send(Server.delays.record(code, owl.seen_times(), id, minutes, ""))
    }
    :add(quarter) => sam.send(Server.stops.add(code, stop_for(quarter)))
    :correct(pick, quarter) => {
      was = stations[pick % stations.size]
      _ = sam.send(Server.stops.update(code, was.id, Edit.of(was.details, stop_for(quarter))))
    }
    :remove(pick) => if stations.size > 1 {
      was = stations[pick % stations.size]
      sam.send(Server.stops.remove(code, was.id, Seen.of(was.details)))
    }
    :move(is_short_night, is_in_new_york) => {
      morning = on_day(if is_short_night { "2027-03-14" } else { "2027-03-13" })
      zone: Text = if is_in_new_york { "America/New_York" } else { "UTC" }
      moved = TrainDetails { ..shown.details, morning, zone }
      _ = sam.send(Server.trains.update(code, Edit.of(shown.details, moved)))
    }
  }
}

test "no report or edit has the train make up over half of the time between two stops" (
  changes: Changes,
) with scenarios {
  set_time_limit(2m)
  play(() => {
    owl = train_that_made_up_time()
    move_to_the_short_night(owl)  // Today it could have arrived already, which fixes its date.
    for change in changes {
      _ = make(owl, change) catch e { expect e.message.starts_with("The train is at") }
      stations = owl.steward.send(Server.journey.get(owl.code)).stations
      for j, to in stations {
        for from in stations[..j] {
          expect 2 * (from.delay - to.delay) <= to.scheduled.minute - from.scheduled.minute
        }
      }
    }
  })
}
