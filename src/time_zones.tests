// The times in the order form, which the page works out, against those that the server writes.
import calls { Edit }
import test_tabs { BrowserTab, css }
import server/scenarios
import ./aboard { Aboard, set_up_train }
import ./account { joined, signed_in }
import ./journey
import ./main { play }
import ./stops { stop_at }
import ./train { TrainDetails }
import ./trains { at_time, night_owl, on_day }

fn owl_with(details: TrainDetails) -> Aboard {
  owl = set_up_train()
  _ = owl.steward.send(Server.trains.update(owl.code, Edit.of(night_owl(), details)))
  owl
}

// Measuring something has the test run in Chromium, which has its own rules for each zone.
fn open_form(owl: Aboard) -> BrowserTab {
  tab = owl.open_ride(joined("ann"))
  expect tab.bounding_box(css(".order-form")).width > 0.0
  tab.click("Add Omelet")
  tab.type("Compartment", "7")
  tab
}

test "in Havana, the form promises the knock that the order gets" with scenarios, test_tabs {
  set_time_limit(2m)
  (station, promise, knock) = each(
    ("Buffalo", "We'll aim to knock at 08:00, or earlier if we're busy.", "08:00"),
    ("Cleveland", "We can't knock before 05:06,", "05:06"),
  )
  play(() => {
    owl = owl_with(TrainDetails { ..night_owl(), zone: "America/Havana" })
    tab = open_form(owl)
    tab.type("Getting off at", owl.stop(station))
    expect tab.has_text(css(".preview"), promise)
    tab.click("Order breakfast")
    expect tab.texts(css(".knock-time")) == [knock]
  })
}

// In New York the clocks jump from 02:00 to 03:00 on March 14, and from 02:00 back to 01:00 on
// November 7.
test "so it does on the nights when the clocks change" with scenarios, test_tabs {
  set_time_limit(3m)
  (morning, opens, arrives, promise, knock) = each(
    ("2027-03-14", "00:00", "03:30", "We'll aim to knock at", "00:30"),
    ("2027-03-14", "01:58", "03:30", "We can't knock before", "03:04"),
    ("2027-11-07", "00:00", "02:30", "We'll aim to knock at", "01:30"),
    ("2027-11-07", "01:58", "02:30", "We can't knock before", "01:04"),
  )
  play(() => {
    owl = owl_with(TrainDetails {
      ..night_owl(),
      morning: on_day(morning),
      kitchen_opens: at_time(opens),
    })

    owl.steward.send(Server.stops.add(owl.code, stop_at("Toledo", arrives)))
    tab = open_form(owl)
    tab.type("Getting off at", owl.stop("Toledo"))
    tab.click("2 h")
    expect tab.has_text(css(".preview"), "{promise} {knock},")
    tab.click("Order breakfast")
    expect tab.texts(css(".knock-time")) == [knock]
  })
}

test "the form has the time of the latest knock that there could be, and of one long after the run"
    with scenarios {
  play(() => {
    owl = owl_with(TrainDetails {
      ..night_owl(),
      morning: on_day("2027-03-13"),
      kitchen_opens: at_time("00:00"),
    })

    owl.steward.send(Server.stops.add(owl.code, stop_at("Boston", "23:59")))
    owl.delay("Boston", 24 * 60)
    train = owl.steward.send(Server.journey.get(owl.code))
    expect train.stations[3].expected.label == "00:59"
    expect train.offsets.label(train.stations[3].expected.minute - 15) == "00:44"

    scenarios.move_clock(24h * 270)
    later = signed_in("admin").send(Server.journey.get(owl.code))
    expect later.now.label == "04:00" and later.offsets.label(later.now.minute + 6) == "04:06"
  })
}
