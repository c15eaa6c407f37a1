import test_tabs { becomes_true, css, open_tab, role }
import server/scenarios { wait }
import ./aboard { Aboard, set_up_train }
import ./account { join_by_form, joined, signed_in }
import ./main { play }
import ./menu
import ./orders
import ./journey { Station }
import ./timetable { Delay }

pub fn on_day(text: Str) -> time.Date { time.Date.parse(text) else panic("not a date") }
pub fn at_time(text: Str) -> time.TimeOfDay { time.TimeOfDay.parse(text) else panic("not a time") }

// A scene starts just after 09:00 UTC on this train's morning, which is 04:00 on board.
pub fn night_owl() -> TrainDetails {
  TrainDetails {
    name: "Night Owl",
    morning: on_day("2027-03-01"),
    zone: "America/New_York",
    kitchen_opens: at_time("05:00"),
    minutes_per_tray: 6,
  }
}

test "a steward adds trains, and sees the next one first" with scenarios, test_tabs {
  play(() => {
    sam = signed_in("admin")
    tab = sam.open_tab("/trains")
    expect tab.has_text(css("main"), "No trains yet")
    _ = sam.send(Server.trains.add(night_owl()))
    tab.click("New train")
    tab.type("Name", "Snow Goose")
    tab.type("Morning of breakfast", "2027-03-04")
    tab.type("Time zone", "vienna")
    tab.click(role(:option, "Europe/Vienna"))
    expect tab.value("Minutes for each extra tray") == "2"
    tab.click("Add train")
    tab.visit("/trains")
    expect tab.texts(css(".train-card h2")) == ["Night Owl", "Snow Goose"]
  })
}

test "a train needs a real time zone, and a morning that hasn't passed there" with scenarios {
  play(() => {
    sam = signed_in("admin")
    yesterday = TrainDetails { ..night_owl(), morning: on_day("2027-02-28") }
    expect sam.send(Server.trains.add(yesterday)) fails e
      and e.message == "That morning has already passed."
    _ = sam.send(Server.trains.add(TrainDetails { ..yesterday, zone: "Pacific/Honolulu" }))
    expect sam.send(Server.trains.add(TrainDetails { ..night_owl(), zone: "Narnia" })) fails e
      and e.field == "zone"
  })
}

test "a passenger can't list trains or add one" with scenarios {
  play(() => {
    ann = joined("ann")
    expect ann.send(Server.trains.list()) fails e and e.kind is :forbidden
    expect ann.send(Server.trains.add(night_owl())) fails e and e.kind is :forbidden
  })
}

test "a passenger joins, isn't offered the dining car, and signs out" with scenarios, test_tabs {
  play(() => {
    tab = open_tab("/")
    join_by_form(tab, "ann")
    expect tab.is_visible("My breakfast") and not tab.is_visible("Dining car")
    tab.click("Account")
    tab.click("Sign out")
    expect tab.is_visible("Sign in")
  })
}

test "a train's settings can be changed until its morning has passed" with scenarios, test_tabs {
  play(() => {
    sam = signed_in("admin")
    code = sam.send(Server.trains.add(night_owl()))
    tab = sam.open_tab("/trains/{code}?section=settings")
    expect tab.has_text(css(".train-time"), "04:00")
    tab.type("Minutes per tray", "4")
    tab.click("Save")
    tab.close()
    saved = sam.send(Server.journey.get(code)).details
    expect saved == TrainDetails { ..night_owl(), minutes_per_tray: 4 }

    wait(20h)
    moved = TrainDetails { ..saved, morning: on_day("2027-03-09") }
    expect sam.send(Server.trains.update(code, Edit.of(saved, moved))) fails e
      and e.message.contains("has passed")
  })
}

test "an extra tray takes two minutes, until the steward allows from 0 to 30"
    with scenarios, test_tabs {
  (typed, saved) = each(("0", 0), ("30", 30), ("31", 2), ("-1", 2))
  play(() => {
    owl = set_up_train()
    tab = owl.steward.open_tab("/trains/{owl.code}?section=settings")
    expect tab.value("Minutes for each extra tray") == "2"
    tab.type("Minutes for each extra tray", typed)
    tab.click("Save")
    expect tab.is_visible("Allow from 0 to 30 minutes.") == (saved == 2)
    expect owl.steward.send(Server.journey.get(owl.code)).details.minutes_per_extra_tray == saved
  })
}

test "a train that has run can't be given tomorrow's date that afternoon" with scenarios {
  play(() => {
    (owl, ann) = (set_up_train(), joined("ann"))
    _ = owl.order(ann, "Erie", 30)
    owl.delay("Erie", 90)
    wait(10h)
    moved = Edit.of(night_owl(), TrainDetails { ..night_owl(), morning: on_day("2027-03-02") })
    expect owl.steward.send(Server.trains.update(owl.code, moved)) fails e and e.field == "morning"
    expect owl.knocks(ann) == ["never out_of_time"]
  })
}

fn owl_on(day: Int) -> TrainDetails {
  TrainDetails { ..night_owl(), morning: on_day("2027-03-0{day}") }
}

fn is_moved(owl: Aboard, from: Int, to: Int) -> Bool {
  moving = Server.trains.update(owl.code, Edit.of(owl_on(from), owl_on(to)))
  owl.steward.post_call(moving).status() == 200
}

fn stops_ahead(owl: Aboard) -> List<Station> {
  shown = owl.steward.send(Server.journey.get(owl.code))
  shown.stations.filter(it => it.expected.minute >= shown.now.minute)
}

test "a wrong date can be corrected, but no order or delay outlives its run" with scenarios {
  set_time_limit(2m)
  (from, to) = each((1, 1), (1, 2), (2, 1), (2, 3))
  (hours, has_order) = (each(0, 4, 5, 7, 19), each(false, true))
  late_by: Delay = each(0, 90)
  play(() => {
    (owl, ann) = (set_up_train(), joined("ann"))
    expect is_moved(owl, 1, from)
    if has_order { _ = owl.order(ann, "Erie", 30) }
    owl.delay("Erie", late_by)
    wait(1h * hours)

    had_arrived = stops_ahead(owl).is_empty()
    was_moved = is_moved(owl, from, to)
    if had_arrived {
      expect owl.knocks(ann).all(it => it == "never out_of_time")
      expect stops_ahead(owl).all(it => it.delay == 0)
    }

    // The scene began 285 minutes before Buffalo's time on the first of March.
    is_over_today = hours * 60 > 285 + late_by
    has_something_to_carry = has_order or late_by > 0
    expect was_moved
      == (from == to or min(from, to) > 1 or not is_over_today or not has_something_to_carry)

    // A slip of the finger can always be undone.
    if was_moved { expect is_moved(owl, to, from) }
  })
}

test "a train that's run again has its stops and menu, and nothing else" with scenarios, test_tabs {
  play(() => {
    owl = set_up_train()
    _ = owl.order(joined("ann"), "Erie", 30)
    owl.delay("Erie", 40)
    owl.steward.send(Server.menu.set_sold_out(owl.code, owl.tray("Omelet"), true))
    wait(24h)
    tab = owl.steward.open_tab("/trains/{owl.code}?section=settings")
    tab.type("On the morning of", "2027-03-01")
    tab.click("Copy to that date")
    expect tab.is_visible("That morning has already passed.")
    tab.type("On the morning of", "2027-03-20")
    tab.click("Copy to that date")
    expect tab.texts(css(".route strong")) == ["05:30", "07:20", "08:45"]
    expect tab.has_text(css(".empty"), "No orders yet") and tab.count(css(".news")) == 0
    tab.click("Menu")
    expect tab.is_visible("Mark sold out: Omelet")

    tab.visit("/trains")
    expect tab.texts(css("main h2")) == ["Night Owl", "Earlier trains", "Night Owl"]
    expect tab.texts(css(".train-card span")) == ["0 orders", "1 order"]
  })
}

test "a train is deleted with its orders, once nobody expects a knock" with scenarios, test_tabs {
  play(() => {
    (owl, lark, ann) = (set_up_train(), set_up_train(), joined("ann"))
    (id, _) = (owl.order(ann, "Erie", 30), lark.order(ann, "Erie", 30))
    deleting = Server.trains.delete(owl.code)
    expect owl.steward.send(deleting) fails e and e.message.contains("still expecting a knock")
    owl.start(id)
    expect owl.steward.send(deleting) fails e and e.message.contains("still in hand")
    owl.serve(id)
    expect ann.send(deleting) fails e and e.kind is :forbidden

    tab = owl.steward.open_tab("/trains/{owl.code}?section=settings")
    tab.click("Delete this train")
    tab.click("Delete")
    expect tab.texts(css(".train-card code")) == [lark.code]
    expect ann.send(Server.orders.my_rides()).map(it => it.code) == [lark.code]
  })
}

test "README.md's example gives the times that it says" with scenarios, test_tabs {
  play(() => {
    stewards = signed_in("admin").open_tab("/")
    for button in ["Dining car", "Try a sample train"] { stewards.click(button) }
    anns = joined("ann").open_tab("/")
    anns.type("Boarding code", stewards.texts(css("hgroup code"))[0])
    for button in ["See the menu", "Add Just coffee", "45 min"] { anns.click(button) }
    anns.type("Getting off at", "Zürich, 08:40")
    anns.type("Compartment", "31")
    anns.click("Order breakfast")
    expect anns.texts(css(".knock-time")) == ["07:55"]

    stewards.click("Record a delay")
    stewards.type("From this stop onward", "Sargans")
    stewards.type("Minutes behind the timetable", "20")
    stewards.click("Update the times")
    expect becomes_true(5s, () => anns.texts(css(".knock-time")) == ["08:15"])
    expect stewards.texts(css(".next-trip dd")) == ["31", "08:15"]
  })
}

test "the sample train is ready for orders" with scenarios, test_tabs {
  play(() => {
    tab = signed_in("admin").open_tab("/trains")
    tab.click("Try a sample train")
    tab.click("Take an order")
    tab.click("Add Just coffee")
    tab.type("Getting off at", "Zürich")
    tab.type("Compartment", "31")
    tab.click("Order breakfast")
    expect tab.texts(css(".next-trip dd")) == ["31", "07:55"]
  })
}
