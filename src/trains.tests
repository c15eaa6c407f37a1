import test_tabs { css, open_tab, role }
import server/scenarios { wait }
import ./account { join_by_form, joined, signed_in }
import ./main { play }
import ./journey

pub fn on_day(text: Str) -> time.Date { time.Date.parse(text) else panic("not a date") }
pub fn at_time(text: Str) -> time.TimeOfDay { time.TimeOfDay.parse(text) else panic("not a time") }

// A scene starts just after 09:00 UTC on this train's morning, which is 04:00 on board.
pub fn night_owl() -> TrainDetails {
  TrainDetails {
    name: "Night Owl",
    morning: on_day("2027-03-01"),
    zone: "America/New_York",
    kitchen_opens: at_time("05:00"),
    minutes_per_tray: 6,
  }
}

test "a steward adds trains, and sees the latest first" with scenarios, test_tabs {
  play(() => {
    sam = signed_in("admin")
    tab = sam.open_tab("/trains")
    expect tab.has_text(css("main"), "No trains yet")
    _ = sam.send(Server.trains.add(night_owl()))
    tab.click("New train")
    tab.type("Name", "Snow Goose")
    tab.type("Morning of breakfast", "2027-03-04")
    tab.type("Time zone", "vienna")
    tab.click(role(:option, "Europe/Vienna"))
    tab.click("Add train")
    tab.visit("/trains")
    expect tab.texts(css(".train-card h2")) == ["Snow Goose", "Night Owl"]
  })
}

test "a train needs a real time zone, and a morning that hasn't passed there" with scenarios {
  play(() => {
    sam = signed_in("admin")
    yesterday = TrainDetails { ..night_owl(), morning: on_day("2027-02-28") }
    expect sam.send(Server.trains.add(yesterday)) fails e
      and e.message == "That morning has already passed."
    _ = sam.send(Server.trains.add(TrainDetails { ..yesterday, zone: "Pacific/Honolulu" }))
    expect sam.send(Server.trains.add(TrainDetails { ..night_owl(), zone: "Narnia" })) fails e
      and e.field == "zone"
  })
}

test "a passenger can't list trains or add one" with scenarios {
  play(() => {
    ann = joined("ann")
    expect ann.send(Server.trains.list()) fails e and e.kind is :forbidden
    expect ann.send(Server.trains.add(night_owl())) fails e and e.kind is :forbidden
  })
}

test "a passenger joins, isn't offered the dining car, and signs out" with scenarios, test_tabs {
  play(() => {
    tab = open_tab("/")
    join_by_form(tab, "ann")
    expect tab.is_visible("My breakfast") and not tab.is_visible("Dining car")
    tab.click("Account")
    tab.click("Sign out")
    expect tab.is_visible("Sign in")
  })
}

test "a train's settings can be changed until its morning has passed" with scenarios, test_tabs {
  play(() => {
    sam = signed_in("admin")
    code = sam.send(Server.trains.add(night_owl()))
    tab = sam.open_tab("/trains/{code}?section=settings")
    expect tab.has_text(css(".train-time"), "04:00")
    tab.type("Minutes per tray", "4")
    tab.click("Save")
    tab.close()
    saved = sam.send(Server.journey.get(code)).details
    expect saved == TrainDetails { ..night_owl(), minutes_per_tray: 4 }

    wait(20h)
    moved = TrainDetails { ..saved, morning: on_day("2027-03-09") }
    expect sam.send(Server.trains.update(code, Edit.of(saved, moved))) fails e
      and e.message.contains("has passed")
  })
}
