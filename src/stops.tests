import test_tabs { css }
import server/scenarios { TestClient }
import ./account { joined, signed_in }
import ./main { play }
import ./trains { at_time, night_owl }
import ./journey

pub fn stop_at(name: Str, arrives: Str) -> StopDetails {
  StopDetails { name, arrives: at_time(arrives) }
}

pub fn stop_id(person: TestClient, code: Str, name: Str) -> Text {
  stations = person.send(Server.journey.get(code)).stations
  stations.first_where(it => it.details.name == name)?.id else panic("no such stop")
}

test "stops are listed in the order of the night, however they're entered"
    with scenarios, test_tabs {
  play(() => {
    sam = signed_in("admin")
    code = sam.send(Server.trains.add(night_owl()))
    sam.send(Server.stops.add(code, stop_at("Buffalo", "08:45")))
    sam.send(Server.stops.add(code, stop_at("Erie", "07:20")))
    tab = sam.open_tab("/trains/{code}?section=stops")
    tab.type("Station", "Chicago")
    tab.type("Timetabled arrival", "22:30")
    tab.type("Day", "day_before")
    tab.click("Add stop")
    expect tab.texts(css(".stops .time")) == ["22:30", "07:20", "08:45"]

    tab.click("Edit Erie")
    tab.type("Timetabled arrival", "09:10")
    tab.click("Save")
    expect tab.texts(css(".stops .time")) == ["22:30", "08:45", "09:10"]
    tab.click("Remove Chicago")
    expect tab.texts(css(".stops li > div")) == ["Buffalo", "Erie"]
  })
}

test "a train can't be at two stops at once, and a stale edit is refused" with scenarios {
  play(() => {
    sam = signed_in("admin")
    (code, erie) = (sam.send(Server.trains.add(night_owl())), stop_at("Erie", "07:20"))
    sam.send(Server.stops.add(code, erie))
    expect sam.send(Server.stops.add(code, stop_at("Utica", "07:20"))) fails e
      and e.message == "The train is at Erie then."

    id = stop_id(sam, code, "Erie")
    _ = sam.send(Server.stops.update(code, id, Edit.of(erie, stop_at("Erie Union", "07:20"))))
    expect sam.send(Server.stops.remove(code, id, Seen.of(erie))) fails e
      and e.code == "changed_elsewhere"
  })
}

test "a passenger can't change the stops" with scenarios, test_tabs {
  play(() => {
    (code, ann) = (signed_in("admin").send(Server.trains.add(night_owl())), joined("ann"))
    expect ann.open_tab("/trains/{code}").is_visible("You don't have permission to do that.")
    expect ann.send(Server.stops.add(code, stop_at("Erie", "07:20"))) fails e
      and e.kind is :forbidden
  })
}
