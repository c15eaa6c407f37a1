// A train that's ready for orders, and shorthand for what people do on it.
import calls { Seen }
import server/scenarios { TestClient }
import ./account { signed_in }
import ./delays
import ./journey
import ./menu { tray_id }
import ./stops { stop_at, stop_id }
import ./timetable { Delay }
import ./train { TrayDetails }
import ./trains { night_owl }

pub data Aboard { steward: TestClient, code: Text }

// It's 04:00. The kitchen opens at 05:00, and a tray takes six minutes.
pub fn set_up_train() -> Aboard {
  steward = signed_in("admin")
  code = steward.send(Server.trains.add(night_owl()))
  for (name, arrives) in [("Cleveland", "05:30"), ("Erie", "07:20"), ("Buffalo", "08:45")] {
    steward.send(Server.stops.add(code, stop_at(name, arrives)))
  }

  steward.send(Server.menu.add(code, TrayDetails { name: "Continental" }))
  steward.send(Server.menu.add(code, TrayDetails { name: "Omelet" }))
  Aboard { steward, code }
}

pub fn Aboard.stop(self, name: Str) -> Text { stop_id(@steward, @code, name) }
pub fn Aboard.tray(self, name: Str) -> Text { tray_id(@steward, @code, name) }

pub fn Aboard.delays(self) -> List<Delay> {
  @steward.send(Server.journey.get(@code)).stations.map(it => it.delay)
}

pub fn Aboard.delay(self, station: Str, minutes: Delay) {
  @steward.send(Server.delays.record(@code, Seen.of(@delays()), @stop(station), minutes, ""))
}
