// A train that's ready for orders, and shorthand for what people do on it.
import calls { Edit, ExportCall, Seen }
import test_tabs { BrowserTab, css }
import server/scenarios { TestClient }
import ./account { joined, signed_in }
import ./delays { Running }
import ./journey
import ./menu { tray_id }
import ./order { Choice, ChosenTrays, Compartment, Lead }
import ./orders
import ./queue
import ./stops { stop_at, stop_id }
import ./tickets { Ticket }
import ./timetable { Delay }
import ./train { MinutesPerExtraTray, Remark, TrainDetails, TrayDetails }
import ./trains { night_owl }

pub data Aboard { steward: TestClient, code: Text }

// It's 04:00. The kitchen opens at 05:00, and trips of one to four trays take 6, 8, 10 and 12
// minutes.
pub fn set_up_train() -> Aboard {
  steward = signed_in("admin")
  code = steward.send(Server.trains.add(night_owl()))
  for (name, arrives) in [("Cleveland", "05:30"), ("Erie", "07:20"), ("Buffalo", "08:45")] {
    steward.send(Server.stops.add(code, stop_at(name, arrives)))
  }

  steward.send(Server.menu.add(code, TrayDetails { name: "Continental" }))
  steward.send(Server.menu.add(code, TrayDetails { name: "Omelet" }))
  Aboard { steward, code }
}

// The compartments' names aren't in the order of the queue, and nor are the orders.
pub fn with_three_orders() -> Aboard {
  (owl, ann) = (set_up_train(), joined("ann"))
  _ = owl.order(ann, "Buffalo", 120, "A")
  _ = owl.order(ann, "Erie", 30, "B")
  _ = owl.order(ann, "Cleveland", 20, "C")
  owl
}

pub fn Aboard.stop(self, name: Str) -> Text { stop_id(@steward, @code, name) }
pub fn Aboard.tray(self, name: Str) -> Text { tray_id(@steward, @code, name) }

pub fn Aboard.delays(self) -> List<Delay> {
  @steward.send(Server.journey.get(@code)).stations.map(it => it.delay)
}

// What a report of a delay goes by, if it's made now.
pub fn Aboard.seen_times(self) -> Seen<Running> {
  report_count = @steward.send(Server.journey.get(@code)).report_count
  Seen.of(Running { delays: @delays(), report_count })
}

pub fn Aboard.delay(self, station: Str, minutes: Delay, reason: Remark = "") {
  @steward.send(Server.delays.record(@code, @seen_times(), @stop(station), minutes, reason))
}

pub fn Aboard.choice(self, station: Str, lead: Lead, compartment: Compartment = "12") -> Choice {
  Choice { tray_ids: [@tray("Continental")], stop_id: @stop(station), lead, compartment }
}

// `letters` has a C for each Continental, and an O for each Omelet.
pub fn Aboard.trays(self, letters: Str) -> ChosenTrays {
  letters.bytes.map(it => @tray(if it == 'C' { "Continental" } else { "Omelet" }))
}

// Returns the order's id.
pub fn Aboard.order_trays(
  self,
  passenger: TestClient,
  letters: Str,
  station: Str,
  lead: Lead,
  compartment: Compartment = "12",
) -> Text {
  choice = Choice { ..@choice(station, lead, compartment), tray_ids: @trays(letters) }
  passenger.send(Server.orders.place(@code, choice))
}

pub fn Aboard.change_trays(self, passenger: TestClient, id: Str, letters: Str) {
  was = @ticket(id).choice
  edited = Edit.of(was, Choice { ..was, tray_ids: @trays(letters) })
  _ = passenger.send(Server.orders.change(@code, id, edited))
}

// The call that cancels the order as it now stands.
pub fn Aboard.cancelling(self, id: Str) -> ExportCall<()> {
  Server.orders.cancel(@code, id, Seen.of(@ticket(id).choice))
}

pub fn Aboard.cancel(self, passenger: TestClient, id: Str) { passenger.send(@cancelling(id)) }

pub fn Aboard.set_extra_minutes(self, minutes_per_extra_tray: MinutesPerExtraTray) {
  was = @steward.send(Server.journey.get(@code)).details
  edited = Edit.of(was, TrainDetails { ..was, minutes_per_extra_tray })
  _ = @steward.send(Server.trains.update(@code, edited))
}

// Returns the order's id.
pub fn Aboard.order(
  self,
  passenger: TestClient,
  station: Str,
  lead: Lead,
  compartment: Compartment = "12",
) -> Text {
  passenger.send(Server.orders.place(@code, @choice(station, lead, compartment)))
}

// The train makes up time, which leaves three turns before Cleveland. `first` has ordered those, so
// an order by `second` for compartment B is flagged. Returns the ids of their orders.
pub fn Aboard.flag_an_order(self, first: TestClient, second: TestClient) -> (List<Text>, Text) {
  @delay("Cleveland", 30)
  earlier = List.filled_by(3, _ => @order(first, "Cleveland", 20))
  flagged = @order(second, "Cleveland", 20, "B")
  @delay("Cleveland", 0)
  (earlier, flagged)
}

fn outcome(ticket: Ticket) -> Text { "{ticket.knock?.label else "never"} {ticket.status.name}" }

// What a passenger is told of each of their orders, such as "07:54 early".
pub fn Aboard.knocks(self, passenger: TestClient) -> List<Text> {
  passenger.send(Server.orders.mine(@code)).map(outcome)
}

pub fn Aboard.all_knocks(self, passengers: [TestClient]) -> List<Text> {
  passengers.flat_map(it => @knocks(it))
}

pub fn Aboard.queue(self) -> List<Ticket> { @steward.send(Server.queue.list(@code)) }

// Each order in the queue after its compartment, such as "7 06:50 on_time".
pub fn Aboard.lines(self) -> List<Text> {
  @queue().map(it => "{it.choice.compartment} {outcome(it)}")
}

pub fn Aboard.ticket(self, id: Str) -> Ticket {
  @queue().first_where(it => it.id == id) else panic("not in the queue")
}

pub fn Aboard.tray_names(self, id: Str) -> List<Text> { @ticket(id).trays.map(it => it.name) }

// ## Presses

// An order as a steward's screen had it. Each method gives the call that its button would make.
pub data Card { code: Text, ticket: Ticket, report_count: Int }

pub fn Aboard.card(self, id: Str) -> Card {
  report_count = @steward.send(Server.journey.get(@code)).report_count
  Card { code: @code, ticket: @ticket(id), report_count }
}

// Unless a test says otherwise, the steward has agreed to knock as early as it takes.
pub fn Card.start(self, warned: List<Text> = [], agreed_early: Int = 24 * 60) -> ExportCall<()> {
  Server.queue.start(
    @code,
    @ticket.cue(@report_count),
    Seen.of(@ticket.choice),
    warned,
    agreed_early,
  )
}

pub fn Card.call_off(self) -> ExportCall<()> {
  Server.queue.call_off(@code, @ticket.cue(@report_count), Seen.of(@ticket.choice))
}

pub fn Card.serve(self) -> ExportCall<()> {
  Server.queue.serve(@code, @ticket.id, @ticket.press_count)
}

pub fn Card.put_back(self, warned: List<Text> = []) -> ExportCall<()> {
  Server.queue.put_back(@code, @ticket.id, @ticket.press_count, Seen.of(@ticket.status), warned)
}

pub fn Aboard.start(self, id: Str) { @steward.send(@card(id).start()) }
pub fn Aboard.call_off(self, id: Str) { @steward.send(@card(id).call_off()) }
pub fn Aboard.serve(self, id: Str) { @steward.send(@card(id).serve()) }
pub fn Aboard.put_back(self, id: Str) { @steward.send(@card(id).put_back()) }

// ## The page

pub fn Aboard.open_queue(self) -> BrowserTab { @steward.open_tab("/trains/{@code}") }

pub fn Aboard.open_ride(self, passenger: TestClient) -> BrowserTab {
  passenger.open_tab("/ride/{@code}")
}

// Each line of the waiting list as its knock, its compartment and any mark, such as "06:50, 7".
pub fn waiting_lines(tab: BrowserTab) -> List<Text> {
  parts = tab.texts(css(".queue :is(.knock-cell .time, .compartment, .shared, .trays)"))
  var lines = List<Text>(), line = List<Text>()
  for part in parts {
    if not part.contains("×") {
      line.push(part)
      continue
    }

    lines.push(line.join(", "))
    line.clear()
  }

  lines
}
