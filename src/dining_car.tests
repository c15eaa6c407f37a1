// What a steward does and sees in the queue on the page.
import test_tabs { becomes_true, BrowserTab, css, wait }
import server/scenarios
import ./aboard { Aboard, set_up_train, waiting_lines }
import ./account { joined }
import ./main { play }
import ./timetable { Delay }

// The compartments' names aren't in the order of the queue, and nor are the orders.
fn with_three_orders() -> Aboard {
  (owl, ann) = (set_up_train(), joined("ann"))
  _ = owl.order(ann, "Buffalo", 120, "A")
  _ = owl.order(ann, "Erie", 30, "B")
  _ = owl.order(ann, "Cleveland", 20, "C")
  owl
}

test "the queue rearranges itself when the train runs late" with scenarios, test_tabs {
  play(() => {
    owl = with_three_orders()
    tab = owl.open_queue()
    expect waiting_lines(tab) == ["05:10, C", "06:44, A", "06:50, B"]
    expect tab.texts(css(".queue .badge")) == ["1 min early"]
    expect tab.is_visible("Next: start in 1 h 4 min") and tab.is_visible("Waiting (3)")
    expect tab.texts(css(".tally strong")) == ["3", "0"]

    owl.delay("Buffalo", 25)
    expect becomes_true(5s, () => waiting_lines(tab) == ["05:10, C", "06:50, B", "07:10, A"])
    expect tab.texts(css(".queue small.time")) == ["05:30", "07:20", "09:10"]
    expect tab.count(css(".queue .badge")) == 0
  })
}

test "the attendant serves a tray, and is asked before waking someone early"
    with scenarios, test_tabs {
  play(() => {
    owl = with_three_orders()
    wait(64m)
    tab = owl.open_queue()
    expect tab.is_visible("Next: start now")
    tab.click("Start this order")
    expect tab.is_visible("In hand") and tab.texts(css(".next-tray dd")) == ["C", "05:10"]
    expect tab.texts(css(".tally strong")) == ["2", "0"]
    wait(1s)
    tab.click("Mark served")
    tab.click("Finished (1)")
    expect tab.is_visible("Served at 05:04")

    tab.click("Start this order")
    expect tab.has_text(css("dialog"), "You'd knock 1 h 34 min sooner")
    tab.click("Start it now")
    expect tab.texts(css(".next-tray dd")) == ["A", "05:10"]
    wait(1s)
    tab.click("Put back A")
    expect waiting_lines(tab) == ["06:44, A", "06:50, B"]
  })
}

test "once the last order is served, the queue says so, and it can't be canceled"
    with scenarios, test_tabs {
  play(() => {
    (owl, ann) = (set_up_train(), joined("ann"))
    id = owl.order(ann, "Erie", 30)
    wait(164m)
    owl.start(id)
    wait(6m)
    owl.serve(id)
    tab = owl.open_queue()
    expect tab.is_visible("That's every tray. Time for your own coffee.")
    expect tab.count(css(".timeline")) == 0 and owl.knocks(ann) == ["06:50 served"]
    expect owl.cancel(ann, id) fails e and e.message == "Your order has already been served."
  })
}

test "an attendant who has fallen behind sees what's late and what's too late"
    with scenarios, test_tabs {
  play(() => {
    owl = with_three_orders()
    wait(165m)
    tab = owl.open_queue()
    expect tab.is_visible("1 tray can't be served in time")
    expect tab.texts(css(".flagged strong")) == ["Compartment C · 1 × Continental"]
    expect waiting_lines(tab) == ["06:51, A", "06:57, B"]
    expect tab.texts(css(".queue .badge")) == ["6 min late", "7 min late"]
    tab.click("Call off C")
    tab.click("Call it off")
    expect tab.count(css(".flagged")) == 0 and tab.is_visible("Finished (1)")
  })
}

test "a flagged tray that's started anyway is to be packed to go" with scenarios, test_tabs {
  play(() => {
    owl = with_three_orders()
    wait(80m)
    tab = owl.open_queue()
    tab.click("Start C anyway")
    expect tab.texts(css(".next-tray dd")) == ["C", "05:26"]
    expect tab.has_text(css(".next-tray"), "pack it to go")
  })
}

test "the attendant is asked before starting a flagged tray an hour early"
    with scenarios, test_tabs {
  play(() => {
    (owl, bo) = (set_up_train(), joined("bo"))
    _ = owl.flag_an_order(joined("ann"), bo)
    tab = owl.open_queue()
    tab.click("Start B anyway")
    expect owl.knocks(bo) == ["never out_of_time"]
    expect tab.has_text(css("dialog"), "You'd knock 1 h 4 min sooner than they asked")
    tab.click("Start it now")
    expect owl.knocks(bo) == ["04:06 started"]
  })
}

// Each button's tray is expected, or if it's flagged was wanted, this many minutes after 04:00.
test "any start button asks first just when it's over five minutes early or flags someone"
    with scenarios, test_tabs {
  (button, knock) = each(("Start this order", 66), ("Start B anyway", 70), ("Start E", 170))
  early_by = each(60, 6, 5, 0)
  play(() => {
    (owl, bo) = (set_up_train(), joined("bo"))
    _ = owl.flag_an_order(joined("ann"), bo)
    _ = owl.order(bo, "Erie", 30, "E")
    wait(1m * (knock - 6 - early_by))
    tab = owl.open_queue()
    tab.click(button)

    // Once the kitchen is about to open, B's tray would take one of Cleveland's turns.
    flags_someone = button == "Start B anyway" and early_by < 60
    expect tab.screen().contains("You'd knock") == (early_by > 5)
    expect tab.screen().contains("Compartment 12 would lose its knock.") == flags_someone
    expect tab.is_visible("In hand") == (early_by <= 5 and not flags_someone)
    expect tab.is_visible("Start it now") == (early_by > 5 or flags_someone)
  })
}

test "a flagged tray isn't called off if it gets a knock while the press is held up"
    with scenarios, test_tabs {
  play(() => {
    (owl, ann, bo) = (set_up_train(), joined("ann"), joined("bo"))
    (anns, _) = owl.flag_an_order(ann, bo)
    tab = owl.open_queue()
    tab.click("Call off B")
    tab.set_network(:late_request(10s))
    tab.click("Call it off")
    owl.cancel(ann, anns[0])
    wait(30s)
    expect owl.knocks(bo) == ["05:06 early"]
  })
}

// Compartments 1, 2 and 3 have all of Cleveland's turns. Returns the ids of their orders too.
fn with_cleveland_full() -> (Aboard, List<Text>) {
  owl = set_up_train()
  ids = ["1", "2", "3"].map(it => owl.order(owl.steward, "Cleveland", 20, it))
  (owl, ids)
}

// The queue, if compartment 4 has then ordered for the turn that 1 gave up.
const while_1_is_called_off: List<Text> = [
  "4 05:06 early", "1 never called_off", "3 05:12 late", "2 05:18 late",
]

const once_1_is_back: List<Text> = [
  "3 05:06 early",
  "4 never out_of_time",
  "2 05:12 late",
  "1 05:18 late",
]

test "Put back asks before it takes another compartment's knock" with scenarios, test_tabs {
  play(() => {
    (owl, ids) = with_cleveland_full()
    owl.call_off(ids[0])
    _ = owl.order(joined("di"), "Cleveland", 20, "4")
    tab = owl.open_queue()
    tab.click("Finished (1)")
    tab.click("Put back 1")
    expect owl.lines() == while_1_is_called_off
    expect tab.has_text(css("dialog"), "Compartment 4 would lose its knock.")
    tab.click("Cancel")
    expect owl.lines() == while_1_is_called_off

    tab.click("Put back 1")
    tab.click("Put it back")
    expect owl.lines() == once_1_is_back
  })
}

test "a held-up Put back is refused if it would now take someone's knock"
    with scenarios, test_tabs {
  play(() => {
    ((owl, ids), di) = (with_cleveland_full(), joined("di"))
    owl.call_off(ids[0])
    tab = owl.open_queue()
    tab.click("Finished (1)")
    tab.set_network(:late_request(10s))
    tab.click("Put back 1")
    expect tab.count(css("dialog")) == 0
    _ = owl.order(di, "Cleveland", 20, "4")
    tab.set_network(:ok)
    wait(11s)
    expect owl.lines() == while_1_is_called_off
    expect tab.screen().contains("Look at the queue again")

    tab.click("Put back 1")
    expect tab.has_text(css("dialog"), "Compartment 4 would lose its knock.")
  })
}

test "a press is refused if it would flag another tray than the one that was named"
    with scenarios, test_tabs {
  (button, answer) = each(("Put back 1", "Put it back"), ("Start E", "Start it now"))
  play(() => {
    ((owl, ids), di) = (with_cleveland_full(), joined("di"))
    owl.call_off(ids[0])
    (_, named) = (owl.order(di, "Erie", 20, "E"), owl.order(di, "Cleveland", 20, "4"))
    wait(1h)
    tab = owl.open_queue()
    tab.click("Finished (1)")
    tab.click(button)
    owl.cancel(di, named)
    _ = owl.order(di, "Cleveland", 20, "5")
    wait(5s)
    expect tab.has_text(css("dialog"), "Compartment 4 would lose its knock.")
    tab.click(answer)
    expect tab.screen().contains("Look at the queue again")
    expect owl.lines()
      == ["5 05:06 early", "1 never called_off", "3 05:12 late", "2 05:18 late", "E 07:00 on_time"]
  })
}

test "putting back the tray in hand asks first too" with scenarios, test_tabs {
  play(() => {
    (owl, ids) = with_cleveland_full()
    owl.start(ids[0])
    _ = owl.order(joined("di"), "Cleveland", 20, "4")
    tab = owl.open_queue()
    tab.click("Put back 1")
    expect tab.has_text(css("dialog"), "Compartment 4 would lose its knock.")
    tab.click("Put it back")
    expect owl.lines() == once_1_is_back
  })
}

test "an open page's warnings follow the clock" with scenarios, test_tabs {
  play(() => {
    tab = with_every_kind_of_tray().open_queue()
    wait(57m + 5s)
    tab.click("Start E")
    expect tab.has_text(css("dialog"), "Compartment 3 would lose its knock.")
  })
}

test "starting a tray out of turn asks first, and starting the next one doesn't"
    with scenarios, test_tabs {
  play(() => {
    (owl, _) = with_cleveland_full()
    _ = owl.order(joined("di"), "Buffalo", 20, "4")
    wait(1h)
    tab = owl.open_queue()
    tab.click("Start 4")
    expect tab.has_text(css("dialog"), "Wake compartment 4 early?")
    expect tab.has_text(css("dialog"), "Compartment 3 would lose its knock.")
    tab.click("Cancel")
    expect owl.lines() == ["3 05:06 early", "2 05:12 late", "1 05:18 late", "4 08:25 on_time"]

    tab.click("Start 3")
    expect tab.count(css("dialog")) == 0 and tab.texts(css(".next-tray dd")) == ["3", "05:06"]
    expect waiting_lines(tab) == ["05:12, 2", "05:18, 1", "08:25, 4"]
  })
}

// Cleveland has three turns. S was served and C called off, 1 to 3 have the turns, B is flagged,
// and E is for Erie.
fn with_every_kind_of_tray() -> Aboard {
  owl = set_up_train()
  owl.delay("Cleveland", 30)
  ids = ["S", "C", "1", "2", "3", "B"].map(it => owl.order(owl.steward, "Cleveland", 20, it))
  owl.start(ids[0])
  owl.serve(ids[0])
  owl.call_off(ids[1])
  owl.delay("Cleveland", 0)
  _ = owl.order(owl.steward, "Erie", 30, "E")
  owl
}

fn expecting_a_knock(owl: Aboard) -> List<Text> {
  owl.queue()
    .filter(it => it.status is :on_time | :early | :late | :started | :rushed)
    .map(it => it.choice.compartment)
}

test "each button names just the compartments that lose their knocks" with scenarios, test_tabs {
  set_time_limit(2m)
  button =
    each("Start this order", "Start 1", "Start B anyway", "Start E", "Put back S", "Put back C")
  minutes = each(0, 56, 57, 60, 63)
  play(() => {
    owl = with_every_kind_of_tray()
    wait(1m * minutes)
    (had_knocks, tab) = (expecting_a_knock(owl), owl.open_queue())
    tab.click("Finished (2)")
    tab.click(button)
    named = had_knocks.filter(it => tab.screen().contains("Compartment {it} would lose its knock."))
    for answer in ["Start it now", "Put it back"] {
      if tab.is_visible(answer) { tab.click(answer) }
    }

    have_knocks = expecting_a_knock(owl)
    expect tab.is_visible(if button.starts_with("Start") { "In hand" } else { "Finished (1)" })
    expect named == had_knocks.filter(it => not have_knocks.has(it))
  })
}

fn tray_cells(tab: BrowserTab) -> List<Text> { tab.texts(css(".queue .trays")) }

test "an order is one line in the queue, and what's still to make goes by trays"
    with scenarios, test_tabs {
  play(() => {
    owl = set_up_train()
    _ = owl.order_trays(joined("ann"), "CCOO", "Buffalo", 45, "A")
    bobs = owl.order(joined("bob"), "Buffalo", 45, "B")
    tab = owl.open_queue()
    expect waiting_lines(tab) == ["07:48, B", "08:00, A"]
    expect tray_cells(tab) == ["1 × Continental", "2 × Continental, 2 × Omelet"]
    expect tab.texts(css(".tally strong")) == ["3", "2"]
      and tab.is_visible("Next: start in 3 h 42 min")

    owl.call_off(bobs)
    expect becomes_true(5s, () => tab.is_visible("Next: start in 3 h 48 min"))
    expect tab.texts(css(".next-order strong")) == ["2 × Continental, 2 × Omelet"]
  })
}

test "the count of those that can't be served goes by trays" with scenarios, test_tabs {
  play(() => {
    (owl, bob) = (set_up_train(), joined("bob"))
    _ = owl.order_trays(joined("ann"), "CCC", "Cleveland", 20, "A")
    id = owl.order_trays(bob, "COO", "Cleveland", 20, "B")
    wait(61m)
    tab = owl.open_queue()
    expect tab.is_visible("3 trays can't be served in time") and waiting_lines(tab) == ["05:11, A"]
    expect tab.texts(css(".flagged strong")) == ["Compartment B · 1 × Continental, 2 × Omelet"]
    expect tab.texts(css(".tally strong")) == ["3", "0"]
    owl.change_trays(bob, id, "CO")
    expect becomes_true(5s, () => waiting_lines(tab) == ["05:09, B", "05:19, A"])
  })
}

test "a held-up start is refused once a tray has been added, and each press acts on all four"
    with scenarios, test_tabs {
  set_time_limit(2m)
  button = each("Start this order", "Start A")
  play(() => {
    (owl, ann) = (set_up_train(), joined("ann"))
    id = owl.order_trays(ann, "CCC", "Erie", 30, "A")
    wait(158m)
    tab = owl.open_queue()
    tab.set_network(:late_request(10s))
    tab.click(button)
    owl.change_trays(ann, id, "CCCO")
    tab.set_network(:ok)
    wait(15s)
    expect owl.knocks(ann) == ["06:50 on_time"] and tab.has_text(css("#notices"), "changed")

    tab.click(button)
    expect tab.count(css("dialog")) == 0 and owl.knocks(ann) == ["06:50 started"]
    anns_tab = owl.open_ride(ann)
    expect anns_tab.is_visible("Your trays are on their way")
    expect anns_tab.count(css(".knock button")) == 0
    anns_tab.close()
    owl.delay("Erie", 30)
    owl.set_extra_minutes(5)
    wait(12m)
    expect tab.texts(css(".next-tray dd")) == ["A", "06:50"]
    tab.click("Mark served")
    expect owl.knocks(ann) == ["06:50 served"] and tab.texts(css(".tally strong")) == ["0", "0"]
    tab.click("Finished (1)")
    tab.click("Put back A")
    expect waiting_lines(tab) == ["07:20, A"] and tab.texts(css(".tally strong")) == ["3", "1"]
  })
}

// Cleveland's one order can wait until 05:14 to be started.
test "a start warns of whom its own trip's length would flag" with scenarios, test_tabs {
  letters = each("CC", "CCC")
  play(() => {
    owl = set_up_train()
    _ = owl.order(owl.steward, "Cleveland", 15, "1")
    _ = owl.order_trays(owl.steward, letters, "Erie", 30, "E")
    wait(66m)
    tab = owl.open_queue()
    tab.click("Start E")
    expect tab.has_text(css("dialog"), "Compartment 1 would lose its knock.") == (letters == "CCC")
    tab.click("Start it now")
    expect owl.lines()
      == if letters == "CC" {
        ["E 05:14 started", "1 05:20 late"]
      } else {
        ["1 never out_of_time", "E 05:16 started"]
      }
  })
}

test "a steward takes an order for someone who has no phone" with scenarios, test_tabs {
  play(() => {
    owl = set_up_train()
    tab = owl.open_queue()
    expect tab.has_text(css(".empty"), "No orders yet")
    tab.click("Take an order")
    tab.click("Add Omelet")
    tab.type("Getting off at", owl.stop("Erie"))
    tab.type("Compartment", "7")
    tab.type("Note for the kitchen (optional)", "No nuts")
    tab.click("Order breakfast")
    expect waiting_lines(tab) == ["06:35, 7"] and tab.texts(css(".tally strong")) == ["0", "1"]
    expect tab.texts(css(".next-tray .note")) == ["No nuts"]
  })
}

test "an order that a steward took says so, wherever a name is shown" with scenarios, test_tabs {
  (is_taken, name) = each((true, "Taken by Admin"), (false, "ann"))
  play(() => {
    owl = set_up_train()
    orderer = if is_taken { copy owl.steward } else { joined("ann") }
    for station in ["Cleveland", "Erie"] { _ = owl.order(orderer, station, 20) }
    wait(90m)
    tab = owl.open_queue()
    expect tab.texts(css(".next-order small")) == ["{name} · Erie at 07:20"]
    expect tab.texts(css(".flagged small")) == ["{name} · Cleveland at 05:30"]
    expect tab.texts(css(".queue .compartment + small")) == [name]
  })
}

// The drawing runs for the 221 minutes from 05:04, when C's tray starts, to Buffalo at 08:45.
test "the timeline draws each trip and each stop to scale" with scenarios, test_tabs {
  play(() => {
    tab = with_three_orders().open_queue()
    track = tab.bounding_box(css(".track"))
    minute = track.width / 221.0
    (trips, stops) = (tab.bounding_boxes(css(".trip")), tab.bounding_boxes(css(".call")))
    expect tab.texts(css(".trip")) == ["C", "A", "B"]
    expect trips.map(it => ((it.x - track.x) / minute).round()) == [0.0, 94.0, 100.0]
    expect trips.all(it => (it.width / minute).round() == 6.0)
    expect tab.texts(css(".call")) == ["05:30 Cleveland", "07:20 Erie", "08:45 Buffalo"]
    expect stops.map(it => ((it.x + it.width / 2.0 - track.x) / minute).round())
      == [26.0, 136.0, 221.0]
  })
}

// The drawing runs for the 58 minutes from 06:22 to Erie.
test "the timeline draws each trip to its own length" with scenarios, test_tabs {
  play(() => {
    owl = set_up_train()
    for letters in ["CC", "CCO", "CCOO"] { _ = owl.order_trays(owl.steward, letters, "Erie", 28) }
    tab = owl.open_queue()
    (track, trips) = (tab.bounding_box(css(".track")), tab.bounding_boxes(css(".trip")))
    minute = track.width / 58.0
    expect trips.map(it => ((it.x - track.x) / minute).round()) == [0.0, 12.0, 22.0]
    expect trips.map(it => (it.width / minute).round()) == [12.0, 10.0, 8.0]
  })
}

test "at 1280 wide, every stop is inside the timeline's card" with scenarios, test_tabs {
  minutes: Delay = each(0, 20, 240)
  play(() => {
    owl = with_three_orders()
    owl.delay("Erie", minutes)
    tab = owl.open_queue()
    tab.resize(1280, 800)
    (card, stops) =
      (tab.bounding_box(css(".timeline")), tab.bounding_boxes(css(".call, .call > span")))
    expect stops.size == 6
    for it in stops {
      expect card.x < it.x and it.x + it.width < card.x + card.width
    }
  })
}

// How much of each trip's label is inside the trip, which hides the rest.
fn labels_shown(tab: BrowserTab) -> List<Text> {
  labels = tab.bounding_boxes(css(".trip > span"))
  var shown = List<Text>()
  for i, trip in tab.bounding_boxes(css(".trip")) {
    label = labels[i]
    is_inside = trip.x <= label.x
      and label.x + label.width <= trip.x + trip.width
      and label.y + label.height <= trip.y + trip.height
    is_below = label.y >= trip.y + trip.height - 1.0  // The last pixel is the trip's border.
    shown.push(if is_inside { "whole" } else if is_below { "none" } else { "part" })
  }

  shown
}

test "the timeline shows each compartment whole or not at all" with scenarios, test_tabs {
  set_time_limit(2m)
  (letters, minutes, width, shown) = each(
    ("C", 180, 1280, "none none"),
    ("CCCC", 0, 1280, "whole whole"),
    ("C", 180, 390, "whole none"),
  )
  play(() => {
    owl = set_up_train()
    _ = owl.order(owl.steward, "Cleveland", 20, "21")
    _ = owl.order_trays(owl.steward, letters, "Buffalo", 45, "132")
    owl.delay("Erie", Delay(minutes))
    tab = owl.open_queue()
    tab.resize(width, 800)
    expect labels_shown(tab).join(" ") == shown
  })
}

test "the boarding card has the code, and its link leads to the menu" with scenarios, test_tabs {
  play(() => {
    owl = set_up_train()
    tab = owl.open_queue()
    tab.click("Boarding card")
    expect tab.texts(css(".boarding-code")) == [owl.code]
    tab.click("Copy link")
    expect tab.copied() is some(link)
      and link.starts_with("http")
      and link.ends_with("/ride/{owl.code}")
  })
}
