// Whom a press of Start or Put back would flag, and how the steward is warned of that.
import test_tabs { css, wait }
import server/scenarios
import ./aboard { Aboard, set_up_train, waiting_lines }
import ./account { joined }
import ./main { play }
import ./order { Stage }
import ./queue { Loser, Risk }
import ./spacing { TripLength }

const opens_at_100 = 100

fn arriving(arrival: Minute, stage: Stage = :waiting, length: TripLength = 6) -> Timing {
  Timing { arrival, lead: 20, length, stage }
}

fn losers_by_forecast(orders: [Timing], place: Size, now: Minute) -> List<Size> {
  var after = orders.list()
  after[place].stage = if orders[place].stage is :waiting {
    :started(now + orders[place].length)
  } else {
    :waiting
  }

  if after.count(it => it.stage is :started(_)) > 1 and after[place].stage is not :waiting {
    return []
  }

  told = forecast.outlooks(after, opens_at_100, now)
  var lost = List<Size>()
  for i, was in forecast.outlooks(orders, opens_at_100, now) {
    if i != place and was.knock is not none and told[i].status is :out_of_time { lost.push(i) }
  }

  lost
}

test "every press on every small train flags just whom a whole forecast would" {
  set_time_limit(2m)
  (now, first_stage) = (each(90, 96, 100, 103), each(Stage.waiting, :called_off, :started(104)))
  lengths: List<TripLength> = each([6, 6, 6, 6, 6], [10, 12, 6, 8, 6])
  stops = [116, 120, 122, 130, 134]
  for number in 0..stops.size.pow(5) {
    var orders = List.filled_by(
      5,
      digit => arriving(stops[number / stops.size.pow(digit) % stops.size], length: lengths[digit]),
    )
    orders[number % 3].stage = first_stage
    expect losers(orders, opens_at_100, now)
      == List.filled_by(orders.size, place => losers_by_forecast(orders, place, now))
  }
}

type Soon = Int where 110 <= it <= 160
type Length = Int where 1 <= it <= 12
type Booked = List<(Soon, Length, Bool)> where it.size <= 14
type Dawn = Int where 90 <= it <= 115

test "so does every press on a busier one" (booked: Booked, now: Dawn, in_hand: Dawn?) {
  var orders = booked.map(
    ((arrival, length, is_off)) => arriving(
      arrival,
      if is_off { :called_off } else { :waiting },
      length,
    )
  )
  if in_hand is some(knock) { orders.insert(0, arriving(130, :started(knock))) }
  expect losers(orders, opens_at_100, now)
    == List.filled_by(orders.size, place => losers_by_forecast(orders, place, now))
}

// ## What the steward is told

// Compartments 1, 2 and 3 have all of Cleveland's turns. Returns the ids of their orders too.
pub fn with_cleveland_full() -> (Aboard, List<Text>) {
  owl = set_up_train()
  ids = ["1", "2", "3"].map(it => owl.order(owl.steward, "Cleveland", 20, it))
  (owl, ids)
}

test "the steward is told whom each press would flag" with scenarios {
  play(() => {
    owl = set_up_train()
    expect owl.steward.send(Server.queue.risks(owl.code)).is_empty()
    ids = ["1", "2", "3"].map(it => owl.order(owl.steward, "Cleveland", 20, it))
    buffalo = owl.order(owl.steward, "Buffalo", 20, "4")
    expect owl.steward.send(Server.queue.risks(owl.code)).is_empty()
    scenarios.wait(1h)
    expect owl.steward.send(Server.queue.risks(owl.code))
      == [Risk { id: buffalo, losers: [Loser { id: ids[2], compartment: "3" }] }]
  })
}

// The queue, if compartment 4 has then ordered for the turn that 1 gave up.
pub const while_1_is_called_off: List<Text> = [
  "4 05:06 early", "1 never called_off", "3 05:12 late", "2 05:18 late",
]

// The same, once 1 has been put back.
const once_1_is_back: List<Text> = [
  "3 05:06 early",
  "4 never out_of_time",
  "2 05:12 late",
  "1 05:18 late",
]

test "Put back asks before it takes another compartment's knock" with scenarios, test_tabs {
  play(() => {
    (owl, ids) = with_cleveland_full()
    owl.call_off(ids[0])
    _ = owl.order(joined("di"), "Cleveland", 20, "4")
    tab = owl.open_queue()
    tab.click("Finished (1)")
    tab.click("Put back 1")
    expect owl.lines() == while_1_is_called_off
    expect tab.has_text(css("dialog"), "Compartment 4 would lose its knock.")
    tab.click("Cancel")
    expect owl.lines() == while_1_is_called_off

    tab.click("Put back 1")
    tab.click("Put it back")
    expect owl.lines() == once_1_is_back
  })
}

test "putting back the order in hand asks first too" with scenarios, test_tabs {
  play(() => {
    (owl, ids) = with_cleveland_full()
    owl.start(ids[0])
    _ = owl.order(joined("di"), "Cleveland", 20, "4")
    tab = owl.open_queue()
    tab.click("Put back 1")
    expect tab.has_text(css("dialog"), "Compartment 4 would lose its knock.")
    tab.click("Put it back")
    expect owl.lines() == once_1_is_back
  })
}

test "starting an order out of turn asks first, and starting the next one doesn't"
    with scenarios, test_tabs {
  play(() => {
    (owl, _) = with_cleveland_full()
    _ = owl.order(joined("di"), "Buffalo", 20, "4")
    wait(1h)
    tab = owl.open_queue()
    tab.click("Start 4")
    expect tab.has_text(css("dialog"), "Wake compartment 4 early?")
    expect tab.has_text(css("dialog"), "Compartment 3 would lose its knock.")
    tab.click("Cancel")
    expect owl.lines() == ["3 05:06 early", "2 05:12 late", "1 05:18 late", "4 08:25 on_time"]

    tab.click("Start 3")
    expect tab.count(css("dialog")) == 0 and tab.texts(css(".next-trip dd")) == ["3", "05:06"]
    expect waiting_lines(tab) == ["05:12, 2", "05:18, 1", "08:25, 4"]
  })
}

// Cleveland's one order can wait until 05:14 to be started.
test "a start warns of whom its own trip's length would flag" with scenarios, test_tabs {
  letters = each("CC", "CCC")
  play(() => {
    owl = set_up_train()
    _ = owl.order(owl.steward, "Cleveland", 15, "1")
    _ = owl.order_trays(owl.steward, letters, "Erie", 30, "E")
    wait(66m)
    tab = owl.open_queue()
    tab.click("Start E")
    expect tab.has_text(css("dialog"), "Compartment 1 would lose its knock.") == (letters == "CCC")
    tab.click("Start it now")
    expect owl.lines()
      == if letters == "CC" {
        ["E 05:14 started", "1 05:20 late"]
      } else {
        ["1 never out_of_time", "E 05:16 started"]
      }
  })
}

// Cleveland has three turns. S was served and C called off, 1 to 3 have the turns, B is flagged,
// and E is for Erie.
fn with_every_kind_of_order() -> Aboard {
  owl = set_up_train()
  owl.delay("Cleveland", 30)
  ids = ["S", "C", "1", "2", "3", "B"].map(it => owl.order(owl.steward, "Cleveland", 20, it))
  owl.start(ids[0])
  owl.serve(ids[0])
  owl.call_off(ids[1])
  owl.delay("Cleveland", 0)
  _ = owl.order(owl.steward, "Erie", 30, "E")
  owl
}

test "an open page's warnings follow the clock" with scenarios, test_tabs {
  play(() => {
    tab = with_every_kind_of_order().open_queue()
    wait(57m + 5s)
    tab.click("Start E")
    expect tab.has_text(css("dialog"), "Compartment 3 would lose its knock.")
  })
}

fn expecting_a_knock(owl: Aboard) -> List<Text> {
  owl.queue()
    .filter(it => it.status is :on_time | :early | :late | :started | :rushed)
    .map(it => it.choice.compartment)
}

test "each button names just the compartments that lose their knocks" with scenarios, test_tabs {
  set_time_limit(2m)
  button =
    each("Start this order", "Start 1", "Start B anyway", "Start E", "Put back S", "Put back C")
  minutes = each(0, 56, 57, 60, 63)
  play(() => {
    owl = with_every_kind_of_order()
    wait(1m * minutes)
    (had_knocks, tab) = (expecting_a_knock(owl), owl.open_queue())
    tab.click("Finished (2)")
    tab.click(button)
    named = had_knocks.filter(it => tab.screen().contains("Compartment {it} would lose its knock."))
    for answer in ["Start it now", "Put it back"] {
      if tab.is_visible(answer) { tab.click(answer) }
    }

    have_knocks = expecting_a_knock(owl)
    expect tab.is_visible(if button.starts_with("Start") { "In hand" } else { "Finished (1)" })
    expect named == had_knocks.filter(it => not have_knocks.has(it))
  })
}
