// What becomes of a steward's press when the queue changes before it, or while it's on its way.
import calls { Edit, Seen }
import test_tabs { BrowserTab, css, wait }
import server/scenarios { Call, TestClient }
import ./aboard { Aboard, set_up_train, waiting_lines }
import ./account { joined }
import ./main { play }
import ./timetable { Delay }
import ./stops { stop_at }
import ./orders
import ./order { Choice }

const look_again = "Look at the queue again."

fn says(tab: BrowserTab, words: Str) -> Bool { tab.count(css("#notices"), showing: words) > 0 }

// Ann has ordered for Erie 30, in 7. Returns her order's id too.
fn with_anns_order() -> (Aboard, TestClient, Text) {
  (owl, ann) = (set_up_train(), joined("ann"))
  id = owl.order(ann, "Erie", 30, "7")
  (owl, ann, id)
}

// Where compartment 7's order is. One that's flagged is waiting too.
type Place = waiting | flagged | in_hand | served | called_off

fn place_of(owl: Aboard, id: Str) -> Place {
  match owl.ticket(id).status {
    :on_time | :early | :late => :waiting
    :out_of_time => :flagged
    :started | :rushed => :in_hand
    :served => :served
    :called_off => :called_off
  }
}

// Each button that the queue can have for that order.
table Button          | label: Str         | from: Place | to: Place {
  start_next          | "Start this order" | :waiting    | :in_hand
  start_listed        | "Start 7"          | :waiting    | :in_hand
  start_flagged       | "Start 7 anyway"   | :flagged    | :in_hand
  call_off            | "Call off 7"       | :waiting    | :called_off
  call_off_flagged    | "Call off 7"       | :flagged    | :called_off
  mark_served         | "Mark served"      | :in_hand    | :served
  put_back_in_hand    | "Put back 7"       | :in_hand    | :waiting
  put_back_served     | "Put back 7"       | :served     | :waiting
  put_back_called_off | "Put back 7"       | :called_off | :waiting
}

// Takes a waiting order to where `button` is shown, and opens the queue. It's 06:34, or 07:20 if
// the order is to be flagged.
fn open_queue_for(button: Button, owl: Aboard, id: Str) -> BrowserTab {
  wait(if button.from is :flagged { 200m } else { 154m })
  if button.from is :in_hand | :served { owl.start(id) }
  if button.from is :served { owl.serve(id) }
  if button.from is :called_off { owl.call_off(id) }

  tab = owl.open_queue()
  if button.from is :served | :called_off { tab.click("Finished (1)") }
  tab
}

// Says yes, if a question is open.
fn agree(tab: BrowserTab) {
  for answer in ["Start it now", "Call it off"] {
    if tab.is_visible(answer) { tab.click(answer) }
  }
}

// ## Delays

test "twenty minutes after a delay from another device, the first press works"
    with scenarios, test_tabs {
  set_time_limit(2m)
  (buttons, outcome): (List<Text>, Text) = each(
    (["Start this order"], "07:10 started"),
    (["Call off 7", "Call it off"], "never called_off"),
  )
  play(() => {
    (owl, ann, _) = with_anns_order()
    wait(163m)
    tab = owl.open_queue()
    wait(1m)
    owl.delay("Erie", 20)
    wait(20m)
    expect tab.texts(css(".next-tray dd")) == ["7", "07:10"]
    for button in buttons { tab.click(button) }
    expect owl.knocks(ann) == [outcome]
  })
}

test "a delay that comes while the attendant is being asked stops the start"
    with scenarios, test_tabs {
  play(() => {
    (owl, ann, _) = with_anns_order()
    wait(154m)
    tab = owl.open_queue()
    tab.click("Start this order")
    expect tab.has_text(css("dialog"), "Wake compartment 7 early?")
    owl.delay("Erie", 20)
    wait(5s)
    tab.click("Start it now")
    expect owl.knocks(ann) == ["07:10 on_time"] and says(tab, "changed")
  })
}

test "a delay that the screen shows stops no button" with scenarios, test_tabs {
  set_time_limit(3m)
  button = each(Button.all)
  (was, minutes): (Delay, Delay) = each((0, 10), (10, 0))
  play(() => {
    (owl, _, id) = with_anns_order()
    owl.delay("Erie", was)
    tab = open_queue_for(button, owl, id)
    owl.delay("Erie", minutes)
    wait(5s)
    tab.click(button.label)
    agree(tab)
    expect place_of(owl, id) == button.to
  })
}

test "nor does one that leaves the order in hand time to be eaten" with scenarios, test_tabs {
  button = each(Button.mark_served, :put_back_in_hand)
  play(() => {
    (owl, _, id) = with_anns_order()
    wait(186m)
    owl.start(id)
    tab = owl.open_queue()
    expect tab.has_text(css(".next-tray"), "pack it to go")
    owl.delay("Erie", 20)
    wait(5s)
    expect not tab.has_text(css(".next-tray"), "pack it to go")
    tab.click(button.label)
    expect place_of(owl, id) == button.to
  })
}

// Bob's order is wanted when Ann's is, so hers is at 06:44. A delay from Erie moves them both, and
// one from Buffalo lets hers come later. Neither is moved by one from Rochester.
test "a delay after the press stops it just when it moves the order" with scenarios, test_tabs {
  set_time_limit(3m)
  button = each(Button.start_next, :start_listed, :call_off)
  (station, is_asking) = (each("Erie", "Buffalo", "Rochester"), each(true, false))
  play(() => {
    (owl, ann) = (set_up_train(), joined("ann"))
    owl.steward.send(Server.stops.add(owl.code, stop_at("Rochester", "09:50")))
    _ = owl.order(joined("bob"), "Buffalo", 115, "8")
    id = owl.order(ann, "Erie", 30, "7")
    wait(152m)
    tab = owl.open_queue()
    tab.click(button.label)
    if not is_asking {
      tab.set_network(:late_request(10s))
      agree(tab)
    }

    owl.delay(station, 2)
    wait(15s)
    agree(tab)
    is_moved = station != "Rochester"
    expect place_of(owl, id) == if is_moved { button.from } else { button.to }
    expect says(tab, "changed") == is_moved
  })
}

test "a change to what the passenger chose stops one press, even once the screen shows it"
    with scenarios, test_tabs {
  set_time_limit(3m)
  (button, is_asking) = (each(Button.start_next, :start_listed, :call_off), each(true, false))
  play(() => {
    (owl, ann, id) = with_anns_order()
    (tab, was) = (open_queue_for(button, owl, id), owl.ticket(id).choice)
    if is_asking { tab.click(button.label) }
    _ = ann.send(Server.orders.change(owl.code, id, Edit.of(was, Choice {
      ..was,
      note: "No nuts",
    })))

    wait(5s)
    if not is_asking { tab.click(button.label) }
    agree(tab)
    expect place_of(owl, id) == button.from and says(tab, "changed")

    tab.click(button.label)
    agree(tab)
    expect place_of(owl, id) == button.to
  })
}

test "a held-up start is refused if the order has been canceled" with scenarios, test_tabs {
  play(() => {
    (owl, ann, id) = with_anns_order()
    wait(164m)
    tab = owl.open_queue()
    tab.set_network(:late_request(10s))
    tab.click("Start this order")
    owl.cancel(ann, id)
    tab.set_network(:ok)
    wait(15s)
    expect says(tab, "That order has been canceled.")
    expect tab.has_text(css(".empty"), "No orders yet.")
  })
}

// ## Starting early

// Bob has four trays for Erie 30, so Ann's one is at 06:38, and the queue is open `minutes` after
// 06:00. The call cancels Bob's order, which would make hers 06:50.
fn with_ann_before_bob(minutes: Int) -> (Aboard, TestClient, BrowserTab, Call) {
  (owl, ann, bob) = (set_up_train(), joined("ann"), joined("bob"))
  bobs = owl.order_trays(bob, "CCCC", "Erie", 30, "8")
  _ = owl.order(ann, "Erie", 30, "7")
  wait(2h + 1m * minutes)
  expect owl.knocks(ann) == ["06:38 early"]
  cancel = bob.new_call(owl.cancelling(bobs))
  tab = owl.open_queue()
  (owl, ann, tab, cancel)
}

test "a start with no signal is refused if it has become twelve minutes early"
    with scenarios, test_tabs {
  play(() => {
    (owl, ann, tab, cancel) = with_ann_before_bob(32)
    tab.set_network(:offline)
    expect cancel.send().status() == 200
    tab.click("Start this order")
    tab.set_network(:ok)
    wait(15s)
    expect owl.knocks(ann) == ["06:50 on_time"] and says(tab, look_again)

    tab.click("Start this order")
    expect tab.has_text(css("dialog"), "You'd knock 12 min sooner")
  })
}

test "it's saved if it's just five minutes early" with scenarios, test_tabs {
  play(() => {
    (owl, ann, tab, cancel) = with_ann_before_bob(32)
    tab.set_network(:offline)
    expect cancel.send().status() == 200
    wait(7m)
    tab.click("Start this order")
    tab.set_network(:ok)
    wait(15s)
    expect owl.knocks(ann) == ["06:45 started"]
  })
}

test "agreeing to ten minutes early isn't agreeing to 22" with scenarios, test_tabs {
  (is_cancelled, outcome) = each((true, "06:50 on_time"), (false, "06:28 started"))
  play(() => {
    (owl, ann, tab, cancel) = with_ann_before_bob(22)
    tab.click("Start this order")
    expect tab.has_text(css("dialog"), "You'd knock 10 min sooner")
    tab.set_network(:offline)
    tab.click("Start it now")
    if is_cancelled { expect cancel.send().status() == 200 }
    tab.set_network(:ok)
    wait(15s)
    expect owl.knocks(ann) == [outcome] and says(tab, look_again) == is_cancelled
  })
}

// ## Other presses

test "a second order can't be started while one is in hand" with scenarios, test_tabs {
  play(() => {
    (owl, _, _) = with_anns_order()
    _ = owl.order(joined("bob"), "Buffalo", 45, "8")
    wait(164m)
    tab = owl.open_queue()
    for button in ["Start this order", "Start 8", "Start it now"] { tab.click(button) }
    expect says(tab, "Another tray is already on its way. Finish that one first.")
    expect owl.lines() == ["7 06:50 started", "8 08:00 on_time"]
    expect tab.texts(css(".in-hand dd")) == ["7", "06:50"] and waiting_lines(tab) == ["08:00, 8"]
  })
}

test "a held-up Call off doesn't undo another steward's Put back" with scenarios, test_tabs {
  play(() => {
    (owl, ann, id) = with_anns_order()
    tab = owl.open_queue()
    tab.click("Call off 7")
    tab.set_network(:late_request(10s))
    tab.click("Call it off")
    owl.call_off(id)
    owl.put_back(id)
    wait(15s)
    expect owl.knocks(ann) == ["06:50 on_time"] and says(tab, look_again)

    tab.click("Call off 7")
    tab.click("Call it off")
    expect owl.knocks(ann) == ["never called_off"]
  })
}

test "a held-up Mark served doesn't finish an order that has been started again"
    with scenarios, test_tabs {
  play(() => {
    (owl, ann, id) = with_anns_order()
    tab = open_queue_for(:mark_served, owl, id)
    tab.set_network(:late_request(10s))
    tab.click("Mark served")
    owl.put_back(id)
    owl.start(id)
    wait(15s)
    expect owl.knocks(ann) == ["06:40 started"] and says(tab, look_again)
  })
}

// Takes the order to `place` by another steward's presses. If it's there already, it goes round.
fn press_elsewhere(owl: Aboard, id: Str, place: Place) {
  if place_of(owl, id) is :waiting | :flagged { owl.call_off(id) }
  owl.put_back(id)
  if place is :in_hand | :served { owl.start(id) }
  if place is :served { owl.serve(id) }
  if place is :called_off { owl.call_off(id) }
}

test "no held-up press is saved after a newer one, wherever that left the order"
    with scenarios, test_tabs {
  set_time_limit(5m)
  (button, place) = (each(Button.all), each(Place.waiting, :in_hand, :served, :called_off))
  play(() => {
    (owl, _, id) = with_anns_order()
    tab = open_queue_for(button, owl, id)
    tab.set_network(:late_request(10s))
    tab.click(button.label)
    agree(tab)
    press_elsewhere(owl, id, place)
    newer = owl.ticket(id)
    wait(15s)
    expect owl.ticket(id) == newer and says(tab, look_again)
  })
}

test "presses that the screen has caught up with stop no button" with scenarios, test_tabs {
  set_time_limit(3m)
  button = each(Button.all)
  play(() => {
    (owl, _, id) = with_anns_order()
    tab = open_queue_for(button, owl, id)
    tab.set_network(:offline)
    press_elsewhere(owl, id, button.from)
    tab.set_network(:ok)
    wait(15s)
    tab.click(button.label)
    agree(tab)
    expect place_of(owl, id) == button.to
  })
}
