// What stops a steward's press, such as a change to the queue before it, or while it's on its way.
import calls { Edit }
import tasks
import test_tabs { BrowserTab, css, wait }
import server/scenarios { Call, TestClient }
import ./aboard { Aboard, set_up_train, waiting_lines }
import ./account { joined }
import ./main { play }
import ./order { Choice }
import ./orders
import ./stops { stop_at }
import ./timetable { Delay }
import ./train { TrainDetails }
import ./trains { night_owl }
import ./warnings { while_1_is_called_off, with_cleveland_full }

const look_again = "Look at the queue again."

fn says(tab: BrowserTab, words: Str) -> Bool { tab.count(css("#notices"), showing: words) > 0 }

// Ann has ordered for Erie 30, in 7. Returns her order's id too.
fn with_anns_order() -> (Aboard, TestClient, Text) {
  (owl, ann) = (set_up_train(), joined("ann"))
  id = owl.order(ann, "Erie", 30, "7")
  (owl, ann, id)
}

// Where compartment 7's order is.
type Place = waiting | flagged | in_hand | served | called_off

fn place_of(owl: Aboard, id: Str) -> Place {
  match owl.ticket(id).status {
    :on_time | :early | :late => :waiting
    :out_of_time => :flagged
    :started | :rushed => :in_hand
    :served => :served
    :called_off => :called_off
  }
}

// Each button that the queue can have for that order.
table Button          | label: Str         | from: Place | to: Place {
  start_next          | "Start this order" | :waiting    | :in_hand
  start_listed        | "Start 7"          | :waiting    | :in_hand
  start_flagged       | "Start 7 anyway"   | :flagged    | :in_hand
  call_off            | "Call off 7"       | :waiting    | :called_off
  call_off_flagged    | "Call off 7"       | :flagged    | :called_off
  mark_served         | "Mark served"      | :in_hand    | :served
  put_back_in_hand    | "Put back 7"       | :in_hand    | :waiting
  put_back_served     | "Put back 7"       | :served     | :waiting
  put_back_called_off | "Put back 7"       | :called_off | :waiting
}

// Takes a waiting order to where `button` is shown, and opens the queue. It's 06:34, or 07:20 if
// the order is to be flagged.
fn open_queue_for(button: Button, owl: Aboard, id: Str) -> BrowserTab {
  wait(if button.from is :flagged { 200m } else { 154m })
  if button.from is :in_hand | :served { owl.start(id) }
  if button.from is :served { owl.serve(id) }
  if button.from is :called_off { owl.call_off(id) }

  tab = owl.open_queue()
  if button.from is :served | :called_off { tab.click("Finished (1)") }
  tab
}

// Says yes, if a question is open.
fn agree(tab: BrowserTab) {
  for answer in ["Start it now", "Call it off"] {
    if tab.is_visible(answer) { tab.click(answer) }
  }
}

test "a steward whose screen is behind is told what has happened" with scenarios {
  play(() => {
    owl = set_up_train()
    (sam, id) = (copy owl.steward, owl.order(joined("ann"), "Erie", 30))
    before_delay = owl.card(id)
    owl.delay("Erie", 60)
    expect sam.send(before_delay.start()) fails e and e.code == "changed_elsewhere"
    expect sam.send(before_delay.call_off()) fails e and e.code == "changed_elsewhere"
    expect owl.serve(id) fails e and e.message == "That tray hasn't been started."
    owl.start(id)
    expect owl.start(id) fails e and e.message == "That tray has already been started."
    in_hand = owl.card(id)
    owl.serve(id)
    expect sam.send(in_hand.put_back()) fails e
      and e.message
        == "Another press came first. That tray has already been served. Look at the queue again."
  })
}

// ## Delays

test "twenty minutes after a delay from another device, the first press works"
    with scenarios, test_tabs {
  set_time_limit(2m)
  (buttons, outcome): (List<Text>, Text) = each(
    (["Start this order"], "07:10 started"),
    (["Call off 7", "Call it off"], "never called_off"),
  )
  play(() => {
    (owl, ann, _) = with_anns_order()
    wait(163m)
    tab = owl.open_queue()
    wait(1m)
    owl.delay("Erie", 20)
    wait(20m)
    expect tab.texts(css(".next-trip dd")) == ["7", "07:10"]
    for button in buttons { tab.click(button) }
    expect owl.knocks(ann) == [outcome]
  })
}

test "a delay that comes while the attendant is being asked stops the start"
    with scenarios, test_tabs {
  play(() => {
    (owl, ann, _) = with_anns_order()
    wait(154m)
    tab = owl.open_queue()
    tab.click("Start this order")
    expect tab.has_text(css("dialog"), "Wake compartment 7 early?")
    owl.delay("Erie", 20)
    wait(5s)
    tab.click("Start it now")
    expect owl.knocks(ann) == ["07:10 on_time"] and says(tab, "changed")
  })
}

test "a delay that the screen shows stops no button" with scenarios, test_tabs {
  set_time_limit(3m)
  button = each(Button.all)
  (was, minutes): (Delay, Delay) = each((0, 10), (10, 0))
  play(() => {
    (owl, _, id) = with_anns_order()
    owl.delay("Erie", was)
    tab = open_queue_for(button, owl, id)
    owl.delay("Erie", minutes)
    wait(5s)
    tab.click(button.label)
    agree(tab)
    expect place_of(owl, id) == button.to
  })
}

test "nor does one that leaves the order in hand time to be eaten" with scenarios, test_tabs {
  button = each(Button.mark_served, :put_back_in_hand)
  play(() => {
    (owl, _, id) = with_anns_order()
    wait(186m)
    owl.start(id)
    tab = owl.open_queue()
    expect tab.has_text(css(".next-trip"), "pack it to go")
    owl.delay("Erie", 20)
    wait(5s)
    expect not tab.has_text(css(".next-trip"), "pack it to go")
    tab.click(button.label)
    expect place_of(owl, id) == button.to
  })
}

// Bob's order is wanted when Ann's is, so hers is at 06:44. A delay from Erie moves them both, and
// one from Buffalo lets hers come later. Neither is moved by one from Rochester.
test "a delay after the press stops it just when it moves the order" with scenarios, test_tabs {
  set_time_limit(3m)
  button = each(Button.start_next, :start_listed, :call_off)
  (station, is_asking) = (each("Erie", "Buffalo", "Rochester"), each(true, false))
  play(() => {
    (owl, ann) = (set_up_train(), joined("ann"))
    owl.steward.send(Server.stops.add(owl.code, stop_at("Rochester", "09:50")))
    _ = owl.order(joined("bob"), "Buffalo", 115, "8")
    id = owl.order(ann, "Erie", 30, "7")
    wait(152m)
    tab = owl.open_queue()
    tab.click(button.label)
    if not is_asking {
      tab.set_network(:late_request(10s))
      agree(tab)
    }

    owl.delay(station, 2)
    wait(15s)
    agree(tab)
    is_moved = station != "Rochester"
    expect place_of(owl, id) == if is_moved { button.from } else { button.to }
    expect says(tab, "changed") == is_moved
  })
}

// ## Flags

type Meanwhile = nothing | time_passes | another_is_cancelled | pace_quickens | delay_further_on

test "a held-up press goes through just when the order's flag is as the steward saw it"
    with scenarios {
  (is_start, was_flagged, meanwhile) = (each(false, true), each(false, true), each(Meanwhile.all))
  play(() => {
    (owl, ann) = (set_up_train(), joined("ann"))
    (anns, bos) = owl.flag_an_order(ann, joined("bo"))
    id = if was_flagged { bos } else { anns[2] }
    seen = owl.card(id)
    match meanwhile {
      :nothing => {}
      :time_passes => scenarios.wait(63m)
      :another_is_cancelled => owl.cancel(ann, anns[0])
      :pace_quickens => {
        quicker = Edit.of(night_owl(), TrainDetails { ..night_owl(), minutes_per_tray: 5 })
        _ = owl.steward.send(Server.trains.update(owl.code, quicker))
      }
      :delay_further_on => owl.delay("Erie", 30)
    }

    is_flagged = owl.ticket(id).status is :out_of_time
    press = if is_start {
      seen.start(anns + [bos])  // It may flag whomever it has to.
    } else {
      seen.call_off()
    }

    expect (owl.steward.post_call(press).status() == 200) == (is_flagged == was_flagged)
  })
}

test "a Put back is refused if the order in hand has since been rushed" with scenarios {
  play(() => {
    owl = set_up_train()
    id = owl.order(joined("ann"), "Erie", 30)
    owl.delay("Erie", 20)
    scenarios.wait(186m)
    owl.start(id)
    with_time_to_eat = owl.card(id)
    owl.delay("Erie", 0)
    expect owl.steward.send(with_time_to_eat.put_back()) fails e and e.code == "changed_elsewhere"
  })
}

test "a flagged order isn't called off if it gets a knock while the press is held up"
    with scenarios, test_tabs {
  play(() => {
    (owl, ann, bo) = (set_up_train(), joined("ann"), joined("bo"))
    (anns, _) = owl.flag_an_order(ann, bo)
    tab = owl.open_queue()
    tab.click("Call off B")
    tab.set_network(:late_request(10s))
    tab.click("Call it off")
    owl.cancel(ann, anns[0])
    wait(30s)
    expect owl.knocks(bo) == ["05:06 early"]
  })
}

// ## The passenger's changes

test "a change to what the passenger chose stops one press, even once the screen shows it"
    with scenarios, test_tabs {
  set_time_limit(3m)
  (button, is_asking) = (each(Button.start_next, :start_listed, :call_off), each(true, false))
  play(() => {
    (owl, ann, id) = with_anns_order()
    (tab, was) = (open_queue_for(button, owl, id), owl.ticket(id).choice)
    if is_asking { tab.click(button.label) }
    _ = ann.send(Server.orders.change(owl.code, id, Edit.of(was, Choice {
      ..was,
      note: "No nuts",
    })))

    wait(5s)
    if not is_asking { tab.click(button.label) }
    agree(tab)
    expect place_of(owl, id) == button.from and says(tab, "changed")

    tab.click(button.label)
    agree(tab)
    expect place_of(owl, id) == button.to
  })
}

test "a held-up start is refused once a tray has been added, and each press acts on all four"
    with scenarios, test_tabs {
  set_time_limit(2m)
  button = each("Start this order", "Start A")
  play(() => {
    (owl, ann) = (set_up_train(), joined("ann"))
    id = owl.order_trays(ann, "CCC", "Erie", 30, "A")
    wait(158m)
    tab = owl.open_queue()
    tab.set_network(:late_request(10s))
    tab.click(button)
    owl.change_trays(ann, id, "CCCO")
    tab.set_network(:ok)
    wait(15s)
    expect owl.knocks(ann) == ["06:50 on_time"] and tab.has_text(css("#notices"), "changed")

    tab.click(button)
    expect tab.count(css("dialog")) == 0 and owl.knocks(ann) == ["06:50 started"]
    anns_tab = owl.open_ride(ann)
    expect anns_tab.is_visible("Your trays are on their way")
    expect anns_tab.count(css(".knock button")) == 0
    anns_tab.close()
    owl.delay("Erie", 30)
    owl.set_extra_minutes(5)
    wait(12m)
    expect tab.texts(css(".next-trip dd")) == ["A", "06:50"]
    tab.click("Mark served")
    expect owl.knocks(ann) == ["06:50 served"] and tab.texts(css(".tally strong")) == ["0", "0"]
    tab.click("Finished (1)")
    tab.click("Put back A")
    expect waiting_lines(tab) == ["07:20, A"] and tab.texts(css(".tally strong")) == ["3", "1"]
  })
}

test "a held-up start is refused if the order has been canceled" with scenarios, test_tabs {
  play(() => {
    (owl, ann, id) = with_anns_order()
    wait(164m)
    tab = owl.open_queue()
    tab.set_network(:late_request(10s))
    tab.click("Start this order")
    owl.cancel(ann, id)
    tab.set_network(:ok)
    wait(15s)
    expect says(tab, "That order has been canceled.")
    expect tab.has_text(css(".empty"), "No orders yet.")
  })
}

// ## Starting early

test "the attendant is asked before starting a flagged order an hour early"
    with scenarios, test_tabs {
  play(() => {
    (owl, bo) = (set_up_train(), joined("bo"))
    _ = owl.flag_an_order(joined("ann"), bo)
    tab = owl.open_queue()
    tab.click("Start B anyway")
    expect owl.knocks(bo) == ["never out_of_time"]
    expect tab.has_text(css("dialog"), "You'd knock 1 h 4 min sooner than they asked")
    tab.click("Start it now")
    expect owl.knocks(bo) == ["04:06 started"]
  })
}

// Each button's order is expected, or if it's flagged was wanted, this many minutes after 04:00.
test "any start button asks first just when it's over five minutes early or flags someone"
    with scenarios, test_tabs {
  (button, knock) = each(("Start this order", 66), ("Start B anyway", 70), ("Start E", 170))
  early_by = each(60, 6, 5, 0)
  play(() => {
    (owl, bo) = (set_up_train(), joined("bo"))
    _ = owl.flag_an_order(joined("ann"), bo)
    _ = owl.order(bo, "Erie", 30, "E")
    wait(1m * (knock - 6 - early_by))
    tab = owl.open_queue()
    tab.click(button)

    // Once the kitchen is about to open, B's order would take one of Cleveland's turns.
    flags_someone = button == "Start B anyway" and early_by < 60
    expect tab.screen().contains("You'd knock") == (early_by > 5)
    expect tab.screen().contains("Compartment 12 would lose its knock.") == flags_someone
    expect tab.is_visible("In hand") == (early_by <= 5 and not flags_someone)
    expect tab.is_visible("Start it now") == (early_by > 5 or flags_someone)
  })
}

// Bob has four trays for Erie 30, so Ann's one is at 06:38, and the queue is open `minutes` after
// 06:00. The call cancels Bob's order, which would make hers 06:50.
fn with_ann_before_bob(minutes: Int) -> (Aboard, TestClient, BrowserTab, Call) {
  (owl, ann, bob) = (set_up_train(), joined("ann"), joined("bob"))
  bobs = owl.order_trays(bob, "CCCC", "Erie", 30, "8")
  _ = owl.order(ann, "Erie", 30, "7")
  wait(2h + 1m * minutes)
  expect owl.knocks(ann) == ["06:38 early"]
  cancel = bob.new_call(owl.cancelling(bobs))
  tab = owl.open_queue()
  (owl, ann, tab, cancel)
}

test "a start with no signal is refused if it has become twelve minutes early"
    with scenarios, test_tabs {
  play(() => {
    (owl, ann, tab, cancel) = with_ann_before_bob(32)
    tab.set_network(:offline)
    expect cancel.send().status() == 200
    tab.click("Start this order")
    tab.set_network(:ok)
    wait(15s)
    expect owl.knocks(ann) == ["06:50 on_time"] and says(tab, look_again)

    tab.click("Start this order")
    expect tab.has_text(css("dialog"), "You'd knock 12 min sooner")
  })
}

test "it's saved if it's just five minutes early" with scenarios, test_tabs {
  play(() => {
    (owl, ann, tab, cancel) = with_ann_before_bob(32)
    tab.set_network(:offline)
    expect cancel.send().status() == 200
    wait(7m)
    tab.click("Start this order")
    tab.set_network(:ok)
    wait(15s)
    expect owl.knocks(ann) == ["06:45 started"]
  })
}

test "agreeing to ten minutes early isn't agreeing to 22" with scenarios, test_tabs {
  (is_cancelled, outcome) = each((true, "06:50 on_time"), (false, "06:28 started"))
  play(() => {
    (owl, ann, tab, cancel) = with_ann_before_bob(22)
    tab.click("Start this order")
    expect tab.has_text(css("dialog"), "You'd knock 10 min sooner")
    tab.set_network(:offline)
    tab.click("Start it now")
    if is_cancelled { expect cancel.send().status() == 200 }
    tab.set_network(:ok)
    wait(15s)
    expect owl.knocks(ann) == [outcome] and says(tab, look_again) == is_cancelled
  })
}

// ## Flagging other orders
// The warnings themselves are tested in warnings.tests.

test "a held-up Put back is refused if it would now take someone's knock"
    with scenarios, test_tabs {
  play(() => {
    ((owl, ids), di) = (with_cleveland_full(), joined("di"))
    owl.call_off(ids[0])
    tab = owl.open_queue()
    tab.click("Finished (1)")
    tab.set_network(:late_request(10s))
    tab.click("Put back 1")
    expect tab.count(css("dialog")) == 0
    _ = owl.order(di, "Cleveland", 20, "4")
    tab.set_network(:ok)
    wait(11s)
    expect owl.lines() == while_1_is_called_off
    expect tab.screen().contains("Look at the queue again")

    tab.click("Put back 1")
    expect tab.has_text(css("dialog"), "Compartment 4 would lose its knock.")
  })
}

test "a press is refused if it would flag another order than the one that was named"
    with scenarios, test_tabs {
  (button, answer) = each(("Put back 1", "Put it back"), ("Start E", "Start it now"))
  play(() => {
    ((owl, ids), di) = (with_cleveland_full(), joined("di"))
    owl.call_off(ids[0])
    (_, named) = (owl.order(di, "Erie", 20, "E"), owl.order(di, "Cleveland", 20, "4"))
    wait(1h)
    tab = owl.open_queue()
    tab.click("Finished (1)")
    tab.click(button)
    owl.cancel(di, named)
    _ = owl.order(di, "Cleveland", 20, "5")
    wait(5s)
    expect tab.has_text(css("dialog"), "Compartment 4 would lose its knock.")
    tab.click(answer)
    expect tab.screen().contains("Look at the queue again")
    expect owl.lines()
      == ["5 05:06 early", "1 never called_off", "3 05:12 late", "2 05:18 late", "E 07:00 on_time"]
  })
}

// ## Other presses

test "a second order can't be started while one is in hand" with scenarios, test_tabs {
  play(() => {
    (owl, _, _) = with_anns_order()
    _ = owl.order(joined("bob"), "Buffalo", 45, "8")
    wait(164m)
    tab = owl.open_queue()
    for button in ["Start this order", "Start 8", "Start it now"] { tab.click(button) }
    expect says(tab, "Another tray is already on its way. Finish that one first.")
    expect owl.lines() == ["7 06:50 started", "8 08:00 on_time"]
    expect tab.texts(css(".in-hand dd")) == ["7", "06:50"] and waiting_lines(tab) == ["08:00, 8"]
  })
}

test "a held-up Call off doesn't undo another steward's Put back" with scenarios, test_tabs {
  play(() => {
    (owl, ann, id) = with_anns_order()
    tab = owl.open_queue()
    tab.click("Call off 7")
    tab.set_network(:late_request(10s))
    tab.click("Call it off")
    owl.call_off(id)
    owl.put_back(id)
    wait(15s)
    expect owl.knocks(ann) == ["06:50 on_time"] and says(tab, look_again)

    tab.click("Call off 7")
    tab.click("Call it off")
    expect owl.knocks(ann) == ["never called_off"]
  })
}

test "a held-up Mark served doesn't finish an order that has been started again"
    with scenarios, test_tabs {
  play(() => {
    (owl, ann, id) = with_anns_order()
    tab = open_queue_for(:mark_served, owl, id)
    tab.set_network(:late_request(10s))
    tab.click("Mark served")
    owl.put_back(id)
    owl.start(id)
    wait(15s)
    expect owl.knocks(ann) == ["06:40 started"] and says(tab, look_again)
  })
}

// Takes the order to `place` by another steward's presses. If it's there already, it goes round.
fn press_elsewhere(owl: Aboard, id: Str, place: Place) {
  if place_of(owl, id) is :waiting | :flagged { owl.call_off(id) }
  owl.put_back(id)
  if place is :in_hand | :served { owl.start(id) }
  if place is :served { owl.serve(id) }
  if place is :called_off { owl.call_off(id) }
}

test "no held-up press is saved after a newer one, wherever that left the order"
    with scenarios, test_tabs {
  set_time_limit(5m)
  (button, place) = (each(Button.all), each(Place.waiting, :in_hand, :served, :called_off))
  play(() => {
    (owl, _, id) = with_anns_order()
    tab = open_queue_for(button, owl, id)
    tab.set_network(:late_request(10s))
    tab.click(button.label)
    agree(tab)
    press_elsewhere(owl, id, place)
    newer = owl.ticket(id)
    wait(15s)
    expect owl.ticket(id) == newer and says(tab, look_again)
  })
}

test "presses that the screen has caught up with stop no button" with scenarios, test_tabs {
  set_time_limit(3m)
  button = each(Button.all)
  play(() => {
    (owl, _, id) = with_anns_order()
    tab = open_queue_for(button, owl, id)
    tab.set_network(:offline)
    press_elsewhere(owl, id, button.from)
    tab.set_network(:ok)
    wait(15s)
    tab.click(button.label)
    agree(tab)
    expect place_of(owl, id) == button.to
  })
}

// ## Races

test "of two orders that are started at once, only one is" with scenarios {
  play(() => {
    (owl, ann) = (set_up_train(), joined("ann"))
    starts = ["Erie", "Buffalo"].map(it => owl.card(owl.order(ann, it, 30)).start())
    replies = simulate(only: [], () => tasks.map_index(2, i => owl.steward.post_call(starts[i])))
    expect replies.count(it => it.status() == 200) == 1
    expect replies.count(it => it.contains("already on its way")) == 1
  })
}

test "of three presses that are made at once from the same screen, only one is saved"
    with scenarios {
  play(() => {
    (owl, ann) = (set_up_train(), joined("ann"))
    id = owl.order(ann, "Erie", 30)
    owl.start(id)
    card = owl.card(id)
    made = [card.serve(), card.put_back(), card.put_back()]
    replies = simulate(only: [], () => tasks.map_index(3, i => owl.steward.post_call(made[i])))
    expect replies.count(it => it.status() == 200) == 1
    expect replies.count(it => it.contains("Look at the queue again")) == 2
  })
}

test "if a start races with a cancellation, exactly one of them happens" with scenarios {
  play(() => {
    (owl, ann) = (set_up_train(), joined("ann"))
    id = owl.order(ann, "Erie", 30)
    racers = [(copy owl.steward, owl.card(id).start()), (copy ann, owl.cancelling(id))]
    worked = simulate(
      only: [],
      () => tasks.map_index(2, i => racers[i].0.post_call(racers[i].1).status() == 200),
    )
    expect worked[0] != worked[1] and owl.knocks(ann).is_empty() == worked[1]
  })
}

test "if Put back races with an order for the last turn, exactly one of them happens"
    with scenarios {
  play(() => {
    (owl, ann) = (set_up_train(), joined("ann"))
    ids = List.filled_by(3, _ => owl.order(owl.steward, "Cleveland", 20))
    owl.call_off(ids[0])
    putting_back = owl.card(ids[0]).put_back()
    placing = Server.orders.place(owl.code, owl.choice("Cleveland", 20))
    replies = simulate(only: [], () => tasks.map_index(2, i => if i == 0 {
      owl.steward.post_call(putting_back)
    } else {
      ann.post_call(placing)
    }))

    expect replies.count(it => it.status() == 200) == 1
    expect not owl.queue().any(it => it.status is :out_of_time)
  })
}
