// What becomes of a steward's press when the queue changes before it, or while it's on its way.
import calls { Edit }
import test_tabs { BrowserTab, css, wait }
import server/scenarios { TestClient }
import ./aboard { Aboard, set_up_train }
import ./account { joined }
import ./main { play }
import ./timetable { Delay }
import ./stops { stop_at }
import ./orders
import ./order { Choice }

fn open_queue(owl: Aboard) -> BrowserTab { owl.steward.open_tab("/trains/{owl.code}") }

fn says(tab: BrowserTab, words: Str) -> Bool { tab.count(css("#notices"), showing: words) > 0 }

// Ann has ordered for Erie 30, in 7. Returns her order's id too.
fn with_anns_order() -> (Aboard, TestClient, Text) {
  (owl, ann) = (set_up_train(), joined("ann"))
  id = owl.order(ann, "Erie", 30, "7")
  (owl, ann, id)
}

// Where compartment 7's order is. One that's flagged is waiting too.
type Place = waiting | flagged | in_hand | served | called_off

fn place_of(owl: Aboard, id: Str) -> Place {
  match owl.ticket(id).status {
    :on_time | :early | :late => :waiting
    :out_of_time => :flagged
    :started | :rushed => :in_hand
    :served => :served
    :called_off => :called_off
  }
}

// Each button that the queue can have for that order.
table Button          | label: Str         | from: Place | to: Place {
  start_next          | "Start this order" | :waiting    | :in_hand
  start_listed        | "Start 7"          | :waiting    | :in_hand
  start_flagged       | "Start 7 anyway"   | :flagged    | :in_hand
  call_off            | "Call off 7"       | :waiting    | :called_off
  call_off_flagged    | "Call off 7"       | :flagged    | :called_off
  mark_served         | "Mark served"      | :in_hand    | :served
  put_back_in_hand    | "Put back 7"       | :in_hand    | :waiting
  put_back_served     | "Put back 7"       | :served     | :waiting
  put_back_called_off | "Put back 7"       | :called_off | :waiting
}

// Takes a waiting order to where `button` is shown, and opens the queue. It's 06:34, or 07:20 if
// the order is to be flagged.
fn open_queue_for(button: Button, owl: Aboard, id: Str) -> BrowserTab {
  wait(if button.from is :flagged { 200m } else { 154m })
  if button.from is :in_hand | :served { owl.start(id) }
  if button.from is :served { owl.serve(id) }
  if button.from is :called_off { owl.call_off(id) }

  tab = open_queue(owl)
  if button.from is :served | :called_off { tab.click("Finished (1)") }
  tab
}

// Says yes, if a question is open.
fn agree(tab: BrowserTab) {
  for answer in ["Start it now", "Call it off"] {
    if tab.is_visible(answer) { tab.click(answer) }
  }
}

// ## Delays

test "twenty minutes after a delay from another device, the first press works"
    with scenarios, test_tabs {
  set_time_limit(2m)
  (buttons, outcome): (List<Text>, Text) = each(
    (["Start this order"], "07:10 started"),
    (["Call off 7", "Call it off"], "never called_off"),
  )
  play(() => {
    (owl, ann, _) = with_anns_order()
    wait(163m)
    tab = open_queue(owl)
    wait(1m)
    owl.delay("Erie", 20)
    wait(20m)
    expect tab.texts(css(".next-tray dd")) == ["7", "07:10"]
    for button in buttons { tab.click(button) }
    expect owl.knocks(ann) == [outcome]
  })
}

test "a delay that comes while the attendant is being asked stops the start"
    with scenarios, test_tabs {
  play(() => {
    (owl, ann, _) = with_anns_order()
    wait(154m)
    tab = open_queue(owl)
    tab.click("Start this order")
    expect tab.has_text(css("dialog"), "Wake compartment 7 early?")
    owl.delay("Erie", 20)
    wait(5s)
    tab.click("Start it now")
    expect owl.knocks(ann) == ["07:10 on_time"] and says(tab, "changed")
  })
}

test "a delay that the screen shows stops no button" with scenarios, test_tabs {
  set_time_limit(3m)
  button = each(Button.all)
  (was, minutes): (Delay, Delay) = each((0, 10), (10, 0))
  play(() => {
    (owl, _, id) = with_anns_order()
    owl.delay("Erie", was)
    tab = open_queue_for(button, owl, id)
    owl.delay("Erie", minutes)
    wait(5s)
    tab.click(button.label)
    agree(tab)
    expect place_of(owl, id) == button.to
  })
}

test "nor does one that leaves the order in hand time to be eaten" with scenarios, test_tabs {
  button = each(Button.mark_served, :put_back_in_hand)
  play(() => {
    (owl, _, id) = with_anns_order()
    wait(186m)
    owl.start(id)
    tab = open_queue(owl)
    expect tab.has_text(css(".next-tray"), "pack it to go")
    owl.delay("Erie", 20)
    wait(5s)
    expect not tab.has_text(css(".next-tray"), "pack it to go")
    tab.click(button.label)
    expect place_of(owl, id) == button.to
  })
}

// Bob's order is wanted when Ann's is, so hers is at 06:44. A delay from Erie moves them both, and
// one from Buffalo lets hers come later. Neither is moved by one from Rochester.
test "a delay after the press stops it just when it moves the order" with scenarios, test_tabs {
  set_time_limit(3m)
  button = each(Button.start_next, :start_listed, :call_off)
  (station, is_asking) = (each("Erie", "Buffalo", "Rochester"), each(true, false))
  play(() => {
    (owl, ann) = (set_up_train(), joined("ann"))
    owl.steward.send(Server.stops.add(owl.code, stop_at("Rochester", "09:50")))
    _ = owl.order(joined("bob"), "Buffalo", 115, "8")
    id = owl.order(ann, "Erie", 30, "7")
    wait(152m)
    tab = open_queue(owl)
    tab.click(button.label)
    if not is_asking {
      tab.set_network(:late_request(10s))
      agree(tab)
    }

    owl.delay(station, 2)
    wait(15s)
    agree(tab)
    is_moved = station != "Rochester"
    expect place_of(owl, id) == if is_moved { button.from } else { button.to }
    expect says(tab, "changed") == is_moved
  })
}

test "a change to what the passenger chose stops one press, even once the screen shows it"
    with scenarios, test_tabs {
  set_time_limit(3m)
  (button, is_asking) = (each(Button.start_next, :start_listed, :call_off), each(true, false))
  play(() => {
    (owl, ann, id) = with_anns_order()
    (tab, was) = (open_queue_for(button, owl, id), owl.ticket(id).choice)
    if is_asking { tab.click(button.label) }
    _ = ann.send(Server.orders.change(owl.code, id, Edit.of(was, Choice {
      ..was,
      note: "No nuts",
    })))

    wait(5s)
    if not is_asking { tab.click(button.label) }
    agree(tab)
    expect place_of(owl, id) == button.from and says(tab, "changed")

    tab.click(button.label)
    agree(tab)
    expect place_of(owl, id) == button.to
  })
}
