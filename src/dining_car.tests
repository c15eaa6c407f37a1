// What a steward does and sees in the queue on the page.
import test_tabs { becomes_true, BrowserTab, css, wait }
import server/scenarios
import ./aboard { set_up_train, waiting_lines, with_three_orders }
import ./account { joined }
import ./main { play }

test "the queue rearranges itself when the train runs late" with scenarios, test_tabs {
  play(() => {
    owl = with_three_orders()
    tab = owl.open_queue()
    expect waiting_lines(tab) == ["05:10, C", "06:44, A", "06:50, B"]
    expect tab.texts(css(".queue .badge")) == ["1 min early"]
    expect tab.is_visible("Next: start in 1 h 4 min") and tab.is_visible("Waiting (3)")
    expect tab.texts(css(".tally strong")) == ["3", "0"]

    owl.delay("Buffalo", 25)
    expect becomes_true(5s, () => waiting_lines(tab) == ["05:10, C", "06:50, B", "07:10, A"])
    expect tab.texts(css(".queue small.time")) == ["05:30", "07:20", "09:10"]
    expect tab.count(css(".queue .badge")) == 0
  })
}

test "the attendant serves an order, and is asked before waking someone early"
    with scenarios, test_tabs {
  play(() => {
    owl = with_three_orders()
    wait(64m)
    tab = owl.open_queue()
    expect tab.is_visible("Next: start now")
    tab.click("Start this order")
    expect tab.is_visible("In hand") and tab.texts(css(".next-trip dd")) == ["C", "05:10"]
    expect tab.texts(css(".tally strong")) == ["2", "0"]
    wait(1s)
    tab.click("Mark served")
    tab.click("Finished (1)")
    expect tab.is_visible("Served at 05:04")

    tab.click("Start this order")
    expect tab.has_text(css("dialog"), "You'd knock 1 h 34 min sooner")
    tab.click("Start it now")
    expect tab.texts(css(".next-trip dd")) == ["A", "05:10"]
    wait(1s)
    tab.click("Put back A")
    expect waiting_lines(tab) == ["06:44, A", "06:50, B"]
  })
}

test "once the last order is served, the queue says so, and it can't be canceled"
    with scenarios, test_tabs {
  play(() => {
    (owl, ann) = (set_up_train(), joined("ann"))
    id = owl.order(ann, "Erie", 30)
    wait(164m)
    owl.start(id)
    wait(6m)
    owl.serve(id)
    tab = owl.open_queue()
    expect tab.is_visible("That's every tray. Time for your own coffee.")
    expect tab.count(css(".timeline")) == 0 and owl.knocks(ann) == ["06:50 served"]
    expect owl.cancel(ann, id) fails e and e.message == "Your order has already been served."
  })
}

test "an attendant who has fallen behind sees what's late and what's too late"
    with scenarios, test_tabs {
  play(() => {
    owl = with_three_orders()
    wait(165m)
    tab = owl.open_queue()
    expect tab.is_visible("1 tray can't be served in time")
    expect tab.texts(css(".flagged strong")) == ["Compartment C · 1 × Continental"]
    expect waiting_lines(tab) == ["06:51, A", "06:57, B"]
    expect tab.texts(css(".queue .badge")) == ["6 min late", "7 min late"]
    tab.click("Call off C")
    tab.click("Call it off")
    expect tab.count(css(".flagged")) == 0 and tab.is_visible("Finished (1)")
  })
}

test "a flagged order that's started anyway is to be packed to go" with scenarios, test_tabs {
  play(() => {
    owl = with_three_orders()
    wait(80m)
    tab = owl.open_queue()
    tab.click("Start C anyway")
    expect tab.texts(css(".next-trip dd")) == ["C", "05:26"]
    expect tab.has_text(css(".next-trip"), "pack it to go")
  })
}

fn tray_cells(tab: BrowserTab) -> List<Text> { tab.texts(css(".queue .trays")) }

test "an order is one line in the queue, and what's still to make goes by trays"
    with scenarios, test_tabs {
  play(() => {
    owl = set_up_train()
    _ = owl.order_trays(joined("ann"), "CCOO", "Buffalo", 45, "A")
    bobs = owl.order(joined("bob"), "Buffalo", 45, "B")
    tab = owl.open_queue()
    expect waiting_lines(tab) == ["07:48, B", "08:00, A"]
    expect tray_cells(tab) == ["1 × Continental", "2 × Continental, 2 × Omelet"]
    expect tab.texts(css(".tally strong")) == ["3", "2"]
      and tab.is_visible("Next: start in 3 h 42 min")

    owl.call_off(bobs)
    expect becomes_true(5s, () => tab.is_visible("Next: start in 3 h 48 min"))
    expect tab.texts(css(".next-order strong")) == ["2 × Continental, 2 × Omelet"]
  })
}

test "the count of those that can't be served goes by trays" with scenarios, test_tabs {
  play(() => {
    (owl, bob) = (set_up_train(), joined("bob"))
    _ = owl.order_trays(joined("ann"), "CCC", "Cleveland", 20, "A")
    id = owl.order_trays(bob, "COO", "Cleveland", 20, "B")
    wait(61m)
    tab = owl.open_queue()
    expect tab.is_visible("3 trays can't be served in time") and waiting_lines(tab) == ["05:11, A"]
    expect tab.texts(css(".flagged strong")) == ["Compartment B · 1 × Continental, 2 × Omelet"]
    expect tab.texts(css(".tally strong")) == ["3", "0"]
    owl.change_trays(bob, id, "CO")
    expect becomes_true(5s, () => waiting_lines(tab) == ["05:09, B", "05:19, A"])
  })
}

test "a steward takes an order for someone who has no phone" with scenarios, test_tabs {
  play(() => {
    owl = set_up_train()
    tab = owl.open_queue()
    expect tab.has_text(css(".empty"), "No orders yet")
    tab.click("Take an order")
    tab.click("Add Omelet")
    tab.type("Getting off at", owl.stop("Erie"))
    tab.type("Compartment", "7")
    tab.type("Note for the kitchen (optional)", "No nuts")
    tab.click("Order breakfast")
    expect waiting_lines(tab) == ["06:35, 7"] and tab.texts(css(".tally strong")) == ["0", "1"]
    expect tab.texts(css(".next-trip .note")) == ["No nuts"]
  })
}

test "an order that a steward took says so, wherever a name is shown" with scenarios, test_tabs {
  (is_taken, name) = each((true, "Taken by Admin"), (false, "ann"))
  play(() => {
    owl = set_up_train()
    orderer = if is_taken { copy owl.steward } else { joined("ann") }
    for station in ["Cleveland", "Erie"] { _ = owl.order(orderer, station, 20) }
    wait(90m)
    tab = owl.open_queue()
    expect tab.texts(css(".next-order small")) == ["{name} · Erie at 07:20"]
    expect tab.texts(css(".flagged small")) == ["{name} · Cleveland at 05:30"]
    expect tab.texts(css(".queue .compartment + small")) == [name]
  })
}
