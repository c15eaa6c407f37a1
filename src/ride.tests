// What a passenger does and sees on the page.
import calls { Seen }
import test_tabs { becomes_true, BrowserTab, css, wait }
import server/scenarios
import ./aboard { set_up_train }
import ./account { joined, signed_in }
import ./main { play }
import ./menu
import ./train { TrayDetails }
import ./trains { night_owl }

fn knock_times(tab: BrowserTab) -> List<Text> { tab.texts(css(".knock-time")) }
fn orders_shown(tab: BrowserTab) -> List<Text> { tab.texts(css(".knock-order strong")) }
fn buttons(tab: BrowserTab) -> List<Text> { tab.texts(css("main button")) }
fn counts(tab: BrowserTab) -> List<Text> { tab.texts(css(".stepper output")) }

test "a passenger finds their train, orders, changes their mind and cancels"
    with scenarios, test_tabs {
  play(() => {
    (owl, tab) = (set_up_train(), joined("ann").open_tab("/"))
    tab.type("Boarding code", "nope")
    tab.click("See the menu")
    expect tab.is_visible("No train has that boarding code. Check it against your card.")
    tab.type("Boarding code", owl.code.lower_ascii().replace("-", " "))
    tab.click("See the menu")

    tab.type("Getting off at", owl.stop("Cleveland"))
    expect tab.has_text(css(".preview"), "We can't knock before 05:06")
    tab.type("Getting off at", owl.stop("Buffalo"))
    tab.type("Compartment", "21")
    tab.click("Order breakfast")
    expect tab.is_visible("Choose from 1 to 4 trays.")
    tab.click("Add Omelet")
    expect tab.texts(css(".preview")) == [
      "We'll aim to knock at 08:00, or earlier if we're busy. If the train runs late, you sleep longer.",
    ]
    tab.click("Order breakfast")
    expect knock_times(tab) == ["08:00"] and tab.is_visible("Compartment 21 · Buffalo at 08:45")
    expect tab.is_visible("in 4 h")
    expect tab.is_visible("Just as you asked. You'll have 45 min before Buffalo.")
    expect tab.has_text(css(".route .marked"), "Buffalo")

    tab.visit("/")
    expect tab.is_visible("1 tray ordered")
    tab.click("Night Owl")
    tab.click("Change 1 × Omelet")
    tab.click("1 h 30 min")
    tab.click("Save changes")
    expect knock_times(tab) == ["07:15"]
    tab.click("Cancel 1 × Omelet")
    tab.click("Cancel the order")
    expect knock_times(tab).is_empty() and tab.is_visible("Order breakfast")
  })
}

test "an open page follows a delay, and shows nothing of the order that it clashes with"
    with scenarios, test_tabs {
  play(() => {
    (owl, bo) = (set_up_train(), joined("bo"))
    _ = owl.order(joined("ann"), "Erie", 30, "Royal Suite")
    _ = owl.order(bo, "Erie", 30)
    tab = owl.open_ride(bo)
    expect knock_times(tab) == ["06:44"]
    expect tab.texts(css(".why")) == [
      "That's 6 min earlier than you asked, so that everyone can be served. You'll have 36 min before Erie.",
    ]
    owl.delay("Cleveland", 50)
    expect becomes_true(5s, () => knock_times(tab) == ["07:34"])
    expect not tab.received_text().contains("Royal Suite")
  })
}

test "a separate order starts from the first, and is ordered once whatever the network does"
    with scenarios, test_tabs {
  play(() => {
    (owl, ann) = (set_up_train(), joined("ann"))
    _ = owl.order(ann, "Erie", 30)
    tab = owl.open_ride(ann)
    tab.click("Place a separate order")
    tab.click("Add Omelet")
    tab.set_network(each(:lost_request(1), :lost_reply(1)))
    tab.click("Order breakfast")
    wait(45s)
    expect knock_times(tab) == ["06:50", "06:44"]
  })
}

test "a family's trays are chosen in one form, and shown on one card" with scenarios, test_tabs {
  play(() => {
    owl = set_up_train()
    tab = owl.open_ride(joined("ann"))
    expect counts(tab) == ["0", "0"] and tab.is_disabled("Remove Omelet")
    for name in ["Omelet", "Continental", "Omelet", "Continental"] { tab.click("Add {name}") }
    expect counts(tab) == ["2", "2"] and tab.is_disabled("Add Omelet")
    tab.type("Getting off at", owl.stop("Buffalo"))
    tab.type("Compartment", "21")
    tab.click("Order breakfast")
    expect knock_times(tab) == ["08:00"] and orders_shown(tab) == ["2 × Continental, 2 × Omelet"]
    expect not tab.is_visible("Add to this order") and not tab.is_visible("Place another order")

    tab.click("Change 2 × Continental, 2 × Omelet")
    for _ in 0..2 { tab.click("Remove Continental") }
    for _ in 0..2 { tab.click("Remove Omelet") }
    tab.click("Save changes")
    expect tab.is_visible("Choose from 1 to 4 trays.")
    for _ in 0..3 { tab.click("Add Omelet") }
    expect not tab.is_visible("Choose from 1 to 4 trays.")
    tab.click("Save changes")
    expect orders_shown(tab) == ["3 × Omelet"]
    tab.visit("/")
    expect tab.is_visible("3 trays ordered")
  })
}

test "a passenger is offered adding to a waiting order first, and may keep what has sold out"
    with scenarios, test_tabs {
  play(() => {
    (owl, ann) = (set_up_train(), joined("ann"))
    _ = owl.order_trays(ann, "CCO", "Buffalo", 45)
    tab = owl.open_ride(ann)
    expect buttons(tab) == ["Change", "Cancel", "Add to this order", "Place a separate order"]
    tab.click("Place a separate order")
    for _ in 0..2 { tab.click("Add Continental") }
    tab.click("Order breakfast")
    expect tab.is_visible("You can order up to 4 trays. For more, ask the steward.")
    tab.click("Close")

    owl.steward.send(Server.menu.set_sold_out(owl.code, owl.tray("Omelet"), true))
    wait(5s)
    tab.click("Add to this order")
    expect counts(tab) == ["2", "1"] and tab.is_disabled("Add Omelet")
    for button in ["Remove Omelet", "Add Omelet", "Add Continental", "Save changes"] {
      tab.click(button)
    }

    expect knock_times(tab) == ["08:00"] and orders_shown(tab) == ["3 × Continental, 1 × Omelet"]
  })
}

test "a steward is offered another order however many trays they have" with scenarios, test_tabs {
  play(() => {
    owl = set_up_train()
    for letters in ["CCCC", "O"] { _ = owl.order_trays(owl.steward, letters, "Erie", 30) }
    tab = owl.open_ride(owl.steward)
    expect tab.count(css(".knock-more")) == 1 and tab.is_visible("Place a separate order")
  })
}

test "a family is told how many trays there's time for, and the form stays filled in"
    with scenarios, test_tabs {
  play(() => {
    (owl, ann) = (set_up_train(), joined("ann"))
    _ = owl.order_trays(ann, "CCC", "Cleveland", 20)
    tab = owl.open_ride(joined("bob"))
    for name in ["Continental", "Omelet", "Omelet", "Omelet"] { tab.click("Add {name}") }
    tab.type("Getting off at", owl.stop("Cleveland"))
    tab.type("Compartment", "21")
    tab.click("20 min")
    expect tab.has_text(css(".preview"), "We can't knock before 05:12")
    tab.click("Order breakfast")
    expect tab.has_text(css("form"), "There's time for 3 trays.") and counts(tab) == ["1", "3"]
    tab.click("Remove Omelet")
    tab.click("Order breakfast")
    expect knock_times(tab) == ["05:10"] and tab.is_visible("Compartment 21 · Cleveland at 05:30")

    tab.click("Add to this order")
    tab.click("Add Continental")
    tab.click("Save changes")
    expect tab.has_text(css("form"), "There's time for 3 trays.") and counts(tab) == ["2", "2"]
    expect orders_shown(tab) == ["1 × Continental, 2 × Omelet"]
  })
}

test "a half-filled first order comes back after a reload, and is gone once it's placed"
    with scenarios, test_tabs {
  play(() => {
    owl = set_up_train()
    tab = owl.open_ride(joined("ann"))
    for _ in 0..2 { tab.click("Add Omelet") }
    tab.type("Getting off at", owl.stop("Erie"))
    tab.type("Compartment", "21")
    wait(3s)
    tab.reload()
    tab.click("Order breakfast")
    expect orders_shown(tab) == ["2 × Omelet"] and tab.is_visible("Compartment 21 · Erie at 07:20")
    tab.click("Cancel 2 × Omelet")
    tab.click("Cancel the order")
    expect counts(tab) == ["0", "0"]
  })
}

test "a tray that leaves the menu leaves a form that had it" with scenarios, test_tabs {
  play(() => {
    owl = set_up_train()
    tab = owl.open_ride(joined("ann"))
    for name in ["Continental", "Omelet"] { tab.click("Add {name}") }
    tab.type("Getting off at", owl.stop("Erie"))
    tab.type("Compartment", "21")
    omelet = Seen.of(TrayDetails { name: "Omelet" })
    owl.steward.send(Server.menu.remove(owl.code, owl.tray("Omelet"), omelet))
    expect becomes_true(5s, () => counts(tab) == ["1"])
    tab.click("Order breakfast")
    expect orders_shown(tab) == ["1 × Continental"]
  })
}

test "a latecomer is told which time to choose, and the form stays filled in"
    with scenarios, test_tabs {
  play(() => {
    (owl, ann) = (set_up_train(), joined("ann"))
    _ = owl.order(ann, "Erie", 45)
    wait(149m)
    tab = owl.open_ride(joined("bo"))
    refusal = "Sorry, we can't promise that time. Choose 30 min before your stop."
    tab.click("Add Omelet")
    tab.type("Getting off at", owl.stop("Erie"))
    tab.type("Compartment", "21")
    tab.click("1 h 30 min")
    tab.click("Order breakfast")
    expect tab.is_visible(refusal) and tab.is_checked("1 h 30 min")
    tab.click("30 min")
    tab.click("Order breakfast")
    expect knock_times(tab) == ["06:50"] and tab.is_visible("Compartment 21 · Erie at 07:20")

    tab.click("Change 1 × Omelet")
    tab.click("1 h")
    tab.click("Save changes")
    expect tab.is_visible(refusal) and tab.is_checked("1 h")
    expect knock_times(tab) == ["06:50"] and owl.knocks(ann) == ["06:35 on_time"]
  })
}

test "a passenger is told when their order is late, and when it can't come"
    with scenarios, test_tabs {
  play(() => {
    (owl, ann) = (set_up_train(), joined("ann"))
    _ = owl.order(ann, "Cleveland", 20)
    wait(74m)
    tab = owl.open_ride(ann)
    expect tab.is_visible(
      "Sorry, that's 10 min later than you asked. You'll have 10 min before Cleveland."
    )
    wait(65s)
    expect tab.is_visible("We can't reach you in time") and knock_times(tab).is_empty()
  })
}

test "a started order keeps its time through a delay, and can't be changed"
    with scenarios, test_tabs {
  play(() => {
    (owl, ann) = (set_up_train(), joined("ann"))
    id = owl.order(ann, "Cleveland", 20)
    wait(64m)
    tab = owl.open_ride(ann)
    owl.start(id)
    owl.delay("Cleveland", 40)
    expect becomes_true(5s, () => tab.is_visible("Compartment 12 · Cleveland at 06:10"))
    expect tab.is_visible("Your tray is on its way") and knock_times(tab) == ["05:10"]
    expect tab.count(css(".knock button")) == 0
    owl.serve(id)
    expect becomes_true(5s, () => tab.is_visible("Enjoy your breakfast."))
  })
}

test "a flagged order that's started anyway is to be taken along" with scenarios, test_tabs {
  play(() => {
    (owl, ann) = (set_up_train(), joined("ann"))
    id = owl.order(ann, "Cleveland", 20)
    wait(80m)
    tab = owl.open_ride(ann)
    expect tab.is_visible("We can't reach you in time")
    expect buttons(tab) == ["Change", "Cancel", "Place another order"]
    owl.start(id)
    expect becomes_true(5s, () => tab.is_visible("Your tray is on its way"))
    expect knock_times(tab) == ["05:26"] and buttons(tab) == ["Place another order"]
    expect tab.texts(css(".why"))
      == ["There won't be much time before Cleveland, so be ready to take it with you."]
  })
}

test "a passenger whose order is called off is told not to wait, and may order again"
    with scenarios, test_tabs {
  play(() => {
    (owl, ann) = (set_up_train(), joined("ann"))
    id = owl.order_trays(ann, "CCCC", "Erie", 30)
    owl.call_off(id)
    tab = owl.open_ride(ann)
    expect tab.is_visible("This order was called off")
    expect tab.texts(css(".why"))
      == ["Sorry, the dining car won't be bringing this order. Don't wait for a knock."]
    expect buttons(tab) == ["Place another order"] and tab.count(css(".route .marked")) == 0
    expect owl.cancel(ann, id) fails e and e.message == "The dining car has called off this order."
  })
}

test "a station leaves an open form once there's no time to eat before it"
    with scenarios, test_tabs {
  play(() => {
    (owl, ann) = (set_up_train(), joined("ann"))
    wait(74m)
    tab = owl.open_ride(ann)
    expect tab.texts(css("option"))
      == ["Choose a station", "Cleveland, 05:30", "Erie, 07:20", "Buffalo, 08:45"]
    wait(1m)
    expect becomes_true(5s, () => tab.has_text(css(".train-time"), "05:15"))
    expect tab.texts(css("option")) == ["Choose a station", "Erie, 07:20", "Buffalo, 08:45"]
  })
}

test "once everything has sold out, neither a passenger nor a steward gets a form"
    with scenarios, test_tabs {
  play(() => {
    owl = set_up_train()
    for name in ["Continental", "Omelet"] {
      owl.steward.send(Server.menu.set_sold_out(owl.code, owl.tray(name), true))
    }

    (anns, stewards) = (owl.open_ride(joined("ann")), owl.open_queue())
    stewards.click("Take an order")
    for tab in [anns, stewards] {
      expect tab.is_visible("Sorry, everything has sold out.") and tab.count(css("form")) == 0
    }

    expect stewards.texts(css("dialog button")) == ["Close"]
  })
}

test "a passenger is told why there's nothing to order" with scenarios, test_tabs {
  play(() => {
    (owl, ann) = (set_up_train(), joined("ann"))
    bare = signed_in("admin").send(Server.trains.add(night_owl()))
    wait(5h)
    expect ann.open_tab("/ride/{bare}").has_text(css(".empty"), "still setting up")
    expect owl.open_ride(ann).is_visible("Breakfast is over on this train.")
  })
}
