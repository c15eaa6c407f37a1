// What a passenger does and sees on the page.
import test_tabs { becomes_true, BrowserTab, css, wait }
import server/scenarios
import ./aboard { set_up_train }
import ./account { joined, signed_in }
import ./main { play }
import ./trains { night_owl }

fn knock_times(tab: BrowserTab) -> List<Text> { tab.texts(css(".knock-time")) }

test "a passenger finds their train, orders, changes their mind and cancels"
    with scenarios, test_tabs {
  play(() => {
    (owl, tab) = (set_up_train(), joined("ann").open_tab("/"))
    tab.type("Boarding code", "nope")
    tab.click("See the menu")
    expect tab.is_visible("No train has that boarding code. Check it against your card.")
    tab.type("Boarding code", owl.code.lower_ascii().replace("-", " "))
    tab.click("See the menu")

    tab.type("Getting off at", owl.stop("Cleveland"))
    expect tab.has_text(css(".preview"), "We can't knock before 05:06")
    tab.type("Getting off at", owl.stop("Buffalo"))
    tab.type("Compartment", "21")
    tab.click("Order breakfast")
    expect tab.is_visible("Choose from 1 to 4 trays.")
    tab.click("Omelet")
    expect tab.has_text(css(".preview"), "knock at 08:00")
    tab.click("Order breakfast")
    expect knock_times(tab) == ["08:00"] and tab.is_visible("Compartment 21 · Buffalo at 08:45")
    expect tab.is_visible("in 4 h")
    expect tab.is_visible("Just as you asked. You'll have 45 min before Buffalo.")
    expect tab.has_text(css(".route .marked"), "Buffalo")

    tab.visit("/")
    expect tab.is_visible("1 tray ordered")
    tab.click("Night Owl")
    tab.click("Change 1 × Omelet")
    tab.click("1 h 30 min")
    tab.click("Save changes")
    expect knock_times(tab) == ["07:15"]
    tab.click("Cancel 1 × Omelet")
    tab.click("Cancel the order")
    expect knock_times(tab).is_empty() and tab.is_visible("Order breakfast")
  })
}

test "an open page follows a delay, and shows nothing of the tray that it clashes with"
    with scenarios, test_tabs {
  play(() => {
    (owl, bo) = (set_up_train(), joined("bo"))
    _ = owl.order(joined("ann"), "Erie", 30, "Royal Suite")
    _ = owl.order(bo, "Erie", 30)
    tab = bo.open_tab("/ride/{owl.code}")
    expect knock_times(tab) == ["06:44"]
    expect tab.texts(css(".why")) == [
      "That's 6 min earlier than you asked, so that everyone can be served. You'll have 36 min before Erie.",
    ]
    owl.delay("Cleveland", 50)
    expect becomes_true(5s, () => knock_times(tab) == ["07:34"])
    expect not tab.received_text().contains("Royal Suite")
  })
}

test "a second tray starts from the first, and is ordered once whatever the network does"
    with scenarios, test_tabs {
  play(() => {
    (owl, ann) = (set_up_train(), joined("ann"))
    _ = owl.order(ann, "Erie", 30)
    tab = ann.open_tab("/ride/{owl.code}")
    tab.click("Order another tray")
    tab.click("Omelet")
    tab.set_network(each(:lost_request(1), :lost_reply(1)))
    tab.click("Order breakfast")
    wait(45s)
    expect knock_times(tab) == ["06:50", "06:44"]
  })
}

test "a latecomer is told which time to choose, and the form stays filled in"
    with scenarios, test_tabs {
  play(() => {
    (owl, ann) = (set_up_train(), joined("ann"))
    _ = owl.order(ann, "Erie", 45)
    wait(149m)
    tab = joined("bo").open_tab("/ride/{owl.code}")
    refusal = "Sorry, we can't promise that time. Choose 30 min before your stop."
    tab.click("Omelet")
    tab.type("Getting off at", owl.stop("Erie"))
    tab.type("Compartment", "21")
    tab.click("1 h 30 min")
    tab.click("Order breakfast")
    expect tab.is_visible(refusal) and tab.is_checked("1 h 30 min")
    tab.click("30 min")
    tab.click("Order breakfast")
    expect knock_times(tab) == ["06:50"] and tab.is_visible("Compartment 21 · Erie at 07:20")

    tab.click("Change 1 × Omelet")
    tab.click("1 h")
    tab.click("Save changes")
    expect tab.is_visible(refusal) and tab.is_checked("1 h")
    expect knock_times(tab) == ["06:50"] and owl.knocks(ann) == ["06:35 on_time"]
  })
}

test "a passenger is told when their tray is late, and when it can't come"
    with scenarios, test_tabs {
  play(() => {
    (owl, ann) = (set_up_train(), joined("ann"))
    _ = owl.order(ann, "Cleveland", 20)
    wait(74m)
    tab = ann.open_tab("/ride/{owl.code}")
    expect tab.is_visible(
      "Sorry, that's 10 min later than you asked. You'll have 10 min before Cleveland."
    )
    wait(65s)
    expect tab.is_visible("We can't reach you in time") and knock_times(tab).is_empty()
  })
}

test "a started tray keeps its time through a delay, and can't be changed"
    with scenarios, test_tabs {
  play(() => {
    (owl, ann) = (set_up_train(), joined("ann"))
    id = owl.order(ann, "Cleveland", 20)
    wait(64m)
    tab = ann.open_tab("/ride/{owl.code}")
    owl.start(id)
    owl.delay("Cleveland", 40)
    expect becomes_true(5s, () => tab.is_visible("Compartment 12 · Cleveland at 06:10"))
    expect tab.is_visible("Your tray is on its way") and knock_times(tab) == ["05:10"]
    expect tab.count(css(".knock button")) == 0
    owl.serve(id)
    expect becomes_true(5s, () => tab.is_visible("Enjoy your breakfast."))
  })
}

test "a passenger is told why there's nothing to order" with scenarios, test_tabs {
  play(() => {
    (owl, ann) = (set_up_train(), joined("ann"))
    bare = signed_in("admin").send(Server.trains.add(night_owl()))
    wait(5h)
    expect ann.open_tab("/ride/{bare}").has_text(css(".empty"), "still setting up")
    expect ann.open_tab("/ride/{owl.code}").is_visible("Breakfast is over on this train.")
  })
}
