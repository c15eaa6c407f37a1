// What the page says when a compartment has more than one order.
import calls { Seen }
import test_tabs { becomes_true, BrowserTab, css, in_row, wait }
import server/scenarios
import ./aboard { set_up_train, waiting_lines }
import ./account { joined }
import ./main { play }
import ./people { invited }

const two_orders = "2 orders for this compartment"
const anns_in_7 = "Compartment 7 already has an order: 2 × Continental for Erie, knock at 06:50."

fn notice(tab: BrowserTab) -> List<Text> { tab.texts(css(".order-notice p")) }

fn notice_for(tab: BrowserTab, compartment: Str) -> List<Text> {
  tab.type("Compartment", compartment)
  notice(tab)
}

fn marks_in(tab: BrowserTab, place: Str) -> List<Text> { tab.texts(css("{place} .shared")) }

test "a steward is told of a compartment's order as they type, until it's canceled"
    with scenarios, test_tabs {
  play(() => {
    (owl, other_train, ann) = (set_up_train(), set_up_train(), joined("ann"))
    id = owl.order_trays(ann, "CC", "Erie", 30, "7")
    tab = other_train.open_queue()
    tab.click("Take an order")
    expect notice_for(tab, "7") == []
    tab.close()

    owls = owl.open_queue()
    owls.click("Take an order")
    expect notice(owls) == [] and notice_for(owls, "7") == [anns_in_7]
    for typed in ["70", "07", " "] { expect notice_for(owls, typed) == [] }
    expect notice_for(owls, "7") == [anns_in_7]
    owl.cancel(ann, id)
    expect becomes_true(5s, () => notice(owls) == [])
  })
}

test "a passenger is told of their own order, but not of the one that they're changing"
    with scenarios, test_tabs {
  play(() => {
    (owl, ann) = (set_up_train(), joined("ann"))
    _ = owl.order_trays(ann, "O", "Buffalo", 45, "12A")
    tab = owl.open_ride(ann)
    tab.click("Change 1 × Omelet")
    expect notice(tab) == []
    tab.click("Close")

    line = "Compartment 12A already has an order: 1 × Omelet for Buffalo, knock at"
    tab.click("Place a separate order")
    expect notice(tab) == ["{line} 08:00."] and notice_for(tab, " 12 a") == ["{line} 08:00."]
    owl.delay("Erie", 20)
    expect becomes_true(5s, () => notice(tab) == ["{line} 08:20."])

    for button in ["Add Continental", "Order breakfast"] { tab.click(button) }
    tab.click("Change 1 × Continental")
    expect notice(tab) == ["{line} 08:20."]
  })
}

test "a passenger is never told of an order that someone else placed" with scenarios, test_tabs {
  (is_taken, button) = (each(false, true), each("", "Place a separate order", "Add to this order"))
  play(() => {
    (owl, bo) = (set_up_train(), joined("bo"))
    orderer = if is_taken { copy owl.steward } else { joined("ann") }
    _ = owl.order(orderer, "Erie", 30, "Royal Suite")
    if button != "" { _ = owl.order(bo, "Buffalo", 45, "8") }
    tab = owl.open_ride(bo)
    if button != "" { tab.click(button) }
    tab.type("Compartment", "royal suite")
    wait(5s)
    expect notice(tab) == [] and not tab.received_text().contains("Royal Suite")
  })
}

test "a steward is told of anyone's order in each form, for as long as they're a steward"
    with scenarios, test_tabs {
  button = each("", "Place a separate order", "Add to this order")
  play(() => {
    (owl, (sam, sams_id)) = (set_up_train(), invited("sam", :steward))
    _ = owl.order_trays(joined("ann"), "CC", "Erie", 30, "7")
    if button != "" { _ = owl.order(sam, "Buffalo", 45, "8") }
    tab = owl.open_ride(sam)
    if button != "" { tab.click(button) }
    expect notice_for(tab, "7") == [anns_in_7]
    owl.steward.send(Server.people.set_role(sams_id, :passenger))
    expect becomes_true(5s, () => not tab.screen().contains("already has an order"))
    expect notice_for(tab, "7") == []
  })
}

test "the notice goes by what the screen already has, so it doesn't wait for the network"
    with scenarios, test_tabs {
  (screen, button) = each(("trains", "Take an order"), ("ride", "Place a separate order"))
  play(() => {
    (owl, ann) = (set_up_train(), joined("ann"))
    _ = owl.order_trays(ann, "CC", "Erie", 30, "7")
    tab = (if screen == "ride" { ann } else { owl.steward }).open_tab("/{screen}/{owl.code}")
    tab.set_network(:offline)
    tab.click(button)
    expect notice_for(tab, "7") == [anns_in_7]
  })
}

test "a second order takes one press, and both are marked until one is called off"
    with scenarios, test_tabs {
  play(() => {
    owl = set_up_train()
    _ = owl.order_trays(joined("ann"), "CC", "Erie", 30, "7")
    _ = owl.order_trays(joined("bob"), "O", "Buffalo", 45, "8")
    tab = owl.open_queue()
    tab.click("Take an order")
    tab.click("Add Omelet")
    tab.type("Getting off at", owl.stop("Erie"))
    tab.type("Compartment", "7")
    tab.click("30 min")
    expect notice(tab) == [anns_in_7]
    tab.click("Order breakfast")
    marked = ["06:42, 7, {two_orders}", "06:50, 7, {two_orders}", "08:00, 8"]
    expect waiting_lines(tab) == marked and marks_in(tab, ".next-trip") == [two_orders]

    tab.click(in_row("Taken by Admin", "Call off 7"))
    tab.click("Call it off")
    expect waiting_lines(tab) == ["06:50, 7", "08:00, 8"] and tab.count(css(".shared")) == 0
    tab.click("Finished (1)")
    tab.click("Put back 7")
    expect waiting_lines(tab) == marked and marks_in(tab, ".next-trip") == [two_orders]
  })
}

test "a flagged order is marked, and has its line in the notice until it's called off"
    with scenarios, test_tabs {
  play(() => {
    owl = set_up_train()
    flagged = owl.order_trays(owl.steward, "C", "Cleveland", 20, "3")
    _ = owl.order_trays(owl.steward, "O", "Erie", 30, "3")
    wait(75m)
    tab = owl.open_queue()
    expect marks_in(tab, ".flagged") == [two_orders]
    expect waiting_lines(tab) == ["06:50, 3, {two_orders}"]
    tab.click("Take an order")
    lines: List<Text> = [
      "Compartment 3 already has an order: 1 × Continental for Cleveland, can't be served in time.",
      "Compartment 3 already has an order: 1 × Omelet for Erie, knock at 06:50.",
    ]
    expect notice_for(tab, "3") == lines
    owl.call_off(flagged)
    expect becomes_true(5s, () => notice(tab) == lines[1..])
  })
}

test "an order counts while it's in hand and once it's served, but isn't marked when it's finished"
    with scenarios, test_tabs {
  play(() => {
    owl = set_up_train()
    id = owl.order(joined("ann"), "Cleveland", 20, "5")
    _ = owl.order_trays(owl.steward, "O", "Buffalo", 45, "5")
    wait(64m)
    owl.start(id)
    tab = owl.open_queue()
    expect marks_in(tab, ".in-hand") == [two_orders]
    expect waiting_lines(tab) == ["08:00, 5, {two_orders}"]
    tab.click("Mark served")
    tab.click("Finished (1)")
    expect waiting_lines(tab) == ["08:00, 5, {two_orders}"] and marks_in(tab, ".finished") == []
  })
}

test "the notice says when an order that has been started will come, and when it was served"
    with scenarios, test_tabs {
  play(() => {
    owl = set_up_train()
    id = owl.order(joined("ann"), "Cleveland", 20, "5")
    wait(64m)
    owl.start(id)
    wait(6m)
    tab = owl.open_queue()
    tab.click("Take an order")
    line = "Compartment 5 already has an order: 1 × Continental for Cleveland,"
    expect notice_for(tab, "5") == ["{line} knock at 05:10."]
    owl.serve(id)
    expect becomes_true(5s, () => notice(tab) == ["{line} served at 05:10."])
    tab.click("Add Omelet")
    tab.type("Getting off at", owl.stop("Buffalo"))
    tab.click("Order breakfast")
    expect waiting_lines(tab) == ["08:00, 5, {two_orders}"]
  })
}

test "a mark goes by the whole train, however it's spelled or searched" with scenarios, test_tabs {
  play(() => {
    (owl, ann) = (set_up_train(), joined("ann"))
    _ = set_up_train().order(ann, "Erie", 30, "7")
    _ = owl.order(owl.steward, "Erie", 90, "12A")
    _ = owl.order_trays(owl.steward, "O", "Erie", 60, "12 a")
    _ = owl.order(owl.steward, "Erie", 45, "7")
    _ = owl.order(owl.steward, "Erie", 30, "07")
    tab = owl.open_queue()
    anns = owl.order(ann, "Erie", 20, "1 2A")
    three = "3 orders for this compartment"
    expect becomes_true(
      5s,
      () => waiting_lines(tab) == [
        "05:50, 12A, {three}",
        "06:20, 12 a, {three}",
        "06:35, 7",
        "06:50, 07",
        "07:00, 1 2A, {three}",
      ],
    )

    owl.cancel(ann, anns)
    tab.type(css("input[type=search]"), "Omelet")
    expect becomes_true(5s, () => waiting_lines(tab) == ["06:20, 12 a, {two_orders}"])
  })
}
