// What the page says when a compartment has more than one order.
import calls { Seen }
import test_tabs { becomes_true, BrowserTab, css, in_row, wait }
import server/scenarios
import ./aboard { Aboard, set_up_train }
import ./account { joined }
import ./main { play }
import ./orders

const two_orders = "2 orders for this compartment"

fn open_queue(owl: Aboard) -> BrowserTab { owl.steward.open_tab("/trains/{owl.code}") }

// Each line of the waiting list as its knock, its compartment and any mark.
fn waiting_lines(tab: BrowserTab) -> List<Text> {
  parts = tab.texts(css(".queue :is(.knock-cell .time, .compartment, .shared, .trays)"))
  var lines = List<Text>(), line = List<Text>()
  for part in parts {
    if not part.contains("×") {
      line.push(part)
      continue
    }

    lines.push(line.join(", "))
    line.clear()
  }

  lines
}

fn marks_in(tab: BrowserTab, place: Str) -> List<Text> { tab.texts(css("{place} .shared")) }

test "a second order takes one press, and both are marked until one is called off"
    with scenarios, test_tabs {
  play(() => {
    owl = set_up_train()
    _ = owl.order_trays(joined("ann"), "CC", "Erie", 30, "7")
    _ = owl.order_trays(joined("bob"), "O", "Buffalo", 45, "8")
    tab = open_queue(owl)
    tab.click("Take an order")
    tab.click("Add Omelet")
    tab.type("Getting off at", owl.stop("Erie"))
    tab.type("Compartment", "7")
    tab.click("30 min")
    tab.click("Order breakfast")
    marked = ["06:42, 7, {two_orders}", "06:50, 7, {two_orders}", "08:00, 8"]
    expect waiting_lines(tab) == marked and marks_in(tab, ".next-tray") == [two_orders]

    tab.click(in_row("Taken by Admin", "Call off 7"))
    tab.click("Call it off")
    expect waiting_lines(tab) == ["06:50, 7", "08:00, 8"] and tab.count(css(".shared")) == 0
    tab.click("Finished (1)")
    tab.click("Put back 7")
    expect waiting_lines(tab) == marked and marks_in(tab, ".next-tray") == [two_orders]
  })
}

test "a flagged order is marked, and counts" with scenarios, test_tabs {
  play(() => {
    owl = set_up_train()
    _ = owl.order_trays(owl.steward, "C", "Cleveland", 20, "3")
    _ = owl.order_trays(owl.steward, "O", "Erie", 30, "3")
    wait(75m)
    tab = open_queue(owl)
    expect marks_in(tab, ".flagged") == [two_orders]
    expect waiting_lines(tab) == ["06:50, 3, {two_orders}"]
  })
}

test "an order counts while it's in hand and once it's served, but isn't marked when it's finished"
    with scenarios, test_tabs {
  play(() => {
    owl = set_up_train()
    id = owl.order(joined("ann"), "Cleveland", 20, "5")
    _ = owl.order_trays(owl.steward, "O", "Buffalo", 45, "5")
    wait(64m)
    owl.start(id)
    tab = open_queue(owl)
    expect marks_in(tab, ".in-hand") == [two_orders]
    expect waiting_lines(tab) == ["08:00, 5, {two_orders}"]
    tab.click("Mark served")
    tab.click("Finished (1)")
    expect waiting_lines(tab) == ["08:00, 5, {two_orders}"] and marks_in(tab, ".finished") == []
  })
}

test "a mark goes by the whole train, however it's spelled or searched" with scenarios, test_tabs {
  play(() => {
    (owl, ann) = (set_up_train(), joined("ann"))
    _ = set_up_train().order(ann, "Erie", 30, "7")
    _ = owl.order(owl.steward, "Erie", 90, "12A")
    _ = owl.order_trays(owl.steward, "O", "Erie", 60, "12 a")
    _ = owl.order(owl.steward, "Erie", 45, "7")
    _ = owl.order(owl.steward, "Erie", 30, "07")
    tab = open_queue(owl)
    anns = owl.order(ann, "Erie", 20, "1 2A")
    three = "3 orders for this compartment"
    expect becomes_true(
      5s,
      () => waiting_lines(tab) == [
        "05:50, 12A, {three}",
        "06:20, 12 a, {three}",
        "06:35, 7",
        "06:50, 07",
        "07:00, 1 2A, {three}",
      ],
    )

    ann.send(Server.orders.cancel(owl.code, anns, Seen.of(owl.ticket(anns).choice)))
    tab.type(css("input[type=search]"), "Omelet")
    expect becomes_true(5s, () => waiting_lines(tab) == ["06:20, 12 a, {two_orders}"])
  })
}
