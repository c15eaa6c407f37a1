// What a passenger may order, change and cancel. Refusals for timing are in admission.tests.
import calls { Edit, Seen }
import tasks
import server/scenarios { anonymous, kill, start, wait }
import ./aboard { set_up_train }
import ./account { joined }
import ./main { play }
import ./menu
import ./order { Choice }
import ./stops { stop_at }
import ./train { TrayDetails }

test "nobody else can see, change or cancel a passenger's order as their own" with scenarios {
  play(() => {
    (owl, ann) = (set_up_train(), joined("ann"))
    (id, choice) = (owl.order(ann, "Erie", 30), owl.choice("Erie", 30))
    for other in [joined("bo"), copy owl.steward] {
      expect owl.knocks(other).is_empty()
      expect owl.cancel(other, id) fails e and e.kind is :not_found
      expect other.send(Server.orders.change(owl.code, id, Edit.of(choice, choice))) fails e
        and e.kind is :not_found
    }

    expect owl.knocks(anonymous()) fails e and e.kind is :signed_out
    expect ann.send(Server.orders.place("AAAA-AAAA", choice)) fails e and e.kind is :not_found
  })
}

test "an order is placed once, even if it's sent again after the server is killed" with scenarios {
  play(() => {
    (owl, ann) = (set_up_train(), joined("ann"))
    same_call = ann.with_header("idempotency-key", "first-order")
    _ = owl.order(same_call, "Erie", 30)
    kill()
    start([])
    _ = owl.order(same_call, "Erie", 30)
    expect owl.knocks(ann) == ["06:50 on_time"]
  })
}

// ## Once it has been started

test "a passenger can't change or cancel a started order, until it's put back" with scenarios {
  play(() => {
    (owl, ann) = (set_up_train(), joined("ann"))
    (id, choice) = (owl.order(ann, "Erie", 30), owl.choice("Erie", 30))
    owl.start(id)
    change = Server.orders.change(owl.code, id, Edit.of(choice, owl.choice("Buffalo", 30)))
    expect ann.send(change) fails e and e.message.contains("has been started")
    expect owl.cancel(ann, id) fails e and e.message.contains("has been started")
    owl.put_back(id)
    _ = ann.send(change)
    expect owl.knocks(ann) == ["08:15 on_time"]
  })
}

test "a started order keeps its knock and its trays, until it's put back" with scenarios {
  play(() => {
    (owl, ann) = (set_up_train(), joined("ann"))
    id = owl.order_trays(ann, "CCC", "Erie", 30)
    wait(158m)
    of_three = owl.card(id)
    owl.change_trays(ann, id, each("CCCC", "CCO", "CC"))
    for press in [
      of_three.start(),
      of_three.call_off(),
    ] {
      expect owl.steward.send(press) fails e and e.code == "changed_elsewhere"
    }

    owl.change_trays(ann, id, "CCCC")
    owl.start(id)
    owl.delay("Erie", 30)
    owl.set_extra_minutes(5)
    for letters in ["CCCO", "CCC"] {
      expect owl.change_trays(ann, id, letters) fails e and e.message.contains("has been started")
    }

    expect owl.knocks(ann) == ["06:50 started"] and owl.tray_names(id).size == 4
    wait(12m)
    owl.serve(id)
    expect owl.knocks(ann) == ["06:50 served"]
    owl.put_back(id)
    expect owl.knocks(ann) == ["07:20 on_time"] and owl.tray_names(id).size == 4
  })
}

// ## How many trays

test "an order of no trays, or of five, is refused, even from a steward" with scenarios {
  count = each(0, 1, 4, 5)
  play(() => {
    owl = set_up_train()
    ids = List.filled(count, "\"{owl.tray("Omelet")}\"").join(",")
    choice = `{"tray_ids":[` + ids + `],"stop_id":"` + owl.stop("Erie") + `","compartment":"7"}`
    body = `{"code":"` + owl.code + `","choice":` + choice + "}"
    is_taken = owl.steward.post("/_calls/orders/place", body).status() == 200
    expect is_taken == (1 <= count <= 4) and owl.knocks(owl.steward).size == Int(is_taken)
  })
}

test "a passenger may order four trays, and a steward any number" with scenarios {
  play(() => {
    (owl, ann) = (set_up_train(), joined("ann"))
    for _ in 0..5 { _ = owl.order(owl.steward, "Buffalo", 30) }
    for _ in 0..4 { _ = owl.order(ann, "Erie", 30) }
    expect owl.order(ann, "Erie", 30) fails e and e.message.contains("up to 4 trays")
    _ = set_up_train().order(ann, "Erie", 30)
  })
}

test "a passenger's four trays are counted across their orders, and a sold-out one is kept"
    with scenarios {
  play(() => {
    (owl, ann) = (set_up_train(), joined("ann"))
    id = owl.order_trays(ann, "CCO", "Buffalo", 45)
    expect owl.order_trays(ann, "CC", "Buffalo", 45) fails e and e.message.contains("up to 4 trays")

    owl.steward.send(Server.menu.set_sold_out(owl.code, owl.tray("Omelet"), true))
    was = owl.ticket(id).choice
    _ = ann.send(Server.orders.change(owl.code, id, Edit.of(was, Choice { ..was, lead: 30 })))
    for letters in ["CCOO", "COO", "OO"] {
      expect owl.change_trays(ann, id, letters) fails e
        and e.message.contains("Omelet has sold out")
    }

    owl.change_trays(ann, id, "CCCO")
    expect owl.knocks(ann) == ["08:15 on_time"]
    expect owl.tray_names(id) == ["Continental", "Continental", "Continental", "Omelet"]
  })
}

test "someone who is over the limit after a Put back may swap or remove trays, but not add"
    with scenarios {
  play(() => {
    (owl, ann) = (set_up_train(), joined("ann"))
    first = owl.order_trays(ann, "CCC", "Erie", 30)
    owl.call_off(first)
    second = owl.order_trays(ann, "CCC", "Buffalo", 30)
    owl.put_back(first)
    owl.change_trays(ann, second, "COO")
    owl.change_trays(ann, second, "CO")
    expect owl.change_trays(ann, second, "COO") fails e and e.message.contains("up to 4 trays")
  })
}

test "a passenger who races to add a tray and to place an order still has only four"
    with scenarios {
  play(() => {
    (owl, ann) = (set_up_train(), joined("ann"))
    id = owl.order_trays(ann, "CCC", "Erie", 30)
    was = owl.ticket(id).choice
    adding = Server.orders.change(owl.code, id, Edit.of(was, Choice {
      ..was,
      tray_ids: owl.trays("CCCC"),
    }))

    placing = Server.orders.place(owl.code, owl.choice("Buffalo", 30))
    _ = simulate(only: [], () => tasks.map_index(2, i => if i == 0 {
      ann.post_call(adding)
    } else {
      ann.post_call(placing)
    }))

    expect ann.send(Server.orders.my_rides()).map(it => it.tray_count) == [4]
  })
}

// ## The menu and the stops

test "a tray that has sold out can't be chosen, but is kept by those who have it" with scenarios {
  play(() => {
    (owl, ann) = (set_up_train(), joined("ann"))
    (id, choice) = (owl.order(ann, "Erie", 30), owl.choice("Erie", 30))
    for name in ["Continental", "Omelet"] {
      owl.steward.send(Server.menu.set_sold_out(owl.code, owl.tray(name), true))
    }

    expect owl.order(ann, "Erie", 30) fails e and e.message.contains("Continental has sold out")
    to_omelet = Edit.of(choice, Choice { ..choice, tray_ids: owl.trays("O") })
    expect ann.send(Server.orders.change(owl.code, id, to_omelet)) fails e
      and e.message.contains("Omelet has sold out")
    _ = ann.send(Server.orders.change(owl.code, id, Edit.of(choice, owl.choice("Buffalo", 15))))
    expect owl.knocks(ann) == ["08:30 on_time"]
  })
}

test "a stop or a tray that has been ordered can't be removed" with scenarios {
  play(() => {
    owl = set_up_train()
    _ = owl.order(joined("ann"), "Erie", 30)
    (erie, continental) = (stop_at("Erie", "07:20"), TrayDetails { name: "Continental" })
    expect owl.steward.send(Server.stops.remove(owl.code, owl.stop("Erie"), Seen.of(erie))) fails e
      and e.message.contains("has ordered")
    expect owl.steward.send(
      Server.menu.remove(owl.code, owl.tray("Continental"), Seen.of(continental))
    ) fails e and e.message.contains("has ordered")
  })
}

test "a tray can't leave the menu while it's any part of an order" with scenarios {
  play(() => {
    owl = set_up_train()
    _ = owl.order_trays(owl.steward, "CO", "Erie", 30)
    omelet = Seen.of(TrayDetails { name: "Omelet" })
    expect owl.steward.send(Server.menu.remove(owl.code, owl.tray("Omelet"), omelet)) fails e
      and e.message.contains("has ordered")
  })
}
