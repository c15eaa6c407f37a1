// Orders of several trays, as the server takes, times and changes them.
import calls { Edit, Seen }
import tasks
import server/scenarios { TestClient, wait }
import ./aboard { Aboard, set_up_train }
import ./account { joined }
import ./main { play }
import ./menu
import ./order { Choice }
import ./orders
import ./train { TrayDetails }

fn tray_names(owl: Aboard, id: Str) -> List<Text> { owl.ticket(id).trays.map(it => it.name) }

test "four trays come with one knock, and the trip before makes way for all of them"
    with scenarios {
  play(() => {
    (owl, ann, bob) = (set_up_train(), joined("ann"), joined("bob"))
    id = owl.order_trays(ann, "CCOO", "Buffalo", 45)
    _ = owl.order(bob, "Buffalo", 45)
    expect owl.all_knocks([ann, bob]) == ["08:00 on_time", "07:48 early"]
    expect tray_names(owl, id) == ["Continental", "Continental", "Omelet", "Omelet"]
    expect ann.send(Server.orders.my_rides()).map(it => it.tray_count) == [4]
    owl.delay("Erie", 20)
    expect owl.all_knocks([ann, bob]) == ["08:20 on_time", "08:08 early"]
    owl.set_extra_minutes(0)
    expect owl.all_knocks([ann, bob]) == ["08:20 on_time", "08:14 early"]
  })
}

test "separate orders are separate trips, even for the same compartment" with scenarios {
  play(() => {
    (owl, ann, bob) = (set_up_train(), joined("ann"), joined("bob"))
    for it in [ann, bob, ann] { _ = owl.order_trays(it, "CC", "Erie", 30, "7") }
    expect owl.all_knocks([ann, bob]) == ["06:50 on_time", "06:34 early", "06:42 early"]
  })
}

test "an order is refused, or kept from growing, unless all of its trays fit" with scenarios {
  play(() => {
    (owl, ann, bob) = (set_up_train(), joined("ann"), joined("bob"))
    id = owl.order_trays(ann, "CCC", "Cleveland", 20)
    expect owl.knocks(ann) == ["05:10 on_time"]
    expect owl.order_trays(bob, "CCCC", "Cleveland", 20) fails e
      and e.message
        == "Sorry, we can't get 4 trays to you in time to eat before that station. There's time for 3 trays."
    _ = owl.order_trays(bob, "CCC", "Cleveland", 20)
    expect owl.all_knocks([ann, bob]) == ["05:20 late", "05:10 on_time"]

    before = owl.ticket(id)
    expect owl.change_trays(ann, id, "CCCC") fails e and e.message.contains("time for 3 trays")
    expect owl.ticket(id) == before
  })
}

// Cleveland has 20 minutes, less those that have passed since 05:00.
test "a new order or a move that's refused for lack of time is told the most trays that would fit"
    with scenarios {
  (minutes, ending) = each(
    (9, "There's time for 3 trays."),
    (12, "There's time for 2 trays."),
    (14, "There's time for 1 tray."),
    (15, "a tray to you in time to eat before that station."),
  )
  play(() => {
    (owl, ann, bob) = (set_up_train(), joined("ann"), joined("bob"))
    was = owl.ticket(owl.order_trays(ann, "CCOO", "Erie", 20))
    wait(1h + 1m * minutes)
    moved = Choice { ..was.choice, stop_id: owl.stop("Cleveland") }
    expect bob.send(Server.orders.place(owl.code, moved)) fails e and e.message.ends_with(ending)
    expect ann.send(Server.orders.change(owl.code, was.id, Edit.of(was.choice, moved))) fails e
      and e.message.ends_with(ending)
  })
}

test "an order is flagged whole, and gets a knock again with one tray fewer" with scenarios {
  play(() => {
    (owl, ann, bob) = (set_up_train(), joined("ann"), joined("bob"))
    _ = owl.order_trays(ann, "CCC", "Cleveland", 20)
    id = owl.order_trays(bob, "CCC", "Cleveland", 20)
    wait(61m)
    expect owl.all_knocks([ann, bob]) == ["05:11 late", "never out_of_time"]
    owl.change_trays(bob, id, "COO")
    expect owl.change_trays(bob, id, "COOO") fails e and e.message.contains("time for 2 trays")
    expect owl.all_knocks([ann, bob]) == ["05:11 late", "never out_of_time"]
    owl.change_trays(bob, id, "CO")
    expect owl.all_knocks([ann, bob]) == ["05:19 late", "05:09 early"]
  })
}

test "a tray can't be added if that makes someone late, and a nearer time wouldn't" with scenarios {
  play(() => {
    (owl, ann, bob) = (set_up_train(), joined("ann"), joined("bob"))
    (_, id) = (owl.order(ann, "Erie", 45), owl.order(bob, "Erie", 60))
    wait(141m)
    expect owl.all_knocks([ann, bob]) == ["06:35 on_time", "06:27 late"]
    owl.change_trays(bob, id, "CC")
    expect owl.all_knocks([ann, bob]) == ["06:35 on_time", "06:29 late"]
    expect owl.change_trays(bob, id, "CCC") fails e
      and e.message == "Sorry, we can't promise that time. Choose 30 min before your stop."
    expect owl.all_knocks([ann, bob]) == ["06:35 on_time", "06:29 late"]
  })
}

test "a started order keeps its knock and its trays, until it's put back" with scenarios {
  play(() => {
    (owl, ann) = (set_up_train(), joined("ann"))
    id = owl.order_trays(ann, "CCC", "Erie", 30)
    wait(158m)
    of_three = owl.card(id)
    owl.change_trays(ann, id, each("CCCC", "CCO", "CC"))
    for press in [
      of_three.start(),
      of_three.call_off(),
    ] {
      expect owl.steward.send(press) fails e and e.code == "changed_elsewhere"
    }

    owl.change_trays(ann, id, "CCCC")
    owl.start(id)
    owl.delay("Erie", 30)
    owl.set_extra_minutes(5)
    for letters in ["CCCO", "CCC"] {
      expect owl.change_trays(ann, id, letters) fails e and e.message.contains("has been started")
    }

    expect owl.knocks(ann) == ["06:50 started"] and tray_names(owl, id).size == 4
    wait(12m)
    owl.serve(id)
    expect owl.knocks(ann) == ["06:50 served"]
    owl.put_back(id)
    expect owl.knocks(ann) == ["07:20 on_time"] and tray_names(owl, id).size == 4
  })
}

test "a passenger's four trays are counted across their orders, and a sold-out one is kept"
    with scenarios {
  play(() => {
    (owl, ann) = (set_up_train(), joined("ann"))
    id = owl.order_trays(ann, "CCO", "Buffalo", 45)
    expect owl.order_trays(ann, "CC", "Buffalo", 45) fails e and e.message.contains("up to 4 trays")

    owl.steward.send(Server.menu.set_sold_out(owl.code, owl.tray("Omelet"), true))
    was = owl.ticket(id).choice
    _ = ann.send(Server.orders.change(owl.code, id, Edit.of(was, Choice { ..was, lead: 30 })))
    for letters in ["CCOO", "COO", "OO"] {
      expect owl.change_trays(ann, id, letters) fails e
        and e.message.contains("Omelet has sold out")
    }

    owl.change_trays(ann, id, "CCCO")
    expect owl.knocks(ann) == ["08:15 on_time"]
    expect tray_names(owl, id) == ["Continental", "Continental", "Continental", "Omelet"]
  })
}

test "someone who is over the limit after a Put back may swap or remove trays, but not add"
    with scenarios {
  play(() => {
    (owl, ann) = (set_up_train(), joined("ann"))
    first = owl.order_trays(ann, "CCC", "Erie", 30)
    owl.call_off(first)
    second = owl.order_trays(ann, "CCC", "Buffalo", 30)
    owl.put_back(first)
    owl.change_trays(ann, second, "COO")
    owl.change_trays(ann, second, "CO")
    expect owl.change_trays(ann, second, "COO") fails e and e.message.contains("up to 4 trays")
  })
}

test "an order of no trays, or of five, is refused, even from a steward" with scenarios {
  count = each(0, 1, 4, 5)
  play(() => {
    owl = set_up_train()
    ids = List.filled(count, "\"{owl.tray("Omelet")}\"").join(",")
    choice = `{"tray_ids":[` + ids + `],"stop_id":"` + owl.stop("Erie") + `","compartment":"7"}`
    body = `{"code":"` + owl.code + `","choice":` + choice + "}"
    is_taken = owl.steward.post("/_calls/orders/place", body).status() == 200
    expect is_taken == (1 <= count <= 4) and owl.knocks(owl.steward).size == Int(is_taken)
  })
}

test "a tray can't leave the menu while it's any part of an order" with scenarios {
  play(() => {
    owl = set_up_train()
    _ = owl.order_trays(owl.steward, "CO", "Erie", 30)
    omelet = Seen.of(TrayDetails { name: "Omelet" })
    expect owl.steward.send(Server.menu.remove(owl.code, owl.tray("Omelet"), omelet)) fails e
      and e.message.contains("has ordered")
  })
}

type Freeing = smaller | cancelled | called_off | served | quicker

test "freed time lets an older order back in, even if a later one loses its knock" with scenarios {
  freeing = each(Freeing.all)
  play(() => {
    (owl, ann, bob, cat) = (set_up_train(), joined("ann"), joined("bob"), joined("cat"))
    owl.delay("Cleveland", 30)
    id = owl.order_trays(ann, "CCC", "Cleveland", 20)
    _ = owl.order_trays(bob, "CCCC", "Cleveland", 20)
    cats = owl.order(cat, "Cleveland", 20)
    expect owl.all_knocks([ann, bob, cat]) == ["05:40 on_time", "05:30 early", "05:18 early"]
    owl.delay("Cleveland", 0)
    expect owl.all_knocks([ann, bob, cat]) == ["05:16 late", "never out_of_time", "05:06 early"]

    // With three trays, Cat has just the time that's left, and can't share it with Bob.
    if freeing is :cancelled | :called_off | :served { owl.change_trays(cat, cats, "CCC") }
    match freeing {
      :smaller => owl.change_trays(ann, id, "CC")
      :cancelled => owl.cancel(ann, id)
      :called_off => owl.call_off(id)
      :served => {
        wait(1h)
        owl.start(id)
        expect owl.knocks(cat) == ["05:20 late"]
        owl.serve(id)
      }
      :quicker => owl.set_extra_minutes(1)
    }

    expect owl.knocks(cat) == ["never out_of_time"]
    expect owl.all_knocks([ann, bob]) == match freeing {
      :smaller => ["05:20 late", "05:12 late"]
      :cancelled => ["05:12 late"]
      :called_off => ["never called_off", "05:12 late"]
      :served => ["05:00 served", "05:12 late"]
      :quicker => ["05:17 late", "05:09 early"]
    }
  })
}

// Cleveland has 20 minutes, and the three orders take 18 of them.
test "of three people who race to add a tray, only the one that there's time for does"
    with scenarios {
  play(() => {
    (owl, racers) = (set_up_train(), ["ann", "bob", "cat"].map(name => joined(name)))
    (one, ids) = (owl.choice("Cleveland", 20), racers.map(it => owl.order(it, "Cleveland", 20)))
    adding = Edit.of(one, Choice { ..one, tray_ids: owl.trays("CO") })
    replies = simulate(
      only: [],
      () => tasks.map_index(
        3,
        i => racers[i].post_call(Server.orders.change(owl.code, ids[i], adding)),
      ),
    )
    expect replies.count(it => it.status() == 200) == 1
    expect not owl.all_knocks(racers).has("never out_of_time")
  })
}

test "a passenger who races to add a tray and to place an order still has only four"
    with scenarios {
  play(() => {
    (owl, ann) = (set_up_train(), joined("ann"))
    id = owl.order_trays(ann, "CCC", "Erie", 30)
    was = owl.ticket(id).choice
    adding = Server.orders.change(owl.code, id, Edit.of(was, Choice {
      ..was,
      tray_ids: owl.trays("CCCC"),
    }))

    placing = Server.orders.place(owl.code, owl.choice("Buffalo", 30))
    _ = simulate(only: [], () => tasks.map_index(2, i => if i == 0 {
      ann.post_call(adding)
    } else {
      ann.post_call(placing)
    }))

    expect ann.send(Server.orders.my_rides()).map(it => it.tray_count) == [4]
  })
}
