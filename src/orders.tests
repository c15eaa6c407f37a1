import tasks
import server/scenarios { anonymous, kill, start, wait }
import ./aboard { set_up_train }
import ./account { joined }
import ./main { play }
import ./menu
import ./people
import ./stops { stop_at }
import ./train { TrayDetails }

test "a clash moves the later order earlier, and a delay lets both sleep longer" with scenarios {
  play(() => {
    (owl, ann, bo, cy) = (set_up_train(), joined("ann"), joined("bo"), joined("cy"))
    _ = owl.order(ann, "Buffalo", 45)
    _ = owl.order(bo, "Buffalo", 45)
    _ = owl.order(cy, "Erie", 30)
    expect owl.all_knocks([ann, bo, cy]) == ["08:00 on_time", "07:54 early", "06:50 on_time"]
    owl.delay("Buffalo", 30)
    expect owl.all_knocks([ann, bo, cy]) == ["08:30 on_time", "08:24 early", "06:50 on_time"]
  })
}

test "a cancellation gives its time back, and another train's orders never take any"
    with scenarios {
  play(() => {
    (owl, lark, ann, bo) = (set_up_train(), set_up_train(), joined("ann"), joined("bo"))
    _ = lark.order(ann, "Erie", 30)
    id = owl.order(ann, "Erie", 30)
    _ = owl.order(bo, "Erie", 30)
    owl.cancel(ann, id)
    expect owl.knocks(ann).is_empty() and owl.knocks(bo) == ["06:50 on_time"]
  })
}

test "nobody else can see, change or cancel a passenger's order as their own" with scenarios {
  play(() => {
    (owl, ann) = (set_up_train(), joined("ann"))
    (id, choice) = (owl.order(ann, "Erie", 30), owl.choice("Erie", 30))
    for other in [joined("bo"), copy owl.steward] {
      expect owl.knocks(other).is_empty()
      expect owl.cancel(other, id) fails e and e.kind is :not_found
      expect other.send(Server.orders.change(owl.code, id, Edit.of(choice, choice))) fails e
        and e.kind is :not_found
    }

    expect owl.knocks(anonymous()) fails e and e.kind is :signed_out
    expect ann.send(Server.orders.place("AAAA-AAAA", choice)) fails e and e.kind is :not_found
  })
}

test "a tray that has sold out can't be chosen, but is kept by those who have it" with scenarios {
  play(() => {
    (owl, ann) = (set_up_train(), joined("ann"))
    (id, choice) = (owl.order(ann, "Erie", 30), owl.choice("Erie", 30))
    for name in ["Continental", "Omelet"] {
      owl.steward.send(Server.menu.set_sold_out(owl.code, owl.tray(name), true))
    }

    expect owl.order(ann, "Erie", 30) fails e and e.message.contains("Continental has sold out")
    to_omelet = Edit.of(choice, Choice { ..choice, tray_ids: owl.trays("O") })
    expect ann.send(Server.orders.change(owl.code, id, to_omelet)) fails e
      and e.message.contains("Omelet has sold out")
    _ = ann.send(Server.orders.change(owl.code, id, Edit.of(choice, owl.choice("Buffalo", 15))))
    expect owl.knocks(ann) == ["08:30 on_time"]
  })
}

test "an order can't be for a station that has passed, or be moved to one" with scenarios {
  play(() => {
    (owl, ann) = (set_up_train(), joined("ann"))
    wait(2h)
    expect owl.order(ann, "Cleveland", 15) fails e and e.message.contains("in time to eat")
    id = owl.order(ann, "Erie", 30)
    back = Edit.of(owl.choice("Erie", 30), owl.choice("Cleveland", 30))
    expect ann.send(Server.orders.change(owl.code, id, back)) fails e
      and e.message.contains("in time to eat")
  })
}

test "a passenger may order four trays, and a steward any number" with scenarios {
  play(() => {
    (owl, ann) = (set_up_train(), joined("ann"))
    for _ in 0..5 { _ = owl.order(owl.steward, "Buffalo", 30) }
    for _ in 0..4 { _ = owl.order(ann, "Erie", 30) }
    expect owl.order(ann, "Erie", 30) fails e and e.message.contains("up to 4 trays")
    _ = set_up_train().order(ann, "Erie", 30)
  })
}

test "a stop or a tray that has been ordered can't be removed" with scenarios {
  play(() => {
    owl = set_up_train()
    _ = owl.order(joined("ann"), "Erie", 30)
    (erie, continental) = (stop_at("Erie", "07:20"), TrayDetails { name: "Continental" })
    expect owl.steward.send(Server.stops.remove(owl.code, owl.stop("Erie"), Seen.of(erie))) fails e
      and e.message.contains("has ordered")
    expect owl.steward.send(
      Server.menu.remove(owl.code, owl.tray("Continental"), Seen.of(continental))
    ) fails e and e.message.contains("has ordered")
  })
}

test "an order that's moved to another station doesn't get in its own way" with scenarios {
  play(() => {
    (owl, ann) = (set_up_train(), joined("ann"))
    owl.steward.send(Server.stops.add(owl.code, stop_at("Elyria", "05:29")))
    ids = List.filled_by(3, _ => owl.order(ann, "Cleveland", 20))
    moved = Edit.of(owl.choice("Cleveland", 20), owl.choice("Elyria", 20))
    _ = ann.send(Server.orders.change(owl.code, ids[0], moved))
    expect owl.knocks(ann) == ["05:06 early", "05:18 late", "05:12 late"]
  })
}

test "an older order can't move to a station where it would take a newer one's turn"
    with scenarios {
  play(() => {
    (owl, ann, bo) = (set_up_train(), joined("ann"), joined("bo"))
    (id, cleveland) = (owl.order(ann, "Erie", 20), owl.choice("Cleveland", 20))
    newer = List.filled_by(3, _ => owl.order(bo, "Cleveland", 20))
    moving = Server.orders.change(owl.code, id, Edit.of(owl.choice("Erie", 20), cleveland))
    expect ann.send(moving) fails e and e.message.contains("in time to eat")

    owl.cancel(bo, newer[0])
    _ = ann.send(moving)
    expect owl.knocks(ann) == ["05:18 late"] and owl.knocks(bo) == ["05:12 late", "05:06 early"]
  })
}

test "a move isn't refused on account of a tray that's already flagged" with scenarios {
  play(() => {
    (owl, people) = (set_up_train(), ["ann", "bo", "cy"].map(name => joined(name)))
    owl.steward.send(Server.stops.add(owl.code, stop_at("Euclid", "05:32")))
    ids = people.map(it => owl.order(it, "Cleveland", 20))
    wait(65m)
    told = owl.all_knocks(people)
    expect told == ["05:17 late", "05:11 late", "never out_of_time"]

    moved = Edit.of(owl.choice("Cleveland", 20), owl.choice("Euclid", 20))
    _ = people[0].send(Server.orders.change(owl.code, ids[0], moved))
    expect owl.ticket(ids[0]).station == "Euclid"
    expect owl.all_knocks(people) == told
  })
}

// Sandusky has one turn, at 05:06, and Elyria has two.
test "a move is refused if it would let a flagged tray take a later order's turn" with scenarios {
  play(() => {
    (owl, ann, bo, cy) = (set_up_train(), joined("ann"), joined("bo"), joined("cy"))
    owl.steward.send(Server.stops.add(owl.code, stop_at("Sandusky", "05:16")))
    owl.steward.send(Server.stops.add(owl.code, stop_at("Elyria", "05:22")))
    owl.delay("Sandusky", 10)
    (id, _) = (owl.order(ann, "Sandusky", 20), owl.order(bo, "Sandusky", 20))
    owl.delay("Sandusky", 0)
    _ = owl.order(cy, "Elyria", 20)

    moved = Edit.of(owl.choice("Sandusky", 20), owl.choice("Elyria", 20))
    expect ann.send(Server.orders.change(owl.code, id, moved)) fails e
      and e.message.contains("in time to eat")
    expect owl.all_knocks([ann, bo, cy]) == ["05:06 late", "never out_of_time", "05:12 late"]
  })
}

test "a latecomer can't jump the queue, and is told what to choose instead" with scenarios {
  play(() => {
    (owl, ann, bo) = (set_up_train(), joined("ann"), joined("bo"))
    _ = owl.order(ann, "Erie", 45)
    wait(149m)
    refusal = "Sorry, we can't promise that time. Choose 30 min before your stop."
    expect owl.order(bo, "Erie", 90) fails e and e.message == refusal
    expect owl.order(bo, "Erie", 45) fails e and e.message == refusal

    ids = List.filled_by(4, _ => owl.order(bo, "Erie", 30))
    sooner = Edit.of(owl.choice("Erie", 30), owl.choice("Erie", 60))
    expect bo.send(Server.orders.change(owl.code, ids[0], sooner)) fails e and e.message == refusal
    expect owl.ticket(ids[0]).choice == owl.choice("Erie", 30)
    expect owl.knocks(bo) == ["06:59 late", "06:53 late", "06:47 early", "06:41 early"]
    expect owl.knocks(ann) == ["06:35 on_time"]
  })
}

test "an order is taken if it makes nobody late, or if no nearer choice would spare them"
    with scenarios {
  play(() => {
    (owl, lark, ann, bo) = (set_up_train(), set_up_train(), joined("ann"), joined("bo"))
    _ = (owl.order(ann, "Erie", 45), owl.order(bo, "Erie", 45))
    expect owl.knocks(ann) == ["06:35 on_time"] and owl.knocks(bo) == ["06:29 early"]
    _ = (lark.order(ann, "Cleveland", 20), lark.order(bo, "Cleveland", 30))
    expect lark.knocks(ann) == ["05:12 late"] and lark.knocks(bo) == ["05:06 late"]
  })
}

// Cleveland's last knock is at 05:20, which leaves 05:06, 05:12 and 05:18.
test "five people race for three turns, and exactly three get one" with scenarios {
  play(() => {
    simulate(only: [], () => {
      owl = set_up_train()
      placing = Server.orders.place(owl.code, owl.choice("Cleveland", 20))
      racers = ["ann", "bo", "cy", "di", "ed"].map(name => joined(name))
      replies = tasks.map_index(racers.size, i => racers[i].post_call(placing))
      expect replies.count(it => it.status() == 200) == 3
      expect owl.all_knocks(racers).sorted() == ["05:06 early", "05:12 late", "05:18 late"]
    })
  })
}

test "an order is placed once, even if it's sent again after the server is killed" with scenarios {
  play(() => {
    (owl, ann) = (set_up_train(), joined("ann"))
    same_call = ann.with_header("idempotency-key", "first-order")
    _ = owl.order(same_call, "Erie", 30)
    kill()
    start([])
    _ = owl.order(same_call, "Erie", 30)
    expect owl.knocks(ann) == ["06:50 on_time"]
  })
}
