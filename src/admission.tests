// Which orders and changes are refused for their timing, and what the passenger is told.
import calls { Edit }
import tasks
import server/scenarios { wait }
import ./aboard { set_up_train }
import ./account { joined }
import ./main { play }
import ./order { Choice }
import ./orders
import ./stops { stop_at }

// ## Lack of time

test "an order can't be for a station that has passed, or be moved to one" with scenarios {
  play(() => {
    (owl, ann) = (set_up_train(), joined("ann"))
    wait(2h)
    expect owl.order(ann, "Cleveland", 15) fails e and e.message.contains("in time to eat")
    id = owl.order(ann, "Erie", 30)
    back = Edit.of(owl.choice("Erie", 30), owl.choice("Cleveland", 30))
    expect ann.send(Server.orders.change(owl.code, id, back)) fails e
      and e.message.contains("in time to eat")
  })
}

test "an order is refused, or kept from growing, unless all of its trays fit" with scenarios {
  play(() => {
    (owl, ann, bob) = (set_up_train(), joined("ann"), joined("bob"))
    id = owl.order_trays(ann, "CCC", "Cleveland", 20)
    expect owl.knocks(ann) == ["05:10 on_time"]
    expect owl.order_trays(bob, "CCCC", "Cleveland", 20) fails e
      and e.message
        == "Sorry, we can't get 4 trays to you in time to eat before that station. There's time for 3 trays."
    _ = owl.order_trays(bob, "CCC", "Cleveland", 20)
    expect owl.all_knocks([ann, bob]) == ["05:20 late", "05:10 on_time"]

    before = owl.ticket(id)
    expect owl.change_trays(ann, id, "CCCC") fails e and e.message.contains("time for 3 trays")
    expect owl.ticket(id) == before
  })
}

// Cleveland has 20 minutes, less those that have passed since 05:00.
test "a new order or a move that's refused for lack of time is told the most trays that would fit"
    with scenarios {
  (minutes, ending) = each(
    (9, "There's time for 3 trays."),
    (12, "There's time for 2 trays."),
    (14, "There's time for 1 tray."),
    (15, "a tray to you in time to eat before that station."),
  )
  play(() => {
    (owl, ann, bob) = (set_up_train(), joined("ann"), joined("bob"))
    was = owl.ticket(owl.order_trays(ann, "CCOO", "Erie", 20))
    wait(1h + 1m * minutes)
    moved = Choice { ..was.choice, stop_id: owl.stop("Cleveland") }
    expect bob.send(Server.orders.place(owl.code, moved)) fails e and e.message.ends_with(ending)
    expect ann.send(Server.orders.change(owl.code, was.id, Edit.of(was.choice, moved))) fails e
      and e.message.ends_with(ending)
  })
}

test "an order that's moved to another station doesn't get in its own way" with scenarios {
  play(() => {
    (owl, ann) = (set_up_train(), joined("ann"))
    owl.steward.send(Server.stops.add(owl.code, stop_at("Elyria", "05:29")))
    ids = List.filled_by(3, _ => owl.order(ann, "Cleveland", 20))
    moved = Edit.of(owl.choice("Cleveland", 20), owl.choice("Elyria", 20))
    _ = ann.send(Server.orders.change(owl.code, ids[0], moved))
    expect owl.knocks(ann) == ["05:06 early", "05:18 late", "05:12 late"]
  })
}

test "an older order can't move to a station where it would take a newer one's turn"
    with scenarios {
  play(() => {
    (owl, ann, bo) = (set_up_train(), joined("ann"), joined("bo"))
    (id, cleveland) = (owl.order(ann, "Erie", 20), owl.choice("Cleveland", 20))
    newer = List.filled_by(3, _ => owl.order(bo, "Cleveland", 20))
    moving = Server.orders.change(owl.code, id, Edit.of(owl.choice("Erie", 20), cleveland))
    expect ann.send(moving) fails e and e.message.contains("in time to eat")

    owl.cancel(bo, newer[0])
    _ = ann.send(moving)
    expect owl.knocks(ann) == ["05:18 late"] and owl.knocks(bo) == ["05:12 late", "05:06 early"]
  })
}

test "a move isn't refused on account of an order that's already flagged" with scenarios {
  play(() => {
    (owl, people) = (set_up_train(), ["ann", "bo", "cy"].map(name => joined(name)))
    owl.steward.send(Server.stops.add(owl.code, stop_at("Euclid", "05:32")))
    ids = people.map(it => owl.order(it, "Cleveland", 20))
    wait(65m)
    told = owl.all_knocks(people)
    expect told == ["05:17 late", "05:11 late", "never out_of_time"]

    moved = Edit.of(owl.choice("Cleveland", 20), owl.choice("Euclid", 20))
    _ = people[0].send(Server.orders.change(owl.code, ids[0], moved))
    expect owl.ticket(ids[0]).station == "Euclid"
    expect owl.all_knocks(people) == told
  })
}

// Sandusky has one turn, at 05:06, and Elyria has two.
test "a move is refused if it would let a flagged order take a later one's turn" with scenarios {
  play(() => {
    (owl, ann, bo, cy) = (set_up_train(), joined("ann"), joined("bo"), joined("cy"))
    owl.steward.send(Server.stops.add(owl.code, stop_at("Sandusky", "05:16")))
    owl.steward.send(Server.stops.add(owl.code, stop_at("Elyria", "05:22")))
    owl.delay("Sandusky", 10)
    (id, _) = (owl.order(ann, "Sandusky", 20), owl.order(bo, "Sandusky", 20))
    owl.delay("Sandusky", 0)
    _ = owl.order(cy, "Elyria", 20)

    moved = Edit.of(owl.choice("Sandusky", 20), owl.choice("Elyria", 20))
    expect ann.send(Server.orders.change(owl.code, id, moved)) fails e
      and e.message.contains("in time to eat")
    expect owl.all_knocks([ann, bo, cy]) == ["05:06 late", "never out_of_time", "05:12 late"]
  })
}

// ## Making someone late

test "a latecomer can't jump the queue, and is told what to choose instead" with scenarios {
  play(() => {
    (owl, ann, bo) = (set_up_train(), joined("ann"), joined("bo"))
    _ = owl.order(ann, "Erie", 45)
    wait(149m)
    refusal = "Sorry, we can't promise that time. Choose 30 min before your stop."
    expect owl.order(bo, "Erie", 90) fails e and e.message == refusal
    expect owl.order(bo, "Erie", 45) fails e and e.message == refusal

    ids = List.filled_by(4, _ => owl.order(bo, "Erie", 30))
    sooner = Edit.of(owl.choice("Erie", 30), owl.choice("Erie", 60))
    expect bo.send(Server.orders.change(owl.code, ids[0], sooner)) fails e and e.message == refusal
    expect owl.ticket(ids[0]).choice == owl.choice("Erie", 30)
    expect owl.knocks(bo) == ["06:59 late", "06:53 late", "06:47 early", "06:41 early"]
    expect owl.knocks(ann) == ["06:35 on_time"]
  })
}

test "an order is taken if it makes nobody late, or if no nearer choice would spare them"
    with scenarios {
  play(() => {
    (owl, lark, ann, bo) = (set_up_train(), set_up_train(), joined("ann"), joined("bo"))
    _ = (owl.order(ann, "Erie", 45), owl.order(bo, "Erie", 45))
    expect owl.knocks(ann) == ["06:35 on_time"] and owl.knocks(bo) == ["06:29 early"]
    _ = (lark.order(ann, "Cleveland", 20), lark.order(bo, "Cleveland", 30))
    expect lark.knocks(ann) == ["05:12 late"] and lark.knocks(bo) == ["05:06 late"]
  })
}

test "a tray can't be added if that makes someone late, and a nearer time wouldn't" with scenarios {
  play(() => {
    (owl, ann, bob) = (set_up_train(), joined("ann"), joined("bob"))
    (_, id) = (owl.order(ann, "Erie", 45), owl.order(bob, "Erie", 60))
    wait(141m)
    expect owl.all_knocks([ann, bob]) == ["06:35 on_time", "06:27 late"]
    owl.change_trays(bob, id, "CC")
    expect owl.all_knocks([ann, bob]) == ["06:35 on_time", "06:29 late"]
    expect owl.change_trays(bob, id, "CCC") fails e
      and e.message == "Sorry, we can't promise that time. Choose 30 min before your stop."
    expect owl.all_knocks([ann, bob]) == ["06:35 on_time", "06:29 late"]
  })
}

// ## Races

// Cleveland's last knock is at 05:20, which leaves 05:06, 05:12 and 05:18.
test "five people race for three turns, and exactly three get one" with scenarios {
  play(() => {
    simulate(only: [], () => {
      owl = set_up_train()
      placing = Server.orders.place(owl.code, owl.choice("Cleveland", 20))
      racers = ["ann", "bo", "cy", "di", "ed"].map(name => joined(name))
      replies = tasks.map_index(racers.size, i => racers[i].post_call(placing))
      expect replies.count(it => it.status() == 200) == 3
      expect owl.all_knocks(racers).sorted() == ["05:06 early", "05:12 late", "05:18 late"]
    })
  })
}

// Cleveland has 20 minutes, and the three orders take 18 of them.
test "of three people who race to add a tray, only the one that there's time for does"
    with scenarios {
  play(() => {
    (owl, racers) = (set_up_train(), ["ann", "bob", "cat"].map(name => joined(name)))
    (one, ids) = (owl.choice("Cleveland", 20), racers.map(it => owl.order(it, "Cleveland", 20)))
    adding = Edit.of(one, Choice { ..one, tray_ids: owl.trays("CO") })
    replies = simulate(
      only: [],
      () => tasks.map_index(
        3,
        i => racers[i].post_call(Server.orders.change(owl.code, ids[i], adding)),
      ),
    )
    expect replies.count(it => it.status() == 200) == 1
    expect not owl.all_knocks(racers).has("never out_of_time")
  })
}
