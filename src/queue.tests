// When each order's knock comes, as the server works it out.
import server/scenarios { kill, wait }
import ./aboard { set_up_train }
import ./account { joined }
import ./main { play }
import ./orders

// ## Spacing

test "a clash moves the later order earlier, and a delay lets both sleep longer" with scenarios {
  play(() => {
    (owl, ann, bo, cy) = (set_up_train(), joined("ann"), joined("bo"), joined("cy"))
    _ = owl.order(ann, "Buffalo", 45)
    _ = owl.order(bo, "Buffalo", 45)
    _ = owl.order(cy, "Erie", 30)
    expect owl.all_knocks([ann, bo, cy]) == ["08:00 on_time", "07:54 early", "06:50 on_time"]
    owl.delay("Buffalo", 30)
    expect owl.all_knocks([ann, bo, cy]) == ["08:30 on_time", "08:24 early", "06:50 on_time"]
  })
}

test "a cancellation gives its time back, and another train's orders never take any"
    with scenarios {
  play(() => {
    (owl, lark, ann, bo) = (set_up_train(), set_up_train(), joined("ann"), joined("bo"))
    _ = lark.order(ann, "Erie", 30)
    id = owl.order(ann, "Erie", 30)
    _ = owl.order(bo, "Erie", 30)
    owl.cancel(ann, id)
    expect owl.knocks(ann).is_empty() and owl.knocks(bo) == ["06:50 on_time"]
  })
}

test "four trays come with one knock, and the trip before makes way for all of them"
    with scenarios {
  play(() => {
    (owl, ann, bob) = (set_up_train(), joined("ann"), joined("bob"))
    id = owl.order_trays(ann, "CCOO", "Buffalo", 45)
    _ = owl.order(bob, "Buffalo", 45)
    expect owl.all_knocks([ann, bob]) == ["08:00 on_time", "07:48 early"]
    expect owl.tray_names(id) == ["Continental", "Continental", "Omelet", "Omelet"]
    expect ann.send(Server.orders.my_rides()).map(it => it.tray_count) == [4]
    owl.delay("Erie", 20)
    expect owl.all_knocks([ann, bob]) == ["08:20 on_time", "08:08 early"]
    owl.set_extra_minutes(0)
    expect owl.all_knocks([ann, bob]) == ["08:20 on_time", "08:14 early"]
  })
}

test "separate orders are separate trips, even for the same compartment" with scenarios {
  play(() => {
    (owl, ann, bob) = (set_up_train(), joined("ann"), joined("bob"))
    for it in [ann, bob, ann] { _ = owl.order_trays(it, "CC", "Erie", 30, "7") }
    expect owl.all_knocks([ann, bob]) == ["06:50 on_time", "06:34 early", "06:42 early"]
  })
}

// ## Delays and flags

test "a delay moves the orders that are waiting, and not the one that's started" with scenarios {
  play(() => {
    (owl, ann, bo) = (set_up_train(), joined("ann"), joined("bo"))
    (id, _) = (owl.order(ann, "Erie", 60), owl.order(bo, "Erie", 30))
    wait(134m)
    owl.start(id)
    owl.delay("Erie", 45)
    kill()
    scenarios.start([])
    expect owl.knocks(ann) == ["06:20 started"] and owl.knocks(bo) == ["07:35 on_time"]

    wait(5m)
    owl.serve(id)
    owl.delay("Erie", 90)
    expect owl.knocks(ann) == ["06:19 served"] and owl.knocks(bo) == ["08:20 on_time"]
  })
}

test "making up time flags the orders that it catches out, and a new delay clears that"
    with scenarios {
  play(() => {
    (owl, ann) = (set_up_train(), joined("ann"))
    owl.delay("Erie", 60)
    (id, _) = (owl.order(ann, "Erie", 60), owl.order(ann, "Erie", 30))
    wait(190m)
    owl.start(id)
    owl.delay("Erie", 0)
    expect owl.knocks(ann) == ["07:16 rushed", "never out_of_time"]
    owl.delay("Erie", 15)
    expect owl.knocks(ann) == ["07:16 started", "07:22 late"]
  })
}

test "an order is flagged whole, and gets a knock again with one tray fewer" with scenarios {
  play(() => {
    (owl, ann, bob) = (set_up_train(), joined("ann"), joined("bob"))
    _ = owl.order_trays(ann, "CCC", "Cleveland", 20)
    id = owl.order_trays(bob, "CCC", "Cleveland", 20)
    wait(61m)
    expect owl.all_knocks([ann, bob]) == ["05:11 late", "never out_of_time"]
    owl.change_trays(bob, id, "COO")
    expect owl.change_trays(bob, id, "COOO") fails e and e.message.contains("time for 2 trays")
    expect owl.all_knocks([ann, bob]) == ["05:11 late", "never out_of_time"]
    owl.change_trays(bob, id, "CO")
    expect owl.all_knocks([ann, bob]) == ["05:19 late", "05:09 early"]
  })
}

type Freeing = smaller | cancelled | called_off | served | quicker

test "freed time lets an older order back in, even if a later one loses its knock" with scenarios {
  freeing = each(Freeing.all)
  play(() => {
    (owl, ann, bob, cat) = (set_up_train(), joined("ann"), joined("bob"), joined("cat"))
    owl.delay("Cleveland", 30)
    id = owl.order_trays(ann, "CCC", "Cleveland", 20)
    _ = owl.order_trays(bob, "CCCC", "Cleveland", 20)
    cats = owl.order(cat, "Cleveland", 20)
    expect owl.all_knocks([ann, bob, cat]) == ["05:40 on_time", "05:30 early", "05:18 early"]
    owl.delay("Cleveland", 0)
    expect owl.all_knocks([ann, bob, cat]) == ["05:16 late", "never out_of_time", "05:06 early"]

    // With three trays, Cat has just the time that's left, and can't share it with Bob.
    if freeing is :cancelled | :called_off | :served { owl.change_trays(cat, cats, "CCC") }
    match freeing {
      :smaller => owl.change_trays(ann, id, "CC")
      :cancelled => owl.cancel(ann, id)
      :called_off => owl.call_off(id)
      :served => {
        wait(1h)
        owl.start(id)
        expect owl.knocks(cat) == ["05:20 late"]
        owl.serve(id)
      }
      :quicker => owl.set_extra_minutes(1)
    }

    expect owl.knocks(cat) == ["never out_of_time"]
    expect owl.all_knocks([ann, bob]) == match freeing {
      :smaller => ["05:20 late", "05:12 late"]
      :cancelled => ["05:12 late"]
      :called_off => ["never called_off", "05:12 late"]
      :served => ["05:00 served", "05:12 late"]
      :quicker => ["05:17 late", "05:09 early"]
    }
  })
}

// ## Who may work it

test "a passenger can't see the queue or work it, even for their own order" with scenarios {
  play(() => {
    (owl, ann) = (set_up_train(), joined("ann"))
    id = owl.order(ann, "Erie", 30)
    expect ann.send(Server.queue.list(owl.code)) fails e and e.kind is :forbidden
    expect ann.send(Server.queue.risks(owl.code)) fails e and e.kind is :forbidden
    for call in [
      owl.card(id).start(),
      owl.card(id).call_off(),
      owl.card(id).serve(),
      owl.card(id).put_back(),
    ] {
      expect ann.send(call) fails e and e.kind is :forbidden
    }
  })
}
