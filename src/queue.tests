import calls { Edit }
import server/scenarios { kill, wait }
import ./aboard { set_up_train }
import ./account { joined }
import ./main { play }
import ./orders

test "a delay moves the trays that are waiting, and not the one that's started" with scenarios {
  play(() => {
    (owl, ann, bo) = (set_up_train(), joined("ann"), joined("bo"))
    (id, _) = (owl.order(ann, "Erie", 60), owl.order(bo, "Erie", 30))
    wait(134m)
    owl.start(id)
    owl.delay("Erie", 45)
    kill()
    scenarios.start([])
    expect owl.knocks(ann) == ["06:20 started"] and owl.knocks(bo) == ["07:35 on_time"]

    wait(5m)
    owl.serve(id)
    owl.delay("Erie", 90)
    expect owl.knocks(ann) == ["06:19 served"] and owl.knocks(bo) == ["08:20 on_time"]
  })
}

test "making up time flags the trays that it catches out, and a new delay clears that"
    with scenarios {
  play(() => {
    (owl, ann) = (set_up_train(), joined("ann"))
    owl.delay("Erie", 60)
    (id, _) = (owl.order(ann, "Erie", 60), owl.order(ann, "Erie", 30))
    wait(190m)
    owl.start(id)
    owl.delay("Erie", 0)
    expect owl.knocks(ann) == ["07:16 rushed", "never out_of_time"]
    owl.delay("Erie", 15)
    expect owl.knocks(ann) == ["07:16 started", "07:22 late"]
  })
}

test "a passenger can't change or cancel a started tray, until it's put back" with scenarios {
  play(() => {
    (owl, ann) = (set_up_train(), joined("ann"))
    (id, choice) = (owl.order(ann, "Erie", 30), owl.choice("Erie", 30))
    owl.start(id)
    change = Server.orders.change(owl.code, id, Edit.of(choice, owl.choice("Buffalo", 30)))
    expect ann.send(change) fails e and e.message.contains("has been started")
    expect owl.cancel(ann, id) fails e and e.message.contains("has been started")
    owl.put_back(id)
    _ = ann.send(change)
    expect owl.knocks(ann) == ["08:15 on_time"]
  })
}

test "a passenger can't see the queue or work it, even for their own tray" with scenarios {
  play(() => {
    (owl, ann) = (set_up_train(), joined("ann"))
    id = owl.order(ann, "Erie", 30)
    expect ann.send(Server.queue.list(owl.code)) fails e and e.kind is :forbidden
    expect ann.send(Server.queue.risks(owl.code)) fails e and e.kind is :forbidden
    for call in [
      owl.card(id).start(),
      owl.card(id).call_off(),
      owl.card(id).serve(),
      owl.card(id).put_back(),
    ] {
      expect ann.send(call) fails e and e.kind is :forbidden
    }
  })
}
