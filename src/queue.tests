import calls { Edit }
import tasks
import server/scenarios { kill, wait }
import ./aboard { set_up_train }
import ./account { joined }
import ./main { play }
import ./orders
import ./train { TrainDetails }
import ./trains { night_owl }

test "a delay moves the trays that are waiting, and not the one that's started" with scenarios {
  play(() => {
    (owl, ann, bo) = (set_up_train(), joined("ann"), joined("bo"))
    (id, _) = (owl.order(ann, "Erie", 60), owl.order(bo, "Erie", 30))
    wait(134m)
    owl.start(id)
    owl.delay("Erie", 45)
    kill()
    scenarios.start([])
    expect owl.knocks(ann) == ["06:20 started"] and owl.knocks(bo) == ["07:35 on_time"]

    wait(5m)
    owl.serve(id)
    owl.delay("Erie", 90)
    expect owl.knocks(ann) == ["06:19 served"] and owl.knocks(bo) == ["08:20 on_time"]
  })
}

test "making up time flags the trays that it catches out, and a new delay clears that"
    with scenarios {
  play(() => {
    (owl, ann) = (set_up_train(), joined("ann"))
    owl.delay("Erie", 60)
    (id, _) = (owl.order(ann, "Erie", 60), owl.order(ann, "Erie", 30))
    wait(190m)
    owl.start(id)
    owl.delay("Erie", 0)
    expect owl.knocks(ann) == ["07:16 rushed", "never out_of_time"]
    owl.delay("Erie", 15)
    expect owl.knocks(ann) == ["07:16 started", "07:22 late"]
  })
}

test "a passenger can't change or cancel a started tray, until it's put back" with scenarios {
  play(() => {
    (owl, ann) = (set_up_train(), joined("ann"))
    (id, choice) = (owl.order(ann, "Erie", 30), owl.choice("Erie", 30))
    owl.start(id)
    change = Server.orders.change(owl.code, id, Edit.of(choice, owl.choice("Buffalo", 30)))
    expect ann.send(change) fails e and e.message.contains("has been started")
    expect owl.cancel(ann, id) fails e and e.message.contains("has been started")
    owl.put_back(id)
    _ = ann.send(change)
    expect owl.knocks(ann) == ["08:15 on_time"]
  })
}

test "a steward whose screen is behind is told what has happened" with scenarios {
  play(() => {
    owl = set_up_train()
    (sam, id) = (copy owl.steward, owl.order(joined("ann"), "Erie", 30))
    before_delay = owl.card(id)
    owl.delay("Erie", 60)
    expect sam.send(before_delay.start()) fails e and e.code == "changed_elsewhere"
    expect sam.send(before_delay.call_off()) fails e and e.code == "changed_elsewhere"
    expect owl.serve(id) fails e and e.message == "That tray hasn't been started."
    owl.start(id)
    expect owl.start(id) fails e and e.message == "That tray has already been started."
    in_hand = owl.card(id)
    owl.serve(id)
    expect sam.send(in_hand.put_back()) fails e
      and e.message
        == "Another press came first. That tray has already been served. Look at the queue again."
  })
}

test "a Put back is refused if the order in hand has since been rushed" with scenarios {
  play(() => {
    owl = set_up_train()
    id = owl.order(joined("ann"), "Erie", 30)
    owl.delay("Erie", 20)
    wait(186m)
    owl.start(id)
    with_time_to_eat = owl.card(id)
    owl.delay("Erie", 0)
    expect owl.steward.send(with_time_to_eat.put_back()) fails e and e.code == "changed_elsewhere"
  })
}

type Meanwhile = nothing | time_passes | another_is_cancelled | pace_quickens | delay_further_on

test "a held-up press goes through just when the tray's flag is as the steward saw it"
    with scenarios {
  (is_start, was_flagged, meanwhile) = (each(false, true), each(false, true), each(Meanwhile.all))
  play(() => {
    (owl, ann) = (set_up_train(), joined("ann"))
    (anns, bos) = owl.flag_an_order(ann, joined("bo"))
    id = if was_flagged { bos } else { anns[2] }
    seen = owl.card(id)
    match meanwhile {
      :nothing => {}
      :time_passes => wait(63m)
      :another_is_cancelled => owl.cancel(ann, anns[0])
      :pace_quickens => {
        quicker = Edit.of(night_owl(), TrainDetails { ..night_owl(), minutes_per_tray: 5 })
        _ = owl.steward.send(Server.trains.update(owl.code, quicker))
      }
      :delay_further_on => owl.delay("Erie", 30)
    }

    is_flagged = owl.ticket(id).status is :out_of_time
    press = if is_start {
      seen.start(anns + [bos])  // It may flag whomever it has to.
    } else {
      seen.call_off()
    }

    expect (owl.steward.post_call(press).status() == 200) == (is_flagged == was_flagged)
  })
}

test "the steward is told whom each press would flag" with scenarios {
  play(() => {
    owl = set_up_train()
    expect owl.steward.send(Server.queue.risks(owl.code)).is_empty()
    ids = ["1", "2", "3"].map(it => owl.order(owl.steward, "Cleveland", 20, it))
    buffalo = owl.order(owl.steward, "Buffalo", 20, "4")
    expect owl.steward.send(Server.queue.risks(owl.code)).is_empty()
    wait(1h)
    expect owl.steward.send(Server.queue.risks(owl.code))
      == [Risk { id: buffalo, losers: [Loser { id: ids[2], compartment: "3" }] }]
  })
}

test "a passenger can't see the queue or work it, even for their own tray" with scenarios {
  play(() => {
    (owl, ann) = (set_up_train(), joined("ann"))
    id = owl.order(ann, "Erie", 30)
    expect ann.send(Server.queue.list(owl.code)) fails e and e.kind is :forbidden
    expect ann.send(Server.queue.risks(owl.code)) fails e and e.kind is :forbidden
    for call in [
      owl.card(id).start(),
      owl.card(id).call_off(),
      owl.card(id).serve(),
      owl.card(id).put_back(),
    ] {
      expect ann.send(call) fails e and e.kind is :forbidden
    }
  })
}

test "of two trays that are started at once, only one is" with scenarios {
  play(() => {
    (owl, ann) = (set_up_train(), joined("ann"))
    starts = ["Erie", "Buffalo"].map(it => owl.card(owl.order(ann, it, 30)).start())
    replies = simulate(only: [], () => tasks.map_index(2, i => owl.steward.post_call(starts[i])))
    expect replies.count(it => it.status() == 200) == 1
    expect replies.count(it => it.contains("already on its way")) == 1
  })
}

test "of three presses that are made at once from the same screen, only one is saved"
    with scenarios {
  play(() => {
    (owl, ann) = (set_up_train(), joined("ann"))
    id = owl.order(ann, "Erie", 30)
    owl.start(id)
    card = owl.card(id)
    made = [card.serve(), card.put_back(), card.put_back()]
    replies = simulate(only: [], () => tasks.map_index(3, i => owl.steward.post_call(made[i])))
    expect replies.count(it => it.status() == 200) == 1
    expect replies.count(it => it.contains("Look at the queue again")) == 2
  })
}

test "if a start races with a cancellation, exactly one of them happens" with scenarios {
  play(() => {
    (owl, ann) = (set_up_train(), joined("ann"))
    id = owl.order(ann, "Erie", 30)
    racers = [(copy owl.steward, owl.card(id).start()), (copy ann, owl.cancelling(id))]
    worked = simulate(
      only: [],
      () => tasks.map_index(2, i => racers[i].0.post_call(racers[i].1).status() == 200),
    )
    expect worked[0] != worked[1] and owl.knocks(ann).is_empty() == worked[1]
  })
}

test "if Put back races with an order for the last turn, exactly one of them happens"
    with scenarios {
  play(() => {
    (owl, ann) = (set_up_train(), joined("ann"))
    ids = List.filled_by(3, _ => owl.order(owl.steward, "Cleveland", 20))
    owl.call_off(ids[0])
    putting_back = owl.card(ids[0]).put_back()
    placing = Server.orders.place(owl.code, owl.choice("Cleveland", 20))
    replies = simulate(only: [], () => tasks.map_index(2, i => if i == 0 {
      owl.steward.post_call(putting_back)
    } else {
      ann.post_call(placing)
    }))

    expect replies.count(it => it.status() == 200) == 1
    expect not owl.queue().any(it => it.status is :out_of_time)
  })
}
