// Each scene is played twice, with Ann in another compartment and bound for another station. It
// fails if Bo is sent anything different, in the scene or by any route afterward. The scene in
// which every order is simply waiting is in access.tests.
import calls { Edit, Seen }
import server/scenarios { TestClient, anonymous, wait }
import server/two_worlds { Worlds }
import ./aboard { Aboard, set_up_train }
import ./account { joined }
import ./main { play }
import ./order { Choice }
import ./orders
import ./people { invited }
import ./stops { stop_at }

// Ann orders one of the choices in each world. Returns her order's id.
fn order_secretly(edit worlds: Worlds, owl: Aboard, bo: TestClient, choices: [Choice]) -> Text {
  ann = joined("ann")
  _ = worlds.secretly_either(
    owner: ann,
    outsiders: [bo, anonymous()],
    () => ann.post_call(Server.orders.place(owl.code, choices[0])),
    () => ann.post_call(Server.orders.place(owl.code, choices[1])),
  )

  ann.send(Server.orders.mine(owl.code))[0].id
}

// Bo tries each guess on Ann's order, as what he saw, and then each compartment on one of his own.
fn pry(owl: Aboard, bo: TestClient, anns_id: Str, guesses: [Choice]) {
  for guess in guesses {
    expect bo.send(Server.orders.cancel(owl.code, anns_id, Seen.of(guess))) fails e
      and e.kind is :not_found
    expect bo.send(Server.orders.change(owl.code, anns_id, Edit.of(guess, guess))) fails e
      and e.kind is :not_found

    (own, next_to_ann) = (owl.choice("Buffalo", 15), owl.choice("Buffalo", 15, guess.compartment))
    id = bo.send(Server.orders.place(owl.code, own))
    _ = bo.send(Server.orders.change(owl.code, id, Edit.of(own, next_to_ann)))
    owl.cancel(bo, id)
  }
}

// Both are wanted at 07:00.
fn erie_or_buffalo(owl: Aboard) -> List<Choice> {
  [owl.choice("Erie", 20, "14"), owl.choice("Buffalo", 105, "31")]
}

// Both are wanted at 05:10, and have the same three turns.
fn cleveland_or_elyria(owl: Aboard) -> List<Choice> {
  owl.steward.send(Server.stops.add(owl.code, stop_at("Elyria", "05:29")))
  [owl.choice("Cleveland", 20, "14"), owl.choice("Elyria", 19, "31")]
}

test "nothing leaks through a delay, or an order in hand that's rushed in one world"
    with scenarios {
  set_time_limit(5m)
  two_worlds.run(play, worlds => {
    (owl, bo) = (set_up_train(), joined("bo"))
    guesses = erie_or_buffalo(owl)
    id = order_secretly(edit worlds, owl, bo, guesses)
    for guess in guesses { _ = bo.send(Server.orders.place(owl.code, guess)) }
    owl.delay("Erie", 30)
    expect owl.knocks(bo) == ["07:24 early", "07:18 early"]

    wait(190m)
    owl.start(id)
    owl.delay("Buffalo", 60)
    expect owl.knocks(bo) == ["07:30 on_time", "08:00 on_time"]
    owl.delay("Erie", 0)
    expect owl.knocks(bo) == ["never out_of_time", "07:22 late"]
    expect bo.send(Server.orders.place(owl.code, guesses[0])) fails e and e.kind is :invalid
    pry(owl, bo, id, guesses)
  })
}

test "nothing leaks when her order leaves no time for someone else's" with scenarios {
  set_time_limit(5m)
  two_worlds.run(play, worlds => {
    (owl, bo) = (set_up_train(), joined("bo"))
    (guesses, erie) = (cleveland_or_elyria(owl), owl.choice("Erie", 20))
    id = order_secretly(edit worlds, owl, bo, guesses)
    for guess in guesses { _ = bo.send(Server.orders.place(owl.code, guess)) }
    spare = bo.send(Server.orders.place(owl.code, erie))
    for guess in guesses {
      expect bo.send(Server.orders.place(owl.code, guess)) fails e
        and e.message.contains("in time to eat")
      expect bo.send(Server.orders.change(owl.code, spare, Edit.of(erie, guess))) fails e
        and e.message.contains("in time to eat")
    }

    wait(63m)
    expect owl.knocks(bo) == ["05:09 early", "never out_of_time", "07:00 on_time"]
    pry(owl, bo, id, guesses)
  })
}

test "nothing leaks when someone is refused a time that would make her late" with scenarios {
  set_time_limit(5m)
  two_worlds.run(play, worlds => {
    (owl, bo) = (set_up_train(), joined("bo"))
    guesses = cleveland_or_elyria(owl)
    id = order_secretly(edit worlds, owl, bo, guesses)
    wait(64m)
    expect owl.order(bo, "Erie", 180) fails e and e.message.contains("Choose 2 h before")
    pry(owl, bo, id, guesses)
  })
}

test "nothing leaks when someone is told how many trays there's time for" with scenarios {
  set_time_limit(5m)
  two_worlds.run(play, worlds => {
    (owl, bo) = (set_up_train(), joined("bo"))
    guesses = cleveland_or_elyria(owl).map(it => Choice { ..it, tray_ids: owl.trays("CCO") })
    id = order_secretly(edit worlds, owl, bo, guesses)
    expect owl.order_trays(bo, "CCCC", "Cleveland", 20) fails e
      and e.message.contains("time for 3 trays")
    pry(owl, bo, id, guesses)
  })
}

test "nothing leaks when someone names the same compartment as hers" with scenarios {
  set_time_limit(5m)
  two_worlds.run(play, worlds => {
    (owl, bo) = (set_up_train(), joined("bo"))
    guesses =
      ["7", "8"].map(it => Choice { ..owl.choice("Erie", 30, it), tray_ids: owl.trays("CC") })
    id = order_secretly(edit worlds, owl, bo, guesses)
    _ = bo.send(Server.orders.place(owl.code, guesses[0]))
    expect owl.ticket(id).knock?.label == "06:50" and owl.knocks(bo) == ["06:42 early"]
    pry(owl, bo, id, guesses)
  })
}

type Ending = out_of_time | called_off | served

test "nothing leaks once her order is flagged, called off or served" with scenarios {
  set_time_limit(10m)
  ending = each(Ending.out_of_time, :called_off, :served)
  two_worlds.run(play, worlds => {
    (owl, bo) = (set_up_train(), joined("bo"))
    guesses = cleveland_or_elyria(owl)
    id = order_secretly(edit worlds, owl, bo, guesses)
    wait(80m)
    match ending {
      :out_of_time => {}
      :called_off => owl.call_off(id)
      :served => {
        owl.start(id)
        owl.serve(id)
      }
    }

    expect owl.ticket(id).status.name == ending.name
    for guess in guesses {
      expect bo.send(Server.orders.place(owl.code, guess)) fails e and e.kind is :invalid
      _ = owl.order(bo, "Erie", 120, guess.compartment)
    }

    expect owl.knocks(bo) == ["05:32 late", "05:26 late"]
    pry(owl, bo, id, guesses)
  })
}

test "nothing leaks to a former steward of an order that they took for someone else"
    with scenarios {
  set_time_limit(5m)
  two_worlds.run(play, worlds => {
    (owl, (sam, sams_id)) = (set_up_train(), invited("sam", :steward))
    guesses = erie_or_buffalo(owl)
    _ = worlds.secretly_either(
      owner: owl.steward,
      outsiders: [sam],
      () => sam.post_call(Server.orders.place(owl.code, guesses[0])),
      () => sam.post_call(Server.orders.place(owl.code, guesses[1])),
    )

    owl.steward.send(Server.people.set_role(sams_id, :passenger))
    pry(owl, sam, owl.queue()[0].id, guesses)
  })
}

// This is the limit of what's hidden, as NOTES.md says.
test "a delay that ends a clash shows that somebody gets off further down the line" with scenarios {
  (secret, knock) = each((0, "06:54 early"), (1, "07:00 on_time"))
  play(() => {
    (owl, ann, bo) = (set_up_train(), joined("ann"), joined("bo"))
    _ = ann.send(Server.orders.place(owl.code, erie_or_buffalo(owl)[secret]))
    _ = owl.order(bo, "Erie", 20)
    owl.delay("Buffalo", 30)
    expect owl.knocks(bo) == [knock]
  })
}
