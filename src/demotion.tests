// What becomes of someone's orders when their role changes.
import calls { Edit, Seen }
import test_tabs { css }
import server/scenarios { kill, TestClient }
import ./aboard { Aboard, set_up_train }
import ./account { joined, signed_in }
import ./main { play, play_from }
import ./orders
import ./people { id_of, invited }
import ./roles { Role }
import ./trains

// The store as 52452fa saved it, when orders didn't say whether a steward had placed them. On the
// Night Owl, Sam, a steward, has taken S1 and then S2 for Buffalo 30, and Ann has ordered for
// Erie 30, in 7. It's from a scene that was played two weeks before, so its passwords work in
// scenes, and its requests' keys have expired.
const first_release: [(Str, [u8])] = [("data/state.0", state_0), ("data/state.1", state_1)]
const state_0: [u8] = embed "first_release/state.0"
const state_1: [u8] = embed "first_release/state.1"

fn upgraded_train() -> Aboard {
  steward = signed_in("admin")
  Aboard { code: steward.send(Server.trains.list())[0].code, steward }
}

fn give_role(owl: Aboard, name: Str, role: Role) {
  owl.steward.send(Server.people.set_role(id_of(owl.steward, name), role))
}

// What `user` is told when they cancel the order `id`, and when they change it.
fn refusals(owl: Aboard, user: TestClient, id: Str) -> List<(Int, Text)> {
  (was, moved) = (owl.choice("Buffalo", 30, "S1"), owl.choice("Buffalo", 30, "99"))
  replies = [
    user.post_call(Server.orders.cancel(owl.code, id, Seen.of(was))),
    user.post_call(Server.orders.change(owl.code, id, Edit.of(was, moved))),
  ]
  replies.map(it => (it.status(), it.text_at("message")))
}

test "a steward who is made a passenger loses the orders that they took for others" with scenarios {
  play(() => {
    (owl, (sam, _)) = (set_up_train(), invited("sam", :steward))
    (taken, corrected) = (owl.choice("Erie", 30, "7"), owl.choice("Erie", 30, "8"))
    ids = List.filled_by(4, _ => sam.send(Server.orders.place(owl.code, taken)))
    _ = sam.send(Server.orders.change(owl.code, ids[0], Edit.of(taken, corrected)))

    give_role(owl, "sam", :passenger)
    expect owl.knocks(sam).is_empty() and sam.send(Server.orders.my_rides()).is_empty()
    expect owl.cancel(sam, ids[0]) fails e and e.kind is :not_found
    expect sam.send(Server.orders.change(owl.code, ids[1], Edit.of(taken, corrected))) fails e
      and e.kind is :not_found

    // Those orders still come, and don't count against Sam's own.
    _ = owl.order(sam, "Buffalo", 30)
    expect owl.knocks(sam) == ["08:15 on_time"]
    expect owl.queue().size == 5
  })
}

test "a steward who is made a passenger loses the orders that the first release saved"
    with scenarios {
  play_from(first_release, () => {
    (owl, sam, ann) = (upgraded_train(), signed_in("sam"), signed_in("ann"))
    s1 = sam.send(Server.orders.mine(owl.code))[0].id
    give_role(owl, "sam", :passenger)
    for is_restarted in [false, true] {
      if is_restarted {
        kill()
        scenarios.start([])
      }

      expect owl.knocks(sam).is_empty() and sam.send(Server.orders.my_rides()).is_empty()
      expect refusals(owl, sam, s1) == refusals(owl, sam, "no such order")
      expect owl.lines() == ["7 06:50 on_time", "S2 08:09 early", "S1 08:15 on_time"]
      expect owl.knocks(ann) == ["06:50 on_time"]
    }
  })
}

test "they also lose an order that they placed as a passenger, which is then one that they took"
    with scenarios, test_tabs {
  play(() => {
    (owl, cy) = (set_up_train(), joined("cy"))
    _ = owl.order(cy, "Erie", 30)
    give_role(owl, "cy", :passenger)
    expect owl.knocks(cy) == ["06:50 on_time"]

    give_role(owl, "cy", :steward)
    give_role(owl, "cy", :passenger)
    tab = owl.open_queue()
    expect tab.texts(css(".knock-cell .time")) == ["06:50"]
    expect tab.texts(css(".queue .compartment + small")) == ["Taken by cy"]

    _ = owl.order(cy, "Buffalo", 45)
    expect owl.knocks(cy) == ["08:00 on_time"]
  })
}

// Cy has an order at each stage from their time as a passenger, and one on another train.
test "only being made a passenger takes orders away, and each keeps its place, stage and knock"
    with scenarios {
  (was, given) = (each(Role.all), each(Role.all))
  play(() => {
    (owl, lark, cy, ann) = (set_up_train(), set_up_train(), joined("cy"), joined("ann"))
    ids = ["1", "2", "3", "4"].map(it => owl.order(cy, "Erie", 30, it))
    _ = (owl.order(ann, "Erie", 30, "A"), lark.order(cy, "Erie", 30))
    owl.call_off(ids[0])
    owl.start(ids[1])
    owl.serve(ids[1])
    owl.start(ids[2])
    before = owl.lines()

    give_role(owl, "cy", was)
    give_role(owl, "cy", given)
    is_demoted = was is not :passenger and given is :passenger
    expect (owl.knocks(cy).size, lark.knocks(cy).size) == if is_demoted { (0, 0) } else { (4, 1) }
    expect owl.lines() == before and owl.knocks(ann) == ["06:44 early"]
  })
}
