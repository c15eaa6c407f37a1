import calls { Edit, Seen }
import server/access_test { Customer }
import server/request_search
import server/scenarios { TestClient, anonymous }
import server/two_worlds
import ./aboard { Aboard, set_up_train }
import ./account { joined, signed_in }
import ./main { play }
import ./menu { tray_id }
import ./order { Choice, Compartment }
import ./orders
import ./people { id_of, invited }
import ./stops { stop_at }
import ./train { TrayDetails }
import ./trains { night_owl }

// This fails if a user can see or change what's another's, or use what's only for staff. It finds
// each export by itself. A boarding code is meant to work for whoever has it.
test "each route keeps users apart" with scenarios {
  set_time_limit(5m)
  access_test.run(play, set_up_users, [
    :shared("/_calls/account/join"),
    :shared("/_calls/reset/*"),
    :shared_input("/_calls/journey/*", "code"),
    :shared_input("/_calls/orders/*", "code"),
  ])
}

// The test above lets a `:shared` route send anything. This one plays a scene twice, changing only
// a secret, and fails if any route then sends an outsider something different.
test "only staff can tell what a member's email address is" with scenarios {
  set_time_limit(5m)
  two_worlds.run(play, worlds => {
    (admin, (bo, _)) = (signed_in("admin"), invited("bo"))
    _ = worlds.secretly_either(
      owner: admin,
      outsiders: [bo, anonymous()],
      () => admin.post_call(Server.people.invite("Ann", "ann@example.com", :passenger)),
      () => admin.post_call(Server.people.invite("Ann", "amy@example.com", :passenger)),
    )
  })
}

// In both worlds Ann wants her knock at 07:00, which moves Bo's.
test "a passenger can't tell another's compartment or destination, even when their orders clash"
    with scenarios {
  set_time_limit(5m)
  two_worlds.run(play, worlds => {
    (owl, ann, bo) = (set_up_train(), joined("ann"), joined("bo"))
    (erie, buffalo) = (owl.choice("Erie", 20, "14"), owl.choice("Buffalo", 105, "31"))
    _ = worlds.secretly_either(
      owner: ann,
      outsiders: [bo, anonymous()],
      () => ann.post_call(Server.orders.place(owl.code, erie)),
      () => ann.post_call(Server.orders.place(owl.code, buffalo)),
    )

    _ = bo.send(Server.orders.place(owl.code, erie))
    expect owl.knocks(bo) == ["06:54 early"]

    // Bo probes for Ann by trying a second order at each of her possible berths and stations.
    probe = bo.send(Server.orders.place(owl.code, erie))
    _ = bo.send(Server.orders.change(owl.code, probe, Edit.of(erie, buffalo)))
    expect owl.knocks(bo) == ["06:54 early", "06:48 early"]
    owl.cancel(bo, probe)
  })
}

test "no generated request breaks a rule or panics" (seed: request_search.Seed) with scenarios {
  set_time_limit(10m)
  request_search.run(play, seed, set_up_users)
}

// List what a lower role may use after `except`, so that a route that's added later is refused too.
const only_for_admins = """
  /_calls/people/* except /_calls/people/list /_calls/people/invite /_calls/people/withdraw
  /_calls/people/set_disabled
  """

// This is called for each of two users, on one server. If the test can't make an export work, it
// prints a line to add here, and a release waits for that.
fn set_up_users(name: Str) -> Customer {
  (user, signed_out, admin) = (joined(name), joined("old-{name}"), signed_in("admin"))
  expect signed_out.post("/_calls/sign_out", "").status() == 204
  ((clerk, _), (leaver, leaver_id)) =
    (invited("clerk-{name}", :steward), invited("left-{name}", :steward))
  invite_and_withdraw(admin, name)
  use_each_route(user, Compartment.of("{name} 12") else panic("that's short enough"))
  edit_a_menu(admin)
  Customer {
    people: [user],
    staff: [copy admin, copy clerk],  // They may see every user's data.
    staff_only: [
      "/_calls/delays/*", "/_calls/menu/*", "/_calls/people/*", "/_calls/queue/*",
      "/_calls/stops/*", "/_calls/trains/*",
    ],
    refused: [(signed_out, "/_calls/account/me"), (clerk, only_for_admins)],
    leavers: [(leaver, admin.new_call(Server.people.set_disabled(leaver_id, true)))],
  }
}

fn use_each_route(user: TestClient, compartment: Compartment) {
  owl = set_up_train()
  edit_the_stops(owl)

  choice = owl.choice("Erie", 30, compartment)
  for_two = Choice { ..choice, tray_ids: owl.trays("CC") }
  ids = [choice, for_two, choice].map(it => user.send(Server.orders.place(owl.code, it)))
  _ = user.send(
    Server.orders.change(owl.code, ids[0], Edit.of(choice, owl.choice("Erie", 45, compartment)))
  )
  owl.cancel(user, ids[1])

  owl.call_off(ids[2])
  owl.put_back(ids[2])
  owl.start(ids[2])
  owl.delay("Erie", 20)
  owl.serve(ids[2])
}

// This has a train of its own, since the search couldn't replay the id of set_up_train's second
// tray.
fn edit_a_menu(steward: TestClient) {
  code = steward.send(Server.trains.add(night_owl()))
  (omelet, frittata) = (TrayDetails { name: "Omelet" }, TrayDetails { name: "Frittata" })
  steward.send(Server.menu.add(code, omelet))
  id = tray_id(steward, code, "Omelet")
  _ = steward.send(Server.menu.update(code, id, Edit.of(omelet, frittata)))
  steward.send(Server.menu.remove(code, id, Seen.of(frittata)))
}

fn edit_the_stops(owl: Aboard) {
  (buffalo, depew) = (stop_at("Buffalo", "08:45"), stop_at("Depew", "07:25"))
  _ = owl.steward.send(Server.stops.update(owl.code, owl.stop("Buffalo"), Edit.of(buffalo, depew)))
  owl.steward.send(Server.stops.remove(owl.code, owl.stop("Depew"), Seen.of(depew)))
}

fn invite_and_withdraw(admin: TestClient, name: Str) {
  admin.send(Server.people.invite("Guest", "guest-{name}@example.com", :passenger))
  id = id_of(admin, "guest-{name}")
  admin.send(Server.people.set_role(id, :steward))
  admin.send(Server.people.withdraw(id))
}
