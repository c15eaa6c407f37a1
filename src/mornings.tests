// Plays generated mornings on the server and on a plain list of orders. The proofs take the order
// of a train's rows as given, and don't follow a mutation through to the next query. This does.
import calls { Edit, ExportCall, Seen }
import server/scenarios { TestClient, wait }
import ../share/minutes { span }
import ./aboard { Aboard, Card, set_up_train }
import ./account { joined }
import ./journey
import ./main { play }
import ./menu
import ./order { Choice, Lead, Stage }
import ./orders
import ./people { invited }
import ./queue
import ./stops { stop_at }
import ./timetable { Delay }

// Times are in minutes since the kitchen opened. Without a delay, these have time for one, two
// and three orders of one tray.
table Station | title: Str  | arrives: Int {
  sandusky    | "Sandusky"  | 16
  elyria      | "Elyria"    | 22
  cleveland   | "Cleveland" | 30
  erie        | "Erie"      | 140
}

table Trays  | continentals: Int | omelets: Int {
  one        | 1                 | 0
  one_omelet | 0                 | 1
  two        | 2                 | 0
  two_mixed  | 1                 | 1
  three      | 1                 | 2
  four       | 3                 | 1
}

fn Trays.total(self) -> Int { @continentals + @omelets }

type Passenger = ann | bo | sam  // Sam is a steward, who orders for others.
type Few = Int where 0 <= it <= 7
type ShortLead = Int where 15 <= it <= 25
type Warned = of_nobody | as_on_screen | of_everyone_else
type Agreed = to_nothing | to_a_minute_less | to_just_that | to_more  // on being early

// What a passenger does to an order.
type Change =
  | move(Station, ShortLead)
  | retime(Lead)
  | retray(Trays)
  | rework(Station, ShortLead, Trays)
  | cancel

// What a steward does to one.
type Press = start(Warned, Agreed) | serve | call_off | put_back(Warned)

type Action =
  | place(Passenger, Station, ShortLead, Trays)
  | change(Few, Change)
  | press(Few, Press)
  | look                 // The steward's phone catches up, and then loses its signal.
  | held_up(Few, Press)  // This is pressed on that phone.
  | delay(Station, Few)
  | pass(Few)
  | set_extra_minutes(Few)
  | sell_out_omelets(Bool)

type Opening = List<(Passenger, Station, ShortLead, Trays)> where it.size <= 6
type Actions = List<Action> where it.size <= 16

data PlainOrder {
  id: Text,
  owner: Passenger,
  station: Station,
  lead: Lead,
  trays: Trays,
  stage: Stage,
  presses: Int = 0,
}

data Model {
  orders: List<PlainOrder> = [],
  arrivals: List<Int>,
  now: Int = 0,
  extra_minutes: Int = 2,
  has_omelets: Bool = true,
  reports: Int = 0,
}

fn Model.length(self, plain: PlainOrder) -> Int { 6 + @extra_minutes * (plain.trays.total() - 1) }

fn Model.deadline(self, station: Station) -> Int { @arrivals[Int(station)] - 10 }

fn Model.wanted(self, plain: PlainOrder) -> Int { @arrivals[Int(plain.station)] - plain.lead }

fn Model.free_from(self, listed: [PlainOrder]) -> Int {
  var free = @now
  for it in listed {
    if it.stage is :started(knock) { free = max(free, knock) }
  }

  free
}

// Whether each order has a knock to come. It does if it and those before it can be served in turn.
fn Model.who_is_fed(self, listed: [PlainOrder]) -> List<Bool> {
  free = @free_from(listed)
  var taken = List<PlainOrder>(), fed = List<Bool>()
  for it in listed {
    longer = (taken + [it]).sorted_by(plain => @deadline(plain.station))
    var is_fed = it.stage is :waiting, knock = free
    for plain in longer {
      knock += @length(plain)
      if @deadline(plain.station) < knock { is_fed = false }
    }

    if is_fed { taken = longer }
    fed.push(is_fed)
  }

  fed
}

// The last order is the one that's wanted last, of those that can wait until then.
fn Model.knocks(self, listed: [PlainOrder]) -> List<Int?> {
  fed = @who_is_fed(listed)
  var line = List.filled_by(listed.size, i => i).filter(i => fed[i])
  var knocks = List<Int?>.filled(listed.size, none), following = 9999
  while not line.is_empty() {
    turn = @free_from(listed) + line.sum(i => @length(listed[i]))
    can_wait = line.filter(i => @deadline(listed[i].station) >= turn)
    last = can_wait.max_by(i => (@wanted(listed[i]), -i)) else panic("they're all fed")
    knock = max(turn, min(@wanted(listed[last]), following))
    knocks[last] = knock
    following = knock - @length(listed[last])
    line.retain(i => i != last)
  }

  knocks
}

// A new order goes last, and a changed one keeps its place.
fn Model.with_order(self, asked: PlainOrder) -> List<PlainOrder> {
  if not @orders.any(it => it.id == asked.id) { return @orders + [asked] }
  @orders.map(it => if it.id == asked.id { copy asked } else { copy it })
}

// The ids of the other orders that would lose their knocks.
fn Model.losers(self, changed: PlainOrder) -> List<Text> {
  (was_fed, is_fed) = (@who_is_fed(@orders), @who_is_fed(@with_order(changed)))
  var ids = List<Text>()
  for i, it in @orders {
    if it.id != changed.id and was_fed[i] and not is_fed[i] { ids.push(it.id) }
  }

  ids
}

fn Model.has_room_for(self, asked: PlainOrder) -> Bool {
  (was_fed, listed) = (@who_is_fed(@orders), @with_order(asked))
  for i, is_fed in @who_is_fed(listed) {
    if not is_fed and (listed[i].id == asked.id or was_fed[i]) { return false }
  }

  true
}

fn Model.makes_others_late(self, asked: PlainOrder) -> Bool {
  (had, would_have) = (@knocks(@orders), @knocks(@with_order(asked)))
  for i, other in @orders {
    if other.id == asked.id or (other.owner == asked.owner and asked.owner is not :sam) { continue }
    if had[i] is some(was) and would_have[i] is some(knock) {
      if knock > was and knock > @wanted(other) { return true }
    }
  }

  false
}

// Part of what this order's passenger is told, if it's refused for making someone late.
fn Model.advice_for(self, asked: PlainOrder) -> Text? {
  if not @makes_others_late(asked) { return none }
  choices: List<Lead> = [120, 90, 60, 45, 30, 20]
  nearer = try choices.first_where(
    lead => lead < asked.lead and not @makes_others_late(PlainOrder { ..asked, lead })
  )
  "Choose {span(nearer)} before"
}

// Part of what's said if `asked` is refused. If it's a change, `was` is the order as it stands.
fn Model.refusal_of(self, asked: PlainOrder, was: PlainOrder?) -> Text? {
  is_larger = asked.trays.total() > (was?.trays.total() else 0)
  others = @orders.filter(
    it => it.owner == asked.owner and it.id != asked.id and it.stage is not :called_off
  )
  held = others.sum(it => it.trays.total()) + asked.trays.total()
  if is_larger and held > 4 and asked.owner is not :sam { return "up to 4 trays" }
  if not @has_omelets and asked.trays.omelets > (was?.trays.omelets else 0) {
    return "has sold out"
  }

  is_like_a_move = is_larger or was?.station != asked.station
  if is_like_a_move and not @has_room_for(asked) {
    fewer = Trays.all.filter(
      trays => trays.total() < asked.trays.total() and @has_room_for(PlainOrder { ..asked, trays })
    )
    most = fewer.map(it => it.total()).max() else return "a tray to you in time to eat"
    return "time for {most} tray"
  }

  if is_like_a_move or was?.lead != asked.lead { @advice_for(asked) } else { none }
}

fn Model.knock_of(self, plain: PlainOrder) -> Int? {
  @knocks(@orders)[try @orders.find_where(it => it.id == plain.id)]
}

fn Model.is_rushed(self, plain: PlainOrder) -> Bool {
  plain.stage is :started(knock) and max(knock, @now) > @deadline(plain.station)
}

// The steward's phone, as it last showed an order.
data Look { model: Model, plain: PlainOrder, card: Card }

// Whether something that stops this press, other than another press, has happened since `look`.
fn Model.has_changed(self, plain: PlainOrder, look: Look, button: Press) -> Bool {
  (had, has) = (look.model.knock_of(look.plain), @knock_of(plain))
  match button {
    :start(_, _) | :call_off => plain.stage is :waiting
      and (plain != look.plain
        or @wanted(plain) != look.model.wanted(look.plain)
        or (had is none) != (has is none)
        or (had != has and @reports > look.model.reports))
    :put_back(_) => @is_rushed(plain) != look.model.is_rushed(look.plain)
    :serve => false
  }
}

fn Model.after_press(self, plain: PlainOrder, button: Press) -> PlainOrder {
  stage: Stage = match button {
    :start(_, _) => :started(@now + @length(plain))
    :serve => :served(@now)
    :call_off => :called_off
    :put_back(_) => :waiting
  }

  PlainOrder { ..plain, stage, presses: plain.presses + 1 }
}

// How early the order's knock would be, if it were started now.
fn Model.early_by(self, plain: PlainOrder) -> Int {
  (@knock_of(plain) else @wanted(plain)) - (@now + @length(plain))
}

fn Agreed.minutes(self, early_by: Int) -> Int {
  match self {
    :to_nothing => 0
    :to_a_minute_less => early_by - 1
    :to_just_that => early_by
    :to_more => early_by + 1
  }
}

data Run {
  owl: Aboard,
  passengers: List<TestClient>,
  opens: Int,
  model: Model,
  looks: List<Look> = [],
}

fn Run.look_at(self, plain: PlainOrder) -> Look {
  Look { model: @model, plain, card: @owl.card(plain.id) }
}

fn Run.choice(self, plain: PlainOrder) -> Choice {
  letters = "C".repeat(plain.trays.continentals) + "O".repeat(plain.trays.omelets)
  Choice { ..@owl.choice(plain.station.title, plain.lead), tray_ids: @owl.trays(letters) }
}

fn Run.place(edit self, owner: Passenger, station: Station, lead: Lead, trays: Trays = :one) {
  asked = PlainOrder { id: "", owner, station, lead, trays, stage: :waiting }
  refusal = @model.refusal_of(asked, none)
  id = @passengers[Int(owner)].send(Server.orders.place(@owl.code, @choice(asked))) catch e {
    expect e.kind is :invalid and refusal is some(words) and e.message.contains(words)
    return
  }

  expect refusal is none
  @model.orders.push(PlainOrder { ..asked, id })
}

fn Run.change(edit self, place: Size, change: Change) {
  was = copy @model.orders[place]
  asked = match change {
    :move(station, lead) => PlainOrder { ..was, station, lead }
    :retime(lead) => PlainOrder { ..was, lead }
    :retray(trays) => PlainOrder { ..was, trays }
    :rework(station, lead, trays) => PlainOrder { ..was, station, lead, trays }
    :cancel => return @cancel(place)
  }

  changing = Server.orders.change(@owl.code, was.id, Edit.of(@choice(was), @choice(asked)))
  reply = @passengers[Int(was.owner)].post_call(changing)
  refusal = @model.refusal_of(asked, was)
  if was.stage is :waiting and refusal is some(words) { expect reply.contains(words) }
  is_saved = was.stage is :waiting and refusal is none
  expect reply.status() == status_if(is_saved)
  if is_saved { @model.orders[place] = asked }
}

fn Run.cancel(edit self, place: Size) {
  was = copy @model.orders[place]
  cancelling = Server.orders.cancel(@owl.code, was.id, Seen.of(@choice(was)))
  is_saved = was.stage is :waiting
  expect @passengers[Int(was.owner)].post_call(cancelling).status() == status_if(is_saved)
  if is_saved { _ = @model.orders.remove(place) }
}

fn status_if(is_saved: Bool) -> Int {
  if is_saved { 200 } else { 400 }
}

// The ids that a press says it was warned of. If the page has a working button for it, that has to
// warn of just the right ones.
fn Run.told_of(self, changed: PlainOrder, warned: Warned, has_button: Bool) -> List<Text> {
  risks = @owl.steward.send(Server.queue.risks(@owl.code))
  shown = risks.filter(it => it.id == changed.id).flat_map(risk => risk.losers.map(it => it.id))
  if has_button { expect shown == @model.losers(changed) }
  match warned {
    :of_nobody => []
    :as_on_screen => shown
    :of_everyone_else => @model.orders.map(it => it.id).filter(id => not shown.has(id))
  }
}

// What a button sends, and whether the model would save it from a screen that's up to date.
data Attempt { call: ExportCall<()>, is_allowed: Bool }

fn Run.attempt(self, was: PlainOrder, button: Press, card: Card) -> Attempt {
  pressed = @model.after_press(was, button)
  losers = @model.losers(pressed)
  match button {
    :start(warned, agreed) => {
      can_start = was.stage is :waiting and not @model.orders.any(it => it.stage is :started(_))
      told = @told_of(pressed, warned, can_start)
      early_by = @model.early_by(was)
      minutes = agreed.minutes(early_by)
      is_too_early = early_by > 5 and minutes < early_by
      Attempt {
        call: card.start(told, minutes),
        is_allowed: can_start and not is_too_early and losers.all(it => told.has(it)),
      }
    }
    :serve => Attempt { call: card.serve(), is_allowed: was.stage is :started(_) }
    :call_off => Attempt { call: card.call_off(), is_allowed: was.stage is :waiting }
    :put_back(warned) => {
      told = @told_of(pressed, warned, was.stage is not :waiting)
      Attempt { call: card.put_back(told), is_allowed: losers.all(it => told.has(it)) }
    }
  }
}

fn Run.press(edit self, place: Size, button: Press, is_held_up: Bool = false) {
  was = copy @model.orders[place]

  // No screen has Put back for an order that's waiting, so that can't be held up.
  earlier = @looks.first_where(
    it => is_held_up
      and it.plain.id == was.id
      and (button is not :put_back(_) or it.plain.stage is not :waiting)
  )
  look = copy (earlier else @look_at(was))
  attempt = @attempt(was, button, look.card)
  reply = @owl.steward.post_call(attempt.call)

  has_missed_a_press = look.plain.presses != was.presses
  has_changed = not has_missed_a_press and @model.has_changed(was, look, button)
  expect reply.contains("Another press came first") == has_missed_a_press
  expect reply.contains("changed_elsewhere") == has_changed
  is_saved = attempt.is_allowed and not has_missed_a_press and not has_changed
  expect reply.status() == status_if(is_saved)
  if is_saved { @model.orders[place] = @model.after_press(was, button) }
}

fn Run.delay(edit self, from: Station, minutes: Delay) {
  @owl.delay(from.title, minutes)
  @model.reports += 1
  var next = from, next_delay: Int = minutes
  for station in Station.all.reversed() {
    own = @model.arrivals[Int(station)] - station.arrives
    if Int(station) < Int(from) {
      if 2 * (own - next_delay) <= next.arrives - station.arrives { next_delay = own }
      next = station
    }

    @model.arrivals[Int(station)] = station.arrives + next_delay
  }
}

fn Run.flagged(self) -> List<Text> {
  @owl.queue().filter(it => it.status is :out_of_time).map(it => it.id)
}

fn Run.act(edit self, action: Action) {
  (flagged_before, trays_before) = (@flagged(), @model.orders.sum(it => it.trays.total()))
  match action {
    :place(owner, station, lead, trays) => @place(owner, station, lead, trays)
    :change(pick, change) => if not @model.orders.is_empty() {
      @change(pick % @model.orders.size, change)
    }
    :press(pick, button) => if not @model.orders.is_empty() {
      @press(pick % @model.orders.size, button)
    }
    :look => @looks = @model.orders.map(it => @look_at(it))
    :held_up(pick, button) => if not @model.orders.is_empty() {
      @press(pick % @model.orders.size, button, is_held_up: true)
    }
    :delay(from, minutes) => @delay(from, minutes)
    :pass(minutes) => {
      wait(1m * minutes)
      @model.now += minutes
    }
    :set_extra_minutes(minutes) => {
      @owl.set_extra_minutes(minutes)
      @model.extra_minutes = minutes
    }
    :sell_out_omelets(is_sold_out) => {
      @owl.steward.send(Server.menu.set_sold_out(@owl.code, @owl.tray("Omelet"), is_sold_out))
      @model.has_omelets = not is_sold_out
    }
  }

  // Whatever the model says, nothing that a passenger does costs anyone their breakfast, unless
  // they give up trays and that lets a flagged order back in.
  if action is :place(_, _, _, _) | :change(_, _) {
    flagged = @flagged()
    has_freed_time = @model.orders.sum(it => it.trays.total()) < trays_before
    is_one_back_in = @model.orders.any(it => flagged_before.has(it.id) and not flagged.has(it.id))
    expect flagged.all(it => flagged_before.has(it)) or (has_freed_time and is_one_back_in)
  }

  @compare()
}

fn Run.compare(self) {
  listed = @owl.queue()
  knocks = @model.knocks(@model.orders)
  tickets = @model.orders.map(
    plain => copy (listed.first_where(it => it.id == plain.id) else panic("an order has gone"))
  )
  expect listed.size == tickets.size
  for i, plain in @model.orders {
    expect tickets[i].trays.map(it => it.name)
      == List.filled(plain.trays.continentals, Text("Continental"))
        + List.filled(plain.trays.omelets, Text("Omelet"))
    expect tickets[i].wanted.minute - @opens == @model.wanted(plain)
    expect match plain.stage {
      :waiting => (tickets[i].status is :out_of_time) == (knocks[i] is none)
        and tickets[i].knock?.minute == knocks[i].map(it => @opens + it)
      :started(knock) | :served(knock) => tickets[i].knock?.minute == @opens + knock
      :called_off => tickets[i].status is :called_off
    }
  }

  for owner in Passenger.all {
    expect @passengers[Int(owner)].send(Server.orders.mine(@owl.code))
      == tickets.filter(it => it.ordered_by == owner.name)
  }
}

// It's 05:00, and nobody has ordered.
fn Run.new() -> Run {
  (owl, passengers) = (set_up_train(), [joined("ann"), joined("bo"), invited("sam", :steward).0])
  owl.steward.send(Server.stops.add(owl.code, stop_at("Sandusky", "05:16")))
  owl.steward.send(Server.stops.add(owl.code, stop_at("Elyria", "05:22")))
  wait(1h)
  opens = owl.steward.send(Server.journey.get(owl.code)).kitchen_opens.minute
  Run { owl, passengers, opens, model: Model { arrivals: Station.all.map(it => it.arrives) } }
}

test "the server agrees with a plain list of orders" (opening: Opening, actions: Actions)
    with scenarios {
  set_time_limit(5m)
  play(() => {
    var run = Run()
    for (owner, station, lead, trays) in opening { run.act(:place(owner, station, lead, trays)) }
    run.act(:look)
    for action in actions { run.act(action) }
  })
}

// Few generated mornings have a flagged order to get in the way. In these, the train was seven
// minutes late when people ordered, and is now on time.
test "they agree on each move that could be made while an order is flagged" with scenarios {
  set_time_limit(5m)
  ordered: List<Station> = each(
    [:elyria, :elyria, :elyria, :cleveland],
    [:sandusky, :sandusky, :elyria, :erie],
    [:cleveland, :cleveland, :elyria, :sandusky],
  )
  (mover, station) = (each(0..4), each(Station.all))
  play(() => {
    var run = Run()
    run.act(:delay(:sandusky, 7))
    for it in ordered { run.act(:place(:ann, it, 20, :one)) }
    run.act(:delay(:sandusky, 0))
    expect run.flagged().size == 1
    run.act(:change(mover, :move(station, 20)))
  })
}

// The train was 30 minutes late when these were ordered, and is now on time. That leaves the second
// one flagged, and the third with some of the time that the second would need.
test "they agree on each change of trays while a larger order is flagged" with scenarios {
  set_time_limit(5m)
  (changer, trays) = (each(0..3), each(Trays.one_omelet, :two, :three, :four))
  change: Change = each(:retray(trays), :rework(:cleveland, 25, trays), :rework(:elyria, 20, trays))
  play(() => {
    var run = Run()
    run.delay(:sandusky, 30)
    run.place(:ann, :cleveland, 20, :three)
    run.place(:bo, :cleveland, 20, :four)
    run.place(:sam, :cleveland, 20, :one)
    run.act(:delay(:sandusky, 0))
    expect run.flagged() == [run.model.orders[1].id]
    run.act(:change(changer, change))
  })
}

// Each of these is for Erie, and the attendant's first turn is 45 minutes before it.
test "they agree on each time that a latecomer could order or change to" with scenarios {
  set_time_limit(5m)
  promised: List<(Passenger, Lead)> =
    each([(:ann, 45)], [(:sam, 45), (:bo, 30)], [(:ann, 90), (:bo, 20), (:ann, 30)])
  (latecomer, is_change) = (each(Passenger.all), each(false, true))
  lead: Lead = each(15, 30, 31, 45, 90, 180)
  play(() => {
    var run = Run()
    for (owner, asked) in promised { run.place(owner, :erie, asked) }
    if is_change { run.place(latecomer, :erie, 15) }
    wait(89m)
    run.model.now += 89
    if is_change {
      run.change(promised.size, :retime(lead))
    } else {
      run.place(latecomer, :erie, lead)
    }

    run.compare()
  })
}

// Ann's knock is at 05:15. Bo's order is flagged, and was wanted then too. Either would be seven
// minutes early if it were started at 05:00.
test "they agree on each start that would be early" with scenarios {
  set_time_limit(5m)
  (minutes, agreed) = (each(0, 1, 2), each(Agreed.all))
  place = each(1, 2)
  play(() => {
    var run = Run()
    run.delay(:sandusky, 30)
    run.place(:sam, :elyria, 15)
    run.place(:ann, :cleveland, 15, :two)
    run.place(:bo, :cleveland, 15, :two)
    run.delay(:sandusky, 0)
    expect run.flagged() == [run.model.orders[2].id]
    run.act(:pass(minutes))
    run.act(:press(place, :start(:as_on_screen, agreed)))
  })
}

// Few generated mornings hold up a press on an order that something has happened to. Here Bo's
// order makes Ann's early, and hers is pressed.
test "they agree on each press that's held up while something else happens" with scenarios {
  set_time_limit(5m)
  meanwhile: List<Action> = each(
    [:pass(2)],
    [:change(0, :cancel)],
    [:delay(:sandusky, 2)],
    [:delay(:cleveland, 2)],
    [:delay(:erie, 2)],
    [:change(1, :retray(:one_omelet))],
    [:press(1, :call_off), :press(1, :put_back(:as_on_screen))],
  )
  button: Press =
    each(:start(:as_on_screen, :to_nothing), :start(:as_on_screen, :to_just_that), :call_off)
  play(() => {
    var run = Run()
    run.place(:bo, :cleveland, 18)
    run.place(:ann, :elyria, 15)
    run.act(:look)
    for action in meanwhile { run.act(action) }
    run.act(:held_up(Few(run.model.orders.size - 1), button))
  })
}
