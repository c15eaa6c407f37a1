// Decides whether to take a new or changed order, by comparing forecasts with and without it.
import ../share/breakfast { leads }
import ./forecast { Outlook }
import ./order { Choice, Lead, Stage }
import ./promises { morning_on, with_order }
import ./train { Train }

// All that there is to go by when someone makes a choice for order number `place`.
pub data Hearing {
  train: Train,
  orders: List<(Choice, Stage)>,  // in the order that they were placed
  is_same_person: List<Bool>,     // for each, whether it's the chooser's too
  place: Size,                    // For a new order, that's the one after the last.
  now: Moment,
} where place <= orders.size and is_same_person.size == orders.size

pub type Verdict =
  | accepted
  | no_time                  // It wouldn't have a knock, or another order would lose one.
  | too_many(at_most: Int)   // The same, but there's time for fewer trays.
  | too_soon(instead: Lead)  // It would make someone else late, which `instead` wouldn't.

pub fn Hearing.judge(self, choice: Choice) -> Verdict {
  claim succeeds == (@has_stop_for(choice) and every (it, _) in @orders { @has_stop_for(it) })
  claim if succeeds { @is_true_verdict(choice, result) }

  before = forecast.for_train(@train, @orders, @now)
  asked = @effect_of(choice, before)

  // A flagged order's passenger may still choose another time, or fewer trays.
  needs_room = @orders.get(@place) is not some((was, _))
    or choice.stop_id != was.stop_id
    or choice.tray_ids.size > was.tray_ids.size
  if needs_room and not asked.has_room { return @refusal_for_time(choice, before) }
  if not asked.makes_others_late { return :accepted }

  for at, lead in reverse leads {
    invariant every longer in leads[at..] {
      longer >= choice.lead or not @spares_the_others(before, Choice { ..choice, lead: longer })
    }

    if lead < choice.lead and not @effect_of(Choice { ..choice, lead }, before).makes_others_late {
      return :too_soon(lead)
    }
  }

  :accepted
}

// A smaller order can cost someone their knock where a larger one wouldn't, so each size is tried.
fn Hearing.refusal_for_time(self, choice: Choice, before: [Outlook]) -> Verdict {
  proved require morning_on(@train, @orders, @now, []).feeds_just(before)
  proved require @has_stop_for(choice) and every (it, _) in @orders { @has_stop_for(it) }
  claim succeeds and @names_the_most_that_fit(choice, result)

  for count in reverse 1..choice.tray_ids.size {
    invariant every more in count..choice.tray_ids.size { not @has_room_for(choice, more) }

    fewer = Choice { ..choice, tray_ids: choice.tray_ids[..count].list() }
    if @effect_of(fewer, before).has_room { return :too_many(count) }
  }

  :no_time
}

data Effect { has_room: Bool, makes_others_late: Bool }

fn Hearing.effect_of(self, choice: Choice, before: [Outlook]) -> Effect {
  proved require morning_on(@train, @orders, @now, []).feeds_just(before)
  proved require every (it, _) in @orders { @has_stop_for(it) }
  claim succeeds == @has_stop_for(choice)
  claim if succeeds {
    result.has_room == promises.has_room_at(@train, @orders, @place, choice, @now)
  }

  claim if succeeds {
    result.makes_others_late != @spares_the_others(before, choice)
  }

  after = @forecast_with(choice)
  Effect {
    has_room: after[@place].status.is_expected() and not is_any_knock_lost(before, after),
    makes_others_late: @is_anyone_else_late(before, after),
  }
}

fn is_any_knock_lost(before: [Outlook], after: [Outlook]) -> Bool {
  require before.size <= after.size
  claim result == any i, was in before {
    was.status.is_expected() and not after[i].status.is_expected()
  }

  for i, was in before {
    if was.status.is_expected() and not after[i].status.is_expected() { return true }
  }

  false
}

fn Hearing.is_anyone_else_late(self, before: [Outlook], after: [Outlook]) -> Bool {
  require before.size == @orders.size <= after.size
  claim result == any i, was in before {
    i != @place and not @is_same_person[i] and is_made_late(was, after[i])
  }

  for i, was in before {
    if i != @place and not @is_same_person[i] and is_made_late(was, after[i]) { return true }
  }

  false
}

fn is_made_late(was: Outlook, now: Outlook) -> Bool {
  now.status is :late and was.knock is some(had) and now.knock is some(knock) and knock > had
}

fn Hearing.forecast_with(self, choice: Choice) -> List<Outlook> {
  spec with_it = with_order(@orders, @place, choice)
  claim succeeds == every (it, _) in with_it { @has_stop_for(it) }
  claim if succeeds {
    morning_on(@train, with_it, @now, result).keeps_every_promise()
  }

  claim if succeeds { morning_on(@train, with_it, @now, []).feeds_just(result) }

  var orders = copy @orders
  if @place < orders.size {
    orders[@place] = (choice, :waiting)
  } else {
    orders.push((choice, :waiting))
  }

  forecast.for_train(@train, orders, @now)
}

// ## What the claims mean

pub spec fn Hearing.is_true_verdict(self, choice: Choice, verdict: Verdict) -> Bool {
  has_time =
    @needs_no_more_time(choice) or promises.has_room_at(@train, @orders, @place, choice, @now)
  forecast.for_train(@train, @orders, @now) returns before and match verdict {
    :no_time | :too_many(_) => not has_time and @names_the_most_that_fit(choice, verdict)
    :accepted =>
      has_time and (@spares_the_others(before, choice) or @has_no_kinder_choice(before, choice, 0))
    :too_soon(instead) => has_time
      and not @spares_the_others(before, choice)
      and is_nearer(instead, choice)
      and @spares_the_others(before, Choice { ..choice, lead: instead })
      and @has_no_kinder_choice(before, choice, instead)
  }
}

// Of the numbers of trays below the one that was chosen, it gives the largest that there's room
// for.
spec fn Hearing.names_the_most_that_fit(self, choice: Choice, verdict: Verdict) -> Bool {
  match verdict {
    :no_time => every count in 1..choice.tray_ids.size { not @has_room_for(choice, count) }
    :too_many(most) => @has_room_for(choice, most)
      and every count in most + 1..choice.tray_ids.size { not @has_room_for(choice, count) }
    :accepted | :too_soon(_) => false
  }
}

// Whether there'd be room for the choice with only the first `count` of its trays.
spec fn Hearing.has_room_for(self, choice: Choice, count: Int) -> Bool {
  1 <= count < choice.tray_ids.size
    and promises.has_room_at(
      @train,
      @orders,
      @place,
      Choice { ..choice, tray_ids: choice.tray_ids[..count] },
      @now,
    )
}

// The order is already for that station, and has at least that many trays.
spec fn Hearing.needs_no_more_time(self, choice: Choice) -> Bool {
  (was, _) = @orders.get(@place) else return false
  was.stop_id == choice.stop_id and was.tray_ids.size >= choice.tray_ids.size
}

spec fn Hearing.has_stop_for(self, choice: Choice) -> Bool {
  @train.stops.any(it => it.id == choice.stop_id)
}

// Each nearer choice that's longer than `above` would make someone else late.
spec fn Hearing.has_no_kinder_choice(self, before: [Outlook], choice: Choice, above: Int) -> Bool {
  every lead: Lead {
    if is_nearer(lead, choice) and lead > above {
      not @spares_the_others(before, Choice { ..choice, lead })
    }
  }
}

spec fn is_nearer(lead: Int, choice: Choice) -> Bool {
  lead is 20 | 30 | 45 | 60 | 90 | 120 and lead < choice.lead
}

// Nobody else's knock would be later than both the one that they have and the time they asked for.
spec fn Hearing.spares_the_others(self, before: [Outlook], choice: Choice) -> Bool {
  opaque
  with_it = with_order(@orders, @place, choice)
  @forecast_with(choice) returns told and every i, was in before {
    after = morning_on(@train, with_it, @now, told)
    if i != @place
        and @is_same_person.get(i) != true
        and was.knock is some(had)
        and after.planned(i) is some(knock) {
      knock <= had or knock <= after.orders[i].wanted
    }
  }
}
