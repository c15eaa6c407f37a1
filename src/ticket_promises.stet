// What a list of tickets promises about the saved orders. This carries the rules in promises.stet
// as far as the queries' replies. None of it is ever run, so it opens nobody's choice.
import server/backend { User }
import server/private_rows
import ./access { OpenedOrder }
import ./admission { Hearing, Verdict }
import ./forecast { Outlook }
import ./order { Choice, Order }
import ./promises { arrival_at, morning_on }
import ./roles { Role }
import ./state { State }
import ./tickets { Ticket }
import ./train { Train }
import ./train_clock { TrainClock }

pub type OrderRow = ((Text, Text), Order)

pub spec data Orderer { id: Text, is_steward: Bool }

pub spec fn orderer(user: User) -> Orderer {
  Orderer { id: user.id, is_steward: user.role >= Role.steward.rank() }
}

// A passenger's list never has an order that counts as taken by a steward, even in their own name.
pub spec fn is_listed_for(owner: Orderer?, order: OpenedOrder) -> Bool {
  person = owner else return true
  order.owner == person.id and (person.is_steward or not order.is_by_steward)
}

// There's one ticket for each of `owner`'s orders on the train, or with none for each of anyone's.
pub spec fn are_true_tickets(
  tickets: [Ticket],
  db: State,
  code: Str,
  now: Moment,
  owner: Orderer?,
) -> Bool {
  any orders: List<OpenedOrder> {
    are_true_orders(orders, db, code, now, owner) and are_written_from(tickets, db, code, orders)
  }
}

// Each order has its own part of one forecast of the whole train.
pub spec fn are_true_orders(
  orders: [OpenedOrder],
  db: State,
  code: Str,
  now: Moment,
  owner: Orderer?,
) -> Bool {
  any told: List<Outlook> {
    is_true_forecast(told, db, code, now)
      and orders == opened_rows(rows_on(db, code), told).filter(it => is_listed_for(owner, it))
  }
}

pub spec fn is_true_forecast(told: [Outlook], db: State, code: Str, now: Moment) -> Bool {
  saved = db.trains.row(code) else return false
  orders = rows_on(db, code).map(((_, it)) => (choice_in(it), it.stage))
  told.size == orders.size and morning_on(saved, orders, now, told).keeps_every_promise()
}

pub spec fn are_written_from(
  tickets: [Ticket],
  db: State,
  code: Str,
  orders: [OpenedOrder],
) -> Bool {
  saved = db.trains.row(code) else return false
  clock = TrainClock(saved.details)
  tickets.size == orders.size and every i, it in orders { describes(tickets[i], saved, clock, it) }
}

pub spec fn describes(ticket: Ticket, saved: Train, clock: TrainClock, order: OpenedOrder) -> Bool {
  ticket.id == order.id
    and ticket.choice == order.choice
    and ticket.is_by_steward == order.is_by_steward
    and ticket.press_count == order.press_count
    and ticket.status == order.outlook.status
    and ticket.knock?.minute == order.outlook.knock
    and ticket.arrival.minute == arrival_at(saved, clock, order.choice.stop_id)
    and ticket.wanted.minute == ticket.arrival.minute - order.choice.lead
    and saved.stops.any(it => it.id == order.choice.stop_id and it.details.name == ticket.station)
    and ticket.trays.size == order.choice.tray_ids.size
    and every i, id in order.choice.tray_ids {
      saved.menu.any(it => it.id == id and it.details == ticket.trays[i])
    }
}

// The verdict is the true one for giving the order `id` this choice. If it's new, it goes last.
pub spec fn is_verdict_on(
  verdict: Verdict,
  db: State,
  asker: Orderer,
  code: Str,
  id: Str,
  choice: Choice,
  now: Moment,
) -> Bool {
  saved = db.trains.row(code) else return false
  rows = rows_on(db, code)
  place = rows.find_where(((key, _)) => key.1 == id) else rows.size
  is_passengers = if place < rows.size {
    not rows[place].1.is_by_steward
  } else {
    not asker.is_steward
  }

  any hearing: Hearing {
    (hearing.train, hearing.place, hearing.now) == (saved, place, now)
      and hearing.orders == rows.map(((_, it)) => (choice_in(it), it.stage))
      and hearing.is_same_person == rows.map(
        ((_, it)) => is_passengers and it.choice.owner == asker.id and not it.is_by_steward
      )
      and hearing.is_true_verdict(choice, verdict)
  }
}

// Between the two states, no order becomes flagged but the one that's `pressed` and those `warned`
// of.
pub spec fn flags_only(
  was: State,
  db: State,
  code: Str,
  now: Moment,
  pressed: Str,
  warned: [Text],
) -> Bool {
  any before: List<OpenedOrder> {
    are_true_orders(before, was, code, now, none) and any after: List<OpenedOrder> {
      are_true_orders(after, db, code, now, none)
        and are_only_flagged_if_warned(before, after, pressed, warned)
    }
  }
}

pub spec fn are_only_flagged_if_warned(
  before: [OpenedOrder],
  after: [OpenedOrder],
  pressed: Str,
  warned: [Text],
) -> Bool {
  every was in before {
    every it in after {
      if it.id == was.id and it.outlook.status is :out_of_time {
        was.outlook.status is :out_of_time or it.id == pressed or warned.has(it.id)
      }
    }
  }
}

// The order `id` has been started, and its knock is at most `minutes` before the one that its
// passenger was expecting, or if it was flagged, before the time that they asked for.
pub spec fn wakes_early_by_at_most(
  minutes: Int,
  was: State,
  db: State,
  code: Text,
  now: Moment,
  id: Text,
) -> Bool {
  started = db.orders.row((code, id)) else return false
  :started(knock) = started.stage else return false
  any before: List<Ticket> {
    are_true_tickets(before, was, code, now, none) and any it in before {
      it.id == id and knock >= (it.knock else it.wanted).minute - minutes
    }
  }
}

// The steward's screen had shown every earlier press on the order `id`, and any other screen is now
// behind.
pub spec fn is_next_press(was: State, db: State, code: Text, id: Text, shown_count: Int) -> Bool {
  was.orders.row((code, id))?.press_count == shown_count
    and db.orders.row((code, id)) is some(pressed)
    and pressed.press_count > shown_count
}

pub spec fn rows_on(db: State, code: Str) -> [OrderRow] { db.orders.all().under(code).to_list() }

pub spec fn opened_rows(rows: [OrderRow], told: [Outlook]) -> [OpenedOrder] {
  range_list(0, min(rows.size, told.size)).map(i => opened_row(rows[i], told[i]))
}

pub spec fn opened_row(row: OrderRow, outlook: Outlook) -> OpenedOrder {
  ((_, id), saved) = row
  OpenedOrder {
    id,
    owner: saved.choice.owner,
    is_by_steward: saved.is_by_steward,
    choice: choice_in(saved),
    stage: saved.stage,
    press_count: saved.press_count,
    outlook,
  }
}

pub spec fn choice_in(saved: Order) -> Choice {
  saved.choice.read(private_rows.read_as(saved.choice.owner)) else never
}
