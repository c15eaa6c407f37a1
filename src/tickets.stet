// Writes out orders for the page, whether for their passenger or for a steward.
import ../share/ticket { TicketOf }
import ./access { OpenedOrder }
import ./account
import ./order { Choice }
import ./state { State }
import ./ticket_promises { are_written_from, describes }
import ./train { Train, TrayDetails }
import ./train_clock { TrainClock }

pub type Ticket = TicketOf<Choice, TrayDetails>

pub fn write(db: State, code: Str, orders: [OpenedOrder]) -> List<Ticket> {
  claim if succeeds { are_written_from(result, db, code, orders) }

  saved = access.train(db, code)
  clock = TrainClock(saved.details)
  orders.map(opened => ticket_for(opened, account.name_of(db, opened.owner), saved, clock))
}

fn ticket_for(
  opened: OpenedOrder,
  take ordered_by: Text,
  saved: Train,
  clock: TrainClock,
) -> Ticket {
  claim if succeeds { describes(result, saved, clock, opened) }

  stop = saved.stops[saved.find_stop(opened.choice.stop_id)]
  arrival = clock.expected(stop)
  Ticket {
    id: opened.id,
    choice: opened.choice,
    ordered_by,
    is_by_steward: opened.is_by_steward,
    trays: opened.choice.tray_ids.map(id => saved.menu[saved.find_tray(id)].details),
    station: stop.details.name,
    arrival: clock.show(arrival),
    wanted: clock.show(arrival - opened.choice.lead),
    knock: opened.outlook.knock.map(it => clock.show(it)),
    status: opened.outlook.status,
    press_count: opened.press_count,
  }
}
