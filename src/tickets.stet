// An order as the page shows it, whether to its passenger or to a steward.
import ../share/minutes { Time }
import ./access { OpenedOrder }
import ./account
import ./forecast { Status }
import ./order { Choice }
import ./state { State }
import ./train { TrayDetails }
import ./train_clock { TrainClock }

pub data Ticket {
  key id: Text,
  choice: Choice,
  ordered_by: Text,
  tray: TrayDetails,
  station: Text,
  arrival: Time,
  wanted: Time,
  knock: Time?,
  status: Status,
}

pub fn write(db: State, code: Str, orders: [OpenedOrder]) -> List<Ticket> {
  saved = access.train(db, code)
  clock = TrainClock(saved.details)
  orders.map(opened => {
    stop = saved.stops[saved.find_stop(opened.choice.stop_id)]
    arrival = clock.expected(stop)
    Ticket {
      id: opened.id,
      choice: opened.choice,
      ordered_by: account.name_of(db, opened.owner),
      tray: saved.menu[saved.find_tray(opened.choice.tray_id)].details,
      station: stop.details.name,
      arrival: clock.show(arrival),
      wanted: clock.show(arrival - opened.choice.lead),
      knock: opened.outlook.knock.map(it => clock.show(it)),
      status: opened.outlook.status,
    }
  })
}
