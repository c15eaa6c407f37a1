// A train for a new steward to try the app on.
import time
import ./timetable { Day, Stop, StopDetails }
import ./train { Name, Picture, Remark, Train, TrainDetails, Tray, TrayDetails }

pub fn alpine_sleeper(morning: time.Date) -> Train {
  Train {
    details: TrainDetails {
      name: "Alpine Sleeper to Zürich",
      morning,
      zone: "Europe/Vienna",
      kitchen_opens: clock_time(5, 0),
      minutes_per_tray: 6,
    },
    stops: [
      stop("Linz", clock_time(22, 58), :day_before),
      stop("Landeck", clock_time(5, 50)),
      stop("Bludenz", clock_time(6, 35)),
      stop("Feldkirch", clock_time(6, 55)),
      stop("Sargans", clock_time(7, 40)),
      stop("Zürich", clock_time(8, 40)),
    ],
    menu: [
      tray("Viennese breakfast", "Two rolls, butter, apricot jam and a melange", :pastry),
      tray("Eggs and ham", "Scrambled, with chives, rye bread and coffee", :eggs),
      tray("Bircher muesli", "Oats, apple and hazelnuts, with a pot of tea", :bowl),
      tray("Just coffee", "A pot of it, and a biscuit", :coffee),
    ],
  }
}

fn clock_time(hour: time.Hour, minute: time.MinuteOrSecond) -> time.TimeOfDay {
  time.TimeOfDay { hour, minute, second: 0, ms: 0 }
}

fn stop(name: Name, arrives: time.TimeOfDay, day: Day = :breakfast_day) -> Stop {
  Stop { id: name, details: StopDetails { name, day, arrives } }
}

fn tray(name: Name, description: Remark, picture: Picture) -> Tray {
  Tray { id: name, details: TrayDetails { name, description, picture } }
}
