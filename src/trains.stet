// What a steward does to a train as a whole.
import calls { Edit }
import text_search
import time
import tzdata
import server/backend { After, Now, Staff, Tx }
import ./access
import ./codes
import ./state { State }
import ./train { Train, TrainDetails }

pub data ListedTrain { key code: Text, name: Text, morning: time.Date }

// Gives the latest morning first.
export query list(steward: Staff, db: State) -> List<ListedTrain> {
  listed = access.all_trains(db, steward).map(((code, saved)) => ListedTrain {
    code,
    name: saved.details.name,
    morning: saved.details.morning,
  })

  listed.sorted_by(it => (-it.morning.day_number(), it.name[..]))
}

export query zones(_: Staff, typed: Text) -> List<Text> {
  wanted = typed.trim().replace(" ", "_")
  var found = tzdata.names().filter(name => text_search.contains(name, wanted))
  found.truncate(50)
  found
}

// Returns the new train's boarding code.
export mutation add(_: Staff, details: TrainDetails) -> After<NewTrain, Text> {
  After(NewTrain { code: codes.random(), details })
}

data NewTrain { code: Text, details: TrainDetails }

NewTrain is backend.Change {
  fn save(self, _: Staff, edit db: State, edit tx: Tx) -> Text {
    check_not_past(@details, tx.now)
    db.trains.insert(@code, Train { details: @details })
    @code
  }
}

export mutation update(
  _: Staff,
  edit db: State,
  now: Now,
  code: Text,
  change: Edit<TrainDetails>,
) -> TrainDetails {
  var saved = access.train(db, code)

  // Giving an old train a new date would bring back its orders, and wake whoever has those berths
  // now.
  if saved.details.morning < today_in(saved.details.zone, now) {
    fail calls.invalid("This train's morning has passed, so its settings can't be changed.")
  }

  saved.details = change.over(saved.details)
  check_not_past(saved.details, now)
  db.trains.put(code, saved)
  saved.details
}

fn check_not_past(details: TrainDetails, now: Moment) {
  if details.morning < today_in(details.zone, now) {
    fail calls.invalid("That morning has already passed.", field: "morning")
  }
}

fn today_in(zone_name: Str, now: Moment) -> time.Date {
  zone = tzdata.load(zone_name)
    else fail calls.invalid("Choose a time zone from the list.", field: "zone")
  zone.to_local(now).date
}
