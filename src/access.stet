// Who may see what. Queries and mutations get their rows from here. An export that only stewards
// may call also says so itself, by taking `Staff`.
import calls
import server/backend { Staff }
import ./state { State }
import ./train { Train }

// Only stewards can list the trains, since that gives away their codes.
pub fn all_trains(db: State, _steward: Staff) -> List<(Text, Train)> {
  db.trains.all().map(row => (row.key(), row.value()))
}

// Knowing a train's code is all that it takes to see the train.
pub fn train(db: State, code: Str) -> Train {
  db.trains.get(code) else fail calls.not_found("No train has that boarding code.")
}
