// Who may see what. Queries and mutations get their rows from here. An export that only stewards
// may call also says so itself, by taking `Staff`.
import server/backend { Staff }
import ./state { State }
import ./train { Train }

// Only stewards can list the trains, since that gives away their codes.
pub fn all_trains(db: State, _steward: Staff) -> List<(Text, Train)> {
  db.trains.all().map(row => (row.key(), row.value()))
}
