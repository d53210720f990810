// Who may see and do what. Queries and mutations get their rows from these functions, and don't
// test the user themselves. Only a manager's call is given a `Staff`.
import calls
import server/backend { Staff }
import ./rows { Apartment }
import ./state { State }

pub fn apartment(db: State, _: Staff, id: Str) -> Apartment {
  db.apartments.get(id) else fail calls.not_found("That apartment has been removed.")
}
