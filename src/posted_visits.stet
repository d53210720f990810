// Finding the visits that are posted, which are those that are neither canceled nor recorded. One
// stays so after its day. For a single pipe's, see `State.posted_visit`.
import time { Date }
import ../share/dates
import ./rows { Terms, Visit }
import ./state { State }

pub fn ids(db: State) -> List<Text> { db.visits.all_by(it => it.posted).keys() }

// The id and the row of each one whose terms pass a test.
pub fn matching(db: State, is_wanted: fn(Terms) -> Bool) -> List<(Text, Visit)> {
  claim every id: Text, visit: Visit {
    result.has((id, visit))
      == (db.visits.row(id) == visit and visit.status is :posted and is_wanted(visit.terms))
  }

  db.visits.all_by(it => it.posted).to_list().filter(((_, visit)) => is_wanted(visit.terms))
}

// Those whose day isn't over.
pub fn coming(db: State, today: Date) -> List<(Text, Visit)> {
  claim every id: Text {
    if db.visits.row(id) is some(visit) and visit.status is :posted and visit.terms.day >= today {
      result.has((id, visit))
    }
  }

  matching(db, terms => terms.day >= today)
}

// The ids of those that are coming to one apartment.
pub fn coming_to(db: State, apartment_id: Str, today: Date) -> List<Text> {
  claim every id: Text { result.has(id) == db.is_coming_to(id, apartment_id, today) }

  matching(db, terms => terms.day >= today and terms.apartments.has(apartment_id))
    .map(((id, _)) => copy id)
}

// Names some visits in a refusal, with the earliest first.
pub fn listed(visits: [(Text, Visit)]) -> Text {
  visits
    .map(((_, visit)) => (visit.terms.day, copy visit.terms.pipe_name))
    .sorted()
    .map(((day, pipe_name)) => "{pipe_name} on {dates.long(day)}")
    .join("; ")
}
