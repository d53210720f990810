// How many apartments the technician enters on each day.
import time { Date }
import ../share/building { Building }
import ./state { State }

// An apartment that's on two visits counts once, since the technician is already inside.
pub type Loads { doors: Map<Date, Set<Text>> = Map() }

// The loads of the visits that are posted.
pub fn Loads.new(db: State) -> Loads {
  var loads = Loads {}
  for (_, visit) in db.visits.all_by(it => it.posted).to_list() {
    loads.add(visit.terms.day, visit.terms.apartments)
  }

  loads
}

pub fn Loads.add(edit self, day: Date, apartments: [Text]) {
  @doors.get_or_insert(day, Set()).extend(apartments)
}

// The days that have a load, in no order.
pub fn Loads.days(self) -> List<Date> { @doors.keys() }

pub fn Loads.of_day(self, day: Date) -> Int { @doors.get(day)?.size else 0 }

// What a day's load would be with a visit to these apartments. That's right for a move too, since
// the visit that's moved is either on another day or for these very apartments.
pub fn Loads.with_visit(self, day: Date, apartments: Set<Text>) -> Int {
  doors = @doors.get(day) else return apartments.size
  doors.size + apartments.count(id => not doors.has(id))
}

// The days with a load that a visit to these apartments would take over the limit.
pub fn Loads.without_room(self, building: Building, apartments: [Text]) -> List<Date> {
  limit = building.daily_limit else return []
  doors = Set.of(apartments)
  @days().filter(day => @with_visit(day, doors) > limit)
}
