// How many apartments the technician enters on each day.
import time { Date }
import ../share/building { Building }
import ./state { State }

// An apartment that's on two visits counts once, since the technician is already inside.
pub type Loads { doors: Map<Date, Set<Text>> = Map() }

pub spec fn Loads.has(self, apartment_id: Text, day: Date) -> Bool {
  @doors.get(day) is some(doors) and doors.has(apartment_id)
}

spec fn Loads.doors_on(self, day: Date) -> [Text] {
  if @doors.get(day) is some(doors) { doors.keys() } else { [] }
}

pub spec fn Loads.has_room(self, building: Building, apartments: [Text], day: Date) -> Bool {
  state.are_within_limit(building, id => apartments.has(id) or @has(id, day))
}

pub spec fn Loads.are_those_of(self, db: State) -> Bool {
  every day: Date, id: Text { @has(id, day) == db.is_booked(id, day) }
}

// The loads of the visits that are posted.
pub fn Loads.new(db: State) -> Loads {
  claim result.are_those_of(db)

  var loads = Loads {}
  posted = db.visits.all_by(it => it.posted).values()
  for done, visit in posted {
    invariant every day: Date, id: Text {
      loads.has(id, day)
        == any it in posted[..done] { it.terms.day == day and it.terms.apartments.has(id) }
    }

    loads.add(visit.terms.day, visit.terms.apartments)
  }

  loads
}

pub fn Loads.add(edit self, day: Date, apartments: [Text]) {
  claim every other: Date, id: Text {
    @has(id, other) == ((old self).has(id, other) or (other == day and apartments.has(id)))
  }

  @doors.get_or_insert(day, Set()).extend(apartments)
}

// The days that have a load, in no order.
pub fn Loads.days(self) -> List<Date> { @doors.keys() }

pub fn Loads.of_day(self, day: Date) -> Int {
  claim every building: Building {
    building.has_room_for(result) == state.are_within_limit(building, id => @has(id, day))
  }

  proof state.size_decides(@doors_on(day), id => @has(id, day))
  @doors.get(day)?.size else 0
}

// What a day's load would be with a visit to these apartments. That's right for a move too, since
// the visit that's moved is either on another day or for these very apartments.
pub fn Loads.with_visit(self, day: Date, apartments: Set<Text>) -> Int {
  claim every building: Building {
    building.has_room_for(result)
      == state.are_within_limit(building, id => apartments.has(id) or @has(id, day))
  }

  proof state.size_decides(
    @doors_on(day) + apartments.keys().filter(id => not @has(id, day)),
    id => apartments.has(id) or @has(id, day),
  )
  doors = @doors.get(day) else return apartments.size
  doors.size + apartments.count(id => not doors.has(id))
}

// The days with a load that a visit to these apartments would take over the limit.
pub fn Loads.without_room(self, building: Building, apartments: [Text]) -> List<Date> {
  claim every day: Date {
    if result.has(day) { not @has_room(building, apartments, day) }
  }

  // Any other day has room, unless these apartments are over the limit by themselves.
  claim if state.are_within_limit(building, id => apartments.has(id)) {
    every day: Date { result.has(day) or @has_room(building, apartments, day) }
  }

  if building.daily_limit is none { return [] }
  doors = Set.of(apartments)
  @days().filter(day => not building.has_room_for(@with_visit(day, doors)))
}

// The load of one visit by itself.
pub fn of_visit(apartments: [Text]) -> Int {
  claim every building: Building {
    building.has_room_for(result) == state.are_within_limit(building, id => apartments.has(id))
  }

  doors = Set.of(apartments)
  proof state.size_decides(doors.keys(), id => apartments.has(id))
  doors.size
}
