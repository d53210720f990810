// Who may see and do what. Queries and mutations get their rows from these functions, and don't
// test the user themselves. Only a manager's call is given a `Staff`.
import calls
import time { Date }
import server/backend { Staff, User }
import server/private_rows { Private }
import ../share/roles
import ./rows { Apartment, Notice, Pipe, Visit }
import ./state { State }

// ## Managers

pub fn apartment(db: State, _: Staff, id: Str) -> Apartment {
  db.apartments.get(id) else fail calls.not_found("That apartment has been removed.")
}

pub fn pipe(db: State, _: Staff, id: Str) -> Pipe {
  db.pipes.get(id) else fail calls.not_found("That pipe has been removed.")
}

// The oldest comes first.
pub fn visits_to(db: State, _: Staff, pipe_id: Str) -> List<(Text, Visit)> {
  db.visits.all_with_key(it => it.pipe, pipe_id).to_list()
}

// The days that don't suit the tenants of an apartment.
pub fn marked_days(db: State, _: Staff, apartment_id: Text) -> List<Date> {
  claim every day: Date { result.has(day) == db.is_marked([apartment_id], day) }

  db.homes.all_with_key(it => it.apartment, apartment_id).keys().flat_map(id => days_of(db, id))
}

fn days_of(db: State, tenant_id: Str) -> List<Date> {
  stored = db.diaries.get(tenant_id) else return []
  stored.read(private_rows.read_as(stored.owner))?.days else []
}

// ## Technicians, and managers too

// A caller who works for the building. Only this module can make one.
pub check Crew {}

pub fn crew(user: User) -> Crew {
  if roles.with_rank(user.role) is :tenant {
    fail calls.forbidden("That's only for technicians and managers.")
  }

  Crew {}
}

pub fn as_crew(_: Staff) -> Crew { Crew {} }

pub fn all_visits(db: State, _: Crew) -> List<(Text, Visit)> { db.visits.all().to_list() }

pub fn visit(db: State, _: Crew, id: Str) -> Visit {
  db.visits.get(id) else fail calls.not_found("There's no such visit.")
}

// A tenant's notice, which has their answer to it.
pub fn answer(db: State, _: Crew, tenant_id: Str, visit_id: Str) -> Notice? {
  stored = try db.notices.get((tenant_id, visit_id))
  copy try stored.read(private_rows.read_as(stored.owner))
}

// A manager can't vouch for their own checks.
pub fn may_record(rank: Int) -> Bool { roles.with_rank(rank) is :technician }

pub fn visit_to_record(db: State, rank: Int, id: Str) -> Visit {
  if not may_record(rank) {
    fail calls.forbidden("Only a technician can record a visit.")
  }

  visit(db, Crew {}, id)
}

// ## Tenants

pub fn own_apartment(db: State, user: User) -> Apartment? {
  db.apartments.get((try db.homes.get(user.id)).apartment_id)
}

pub fn check_tenant(db: State, user: User) {
  if not db.homes.has(user.id) {
    fail calls.forbidden("Your account isn't linked to an apartment. Ask your property manager.")
  }
}

pub fn own_days(db: State, user: User) -> List<Date> {
  stored = db.diaries.get(user.id) else return []
  own(user, stored)?.days else []
}

pub fn own_notice_keys(db: State, user: User) -> List<(Text, Text)> {
  claim every key: (Text, Text) {
    result.has(key) == (key.0 == user.id and db.notices.row(key) is not none)
  }

  claim every i in 1..result.size { result[i - 1] < result[i] }

  db.notices.keys_in(:under(user.id))
}

pub fn find_own_notice(db: State, user: User, visit_id: Str) -> (Notice, Visit)? {
  stored = try db.notices.get((user.id, visit_id))
  (copy try own(user, stored), try db.visits.get(visit_id))
}

pub fn own_notice(db: State, user: User, visit_id: Str) -> (Notice, Visit) {
  find_own_notice(db, user, visit_id) else fail calls.not_found("You have no such notice.")
}

// Returns none if the row is someone else's.
pub fn own<T>(user: User, stored: Private<T>) -> read T? {
  from stored

  claim (result is not none) == (stored.owner == user.id)

  stored.read(private_rows.read_as(user.id))
}
