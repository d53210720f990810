// Who lives where.
import calls
import time { Date }
import server/backend { Staff, Tx }
import ../share/dates
import ../share/planning
import ./access
import ./account
import ./calendar
import ./invitations
import ./notices
import ./posted_visits
import ./rows { Home }
import ./state { State }

pub fn tenants_of(db: State, apartment_id: Str) -> List<Text> {
  db.homes.all_with_key(it => it.apartment, apartment_id).keys()
}

pub fn tenants_in(db: State, apartment_ids: [Text]) -> List<Text> {
  claim every id: Text {
    result.has(id) == (db.homes.row(id) is some(home) and apartment_ids.has(home.apartment_id))
  }

  apartment_ids.flat_map(id => tenants_of(db, id))
}

pub fn names_in(db: State, apartment_id: Str) -> List<Text> {
  tenants_of(db, apartment_id).map(id => account.name_of(db, id))
}

// An invitation that nobody has accepted may have gone to the wrong address, as their mail would.
pub fn needs_paper(db: State, apartment_id: Str) -> Bool {
  not tenants_of(db, apartment_id).any(id => invitations.has_accepted(db, id))
}

// Moves someone into an apartment, or with none, out of the building.
pub fn move(edit db: State, edit tx: Tx, staff: Staff, tenant_id: Str, to: Text?) {
  if db.homes.get(tenant_id)?.apartment_id == to { return }
  move_out(edit db, tenant_id)
  if to is some(apartment_id) {
    move_in(edit db, edit tx, staff, tenant_id, apartment_id, calendar.today(db.building, tx.now))
  }
}

// The visits that are still to come are no longer their business.
fn move_out(edit db: State, tenant_id: Str) {
  claim notices.are_withdrawn(old db, db, tenant_id, id => db.visits.row(id)?.status == :posted)

  db.homes.remove(tenant_id)
  posted = posted_visits.ids(db)
  for done, visit_id in posted {
    invariant notices.are_withdrawn(old db, db, tenant_id, id => posted[..done].has(id))

    db.notices.remove((tenant_id, visit_id))
  }
}

// A newcomer is owed full notice too, of any visit that's already posted.
fn move_in(
  edit db: State,
  edit tx: Tx,
  staff: Staff,
  tenant_id: Text,
  apartment_id: Str,
  today: Date,
) {
  claim if succeeds {
    notices.are_given(
      old db,
      db,
      today,
      key => key.0 == tenant_id and db.is_coming_to(key.1, apartment_id, today),
    )
  }

  claim if succeeds {
    every id: Text {
      if db.is_coming_to(id, apartment_id, today) {
        db.visits.row(id) is some(visit)
          and planning.is_full_notice(db.building.notice_days, today, visit.terms.day)
      }
    }
  }

  label = access.apartment(db, staff, apartment_id).label
  db.homes.put(tenant_id, Home { apartment_id })

  coming = posted_visits.coming_to(db, apartment_id, today)
  for visit_id in coming {
    terms = access.visit(db, access.as_crew(staff), visit_id).terms
    if not planning.is_full_notice(db.building.notice_days, today, terms.day) {
      fail calls.invalid(
        "A new tenant in {label} wouldn't get full notice of the visit for {terms.pipe_name} on {dates.long(terms.day)}. Move that visit first, or add them after it."
      )
    }
  }

  owed = coming.map(id => (copy tenant_id, copy id))
  prove every key: (Text, Text) { owed.has(key) == (key.0 == tenant_id and coming.has(key.1)) }
  notices.give(edit db, edit tx, today, owed)
}
