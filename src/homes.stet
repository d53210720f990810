// Who lives where.
import server/backend { Staff }
import ./access
import ./account
import ./rows { Home }
import ./state { State }

pub fn tenants_of(db: State, apartment_id: Str) -> List<Text> {
  db.homes.all_with_key(it => it.apartment, apartment_id).keys()
}

pub fn names_in(db: State, apartment_id: Str) -> List<Text> {
  tenants_of(db, apartment_id).map(id => account.name_of(db, id))
}

// Moves someone into an apartment, or with none, out of the building.
pub fn move(edit db: State, staff: Staff, tenant_id: Str, to: Text?) {
  if db.homes.get(tenant_id)?.apartment_id == to { return }
  db.homes.remove(tenant_id)

  apartment_id = to else return
  _ = access.apartment(db, staff, apartment_id)
  db.homes.put(tenant_id, Home { apartment_id })
}
