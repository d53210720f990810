// Giving tenants their notices.
import server/private_rows { Private }
import ./rows { Notice }
import ./state { State }

pub fn give(edit db: State, tenant_id: Str, visit_id: Str, apartment: Str) {
  db.notices.put((tenant_id, visit_id), Private(tenant_id, Notice { apartment }))
}
