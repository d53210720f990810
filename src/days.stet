// The days that don't suit a tenant.
import time { Date }
import server/backend { Now, Tx, User }
import server/private_rows { Private }
import ./access
import ./calendar
import ./rows { Diary }
import ./state { State }

// `apartment` is none until a manager has moved them in.
pub data MyDays { building: Text, apartment: Text?, today: Date, marked: List<Date> }

export query mine(user: User, db: State, now: Now) -> MyDays {
  today = calendar.today(db.building, now)
  MyDays {
    building: db.building.name,
    apartment: access.own_apartment(db, user)?.label,
    today,
    marked: access.own_days(db, user).filter(day => day >= today),
  }
}

// Marks or clears every day from `first` through `last`.
export mutation mark(
  user: User,
  edit db: State,
  edit tx: Tx,
  first: Date,
  last: Date,
  is_unsuitable: Bool,
) {
  // The rule about marked days would hold if no mark were ever saved.
  claim if succeeds and is_unsuitable {
    db.homes.row(user.id) is some(home) and every day: Date {
      if first <= day <= last { db.is_marked([home.apartment_id], day) }
    }
  }

  access.check_tenant(db, user)
  today = calendar.today(db.building, tx.now)
  calendar.check_span(first, last, today, verb: "marked")
  days = remarked(access.own_days(db, user), today, first, last, is_unsuitable)
  db.diaries.put(user.id, Private(user.id, Diary { days }))
}

// Days that have passed are dropped, so that no record builds up of when someone was away.
fn remarked(days: [Date], today: Date, first: Date, last: Date, is_unsuitable: Bool) -> List<Date> {
  claim every day: Date {
    result.has(day)
      == if first <= day <= last { is_unsuitable } else { day >= today and days.has(day) }
  }

  var kept = days.filter(day => day >= today and not (first <= day <= last))
  if is_unsuitable { kept.append(first.through(last)) }
  kept.sorted()
}
