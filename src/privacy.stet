// Proves that what someone is sent doesn't depend on what's hidden from them. Nothing calls this
// code. Each function makes the same calls on two States, and claims that the replies are the same.
// Add each new export that a tenant or a technician may call.
import calls { Edit }
import time { Date }
import server/backend { Now, Tx, User }
import ../share/building { Remark }
import ../share/roles { Role }
import ./access
import ./account
import ./days
import ./notices
import ./rows { DoorResult, Visit }
import ./state { State }
import ./visits

// ## Tenants

pub fn days_tell_nothing_else(user: User, db: State, other: State, now: Now) -> ProofOnly<Bool>
    fails nothing {
  proved require look_alike(user.id, db, other)
  claim result

  here = reply(() => (account.me(user, db), days.mine(user, db, now)))
  there = reply(() => (account.me(user, other), days.mine(user, other, now)))
  proof_only(identical(here, there))
}

pub fn notices_tell_nothing_else(user: User, db: State, other: State, now: Now) -> ProofOnly<Bool>
    fails nothing {
  proved require look_alike(user.id, db, other)
  claim result

  (keys, other_keys) = (access.own_notice_keys(db, user), access.own_notice_keys(other, user))
  proof same_members_sorted(keys, other_keys, (a, b) => a < b)
  prove every id: Text, today: Date {
    identical(notices.shown_to(db, user, id, today), notices.shown_to(other, user, id, today))
  }

  here = reply(() => notices.mine(user, db, now))
  there = reply(() => notices.mine(user, other, now))
  proof_only(identical(here, there))
}

pub type Write = mark(Date, Date, Bool) | confirm(Text) | set_note(Text, Edit<Remark>)

// Nor does a write copy a secret to where its caller could read it later.
pub fn writes_tell_nothing_else(
  user: User,
  edit db: State,
  edit other: State,
  edit tx: Tx,
  write: Write,
) -> ProofOnly<Bool> fails nothing {
  proved require look_alike(user.id, db, other)
  claim result

  here = reply(() => send(user, edit db, edit tx, write))
  there = reply(() => send(user, edit other, edit tx, write))
  proof_only(identical(here, there) and look_alike(user.id, db, other))
}

fn send(user: User, edit db: State, edit tx: Tx, write: Write) -> Remark? {
  match write {
    :mark(first, last, is_unsuitable) =>
      days.mark(user, edit db, edit tx, first, last, is_unsuitable)
    :confirm(visit_id) => notices.confirm(user, edit db, edit tx, visit_id)
    :set_note(visit_id, change) => return notices.set_note(user, edit db, edit tx, visit_id, change)
  }

  none
}

// The visits have everyone's names and notes. So a tenant is refused, in the same way whatever is
// saved.
pub fn visits_tell_a_tenant_nothing(
  user: User,
  db: State,
  other: State,
  now: Now,
  id: Text,
) -> ProofOnly<Bool> fails nothing {
  proved require user.role == Role.tenant.rank
  claim result

  here = (reply(() => visits.schedule(user, db, now)), reply(() => visits.one(user, db, now, id)))
  there =
    (reply(() => visits.schedule(user, other, now)), reply(() => visits.one(user, other, now, id)))
  proof_only(identical(here, there))
}

// ## Technicians

pub fn visits_tell_no_days(
  user: User,
  edit db: State,
  now: Now,
  id: Text,
  other: State,
) -> ProofOnly<Bool> fails nothing {
  claim result

  here = (reply(() => visits.schedule(user, db, now)), reply(() => visits.one(user, db, now, id)))
  db.diaries = copy other.diaries
  there = (reply(() => visits.schedule(user, db, now)), reply(() => visits.one(user, db, now, id)))
  proof_only(identical(here, there))
}

// ## What's compared

// A refusal can give a secret away too.
type Reply<T, E> = sent(T) | refused(E)

fn reply<T, E>(call: fn() -> T fails E) -> Reply<T, E> {
  :sent(call() catch refusal { return :refused(refusal) })
}

// All that a tenant may know. The two States can differ in any other way.
spec fn look_alike(id: Text, db: State, other: State) -> Bool {
  identical(db.building, other.building)
    and db.names.row(id) == other.names.row(id)
    and db.homes.row(id) == other.homes.row(id)
    and (if db.homes.row(id) is some(home) {
      db.apartments.row(home.apartment_id) == other.apartments.row(home.apartment_id)
    })
    and identical(db.diaries.row(id), other.diaries.row(id))
    and every visit_id: Text {
      identical(db.notices.row((id, visit_id)), other.notices.row((id, visit_id)))
        and if db.notice_at((id, visit_id)) is some(notice) {
          look_alike_from(notice.apartment_id, db.visits.row(visit_id), other.visits.row(visit_id))
        }
    }
}

// A notice tells of its visit, and whether one door opened. It leaves out the other apartments,
// their doors, and the technician's name and note.
spec fn look_alike_from(door: Text, row: Visit?, other_row: Visit?) -> Bool {
  visit = row else return other_row is none
  other = other_row else return false
  entry = DoorResult { apartment_id: door, outcome: :entered }
  visit.terms.pipe_name == other.terms.pipe_name
    and visit.terms.place == other.terms.place
    and visit.terms.day == other.terms.day
    and visit.terms.hours == other.terms.hours
    and visit.terms.message == other.terms.message
    and visit.terms.posted_on == other.terms.posted_on
    and match (visit.status, other.status) {
      (:posted, :posted) | (:canceled, :canceled) => true
      (:recorded(a), :recorded(b)) => a.doors.has(entry) == b.doors.has(entry)
      else => false
    }
}
