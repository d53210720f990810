// A tenant's notices, and their answers to them.
import calls { Edit }
import time { Date }
import server/backend { Now, Tx, User }
import server/private_rows { Private }
import ../share/building { Hours, Remark }
import ./access
import ./apartments
import ./calendar
import ./notice_mail
import ./rows { Home, Notice, Visit }
import ./state { State }

// What has become of a visit, as far as one tenant may know. That's only about their own door.
pub type Fate = coming | canceled | unrecorded | entered | not_entered

pub data MyNotice {
  key visit_id: Text,
  apartment: Text,
  pipe_name: Text,
  place: Text,
  day: Date,
  hours: Hours,
  message: Text,
  posted_on: Date,
  fate: Fate,
  is_read: Bool,
  note: Remark,
}

pub data MyNotices { notices: List<MyNotice>, contact: Text }

// The notices are in the order of their visits.
export query mine(user: User, db: State, now: Now) -> MyNotices {
  // Each notice that the store holds for them reaches their screen, with its dates and hours.
  claim if succeeds {
    every id: Text {
      if db.notice_at((user.id, id)) is some(notice) and db.visits.row(id) is some(visit) {
        any it in result.notices {
          it.visit_id == id and is_faithful(it, notice, visit, calendar.today(db.building, now))
        }
      }
    }
  }

  today = calendar.today(db.building, now)
  found = access.own_notice_keys(db, user).map(key => shown_to(db, user, key.1, today))
  MyNotices { notices: in_order(found), contact: db.building.contact }
}

spec fn is_faithful(shown: MyNotice, notice: Notice, visit: Visit, today: Date) -> Bool {
  shown.day == visit.terms.day
    and shown.hours == visit.terms.hours
    and (if notice.given_on is some(day) { shown.posted_on == day })
    and (shown.fate is :canceled) == (visit.status is :canceled)
    and (shown.fate is :coming) == (visit.status is :posted and today <= visit.terms.day)
}

fn in_order(found: [MyNotice?]) -> List<MyNotice> {
  found.filter_map(it => copy it).sorted_by(it => (it.day, it.hours.from))
}

pub fn shown_to(db: State, user: User, visit_id: Str, today: Date) -> MyNotice? {
  (notice, visit) = try access.find_own_notice(db, user, visit_id)
  terms = visit.terms
  MyNotice {
    visit_id,
    apartment: notice.apartment,
    pipe_name: terms.pipe_name,
    place: terms.place,
    day: terms.day,
    hours: terms.hours,
    message: terms.message,
    posted_on: notice.given_on else terms.posted_on,
    fate: match visit.status {
      :posted => if terms.day >= today { :coming } else { :unrecorded }
      :canceled => :canceled
      :recorded(report) => if report.entered_all([notice.apartment_id]) {
        :entered
      } else {
        :not_entered
      }
    },
    is_read: notice.is_read,
    note: notice.note,
  }
}

// Tells the manager that the notice has been read. The visit doesn't depend on that.
export mutation confirm(user: User, edit db: State, edit tx: Tx, visit_id: Text) {
  notice = open_notice(db, user, tx.now, visit_id)
  save(edit db, user.id, visit_id, Notice { ..notice, is_read: true })
}

export mutation set_note(
  user: User,
  edit db: State,
  edit tx: Tx,
  visit_id: Text,
  change: Edit<Remark>,
) -> Remark {
  notice = open_notice(db, user, tx.now, visit_id)
  note = change.over(notice.note)
  save(edit db, user.id, visit_id, Notice { ..notice, is_read: true, note })
  note
}

fn open_notice(db: State, user: User, now: Moment, visit_id: Str) -> Notice {
  (notice, visit) = access.own_notice(db, user, visit_id)
  if visit.status is :canceled { fail calls.invalid("That visit has been canceled.") }
  if visit.status is not :posted or visit.terms.day < calendar.today(db.building, now) {
    fail calls.invalid("That visit is over.")
  }

  notice
}

// Gives each tenant a notice of the visit that they're paired with, for the apartment they live in.
pub fn give(edit db: State, edit tx: Tx, today: Date, owed: [(Text, Text)]) {
  claim are_given(old db, db, today, key => owed.has(key))

  for done, (tenant_id, visit_id) in owed {
    invariant are_given(old db, db, today, key => owed[..done].has(key))

    Home { apartment_id } = db.homes.get(tenant_id) else panic("only a tenant is owed a notice")
    apartment = apartments.door_of(db, apartment_id).label
    notice = Notice { apartment_id, apartment, given_on: today, given_at: tx.now }
    save(edit db, tenant_id, visit_id, notice)
    notice_mail.queue(edit tx, tenant_id, visit_id, :posted)
  }
}

pub spec fn are_given(
  before: State,
  after: State,
  today: Date,
  is_owed: fn((Text, Text)) -> Bool,
) -> Bool {
  after.notices.has_same_origin(before.notices) and every key: (Text, Text) {
    if is_owed(key) {
      after.has_fresh_notice(key, today)
    } else {
      identical(after.notices.row(key), before.notices.row(key))
    }
  }
}

pub spec fn are_withdrawn(
  before: State,
  after: State,
  tenant_id: Str,
  is_lost: fn(Text) -> Bool,
) -> Bool {
  after.notices.has_same_origin(before.notices) and every key: (Text, Text) {
    if key.0 == tenant_id and is_lost(key.1) {
      after.notices.row(key) is none
    } else {
      identical(after.notices.row(key), before.notices.row(key))
    }
  }
}

fn save(edit db: State, tenant_id: Str, visit_id: Str, notice: Notice) {
  db.notices.put((tenant_id, visit_id), Private(tenant_id, notice))
}
