// The tests behind `State.rules` and `State.invariants`. They find tenants and their days by
// themselves, and not as the mutations do, so that one slip can't fool both.
part of state

// ## Who may change what

// Apart from a technician completing a check, that is.
fn is_building_same(before: State, after: State, role: Role) -> Bool {
  after.building == before.building
    and after.has_chosen_zone == before.has_chosen_zone
    and after.days_off.all_changes(before.days_off, (_, _, _) => false)
    and after.apartments.all_changes(before.apartments, (_, _, _) => false)
    and after.homes.all_changes(before.homes, (_, _, _) => false)
    and after.pipes.all_changes(
      before.pipes,
      (_, was, now) => role is :technician and is_only_completed(was, now),
    )
}

fn is_only_completed(was: Pipe?, now: Pipe?) -> Bool {
  was is some(earlier)
    and now is some(pipe)
    and pipe.completion is :complete(_)
    and pipe == Pipe { ..earlier, completion: pipe.completion }
}

fn are_own_days(before: State, after: State, user_id: Str) -> Bool {
  after.diaries.all_changes(
    before.diaries,
    (id, _, diary) => id == user_id and (diary is none or diary?.owner == id),
  )
}

fn State.are_senders_managers(self, accounts: members.Members) -> Bool {
  @invitations.all().values().all(invitation => {
    :sent_by(sender_id) = invitation else return true
    accounts.get(sender_id) is some(sender)
      and roles.with_rank(sender.role) is :manager
      and not sender.disabled
  })
}

// ## Posting a visit

fn State.has_full_notice(self, day: Date, now: Moment) -> Bool {
  planning.is_full_notice(@building.notice_days, calendar.today(@building, now), day)
}

fn State.has_marked(self, tenant_id: Str, day: Date) -> Bool {
  stored = @diaries.get(tenant_id) else return false
  stored.read(private_rows.read_as(stored.owner)) is some(diary) and diary.days.has(day)
}

// The apartments that a change puts on a visit, which is all of them if it posts the visit.
fn new_doors(was: Visit?, visit: Visit) -> List<Text> {
  visit.terms.apartments.filter(
    id => not (was is some(earlier) and earlier.terms.apartments.has(id))
  )
}

// A later change of settings goes by these dates.
fn are_additions_dated(before: State, after: State, now: Moment) -> Bool {
  after.visits.all_changes(before.visits, (_, was, saved) => {
    visit = saved else return true
    was is none or new_doors(was, visit).all(apartment_id => {
      added_on = calendar.today(before.building, now)
      visit.terms.additions.has(Addition { apartment_id, added_on, added_at: now })
    })
  })
}

fn State.tenants_along(self, apartments: [Text]) -> List<Text> {
  if apartments.is_empty() { return [] }  // This spares a walk when a visit gains no door.
  @homes.all()
    .keys()
    .filter(id => @homes.get(id) is some(home) and apartments.has(home.apartment_id))
}

// Whether anyone who lives in one of these apartments has marked the day.
pub spec fn State.is_marked(self, apartments: [Text], day: Date) -> Bool {
  any tenant_id: Text {
    @homes.row(tenant_id) is some(home)
      and apartments.has(home.apartment_id)
      and @has_marked(tenant_id, day)
  }
}

fn State.suits_everyone(self, apartments: [Text], day: Date) -> Bool {
  claim result == not @is_marked(apartments, day)

  @tenants_along(apartments).all(id => not @has_marked(id, day))
}

// Whether a visit is posted for this apartment, and its day hasn't passed.
pub spec fn State.is_coming_to(self, visit_id: Str, apartment_id: Str, today: Date) -> Bool {
  @visits.row(visit_id) is some(visit)
    and visit.status is :posted
    and visit.terms.apartments.has(apartment_id)
    and visit.terms.day >= today
}

// Whether everyone whose home is about to be entered holds a notice of that.
pub spec fn State.is_nobody_surprised(self, today: Date) -> Bool {
  every visit_id: Text, tenant_id: Text {
    if @visits.row(visit_id) is some(visit)
        and visit.status is :posted
        and visit.terms.day >= today
        and @homes.row(tenant_id) is some(home)
        and visit.terms.apartments.has(home.apartment_id) {
      @notices.row((tenant_id, visit_id)) is not none
    }
  }
}

pub proof fn new_state_surprises_nobody(today: Date) { claim State {}.is_nobody_surprised(today) }

fn are_all_told(before: State, after: State, now: Moment) -> Bool {
  of_new_doors = after.visits.all_changes(before.visits, (id, was, saved) => {
    visit = saved else return true
    after.has_told_everyone(id, new_doors(was, visit))
  })

  of_new_homes = after.homes.all_changes(before.homes, (id, _, saved) => {
    home = saved else return true
    after.has_told_newcomer(id, home, now)
  })

  in_new_zone = after.building.zone == before.building.zone or after.has_told_of_all_coming(now)

  of_new_doors and of_new_homes and in_new_zone
}

fn State.has_told_of_all_coming(self, now: Moment) -> Bool {
  @visits.all_by(it => it.posted).to_list().all(((visit_id, visit)) => {
    visit.terms.day < calendar.today(@building, now)
      or @has_told_everyone(visit_id, visit.terms.apartments)
  })
}

fn State.has_told_everyone(self, visit_id: Str, apartments: [Text]) -> Bool {
  @tenants_along(apartments).all(id => @notices.has((id, visit_id)))
}

// Whether someone who is moving in has full notice of each visit that's coming to their apartment.
fn State.has_told_newcomer(self, tenant_id: Str, home: Home, now: Moment) -> Bool {
  @visits.all_by(it => it.posted).to_list().all(((visit_id, visit)) => {
    terms = visit.terms
    not terms.apartments.has(home.apartment_id)
      or terms.day < calendar.today(@building, now)
      or (@has_full_notice(terms.day, now) and @notices.has((tenant_id, visit_id)))
  })
}

// Whether each posted visit is for just the apartments that its pipe has now.
pub spec fn State.are_pipes_covered(self) -> Bool {
  every id: Text {
    if @visits.row(id) is some(visit) and visit.status is :posted {
      @pipes.row(visit.terms.pipe_id)?.apartments == visit.terms.apartments
    }
  }
}

pub proof fn new_state_is_covered() { claim State {}.are_pipes_covered() }

// This can be broken from either side, by saving a visit or by changing its pipe.
fn do_visits_cover_pipes(before: State, after: State) -> Bool {
  visits_match = after.visits.all_changes(before.visits, (_, _, saved) => {
    visit = saved else return true
    visit.status is not :posted
      or after.pipes.get(visit.terms.pipe_id)?.apartments == visit.terms.apartments
  })

  pipes_match = after.pipes.all_changes(before.pipes, (id, _, pipe) => {
    (_, visit) = after.posted_visit(id) else return true
    pipe?.apartments == visit.terms.apartments
  })

  visits_match and pipes_match
}

// The rules go by an apartment's id, but a technician and a paper notice go by its number.
fn are_numbers_kept(before: State, after: State) -> Bool {
  after.apartments.all_changes(before.apartments, (id, was, now) => {
    was is none or now is none or was?.label == now?.label or not before.has_visit_posted(id)
  })
}

fn State.has_visit_posted(self, apartment_id: Str) -> Bool {
  claim result == any id: Text {
    @visits.row(id) is some(visit)
      and visit.status is :posted
      and visit.terms.apartments.has(apartment_id)
  }

  @visits
    .all_by(it => it.posted)
    .keys()
    .any(id => @visits.get(id) is some(visit) and visit.terms.apartments.has(apartment_id))
}

// ## Changing the settings

// Whether each notice of a visit passes a test of its date and its time. The posting and each
// addition count as one, for those who were told on paper.
pub spec fn State.all_notices_of(
  self,
  visit_id: Text,
  terms: Terms,
  passes: fn(Date, Moment?) -> Bool,
) -> Bool {
  passes(terms.posted_on, terms.posted_at)
    and (every it in terms.additions { passes(it.added_on, it.added_at) })
    and every id: Text {
      if @homes.row(id) is some(home)
          and terms.apartments.has(home.apartment_id)
          and @notice_at((id, visit_id)) is some(notice) {
        passes(notice.given_on else terms.posted_on, notice.given_at)
      }
    }
}

pub spec fn State.all_coming_notices(
  self,
  today: Date,
  passes: fn(Date, Date, Moment?) -> Bool,
) -> Bool {
  every id: Text {
    if @visits.row(id) is some(visit) and visit.status is :posted and visit.terms.day >= today {
      @all_notices_of(id, visit.terms, (dated, at) => passes(visit.terms.day, dated, at))
    }
  }
}

// Whether each notice of a coming visit that was full by the `earlier` settings still is.
fn State.keeps_full_notice(self, earlier: Building, today: Date) -> Bool {
  claim result == @all_coming_notices(
    today,
    (day, dated, at) => stays_full(earlier, @building, day, dated, at),
  )

  @visits.all_by(it => it.posted).keys().all(id => {
    visit = @visits.get(id) else return true
    visit.terms.day < today or @keeps_notices_of(earlier, id, visit.terms)
  })
}

fn State.keeps_notices_of(self, earlier: Building, visit_id: Text, terms: Terms) -> Bool {
  claim result == @all_notices_of(
    visit_id,
    terms,
    (dated, at) => stays_full(earlier, @building, terms.day, dated, at),
  )

  stays_full(earlier, @building, terms.day, terms.posted_on, terms.posted_at)
    and terms.additions.all(
      it => stays_full(earlier, @building, terms.day, it.added_on, it.added_at)
    )
    and @tenants_along(terms.apartments).all(id => {
      notice = @notice_at((id, visit_id)) else return true
      dated = notice.given_on else terms.posted_on
      stays_full(earlier, @building, terms.day, dated, notice.given_at)
    })
}

// This spares a walk over the notices when only other settings change, or none.
fn counts_notice_alike(earlier: Building, later: Building) -> Bool {
  claim if result {
    every day: Date, dated: Date, at: Moment? { stays_full(earlier, later, day, dated, at) }
  }

  earlier.zone == later.zone and earlier.notice_days == later.notice_days
}

fn stays_full(earlier: Building, later: Building, day: Date, dated: Date, at: Moment?) -> Bool {
  is_full_by(later, day, dated, at) or not is_full_by(earlier, day, dated, at)
}

// A notice has to be in time by its own date, and by the day that it was in the building's zone.
pub fn is_full_by(settings: Building, day: Date, dated: Date, at: Moment?) -> Bool {
  if not planning.is_full_notice(settings.notice_days, dated, day) { return false }
  moment = at else return true
  given_on = calendar.try_today(settings, moment) else return false
  planning.is_full_notice(settings.notice_days, given_on, day)
}

// ## The technician's days

// Whether a visit is posted for this apartment on this day.
pub spec fn State.is_booked(self, apartment_id: Str, day: Date) -> Bool {
  any id: Text {
    @visits.row(id) is some(visit)
      and visit.status is :posted
      and visit.terms.day == day
      and visit.terms.apartments.has(apartment_id)
  }
}

// Whether the different apartments that pass a test are no more than the limit, if there's one.
pub spec fn are_within_limit(settings: Building, is_entered: fn(Text) -> Bool) -> Bool {
  if settings.daily_limit is some(limit) {
    every doors: [Text] {
      if are_some_of(doors, is_entered) { doors.size <= limit }
    }
  }
}

spec fn are_some_of(doors: [Text], is_entered: fn(Text) -> Bool) -> Bool {
  doors.all_distinct(id => id) and every id in doors { is_entered(id) }
}

// So the code can test the limit by the size of one list, which has each of them once.
pub proof fn size_decides(doors: [Text], is_entered: fn(Text) -> Bool) {
  require doors.all_distinct(id => id), every id: Text { doors.has(id) == is_entered(id) }
  claim every settings: Building {
    are_within_limit(settings, is_entered) == settings.has_room_for(doors.size)
  }

  prove every part: [Text] {
    if are_some_of(part, is_entered) { part.size <= doors.size }
  } by {
    if are_some_of(part, is_entered) { pigeonhole(part, id => id, doors) }
  }
}

pub spec fn State.has_room(self, apartments: [Text], day: Date) -> Bool {
  are_within_limit(@building, id => apartments.has(id) or @is_booked(id, day))
}

pub spec fn State.is_no_day_overloaded(self, today: Date) -> Bool {
  every day: Date {
    if day >= today { are_within_limit(@building, id => @is_booked(id, day)) }
  }
}

pub proof fn new_state_is_not_overloaded(today: Date) { claim State {}.is_no_day_overloaded(today) }

fn State.keeps_limit(self, today: Date) -> Bool {
  limit = @building.daily_limit else return true
  posted = @visits.all_by(it => it.posted).values()
  Set.of(posted.map(it => it.terms.day)).all(day => {
    day < today
      or Set.of(posted.filter(it => it.terms.day == day).flat_map(it => it.terms.apartments)).size
        <= limit
  })
}

// This spares a walk over the posted visits unless one is added or grows, or the limit or the zone
// changes.
fn adds_no_load(before: State, after: State) -> Bool {
  after.building.daily_limit == before.building.daily_limit
    and after.building.zone == before.building.zone
    and after.visits.all_changes(before.visits, (_, _, visit) => visit?.status != :posted)
}

pub spec fn State.is_closed(self, day: Date) -> Bool { @days_off.row(day) is not none }

pub spec fn State.are_closed_days_free(self) -> Bool {
  every id: Text {
    if @visits.row(id) is some(visit) and visit.status is :posted {
      not @is_closed(visit.terms.day)
    }
  }
}

pub proof fn new_state_has_closed_days_free() { claim State {}.are_closed_days_free() }

// This can be broken from either side, by posting a visit or by closing its day.
fn are_days_off_kept(before: State, after: State) -> Bool {
  posts_avoid_them = after.visits.all_changes(before.visits, (_, _, saved) => {
    visit = saved else return true
    visit.status is not :posted or not after.days_off.has(visit.terms.day)
  })

  closes_nothing = after.days_off.all_changes(before.days_off, (_, _, closed) => closed is none)
  posts_avoid_them
    and (closes_nothing
      or after.visits
        .all_by(it => it.posted)
        .values()
        .all(it => not after.days_off.has(it.terms.day)))
}

// ## Ending a visit

// Who may take a visit from one status to the next. Nothing else about a visit ever changes, except
// that it may gain apartments while it's posted.
fn is_step_allowed(was: Visit?, now: Visit?, role: Role, today: Date) -> Bool {
  visit = now else return false
  if was is some(earlier) and earlier.terms != visit.terms {
    return role is :manager and has_only_grown(earlier, visit)
  }

  match (was?.status, visit.status) {
    (none, :posted) | (some(:posted), :canceled) => role is :manager
    (some(:posted), :recorded(_)) => role is :technician and visit.terms.day <= today
    else => false
  }
}

fn has_only_grown(earlier: Visit, visit: Visit) -> Bool {
  earlier.status is :posted
    and visit.status is :posted
    and earlier.terms.apartments.all(id => visit.terms.apartments.has(id))
    and earlier.terms.additions.all(it => visit.terms.additions.has(it))
    and visit.terms == Terms {
      ..earlier.terms,
      apartments: visit.terms.apartments,
      additions: visit.terms.additions,
    }
}

// ## Completing a check

// The visit that completed a pipe's check, even if that has been reopened since.
fn credited_visit(pipe: Pipe?) -> Text? {
  match (try pipe).completion {
    :open => none
    :complete(visit_id) | :reopened(visit_id) => visit_id
  }
}

// Whether that's this visit, which has this report, and the pipe has had no later one.
pub spec fn State.still_counts(self, pipe_id: Str, pipe: Pipe, id: Text, found: Report) -> Bool {
  credited_visit(pipe) == id
    and @visits.row(id)?.status == :recorded(found)
    and @visits.row(id)?.terms.pipe_id == pipe_id
    and every other: Text { other <= id or @visits.row(other)?.terms.pipe_id != pipe_id }
}

fn State.visit_that_counts(self, pipe_id: Str, pipe: Pipe) -> (Text, Report)? {
  claim every id: Text, found: Report {
    (result == (id, found)) == @still_counts(pipe_id, pipe, id, found)
  }

  visit_id = try credited_visit(pipe)
  visit = try @visits.get(visit_id)
  :recorded(report) = visit.status else return none
  is_latest = @visits.all_with_key(it => it.pipe, pipe_id).keys().all(id => id <= visit_id)
  if is_latest and visit.terms.pipe_id == pipe_id { (visit_id, report) } else { none }
}

fn are_completions_earned(before: State, after: State) -> Bool {
  after.pipes.all_changes(before.pipes, (id, was, now) => {
    pipe = now else return true
    match pipe.completion {
      :open => true
      :reopened(visit_id) => credited_visit(was) == visit_id
      :complete(_) =>
        was_completed(before, id, was, pipe) or is_just_completed(before, after, id, pipe)
    }
  })
}

fn was_completed(before: State, pipe_id: Str, was: Pipe?, pipe: Pipe) -> Bool {
  was is some(earlier)
    and before.visit_that_counts(pipe_id, earlier) is some((visit_id, report))
    and pipe.completion == :complete(visit_id)
    and report.entered_all(pipe.apartments)
}

// Any other visit has to be recorded in this very change, so last year's can't complete this year's
// check.
fn is_just_completed(before: State, after: State, pipe_id: Str, pipe: Pipe) -> Bool {
  :complete(visit_id) = pipe.completion else return false
  visit = after.visits.get(visit_id) else return false
  before.visits.get(visit_id)?.status == :posted
    and visit.terms.pipe_id == pipe_id
    and visit.status is :recorded(report)
    and report.entered_all(pipe.apartments)
}

// The other way round. Without it, tenants would be entered again for a check that's already done.
fn are_successes_credited(before: State, after: State) -> Bool {
  after.visits.all_changes(before.visits, (id, _, saved) => {
    visit = saved else return true
    :recorded(report) = visit.status else return true
    after.pipes.get(visit.terms.pipe_id) is some(pipe)
      and (pipe.completion == :complete(id) or not report.entered_all(pipe.apartments))
  })
}

// Nor does a change lose that visit, unless it starts another check or posts another visit.
fn do_completions_last(before: State, after: State) -> Bool {
  after.pipes.all_changes(before.pipes, (id, was, now) => {
    (some(earlier), some(pipe)) = (was, now) else return true
    (visit_id, report) = before.visit_that_counts(id, earlier) else return true
    is_only_opened = pipe == Pipe { ..earlier, completion: :open }
    is_next_check =
      pipe.due != earlier.due or (earlier.completion is :complete(_) and is_only_opened)
    is_posted_again = is_only_opened and after.posted_visit(id) is not none
    is_kept = credited_visit(pipe) == visit_id
      and (pipe.completion is :complete(_)) == report.entered_all(pipe.apartments)
    is_kept or is_next_check or is_posted_again or is_just_completed(before, after, id, pipe)
  })
}

// A complete check is never flagged, so a new date on one would pass unnoticed. A reopened one may
// be complete again, so it can't take its visit to a new date either.
fn are_due_dates_kept(before: State, after: State) -> Bool {
  after.pipes.all_changes(before.pipes, (_, was, now) => {
    credited_visit(was) is none or credited_visit(now) is none or was?.due == now?.due
  })
}

// ## Notices

fn are_own_notices(before: State, after: State, user_id: Str, role: Role, now: Moment) -> Bool {
  after.notices.all_changes(before.notices, (key, _, saved) => {
    is_answer = key.0 == user_id and says_the_same(before, after, key)
    is_given = after.may_be_told(key, now)
      and after.has_fresh_notice(key, calendar.today(after.building, now))
    is_answer or (role is :manager and (saved is none or is_given))
  })
}

// Returns none unless the row belongs to the tenant whose key it has. It's `pub` for claims, and
// main.stet rules out any other use outside these rules.
pub fn State.notice_at(self, key: (Text, Text)) -> Notice? {
  stored = try @notices.get(key)
  copy try stored.read(private_rows.read_as(key.0))
}

fn says_the_same(before: State, after: State, key: (Text, Text)) -> Bool {
  before.notice_at(key) is some(was)
    and after.notice_at(key) is some(now)
    and now == Notice { ..was, is_read: now.is_read, note: now.note }
}

// A notice later shows what happened at the door that it names, so that has to be its tenant's own.
// Nor can it carry the last tenant's answer.
pub fn State.has_fresh_notice(self, key: (Text, Text), today: Date) -> Bool {
  @notice_at(key) is some(notice)
    and @homes.get(key.0)?.apartment_id == notice.apartment_id
    and notice.given_on == today
    and not notice.is_read
    and notice.note.is_empty()
}

pub fn State.may_be_told(self, key: (Text, Text), now: Moment) -> Bool {
  @homes.get(key.0) is some(home)
    and @visits.get(key.1) is some(visit)
    and visit.status is :posted
    and visit.terms.apartments.has(home.apartment_id)
    and @has_full_notice(visit.terms.day, now)
}

// Only a move takes a notice away or replaces it, and never once its visit has ended.
fn are_notices_kept(before: State, after: State, user_id: Str) -> Bool {
  after.notices.all_changes(before.notices, ((id, visit_id), was, now) => {
    is_answer = id == user_id and now is not none
    has_moved = after.homes.get(id) != before.homes.get(id)
    was is none
      or is_answer
      or not before.visits.has(visit_id)
      or (has_moved and before.visits.get(visit_id)?.status == :posted)
  })
}
