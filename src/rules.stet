// The rules about visits and notices, which `State.rules` holds every change to. They find tenants
// and their days by themselves, and not as the mutations do, so that one slip can't fool both.
part of state

// Who may take a visit from one status to the next. Nothing else about a visit ever changes.
fn is_step_allowed(was: Visit?, now: Visit?, role: Role, today: Date) -> Bool {
  visit = now else return false
  if was is some(earlier) and earlier.terms != visit.terms { return false }
  match (was?.status, visit.status) {
    (none, :posted) | (some(:posted), :canceled) => role is :manager
    (some(:posted), :recorded(_)) => role is :technician and visit.terms.day <= today
    else => false
  }
}

fn is_only_completed(was: Pipe?, now: Pipe?) -> Bool {
  was is some(earlier)
    and now is some(pipe)
    and pipe.completed_by is not none
    and pipe == Pipe { ..earlier, completed_by: pipe.completed_by }
}

// A pipe that has gained an apartment isn't complete, since nobody has been inside that one.
fn stays_complete(was: Pipe?, pipe: Pipe) -> Bool {
  was is some(earlier)
    and earlier.completed_by == pipe.completed_by
    and pipe.apartments.all(id => earlier.apartments.has(id))
}

// The visit has to be recorded in this very change, so last year's can't complete this year's
// check.
fn is_just_completed(before: State, after: State, pipe_id: Str, pipe: Pipe) -> Bool {
  visit_id = pipe.completed_by else return false
  visit = after.visits.get(visit_id) else return false
  before.visits.get(visit_id)?.status == :posted
    and visit.terms.pipe_id == pipe_id
    and visit.status is :recorded(report)
    and report.entered_all(pipe.apartments)
}

fn State.has_full_notice(self, day: Date, now: Moment) -> Bool {
  planning.is_full_notice(@building.notice_days, calendar.today(@building, now), day)
}

fn State.has_marked(self, tenant_id: Str, day: Date) -> Bool {
  stored = @diaries.get(tenant_id) else return false
  stored.read(private_rows.read_as(stored.owner)) is some(diary) and diary.days.has(day)
}

fn State.tenants_along(self, terms: Terms) -> List<Text> {
  @homes.all()
    .keys()
    .filter(id => @homes.get(id) is some(home) and terms.apartments.has(home.apartment_id))
}

// Whether anyone who lives in one of these apartments has marked the day.
pub spec fn State.is_marked(self, apartments: [Text], day: Date) -> Bool {
  any tenant_id: Text {
    @homes.row(tenant_id) is some(home)
      and apartments.has(home.apartment_id)
      and @has_marked(tenant_id, day)
  }
}

fn State.suits_everyone(self, terms: Terms) -> Bool {
  claim result == not @is_marked(terms.apartments, terms.day)

  @tenants_along(terms).all(id => not @has_marked(id, terms.day))
}

fn State.has_told_everyone(self, visit_id: Str, terms: Terms) -> Bool {
  @tenants_along(terms).all(id => @notices.has((id, visit_id)))
}

// Whether someone who is moving in has full notice of each visit that's coming to their apartment.
fn State.has_told_newcomer(self, tenant_id: Str, home: Home, now: Moment) -> Bool {
  @visits.all_by(it => it.posted).to_list().all(((visit_id, visit)) => {
    terms = visit.terms
    not terms.apartments.has(home.apartment_id)
      or terms.day < calendar.today(@building, now)
      or (@has_full_notice(terms.day, now) and @notices.has((tenant_id, visit_id)))
  })
}
