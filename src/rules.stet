// The rules about visits and notices, which `State.rules` holds every change to. They find tenants
// and their days by themselves, and not as the mutations do, so that one slip can't fool both.
part of state

fn State.has_full_notice(self, day: Date, now: Moment) -> Bool {
  planning.is_full_notice(@building.notice_days, calendar.today(@building, now), day)
}

fn State.has_marked(self, tenant_id: Str, day: Date) -> Bool {
  stored = @diaries.get(tenant_id) else return false
  stored.read(private_rows.read_as(stored.owner)) is some(diary) and diary.days.has(day)
}

fn State.tenants_along(self, terms: Terms) -> List<Text> {
  @homes.all()
    .keys()
    .filter(id => @homes.get(id) is some(home) and terms.apartments.has(home.apartment_id))
}

// Whether anyone who lives in one of these apartments has marked the day.
pub spec fn State.is_marked(self, apartments: [Text], day: Date) -> Bool {
  any tenant_id: Text {
    @homes.row(tenant_id) is some(home)
      and apartments.has(home.apartment_id)
      and @has_marked(tenant_id, day)
  }
}

fn State.suits_everyone(self, terms: Terms) -> Bool {
  claim result == not @is_marked(terms.apartments, terms.day)

  @tenants_along(terms).all(id => not @has_marked(id, terms.day))
}

fn State.has_told_everyone(self, visit_id: Str, terms: Terms) -> Bool {
  @tenants_along(terms).all(id => @notices.has((id, visit_id)))
}

// Whether someone who is moving in has full notice of each visit that's coming to their apartment.
fn State.has_told_newcomer(self, tenant_id: Str, home: Home, now: Moment) -> Bool {
  @visits.all_by(it => it.posted).to_list().all(((visit_id, visit)) => {
    terms = visit.terms
    not terms.apartments.has(home.apartment_id)
      or terms.day < calendar.today(@building, now)
      or (@has_full_notice(terms.day, now) and @notices.has((tenant_id, visit_id)))
  })
}
