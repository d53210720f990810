// What the server saves. Rows are held in memory, and each change is synced to a log on disk before
// the reply is sent.
part rules

import time { Date }
import server/members
import server/private_rows { Private }
import server/saved_state
import server/store
import ../share/building { Building }
import ../share/planning
import ../share/roles { Role }
import ./calendar
import ./rows {
  Addition, Apartment, ApartmentIndexes, Diary, Handover, Home, HomeIndexes, Invitation,
  InvitationIndexes, Notice, Pipe, PipeIndexes, Report, Terms, UserName, Visit, VisitIndexes,
}

pub type State {
  pub building: Building = Building {},
  pub has_chosen_zone: Bool = false,  // Older data lacks this, so ask `is_zone_chosen`.
  pub names: store.Table<Text, UserName> = store.Table(),  // by user id
  pub apartments: store.Table<Text, Apartment, store.InMemory, ApartmentIndexes> = store.Table(),
  pub homes: store.Table<Text, Home, store.InMemory, HomeIndexes> = store.Table(),  // by tenant id
  pub diaries: store.Table<Text, Private<Diary>> = store.Table(),                   // by tenant id
  pub pipes: store.Table<Text, Pipe, store.InMemory, PipeIndexes> = store.Table(),
  pub visits: store.Table<Text, Visit, store.InMemory, VisitIndexes> = store.Table(),

  // By the tenant's id and the visit's.
  pub notices: store.Table<(Text, Text), Private<Notice>> = store.Table(),

  // The days that are closed. One that has passed is kept, since another zone may bring it back.
  pub days_off: store.Table<Date, ()> = store.Table(),

  // One for each person who hasn't accepted, by their id.
  pub invitations: store.Table<Text, Invitation, store.InMemory, InvitationIndexes> = store.Table(),

  // The mail that the relay may still be working on, by its tenant's id.
  pub handovers: store.Table<Text, Handover> = store.Table(),
}

pub State is store.Tables

// Whether a manager has changed the time zone, or said that UTC is right. An earlier release didn't
// save that, but only a manager can have set another zone.
pub fn State.is_zone_chosen(self) -> Bool { @has_chosen_zone or @building.zone != "UTC" }

// The id and the row of the pipe's visit that's neither canceled nor recorded.
pub fn State.posted_visit(self, pipe_id: Str) -> (Text, Visit)? {
  claim if result is some((id, visit)) { @visits.row(id) == visit }
  claim every id: Text { @is_posted_for(id, pipe_id) == (result?.0 == id) }

  @visits.find(it => it.posted, pipe_id)
}

pub spec fn State.is_posted_for(self, visit_id: Str, pipe_id: Str) -> Bool {
  @visits.row(visit_id) is some(visit)
    and visit.status is :posted
    and visit.terms.pipe_id == pipe_id
}

pub const database = saved_state.Database<State>.new()

// Users sign in with an email address that they've shown is theirs. Their session is in a cookie.
pub const store_options: saved_state.Options = saved_state.Options {
  members: members.Options {
    token_transport: :cookie,
    names: :confirmed_emails,
    top_role: Role.manager.rank,  // So that a manager who leaves can be removed by another.
  },
}

pub State is saved_state.Stored {
  keeps_members = true
  keeps_jobs = true
  staff_role = Role.manager.rank

  // This runs after every change, and nothing is saved if a rule is broken. A rule that's followed
  // by `proved require` is also proved for every mutation. state.tests breaks each on purpose.
  fn rules(before: State, after: State, edit tx: saved_state.Tx) {
    // A new table won't compile until it's listed here, as a reminder to give it a rule.
    State {
      building: _,
      has_chosen_zone: _,
      names,
      apartments: _,
      homes: _,
      diaries: _,
      pipes: _,
      visits,
      notices: _,
      days_off: _,
      invitations: _,
      handovers: _,
    } = after

    role = roles.with_rank(tx.role)

    // Who may change what.
    only_own_name = names.all_changes(before.names, (id, _, _) => id == tx.user_id)
    tx.guard_rule("only a manager can name someone else", role is :manager or only_own_name)

    kept_building = tx.keeps_rule(
      "only a manager changes the building",
      role is :manager or is_building_same(before, after, role),
    )
    proved require kept_building

    kept_zone = tx.keeps_rule(
      "a time zone that was chosen stays chosen",
      after.is_zone_chosen() or not before.is_zone_chosen(),
    )
    proved require kept_zone

    kept_days =
      tx.keeps_rule("only a tenant changes their days", are_own_days(before, after, tx.user_id))
    proved require kept_days

    // Only a manager's change can send a link, or demote or disable its sender.
    tx.guard_rule(
      "no link outlasts its sender's time as a manager",
      role is not :manager or after.are_senders_managers(tx.members),
    )

    // Posting a visit.
    has_notice = visits.all_new_values(
      before.visits,
      it => it.terms.day,
      day => before.has_full_notice(day, tx.now),
    )
    kept_notice = tx.keeps_rule("no visit is posted without full notice", has_notice)
    proved require kept_notice

    is_dated = visits.all_new_values(
      before.visits,
      it => it.terms.posted_on,
      day => day == calendar.today(before.building, tx.now),
    )
    kept_date = tx.keeps_rule("a visit is dated the day that it's posted", is_dated)
    proved require kept_date

    joins_in_time = visits.all_changes(before.visits, (_, was, now) => {
      visit = now else return true
      was is none
        or new_doors(was, visit).is_empty()
        or before.has_full_notice(visit.terms.day, tx.now)
    })

    kept_in_time = tx.keeps_rule("no apartment joins a visit without full notice", joins_in_time)
    proved require kept_in_time

    kept_additions = tx.keeps_rule(
      "an added apartment is dated the day that it joins",
      are_additions_dated(before, after, tx.now),
    )
    proved require kept_additions

    is_suitable = visits.all_changes(before.visits, (_, was, now) => {
      visit = now else return true
      before.suits_everyone(new_doors(was, visit), visit.terms.day)
    })

    kept_suitable =
      tx.keeps_rule("no visit is posted for a day that a tenant has marked", is_suitable)
    proved require kept_suitable

    tx.guard_rule("every tenant on the pipe gets full notice", are_all_told(before, after, tx.now))

    // These are true of an empty State, and so of every State that changes can reach.
    if not tx.skips_proof {
      proved require if before.are_pipes_covered() { after.are_pipes_covered() }
      proved require if before.are_closed_days_free() { after.are_closed_days_free() }

      // The two dates differ only if this change sets another time zone.
      if calendar.try_today(before.building, tx.now) is some(old_today)
          and calendar.try_today(after.building, tx.now) is some(today) {
        proved require if before.is_nobody_surprised(old_today) { after.is_nobody_surprised(today) }
        proved require if before.is_no_day_overloaded(old_today) {
          after.is_no_day_overloaded(today)
        }
      }
    }

    kept_numbers =
      tx.keeps_rule("a posted visit's doors keep their numbers", are_numbers_kept(before, after))
    proved require kept_numbers

    kept_full = tx.keeps_rule(
      "no change of settings cuts a coming visit's notice short",
      counts_notice_alike(before.building, after.building)
        or after.keeps_full_notice(before.building, calendar.today(after.building, tx.now)),
    )
    proved require kept_full

    tx.guard_rule(
      "no day from today on has a load over the limit",
      adds_no_load(before, after) or after.keeps_limit(calendar.today(after.building, tx.now)),
    )

    // Ending one.
    is_in_order = visits.all_changes(before.visits, (_, was, now) => {
      is_step_allowed(was, now, role, calendar.today(before.building, tx.now))
    })

    kept_order = tx.keeps_rule("a visit is posted, and then canceled or recorded once", is_in_order)
    proved require kept_order

    kept_earned = tx.keeps_rule(
      "a check is complete only when one visit entered all its apartments",
      are_completions_earned(before, after),
    )
    proved require kept_earned

    kept_credited = tx.keeps_rule(
      "a visit that entered all its pipe's apartments completes the check",
      are_successes_credited(before, after),
    )
    proved require kept_credited

    kept_lasting = tx.keeps_rule(
      "a check that a visit completed is complete whenever that entered all its apartments",
      do_completions_last(before, after),
    )
    proved require kept_lasting

    kept_due = tx.keeps_rule(
      "a check's due date doesn't change while it stays complete",
      are_due_dates_kept(before, after),
    )
    proved require kept_due

    // Notices.
    kept_own = tx.keeps_rule(
      "a manager gives a notice, and only its tenant answers it",
      are_own_notices(before, after, tx.user_id, role, tx.now),
    )
    proved require kept_own

    kept_notices = tx.keeps_rule(
      "a tenant keeps a notice unless they move before its visit ends",
      are_notices_kept(before, after, tx.user_id),
    )
    proved require kept_notices
  }

  // These are true of all the rows, so a release also tests them on those that it starts with.
  fn invariants(before: State, after: State, edit checks: saved_state.Checks) {
    State { apartments, homes, pipes, .. } = after

    homes_exist =
      homes.all_new_values(before.homes, it => it.apartment_id, id => apartments.has(id))
    checks.guard_rule("a tenant's apartment exists", homes_exist)

    pipes_have_doors = pipes.all_new_values(
      before.pipes,
      it => it.apartments,
      ids => ids.all(id => apartments.has(id)),
    )
    checks.guard_rule("a pipe's apartments exist", pipes_have_doors)

    only_unused_go = apartments.all_changes(before.apartments, (id, _, _) => {
      apartments.has(id)
        or (homes.count_by(it => it.apartment, id) == 0
          and pipes.count_by(it => it.apartment, id) == 0)
    })

    checks.guard_rule("an apartment that's in use isn't removed", only_unused_go)

    checks.guard_rule(
      "a posted visit is for all of its pipe's apartments",
      do_visits_cover_pipes(before, after),
    )

    checks.guard_rule(
      "no visit is posted for a day that's closed",
      are_days_off_kept(before, after),
    )

    // So the rows that a server starts with are covered, and `rules` proves that they stay so.
    proved require if before.are_pipes_covered() and checks.have_passed() {
      after.are_pipes_covered()
    }
  }
}
