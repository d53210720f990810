// What the server saves. Rows are held in memory, and each change is synced to a log on disk before
// the reply is sent.
part rules

import time { Date }
import server/members
import server/private_rows { Private }
import server/saved_state
import server/store
import ../share/building { Building }
import ../share/planning
import ../share/roles { Role }
import ./calendar
import ./rows {
  Apartment, ApartmentIndexes, Diary, Home, HomeIndexes, Notice, Pipe, PipeIndexes, Terms, UserName,
  Visit, VisitIndexes,
}

pub type State {
  pub building: Building = Building {},
  pub names: store.Table<Text, UserName> = store.Table(),  // by user id
  pub apartments: store.Table<Text, Apartment, store.InMemory, ApartmentIndexes> = store.Table(),
  pub homes: store.Table<Text, Home, store.InMemory, HomeIndexes> = store.Table(),  // by tenant id
  pub diaries: store.Table<Text, Private<Diary>> = store.Table(),                   // by tenant id
  pub pipes: store.Table<Text, Pipe, store.InMemory, PipeIndexes> = store.Table(),
  pub visits: store.Table<Text, Visit, store.InMemory, VisitIndexes> = store.Table(),

  // By the tenant's id and the visit's.
  pub notices: store.Table<(Text, Text), Private<Notice>> = store.Table(),
}

pub State is store.Tables

// The id and the row of the pipe's visit that's neither canceled nor recorded.
pub fn State.posted_visit(self, pipe_id: Str) -> (Text, Visit)? {
  @visits.find(it => it.posted, pipe_id)
}

pub const database = saved_state.Database<State>.new()

// Users sign in with an email address that they've shown is theirs. Their session is in a cookie.
pub const store_options: saved_state.Options = saved_state.Options {
  members: members.Options {
    token_transport: :cookie,
    names: :confirmed_emails,
    top_role: Role.manager.rank,  // So that a manager who leaves can be removed by another.
  },
}

pub State is saved_state.Stored {
  keeps_members = true
  keeps_jobs = true
  staff_role = Role.manager.rank

  // This runs after every change, and nothing is saved if a rule is broken. A rule that's followed
  // by `proved require` is also proved for every mutation. state.tests breaks each on purpose.
  fn rules(before: State, after: State, edit tx: saved_state.Tx) {
    State { building, names, apartments, homes, diaries, pipes, visits, notices } = after
    role = roles.with_rank(tx.role)
    is_manager = role is :manager

    only_own_name = names.all_changes(before.names, (id, _, _) => id == tx.user_id)
    tx.guard_rule("only a manager can name someone else", is_manager or only_own_name)

    is_building_same = building == before.building
      and apartments.all_changes(before.apartments, (_, _, _) => false)
      and pipes.all_changes(
        before.pipes,
        (_, was, now) => role is :technician and is_only_completed(was, now),
      )
      and homes.all_changes(before.homes, (_, _, _) => false)
    kept_building =
      tx.keeps_rule("only a manager changes the building", is_manager or is_building_same)
    proved require kept_building

    only_own_days = diaries.all_changes(before.diaries, (id, _, diary) => {
      id == tx.user_id and (diary is none or diary?.owner == id)
    })

    kept_days = tx.keeps_rule("only a tenant changes their days", only_own_days)
    proved require kept_days

    is_in_order = visits.all_changes(before.visits, (_, was, now) => {
      is_step_allowed(was, now, role, calendar.today(before.building, tx.now))
    })

    kept_order = tx.keeps_rule("a visit is posted, and then canceled or recorded once", is_in_order)
    proved require kept_order

    has_notice = visits.all_new_values(
      before.visits,
      it => it.terms.day,
      day => before.has_full_notice(day, tx.now),
    )
    kept_notice = tx.keeps_rule("no visit is posted without full notice", has_notice)
    proved require kept_notice

    is_suitable =
      visits.all_new_values(before.visits, it => it.terms, terms => before.suits_everyone(terms))
    kept_suitable =
      tx.keeps_rule("no visit is posted for a day that a tenant has marked", is_suitable)
    proved require kept_suitable

    is_earned = pipes.all_changes(before.pipes, (id, was, now) => {
      pipe = now else return true
      pipe.completed_by is none
        or stays_complete(was, pipe)
        or is_just_completed(before, after, id, pipe)
    })

    kept_earned =
      tx.keeps_rule("a check is complete only when one visit entered all its apartments", is_earned)
    proved require kept_earned

    all_are_told = visits.all_changes(before.visits, (id, was, now) => {
      was is not none or (now is some(visit) and after.has_told_everyone(id, visit.terms))
    })
      and homes.all_changes(before.homes, (id, _, now) => {
        home = now else return true
        after.has_told_newcomer(id, home, tx.now)
      })

    tx.guard_rule("every tenant on the pipe gets full notice", all_are_told)

    only_own_notices = notices.all_changes(before.notices, ((id, _), was, now) => {
      may_change = if was is none or now is none { is_manager } else { id == tx.user_id }
      may_change and (now is none or now?.owner == id)
    })

    tx.guard_rule("a manager gives a notice, and only its tenant answers it", only_own_notices)
  }

  // These are true of all the rows, so a release also tests them on those that it starts with.
  fn invariants(before: State, after: State, edit checks: saved_state.Checks) {
    State { apartments, homes, pipes, visits, .. } = after

    homes_exist =
      homes.all_new_values(before.homes, it => it.apartment_id, id => apartments.has(id))
    checks.guard_rule("a tenant's apartment exists", homes_exist)

    pipes_have_doors = pipes.all_new_values(
      before.pipes,
      it => it.apartments,
      ids => ids.all(id => apartments.has(id)),
    )
    checks.guard_rule("a pipe's apartments exist", pipes_have_doors)

    only_unused_go = apartments.all_changes(before.apartments, (id, _, _) => {
      apartments.has(id)
        or (homes.count_by(it => it.apartment, id) == 0
          and pipes.count_by(it => it.apartment, id) == 0)
    })

    checks.guard_rule("an apartment that's in use isn't removed", only_unused_go)

    covers_pipe = visits.all_changes(before.visits, (_, _, now) => {
      now?.status != :posted
        or pipes.get(now?.terms.pipe_id else "")?.apartments == now?.terms.apartments
    })
      and pipes.all_changes(before.pipes, (id, _, pipe) => {
        (_, visit) = after.posted_visit(id) else return true
        pipe?.apartments == visit.terms.apartments
      })

    checks.guard_rule("a posted visit is for all of its pipe's apartments", covers_pipe)
  }
}
