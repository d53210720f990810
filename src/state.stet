// What the server saves. Rows are held in memory, and each change is synced to a log on disk before
// the reply is sent.
import server/members
import server/private_rows { Private }
import server/saved_state
import server/store
import ../share/building { Building }
import ../share/roles { Role }
import ./rows { Apartment, ApartmentIndexes, Diary, Home, HomeIndexes, Pipe, PipeIndexes, UserName }

pub type State {
  pub building: Building = Building {},
  pub names: store.Table<Text, UserName> = store.Table(),  // by user id
  pub apartments: store.Table<Text, Apartment, store.InMemory, ApartmentIndexes> = store.Table(),
  pub homes: store.Table<Text, Home, store.InMemory, HomeIndexes> = store.Table(),  // by tenant id
  pub diaries: store.Table<Text, Private<Diary>> = store.Table(),                   // by tenant id
  pub pipes: store.Table<Text, Pipe, store.InMemory, PipeIndexes> = store.Table(),
}

pub State is store.Tables

pub const database = saved_state.Database<State>.new()

// Users sign in with an email address that they've shown is theirs. Their session is in a cookie.
pub const store_options: saved_state.Options = saved_state.Options {
  members: members.Options {
    token_transport: :cookie,
    names: :confirmed_emails,
    top_role: Role.manager.rank,  // So that a manager who leaves can be removed by another.
  },
}

pub State is saved_state.Stored {
  keeps_members = true
  keeps_jobs = true
  staff_role = Role.manager.rank

  // This runs after every change, and nothing is saved if a rule is broken. A rule that's followed
  // by `proved require` is also proved for every mutation. state.tests breaks each on purpose.
  fn rules(before: State, after: State, edit tx: saved_state.Tx) {
    State { building, names, apartments, homes, diaries, pipes } = after
    is_manager = tx.role >= Role.manager.rank

    only_own_name = names.all_changes(before.names, (id, _, _) => id == tx.user_id)
    tx.guard_rule("only a manager can name someone else", is_manager or only_own_name)

    is_building_same = building == before.building
      and apartments.all_changes(before.apartments, (_, _, _) => false)
      and pipes.all_changes(before.pipes, (_, _, _) => false)
      and homes.all_changes(before.homes, (_, _, _) => false)
    kept_building =
      tx.keeps_rule("only a manager changes the building", is_manager or is_building_same)
    proved require kept_building

    only_own_days = diaries.all_changes(before.diaries, (id, _, diary) => {
      id == tx.user_id and (diary is none or diary?.owner == id)
    })

    kept_days = tx.keeps_rule("only a tenant changes their days", only_own_days)
    proved require kept_days
  }

  // These are true of all the rows, so a release also tests them on those that it starts with.
  fn invariants(before: State, after: State, edit checks: saved_state.Checks) {
    State { apartments, homes, pipes, .. } = after

    homes_exist =
      homes.all_new_values(before.homes, it => it.apartment_id, id => apartments.has(id))
    checks.guard_rule("a tenant's apartment exists", homes_exist)

    pipes_have_doors = pipes.all_new_values(
      before.pipes,
      it => it.apartments,
      ids => ids.all(id => apartments.has(id)),
    )
    checks.guard_rule("a pipe's apartments exist", pipes_have_doors)

    only_unused_go = apartments.all_changes(before.apartments, (id, _, _) => {
      apartments.has(id)
        or (homes.count_by(it => it.apartment, id) == 0
          and pipes.count_by(it => it.apartment, id) == 0)
    })

    checks.guard_rule("an apartment that's in use isn't removed", only_unused_go)
  }
}
