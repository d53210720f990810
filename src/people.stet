// What managers do to other people's accounts. They can also demote or disable each other. Nobody
// can change their own account, so a manager is always left.
//
// Nothing here sets a password or an address, since whoever can do that can sign in as anyone, and
// read what's private to them. People choose their own passwords, by a link that's mailed to them.
import calls { Edit }
import fields
import server/backend { After, Staff, Tx }
import server/members
import ./account { UserName }
import ./account_mail
import ../share/roles { Role }
import ./homes
import ./invitations
import ./state { database, State }

// Nobody can invite the first manager. If no manager can sign in, a new ADMIN_EMAIL adds another,
// who can then disable the old ones.
pub fn add_first_manager() {
  members.add_admin_from_env_with(
    "ADMIN_EMAIL",
    "ADMIN_PASSWORD",
    database,
    Role.manager.rank,
    (draft, manager) => { draft.state.names.insert(manager.id, "Manager") },
  )
}

// What a manager can edit. Only a tenant has an apartment.
pub data Profile { name: UserName, role: Role, apartment_id: Text? = none }

pub type Standing = active | invited | disabled

pub data Person {
  key id: Text,
  profile: Profile,
  email: Text,
  apartment: Text,
  standing: Standing,
  is_me: Bool,
}

pub Person is fields.Fields

fn profile_of(db: State, member: members.Member) -> Profile {
  Profile {
    name: db.names.get(member.id) else "Unnamed",
    role: roles.with_rank(member.role),
    apartment_id: db.homes.get(member.id)?.apartment_id,
  }
}

export query list(staff: Staff) -> List<Person> {
  db = database.state()
  database.members().list().items.map(member => {
    profile = profile_of(db, member)
    Person {
      id: member.id,
      email: member.name,
      apartment: db.apartments.get(profile.apartment_id else "")?.label else "",
      profile,
      standing: if member.disabled {
        :disabled
      } else if not invitations.has_accepted(db, member.id) {
        :invited
      } else {
        :active
      },
      is_me: member.id == staff.id,
    }
  })
}

// Adds someone, and mails them a link.
// Checking the mail settings needs a port, which a transaction can't use. So this returns `After`,
// and NewInvitee's `save` is the transaction.
export mutation invite(_: Staff, email: Text, profile: Profile) -> After<NewInvitee, ()> {
  account_mail.check_can_send()
  After(NewInvitee { email, profile })
}

data NewInvitee { email: Text, profile: Profile }

NewInvitee is backend.Change {
  fn save(self, staff: Staff, edit db: State, edit tx: Tx) {
    member = invitations.send(edit db, edit tx, staff, @email)
    if db.names.has(member.id) {
      fail calls.invalid(
        "They've already been invited. Edit them to send a new link.",
        field: "email",
      )
    }

    members.set_role(edit tx, member.id, @profile.role.rank, members.as_staff(staff), database)
    _ = save_profile(edit db, edit tx, staff, member.id, @profile)
  }
}

// For someone who hasn't used their link. The old one ends, and nothing else about them changes.
export mutation send_new_link(_: Staff, id: Text) -> After<NewLink, ()> {
  account_mail.check_can_send()
  After(NewLink { id })
}

data NewLink { id: Text }

NewLink is backend.Change {
  fn save(self, staff: Staff, edit db: State, edit tx: Tx) {
    member = tx.members.get(@id) else fail calls.not_found("That account has been removed.")
    if invitations.has_accepted(db, @id) {
      fail calls.invalid("They've already chosen a password.")
    }

    _ = invitations.send(edit db, edit tx, staff, member.name)
  }
}

export mutation update(
  staff: Staff,
  edit db: State,
  edit tx: Tx,
  id: Text,
  change: Edit<Profile>,
) -> Profile {
  member = tx.members.get(id) else fail calls.not_found("That account has been removed.")
  profile = change.over(profile_of(db, member))
  if profile.role.rank != member.role {
    if id == staff.id {
      fail calls.forbidden("Only another manager can change your role.")
    }

    members.set_role(edit tx, id, profile.role.rank, members.as_staff(staff), database)
    invitations.end_those_from(edit db, edit tx, staff, id)
  }

  if member.disabled and profile.apartment_id is not none {
    fail calls.invalid("They couldn't read their notices. Enable their account first.")
  }

  save_profile(edit db, edit tx, staff, id, profile)
}

// Returns the profile as it was saved.
fn save_profile(edit db: State, edit tx: Tx, staff: Staff, id: Str, profile: Profile) -> Profile {
  apartment_id = if profile.role is :tenant { copy profile.apartment_id } else { none }
  db.names.put(id, profile.name)
  homes.move(edit db, edit tx, staff, id, apartment_id)
  Profile { ..profile, apartment_id }
}

// Removes someone who hasn't accepted, which ends their link and frees their address.
export mutation withdraw(staff: Staff, edit db: State, edit tx: Tx, id: Text) {
  members.withdraw_invitation(edit tx, id, members.as_staff(staff), database)
  homes.move(edit db, edit tx, staff, id, none)
  db.names.remove(id)
  db.invitations.remove(id)
}

// For someone who has left. They're signed out and can't sign in, and a tenant is moved out.
export mutation set_disabled(
  staff: Staff,
  edit db: State,
  edit tx: Tx,
  id: Text,
  is_disabled: Bool,
) {
  if is_disabled {
    members.disable(edit tx, id, members.as_staff(staff), database)
    invitations.end_those_from(edit db, edit tx, staff, id)
    homes.move(edit db, edit tx, staff, id, none)
  } else {
    members.enable(edit tx, id, members.as_staff(staff), database)
  }
}
