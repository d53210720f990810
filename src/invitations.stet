// The links by which people get in. One only works while its sender has been a manager ever since.
import error
import server/backend { Staff, Tx }
import server/jobs { Queue }
import server/members
import server/password_reset
import server/rules
import ./state { database, State }

// Mails someone a link, and ends any that they had. It adds them if they aren't listed.
pub fn send(edit db: State, edit tx: Tx, staff: Staff, email: Str) -> members.Member {
  member = password_reset.invite(edit tx, email, members.as_staff(staff), database)
  db.invitations.put(member.id, :sent_by(staff.id))
  member
}

// Call this when someone stops being a manager.
pub fn end_those_from(edit db: State, edit tx: Tx, staff: Staff, sender_id: Str) {
  for id in db.invitations.all_with_key(it => it.sender, sender_id).keys() {
    db.invitations.put(id, :ended)
    members.end_sessions(edit tx, id, members.as_staff(staff), database)  // This ends their code.
    members.ResetMails {}.remove_for(edit tx, id)  // A mail that's waiting would bring a new one.
  }
}

// Call this in the change that sets someone's password by a link. It refuses an ended invitation
// however its code was come by, as from a mail that was being made just then.
pub fn accept(edit db: State, id: Str) {
  if db.invitations.get(id) == :ended {
    fail error.bad_request("This invitation has ended. Ask a manager for a new link.")
  }

  db.invitations.remove(id)
}

// Ask this, and not an account's `invited`. They agree, but most callers have only the State, which
// doesn't hold the accounts.
pub fn has_accepted(db: State, id: Str) -> Bool { not db.invitations.has(id) }

// Adds those whom an earlier release invited, and who would otherwise count as having accepted.
pub fn catch_up() {
  database.change(rules.no_caller(), (db, tx) => {
    for member in tx.members.list().items {
      if member.invited and not db.invitations.has(member.id) {
        db.invitations.insert(member.id, :sent_earlier)
      }
    }
  })
}
