// Which account an actor signs in with. That's all that decides whose sessions someone sees.
import calls { Seen }
import server/backend { After, Staff, Tx, User }
import server/members
import server/password_reset
import ./access
import ./account_mail
import ./roles { Role }
import ./state { database, State }

pub data Account { id: Text, email: Text, is_invited: Bool, is_disabled: Bool }

export query of_actor(staff: Staff, actor_id: Text) -> Account? {
  id = try access.actor(database.state(), User.of_staff(staff), actor_id).account_id
  member = try database.members().get(id)
  Account { id, email: member.name, is_invited: member.invited, is_disabled: member.disabled }
}

// Mails an invitation, or a new one if the last wasn't accepted. Someone who can already sign in,
// such as a writer who also has a part, just keeps their account and their role.
export mutation invite(_: Staff, actor_id: Text, email: Text) -> After<Invitation, ()> {
  account_mail.check_can_send()
  After(Invitation { actor_id, email })
}

data Invitation { actor_id: Text, email: Text }

Invitation is backend.Change {
  fn save(self, staff: Staff, edit db: State, edit tx: Tx) {
    var actor = access.actor(db, User.of_staff(staff), @actor_id)
    member = match tx.members.by_name(@email) {
      some(known) if not known.invited => known
      else => password_reset.invite(edit tx, @email, members.as_staff(staff), database)
    }

    if actor.account_id is some(id) and id != member.id {
      fail calls.invalid("{actor.profile.name} already has an account. Remove its access first.")
    }

    if db.actors.find(it => it.account, member.id) is some((other_id, other))
        and other_id != @actor_id {
      fail calls.invalid(
        "That's the address that {other.profile.name} signs in with.",
        field: "email",
      )
    }

    if not db.names.has(member.id) { db.names.insert(member.id, actor.profile.name) }
    actor.account_id = member.id
    db.actors.put(@actor_id, actor)
  }
}

// The account stays, with no sessions to see. But an actor's invitation that's still open is ended,
// since it may have gone to the wrong address.
export mutation remove_access(
  staff: Staff,
  edit db: State,
  edit tx: Tx,
  actor_id: Text,
  account_id: Seen<Text>,
) {
  var actor = access.actor(db, User.of_staff(staff), actor_id)
  id = actor.account_id else return
  account_id.check_unchanged(id)
  if tx.members.get(id) is some(member) and member.invited and member.role == Role.actor.rank() {
    members.withdraw_invitation(edit tx, id, members.as_staff(staff), database)
    db.names.remove(id)
  }

  actor.account_id = none
  db.actors.put(actor_id, actor)
}
