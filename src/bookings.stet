// Booking a session, moving it, starting or finishing it early, and canceling it.
import calls { Edit, Seen }
import server/backend { Tx, User }
import server/private_rows { Private }
import ./access
import ./saved/session { Booking, Session }
import ./state { State }

// Returns the new session's id.
export mutation book(
  user: User,
  edit db: State,
  edit tx: Tx,
  actor_id: Text,
  booking: Booking,
) -> Text {
  claim if succeeds {
    state.changes_only_session(old db, db, result)
      and db.saved_session(result) == Session { actor_id, booking }
  }

  access.permit(tx.role, :run_sessions)
  id = tx.new_id()
  if db.sessions.has(id) { panic("a new id isn't in use") }
  save_new_time(edit db, user, tx.now, id, Session { actor_id, booking })
  id
}

// This also reopens a session that's over, if it now ends in the future.
export mutation change(
  user: User,
  edit db: State,
  edit tx: Tx,
  id: Text,
  booking: Edit<Booking>,
) -> Booking {
  claim state.changes_only_session(old db, db, id)
  claim if succeeds {
    (old db).saved_session(id) is some(was)
      and db.saved_session(id) == Session { ..was, booking: result, finished_at: none }
  }

  access.permit(tx.role, :run_sessions)
  var session = access.session(db, user, id)
  new_booking = booking.over(session.booking)
  if new_booking.starts != session.booking.starts { check_start_can_move(session) }
  session.booking = new_booking
  session.finished_at = none
  save_new_time(edit db, user, tx.now, id, session)
  session.booking
}

// For an actor who is ready early. The session keeps its length.
export mutation start_now(user: User, edit db: State, edit tx: Tx, id: Text, seen: Seen<Booking>) {
  claim state.changes_only_session(old db, db, id)
  claim if succeeds {
    (old db).saved_session(id) is some(was)
      and db.saved_session(id)
        == Session { ..was, booking: Booking { ..was.booking, starts: tx.now } }
  }

  access.permit(tx.role, :run_sessions)
  var session = access.session(db, user, id)
  seen.check_unchanged(session.booking)
  if session.phase(tx.now) is not :upcoming {
    fail calls.invalid("This session has already started.")
  }

  check_start_can_move(session)  // It can have ticks if the clock has been set back.
  session.booking.starts = tx.now
  save_new_time(edit db, user, tx.now, id, session)
}

// Frees the lines that weren't reached for the actor's later sessions.
export mutation finish(user: User, edit db: State, edit tx: Tx, id: Text, seen: Seen<Booking>) {
  claim state.changes_only_session(old db, db, id)
  claim if succeeds {
    (old db).saved_session(id) is some(was)
      and db.saved_session(id)
        == if tx.now < was.ends() { Session { ..was, finished_at: tx.now } } else { was }
  }

  access.permit(tx.role, :run_sessions)
  var session = access.session(db, user, id)
  seen.check_unchanged(session.booking)
  match session.phase(tx.now) {
    :upcoming => fail calls.invalid("This session hasn't started yet.")
    :under_way => session.finished_at = tx.now
    :over => return
  }

  db.sessions.put(id, Private(session.actor_id, session))
}

export mutation cancel(user: User, edit db: State, edit tx: Tx, id: Text, seen: Seen<Booking>) {
  claim state.changes_only_session(old db, db, id)
  claim if succeeds { db.saved_session(id) is none }

  access.permit(tx.role, :run_sessions)
  session = access.session(db, user, id)
  seen.check_unchanged(session.booking)
  if not session.recordings.is_empty() {
    fail calls.invalid("Lines have been recorded in this session, so it can't be canceled.")
  }

  db.sessions.remove(id)
}

fn check_start_can_move(session: Session) {
  if not session.recordings.is_empty() {
    fail calls.invalid("Lines have been recorded in this session, so its start can't move.")
  }
}

fn save_new_time(edit db: State, user: User, now: Moment, id: Str, session: Session) {
  claim state.changes_only_session(old db, db, id)
  claim if succeeds {
    db.sessions.row(id)?.owner == session.actor_id and db.saved_session(id) == session
  }

  // It's refused only for a reason that the notes give.
  claim if access.is_trusted_with(old db, user, session.actor_id) {
    has_clash = any other_id: Text {
      other_id != id and (old db).session_of(session.actor_id, other_id)?.overlaps(session) == true
    }

    succeeds == (db.actors.has(session.actor_id) and now < session.ends() and not has_clash)
  }

  actor = access.actor(db, user, session.actor_id)
  if session.phase(now) is :over {
    fail calls.invalid("That session would already be over. Check the date and the length.")
  }

  for other_id, other in access.sessions_of(db, user, session.actor_id) {
    if other_id != id and other.overlaps(session) {
      fail calls.invalid("{actor.profile.name} has another session at that time.")
    }
  }

  db.sessions.put(id, Private(session.actor_id, session))
}
