// Ticking off a line as it's recorded, and taking back a tick that was a mistake.
import calls { Seen }
import server/backend { Tx, User }
import server/private_rows { Private }
import ./access
import ./saved/line { Reading }
import ./saved/session { Session }
import ./state { State }
import ./tick_rules { is_other_version, is_tick, may_tick }

// `outdated` means that the line has been rewritten, so what was ticked doesn't cover it.
pub type Outcome = recorded | outdated

// Which version of a line was read. `others` are those that aren't ticked anywhere, oldest first.
pub data Question { number: Int, others: List<Reading>, current: Reading }

// Returns what the producer has to be asked before a line is ticked, or none if it hasn't changed
// lately. The page calls this at each press, since its own copy of the line may be behind.
export query question(user: User, db: State, session_id: Text, number: Int) -> Question? {
  claim if succeeds { is_question_for(result, db, session_id, number) }

  // Whatever else the server would take as a new recording of this line is offered. So a line only
  // takes one press if there's nothing else that the actor could have read.
  claim if succeeds {
    every now: Moment, heard: Reading {
      is_new = db.saved_session(session_id)?.has_recorded(number, heard) == false
      if is_new and may_tick(db, user.role, now, session_id, number, heard) {
        heard == db.saved_line(number)?.current.details.reading()
          or (result is some(asked) and asked.others.has(heard))
      }
    }
  }

  access.permit(user.role, :run_sessions)
  session = access.session(db, user, session_id)
  line = access.line(db, user, number)
  others = tick_rules.other_versions(session, line)
  if others.is_empty() { return none }
  prove is_other_version(session, line, others[0])

  booked = access.sessions_of(db, user, session.actor_id)
  unticked = others.filter(it => not tick_rules.is_ticked(booked, number, it))
  Question { number, others: unticked, current: line.current.details.reading() }
}

// `heard` is the line as the producer's screen had it. If that's an old wording, the tick is still
// saved, as a recording of the old wording, since the actor has spent their voice on it.
export mutation tick(
  user: User,
  edit db: State,
  edit tx: Tx,
  session_id: Text,
  number: Int,
  heard: Seen<Reading>,
) -> Outcome {
  claim state.changes_only_session(old db, db, session_id)
  claim if succeeds {
    (old db).saved_session(session_id) is some(was)
      and db.saved_session(session_id) is some(now)
      and db.saved_line(number) is some(saved)
      and is_tick(was, now, number, saved, heard.value)
      and (result is :recorded) == (heard.value == saved.current.details.reading())
      and db.actors.row(was.actor_id) is some(actor)
      and now.shouted_seconds() <= max(was.shouted_seconds(), actor.profile.shouting_limit)
  }

  // A server that refused every tick would keep all the other rules.
  claim if user.role == tx.role {
    succeeds == may_tick(old db, tx.role, tx.now, session_id, number, heard.value)
  }

  access.permit(tx.role, :run_sessions)
  var session = access.session(db, user, session_id)
  line = access.line(db, user, number)
  booked = access.sessions_of(db, user, session.actor_id)
  if tick_rules.is_ticked(booked, number, heard.value, apart_from: session_id) {
    fail calls.invalid("Line {number} has already been ticked in another session.")
  }

  tick_rules.check_started(session, tx.now)
  actor = access.actor(db, user, session.actor_id).profile
  tick_rules.record(edit session, actor, number, line, heard.value)
  db.sessions.put(session_id, Private(session.actor_id, session))
  if heard.value == line.current.details.reading() { :recorded } else { :outdated }
}

export mutation untick(
  user: User,
  edit db: State,
  edit tx: Tx,
  session_id: Text,
  number: Int,
  reading: Reading,
) {
  claim state.changes_only_session(old db, db, session_id)
  claim if succeeds {
    (old db).saved_session(session_id) is some(was)
      and db.saved_session(session_id) is some(now)
      and is_untick(was, now, number, reading)
  }

  access.permit(tx.role, :run_sessions)
  var session = access.session(db, user, session_id)
  position = session.recordings.find_where(it => it.is_of(number, reading)) else return
  _ = session.recordings.remove(position)
  db.sessions.put(session_id, Private(session.actor_id, session))
}

// ## What the claims mean

// There's a question just if the line has changed lately, and it offers what the notes say.
spec fn is_question_for(found: Question?, db: State, id: Str, number: Int) -> Bool {
  session = db.saved_session(id) else return false
  line = db.saved_line(number) else return false
  has_changed_lately = any other: Reading { is_other_version(session, line, other) }
  asked = found else return not has_changed_lately
  offers_the_unticked = every other: Reading {
    is_ticked = any other_id: Text {
      db.session_of(session.actor_id, other_id)?.has_recorded(number, other) == true
    }

    asked.others.has(other) == (is_other_version(session, line, other) and not is_ticked)
  }

  has_changed_lately
    and asked.number == number
    and asked.current == line.current.details.reading()
    and offers_the_unticked
}

// A recording of that very reading has gone, if there was one. Nothing else has changed.
spec fn is_untick(was: Session, now: Session, number: Int, reading: Reading) -> Bool {
  if not was.has_recorded(number, reading) { return now == was }
  now == Session { ..was, recordings: now.recordings } and any i, gone in was.recordings {
    gone.is_of(number, reading) and now.recordings == was.recordings[..i] + was.recordings[i + 1..]
  }
}
