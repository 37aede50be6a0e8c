// Ticking off a line as it's recorded, and taking back a tick that was a mistake.
import calls { Seen }
import server/backend { Tx, User }
import server/private_rows { Private }
import ../share/lengths { length_text }
import ./access
import ./roles { Role }
import ./run_sheet
import ./saved/actor { Profile }
import ./saved/line { Details, Line, Reading }
import ./saved/session { Recording, Session }
import ./state { State }

// `outdated` means that the line has been rewritten, so what was ticked doesn't cover it.
pub type Outcome = recorded | outdated

// Which version of a line was read. `others` are those that aren't ticked anywhere, oldest first.
pub data Question { number: Int, others: List<Reading>, current: Reading }

// Returns what the producer has to be asked before a line is ticked, or none if it hasn't changed
// lately. The page calls this at each press, since its own copy of the line may be behind.
export query question(user: User, db: State, session_id: Text, number: Int) -> Question? {
  claim if succeeds { is_question_for(result, db, session_id, number) }

  // Whatever else the server would take as a new recording of this line is offered. So a line only
  // takes one press if there's nothing else that the actor could have read.
  claim if succeeds {
    every now: Moment, heard: Reading {
      is_new = db.saved_session(session_id)?.has_recorded(number, heard) == false
      if is_new and may_tick(db, user.role, now, session_id, number, heard) {
        heard == db.saved_line(number)?.current.details.reading()
          or (result is some(asked) and asked.others.has(heard))
      }
    }
  }

  access.permit(user.role, :run_sessions)
  session = access.session(db, user, session_id)
  line = access.line(db, user, number)
  current = line.current.details.reading()
  others = run_sheet.versions_for(session, line).keys().filter(it => it != current)
  prove every it: Reading { others.has(it) == is_other_version(session, line, it) }
  if others.is_empty() { return none }
  prove is_other_version(session, line, others[0])

  booked = access.sessions_of(db, user, session.actor_id)
  unticked = others.filter(it => not booked.any((_, other) => other.has_recorded(number, it)))
  Question { number, others: unticked, current }
}

// `heard` is the line as the producer's screen had it. If that's an old wording, the tick is still
// saved, as a recording of the old wording, since the actor has spent their voice on it.
export mutation tick(
  user: User,
  edit db: State,
  edit tx: Tx,
  session_id: Text,
  number: Int,
  heard: Seen<Reading>,
) -> Outcome {
  claim state.changes_only_session(old db, db, session_id)
  claim if succeeds {
    (old db).saved_session(session_id) is some(was)
      and db.saved_session(session_id) is some(now)
      and db.saved_line(number) is some(saved)
      and is_tick(was, now, number, saved, heard.value)
      and (result is :recorded) == (heard.value == saved.current.details.reading())
      and db.actors.row(was.actor_id) is some(actor)
      and now.shouted_seconds() <= max(was.shouted_seconds(), actor.profile.shouting_limit)
  }

  // A server that refused every tick would keep all the other rules.
  claim if user.role == tx.role {
    succeeds == may_tick(old db, tx.role, tx.now, session_id, number, heard.value)
  }

  access.permit(tx.role, :run_sessions)
  var session = access.session(db, user, session_id)
  line = access.line(db, user, number)
  for other_id, other in access.sessions_of(db, user, session.actor_id) {
    if other_id != session_id and other.has_recorded(number, heard.value) {
      fail calls.invalid("Line {number} has already been ticked in another session.")
    }
  }

  check_started(session, tx.now)
  record(edit session, access.actor(db, user, session.actor_id).profile, number, line, heard.value)
  db.sessions.put(session_id, Private(session.actor_id, session))
  if heard.value == line.current.details.reading() { :recorded } else { :outdated }
}

export mutation untick(
  user: User,
  edit db: State,
  edit tx: Tx,
  session_id: Text,
  number: Int,
  reading: Reading,
) {
  claim state.changes_only_session(old db, db, session_id)
  claim if succeeds {
    (old db).saved_session(session_id) is some(was)
      and db.saved_session(session_id) is some(now)
      and is_untick(was, now, number, reading)
  }

  access.permit(tx.role, :run_sessions)
  var session = access.session(db, user, session_id)
  position = session.recordings.find_where(it => it.is_of(number, reading)) else return
  _ = session.recordings.remove(position)
  db.sessions.put(session_id, Private(session.actor_id, session))
}

pub fn check_started(session: Session, now: Moment) {
  if session.phase(now) is :upcoming {
    fail calls.invalid("This session hasn't started yet. Start it now if the actor is early.")
  }
}

// Does nothing if the line is ticked already, as when two producers tick it at once.
pub fn record(edit session: Session, actor: Profile, number: Int, line: Line, heard: Reading) {
  claim succeeds
    == (old session.has_recorded(number, heard) or may_record(old session, actor, line, heard))
  claim if succeeds { session.has_recorded(number, heard) } else { session == old session }
  claim if succeeds { is_tick(old session, session, number, line, heard) }
  claim session.shouted_seconds() <= max(old session.shouted_seconds(), actor.shouting_limit)

  // A tick covers nothing but what was heard, so one from an old screen never covers a rewrite.
  claim every other_number: Int, other: Reading {
    if other_number != number or other != heard {
      session.has_recorded(other_number, other) == old session.has_recorded(other_number, other)
    }
  }

  if session.has_recorded(number, heard) { return }
  recording = recording_of(session, number, line, heard)
  left = actor.shouting_limit - session.shouted_seconds()
  if heard.is_shouted and recording.details.seconds > left {
    fail calls.invalid(
      "That's {length_text(recording.details.seconds)} of shouting, and {actor.name} has {length_text(max(0, left))} left in this session."
    )
  }

  session.recordings.push(recording)
}

// The line's history gives the length, so that a screen can't understate it.
fn recording_of(session: Session, number: Int, line: Line, heard: Reading) -> Recording {
  claim if succeeds {
    result.is_of(number, heard) and result.details.value == latest_like(line, heard)
  }

  latest = line.revisions().last_where(revision => revision.details.reading() == heard)
    else fail calls.invalid("Line {number} has never read like that.")
  if heard.actor_id != session.actor_id {
    fail calls.invalid("Line {number} is for a different actor.")
  }

  // Otherwise a producer who catches up the next morning could tick a rewrite from overnight.
  if not session.could_have_heard(line, heard) {
    fail calls.invalid(
      if latest.at > session.ends() {
        "Line {number} was written this way after the session ended."
      } else {
        "That version of line {number} was replaced over a day before the session."
      }
    )
  }

  Recording { number, details: Frozen.of(latest.details) }
}

// ## What the claims mean

// There's a question just if the line has changed lately, and it offers what the notes say.
spec fn is_question_for(found: Question?, db: State, id: Str, number: Int) -> Bool {
  session = db.saved_session(id) else return false
  line = db.saved_line(number) else return false
  has_changed_lately = any other: Reading { is_other_version(session, line, other) }
  asked = found else return not has_changed_lately
  offers_the_unticked = every other: Reading {
    is_ticked = any other_id: Text {
      db.session_of(session.actor_id, other_id)?.has_recorded(number, other) == true
    }

    asked.others.has(other) == (is_other_version(session, line, other) and not is_ticked)
  }

  has_changed_lately
    and asked.number == number
    and asked.current == line.current.details.reading()
    and offers_the_unticked
}

pub spec fn is_other_version(session: Session, line: Line, other: Reading) -> Bool {
  other.actor_id == session.actor_id
    and other != line.current.details.reading()
    and session.could_have_heard(line, other)
}

// These are the notes' rules for ticks.
pub spec fn may_tick(
  db: State,
  rank: Int,
  now: Moment,
  id: Str,
  number: Int,
  heard: Reading,
) -> Bool {
  session = db.saved_session(id) else return false
  line = db.saved_line(number) else return false
  actor = db.actors.row(session.actor_id) else return false
  is_ticked_elsewhere = any other_id: Text {
    other_id != id
      and db.session_of(session.actor_id, other_id)?.has_recorded(number, heard) == true
  }

  rank >= Role.producer.rank()
    and session.phase(now) is not :upcoming
    and not is_ticked_elsewhere
    and (session.has_recorded(number, heard) or may_record(session, actor.profile, line, heard))
}

pub spec fn may_record(session: Session, actor: Profile, line: Line, heard: Reading) -> Bool {
  details = latest_like(line, heard) else return false
  heard.actor_id == session.actor_id
    and session.could_have_heard(line, heard)
    and if heard.is_shouted {
      session.shouted_seconds() + details.seconds <= actor.shouting_limit
    }
}

// A recording of what was heard has been added, unless there was one. Nothing else has changed.
spec fn is_tick(was: Session, now: Session, number: Int, line: Line, heard: Reading) -> Bool {
  if was.has_recorded(number, heard) { return now == was }
  details = latest_like(line, heard) else return false
  now == Session { ..was, recordings: now.recordings }
    and now.recordings == was.recordings + [Recording { number, details: Frozen.of(details) }]
}

// The line's last version that reads this way, which has the latest estimate for it.
spec fn latest_like(line: Line, heard: Reading) -> Details? {
  (line.earlier.value + [line.current.value]).last_where(
    it => it.details.reading() == heard
  )?.details
}

// A recording of that very reading has gone, if there was one. Nothing else has changed.
spec fn is_untick(was: Session, now: Session, number: Int, reading: Reading) -> Bool {
  if not was.has_recorded(number, reading) { return now == was }
  now == Session { ..was, recordings: now.recordings } and any i, gone in was.recordings {
    gone.is_of(number, reading) and now.recordings == was.recordings[..i] + was.recordings[i + 1..]
  }
}
