// Ticking many of a session's lines at once, for "Tick down to here".
import server/backend { Tx, User }
import server/private_rows { Private }
import ./access
import ./roles { Role }
import ./saved/line { Reading }
import ./saved/session { Recording, Session }
import ./state { State }
import ./tick_rules { has_changed_lately, is_changed, is_ticked, may_record, may_tick }

// A line as the producer's screen had it.
pub data Asked { number: Int, heard: Reading }

// `ticked` leaves out any line that someone else ticked first.
pub data Report { ticked: Int, still_to_tick: List<Int> }

// The page sends each line that it asked about, and not just the last, since the list may have
// changed by now. Each gets an ordinary tick, unless that would be refused or need a question.
export mutation tick_all(
  user: User,
  edit db: State,
  edit tx: Tx,
  session_id: Text,
  lines: List<Asked>,
) -> Report {
  claim state.changes_only_session(old db, db, session_id)

  // The count is of the recordings that this call added, and each of those was asked for.
  claim if succeeds {
    (old db).saved_session(session_id) is some(was)
      and db.saved_session(session_id) is some(now)
      and only_adds_asked(old db, was, now, lines)
      and result.ticked == now.recordings.size - was.recordings.size
      and db.actors.row(was.actor_id) is some(actor)
      and now.shouted_seconds() <= max(was.shouted_seconds(), actor.profile.shouting_limit)
  }

  // A line is only passed over if its own tick would ask a question, or be refused.
  claim if succeeds {
    db.saved_session(session_id) is some(now) and every it in lines {
      db.saved_line(it.number) is some(line)
        and (now.has_recorded(it.number, it.heard)
          or is_changed(now, line)
          or not may_tick(db, tx.role, tx.now, session_id, it.number, it.heard))
    }
  }

  claim if succeeds {
    db.saved_session(session_id) is some(now)
      and names_the_rest(result.still_to_tick, db, now.actor_id, lines)
  }

  // A server that refused every call would keep the claims above.
  claim if user.role == tx.role {
    succeeds == may_tick_all(old db, tx.role, tx.now, session_id, lines)
  }

  access.permit(tx.role, :run_sessions)
  var session = access.session(db, user, session_id)
  tick_rules.check_started(session, tx.now)
  count_before = session.recordings.size
  spec was = session
  prove identical(db.saved_session(session_id), some(was))
  record_all(db, user, edit session, lines)
  prove only_adds_asked(db, was, session, lines)
  spec before = db
  ticked = session.recordings.size - count_before
  db.sessions.put(session_id, Private(session.actor_id, session))
  prove identical(db.saved_session(session_id), some(session))
  prove every it in lines {
    is_elsewhere = is_recorded(before, was.actor_id, it.number, it.heard)
      and not session.has_recorded(it.number, it.heard)
    if is_elsewhere {
      not may_tick(db, tx.role, tx.now, session_id, it.number, it.heard)
    }
  }

  Report { ticked, still_to_tick: still_to_tick(db, user, session.actor_id, lines) }
}

fn record_all(db: State, user: User, edit session: Session, lines: [Asked]) {
  claim if user.role >= Role.writer.rank() {
    succeeds == (db.actors.has(old session.actor_id) and all_exist(db, lines))
  }

  claim if succeeds { has_gone_through(db, old session, session, lines) }

  actor = access.actor(db, user, session.actor_id).profile
  booked = access.sessions_of(db, user, session.actor_id)
  for at, Asked { number, heard } in lines {
    invariant has_gone_through(db, old session, session, lines[..at])

    line = access.line(db, user, number)
    if has_changed_lately(session, line) or is_ticked(booked, number, heard) { continue }
    tick_rules.record(edit session, actor, number, line, heard) catch _ { continue }
  }
}

// A line is wanted as it reads now, or as it was shown if it has gone to another actor.
fn still_to_tick(db: State, user: User, actor_id: Str, lines: [Asked]) -> List<Int> {
  claim if user.role >= Role.writer.rank() and all_exist(db, lines) { succeeds }
  claim if succeeds { names_the_rest(result, db, actor_id, lines) }

  booked = access.sessions_of(db, user, actor_id)
  var numbers = List<Int>()
  for at, Asked { number, heard } in lines {
    invariant names_the_rest(numbers, db, actor_id, lines[..at])

    current = access.line(db, user, number).current.details.reading()
    wanted = if current.actor_id == actor_id { current } else { heard }
    if not is_ticked(booked, number, wanted) { numbers.push(number) }
  }

  numbers
}

// ## What the claims mean

spec fn may_tick_all(db: State, rank: Int, now: Moment, id: Str, lines: [Asked]) -> Bool {
  session = db.saved_session(id) else return false
  rank >= Role.producer.rank()
    and session.phase(now) is not :upcoming
    and db.actors.has(session.actor_id)
    and all_exist(db, lines)
}

spec fn all_exist(db: State, lines: [Asked]) -> Bool {
  every it in lines { db.saved_line(it.number) is not none }
}

// The session has gained only recordings of lines that were asked for, and is otherwise as it was.
spec fn only_adds_asked(db: State, was: Session, now: Session, lines: [Asked]) -> Bool {
  kept = was.recordings.size
  now == Session { ..was, recordings: now.recordings }
    and kept <= now.recordings.size
    and now.recordings[..kept] == was.recordings
    and every i in kept..now.recordings.size {
      added = now.recordings[i]
      lines.any(it => added.is_of(it.number, it.heard))
        and is_plain_tick(db, was, added)
        and every j in 0..i {
          not now.recordings[j].is_of(added.number, added.details.reading())
        }
    }
}

// It's of the line just as it is now, which hasn't changed lately and wasn't yet recorded.
spec fn is_plain_tick(db: State, session: Session, added: Recording) -> Bool {
  line = db.saved_line(added.number) else return false
  added.details.value == line.current.details
    and added.details.actor_id == session.actor_id
    and session.could_have_heard(line, added.details.reading())
    and not is_changed(session, line)
    and not is_recorded(db, session.actor_id, added.number, added.details.reading())
}

spec fn is_recorded(db: State, actor_id: Str, number: Int, reading: Reading) -> Bool {
  any id: Text {
    db.session_of(actor_id, id)?.has_recorded(number, reading) == true
  }
}

// Each of these lines has been ticked within the limit, or passed over for a reason that still
// holds.
spec fn has_gone_through(db: State, was: Session, now: Session, lines: [Asked]) -> Bool {
  actor = db.actors.row(was.actor_id) else return false
  only_adds_asked(db, was, now, lines)
    and now.shouted_seconds() <= max(was.shouted_seconds(), actor.profile.shouting_limit)
    and every it in lines {
      db.saved_line(it.number) is some(line)
        and (now.has_recorded(it.number, it.heard)
          or is_changed(was, line)
          or is_recorded(db, was.actor_id, it.number, it.heard)
          or not may_record(now, actor.profile, line, it.heard))
    }
}

// `numbers` are those of the lines asked for that the actor has yet to record, and no others.
spec fn names_the_rest(numbers: [Int], db: State, actor_id: Str, lines: [Asked]) -> Bool {
  every number: Int {
    numbers.has(number) == any it in lines { it.number == number and is_left(db, actor_id, it) }
  }
}

spec fn is_left(db: State, actor_id: Str, asked: Asked) -> Bool {
  line = db.saved_line(asked.number) else return false
  wanted = if line.actor_id() == actor_id { line.current.details.reading() } else { asked.heard }
  not is_recorded(db, actor_id, asked.number, wanted)
}
