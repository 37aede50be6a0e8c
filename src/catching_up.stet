// Ticking many of a session's lines at once, for "Tick down to here".
import server/backend { Tx, User }
import server/private_rows { Private }
import ./access
import ./run_sheet
import ./saved/line { Line, Reading }
import ./saved/session { Session }
import ./state { State }
import ./ticks

// A line as the producer's screen had it.
pub data Asked { number: Int, heard: Reading }

// `ticked` leaves out any line that someone else ticked first.
pub data Report { ticked: Int, still_to_tick: List<Int> }

// The page sends each line that it asked about, and not just the last, since the list may have
// changed by now. Each gets an ordinary tick, unless that would be refused or need a question.
export mutation tick_all(
  user: User,
  edit db: State,
  edit tx: Tx,
  session_id: Text,
  lines: List<Asked>,
) -> Report {
  access.permit(tx.role, :run_sessions)
  var session = access.session(db, user, session_id)
  ticks.check_started(session, tx.now)
  actor = access.actor(db, user, session.actor_id).profile
  booked = access.sessions_of(db, user, session.actor_id)
  count_before = session.recordings.size
  for Asked { number, heard } in lines {
    line = access.line(db, user, number)
    if has_changed_lately(session, line) or is_ticked(booked, number, heard) { continue }
    ticks.record(edit session, actor, number, line, heard) catch _ { continue }
  }

  ticked = session.recordings.size - count_before
  db.sessions.put(session_id, Private(session.actor_id, session))
  Report { ticked, still_to_tick: still_to_tick(db, user, session.actor_id, lines) }
}

fn has_changed_lately(session: Session, line: Line) -> Bool {
  run_sheet.versions_for(session, line).any((it, _) => it != line.current.details.reading())
}

fn is_ticked(booked: Map<Text, Session>, number: Int, reading: Reading) -> Bool {
  booked.any((_, session) => session.has_recorded(number, reading))
}

// A line is wanted as it reads now, or as it was shown if it has gone to another actor.
fn still_to_tick(db: State, user: User, actor_id: Str, lines: [Asked]) -> List<Int> {
  booked = access.sessions_of(db, user, actor_id)
  var numbers = List<Int>()
  for Asked { number, heard } in lines {
    current = access.line(db, user, number).current.details.reading()
    wanted = if current.actor_id == actor_id { current } else { heard }
    if not is_ticked(booked, number, wanted) { numbers.push(number) }
  }

  numbers
}
