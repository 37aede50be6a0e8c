// What the claims about ticks mean. None of it runs. It's kept apart from the code that it checks.
part of tick_rules

pub spec fn is_other_version(session: Session, line: Line, other: Reading) -> Bool {
  other.actor_id == session.actor_id
    and other != line.current.details.reading()
    and session.could_have_heard(line, other)
}

// The line has changed lately, so its own tick would ask which version was read.
pub spec fn is_changed(session: Session, line: Line) -> Bool {
  any other: Reading { is_other_version(session, line, other) }
}

// These are the notes' rules for ticks.
pub spec fn may_tick(
  db: State,
  rank: Int,
  now: Moment,
  id: Str,
  number: Int,
  heard: Reading,
) -> Bool {
  session = db.saved_session(id) else return false
  line = db.saved_line(number) else return false
  actor = db.actors.row(session.actor_id) else return false
  is_ticked_elsewhere = any other_id: Text {
    other_id != id
      and db.session_of(session.actor_id, other_id)?.has_recorded(number, heard) == true
  }

  rank >= Role.producer.rank()
    and session.phase(now) is not :upcoming
    and not is_ticked_elsewhere
    and (session.has_recorded(number, heard) or may_record(session, actor.profile, line, heard))
}

pub spec fn may_record(session: Session, actor: Profile, line: Line, heard: Reading) -> Bool {
  details = latest_like(line, heard) else return false
  heard.actor_id == session.actor_id
    and session.could_have_heard(line, heard)
    and if heard.is_shouted {
      session.shouted_seconds() + details.seconds <= actor.shouting_limit
    }
}

// A recording of what was heard has been added, unless there was one. Nothing else has changed.
pub spec fn is_tick(was: Session, now: Session, number: Int, line: Line, heard: Reading) -> Bool {
  if was.has_recorded(number, heard) { return now == was }
  details = latest_like(line, heard) else return false
  now == Session { ..was, recordings: now.recordings }
    and now.recordings == was.recordings + [Recording { number, details: Frozen.of(details) }]
}

// The line's last version that reads this way, which has the latest estimate for it.
spec fn latest_like(line: Line, heard: Reading) -> Details? {
  (line.earlier.value + [line.current.value]).last_where(
    it => it.details.reading() == heard
  )?.details
}
