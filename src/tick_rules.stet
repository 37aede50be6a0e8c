// The rules for ticks, which a single tick, "Tick down to here" and a session's list all go by.
// State.rules tests every tick again, with code of its own, so that one slip can't change both.
part tick_rules_claims

import calls
import ../share/lengths { length_text }
import ./roles { Role }
import ./saved/actor { Profile }
import ./saved/line { Details, Line, Reading }
import ./saved/session { Recording, Session }
import ./state { State }

// ## What an actor may have read

// The versions that a session's actor may have read, oldest first, each with its latest details.
pub fn versions_for(session: Session, line: Line) -> Map<Reading, Details> {
  claim every it: Reading {
    result.has(it) == (it.actor_id == session.actor_id and session.could_have_heard(line, it))
  }

  var versions = Map.of(line.revisions(), it => (it.details.reading(), it.details))
  versions.retain((it, _) => it.actor_id == session.actor_id and session.could_have_heard(line, it))
  versions
}

// Those of them that aren't how the line reads now, oldest first.
pub fn other_versions(session: Session, line: Line) -> List<Reading> {
  claim every it: Reading { result.has(it) == is_other_version(session, line, it) }

  current = line.current.details.reading()
  versions_for(session, line).keys().filter(it => it != current)
}

// Such a line is only ticked once the producer has said which version was read.
pub fn has_changed_lately(session: Session, line: Line) -> Bool {
  claim result == is_changed(session, line)

  not other_versions(session, line).is_empty()
}

// ## What can be ticked

// `booked` has an actor's sessions by id, and `apart_from` is the id of one to leave out.
pub fn is_ticked(
  booked: Map<Text, Session>,
  number: Int,
  reading: Reading,
  apart_from: Str? = none,
) -> Bool {
  booked.any((id, session) => id != apart_from and session.has_recorded(number, reading))
}

pub fn check_started(session: Session, now: Moment) {
  if session.phase(now) is :upcoming {
    fail calls.invalid("This session hasn't started yet. Start it now if the actor is early.")
  }
}

// Does nothing if the line is ticked already, as when two producers tick it at once.
pub fn record(edit session: Session, actor: Profile, number: Int, line: Line, heard: Reading) {
  claim succeeds
    == (old session.has_recorded(number, heard) or may_record(old session, actor, line, heard))
  claim if succeeds { session.has_recorded(number, heard) } else { session == old session }
  claim if succeeds { is_tick(old session, session, number, line, heard) }
  claim session.shouted_seconds() <= max(old session.shouted_seconds(), actor.shouting_limit)

  // A tick covers nothing but what was heard, so one from an old screen never covers a rewrite.
  claim every other_number: Int, other: Reading {
    if other_number != number or other != heard {
      session.has_recorded(other_number, other) == old session.has_recorded(other_number, other)
    }
  }

  if session.has_recorded(number, heard) { return }
  recording = recording_of(session, number, line, heard)
  left = actor.shouting_limit - session.shouted_seconds()
  if heard.is_shouted and recording.details.seconds > left {
    fail calls.invalid(
      "That's {length_text(recording.details.seconds)} of shouting, and {actor.name} has {length_text(max(0, left))} left in this session."
    )
  }

  session.recordings.push(recording)
}

// The line's history gives the length, so that a screen can't understate it.
fn recording_of(session: Session, number: Int, line: Line, heard: Reading) -> Recording {
  claim if succeeds {
    result.is_of(number, heard) and result.details.value == latest_like(line, heard)
  }

  latest = line.revisions().last_where(revision => revision.details.reading() == heard)
    else fail calls.invalid("Line {number} has never read like that.")
  if heard.actor_id != session.actor_id {
    fail calls.invalid("Line {number} is for a different actor.")
  }

  // Otherwise a producer who catches up the next morning could tick a rewrite from overnight.
  if not session.could_have_heard(line, heard) {
    fail calls.invalid(
      if latest.at > session.ends() {
        "Line {number} was written this way after the session ended."
      } else {
        "That version of line {number} was replaced over a day before the session."
      }
    )
  }

  Recording { number, details: Frozen.of(latest.details) }
}
