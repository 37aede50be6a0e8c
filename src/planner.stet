// Shares out one actor's outstanding lines among their sessions.
//
// Each session in turn takes every waiting line that it has room for, in the order given. So a new
// line of talk never displaces another line, and a tick leaves the rest of a list as it was.
import ./saved/actor { ShoutingLimit }
import ./saved/line { Details, Seconds }
import ./saved/session { Session }

// A line that has to be recorded. It has no words, since each session goes through every cue.
pub data Cue { number: Int, seconds: Seconds, is_shouted: Bool }

pub fn Cue.new(number: Int, details: Details) -> Cue {
  claim result.number == number and result.seconds == details.seconds
  claim result.is_shouted == details.is_shouted

  Cue { number, seconds: details.seconds, is_shouted: details.is_shouted }
}

// There's one list for each session, in the order in which its lines are to be read.
pub data Plan { lists: List<List<Cue>>, left_over: List<Cue> }

pub fn plan(cues: [Cue], sessions: [Session], limit: ShoutingLimit, now: Moment) -> Plan {
  claim result.lists.size == sessions.size

  // Each line is in exactly one place, and nothing else is planned.
  claim every cue: Cue {
    result.lists.sum(list => copies(list, cue)) + copies(result.left_over, cue) == copies(cues, cue)
  }

  claim every i in 0..sessions.size { suits(result.lists[i], sessions[i], limit) }
  claim every i in 0..sessions.size { now < sessions[i].ends() or result.lists[i].is_empty() }

  // A line is only left over if no session that's under way or to come has room for it.
  claim every i in 0..sessions.size {
    now >= sessions[i].ends() or is_full(result.lists[i], sessions[i], limit, result.left_over)
  }

  var lists = List<List<Cue>>(), waiting = List<Cue>()
  waiting.extend(cues)
  for session in sessions {
    lists.push(if session.phase(now) is :over { [] } else { fill(session, limit, edit waiting) })
  }

  Plan { lists, left_over: waiting }
}

// Shouted lines are chosen first, since the allowance is lost if talk has taken all the time.
fn fill(session: Session, limit: ShoutingLimit, edit waiting: List<Cue>) -> List<Cue> {
  claim every cue: Cue {
    copies(result, cue) + copies(waiting, cue) == copies(old waiting, cue)
  }

  claim suits(result, session, limit) and is_full(result, session, limit, waiting)

  time_left = session.booking.minutes * 60 - session.recorded_seconds()
  shouting_left = min(time_left, limit - session.shouted_seconds())
  shouts = choose(edit waiting, true, shouting_left)
  talk = choose(edit waiting, false, time_left - shouts.sum(cue => cue.seconds))
  talk + shouts
}

// Takes the shouted or the spoken lines that fit in `budget` seconds out of `waiting`.
fn choose(edit waiting: List<Cue>, is_shouted: Bool, budget: Int) -> List<Cue> {
  claim every cue: Cue {
    copies(result, cue) + copies(waiting, cue) == copies(old waiting, cue)
  }

  claim every cue in waiting { (old waiting).has(cue) }
  claim every cue in result { cue.is_shouted == is_shouted }
  claim 0 <= seconds_in(result) <= max(0, budget)
  claim shouting_in(result) == if is_shouted { seconds_in(result) } else { 0 }
  claim every cue in waiting {
    cue.is_shouted != is_shouted or seconds_in(result) + cue.seconds > budget
  }

  var chosen = List<Cue>(), passed = List<Cue>(), left = budget
  for at, cue in waiting {
    invariant left == budget - seconds_in(chosen)
    invariant every other: Cue {
      copies(chosen, other) + copies(passed, other) == copies(waiting[..at], other)
    }

    if cue.is_shouted == is_shouted and cue.seconds <= left {
      left -= cue.seconds
      chosen.push(cue)
    } else {
      passed.push(cue)
    }
  }

  waiting = passed
  chosen
}

// ## What the claims mean

pub spec fn copies(list: [Cue], cue: Cue) -> Int { list.count(other => other == cue) }

spec fn seconds_in(list: [Cue]) -> Int { list.sum(cue => cue.seconds) }

pub spec fn shouting_in(list: [Cue]) -> Int {
  list.sum(cue => if cue.is_shouted { cue.seconds } else { 0 })
}

// The list and what's been recorded stay within the session's time and the limit, unless the
// recordings alone are over, when the list adds nothing to them. No talk follows a shout.
pub spec fn suits(list: [Cue], session: Session, limit: Int) -> Bool {
  seconds_in(list) <= max(0, session.booking.minutes * 60 - session.recorded_seconds())
    and shouting_in(list) <= max(0, limit - session.shouted_seconds())
    and every i in 1..list.size { list[i].is_shouted or not list[i - 1].is_shouted }
}

// Any of `others` would take the session over its time or over the limit.
pub spec fn is_full(list: [Cue], session: Session, limit: Int, others: [Cue]) -> Bool {
  every cue in others {
    session.recorded_seconds() + seconds_in(list) + cue.seconds > session.booking.minutes * 60
      or (cue.is_shouted and session.shouted_seconds() + shouting_in(list) + cue.seconds > limit)
  }
}
