// Which of an actor's lines have been recorded. That's never saved, but worked out from the ticks
// each time, so a rewrite has no flag to forget to clear.
import ../share/status { Status }
import ./saved/line { Line }
import ./saved/session { Recording, Session }

// Returns each line's status, by its number.
pub fn statuses(lines: Map<Int, Line>, sessions: [Session]) -> Map<Int, Status> {
  claim are_true(result, lines, sessions)

  // These have only numbers, since the recordings' words may be as long as the whole script.
  recordings = sessions.flat_map(session => session.recordings)
  tried = Set.of(recordings.map(it => it.number))
  heard = Set.of(recordings.filter(it => is_current(it, lines)).map(it => it.number))
  var found = Map<Int, Status>()
  for number, line in lines {
    invariant every other, _ in found { lines.has(other) }
    invariant every other, done in lines {
      _rest.has(other)
        or (found.get(other) is some(status) and is_true(status, other, done, sessions))
    }

    is_heard = heard.has(number)
    prove is_heard == was_recorded(number, line, sessions)
    prove tried.has(number) == was_tried(number, sessions)
    found[number] = status_for(line.is_cut, is_heard, is_tried: tried.has(number))
  }

  found
}

fn is_current(recording: Recording, lines: Map<Int, Line>) -> Bool {
  line = lines.get(recording.number) else return false
  recording.details.reading() == line.current.details.reading()
}

table status_for(is_cut: Bool, is_heard: Bool, is_tried: Bool) -> Status {
  true  | _     | _     => :cut
  false | true  | _     => :recorded
  false | false | true  => :retake
  false | false | false => :to_record
}

// ## What the claims mean

// Each line has the right status, and there are no others.
pub spec fn are_true(found: Map<Int, Status>, lines: Map<Int, Line>, sessions: [Session]) -> Bool {
  has_no_others = every number, _ in found { lines.has(number) }
  has_no_others and every number, line in lines {
    found.get(number) is some(status) and is_true(status, number, line, sessions)
  }
}

spec fn is_true(status: Status, number: Int, line: Line, sessions: [Session]) -> Bool {
  if line.is_cut { return status is :cut }
  if was_recorded(number, line, sessions) { return status is :recorded }
  if was_tried(number, sessions) { status is :retake } else { status is :to_record }
}

spec fn was_tried(number: Int, sessions: [Session]) -> Bool {
  any session in sessions {
    any recording in session.recordings { recording.number == number }
  }
}

// Some session has a recording of this line's current words, by its actor, delivered as it's
// marked.
pub spec fn was_recorded(number: Int, line: Line, sessions: [Session]) -> Bool {
  any session in sessions {
    any recording in session.recordings {
      recording.number == number
        and recording.details.wording == line.current.details.wording
        and recording.details.actor_id == line.current.details.actor_id
        and recording.details.is_shouted == line.current.details.is_shouted
    }
  }
}
