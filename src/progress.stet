// Which of an actor's lines have been recorded. That's never saved, but worked out from the ticks
// each time, so a rewrite has no flag to forget to clear.
import ../share/status { Status }
import ./saved/line { Line, Reading }
import ./saved/session { Session }

// Returns each line's status, by its number.
pub fn statuses(lines: Map<Int, Line>, sessions: [Session]) -> Map<Int, Status> {
  claim every number, line in lines {
    result.get(number) is some(status)
      and (status is :recorded) == (not line.is_cut and was_recorded(number, line, sessions))
      and (status is :cut) == line.is_cut
  }

  recordings = sessions.flat_map(session => session.recordings)
  heard = Set.of(recordings.map(it => (it.number, it.details.reading())))
  tried = Set.of(recordings.map(it => it.number))
  var found = Map<Int, Status>()
  for number, line in lines {
    is_heard = heard.has((number, line.current.details.reading()))
    found[number] = status_for(line.is_cut, is_heard, is_tried: tried.has(number))
  }

  found
}

table status_for(is_cut: Bool, is_heard: Bool, is_tried: Bool) -> Status {
  true  | _     | _     => :cut
  false | true  | _     => :recorded
  false | false | true  => :retake
  false | false | false => :to_record
}

// Some session has a recording of this line's current words, by its actor, delivered as it's
// marked.
pub spec fn was_recorded(number: Int, line: Line, sessions: [Session]) -> Bool {
  any session in sessions {
    any recording in session.recordings {
      recording.number == number
        and recording.details.wording == line.current.details.wording
        and recording.details.actor_id == line.current.details.actor_id
        and recording.details.is_shouted == line.current.details.is_shouted
    }
  }
}
