// The list for one session, which the actor reads from and the producer ticks.
import text_search
import server/backend { Now, User }
import ./access
import ./planner { Cue }
import ./saved/line { Details, Line, Reading }
import ./saved/session { Recording, Session }
import ./schedule { Schedule }
import ./sessions { Summary }
import ./state { State }

// A line as it reads now.
pub data SheetLine {
  key number: Int,
  details: Details,
  reading: Reading,
  is_ticked: Bool = false,
  replaced: Reading? = none,     // what it read before, if that changed lately and wasn't recorded
  recorded_as: Reading? = none,  // what it read when it was last recorded, if it's a retake
}

pub type Fate = rewritten | recast | cut

// A recording from this session that the script has left behind.
pub data Superseded { number: Int, details: Details, reading: Reading, fate: Fate }

// The spoken lines are read first. A ticked line keeps its place among them.
pub data RunSheet {
  summary: Summary,
  spoken: List<SheetLine>,
  shouted: List<SheetLine>,
  superseded: List<Superseded>,
}

export query of_session(user: User, now: Now, db: State, id: Text) -> RunSheet {
  work = schedule.load(db, user, now, access.session(db, user, id).actor_id)
  slot = work.slot(id)
  last_heard = last_heard(work)
  var lines =
    slot.planned.map(cue => to_read(work.line(cue.number), cue.number, slot.session, last_heard))
  var superseded = List<Superseded>()
  for Recording { number, details } in slot.session.recordings {
    reading = details.reading()
    match fate_of(reading, work.lines.get(number)) {
      some(fate) => superseded.push(Superseded { number, details, reading, fate })
      none => lines.push(SheetLine { number, details, reading, is_ticked: true })
    }
  }

  lines.sort_by(line => line.number)
  RunSheet {
    summary: sessions.summarize(slot, work.profile, now),
    spoken: lines.filter(line => not line.details.is_shouted),
    shouted: lines.filter(line => line.details.is_shouted),
    superseded,
  }
}

// `total` counts all the lines that match, of which `lines` has the first.
pub data OtherLines { lines: List<SheetLine>, total: Int }

const most_other_lines = 30

// The actor's outstanding lines that aren't on this session's list. The producer ticks one of these
// if the session runs ahead of its plan, or if it ended before they had caught up.
export query other_lines(user: User, now: Now, db: State, id: Text, search: Text) -> OtherLines {
  access.permit(user.role, :run_sessions)
  work = schedule.load(db, user, now, access.session(db, user, id).actor_id)
  (session, last_heard) = (work.slot(id).session, last_heard(work))
  elsewhere =
    work.slots.filter(slot => slot.id != id).flat_map(slot => slot.planned) + work.left_over
  found = elsewhere.sorted_by(cue => cue.number).filter(cue => {
    session.could_have_heard(work.line(cue.number), cue.details.reading()) and matches(cue, search)
  })

  shown = found[..min(found.size, most_other_lines)]
  OtherLines {
    lines: shown.map(cue => to_read(work.line(cue.number), cue.number, session, last_heard)),
    total: found.size,
  }
}

fn matches(cue: Cue, search: Str) -> Bool {
  Details { scene, character, wording, .. } = cue.details
  text_search.contains("{cue.number} {scene} {character} {wording}", search.trim())
}

// `line` is none if it's now another actor's.
fn fate_of(recorded: Reading, line: Line?) -> Fate? {
  found = line else return :recast
  if found.is_cut { return :cut }
  if found.current.details.reading() != recorded { :rewritten } else { none }
}

// The latest recording of each line, by its number.
fn last_heard(work: Schedule) -> Map<Int, Reading> {
  recordings = work.slots.flat_map(slot => slot.session.recordings)
  Map.of(recordings, it => (it.number, it.details.reading()))
}

fn to_read(line: Line, number: Int, session: Session, last_heard: Map<Int, Reading>) -> SheetLine {
  recorded_as = last_heard.get(number)
  replaced = lately_replaced(line, session)
  SheetLine {
    number,
    details: line.current.details,
    reading: line.current.details.reading(),
    replaced: if replaced != recorded_as { replaced } else { none },
    recorded_as,
  }
}

// A list may have been printed or learned the day before, so a change since then is pointed out.
const lately = 24h

fn lately_replaced(line: Line, session: Session) -> Reading? {
  revisions = line.revisions()
  current = line.current.details.reading()
  position = try revisions.find_last_where(it => it.details.reading() != current)
  was = revisions[position].details.reading()
  changed_at = revisions[position + 1].at
  if was.actor_id == current.actor_id and changed_at > session.booking.starts - lately {
    was
  } else {
    none
  }
}
