// The list for one session, which the actor reads from and the producer ticks. A "sheet" is always
// this run sheet, and never the spreadsheet that lines are pasted from.
part run_sheet_claims

import json { Json }
import text_search
import server/backend { Now, User }
import ./access
import ./planner { Cue, copies, shouting_in }
import ./saved/line { Details, Line, LineId, Reading }
import ./saved/session { Recording, Session }
import ./schedule { Schedule, Slot }
import ./sessions { Summary }
import ./state { State }
import ./tick_rules

// A line as it reads now.
pub data SheetLine {
  key number: Int,
  id: LineId?,
  details: Details,
  reading: Reading,
  is_ticked: Bool = false,
  replaced: List<Reading> = [],  // its other recent versions, oldest first, but for `recorded_as`
  recorded_as: Reading? = none,  // what it read when it was last recorded, if it's a retake
}

pub type Fate = rewritten | recast | cut

// A version of a line that's no longer needed, since the line has been rewritten, recast or cut.
pub data Superseded { number: Int, id: LineId?, details: Details, reading: Reading, fate: Fate }

// The spoken lines are read first. A ticked line keeps its place among them.
pub data RunSheet {
  summary: Summary,
  spoken: List<SheetLine>,
  shouted: List<SheetLine>,
  superseded: List<Superseded>,
}

export query of_session(user: User, now: Now, db: State, id: Text) -> RunSheet {
  claim if succeeds { is_sheet_for(result, db, user, now, id) }
  claim if db.sessions.row(id) is some(row) and db.saved_session(id)?.actor_id == row.owner {
    succeeds == (db.actors.has(row.owner) and access.is_trusted_with(db, user, row.owner))
  }

  // An actor who reads all that's left on the list isn't taken over their limit.
  claim if succeeds {
    to_shout = shouting_to_read(result.spoken + result.shouted)
    db.saved_session(id) is some(session)
      and db.actors.row(session.actor_id) is some(actor)
      and (to_shout == 0 or session.shouted_seconds() + to_shout <= actor.profile.shouting_limit)
  }

  work = schedule.load(db, user, now, access.session(db, user, id).actor_id)
  sheet_of(db, user, work, work.slot(id))
}

fn sheet_of(db: State, user: User, work: Schedule, slot: Slot) -> RunSheet {
  proved require work.slots.has(slot)
  claim result.shows(work, slot)
  claim shouting_to_read(result.spoken + result.shouted) == shouting_in(slot.planned)

  prove every cue in slot.planned {
    work.lines.get(cue.number) is some(line) and cue == Cue(cue.number, line.current.details)
  }

  last_heard = last_heard(work)
  var lines =
    slot.planned.map(cue => to_read(work.line(cue.number), cue.number, slot.session, last_heard))
  var superseded = List<Superseded>()
  for at, Recording { number, details } in slot.session.recordings {
    invariant has_plan(lines, slot.planned) and sends_what_it_shows(lines, superseded)
    invariant are_current(lines, work.lines)
    invariant shouting_to_read(lines) == shouting_in(slot.planned)
    invariant has_recordings(lines, superseded, slot.session.recordings[..at], work.lines)

    (id, reading) = (access.line_id(db, user, number), details.reading())
    match fate_of(reading, work.lines.get(number)) {
      some(fate) => superseded.push(Superseded { number, id, details, reading, fate })
      none => lines.push(SheetLine { number, id, details, reading, is_ticked: true })
    }
  }

  spec unsorted = lines
  lines.sort_by(line => line.number)
  spoken = lines.filter(line => not line.details.is_shouted)
  shouted = lines.filter(line => line.details.is_shouted)
  prove is_permutation(spoken + shouted, unsorted)
  prove every cue: Cue {
    to_read_in(spoken + shouted, cue) == to_read_in(unsorted, cue)
  }

  prove every it: Recording { ticked_in(spoken + shouted, it) == ticked_in(unsorted, it) }
  RunSheet {
    summary: sessions.summarize(slot, work.profile, work.now),
    spoken,
    shouted,
    superseded,
  }
}

// `lines` are outstanding. `total` counts all of both kinds that match, of which each list has the
// first.
pub data OtherLines { lines: List<SheetLine>, superseded: List<Superseded>, total: Int }

// The field keeps its first name in a reply, since a page that's already open reads it by that.
pub OtherLines is Json { superseded as "dropped" }

const most_other_lines = 30

// What the actor may have recorded in this session, though it isn't on the list. The producer ticks
// one of these if the session runs ahead of its plan, or if the list moved on before they caught
// up.
export query other_lines(user: User, now: Now, db: State, id: Text, search: Text) -> OtherLines {
  access.permit(user.role, :run_sessions)
  work = schedule.load(db, user, now, access.session(db, user, id).actor_id)
  (session, last_heard) = (work.slot(id).session, last_heard(work))
  elsewhere =
    work.slots.filter(slot => slot.id != id).flat_map(slot => slot.planned) + work.left_over
  offered = elsewhere.map(cue => cue.number).sorted().filter(number => {
    session.could_have_heard(work.line(number), work.line(number).current.details.reading())
  })

  has_row = Set.of(work.slot(id).planned.map(cue => cue.number) + offered)
  found = offered.filter(it => matches(it, work.line(it).id, work.line(it).current.details, search))
  superseded = unticked_superseded(db, user, work, session, with_old_cuts: not search.is_blank())
    .filter(it => not has_row.has(it.number) and matches(it.number, it.id, it.details, search))
  shown = found[..min(found.size, most_other_lines)]
  OtherLines {
    lines: shown.map(number => to_read(work.line(number), number, session, last_heard)),
    superseded: superseded[..min(superseded.size, most_other_lines)],
    total: found.size + superseded.size,
  }
}

// The versions that were cut, recast or rewritten before anyone ticked them. If one was shouted,
// it still has to count toward the limit. Old cuts would crowd out the rest, so they're on request.
fn unticked_superseded(
  db: State,
  user: User,
  work: Schedule,
  session: Session,
  with_old_cuts: Bool = false,
) -> List<Superseded> {
  recordings = work.slots.flat_map(slot => slot.session.recordings)
  ticked = Set.of(recordings.map(it => (it.number, it.details.reading())))
  var found = List<Superseded>()
  for actor_id in access.cast(db, user).keys() {
    for number, line in access.lines_of(db, user, actor_id) {
      if session.is_long_after_cut(line) and not with_old_cuts { continue }
      for reading, details in tick_rules.versions_for(session, line) {
        fate = fate_of(reading, work.lines.get(number)) else continue
        if not ticked.has((number, reading)) {
          found.push(Superseded { number, id: line.id, details, reading, fate })
        }
      }
    }
  }

  found.sorted_by(it => it.number)
}

fn matches(number: Int, id: LineId?, details: Details, search: Str) -> Bool {
  Details { scene, character, wording, .. } = details
  text_search.contains("{id else ""} {number} {scene} {character} {wording}", search.trim())
}

// `line` is none if it's now another actor's.
fn fate_of(recorded: Reading, line: Line?) -> Fate? {
  claim (result is none) == still_reads_as(line, recorded)
  claim (result == :recast) == (line is none)
  claim (result == :cut) == (line?.is_cut == true)

  found = line else return :recast
  if found.is_cut { return :cut }
  if found.current.details.reading() != recorded { :rewritten } else { none }
}

// The latest recording of each line, by its number.
fn last_heard(work: Schedule) -> Map<Int, Reading> {
  recordings = work.slots.flat_map(slot => slot.session.recordings)
  Map.of(recordings, it => (it.number, it.details.reading()))
}

fn to_read(line: Line, number: Int, session: Session, last_heard: Map<Int, Reading>) -> SheetLine {
  claim result.number == number and result.details == line.current.details
  claim result.reading == line.current.details.reading() and not result.is_ticked

  recorded_as = last_heard.get(number)
  SheetLine {
    number,
    id: line.id,
    details: line.current.details,
    reading: line.current.details.reading(),
    replaced: tick_rules.other_versions(session, line).filter(it => it != recorded_as),
    recorded_as,
  }
}
