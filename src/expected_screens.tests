// What each query should send, given what's in the notebook.
import ../share/status { Status }
import ./history { SessionLink, Take }
import ./notebook { NotedSession, Notebook, Version, shouting_in, sound_alike, time_in }
import ./overview { Tally }
import ./run_sheet { Fate, RunSheet, SheetLine, Superseded }
import ./saved/line { Reading }
import ./sessions { Load, Summary }
import ./shortfall { Reason }
import ./ticks { Question }

// `plan` is the notebook's, and `names` are by actor.
pub data Screens { notes: Notebook, plan: Map<Text, List<Version>>, names: Map<Text, Text> }

pub fn reading(line: Version) -> Reading {
  Reading {
    actor_id: line.details.actor_id,
    wording: line.details.wording,
    is_shouted: line.details.is_shouted,
  }
}

// ## Sessions

pub fn Screens.summary(self, session: NotedSession) -> Summary {
  NotedSession { id, actor_id, booking, ticks, .. } = session
  planned = @plan[id]
  Summary {
    id,
    actor_id,
    actor: @names[actor_id],
    booking,
    ends: session.ends(),
    phase: if @notes.now < booking.starts {
      :upcoming
    } else if @notes.now < session.ends() {
      :under_way
    } else {
      :over
    },
    recorded_count: ticks.size,
    planned_count: planned.size,
    time: Load { recorded: time_in(ticks), planned: time_in(planned), most: 60 * booking.minutes },
    shouting: Load {
      recorded: shouting_in(ticks),
      planned: shouting_in(planned),
      most: @notes.limits[actor_id],
    },
  }
}

pub fn Screens.sheet(self, session: NotedSession) -> RunSheet {
  ticked = session.ticks.filter(it => @fate(it) is none).map(it => SheetLine {
    number: it.number,
    id: @notes.ids.get(it.number),
    details: it.details,
    reading: reading(it),
    is_ticked: true,
  })

  lines = (ticked + @plan[session.id].map(it => @to_read(session, it))).sorted_by(it => it.number)
  RunSheet {
    summary: @summary(session),
    spoken: lines.filter(it => not it.details.is_shouted),
    shouted: lines.filter(it => it.details.is_shouted),
    superseded: session.ticks.filter_map(it => {
      @fate(it).map(fate => Superseded {
        number: it.number,
        id: @notes.ids.get(it.number),
        details: it.details,
        reading: reading(it),
        fate,
      })
    }),
  }
}

// An actor isn't sent the ID of a line that's now another's.
pub fn Screens.actors_sheet(self, session: NotedSession) -> RunSheet {
  var sheet = @sheet(session)
  for edit row in sheet.superseded {
    if row.fate is :recast { row.id = none }
  }

  sheet
}

fn Screens.fate(self, tick: Version) -> Fate? {
  line = @notes.line(tick.number)
  if line.details.actor_id != tick.details.actor_id { return :recast }
  if @notes.cut.has(line.number) { return :cut }
  if sound_alike(line, tick) { none } else { :rewritten }
}

// A story is so short that every change is recent. An actor is never shown another's words.
fn Screens.to_read(self, session: NotedSession, line: Version) -> SheetLine {
  recorded_as = @ticks_of(line).last().map(it => reading(it))
  var replaced = List<Reading>()
  for it in @notes.versions.filter(it => it.number == line.number and it.at <= session.ends()) {
    is_shown = sound_alike(it, line) or reading(it) == recorded_as or replaced.has(reading(it))
    if it.details.actor_id == session.actor_id and not is_shown { replaced.push(reading(it)) }
  }

  SheetLine {
    number: line.number,
    id: @notes.ids.get(line.number),
    details: line.details,
    reading: reading(line),
    replaced,
    recorded_as,
  }
}

// The lines that the producer may tick in a session, though they aren't on its list.
pub fn Screens.other_lines(self, session: NotedSession) -> List<SheetLine> {
  found = @notes.lines().filter(line => {
    line.details.actor_id == session.actor_id
      and @notes.is_outstanding(line)
      and not @plan[session.id].has(line)
      and @notes.versions.any(it => sound_alike(it, line) and it.at <= session.ends())
  })

  found.map(line => @to_read(session, line))
}

// What pressing a line's tick asks. Every version in a story is recent, if it came before the end.
pub fn Screens.question(self, session: NotedSession, line: Version) -> Question? {
  var has_changed = false, others = List<Reading>()
  for it in @notes.versions.filter(it => it.number == line.number and it.at <= session.ends()) {
    if it.details.actor_id != session.actor_id or sound_alike(it, line) { continue }
    has_changed = true
    is_ticked = @notes.sessions.any(other => other.has_heard(it))
    if not is_ticked and not others.has(reading(it)) { others.push(reading(it)) }
  }

  if has_changed {
    Question { number: line.number, others, current: reading(line) }
  } else {
    none
  }
}

// ## Lines

// The recordings of a line by its present actor, in any wording.
fn Screens.ticks_of(self, line: Version) -> List<Version> {
  ticks = @notes.sessions_of(line.details.actor_id).flat_map(it => it.ticks)
  ticks.filter(it => it.number == line.number)
}

pub fn Screens.status(self, line: Version) -> Status {
  if @notes.cut.has(line.number) { return :cut }
  if not @notes.is_outstanding(line) { return :recorded }
  if @ticks_of(line).is_empty() { :to_record } else { :retake }
}

fn link_to(session: NotedSession) -> SessionLink {
  SessionLink { id: session.id, starts: session.booking.starts }
}

pub fn Screens.planned_for(self, line: Version) -> SessionLink? {
  @notes.sessions.first_where(it => @plan[it.id].has(line)).map(it => link_to(it))
}

// Newest first.
pub fn Screens.takes(self, line: Version) -> List<Take> {
  var takes = List<Take>()
  for session in @notes.sessions_of(line.details.actor_id) {
    for tick in session.ticks.filter(it => it.number == line.number) {
      is_current = sound_alike(tick, line)
      takes.insert(0, Take { session: link_to(session), wording: tick.details.wording, is_current })
    }
  }

  takes
}

// ## Actors

pub fn Screens.tally(self, actor_id: Str) -> Tally {
  lines = @notes.lines().filter(it => it.details.actor_id == actor_id)
  Tally {
    recorded: lines.count(it => @status(it) is :recorded),
    planned: lines.count(it => @planned_for(it) is not none),
    wont_fit: lines.count(it => @plan[""].has(it)),
    retakes: lines.count(it => @status(it) is :retake),
  }
}

// Why a line won't fit.
pub fn Screens.reason(self, line: Version) -> Reason {
  limit = @notes.limits[line.details.actor_id]
  open = @notes.sessions_of(line.details.actor_id).filter(it => @notes.now < it.ends())
  if shouting_in([line]) > limit { return :over_limit }
  if open.is_empty() { return :no_session }
  is_too_loud = open.all(it => shouting_in(it.ticks + @plan[it.id] + [line]) > limit)
  if line.details.is_shouted and is_too_loud { :no_shouting_left } else { :no_time_left }
}
