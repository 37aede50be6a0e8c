// A slow, plain model of the app, written from NOTES.md, for stories.tests to compare the server
// with. It borrows the app's records but calls none of its functions, or a slip would be in both.
import ./saved/line { Details, LineId }
import ./saved/session { Booking }

// A line as it was written at one time.
pub data Version { number: Int, details: Details, at: Moment }

pub data NotedSession {
  id: Text,
  actor_id: Text,
  booking: Booking,
  finished_at: Moment? = none,
  ticks: List<Version> = [],
}

pub data Notebook {
  now: Moment,
  limits: Map<Text, Int>,        // by actor
  versions: List<Version> = [],  // of all the lines, oldest first
  cut: List<Int> = [],
  ids: Map<Int, LineId> = Map(),  // by number
  sessions: List<NotedSession> = [],
}

pub fn sound_alike(a: Version, b: Version) -> Bool {
  a.number == b.number
    and a.details.wording == b.details.wording
    and a.details.actor_id == b.details.actor_id
    and a.details.is_shouted == b.details.is_shouted
}

pub fn time_in(lines: [Version]) -> Int { lines.sum(it => it.details.seconds) }
pub fn shouting_in(lines: [Version]) -> Int { time_in(lines.filter(it => it.details.is_shouted)) }

pub fn NotedSession.ends(self) -> Moment {
  @finished_at else (@booking.starts + 60s * @booking.minutes)
}

pub fn NotedSession.has_heard(self, version: Version) -> Bool {
  @ticks.any(it => sound_alike(it, version))
}

// ## The script

pub fn Notebook.line_count(self) -> Int { @versions.map(it => it.number).max() else 0 }

pub fn Notebook.line(self, number: Int) -> Version {
  @versions.last_where(it => it.number == number) else panic("there's no line {number}")
}

pub fn Notebook.lines(self) -> List<Version> { List.filled_by(@line_count(), i => @line(i + 1)) }

pub fn Notebook.is_outstanding(self, line: Version) -> Bool {
  not @cut.has(line.number) and not @sessions.any(it => it.has_heard(line))
}

pub fn Notebook.write(edit self, number: Int, details: Details) {
  @versions.push(Version { number, details, at: @now })
}

pub fn same_id(a: Str, b: Str) -> Bool { a.upper_ascii() == b.upper_ascii() }

pub fn Notebook.number_with(self, id: Str) -> Int? {
  @ids.keys().first_where(number => same_id(@ids[number], id))
}

fn is_same_line(a: Version, b: Version) -> Bool {
  sound_alike(a, b)
    and (a.details.scene, a.details.character) == (b.details.scene, b.details.character)
}

// Returns how many rows are added.
pub fn Notebook.paste(edit self, rows: [Details]) -> Int {
  var matched = Map<Int, Int>()  // each line's number, by its row's position
  for tier in [@lines(), @versions] {
    in_order = tier.sorted_by(it => (@cut.has(it.number), it.number))
    for exactly_in in [some(tier), some(@versions), none] {
      for i, row in rows {
        found = in_order.first_where(it => {
          is_same_line(it, Version { ..it, details: row })
            and exactly_in?.any(other => other.number == it.number and other.details == row)
              != false
            and not matched.values().has(it.number)
        })

        if found is some(version) and not matched.has(i) { matched[i] = version.number }
      }
    }
  }

  for i, row in rows {
    if not matched.has(i) { @write(@line_count() + 1, row) }
  }

  rows.size - matched.size
}

// ## The plan

// Earliest first.
pub fn Notebook.sessions_of(self, actor_id: Str) -> List<NotedSession> {
  @sessions.filter(it => it.actor_id == actor_id).sorted_by(it => it.booking.starts)
}

// Whether a session that has `planned` on its list could take one more line.
pub fn Notebook.has_room(self, session: NotedSession, planned: [Version], line: Version) -> Bool {
  all = session.ticks + planned + [line]
  @now < session.ends()
    and time_in(all) <= 60 * session.booking.minutes
    and (not line.details.is_shouted or shouting_in(all) <= @limits[session.actor_id])
}

// Each outstanding line goes in the first session that has room for it, shouted lines first.
// Returns the lines by session id, and those that won't fit under "".
pub fn Notebook.plan(self) -> Map<Text, List<Version>> {
  var lists = Map.of(@sessions, it => (it.id, List<Version>()))
  lists[""] = []
  waiting = @lines().filter(line => @is_outstanding(line))
  for line in waiting.sorted_by(it => not it.details.is_shouted) {
    place = @sessions_of(line.details.actor_id).first_where(it => @has_room(it, lists[it.id], line))
    lists.get_or_insert(place?.id else "", []).push(line)
  }

  lists
}

// ## Ticking down to a line

// Every version in a story is recent, if it came before the session's end.
fn Notebook.has_changed_lately(self, session: NotedSession, number: Int) -> Bool {
  @versions.any(it => {
    it.number == number
      and it.at <= session.ends()
      and it.details.actor_id == session.actor_id
      and not sound_alike(it, @line(number))
  })
}

// Returns the session as it is once the producer has agreed to tick these lines.
pub fn Notebook.ticked_down(self, was: NotedSession, asked: [Version]) -> NotedSession {
  var session = copy was
  for line in asked {
    if session.has_heard(line) or @has_changed_lately(session, line.number) { continue }
    if @against_tick(session, line).is_empty() { session.ticks.push(@as_ticked(line)) }
  }

  session
}

pub fn Notebook.is_still_to_tick(self, shown: Version) -> Bool {
  line = @line(shown.number)
  wanted = if line.details.actor_id == shown.details.actor_id { line } else { shown }
  not @sessions.any(it => it.has_heard(wanted))
}

// ## What's refused

// Each has some words from the server's message.
pub table Refusal | words: Str {
  already_over    | "would already be over"
  clash           | "has another session at that time"
  cannot_move     | "its start can't move"
  cannot_cancel   | "it can't be canceled"
  started         | "has already started"
  not_started     | "hasn't started yet"
  ticked_before   | "already been ticked in another session"
  other_actor     | "is for a different actor"
  written_later   | "written this way after the session ended"
  too_loud        | "left in this session"
  id_taken        | "already has that ID"
  repeated_id     | "already has the ID"
  old_preview     | "preview was out of date"
}

// Each function below returns all the reasons to refuse, so an empty list means that it's allowed.
fn reasons(tests: [(Refusal, Bool)]) -> List<Refusal> { tests.filter(it => it.1).map(it => it.0) }

pub fn Notebook.against_id(self, number: Int, id: LineId?) -> List<Refusal> {
  reasons([(:id_taken, id is some(text) and (@number_with(text) else number) != number)])
}

// `next` is a new session, or one of the notebook's with a new time.
pub fn Notebook.against_time(self, next: NotedSession) -> List<Refusal> {
  others = @sessions_of(next.actor_id).filter(it => it.id != next.id)
  is_moved = @sessions.any(it => it.id == next.id and it.booking.starts != next.booking.starts)
  reasons([
    (:already_over, next.ends() <= @now),
    (
      :clash,
      others.any(it => max(it.booking.starts, next.booking.starts) < min(it.ends(), next.ends())),
    ),
    (:cannot_move, is_moved and not next.ticks.is_empty()),
  ])
}

// The latest estimate for a wording is the one that counts.
pub fn Notebook.as_ticked(self, version: Version) -> Version {
  @versions.last_where(it => sound_alike(it, version)) else panic("it's one of the versions")
}

// A story is too short for a version to have been replaced a day before a session.
pub fn Notebook.against_tick(self, session: NotedSession, version: Version) -> List<Refusal> {
  if session.has_heard(version) { return [] }
  shouting = shouting_in(session.ticks + [@as_ticked(version)])
  reasons([
    (:not_started, @now < session.booking.starts),
    (:ticked_before, @sessions.any(it => it.has_heard(version))),
    (:other_actor, version.details.actor_id != session.actor_id),
    (:written_later, not @versions.any(it => sound_alike(it, version) and it.at <= session.ends())),
    (:too_loud, version.details.is_shouted and shouting > @limits[session.actor_id]),
  ])
}
