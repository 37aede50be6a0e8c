// One line in full, with when it was recorded and what each of its versions changed.
import server/backend { Now, User }
import ../share/lengths { length_text }
import ../share/status { Status }
import ./access
import ./account
import ./saved/line { Details, Line, LineId }
import ./schedule { Slot }
import ./state { State }

// `old_wording` is there if this version changed the words.
pub data Version {
  key number: Int,
  author: Text,
  at: Moment,
  wording: Text,
  old_wording: Text?,
  other_changes: List<Text>,
}

pub data SessionLink { key id: Text, starts: Moment }

// A time that the line's present actor recorded it. `is_current` says that it still reads that way.
pub data Take { session: SessionLink, wording: Text, is_current: Bool }

// The takes and the versions are newest first.
pub data LineHistory {
  id: LineId?,
  details: Details,
  actor: Text,
  status: Status,
  planned_for: SessionLink?,
  takes: List<Take>,
  versions: List<Version>,
}

export query of_line(user: User, now: Now, db: State, number: Int) -> LineHistory {
  line = access.line(db, user, number)
  work = schedule.load(db, user, now, line.actor_id())
  planned_for = work.slots.first_where(slot => slot.planned.any(cue => cue.number == number))
  LineHistory {
    id: line.id,
    details: line.current.details,
    actor: work.profile.name,
    status: work.status(number),
    planned_for: planned_for.map(slot => link_to(slot)),
    takes: work.slots.flat_map(slot => takes_in(slot, number, line)).reversed(),
    versions: versions(db, line).reversed(),
  }
}

fn link_to(slot: Slot) -> SessionLink {
  SessionLink { id: slot.id, starts: slot.session.booking.starts }
}

fn takes_in(slot: Slot, number: Int, line: Line) -> List<Take> {
  slot.session.recordings.filter(it => it.number == number).map(it => Take {
    session: link_to(slot),
    wording: it.details.wording,
    is_current: it.is_of(number, line.current.details.reading()),
  })
}

fn versions(db: State, line: Line) -> List<Version> {
  revisions = line.revisions()
  var found = List<Version>()
  for i, revision in revisions {
    (was, now) = (revisions[max(0, i - 1)].details, revision.details)
    found.push(Version {
      number: i + 1,
      author: account.name_of(db, revision.author_id),
      at: revision.at,
      wording: now.wording,
      old_wording: if was.wording != now.wording { some(was.wording) } else { none },
      other_changes: other_changes(db, was, now),
    })
  }

  found
}

pub fn other_changes(db: State, was: Details, now: Details) -> List<Text> {
  (old_facts, new_facts) = (facts(db, was), facts(db, now))
  var changes = List<Text>()
  for i, (label, value) in new_facts {
    old_value = old_facts[i].1
    if value != old_value {
      changes.push("{label}: {or_none(old_value)} → {or_none(value)}")
    }
  }

  changes
}

pub fn facts(db: State, details: Details) -> List<(Text, Text)> {
  [
    ("Actor", actor_name(db, details.actor_id)),
    ("Delivery", if details.is_shouted { "shouted" } else { "spoken" }),
    ("Length", length_text(details.seconds)),
    ("Scene", details.scene),
    ("Character", details.character),
    ("Direction", details.direction),
  ]
}

fn or_none(value: Str) -> Text {
  if value.is_empty() { "none" } else { value }
}

pub fn actor_name(db: State, id: Str) -> Text {
  db.actors.get(id)?.profile.name else "a former actor"
}
