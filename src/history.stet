// One line in full, with what each of its versions changed.
import server/backend { User }
import ../share/lengths { length_text }
import ./access
import ./account
import ./saved/line { Details, Line }
import ./state { State }

// `old_wording` is there if this version changed the words.
pub data Version {
  key number: Int,
  author: Text,
  at: Moment,
  wording: Text,
  old_wording: Text?,
  other_changes: List<Text>,
}

// The versions are newest first.
pub data LineHistory { details: Details, actor: Text, is_cut: Bool, versions: List<Version> }

export query of_line(user: User, db: State, number: Int) -> LineHistory {
  line = access.line(db, user, number)
  LineHistory {
    details: line.current.details,
    actor: actor_name(db, line.actor_id()),
    is_cut: line.is_cut,
    versions: versions(db, line).reversed(),
  }
}

fn versions(db: State, line: Line) -> List<Version> {
  revisions = line.revisions()
  var found = List<Version>()
  for i, revision in revisions {
    (was, now) = (revisions[max(0, i - 1)].details, revision.details)
    found.push(Version {
      number: i + 1,
      author: account.name_of(db, revision.author_id),
      at: revision.at,
      wording: now.wording,
      old_wording: if was.wording != now.wording { some(was.wording) } else { none },
      other_changes: other_changes(db, was, now),
    })
  }

  found
}

fn other_changes(db: State, was: Details, now: Details) -> List<Text> {
  (old_facts, new_facts) = (facts(db, was), facts(db, now))
  var changes = List<Text>()
  for i, (label, value) in new_facts {
    old_value = old_facts[i].1
    if value != old_value {
      changes.push("{label}: {or_none(old_value)} → {or_none(value)}")
    }
  }

  changes
}

fn facts(db: State, details: Details) -> List<(Text, Text)> {
  [
    ("Actor", actor_name(db, details.actor_id)),
    ("Delivery", if details.is_shouted { "shouted" } else { "spoken" }),
    ("Length", length_text(details.seconds)),
    ("Scene", details.scene),
    ("Character", details.character),
    ("Direction", details.direction),
  ]
}

fn or_none(value: Str) -> Text {
  if value.is_empty() { "none" } else { value }
}

fn actor_name(db: State, id: Str) -> Text { db.actors.get(id)?.profile.name else "a former actor" }
