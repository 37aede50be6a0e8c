// What a draft does to the notebook, and what its preview should say. Like the notebook, it's
// written from NOTES.md, and calls none of the app's functions.
import ./draft_plan { Choices }
import ./draft_preview { Changes, Entry, Fit }
import ./notebook { Notebook, Version, sound_alike }
import ./saved/line { Details, LineId }

pub data NotedColumns { scene: Bool, character: Bool, direction: Bool }

pub data NotedDraft { rows: List<(LineId, Details)>, columns: NotedColumns, choices: Choices }

pub data Result { notes: Notebook, changes: Changes, fits: List<Fit> }

// `names` are by actor, in the order of the alphabet.
pub fn brought_in(was: Notebook, draft: NotedDraft, names: Map<Text, Text>) -> Result {
  numbers = line_for_each_row(was, draft)
  var notes = copy was, changes = Changes {}, affected = Set<Text>()
  for line in was.lines() {
    (number, had_id, was_cut) = (line.number, was.ids.get(line.number), was.cut.has(line.number))
    plain = Entry {
      id: had_id else "",
      number,
      actor: names[line.details.actor_id],
      wording: line.details.wording,
    }

    position = numbers.find(some(number)) else {
      is_named = draft.rows.any(it => it.1.actor_id == line.details.actor_id)
      if draft.choices.is_whole_part and is_named and had_id is not none and not was_cut {
        notes.cut.push(number)
        changes.cut.push(plain)
        affected.add(line.details.actor_id)
      }

      continue
    }

    id = had_id else draft.rows[position].0
    if had_id is none {
      notes.ids[number] = id
      changes.given_id.push(Entry { ..plain, id })
      affected.add(line.details.actor_id)
    }

    next = Version {
      ..line,
      details: filled_in(draft.rows[position].1, line.details, draft.columns),
    }

    is_old = not sound_alike(next, line) and was.versions.any(it => sound_alike(it, next))
    is_held = was_cut or is_old
    is_accepted = is_held and draft.choices.accepted.has(id)
    is_made = if is_held { is_accepted } else { next != line }
    if is_made {
      notes.cut.retain(it => it != number)
      if next != line { notes.write(number, next.details) }
      for it in [line, next] { affected.add(it.details.actor_id) }
    }

    entry = Entry {
      id,
      number,
      actor: names[next.details.actor_id],
      wording: next.details.wording,
      old_wording: if next.details.wording != line.details.wording {
        some(plain.wording)
      } else {
        none
      },
      notes: differences(line.details, next.details, names),
      brings_back: was_cut,
      becomes_outstanding: not was_cut
        and not was.is_outstanding(line)
        and notes.is_outstanding(notes.line(number)),
      is_accepted,
    }

    if is_made { changes.changed.push(entry) }
    if is_held { changes.held.push(entry) }
    if had_id is not none and not is_made and not is_held { changes.unchanged += 1 }
  }

  for i, (id, row) in draft.rows {
    if numbers[i] is not none { continue }
    details =
      filled_in(row, Details { ..row, scene: "", character: "", direction: "" }, draft.columns)
    notes.write(notes.line_count() + 1, details)
    notes.ids[notes.line_count()] = id
    affected.add(row.actor_id)
    shown = facts(details, names)[1..].filter(it => it.1 != "none").map(it => "{it.0}: {it.1}")
    changes.added.push(Entry {
      id,
      number: none,
      actor: names[row.actor_id],
      wording: row.wording,
      notes: shown,
    })
  }

  fits = names.keys().filter(id => affected.has(id)).map(id => {
    Fit { actor: names[id], before: left_out(was, id), after: left_out(notes, id) }
  })

  Result { notes, changes, fits }
}

fn left_out(notes: Notebook, actor_id: Str) -> Int {
  notes.plan()[""].count(it => it.details.actor_id == actor_id)
}

fn line_for_each_row(notes: Notebook, draft: NotedDraft) -> List<Int?> {
  var numbers = draft.rows.map(it => notes.number_with(it.0))
  for tier in [notes.lines(), notes.versions] {
    versions = tier.sorted_by(it => (notes.cut.has(it.number), it.number))
    for by_direction in [true, false] {
      for i, (_, row) in draft.rows {
        if numbers[i] is not none { continue }
        numbers[i] = versions.first_where(it => {
          filled = filled_in(row, it.details, draft.columns)
          direction = if by_direction { filled.direction } else { it.details.direction }
          not notes.ids.has(it.number)
            and not numbers.has(some(it.number))
            and it.details == Details { ..filled, seconds: it.details.seconds, direction }
        })?.number
      }
    }
  }

  numbers
}

// The row, with the line's own details in place of the columns that the draft lacks.
fn filled_in(row: Details, line: Details, columns: NotedColumns) -> Details {
  Details {
    ..row,
    scene: if columns.scene { row.scene } else { line.scene },
    character: if columns.character { row.character } else { line.character },
    direction: if columns.direction { row.direction } else { line.direction },
  }
}

// A story's lines are all under a minute long.
fn facts(line: Details, names: Map<Text, Text>) -> List<(Text, Text)> {
  all: List<(Text, Text)> = [
    ("Actor", names[line.actor_id]),
    ("Delivery", if line.is_shouted { "shouted" } else { "spoken" }),
    ("Length", "{line.seconds}s"),
    ("Scene", line.scene),
    ("Character", line.character),
    ("Direction", line.direction),
  ]

  all.map(it => (it.0, if it.1.is_empty() { Text("none") } else { it.1 }))
}

fn differences(was: Details, now: Details, names: Map<Text, Text>) -> List<Text> {
  var found = List<Text>()
  for i, (label, value) in facts(was, names) {
    next = facts(now, names)[i].1
    if next != value { found.push("{label}: {value} → {next}") }
  }

  found
}
