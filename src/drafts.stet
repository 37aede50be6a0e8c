// Brings in a new draft of the script, once a writer has seen what it would change.
part drafts_claims

import calls { Seen }
import codec
import json
import sha256
import server/backend { Now, Tx, User }
import server/private_rows { Private }
import ../share/limits { Limit }
import ./access
import ./draft_plan { Choices, DraftPlan, Target }
import ./draft_preview { Changes, Fit }
import ./saved/line { Line, Revision }
import ./script
import ./spreadsheet { DraftRow }
import ./state { State }

// `fingerprint` stands for `changes`, which can be far too long to send back.
pub data Preview { changes: Changes, fingerprint: Text, fits: List<Fit> }

export query preview(user: User, now: Now, db: State, cells: Text, choices: Choices) -> Preview {
  access.permit(user.role, :write_script)
  preview_of(db, user, now, plan_for(db, user, cells, choices))
}

// `seen` is the fingerprint of the preview that's on the writer's screen.
export mutation confirm(
  user: User,
  edit db: State,
  edit tx: Tx,
  cells: Text,
  choices: Choices,
  seen: Seen<Text>,
) {
  // It saves one plan, whose preview has the fingerprint that the writer saw.
  claim if succeeds {
    plan_for(old db, user, cells, choices) returns plan
      and preview_of(old db, user, tx.now, plan) returns shown
      and shown.fingerprint == seen.value
      and shown.changes.lists(old db, plan)
      and is_saved(old db, db, plan, user.id, tx.now)
  }

  // An old draft never quietly undoes work, and no draft touches a recording.
  claim if succeeds {
    every number: Int {
      if (old db).saved_line(number) is some(was) {
        db.saved_line(number) is some(now) and is_as_chosen(was, now, choices)
      }
    }
  }

  claim identical(db, State { ..old db, lines: db.lines })
  claim if succeeds { keeps_owners(old db, db) }

  access.permit(tx.role, :write_script)
  plan = plan_for(db, user, cells, choices)
  seen.check_unchanged(
    preview_of(db, user, tx.now, plan).fingerprint,
    message: "This preview was out of date, so nothing was saved.",
  )
  save(edit db, user, tx.now, plan)
}

fn plan_for(db: State, user: User, cells: Str, choices: Choices) -> DraftPlan {
  claim if succeeds {
    every number, target in result.targets {
      db.saved_line(number) is some(line) and draft_plan.is_allowed(line, target, choices)
    }
  }

  lines = access.script(db, user)
  plan = draft_plan.plan(lines, spreadsheet.read_draft(db, cells), choices)
  check_size(db, lines, plan)
  plan
}

// Saving a line writes all of its versions again, so those count toward the limit for one draft.
fn check_size(db: State, lines: Map<Int, Line>, plan: DraftPlan) {
  var new_bytes = plan.added.sum(row => row.details.saved_bytes()), old_bytes = 0
  for number, line in lines {
    target = plan.targets.get(number)
    if target is not none or plan.held.has(number) { old_bytes += line.saved_bytes() }
    if target is some(it) and it.details != line.current.details {
      new_bytes += it.details.saved_bytes()
    }
  }

  script.check_room(db, plan.added.size, new_bytes)
  Limit.draft_history_bytes.check(old_bytes + new_bytes)
}

// This tries the plan on a copy, so that the statuses and the lists are the ones that will follow.
fn preview_of(db: State, user: User, now: Moment, plan: DraftPlan) -> Preview {
  claim if succeeds { result.changes.lists(db, plan) }

  var trial = copy db

  // allow(lost-edit): a preview saves nothing.
  save(edit trial, user, now, plan)
  (changes, fits) = draft_preview.compare(db, trial, user, now, plan)
  Preview { fingerprint: codec.hex(sha256.sha256(json.encode(changes))), changes, fits }
}

fn save(edit db: State, user: User, now: Moment, plan: DraftPlan) {
  claim identical(db, State { ..old db, lines: db.lines })
  claim if succeeds {
    is_saved(old db, db, plan, user.id, now) and keeps_owners(old db, db)
  }

  update_lines(edit db, user, now, plan.targets)
  add_lines(edit db, user.id, now, plan.added)
}

fn update_lines(edit db: State, user: User, now: Moment, targets: Map<Int, Target>) {
  claim identical(db, State { ..old db, lines: db.lines })
  claim if succeeds {
    db.lines.size() == (old db).lines.size() and keeps_owners(old db, db)
  }

  claim if succeeds {
    every number: Int {
      is_updated(old db, db, number, targets.get(number), user.id, now)
    }
  }

  for number, target in targets {
    invariant identical(db, State { ..old db, lines: db.lines })
    invariant db.lines.size() == (old db).lines.size() and keeps_owners(old db, db)
    invariant every it: Int {
      is_updated(old db, db, it, if _rest.has(it) { none } else { targets.get(it) }, user.id, now)
    }

    script.check_actor(db, target.details.actor_id)
    line = brought_to(access.line(db, user, number), target, user.id, now)
    db.lines.put(number, Private(target.details.actor_id, line))
  }
}

fn add_lines(edit db: State, author_id: Str, now: Moment, rows: [DraftRow]) {
  claim identical(db, State { ..old db, lines: db.lines })
  claim if succeeds {
    are_added(old db, db, rows, author_id, now) and keeps_owners(old db, db)
  }

  for at, row in rows {
    invariant identical(db, State { ..old db, lines: db.lines })
    invariant db.lines.size() == (old db).lines.size() + at and keeps_owners(old db, db)
    invariant are_added(old db, db, rows[..at], author_id, now)

    _ = script.append(edit db, author_id, now, row.details, id: row.id)
  }
}

fn brought_to(take line: Line, target: Target, author_id: Str, now: Moment) -> Line {
  claim is_brought_to(old line, result, target, author_id, now)

  line.id = target.id
  line.set_cut(target.is_cut, now)
  if target.details != line.current.details {
    line.revise(Revision { details: target.details, author_id, at: now })
  }

  line
}
