// Brings in a new draft of the script, once a writer has seen what it would change.
import calls { Seen }
import codec
import json
import sha256
import server/backend { Now, Tx, User }
import server/private_rows { Private }
import ./access
import ./draft_plan { Choices, Plan, Target }
import ./draft_preview { Changes, Fit }
import ./pasting
import ./saved/line { Line, Revision }
import ./script
import ./state { State }

// `fingerprint` stands for `changes`, which can be far too long to send back.
pub data Preview { changes: Changes, fingerprint: Text, fits: List<Fit> }

export query preview(user: User, now: Now, db: State, cells: Text, choices: Choices) -> Preview {
  access.permit(user.role, :write_script)
  preview_of(db, user, now, plan_for(db, user, cells, choices))
}

// `seen` is the fingerprint of the preview that's on the writer's screen.
export mutation confirm(
  user: User,
  edit db: State,
  edit tx: Tx,
  cells: Text,
  choices: Choices,
  seen: Seen<Text>,
) {
  access.permit(tx.role, :write_script)
  plan = plan_for(db, user, cells, choices)
  seen.check_unchanged(
    preview_of(db, user, tx.now, plan).fingerprint,
    message: "This preview was out of date, so nothing was saved.",
  )
  save(edit db, user, tx.now, plan)
}

fn plan_for(db: State, user: User, cells: Str, choices: Choices) -> Plan {
  draft_plan.plan(access.script(db, user), pasting.read_draft(db, cells), choices)
}

// This tries the plan on a copy, so that the statuses and the lists are the ones that will follow.
fn preview_of(db: State, user: User, now: Moment, plan: Plan) -> Preview {
  var trial = copy db

  // allow(lost-edit): a preview saves nothing.
  save(edit trial, user, now, plan)
  (changes, fits) = draft_preview.compare(db, trial, user, now, plan)
  Preview { fingerprint: codec.hex(sha256.sha256(json.encode(changes))), changes, fits }
}

fn save(edit db: State, user: User, now: Moment, plan: Plan) {
  for number, target in plan.targets {
    script.check_actor(db, target.details.actor_id)
    line = brought_to(access.line(db, user, number), target, user.id, now)
    db.lines.put(number, Private(target.details.actor_id, line))
  }

  for row in plan.added {
    _ = script.append(edit db, user.id, now, row.details, id: row.id)
  }
}

fn brought_to(take line: Line, target: Target, author_id: Str, now: Moment) -> Line {
  line.id = target.id
  line.set_cut(target.is_cut, now)
  if target.details != line.current.details {
    line.revise(Revision { details: target.details, author_id, at: now })
  }

  line
}
