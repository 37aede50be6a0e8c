// Describes a draft's plan for the writer who has to confirm it.
import fields
import json { Json }
import extra/text_order
import server/backend { User }
import ./access
import ./draft_plan { Plan, Target }
import ./history
import ./pasting { DraftRow }
import ./saved/line { Line }
import ./schedule { Schedule }
import ./state { State }

// A line in one of the preview's lists. A change to any of this stops a draft from being confirmed,
// so it has only what the page shows.
pub data Entry {
  key id: Text,
  number: Int?,  // A new line has none until it's saved.
  actor: Text,
  wording: Text,
  old_wording: Text? = none,  // if the words change
  notes: List<Text> = [],     // the other details that change, or all of a new line's
  brings_back: Bool = false,
  becomes_outstanding: Bool = false,
  is_accepted: Bool = false,
}

pub Entry is fields.Fields, Json

// A row that's accepted is in `changed`, and stays in `held`, where it can be refused again.
pub data Changes {
  added: List<Entry> = [],
  given_id: List<Entry> = [],
  changed: List<Entry> = [],
  cut: List<Entry> = [],
  held: List<Entry> = [],
  unchanged: Int = 0,
}

pub Changes is Json

// How many of an actor's lines won't fit.
pub data Fit { key actor: Text, before: Int, after: Int }

pub Fit is fields.Fields

// `after` is `before` with the plan saved in it.
pub fn compare(
  before: State,
  after: State,
  user: User,
  now: Moment,
  plan: Plan,
) -> (Changes, List<Fit>) {
  actor_ids = affected_actors(before, user, plan)
  (old_work, new_work) =
    (work_of(before, user, now, actor_ids), work_of(after, user, now, actor_ids))
  var changes = Changes {
    added: plan.added.map(row => added(before, row)),
    unchanged: plan.unchanged,
  }

  var retakes = Set<Int>()
  for number, target in plan.targets {
    line = access.line(before, user, number)
    if old_work[line.actor_id()].status(number) is :recorded
        and new_work[target.details.actor_id].status(number).is_outstanding() {
      retakes.add(number)
    }

    if line.id is none {
      changes.given_id.push(as_it_is(before, number, line, target.id))
    }

    if target.is_cut and not line.is_cut {
      changes.cut.push(as_it_is(before, number, line, target.id))
    } else if target.is_cut != line.is_cut or target.details != line.current.details {
      changes.changed.push(changed(before, number, line, target, plan, retakes))
    }
  }

  for number, asked in plan.held {
    changes.held.push(
      changed(before, number, access.line(before, user, number), asked, plan, retakes)
    )
  }

  var fits = old_work.map((id, work) => Fit {
    actor: work.profile.name,
    before: work.left_over.size,
    after: new_work[id].left_over.size,
  })

  text_order.sort_by(edit fits, it => it.actor)
  (changes, fits)
}

fn affected_actors(db: State, user: User, plan: Plan) -> Set<Text> {
  var ids = Set.of(plan.added.map(row => row.details.actor_id))
  for number, target in plan.targets {
    ids.add(access.line(db, user, number).actor_id())
    ids.add(target.details.actor_id)
  }

  ids
}

fn work_of(db: State, user: User, now: Moment, actor_ids: Set<Text>) -> Map<Text, Schedule> {
  var work = Map<Text, Schedule>()
  for id in actor_ids { work[id] = schedule.load(db, user, now, id) }
  work
}

fn added(db: State, row: DraftRow) -> Entry {
  facts = history.facts(db, row.details).filter(it => it.0 != "Actor" and not it.1.is_empty())
  Entry {
    id: row.id,
    number: none,
    actor: history.actor_name(db, row.details.actor_id),
    wording: row.details.wording,
    notes: facts.map(((label, value)) => "{label}: {value}"),
  }
}

fn as_it_is(db: State, number: Int, line: Line, id: Str) -> Entry {
  Entry {
    id,
    number,
    actor: history.actor_name(db, line.actor_id()),
    wording: line.current.details.wording,
  }
}

fn changed(
  db: State,
  number: Int,
  line: Line,
  target: Target,
  plan: Plan,
  retakes: Set<Int>,
) -> Entry {
  (was, now) = (line.current.details, target.details)
  Entry {
    id: target.id,
    number,
    actor: history.actor_name(db, now.actor_id),
    wording: now.wording,
    old_wording: if was.wording != now.wording { some(was.wording) } else { none },
    notes: history.other_changes(db, was, now),
    brings_back: line.is_cut,
    becomes_outstanding: retakes.has(number),
    is_accepted: plan.held.has(number) and plan.targets.get(number) == target,
  }
}
