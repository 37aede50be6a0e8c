// Describes a draft's plan for the writer who has to confirm it.
import fields
import json { Json }
import extra/text_order
import server/backend { User }
import ./access
import ./draft_plan { DraftPlan, Target }
import ./history
import ./saved/line { Line }
import ./schedule
import ./spreadsheet { DraftRow }
import ./state { State }

// A line in one of the preview's lists. A change to any of this stops a draft from being confirmed,
// so it has only what the page shows.
pub data Entry {
  key id: Text,
  number: Int?,  // A new line has none until it's saved.
  actor: Text,
  wording: Text,
  old_wording: Text? = none,  // if the words change
  notes: List<Text> = [],     // the other details that change, or all of a new line's
  brings_back: Bool = false,
  becomes_outstanding: Bool = false,
  is_accepted: Bool = false,
}

pub Entry is fields.Fields, Json

// A row that's accepted is in `changed`, and stays in `held`, where it can be refused again.
pub data Changes {
  added: List<Entry> = [],
  given_id: List<Entry> = [],
  changed: List<Entry> = [],
  cut: List<Entry> = [],
  held: List<Entry> = [],
  unchanged: Int = 0,
}

pub Changes is Json

// How many of an actor's lines won't fit.
pub data Fit { key actor: Text, before: Int, after: Int }

pub Fit is fields.Fields

// `after` is `before` with the plan saved in it.
pub fn compare(
  before: State,
  after: State,
  user: User,
  now: Moment,
  plan: DraftPlan,
) -> (Changes, List<Fit>) {
  claim if succeeds { result.0.lists(before, plan) }

  // These are for all the actors, since a recast line is recorded by one and then owed by another.
  var recorded = Set<Int>(), outstanding = Set<Int>(), fits = List<Fit>()
  for id in affected_actors(before, user, plan) {
    (was, next) = (schedule.load(before, user, now, id), schedule.load(after, user, now, id))
    for number, status in was.statuses {
      if status is :recorded { recorded.add(number) }
    }

    for number, status in next.statuses {
      if status.is_outstanding() { outstanding.add(number) }
    }

    actor = history.actor_name(before, id)
    fits.push(Fit { actor, before: was.left_over.size, after: next.left_over.size })
  }

  text_order.sort_by(edit fits, it => it.actor)
  retakes = Set.of(plan.targets.keys().filter(it => recorded.has(it) and outstanding.has(it)))
  (changes_in(before, user, plan, retakes), fits)
}

// `retakes` are the recorded lines that would become outstanding.
fn changes_in(db: State, user: User, plan: DraftPlan, retakes: Set<Int>) -> Changes {
  claim if succeeds { result.lists(db, plan) }

  var changes = Changes { added: plan.added.map(row => added(db, row)), unchanged: plan.unchanged }
  for number, target in plan.targets {
    invariant changes.lists_added(plan)
    invariant every it: Int {
      changes.lists_line(db, it, if _rest.has(it) { none } else { plan.targets.get(it) })
    }

    line = access.line(db, user, number)
    if line.id is none { changes.given_id.push(as_it_is(db, number, line, target.id)) }
    if target.is_cut and not line.is_cut {
      changes.cut.push(as_it_is(db, number, line, target.id))
    } else if target.is_cut != line.is_cut or target.details != line.current.details {
      changes.changed.push(changed(db, number, line, target, plan, retakes))
    }
  }

  for number, asked in plan.held {
    changes.held.push(changed(db, number, access.line(db, user, number), asked, plan, retakes))
  }

  changes
}

fn affected_actors(db: State, user: User, plan: DraftPlan) -> Set<Text> {
  var ids = Set.of(plan.added.map(row => row.details.actor_id))
  for number, target in plan.targets {
    ids.add(access.line(db, user, number).actor_id())
    ids.add(target.details.actor_id)
  }

  ids
}

fn added(db: State, row: DraftRow) -> Entry {
  facts = history.facts(db, row.details).filter(it => it.0 != "Actor" and not it.1.is_empty())
  Entry {
    id: row.id,
    number: none,
    actor: history.actor_name(db, row.details.actor_id),
    wording: row.details.wording,
    notes: facts.map(((label, value)) => "{label}: {value}"),
  }
}

fn as_it_is(db: State, number: Int, line: Line, id: Str) -> Entry {
  Entry {
    id,
    number,
    actor: history.actor_name(db, line.actor_id()),
    wording: line.current.details.wording,
  }
}

fn changed(
  db: State,
  number: Int,
  line: Line,
  target: Target,
  plan: DraftPlan,
  retakes: Set<Int>,
) -> Entry {
  (was, now) = (line.current.details, target.details)
  Entry {
    id: target.id,
    number,
    actor: history.actor_name(db, now.actor_id),
    wording: now.wording,
    old_wording: if was.wording != now.wording { some(was.wording) } else { none },
    notes: history.other_changes(db, was, now),
    brings_back: line.is_cut,
    becomes_outstanding: retakes.has(number),
    is_accepted: plan.held.has(number) and plan.targets.get(number) == target,
  }
}

// ## What the claims mean

// It has each line that the plan adds, and each other line in just the lists that apply to it.
pub spec fn Changes.lists(self, db: State, plan: DraftPlan) -> Bool {
  @lists_added(plan) and every number: Int { @lists_line(db, number, plan.targets.get(number)) }
}

spec fn Changes.lists_added(self, plan: DraftPlan) -> Bool {
  @added.size == plan.added.size and every i, row in plan.added {
    @added[i].id == row.id and @added[i].wording == row.details.wording
  }
}

spec fn Changes.lists_line(self, db: State, number: Int, wanted: Target?) -> Bool {
  found = (times_in(@given_id, number), times_in(@changed, number), times_in(@cut, number))
  target = wanted else return found == (0, 0, 0)
  line = db.saved_line(number) else return false
  is_cut_now = target.is_cut and not line.is_cut
  is_different = target.details != line.current.details or target.is_cut != line.is_cut
  found == (once_if(line.id is none), once_if(is_different and not is_cut_now), once_if(is_cut_now))
    and every it in @changed {
      if it.number == number { it.wording == target.details.wording }
    }
}

spec fn times_in(entries: [Entry], number: Int) -> Int { entries.count(it => it.number == number) }

spec fn once_if(applies: Bool) -> Int {
  if applies { 1 } else { 0 }
}
