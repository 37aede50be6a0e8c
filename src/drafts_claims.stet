// What drafts.stet's claims mean. None of it runs.
part of drafts

// Each line is as the plan says, or else as it was. The plan's new lines follow, and no others.
spec fn is_saved(
  before: State,
  after: State,
  plan: DraftPlan,
  author_id: Str,
  now: Moment,
) -> Bool {
  every number: Int {
    if before.lines.has(number) {
      is_updated(before, after, number, plan.targets.get(number), author_id, now)
    } else {
      after.saved_line(number)
        == added_line(plan.added, number - before.lines.size() - 1, author_id, now)
    }
  }
}

spec fn is_updated(
  before: State,
  after: State,
  number: Int,
  wanted: Target?,
  author_id: Str,
  at: Moment,
) -> Bool {
  target = wanted else return after.lines.row(number) == before.lines.row(number)
  before.saved_line(number) is some(was)
    and after.saved_line(number) is some(now)
    and is_brought_to(was, now, target, author_id, at)
}

spec fn are_added(
  before: State,
  after: State,
  rows: [DraftRow],
  author_id: Str,
  now: Moment,
) -> Bool {
  every number: Int {
    if before.lines.has(number) {
      after.lines.row(number) == before.lines.row(number)
    } else {
      after.saved_line(number) == added_line(rows, number - before.lines.size() - 1, author_id, now)
    }
  }
}

spec fn added_line(rows: [DraftRow], position: Int, author_id: Str, now: Moment) -> Line? {
  row = try rows.get(position)
  script.new_line(row.details, row.id, author_id, now)
}

// Each line is as it was, or else it belongs to its actor, who is in the cast.
spec fn keeps_owners(before: State, after: State) -> Bool {
  every number: Int {
    if after.lines.row(number) is some(row) and before.lines.row(number) != row {
      state.is_owned_by_its_actor(row) and before.actors.has(row.owner)
    }
  }
}

// It has a new version, dated `at`, just if its details are different.
spec fn is_brought_to(was: Line, now: Line, target: Target, author_id: Str, at: Moment) -> Bool {
  now.id == target.id
    and now.is_cut == target.is_cut
    and now.cut_at
      == (if now.is_cut == was.is_cut { was.cut_at } else if now.is_cut { some(at) } else { none })
    and if target.details == was.current.details {
      now.current == was.current and now.earlier == was.earlier
    } else {
      now.current.value == Revision { details: target.details, author_id, at }
        and now.earlier.value == was.earlier.value + [was.current.value]
    }
}

spec fn is_as_chosen(was: Line, now: Line, choices: Choices) -> Bool {
  id = now.id else return now == was
  draft_plan.is_allowed(
    was,
    Target { id, details: now.current.details, is_cut: now.is_cut },
    choices,
  )
}
