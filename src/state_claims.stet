// What claims say about the saved rows. None of it runs.
part of state

// Each line and session belongs to someone in the cast, who is never in two sessions at once.
spec fn State.is_valid(self) -> Bool {
  @lines_have_owners() and @sessions_have_owners() and @sessions_are_apart()
}

spec fn State.lines_have_owners(self) -> Bool {
  every number: Int {
    if @lines.row(number) is some(row) { is_owned_by_its_actor(row) and @actors.has(row.owner) }
  }
}

spec fn State.sessions_have_owners(self) -> Bool {
  every id: Text {
    if @sessions.row(id) is some(row) {
      row.owner == inside(row).actor_id and @actors.has(row.owner)
    }
  }
}

spec fn State.sessions_are_apart(self) -> Bool {
  every id: Text, other_id: Text {
    if id != other_id
        and @saved_session(id) is some(one)
        and @saved_session(other_id) is some(other) {
      one.actor_id != other.actor_id or not one.overlaps(other)
    }
  }
}

pub proof fn new_state_is_valid() { claim State {}.is_valid() }

// A claim may look inside any row.
pub spec fn State.saved_line(self, number: Int) -> Line? { inside(try @lines.row(number)) }

pub spec fn State.saved_session(self, id: Str) -> Session? { inside(try @sessions.row(id)) }

pub spec fn State.line_of(self, actor_id: Str, number: Int) -> Line? {
  if @lines.row(number)?.owner == actor_id { @saved_line(number) } else { none }
}

pub spec fn State.session_of(self, actor_id: Str, id: Str) -> Session? {
  if @sessions.row(id)?.owner == actor_id { @saved_session(id) } else { none }
}

pub spec fn changes_only_session(before: State, after: State, id: Str) -> Bool {
  identical(after, State { ..before, sessions: after.sessions })
    and after.sessions.differs_only_at(before.sessions, id)
}

pub spec fn changes_only_line(before: State, after: State, number: Int) -> Bool {
  identical(after, State { ..before, lines: after.lines })
    and after.lines.differs_only_at(before.lines, number)
}

pub spec fn is_owned_by_its_actor(row: Private<Line>) -> Bool {
  inside(row).actor_id() == row.owner
}
