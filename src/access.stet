// Who may see and do what. Queries and mutations get their rows from these functions, and don't
// test the user themselves.
import calls
import server/backend { User }
import server/private_rows { Private }
import ./roles { Role }
import ./saved/actor { Actor }
import ./saved/line { Line, LineId }
import ./saved/session { Session }
import ./state { State }

pub table Action | least_role: Role | refusal: Str {
  see_everything | :writer          | "Actors can only see their own sessions."
  write_script   | :writer          | "Only a writer or a producer can change the script."
  run_sessions   | :producer        | "Only a producer can book sessions and tick off lines."
  keep_cast      | :producer        | "Only a producer can change the cast."
}

// The page asks this, so that it offers only what the server would allow.
pub fn allowed(user: User) -> List<Action> {
  Action.all.filter(action => user.role >= action.least_role.rank())
}

// `rank` is `user.role` in a query, and `tx.role` in a mutation.
pub fn permit(rank: Int, action: Action) {
  if rank < action.least_role.rank() { fail calls.forbidden(action.refusal) }
}

fn may_see_work_of(db: State, user: User, actor_id: Str) -> Bool {
  user.role >= Action.see_everything.least_role.rank()
    or db.actors.get(actor_id)?.account_id == user.id
}

// The same in the notes' words, for claims: a writer, a producer or that actor's own account.
pub spec fn is_trusted_with(db: State, user: User, actor_id: Str) -> Bool {
  user.role >= Role.writer.rank()
    or (db.actors.row(actor_id) is some(owner) and owner.account_id == user.id)
}

// This is the only way into a line or a session. It returns none if the user may not see the row.
pub fn open<T>(db: State, user: User, stored: Private<T>) -> read T? {
  from stored

  claim (result is not none) == is_trusted_with(db, user, stored.owner)

  if not may_see_work_of(db, user, stored.owner) { return none }
  stored.read(private_rows.read_as(stored.owner))
}

// ## The cast

// The actors whose work the user may see, by id. For an actor, that's only themselves.
pub fn cast(db: State, user: User) -> Map<Text, Actor> {
  var actors = db.actors.all().to_map()
  actors.retain((id, _) => may_see_work_of(db, user, id))
  actors
}

pub fn actor(db: State, user: User, id: Str) -> Actor {
  if db.actors.get(id) is some(found) and may_see_work_of(db, user, id) { return found }
  fail calls.not_found("That actor isn't in the cast.")
}

// ## Lines

// An actor's lines by number, in that order. Their own plan is made from these, but an export may
// only send them the ones that are on a session's list.
pub fn lines_of(db: State, user: User, actor_id: Str) -> Map<Int, Line> {
  claim every number: Int {
    is_shown = is_trusted_with(db, user, actor_id)
    result.get(number) == if is_shown { db.line_of(actor_id, number) } else { none }
  }

  var lines = Map<Int, Line>()
  for row in db.lines.all_with_key(it => it.actor, actor_id) {
    invariant every number: Int {
      is_read = is_trusted_with(db, user, actor_id) and not _rest.rows_left().has(number)
      lines.get(number) == if is_read { db.line_of(actor_id, number) } else { none }
    }

    if open(db, user, row.value()) is some(line) { lines[row.key()] = line }
  }

  lines
}

// Every line by number, in that order.
pub fn script(db: State, user: User) -> Map<Int, Line> {
  claim if succeeds {
    every number: Int { result.get(number) == db.saved_line(number) }
  }

  permit(user.role, :see_everything)
  var lines = Map<Int, Line>()
  for row in db.lines.all() {
    invariant every number: Int {
      lines.get(number) == if _rest.rows_left().has(number) { none } else { db.saved_line(number) }
    }

    lines[row.key()] = open(db, user, row.value()) else panic("a writer may see every line")
  }

  lines
}

pub fn line(db: State, user: User, number: Int) -> Line {
  permit(user.role, :see_everything)
  stored = db.lines.get(number) else fail calls.not_found("There's no line {number}.")
  open(db, user, stored) else fail calls.not_found()
}

// It's none if the line has no ID, or is another's whose work the user may not see.
pub fn line_id(db: State, user: User, number: Int) -> LineId? {
  stored = try db.lines.get(number)
  open(db, user, stored)?.id
}

// ## Sessions

// An actor's sessions by id, in no useful order.
pub fn sessions_of(db: State, user: User, actor_id: Str) -> Map<Text, Session> {
  claim every id: Text {
    is_shown = is_trusted_with(db, user, actor_id)
    result.get(id) == if is_shown { db.session_of(actor_id, id) } else { none }
  }

  var sessions = Map<Text, Session>()
  for row in db.sessions.all_with_key(it => it.actor, actor_id) {
    invariant every id: Text {
      is_read = is_trusted_with(db, user, actor_id) and not _rest.rows_left().has(id)
      sessions.get(id) == if is_read { db.session_of(actor_id, id) } else { none }
    }

    if open(db, user, row.value()) is some(session) { sessions[row.key()] = session }
  }

  sessions
}

// Someone else's session gets the same answer as one that doesn't exist.
pub fn session(db: State, user: User, id: Str) -> Session {
  if db.sessions.get(id) is some(stored) and open(db, user, stored) is some(found) { return found }
  fail calls.not_found("There's no such session. It may have been canceled.")
}
