// The changes that writers make to the script.
import calls { Edit, Seen }
import unicode
import server/backend { Tx, User }
import server/private_rows { Private }
import ../share/limits { Limit }
import ./access
import ./saved/line { Details, Line, LineId, Revision, Wording, id_key }
import ./state { State }

// Returns the new line's number.
export mutation add(edit db: State, edit tx: Tx, details: Details, line_id: LineId? = none) -> Int {
  claim if succeeds {
    state.changes_only_line(old db, db, result) and db.saved_line(result)?.current.at == tx.now
  }

  access.permit(tx.role, :write_script)
  check_id_is_free(db, line_id)
  append(edit db, tx.user_id, tx.now, details, id: line_id)
}

// Lines are never removed, so their count gives a number that hasn't been used.
pub fn append(
  edit db: State,
  author_id: Str,
  now: Moment,
  details: Details,
  id: LineId? = none,
) -> Int {
  claim succeeds == (old db).actors.has(details.actor_id)
  claim if succeeds {
    (old db).saved_line(result) is none
      and state.changes_only_line(old db, db, result)
      and db.saved_line(result) == new_line(details, id, author_id, now)
  }

  check_actor(db, details.actor_id)
  number = db.lines.size() + 1
  first = Revision { details: trimmed(details), author_id, at: now }
  db.lines.insert(number, Private(details.actor_id, Line { current: Frozen.of(first), id }))
  number
}

pub spec fn new_line(details: Details, id: LineId?, author_id: Str, at: Moment) -> Line {
  Line { current: Frozen.of(Revision { details: trimmed(details), author_id, at }), id }
}

export mutation revise(
  user: User,
  edit db: State,
  edit tx: Tx,
  number: Int,
  change: Edit<Details>,
) -> Details {
  // The new version is dated now, which is what keeps it out of a session that has ended.
  claim state.changes_only_line(old db, db, number)
  claim if succeeds {
    (old db).saved_line(number) is some(was)
      and db.saved_line(number) is some(now)
      and now.is_cut == was.is_cut
      and now.id == was.id
      and if result == was.current.details {
        now == was
      } else {
        now.current.value == Revision { details: result, author_id: tx.user_id, at: tx.now }
      }
  }

  access.permit(tx.role, :write_script)
  var line = access.line(db, user, number)
  details = trimmed(change.over(line.current.details))
  if details == line.current.details { return details }

  check_actor(db, details.actor_id)
  line.revise(Revision { details, author_id: tx.user_id, at: tx.now })
  db.lines.put(number, Private(details.actor_id, line))
  details
}

// Cuts a line or brings it back. It's refused if the line has been rewritten since it was `seen`.
export mutation set_cut(
  user: User,
  edit db: State,
  edit tx: Tx,
  number: Int,
  seen: Seen<Details>,
  is_cut: Bool,
) {
  claim state.changes_only_line(old db, db, number)
  claim if succeeds {
    (old db).saved_line(number) is some(was)
      and was.current.details == seen.value
      and db.saved_line(number)
        == if is_cut == was.is_cut {
          was
        } else {
          Line { ..was, is_cut, cut_at: if is_cut { some(tx.now) } else { none } }
        }
  }

  access.permit(tx.role, :write_script)
  var line = access.line(db, user, number)
  seen.check_unchanged(line.current.details)
  check_actor(db, line.actor_id())
  line.set_cut(is_cut, tx.now)
  db.lines.put(number, Private(line.current.details.actor_id, line))
}

// Gives a line an ID, changes it or clears it.
export mutation set_id(
  user: User,
  edit db: State,
  edit tx: Tx,
  number: Int,
  change: Edit<LineId?>,
) -> LineId? {
  claim state.changes_only_line(old db, db, number)
  claim if succeeds {
    (old db).saved_line(number) is some(was) and db.saved_line(number) == Line { ..was, id: result }
  }

  access.permit(tx.role, :write_script)
  var line = access.line(db, user, number)
  id = change.over(line.id)
  check_id_is_free(db, id, apart_from: number)
  check_actor(db, line.actor_id())
  line.id = id
  db.lines.put(number, Private(line.current.details.actor_id, line))
  id
}

fn check_id_is_free(db: State, wanted: LineId?, apart_from: Int? = none) {
  id = wanted else return
  (number, _) = db.lines.find(it => it.id, id_key(id)) else return
  if number != apart_from { fail calls.invalid("Line {number} already has that ID.") }
}

// The store's rules would refuse the same, but only once the writer had confirmed.
pub fn check_room(db: State, new_lines: Int, new_bytes: Int) {
  (lines, bytes) = (db.lines.size(), db.history_bytes())
  Limit.lines.check(lines + new_lines, was: lines)
  Limit.history_bytes.check(bytes + new_bytes, was: bytes)
}

pub fn check_actor(db: State, actor_id: Str) {
  if not db.actors.has(actor_id) {
    fail calls.invalid("Choose an actor who is in the cast.", field: "actor_id")
  }
}

// Otherwise a stray space would count as a rewrite, and send a line back to the booth.
fn trimmed(details: Details) -> Details {
  claim (result.actor_id, result.seconds, result.is_shouted)
    == (details.actor_id, details.seconds, details.is_shouted)

  Details {
    ..details,
    wording: Wording.of(unicode.trim(details.wording)) else details.wording,
    scene: unicode.trim(details.scene),
    character: unicode.trim(details.character),
  }
}
