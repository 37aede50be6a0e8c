// The script as one table, and the changes that writers make to it.
import calls { Edit, Seen }
import fields
import text_search
import unicode
import extra/data_table { Query, ServerPage }
import extra/text_order
import server/backend { Tx, User }
import server/private_rows { Private }
import ./access
import ./saved/line { Details, Line, Revision, Wording }
import ./state { State }

pub data ScriptRow {
  key number: Int,
  scene: Text,
  character: Text,
  wording: Text,
  actor_id: Text,
  actor: Text,
  seconds: Int,
  is_shouted: Bool,
  is_cut: Bool,
}

pub ScriptRow is fields.Fields

export query list(user: User, db: State, query: Query) -> ServerPage<ScriptRow> {
  var rows = List<ScriptRow>()
  for actor_id, actor in access.cast(db, user) {
    for number, line in access.lines_of(db, user, actor_id) {
      Details { scene, character, wording, seconds, is_shouted, .. } = line.current.details
      rows.push(ScriptRow {
        number,
        scene,
        character,
        wording,
        actor_id,
        actor: actor.profile.name,
        seconds,
        is_shouted,
        is_cut: line.is_cut,
      })
    }
  }

  keep_matches(edit rows, query)
  put_in_order(edit rows, query.order("number"))
  query.page_of(rows)
}

fn keep_matches(edit rows: List<ScriptRow>, query: Query) {
  keep_chosen(edit rows, query.filter_values("actor"), row => row.actor_id)
  keep_chosen(edit rows, query.filter_values("is_shouted"), row => "{row.is_shouted}")
  for word in query.search_words() {
    rows.retain(row => {
      text_search.contains(
        "#{row.number} {row.scene} {row.character} {row.wording} {row.actor}",
        word,
      )
    })
  }
}

// A filter in which nothing is chosen lets every row through.
fn keep_chosen(edit rows: List<ScriptRow>, chosen: [Text], value_of: fn(ScriptRow) -> Text) {
  if not chosen.is_empty() { rows.retain(row => chosen.has(value_of(row))) }
}

// Rows that tie stay in the order of their numbers.
fn put_in_order(edit rows: List<ScriptRow>, order: data_table.Sort) {
  rows.sort_by(row => row.number)
  match order.field {
    "scene" => text_order.sort_by(edit rows, row => row.scene)
    "actor" => text_order.sort_by(edit rows, row => row.actor)
    "seconds" => rows.sort_by(row => row.seconds)
    "is_shouted" => rows.sort_by(row => row.is_shouted)
    else => {}
  }

  if order.is_descending { rows.reverse() }
}

// Returns the new line's number.
export mutation add(edit db: State, edit tx: Tx, details: Details) -> Int {
  access.permit(tx.role, :write_script)
  check_actor(db, details.actor_id)
  number = db.lines.size() + 1
  first = Revision { details: trimmed(details), author_id: tx.user_id, at: tx.now }
  db.lines.insert(number, Private(details.actor_id, Line { current: first }))
  number
}

export mutation revise(
  user: User,
  edit db: State,
  edit tx: Tx,
  number: Int,
  change: Edit<Details>,
) -> Details {
  access.permit(tx.role, :write_script)
  var line = access.line(db, user, number)
  details = trimmed(change.over(line.current.details))
  if details == line.current.details { return details }

  check_actor(db, details.actor_id)
  line.revise(Revision { details, author_id: tx.user_id, at: tx.now })
  db.lines.put(number, Private(details.actor_id, line))
  details
}

// Cuts a line or brings it back. It's refused if the line has been rewritten since it was `seen`.
export mutation set_cut(
  user: User,
  edit db: State,
  edit tx: Tx,
  number: Int,
  seen: Seen<Details>,
  is_cut: Bool,
) {
  access.permit(tx.role, :write_script)
  var line = access.line(db, user, number)
  seen.check_unchanged(line.current.details)
  check_actor(db, line.actor_id())
  line.is_cut = is_cut
  db.lines.put(number, Private(line.current.details.actor_id, line))
}

fn check_actor(db: State, actor_id: Str) {
  if not db.actors.has(actor_id) {
    fail calls.invalid("Choose an actor who is in the cast.", field: "actor_id")
  }
}

// Otherwise a stray space would count as a rewrite, and send a line back to the booth.
fn trimmed(details: Details) -> Details {
  Details {
    ..details,
    wording: Wording.of(unicode.trim(details.wording)) else details.wording,
    scene: unicode.trim(details.scene),
    character: unicode.trim(details.character),
  }
}
