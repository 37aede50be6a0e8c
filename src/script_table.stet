// The whole script as one table, with where each line stands.
import fields
import text_search
import extra/data_table { Query, ServerPage }
import extra/text_order
import server/backend { Now, User }
import ../share/status { Status }
import ./access
import ./saved/line { Details, LineId }
import ./schedule { Schedule }
import ./state { State }

pub data ScriptRow {
  key number: Int,
  id: LineId?,
  scene: Text,
  character: Text,
  wording: Text,
  actor_id: Text,
  actor: Text,
  seconds: Int,
  is_shouted: Bool,
  status: Status,
  session_starts: Moment?,  // if the line is planned for a session
}

pub ScriptRow is fields.Fields

export query page(user: User, now: Now, db: State, query: Query) -> ServerPage<ScriptRow> {
  access.permit(user.role, :see_everything)
  var rows = List<ScriptRow>()
  for _, work in schedule.load_all(db, user, now) { rows.append(rows_of(work)) }
  keep_matches(edit rows, query)
  put_in_order(edit rows, query.order("number"))
  query.page_of(rows)
}

fn rows_of(work: Schedule) -> List<ScriptRow> {
  var starts = Map<Int, Moment>()
  for slot in work.slots {
    for cue in slot.planned { starts[cue.number] = slot.session.booking.starts }
  }

  work.lines.map((number, line) => {
    Details { scene, character, wording, actor_id, seconds, is_shouted, .. } = line.current.details
    ScriptRow {
      number,
      id: line.id,
      scene,
      character,
      wording,
      actor_id,
      actor: work.profile.name,
      seconds,
      is_shouted,
      status: work.status(number),
      session_starts: starts.get(number),
    }
  })
}

fn keep_matches(edit rows: List<ScriptRow>, query: Query) {
  keep_chosen(edit rows, query.filter_values("actor"), row => row.actor_id)
  keep_chosen(edit rows, query.filter_values("is_shouted"), row => "{row.is_shouted}")
  keep_chosen(edit rows, query.filter_values("status"), row => row.status.name)
  for word in query.search_words() {
    rows.retain(row => {
      text_search.contains(
        "#{row.number} {row.id else ""} {row.scene} {row.character} {row.wording} {row.actor}",
        word,
      )
    })
  }
}

// A filter in which nothing is chosen lets every row through.
fn keep_chosen(edit rows: List<ScriptRow>, chosen: [Text], value_of: fn(ScriptRow) -> Text) {
  if not chosen.is_empty() { rows.retain(row => chosen.has(value_of(row))) }
}

// Rows that tie stay in the order of their numbers.
fn put_in_order(edit rows: List<ScriptRow>, order: data_table.Sort) {
  rows.sort_by(row => row.number)
  if order.is_descending { rows.reverse() }  // so that the last step turns the ties back
  match order.field {
    "scene" => text_order.sort_by(edit rows, row => row.scene)
    "actor" => text_order.sort_by(edit rows, row => row.actor)
    "seconds" => rows.sort_by(row => row.seconds)
    "is_shouted" => rows.sort_by(row => row.is_shouted)
    "status" => rows.sort_by(row => Int(row.status))
    else => rows.sort_by(row => row.number)
  }

  if order.is_descending { rows.reverse() }
}
