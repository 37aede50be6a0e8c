// The whole script as one table, with where each line stands.
import fields
import text_search
import extra/data_table { Query, ServerPage }
import extra/text_order
import server/backend { Now, User }
import ../share/status { Status }
import ./access
import ./saved/line { Details, Line, LineId }
import ./schedule { Schedule }
import ./state { State }

pub data ScriptRow {
  key number: Int,
  id: LineId?,
  scene: Text,
  character: Text,
  wording: Text,
  actor_id: Text,
  actor: Text,
  seconds: Int,
  is_shouted: Bool,
  status: Status,
  session_starts: Moment?,  // if the line is planned for a session
}

pub ScriptRow is fields.Fields

// A line and where it stands. It shares the line's words, which are only copied for one page's
// rows.
data PlacedLine {
  number: Int,
  line: Line,
  actor: Frozen<Text>,
  status: Status,
  session_starts: Moment?,
}

fn PlacedLine.details(self) -> read Details { @line.current.details }

export query page(user: User, now: Now, db: State, query: Query) -> ServerPage<ScriptRow> {
  access.permit(user.role, :see_everything)
  var lines = List<PlacedLine>()
  for _, work in schedule.load_all(db, user, now) { lines.append(placed_in(work)) }
  keep_matches(edit lines, query)
  put_in_order(edit lines, query.order("number"))
  found = query.page_of(lines)
  ServerPage { rows: found.rows.map(it => row_of(it)), total: found.total, query: found.query }
}

fn placed_in(work: Schedule) -> List<PlacedLine> {
  var starts = Map<Int, Moment>()
  for slot in work.slots {
    for cue in slot.planned { starts[cue.number] = slot.session.booking.starts }
  }

  actor = Frozen.of(Text(work.profile.name))
  work.lines.map((number, line) => {
    PlacedLine {
      number,
      line,
      actor,
      status: work.status(number),
      session_starts: starts.get(number),
    }
  })
}

fn row_of(placed: PlacedLine) -> ScriptRow {
  Details { scene, character, wording, actor_id, seconds, is_shouted, .. } = placed.details()
  ScriptRow {
    number: placed.number,
    id: placed.line.id,
    scene,
    character,
    wording,
    actor_id,
    actor: placed.actor,
    seconds,
    is_shouted,
    status: placed.status,
    session_starts: placed.session_starts,
  }
}

fn keep_matches(edit lines: List<PlacedLine>, query: Query) {
  keep_chosen(edit lines, query.filter_values("actor"), it => it.line.actor_id())
  keep_chosen(edit lines, query.filter_values("is_shouted"), it => "{it.details().is_shouted}")
  keep_chosen(edit lines, query.filter_values("status"), it => it.status.name)
  words = query.search_words()
  if words.is_empty() { return }
  lines.retain(it => {
    row = row_of(it)
    text = text_search.fold(
      "#{row.number} {row.id else ""} {row.scene} {row.character} {row.wording} {row.actor}"
    )
    words.all(word => text.contains(word))
  })
}

// A filter in which nothing is chosen lets every row through.
fn keep_chosen(edit lines: List<PlacedLine>, chosen: [Text], value_of: fn(PlacedLine) -> Text) {
  if not chosen.is_empty() { lines.retain(it => chosen.has(value_of(it))) }
}

// Rows that tie stay in the order of their numbers.
fn put_in_order(edit lines: List<PlacedLine>, order: data_table.Sort) {
  lines.sort_by(it => it.number)
  if order.is_descending { lines.reverse() }  // so that the last step turns the ties back
  match order.field {
    "scene" => text_order.sort_by(edit lines, it => it.details().scene)
    "actor" => text_order.sort_by(edit lines, it => it.actor)
    "seconds" => lines.sort_by(it => it.details().seconds)
    "is_shouted" => lines.sort_by(it => it.details().is_shouted)
    "status" => lines.sort_by(it => Int(it.status))
    else => lines.sort_by(it => it.number)
  }

  if order.is_descending { lines.reverse() }
}
