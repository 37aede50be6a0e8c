// The whole script as one table, with where each line stands.
import fields
import text_search
import extra/data_table { Query, ServerPage }
import extra/text_order
import server/backend { Now, User }
import ../share/status { Status }
import ./access
import ./saved/line { Details, Line, LineId }
import ./schedule { Schedule }
import ./state { State }

pub data ScriptRow {
  key number: Int,
  id: LineId?,
  scene: Text,
  character: Text,
  wording: Text,
  actor_id: Text,
  actor: Text,
  seconds: Int,
  is_shouted: Bool,
  status: Status,
  session_starts: Moment?,  // if the line is planned for a session
}

pub ScriptRow is fields.Fields

// A line and where it stands. It shares the line's words, which are only copied for one page's
// rows.
data Entry { number: Int, line: Line, actor: Frozen<Text>, status: Status, session_starts: Moment? }

fn Entry.details(self) -> read Details { @line.current.details }

export query page(user: User, now: Now, db: State, query: Query) -> ServerPage<ScriptRow> {
  access.permit(user.role, :see_everything)
  var entries = List<Entry>()
  for _, work in schedule.load_all(db, user, now) { entries.append(entries_of(work)) }
  keep_matches(edit entries, query)
  put_in_order(edit entries, query.order("number"))
  found = query.page_of(entries)
  ServerPage { rows: found.rows.map(it => row_of(it)), total: found.total, query: found.query }
}

fn entries_of(work: Schedule) -> List<Entry> {
  var starts = Map<Int, Moment>()
  for slot in work.slots {
    for cue in slot.planned { starts[cue.number] = slot.session.booking.starts }
  }

  actor = Frozen.of(Text(work.profile.name))
  work.lines.map((number, line) => {
    Entry { number, line, actor, status: work.status(number), session_starts: starts.get(number) }
  })
}

fn row_of(entry: Entry) -> ScriptRow {
  Details { scene, character, wording, actor_id, seconds, is_shouted, .. } = entry.details()
  ScriptRow {
    number: entry.number,
    id: entry.line.id,
    scene,
    character,
    wording,
    actor_id,
    actor: entry.actor,
    seconds,
    is_shouted,
    status: entry.status,
    session_starts: entry.session_starts,
  }
}

fn keep_matches(edit entries: List<Entry>, query: Query) {
  keep_chosen(edit entries, query.filter_values("actor"), it => it.line.actor_id())
  keep_chosen(edit entries, query.filter_values("is_shouted"), it => "{it.details().is_shouted}")
  keep_chosen(edit entries, query.filter_values("status"), it => it.status.name)
  words = query.search_words()
  if words.is_empty() { return }
  entries.retain(it => {
    row = row_of(it)
    text = text_search.fold(
      "#{row.number} {row.id else ""} {row.scene} {row.character} {row.wording} {row.actor}"
    )
    words.all(word => text.contains(word))
  })
}

// A filter in which nothing is chosen lets every row through.
fn keep_chosen(edit entries: List<Entry>, chosen: [Text], value_of: fn(Entry) -> Text) {
  if not chosen.is_empty() { entries.retain(it => chosen.has(value_of(it))) }
}

// Rows that tie stay in the order of their numbers.
fn put_in_order(edit entries: List<Entry>, order: data_table.Sort) {
  entries.sort_by(it => it.number)
  if order.is_descending { entries.reverse() }  // so that the last step turns the ties back
  match order.field {
    "scene" => text_order.sort_by(edit entries, it => it.details().scene)
    "actor" => text_order.sort_by(edit entries, it => it.actor)
    "seconds" => entries.sort_by(it => it.details().seconds)
    "is_shouted" => entries.sort_by(it => it.details().is_shouted)
    "status" => entries.sort_by(it => Int(it.status))
    else => entries.sort_by(it => it.number)
  }

  if order.is_descending { entries.reverse() }
}
