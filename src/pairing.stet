// Finds which line each of a spreadsheet's rows stands for, in a paste or a draft.
//
// A script says some things many times, so a line accounts for just one of the rows that are like
// it. Each pass pairs only what the ones above it have left, and the closest matches go first.
import unicode
import ./saved/line { Details, Line, Reading, id_key }
import ./spreadsheet { Columns, DraftRow, PastedDraft }

// `row_for` is by the lines' numbers, so no line can have two rows. `waiting` has the rows that
// have no line yet, in the spreadsheet's order.
pub data Pairing<Row: Copy + Owned> { row_for: Map<Int, Row> = Map(), waiting: List<Row> = [] }

// Earlier versions count too, so that an old spreadsheet doesn't bring back what was rewritten.
pub fn of_paste(script: Map<Int, Line>, rows: [Details]) -> Pairing<Details> {
  var found = Pairing<Details> { waiting: rows }
  pair_identical(edit found, script, :current)
  pair_identical(edit found, script, :earlier_like_current)
  pair_alike(edit found, script, :current)
  pair_identical(edit found, script, :earlier)
  pair_alike(edit found, script, :earlier)
  found
}

pub fn of_draft(script: Map<Int, Line>, draft: PastedDraft) -> Pairing<DraftRow> {
  (all, all_but_direction) = (draft.columns, Columns { ..draft.columns, has_direction: false })
  var found = Pairing<DraftRow> { waiting: draft.rows }
  pair_by_id(edit found, script)
  if all.has_direction { take_over_alike(edit found, script, :current, all) }
  take_over_alike(edit found, script, :current, all_but_direction)
  if all.has_direction { take_over_alike(edit found, script, :earlier, all) }
  take_over_alike(edit found, script, :earlier, all_but_direction)
  found
}

// ## The passes

fn pair_identical(edit found: Pairing<Details>, script: Map<Int, Line>, among: Versions) {
  found.pair_by(script, row => row, line => keys_in(line, among, it => it))
}

fn pair_alike(edit found: Pairing<Details>, script: Map<Int, Line>, among: Versions) {
  found.pair_by(
    script,
    row => Likeness(row, paste_columns),
    line => keys_in(line, among, it => Likeness(it, paste_columns)),
  )
}

fn pair_by_id(edit found: Pairing<DraftRow>, script: Map<Int, Line>) {
  found.pair_by(script, row => id_key(row.id), line => [line.id].filter_map(id => id_key(try id)))
}

// A row whose ID is new can only take over a line that has none.
fn take_over_alike(
  edit found: Pairing<DraftRow>,
  script: Map<Int, Line>,
  among: Versions,
  compared: Columns,
) {
  found.pair_by(
    script,
    row => Likeness(row.details, compared),
    line => if line.id is none { keys_in(line, among, it => Likeness(it, compared)) } else { [] },
  )
}

// ## What a pass compares

// All that has to match for a row to be like a line. A column that isn't compared is blank here.
data Likeness { reading: Reading, scene: Text, character: Text, direction: Text }

fn Likeness.new(details: Details, compared: Columns) -> Likeness {
  Likeness {
    reading: details.reading(),
    scene: if compared.has_scene { details.scene } else { "" },
    character: if compared.has_character { details.character } else { "" },
    direction: if compared.has_direction { unicode.trim(details.direction) } else { "" },
  }
}

// A plain paste compares these whichever columns it has, so it takes a missing one as blank.
const paste_columns = Columns { has_scene: true, has_character: true, has_direction: false }

// Those that are `earlier_like_current` differ from the current one only in direction or estimate.
type Versions = current | earlier_like_current | earlier

fn keys_in<K: Owned>(line: Line, among: Versions, key_of: fn(Details) -> K) -> List<K> {
  match among {
    :current => [key_of(line.current.details)]
    :earlier => line.earlier.map(it => key_of(it.details))
    :earlier_like_current => {
      now = Likeness(line.current.details, paste_columns)
      line.earlier.filter_map(it => {
        if Likeness(it.details, paste_columns) == now { key_of(it.details) } else { none }
      })
    }
  }
}

// ## One pass

// Gives each waiting row in turn a line that has its key, and no row yet. Ties go to lines that
// aren't cut, and then to the first in `script`.
fn Pairing.pair_by<Row: Copy + Owned, K: Key + Copy + Owned>(
  edit self,
  script: Map<Int, Line>,
  key_of: fn(Row) -> K,
  keys_of: fn(Line) -> List<K>,
) {
  // Each row that stops waiting has a line of its own.
  claim @row_for.size + @waiting.size == old @row_for.size + old @waiting.size

  if @waiting.is_empty() { return }

  // This has only the rows' keys, since the script's whole history could be far larger.
  var lines_with = Map.of(@waiting, row => (key_of(row), Deque<Int>()))
  for is_cut in [false, true] {
    for number, line in script {
      if line.is_cut != is_cut or @row_for.has(number) { continue }
      for key in keys_of(line) {
        if edit lines_with.get(key) is some(numbers) { numbers.push_back(number) }
      }
    }
  }

  for at, row in replace(edit @waiting, []) {
    invariant @row_for.size + @waiting.size == old @row_for.size + at

    match next_free(edit lines_with[key_of(row)], @row_for) {
      some(number) => @row_for[number] = row
      none => @waiting.push(row)
    }
  }
}

// A line may have several keys, so this skips any that another row has taken.
fn next_free<Row: Owned>(edit numbers: Deque<Int>, taken: Map<Int, Row>) -> Int? {
  claim if result is some(number) { not taken.has(number) }

  loop {
    number = try numbers.pop_front()
    if not taken.has(number) { return number }
  }
}
