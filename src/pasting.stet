// Reads cells that were copied in a spreadsheet, and adds their lines, unless they're a draft. If
// any row is wrong, none is added.
import calls
import unicode
import server/backend { Tx, User }
import ../share/copied_cells
import ./access
import ./limits { Limit }
import ./pairing { Pairing }
import ./saved/line { Details, Direction, Label, Line, LineId, Reading, Seconds, Wording, id_key }
import ./script
import ./state { State }

// `known` counts the rows that are skipped because the script already has them.
pub data Counts { added: Int, known: Int }

// Says what `add` would do, since a line can only be cut afterward, and not removed.
export query preview(user: User, db: State, cells: Text) -> Counts {
  access.permit(user.role, :write_script)
  rows = read_rows(db, cells)
  added = to_add(db, user, rows).size
  Counts { added, known: rows.size - added }
}

export mutation add(user: User, edit db: State, edit tx: Tx, cells: Text) -> Counts {
  access.permit(tx.role, :write_script)
  rows = read_rows(db, cells)
  new_rows = to_add(db, user, rows)
  for details in new_rows {
    // Each line is as it was, or else it's new and belongs to its actor.
    invariant every number: Int {
      if (old db).lines.row(number) is some(was) {
        db.lines.row(number) == was
      } else if db.lines.row(number) is some(row) {
        state.is_owned_by_its_actor(row)
      }
    }

    _ = script.append(edit db, tx.user_id, tx.now, details)
  }

  Counts { added: new_rows.size, known: rows.size - new_rows.size }
}

fn to_add(db: State, user: User, rows: [Details]) -> List<Details> {
  new_rows = only_new(access.script(db, user), rows)
  script.check_room(db, new_rows.size, new_rows.sum(it => it.size()))
  new_rows
}

// A script says some things many times, so a line accounts for just one of the rows that are like
// it. Rows that match in every detail go first, so that it's the new ones that are left.
fn only_new(lines: Map<Int, Line>, rows: [Details]) -> List<Details> {
  var found = Pairing<Details> { waiting: rows }
  found.pair_by(lines, row => row, line => [line.current.details])
  found.pair_by(lines, row => row, earlier_like_current)
  found.pair_by(lines, identity, line => [identity(line.current.details)])

  // Earlier versions count too, so that an old sheet doesn't bring back what was rewritten.
  found.pair_by(lines, row => row, line => line.earlier.map(it => it.details))
  found.pair_by(lines, identity, line => line.earlier.map(it => identity(it.details)))
  found.waiting
}

// The line's earlier versions that differ from its current one only in direction or estimate.
fn earlier_like_current(line: Line) -> List<Details> {
  now = identity(line.current.details)
  line.earlier.map(it => it.details).filter(it => identity(it) == now)
}

data Identity { reading: Reading, scene: Text, character: Text }

fn identity(line: Details) -> Identity {
  Identity { reading: line.reading(), scene: line.scene, character: line.character }
}

// ## Reading the cells

fn read_rows(db: State, cells: Str) -> List<Details> {
  table = copied_cells.read(cells)
  headings = checked_headings(table)
  if copied_cells.is_draft(headings) {
    fail calls.invalid(
      "That has an ID heading, so it's a draft. Reload the page to preview it.",
      field: "cells",
    )
  }

  read_each(table, headings, "Nothing was added.", row => read_row(db, row))
}

// A detail that has no column is blank in `details`.
pub data DraftRow { id: LineId, details: Details }

// No two of its rows have the same ID.
pub data Sheet { rows: List<DraftRow>, has_scene: Bool, has_character: Bool, has_direction: Bool }

pub fn read_draft(db: State, cells: Str) -> Sheet {
  table = copied_cells.read(cells)
  headings = checked_headings(table)
  if not copied_cells.is_draft(headings) {
    fail calls.invalid("A draft's first row needs the heading ID.", field: "cells")
  }

  Limit.draft_rows.check(table[1..].count(row => not is_blank(row)))
  var row_with = Map<Text, Int>()
  rows = read_each(table, headings, "Nothing was changed.", row => {
    id = LineId.of(row.under("id")) else fail Mistake {
      problem: "the ID has to be 1 to 64 letters, digits, underscores, hyphens and periods, with no accents or spaces.",
    }

    if row_with.get(id_key(id)) is some(first) {
      fail Mistake { problem: "row {first} already has the ID “{id}”." }
    }

    row_with[id_key(id)] = row.number
    DraftRow { id, details: read_row(db, row) }
  })

  Sheet {
    rows,
    has_scene: headings.has("scene"),
    has_character: headings.has("character"),
    has_direction: headings.has("direction"),
  }
}

// Shouted is needed too, or a misspelled heading would let shouting past the limit unseen.
const needed_headings: List<Text> = ["actor", "wording", "seconds", "shouted"]

fn checked_headings(table: [List<Text>]) -> List<Text> {
  headings = copied_cells.headings(table)
  if not needed_headings.all(heading => headings.has(heading)) {
    fail calls.invalid(
      "The first row needs the headings Actor, Wording, Seconds and Shouted.",
      field: "cells",
    )
  }

  // A stray quotation mark can join the first row to the headings, which then hold its seconds.
  if headings.any(it => it.has('\n')) and headings.any(it => it.to_int() is not none) {
    fail calls.invalid("Put each heading on one line, with no quotation marks.", field: "cells")
  }

  headings
}

// Skips blank rows. A mistake's message names its row, and ends with `outcome`.
fn read_each<T: Owned>(
  table: [List<Text>],
  headings: [Text],
  outcome: Str,
  read_one: fn(Row) -> T fails Mistake,
) -> List<T> {
  var rows = List<T>()
  for i, row in table {
    if i == 0 or is_blank(row) { continue }
    rows.push(read_one(Row { number: i + 1, headings, cells: row }) catch mistake {
      fail calls.invalid("Row {i + 1}: {mistake.problem} {outcome}", field: "cells")
    })
  }

  rows
}

fn is_blank(row: [Text]) -> Bool { row.all(cell => cell.is_blank()) }

type Row { number: Int, headings: [Text], cells: [Text] }
type Mistake { problem: Text }

fn Row.under(self, heading: Str) -> Text {
  position = @headings.find(heading) else return ""
  unicode.trim(@cells.get(position) else "")
}

fn read_row(db: State, row: Row) -> Details {
  if row.cells.size > row.headings.size {
    fail Mistake {
      problem: "it has more cells than there are headings. Look for a stray tab or quotation mark.",
    }
  }

  name = row.under("actor")
  (actor_id, _) = db.actors.find(it => it.name, unicode.name_key(name))
    else fail Mistake { problem: "nobody in the cast is called “{name}”." }
  Details {
    actor_id,
    wording: Wording.of(row.under("wording"))
      else fail Mistake { problem: "the wording has to be 1 to 2,000 characters." },
    seconds: Seconds.of(row.under("seconds").to_int() else 0)
      else fail Mistake { problem: "the seconds have to be a whole number from 1 to 3,600." },
    is_shouted: yes_or_no(row.under("shouted").lower_ascii())
      else fail Mistake { problem: "Shouted has to be yes, no or blank." },
    scene: Label.of(row.under("scene"))
      else fail Mistake { problem: "the scene is over 100 characters." },
    character: Label.of(row.under("character"))
      else fail Mistake { problem: "the character's name is over 100 characters." },
    direction: Direction.of(row.under("direction"))
      else fail Mistake { problem: "the direction is over 500 characters." },
  }
}

table yes_or_no(cell: Str) -> Bool? {
  "yes" or "y" or "true" or "x" => true
  "no" or "n" or "false" or ""  => false
  else                          => none
}
