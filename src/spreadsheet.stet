// Reads the rows that a writer has copied from a spreadsheet, for a plain paste or for a draft. If
// any row is wrong, they're all refused.
import calls
import unicode
import ../share/copied_cells
import ../share/limits { Limit }
import ./saved/line { Details, Direction, Label, LineId, Seconds, Wording, id_key }
import ./state { State }

pub fn read_paste(db: State, cells: Str) -> List<Details> {
  table = copied_cells.read(cells)
  headings = checked_headings(table)
  if copied_cells.is_draft(headings) {
    fail calls.invalid(
      "That has an ID heading, so it's a draft. Reload the page to preview it.",
      field: "cells",
    )
  }

  read_each(table, headings, "Nothing was added.", row => read_row(db, row))
}

// A detail that has no column is blank in `details`.
pub data DraftRow { id: LineId, details: Details }

// The columns that a spreadsheet may leave out.
pub data Columns { has_scene: Bool, has_character: Bool, has_direction: Bool }

// No two of its rows have the same ID.
pub data PastedDraft { rows: List<DraftRow>, columns: Columns }

pub fn read_draft(db: State, cells: Str) -> PastedDraft {
  table = copied_cells.read(cells)
  headings = checked_headings(table)
  if not copied_cells.is_draft(headings) {
    fail calls.invalid("A draft's first row needs the heading ID.", field: "cells")
  }

  Limit.draft_rows.check(table[1..].count(row => not is_blank(row)))
  var row_with = Map<Text, Int>()
  rows = read_each(table, headings, "Nothing was changed.", row => {
    id = LineId.of(row.under("id")) else fail Mistake {
      problem: "the ID has to be 1 to 64 letters, digits, underscores, hyphens and periods, with no accents or spaces.",
    }

    if row_with.get(id_key(id)) is some(first) {
      fail Mistake { problem: "row {first} already has the ID “{id}”." }
    }

    row_with[id_key(id)] = row.number
    DraftRow { id, details: read_row(db, row) }
  })

  columns = Columns {
    has_scene: headings.has("scene"),
    has_character: headings.has("character"),
    has_direction: headings.has("direction"),
  }

  PastedDraft { rows, columns }
}

// Shouted is needed too, or a misspelled heading would let shouting past the limit unseen.
const needed_headings: List<Text> = ["actor", "wording", "seconds", "shouted"]

fn checked_headings(table: [List<Text>]) -> List<Text> {
  headings = copied_cells.headings(table)
  if not needed_headings.all(heading => headings.has(heading)) {
    fail calls.invalid(
      "The first row needs the headings Actor, Wording, Seconds and Shouted.",
      field: "cells",
    )
  }

  // A stray quotation mark can join the first row to the headings, which then hold its seconds.
  if headings.any(it => it.has('\n')) and headings.any(it => it.to_int() is not none) {
    fail calls.invalid("Put each heading on one line, with no quotation marks.", field: "cells")
  }

  headings
}

// Skips blank rows. A mistake's message names its row, and ends with `outcome`.
fn read_each<T: Owned>(
  table: [List<Text>],
  headings: [Text],
  outcome: Str,
  read_one: fn(Row) -> T fails Mistake,
) -> List<T> {
  var rows = List<T>()
  for i, row in table {
    if i == 0 or is_blank(row) { continue }
    rows.push(read_one(Row { number: i + 1, headings, cells: row }) catch mistake {
      fail calls.invalid("Row {i + 1}: {mistake.problem} {outcome}", field: "cells")
    })
  }

  rows
}

fn is_blank(row: [Text]) -> Bool { row.all(cell => cell.is_blank()) }

type Row { number: Int, headings: [Text], cells: [Text] }
type Mistake { problem: Text }

fn Row.under(self, heading: Str) -> Text {
  position = @headings.find(heading) else return ""
  unicode.trim(@cells.get(position) else "")
}

fn read_row(db: State, row: Row) -> Details {
  if row.cells.size > row.headings.size {
    fail Mistake {
      problem: "it has more cells than there are headings. Look for a stray tab or quotation mark.",
    }
  }

  name = row.under("actor")
  (actor_id, _) = db.actors.find(it => it.name, unicode.name_key(name))
    else fail Mistake { problem: "nobody in the cast is called “{name}”." }
  Details {
    actor_id,
    wording: Wording.of(row.under("wording"))
      else fail Mistake { problem: "the wording has to be 1 to 2,000 characters." },
    seconds: Seconds.of(row.under("seconds").to_int() else 0)
      else fail Mistake { problem: "the seconds have to be a whole number from 1 to 3,600." },
    is_shouted: yes_or_no(row.under("shouted").lower_ascii())
      else fail Mistake { problem: "Shouted has to be yes, no or blank." },
    scene: Label.of(row.under("scene"))
      else fail Mistake { problem: "the scene is over 100 characters." },
    character: Label.of(row.under("character"))
      else fail Mistake { problem: "the character's name is over 100 characters." },
    direction: Direction.of(row.under("direction"))
      else fail Mistake { problem: "the direction is over 500 characters." },
  }
}

table yes_or_no(cell: Str) -> Bool? {
  "yes" or "y" or "true" or "x" => true
  "no" or "n" or "false" or ""  => false
  else                          => none
}
