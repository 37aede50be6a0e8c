// Adds many lines at once, from cells that were copied in a spreadsheet. If any row is wrong, none
// is added.
import calls
import unicode
import server/backend { Tx, User }
import ./access
import ./copied_cells
import ./saved/line { Details, Direction, Label, Reading, Seconds, Wording }
import ./script
import ./state { State }

// `known` counts the rows that are skipped because the script already has them.
pub data Counts { added: Int, known: Int }

// Says what `add` would do, since a line can only be cut afterward, and not removed.
export query preview(user: User, db: State, cells: Text) -> Counts {
  access.permit(user.role, :write_script)
  rows = read_rows(db, cells)
  added = only_new(db, user, rows).size
  Counts { added, known: rows.size - added }
}

export mutation add(user: User, edit db: State, edit tx: Tx, cells: Text) -> Counts {
  access.permit(tx.role, :write_script)
  rows = read_rows(db, cells)
  new_rows = only_new(db, user, rows)
  for details in new_rows {
    // Each line is as it was, or else it's new and belongs to its actor.
    invariant every number: Int {
      if (old db).lines.row(number) is some(was) {
        db.lines.row(number) == was
      } else if db.lines.row(number) is some(row) {
        state.is_owned_by_its_actor(row)
      }
    }

    _ = script.append(edit db, tx, details)
  }

  Counts { added: new_rows.size, known: rows.size - new_rows.size }
}

// A script says some things many times, so a line accounts for just one of the rows that are like
// it. Rows that match in every detail go first, so that it's the new ones that are left.
fn only_new(db: State, user: User, rows: [Details]) -> List<Details> {
  var exact = Map<Details, Int>(), alike = Map<Identity, Int>()
  for actor_id in access.cast(db, user).keys() {
    for _, line in access.lines_of(db, user, actor_id) {
      // Earlier versions count too, so that an old sheet doesn't bring back what was rewritten.
      versions = line.revisions().map(it => it.details)
      for details in Set.of(versions) { exact.get_or_insert(details, 0) += 1 }
      for key in Set.of(versions.map(identity)) { alike.get_or_insert(key, 0) += 1 }
    }
  }

  rows
    .filter(row => not (use_one(edit exact, row) and use_one(edit alike, identity(row))))
    .filter(row => not use_one(edit alike, identity(row)))
}

// Returns false if there are none left.
fn use_one<K: Key>(edit counts: Map<K, Int>, key: K) -> Bool {
  if edit counts.get(key) is some(count) and count > 0 {
    count -= 1
    return true
  }

  false
}

data Identity { reading: Reading, scene: Text, character: Text }

fn identity(line: Details) -> Identity {
  Identity { reading: line.reading(), scene: line.scene, character: line.character }
}

// Shouted is needed too, or a misspelled heading would let shouting past the limit unseen.
const needed_headings: List<Text> = ["actor", "wording", "seconds", "shouted"]

fn read_rows(db: State, cells: Str) -> List<Details> {
  table = copied_cells.read(cells)
  headings = (table.first() else []).map(cell => unicode.trim(cell).lower_ascii())
  if not needed_headings.all(heading => headings.has(heading)) {
    fail calls.invalid(
      "The first row needs the headings Actor, Wording, Seconds and Shouted.",
      field: "cells",
    )
  }

  // A stray quotation mark can join the first row to the headings, which then hold its seconds.
  if headings.any(it => it.has('\n')) and headings.any(it => it.to_int() is not none) {
    fail calls.invalid("Put each heading on one line, with no quotation marks.", field: "cells")
  }

  var rows = List<Details>()
  for i, row in table {
    if i == 0 or row.all(cell => cell.is_blank()) { continue }
    rows.push(read_row(db, Row { headings, cells: row }) catch mistake {
      fail calls.invalid("Row {i + 1}: {mistake.problem} Nothing was added.", field: "cells")
    })
  }

  rows
}

type Row { headings: [Text], cells: [Text] }
type Mistake { problem: Text }

fn Row.under(self, heading: Str) -> Text {
  position = @headings.find(heading) else return ""
  unicode.trim(@cells.get(position) else "")
}

fn read_row(db: State, row: Row) -> Details {
  if row.cells.size > row.headings.size {
    fail Mistake {
      problem: "it has more cells than there are headings. Look for a stray tab or quotation mark.",
    }
  }

  name = row.under("actor")
  (actor_id, _) = db.actors.find(it => it.name, unicode.name_key(name))
    else fail Mistake { problem: "nobody in the cast is called “{name}”." }
  Details {
    actor_id,
    wording: Wording.of(row.under("wording"))
      else fail Mistake { problem: "the wording has to be 1 to 2,000 characters." },
    seconds: Seconds.of(row.under("seconds").to_int() else 0)
      else fail Mistake { problem: "the seconds have to be a whole number from 1 to 3,600." },
    is_shouted: yes_or_no(row.under("shouted").lower_ascii())
      else fail Mistake { problem: "Shouted has to be yes, no or blank." },
    scene: Label.of(row.under("scene"))
      else fail Mistake { problem: "the scene is over 100 characters." },
    character: Label.of(row.under("character"))
      else fail Mistake { problem: "the character's name is over 100 characters." },
    direction: Direction.of(row.under("direction"))
      else fail Mistake { problem: "the direction is over 500 characters." },
  }
}

table yes_or_no(cell: Str) -> Bool? {
  "yes" or "y" or "true" or "x" => true
  "no" or "n" or "false" or ""  => false
  else                          => none
}
