// A plain paste, which has no IDs. It adds the rows that the script doesn't have yet.
import server/backend { Tx, User }
import ./access
import ./pairing { Pairing }
import ./saved/line { Details, Line, Reading }
import ./script
import ./spreadsheet
import ./state { State }

// `known` counts the rows that are skipped because the script already has them.
pub data Counts { added: Int, known: Int }

// Says what `add` would do, since a line can only be cut afterward, and not removed.
export query preview(user: User, db: State, cells: Text) -> Counts {
  access.permit(user.role, :write_script)
  rows = spreadsheet.read_paste(db, cells)
  added = to_add(db, user, rows).size
  Counts { added, known: rows.size - added }
}

export mutation add(user: User, edit db: State, edit tx: Tx, cells: Text) -> Counts {
  access.permit(tx.role, :write_script)
  rows = spreadsheet.read_paste(db, cells)
  new_rows = to_add(db, user, rows)
  for details in new_rows {
    // Each line is as it was, or else it's new and belongs to its actor.
    invariant every number: Int {
      if (old db).lines.row(number) is some(was) {
        db.lines.row(number) == was
      } else if db.lines.row(number) is some(row) {
        state.is_owned_by_its_actor(row)
      }
    }

    _ = script.append(edit db, tx.user_id, tx.now, details)
  }

  Counts { added: new_rows.size, known: rows.size - new_rows.size }
}

fn to_add(db: State, user: User, rows: [Details]) -> List<Details> {
  new_rows = only_new(access.script(db, user), rows)
  script.check_room(db, new_rows.size, new_rows.sum(it => it.size()))
  new_rows
}

// A script says some things many times, so a line accounts for just one of the rows that are like
// it. Rows that match in every detail go first, so that it's the new ones that are left.
fn only_new(lines: Map<Int, Line>, rows: [Details]) -> List<Details> {
  var found = Pairing<Details> { waiting: rows }
  found.pair_by(lines, row => row, line => [line.current.details])
  found.pair_by(lines, row => row, earlier_like_current)
  found.pair_by(lines, identity, line => [identity(line.current.details)])

  // Earlier versions count too, so that an old sheet doesn't bring back what was rewritten.
  found.pair_by(lines, row => row, line => line.earlier.map(it => it.details))
  found.pair_by(lines, identity, line => line.earlier.map(it => identity(it.details)))
  found.waiting
}

// The line's earlier versions that differ from its current one only in direction or estimate.
fn earlier_like_current(line: Line) -> List<Details> {
  now = identity(line.current.details)
  line.earlier.map(it => it.details).filter(it => identity(it) == now)
}

data Identity { reading: Reading, scene: Text, character: Text }

fn identity(line: Details) -> Identity {
  Identity { reading: line.reading(), scene: line.scene, character: line.character }
}
