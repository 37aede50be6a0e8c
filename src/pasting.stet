// A plain paste, which has no IDs. It adds the rows that the script doesn't have yet.
import server/backend { Tx, User }
import ./access
import ./pairing
import ./saved/line { Details }
import ./script
import ./spreadsheet
import ./state { State }

// `known` counts the rows that are skipped because the script already has them.
pub data Counts { added: Int, known: Int }

// Says what `add` would do, since a line can only be cut afterward, and not removed.
export query preview(user: User, db: State, cells: Text) -> Counts {
  access.permit(user.role, :write_script)
  rows = spreadsheet.read_paste(db, cells)
  added = to_add(db, user, rows).size
  Counts { added, known: rows.size - added }
}

export mutation add(user: User, edit db: State, edit tx: Tx, cells: Text) -> Counts {
  access.permit(tx.role, :write_script)
  rows = spreadsheet.read_paste(db, cells)
  new_rows = to_add(db, user, rows)
  for details in new_rows {
    // Each line is as it was, or else it's new and belongs to its actor.
    invariant every number: Int {
      if (old db).lines.row(number) is some(was) {
        db.lines.row(number) == was
      } else if db.lines.row(number) is some(row) {
        state.is_owned_by_its_actor(row)
      }
    }

    _ = script.append(edit db, tx.user_id, tx.now, details)
  }

  Counts { added: new_rows.size, known: rows.size - new_rows.size }
}

fn to_add(db: State, user: User, rows: [Details]) -> List<Details> {
  new_rows = pairing.of_paste(access.script(db, user), rows).waiting
  script.check_room(db, new_rows.size, new_rows.sum(it => it.saved_bytes()))
  new_rows
}
