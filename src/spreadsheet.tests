import ./helpers { spoken }
import ./saved/actor { Actor, Profile }

const headings = "Actor\tWording\tSeconds\tShouted"

fn cast_of_one() -> State {
  var db = State {}
  db.actors.insert("mara", Actor { profile: Profile { name: "Mara", shouting_limit: 30 } })
  db
}

test "a quotation that runs over several rows isn't made into one line" {
  rows = "Mara\t\"It was dark.\t5\tno\nMara\tHelp!\t6\tyes\nMara\tThen it ended.\"\t7\tno"
  expect wordings_in(rows) == ["\"It was dark.", "Help!", "Then it ended.\""]
}

test "a quotation in one row doesn't break up another's cell of several lines" {
  rows = "Mara\t\"Two\nlines.\"\t5\tno\nMara\t\"Go,\" he said.\t6\tno"
  expect wordings_in(rows) == ["Two\nlines.", "\"Go,\" he said."]
}

test "quotation marks that join the end of a row to the start of the next are refused" {
  (heading, note) = each(("\"Note", "none"), ("Note", "\"none"), ("\"Note", "\"none"))
  rows = "One.\"\tMara\t5\tno\tnone\nTwo.\tMara\t5\tno\t{note}\nThree.\"\tMara\t5\tno\tnone"
  expect read_paste(cast_of_one(), "Wording\tActor\tSeconds\tShouted\t{heading}\n{rows}") fails e
    and e.message.contains("quotation mark")
}

fn wordings_in(rows: Str) -> List<Text> {
  read_paste(cast_of_one(), "{headings}\n{rows}").map(it => it.wording)
}

test "a draft's rows have IDs, and it says which optional columns it has" {
  draft = read_draft(cast_of_one(), "{headings}\t id \tDirection\nMara\tHi.\t5\tno\t a.1 \n\t\t\n")
  expect draft == PastedDraft {
    rows: [DraftRow { id: "a.1", details: spoken("mara", "Hi.", 5) }],
    columns: Columns { has_scene: false, has_character: false, has_direction: true },
  }

  expect read_draft(cast_of_one(), "{headings}\nMara\tHi.\t5\tno") fails e
    and e.message == "A draft's first row needs the heading ID."
}

// ## Generated spreadsheets

// A spreadsheet may put quotation marks around a cell only if it has several lines.
table Prose | copied: Str {
  plain     | "Go."
  opens     | "\"Go."
  closes    | "Go.\""
  quotes    | "\"Go,\" he said."
  wraps     | "\"Go\non.\""
}

data ProseRow { wording: Prose, note: Prose, seconds: Seconds, is_shouted: Bool }

test "each row of a spreadsheet is a line of its own, or else they're all refused" (
  rows: [ProseRow; 3],
  note_heading: Prose,
  turn: u8,
) {
  var table: List<List<Text>> = [["Wording", "Actor", "Seconds", "Shouted", note_heading.copied]]
  for row in rows {
    table.push([row.wording.copied, "Mara", "{row.seconds}", "{row.is_shouted}", row.note.copied])
  }

  first = Int(turn) % 5
  cells = table.map(row => (row[first..] + row[..first]).join("\t")).join("\n")
  lines = read_paste(cast_of_one(), cells) catch _ {
    // A row that ends by opening a quotation which the next one closes looks just like one cell.
    expect cells.contains("{Prose.opens.copied}\n{Prose.closes.copied}")
    return
  }

  expect lines.map(it => (it.seconds, it.is_shouted)) == rows.map(it => (it.seconds, it.is_shouted))
  expect lines.map(it => it.wording.replace("\"", ""))
    == rows.map(it => it.wording.copied.replace("\"", ""))
}
