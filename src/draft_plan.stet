// Works out what a draft would do to the script. drafts.stet previews that, and saves it.
import unicode
import ./pairing { Pairing }
import ./saved/line { Details, Line, LineId, Reading }
import ./spreadsheet { Columns, DraftRow, PastedDraft }

// `accepted` has the IDs of the held rows that the writer has accepted, as the preview spells them.
pub data Choices { accepted: Set<Text> = Set(), is_whole_part: Bool = false }

// How a line is to be left.
pub data Target { id: LineId, details: Details, is_cut: Bool }

// The maps are by the lines' numbers, in that order.
pub data DraftPlan {
  targets: Map<Int, Target> = Map(),  // for just the lines that would be different
  held: Map<Int, Target> = Map(),     // what each row that needs accepting asks, accepted or not
  added: List<DraftRow> = [],
  unchanged: Int = 0,
}

// `script` has every line by its number, in that order.
pub fn plan(script: Map<Int, Line>, draft: PastedDraft, choices: Choices) -> DraftPlan {
  claim every number, target in result.targets {
    script.get(number) is some(line) and is_allowed(line, target, choices)
  }

  Pairing { row_for, waiting } = pairing.of_draft(script, draft)
  named = Set.of(draft.rows.map(row => row.details.actor_id))
  var found = DraftPlan { added: waiting }
  for number, line in script {
    if row_for.get(number) is some(row) {
      found.add_row(number, line, asked_of(line, row, draft.columns), choices)
    } else if choices.is_whole_part and not line.is_cut and named.has(line.actor_id()) {
      id = line.id else continue
      found.targets[number] = Target { id, details: line.current.details, is_cut: true }
    }
  }

  found
}

fn DraftPlan.add_row(edit self, number: Int, line: Line, asked: Target, choices: Choices) {
  as_it_is = Target { id: asked.id, details: line.current.details, is_cut: line.is_cut }
  is_held = undoes_work(line, asked.details.reading())
  target = if is_held and not choices.accepted.has(asked.id) { as_it_is } else { asked }
  if is_held { @held[number] = asked }
  if target != as_it_is or line.id is none {
    @targets[number] = target
  } else if not is_held {
    @unchanged += 1
  }
}

fn undoes_work(line: Line, asked: Reading) -> Bool {
  is_rewrite = asked != line.current.details.reading()
  line.is_cut or (is_rewrite and line.earlier.any(it => it.details.reading() == asked))
}

fn asked_of(line: Line, row: DraftRow, columns: Columns) -> Target {
  was = line.current.details
  var details = row.details
  if not columns.has_scene { details.scene = was.scene }
  if not columns.has_character { details.character = was.character }

  // A direction that was typed by hand keeps the space around it, which a cell loses.
  if not columns.has_direction or details.direction == unicode.trim(was.direction) {
    details.direction = was.direction
  }

  Target { id: line.id else row.id, details, is_cut: false }
}

// ## What the claims mean

// Whatever the draft says, a line keeps its ID, and it takes a choice of the writer's to cut it, to
// touch it while it's cut, or to put back how it once sounded.
pub spec fn is_allowed(line: Line, target: Target, choices: Choices) -> Bool {
  (was, now) = (line.current.details, target.details)
  is_revived = line.is_cut and (not target.is_cut or now != was)
  is_reverted = now.reading() != was.reading()
    and any revision in line.earlier { revision.details.reading() == now.reading() }
  (line.id is none or line.id == target.id)
    and (now == was or not target.is_cut)
    and (if target.is_cut and not line.is_cut { choices.is_whole_part and line.id is not none })
    and (if is_revived or is_reverted { choices.accepted.has(target.id) })
}
