import ./helpers { line_of, spoken }

fn says(wording: Str, scene: Str = "") -> Details {
  Details { ..spoken("mara", wording, 10), scene }
}

// The rows' IDs are R1, R2 and so on.
fn planned(
  lines: [Line],
  rows: [Details],
  has_scene: Bool = true,
  choices: Choices = Choices {},
) -> DraftPlan {
  numbered = List.filled_by(lines.size, i => (i + 1, lines[i]))
  draft = PastedDraft {
    rows: List.filled_by(rows.size, i => DraftRow { id: "R{i + 1}", details: rows[i] }),
    columns: Columns { has_scene, has_character: false, has_direction: true },
  }

  plan(Map.of(numbered, it => it), draft, choices)
}

fn ids_given(found: DraftPlan) -> List<Text> {
  found.targets.map((number, it) => "{number} {it.id}")
}

test "a match with a current version goes before an earlier row's match with an old one" {
  found = planned([line_of([says("Old."), says("New.")])], [says("Old."), says("New.")])
  expect ids_given(found) == ["1 R2"] and found.added.map(it => it.id) == ["R1"]
}

test "a match with a current version goes before a lower line's old one" {
  lines = [line_of([says("Ugh!"), says("Oof!")]), line_of([says("Ugh!")])]
  expect ids_given(planned(lines, [says("Ugh!")])) == ["2 R1"]
  expect ids_given(planned(lines, [says("Ugh!"), says("Ugh!")])) == ["1 R2", "2 R1"]
}

test "a line is taken over once, however many of its versions match" {
  line = line_of([says("One."), says("Two."), says("One."), says("Three.")])
  found = planned([line], [says("Two."), says("One."), says("One.")])
  expect ids_given(found) == ["1 R1"] and found.added.size == 2
}

test "a line that has an ID is never taken over" {
  found = planned([line_of([says("Ugh!")], id: "A1")], [says("Ugh!")])
  expect found.targets.is_empty() and found.added.size == 1
}

test "a blank scene has to match, but a missing column doesn't" {
  lines = [line_of([says("Ugh!", scene: "Cave")])]
  expect planned(lines, [says("Ugh!")]).added.size == 1
  expect planned(lines, [says("Ugh!")], has_scene: false).targets.values()
    == [Target { id: "R1", details: says("Ugh!", scene: "Cave"), is_cut: false }]
}

test "a cut line is taken over in its turn, and stays cut unless its row is accepted" {
  lines = [line_of([says("Ugh!")], is_cut: true), line_of([says("Ugh!")])]
  is_accepted = each(false, true)
  accepted: List<Text> = if is_accepted { ["R2"] } else { ["R1"] }
  choices = Choices { accepted: Set.of(accepted) }
  found = planned(lines, [says("Ugh!"), says("Ugh!")], choices: choices)
  expect found.held.keys() == [1] and ids_given(found) == ["1 R2", "2 R1"]
  expect found.targets[1].is_cut != is_accepted
}

test "current versions go first, then lines that aren't cut, and then the lowest number" {
  rewritten = [says("Ugh!"), says("Oof!")]
  lines = [
    line_of(rewritten, is_cut: true),
    line_of(rewritten),
    line_of([says("Ugh!")], is_cut: true),
    line_of([says("Ugh!")], is_cut: true),
    line_of(rewritten),
  ]

  expect ids_given(planned(lines, [says("Ugh!"); 5])) == ["1 R5", "2 R3", "3 R1", "4 R2", "5 R4"]
}

test "a row is held only if it changes what's heard, back to how it once was" {
  line = line_of([says("One."), says("Two."), says("Two.", scene: "Cave")], id: "r1")
  expect planned([line], [Details { ..says("One.", scene: "Inn"), seconds: 5 }]).held.size == 1
  fresh = each(says("Two."), says("Three."), Details { ..says("One."), is_shouted: true })
  found = planned([line], [fresh])
  expect found.held.is_empty() and found.targets[1].details == fresh
}

test "space around a direction that was typed by hand isn't a change" {
  line = line_of([Details { ..says("Hi."), direction: "Softly " }], id: "R1")
  expect planned([line], [Details { ..says("Hi."), direction: "Softly" }])
    == DraftPlan { unchanged: 1 }
}

test "a whole part cuts only its actors' lines that have an ID and no row" {
  lines = [
    line_of([says("Kept.")], id: "R1"),
    line_of([says("Dropped.")], id: "A2"),
    line_of([says("No ID.")]),
    line_of([says("Gone.")], id: "A4", is_cut: true),
    line_of([says("Recast."), spoken("theo", "Recast.", 10)], id: "A5"),
  ]

  choices = Choices { is_whole_part: true }
  expect planned(lines, [says("Kept.")]) == DraftPlan { unchanged: 1 }
  expect planned(lines, [], choices: choices) == DraftPlan {}
  expect planned(lines, [says("Kept.")], choices: choices).targets.values()
    == [Target { id: "A2", details: says("Dropped."), is_cut: true }]
}

// ## Lines that only their directions tell apart

table Manner | direction: Str {
  punched    | "punched"
  falling    | "falling"
  plain      | ""
}

// `place` orders the draft's rows, and is none if the draft leaves this line out.
data Grunt { manner: Manner, is_cut: Bool, has_space: Bool, place: u8? }

fn directed(direction: Str) -> Details { Details { ..says("Ugh!"), direction } }

// Otherwise a recording would end up under an ID that the game uses for something else.
test "a row never gets a line of another direction while the script has one of its own" (
  grunts: [Grunt; 6],
  kicks: [u8; 2],
  are_rewritten: Bool,
) {
  lines = grunts.map(it => {
    first = directed(if it.has_space { " {it.manner.direction} " } else { it.manner.direction })
    line_of(if are_rewritten { [first, says("Oof!")] } else { [first] }, is_cut: it.is_cut)
  })

  listed = grunts.filter_map(it => (try it.place, directed(it.manner.direction)))
  rows = (kicks.map(place => (place, directed("kicked"))) + listed).sorted_by(it => it.0)
  found = planned(lines, rows.map(it => it.1))
  for i, (_, row) in rows {
    if row.direction == "kicked" { continue }
    taken = found.targets.keys().filter(number => found.targets[number].id == "R{i + 1}")
    expect taken.map(number => Text(grunts[number - 1].manner.direction)) == [row.direction]
  }
}

test "a current version of another direction goes before an earlier one of the row's own" {
  lines = [line_of([directed("falling"), says("Oof!")]), line_of([directed("punched")])]
  expect ids_given(planned(lines, [directed("falling")])) == ["2 R1"]
}
