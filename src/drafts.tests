import server/scenarios { TestClient, wait }
import ../share/status { Status }
import ./draft_preview { Entry }
import ./helpers {
  Studio, as_actor, book, bring_in, cast_actor, cut, draft_of, not_needed, revise, spoken, tick,
  write,
}
import ./history
import ./main { play }
import ./run_sheet
import ./saved/line { Details }
import ./ticks
import ./pasting

with scenarios

// A line's ID, wording, status and number of versions.
fn summary(reader: TestClient, number: Int) -> (Text, Text, Status, Int) {
  line = reader.send(Server.history.of_line(number))
  (line.id else "", line.details.wording, line.status, line.versions.size)
}

fn ids(entries: [Entry]) -> List<Text> { entries.map(it => it.id) }

test "a draft updates the lines that it knows, adds the rest, and has nothing to do a second time" {
  play(() => {
    studio = Studio()
    Studio { producer, writer, .. } = studio
    today = studio.four_lines()
    cells = draft_of(
      [
        "a1|Go south.|10", "A2|Wait.|10||Softly", "A3|Run now!|20|yes", "A4|Hello.|10",
        "A5|Goodbye.|10",
      ],
      more: "Direction",
    )

    Preview { changes, fits, .. } =
      bring_in(if each(true, false) { writer } else { producer }, cells)
    expect (ids(changes.added), ids(changes.changed), changes.unchanged)
      == (["A5"], ["A1", "A2", "A3"], 1)
    expect changes.changed.map(it => it.becomes_outstanding) == [true, false, true]
    expect fits == [Fit { actor: "Mara", before: 0, after: 1 }]

    expect summary(writer, 1) == ("A1", "Go south.", :retake, 2)
    expect producer.send(Server.ticks.question(today, 1)) is not none
    expect summary(writer, 2) == ("A2", "Wait.", :recorded, 2)
    expect summary(writer, 3) == ("A3", "Run now!", :retake, 2)
    expect writer.send(Server.history.of_line(3)).planned_for is none
    expect summary(writer, 4) == ("A4", "Hello.", :to_record, 1)
    expect summary(writer, 5) == ("A5", "Goodbye.", :to_record, 1)
    expect bring_in(writer, cells).changes == Changes { unchanged: 5 }
  })
}

test "an old draft's rows are held back until each is accepted" {
  play(() => {
    studio = Studio()
    Studio { producer, writer, mara } = studio
    today = studio.four_lines()
    cut(writer, 2)
    revise(writer, 4, spoken(mara, "Hi.", 10))
    _ = tick(producer, today, 4)
    cells = draft_of(["A1|Go north.|10", "A2|Wait here.|10", "A3|Run!|20|yes", "A4|Hello.|10"])
    untouched = bring_in(writer, cells).changes
    expect ids(untouched.held) == ["A2", "A4"] and untouched.changed == []

    changes = bring_in(writer, cells, choices: Choices { accepted: Set.of([Text("A4")]) }).changes
    expect changes.changed.map(it => (it.number, it.becomes_outstanding)) == [(some(4), true)]
    expect changes.held.map(it => it.is_accepted) == [false, true]
    expect summary(writer, 4) == ("A4", "Hello.", :retake, 3)
    expect summary(writer, 2) == ("A2", "Wait.", :cut, 1)

    _ = bring_in(writer, cells, choices: Choices { accepted: Set.of([Text("A2")]) })
    expect summary(writer, 2) == ("A2", "Wait here.", :retake, 2)
  })
}

test "a whole part cuts the lines that it leaves out, which a later session only finds in a search" {
  play(() => {
    studio = Studio()
    Studio { producer, writer, mara } = studio
    today = studio.four_lines()
    _ = write(writer, spoken(mara, "Five.", 10))
    _ = writer.send(
      Server.script.add(spoken(cast_actor(producer, "Theo"), "Six.", 10), line_id: "T1")
    )
    cells = draft_of(["A1|Go north.|10", "A2|Wait.|10"])
    expect bring_in(writer, cells).changes == Changes { unchanged: 2 }
    expect ids(bring_in(writer, cells, choices: Choices { is_whole_part: true }).changes.cut)
      == ["A3", "A4"]
    expect [1, 2, 3, 4, 5, 6].filter(number => summary(writer, number).2 is :cut) == [3, 4]
    expect producer.send(Server.run_sheet.of_session(today)).summary.shouting.recorded == 20
    expect not_needed(producer, today) == [(4, "Hello.")]

    later = book(producer, mara, 25h, 120)
    wait(25h + 1m)
    expect not_needed(producer, later) == []
    expect not_needed(producer, later, each("Hello", "a4")) == [(4, "Hello.")]
  })
}

test "a whole part also cuts the lines of an actor who is only given one" {
  play(() => {
    Studio { producer, writer, mara } = Studio()
    theo = cast_actor(producer, "Theo")
    for (id, actor_id) in [("M1", copy mara), ("M2", mara), ("T1", theo)] {
      _ = writer.send(Server.script.add(spoken(actor_id, "Hi.", 10), line_id: id))
    }

    cells = draft_of(["M1|Hi.|10"]) + "\nTheo\tM2\tHi.\t10"
    changes = bring_in(writer, cells, choices: Choices { is_whole_part: true }).changes
    expect (ids(changes.changed), ids(changes.cut), changes.unchanged) == (["M2"], ["T1"], 1)
    expect writer.send(Server.history.of_line(2)).actor == "Theo" and summary(writer, 3).2 is :cut
  })
}

test "a draft gives its IDs to the lines that have none" {
  play(() => {
    Studio { producer, writer, mara } = Studio()
    for wording in ["Ugh!", "Ugh!", "Go north."] {
      _ = write(writer, Details { ..spoken(mara, wording, 10), scene: "Cave" })
    }

    _ = tick(producer, book(producer, mara, 0m, 120), 1)
    revise(writer, 3, Details { ..spoken(mara, "Go south.", 10), scene: "Cave" })
    rows: List<Text> = [
      "U1|Ugh!|10||Cave",
      "U2|Ugh!|10||Cave",
      "U3|Ugh!|10||Cave",
      "G1|Go north.|10||Cave",
    ]
    changes = bring_in(writer, draft_of(rows, more: "Scene")).changes
    expect (ids(changes.given_id), ids(changes.held), changes.unchanged)
      == (["U1", "U2", "G1"], ["G1"], 0)
    expect summary(writer, 1) == ("U1", "Ugh!", :recorded, 1)
    expect summary(writer, 2) == ("U2", "Ugh!", :to_record, 1)
    expect summary(writer, 3) == ("G1", "Go south.", :to_record, 2)
    expect summary(writer, 4) == ("U3", "Ugh!", :to_record, 1)

    _ = writer.send(
      Server.pasting.add("Actor\tWording\tSeconds\tShouted\tScene\nMara\tUgh!\t10\t\tBridge")
    )
    expect summary(writer, 5) == ("", "Ugh!", :to_record, 1)
  })
}

test "a new ID goes to a line that isn't cut before one that is" {
  play(() => {
    Studio { writer, mara, .. } = Studio()
    for _ in 0..2 { _ = write(writer, spoken(mara, "Ugh!", 10)) }
    cut(writer, 1)
    if each(true, false) {
      expect bring_in(writer, draft_of(["U1|Ugh!|10"])).changes.held == []
      expect summary(writer, 1) == ("", "Ugh!", :cut, 1)
    } else {
      expect ids(bring_in(writer, draft_of(["U1|Ugh!|10", "U2|Ugh!|10"])).changes.held) == ["U2"]
      expect summary(writer, 1) == ("U2", "Ugh!", :cut, 1)
    }

    expect summary(writer, 2) == ("U1", "Ugh!", :to_record, 1)
  })
}

// Lines 1 and 2 both say "Ugh!", and the first is recorded.
fn two_grunts(studio: Studio) {
  for direction in ["punched", "falling"] {
    _ = write(studio.writer, Details { ..spoken(studio.mara, "Ugh!", 10), direction })
  }

  _ = tick(studio.producer, book(studio.producer, studio.mara, 0m, 120), 1)
}

test "a new ID goes to the line that has its direction, so the right one counts as recorded" {
  play(() => {
    studio = Studio()
    two_grunts(studio)
    (id, direction, versions) = each(("FALL", "falling", 1), ("KICK", "kicked", 2))
    rows: List<Text> = ["{id}|Ugh!|10||{direction}", "PUNCH|Ugh!|10||punched"]
    changes = bring_in(studio.writer, draft_of(rows, more: "Direction")).changes
    expect changes.given_id.size == 2 and changes.changed.size == versions - 1
    expect summary(studio.writer, 1) == ("PUNCH", "Ugh!", :recorded, 1)
    expect summary(studio.writer, 2) == (id, "Ugh!", :to_record, versions)
    expect studio.writer.send(Server.history.of_line(2)).details.direction == direction
  })
}

test "with no Direction column, the first row takes the first line" {
  play(() => {
    studio = Studio()
    two_grunts(studio)
    _ = bring_in(studio.writer, draft_of(["FALL|Ugh!|10", "PUNCH|Ugh!|10"]))
    expect summary(studio.writer, 1) == ("FALL", "Ugh!", :recorded, 1)
    expect summary(studio.writer, 2) == ("PUNCH", "Ugh!", :to_record, 1)
  })
}

test "a cut line that has a row's direction gets its ID before a line that has another" {
  play(() => {
    studio = Studio()
    two_grunts(studio)
    cut(studio.writer, 2)
    changes =
      bring_in(studio.writer, draft_of(["FALL|Ugh!|10||falling"], more: "Direction")).changes
    expect ids(changes.held) == ["FALL"]
    expect summary(studio.writer, 1) == ("", "Ugh!", :recorded, 1)
    expect summary(studio.writer, 2) == ("FALL", "Ugh!", :cut, 1)
  })
}

test "a missing column leaves a detail alone, and a blank cell clears it" {
  play(() => {
    studio = Studio()
    _ = studio.four_lines()
    in_harbor = Details { ..spoken(studio.mara, "Go north.", 10), scene: "Harbor" }
    revise(studio.writer, 1, Details { ..in_harbor, direction: "Flat" })
    changes = bring_in(studio.writer, draft_of(["A1|Go north.|10||"], more: "Direction")).changes
    expect changes.changed.map(it => it.notes) == [["Direction: Flat → none"]]
    line = studio.writer.send(Server.history.of_line(1))
    expect line.details == in_harbor and line.status is :recorded
  })
}

test "a blank, invalid or repeated ID refuses the draft and names its row" {
  play(() => {
    studio = Studio()
    _ = studio.four_lines()
    id = each("a1", "", "A 1", "a".repeat(65))
    cells = draft_of(["A1|Go south.|10", "A5|Goodbye.|10", "{id}|Hi.|10"])
    problem = if id == "a1" { "Row 4: row 2 already has the ID" } else { "Row 4: the ID has to be" }
    expect studio.writer.send(Server.drafts.preview(cells, Choices {})) fails e
      and e.message.starts_with(problem)
    expect studio.writer.send(Server.drafts.confirm(cells, Choices {}, Seen.of(""))) fails e
      and e.message.starts_with(problem)
    expect summary(studio.writer, 1).1 == "Go north."
    expect summary(studio.writer, 5) fails e and e.kind is :not_found
  })
}

test "an actor can neither preview nor confirm a draft" {
  play(() => {
    Studio { producer, writer, mara } = Studio()
    (actor, cells) = (as_actor(producer, mara, "mara"), draft_of(["A1|Hi.|10"]))
    seen = Seen.of(writer.send(Server.drafts.preview(cells, Choices {})).fingerprint)
    expect actor.send(Server.drafts.preview(cells, Choices {})) fails e and e.kind is :forbidden
    expect actor.send(Server.drafts.confirm(cells, Choices {}, seen)) fails e
      and e.kind is :forbidden
  })
}
