import test_tabs { css }
import server/scenarios { TestClient }
import ./draft_plan { Choices }
import ./drafts
import ./helpers { Studio, bring_in, cast_actor, draft_of, line_of, revise, spoken, write }
import ./history
import ./main { play }
import ./script

with scenarios

const headings = "Actor\tWording\tSeconds\tShouted"

test "a writer pastes rows, with the columns in any order" with test_tabs {
  play(() => {
    Studio { writer, mara, .. } = Studio()
    tab = writer.open_tab("/script")
    tab.click("Paste from a spreadsheet")
    tab.type(
      "Cells",
      "Shouted\tScene\tnotes\tWORDING\tActor\tSeconds\tCharacter\tDirection\n"
        + "Yes\tInn\tdraft\tFire!\t mara \t12\tIsa\tPanicked\n\n"
        + "\tInn\t\t\"Two\nlines.\"\tMara\t30\n",
    )
    tab.click("Check them")
    expect tab.is_visible("Add 2 lines?")
    tab.click("Add them")
    expect tab.is_visible("Added 2 lines.")
      and tab.texts(css("td.delivery")) == ["Shouted", "Spoken"]
    expect writer.send(Server.history.of_line(1)).details == Details {
      actor_id: mara,
      wording: "Fire!",
      seconds: 12,
      is_shouted: true,
      scene: "Inn",
      character: "Isa",
      direction: "Panicked",
    }

    expect writer.send(Server.history.of_line(2)).details.wording == "Two\nlines."
  })
}

test "a mistake names its row, and nothing is added" {
  play(() => {
    writer = Studio().writer
    mistakes: List<(Text, Text)> = [
      ("Theo\tHi.\t5\tno", "nobody in the cast is called “Theo”."),
      ("Mara\t \t5\tno", "the wording has to be 1 to 2,000 characters."),
      ("Mara\tHi.\t2.5\tno", "the seconds have to be a whole number from 1 to 3,600."),
      ("Mara\tHi.\t5\tloudly", "Shouted has to be yes, no or blank."),
      (
        "Mara\tHi!\t5\t\tyes",
        "it has more cells than there are headings. Look for a stray tab or quotation mark.",
      ),
    ]

    for (row, problem) in mistakes {
      expect writer.send(Server.pasting.add("{headings}\nMara\tFine.\t5\tno\n{row}")) fails e
        and e.message == "Row 3: {problem} Nothing was added."
    }

    expect writer.send(
      Server.pasting.add(each("", "Actor\tWording\tSeconds\tShout\nMara\tHi!\t5\tyes"))
    ) fails e and e.message.starts_with("The first row needs the headings")
    expect writer.send(Server.history.of_line(1)) fails e and e.kind is :not_found
  })
}

test "Shouted can be written in several ways, and a row that stops short of it is spoken" {
  play(() => {
    writer = Studio().writer
    endings = ["\tY", "\tx", "\tTRUE", "\tn", "\tFalse", ""]
    rows = List.filled_by(6, i => "\nMara\tLine {i}.\t10{endings[i]}")
    expect writer.send(Server.pasting.add(headings + rows.join(""))).added == 6
    expect List.filled_by(6, i => writer.send(Server.history.of_line(i + 1)).details.is_shouted)
      == [true, true, true, false, false, false]
  })
}

test "a heading that isn't known is ignored, and so is a second one of the same name" {
  play(() => {
    Studio { writer, mara, .. } = Studio()
    _ = writer.send(Server.script.add(spoken(mara, "Hi.", 10), line_id: "A1"))
    first = writer.send(Server.history.of_line(1))
    cells = "Line ID\t{headings}\tWording\nA1\tMara\tHello.\t10\tno\tHey."
    expect writer.send(Server.pasting.add(cells)) == Counts { added: 1, known: 0 }
    second = writer.send(Server.history.of_line(2))
    expect second.details.wording == "Hello." and second.id is none
    expect writer.send(Server.history.of_line(1)) == first
  })
}

test "a label or a direction that's too long is named by its row, counting blank ones" {
  play(() => {
    writer = Studio().writer
    above = "{headings}\tScene\tCharacter\tDirection\nMara\tFine.\t10\tno\n\nMara\tHi.\t10\tno"
    (label, direction) = ("é".repeat(100), "é".repeat(500))
    mistakes: List<(Text, Text)> = [
      ("{label}é", "the scene is over 100 characters."),
      ("\t{label}é", "the character's name is over 100 characters."),
      ("\t\t{direction}é", "the direction is over 500 characters."),
    ]

    for (cells, problem) in mistakes {
      expect writer.send(Server.pasting.add("{above}\t{cells}")) fails e
        and e.message == "Row 4: {problem} Nothing was added."
      with_ids = "ID\t{above}\t{cells}"
        .replace("Mara\tFine", "A1\tMara\tFine")
        .replace("Mara\tHi", "A2\tMara\tHi")
      expect writer.send(Server.drafts.preview(with_ids, Choices {})) fails e
        and e.message == "Row 4: {problem} Nothing was changed."
    }

    expect writer.send(Server.pasting.add("{above}\t{label}\t{label}\t{direction}")).added == 2
  })
}

test "a paste takes a missing Scene column as blank, where a draft ignores it" {
  play(() => {
    Studio { writer, mara, .. } = Studio()
    at_gate = Details { ..spoken(mara, "Halt!", 10), scene: "Gate" }
    _ = write(writer, at_gate)
    expect writer.send(Server.pasting.add("{headings}\nMara\tHalt!\t10\tno")).added == 1
    _ = bring_in(writer, draft_of(["H1|Halt!|10"]))
    first = writer.send(Server.history.of_line(1))
    expect first.id == "H1" and first.details == at_gate
    expect writer.send(Server.history.of_line(2)).id is none
  })
}

test "current versions are paired first, even if another pairing would skip more" {
  play(() => {
    Studio { writer, mara, .. } = Studio()
    adding = Server.pasting.add("{headings}\nMara\tUgh!\t10\tno\nMara\tArgh!\t10\tno")
    expect writer.send(adding) == Counts { added: 2, known: 0 }
    revise(writer, 1, spoken(mara, "Argh!", 10))
    revise(writer, 2, spoken(mara, "Oof!", 10))
    expect writer.send(adding) == Counts { added: 1, known: 1 }
    expect writer.send(Server.history.of_line(3)).details.wording == "Ugh!"
    expect writer.send(adding) == Counts { added: 0, known: 2 }
  })
}

test "pasting a spreadsheet again adds only its new rows, even after a rewrite" {
  play(() => {
    Studio { writer, mara, .. } = Studio()
    cells = "{headings}\nMara\tOne.\t5\tno\nMara\tTwo.\t5\tno"
    expect writer.send(Server.pasting.add(cells)) == Counts { added: 2, known: 0 }
    revise(writer, 1, spoken(mara, "Uno.", 5))
    longer = "{cells}\nMara\tThree.\t5\tno"
    expect writer.send(Server.pasting.preview(longer)) == Counts { added: 1, known: 2 }
    expect writer.send(Server.pasting.add(longer)) == Counts { added: 1, known: 2 }
  })
}

test "a line that has been rewritten accounts for one row, and not one for each wording" {
  play(() => {
    Studio { writer, mara, .. } = Studio()
    revise(writer, write(writer, spoken(mara, "Ugh!", 10)), spoken(mara, "Argh!", 10))
    (ugh, argh) = ("\nMara\tUgh!\t10\tno", "\nMara\tArgh!\t10\tno")
    expect writer.send(Server.pasting.add(headings + ugh)) == Counts { added: 0, known: 1 }

    both = headings + each(ugh + argh, argh + ugh)
    expect writer.send(Server.pasting.add(both)) == Counts { added: 1, known: 1 }
    expect writer.send(Server.history.of_line(2)).details.wording == "Ugh!"
    expect writer.send(Server.pasting.add(both)) == Counts { added: 0, known: 2 }
  })
}

test "a line that has been recast accounts for its new actor's row, and not the old one's too" {
  play(() => {
    Studio { producer, writer, mara } = Studio()
    theo = cast_actor(producer, "Theo")
    revise(writer, write(writer, spoken(mara, "Halt!", 10)), spoken(theo, "Halt!", 10))
    cells = "{headings}\nMara\tHalt!\t10\tno\nTheo\tHalt!\t10\tno"
    expect writer.send(Server.pasting.add(cells)) == Counts { added: 1, known: 1 }
    expect writer.send(Server.history.of_line(2)).actor == "Mara"
  })
}

test "a spreadsheet that now says a line again, or shouts it too, gets the new line" {
  play(() => {
    writer = Studio().writer
    cells = "{headings}\nMara\tYes.\t5\tno"
    _ = writer.send(Server.pasting.add(cells))
    longer = "{cells}\nMara\tYes.\t5\t{each("no", "yes")}"
    expect writer.send(Server.pasting.add(longer)) == Counts { added: 1, known: 1 }
  })
}

test "a draft can't be added as a plain paste, which would lose its IDs and repeat its lines" {
  play(() => {
    writer = Studio().writer
    cells = "ID\t{headings}\nA1\tMara\tHi.\t5\tno"
    expect writer.send(Server.pasting.preview(cells)) fails e and e.message.contains("a draft")
    expect writer.send(Server.pasting.add(cells)) fails e and e.message.contains("a draft")
    expect writer.send(Server.history.of_line(1)) fails e and e.kind is :not_found
  })
}

// ## Generated pastes

// There are so few of these that most spreadsheets say something twice.
data Bark { is_yes: Bool, is_shouted: Bool, is_long: Bool, is_angry: Bool }

fn Bark.details(self, actor_id: Str) -> Details {
  Details {
    actor_id,
    wording: if @is_yes { "Yes." } else { "No." },
    seconds: if @is_long { 9 } else { 5 },
    is_shouted: @is_shouted,
    direction: if @is_angry { "Angry" } else { "" },
  }
}

fn paste(writer: TestClient, rows: [Details]) -> Int {
  cells = rows.map(it => "\nMara\t{it.wording}\t{it.seconds}\t{it.is_shouted}\t{it.direction}")
  writer.send(Server.pasting.add("{headings}\tDirection{cells.join("")}")).added
}

test "a spreadsheet that's pasted as it grows leaves the script with one line for each row" (
  rows: [(Bark, Bool); 6],
) {
  play(() => {
    Studio { writer, mara, .. } = Studio()
    early = rows.filter(((_, is_early)) => is_early).map(((bark, _)) => bark.details(mara))
    whole = rows.map(((bark, _)) => bark.details(mara))
    expect paste(writer, early) + paste(writer, whole) == whole.size
    expect paste(writer, early) + paste(writer, whole) == 0
    lines = List.filled_by(whole.size, i => writer.send(Server.history.of_line(i + 1)).details)
    for row in whole {
      expect lines.count(it => it == row) == whole.count(it => it == row)
    }
  })
}

// ## Pasting over lines that have been rewritten

// The last version of each line is the current one.
fn added_to(lines: [List<Details>], rows: [Details]) -> List<Details> {
  numbered = List.filled_by(lines.size, i => (i + 1, line_of(lines[i])))
  pairing.of_paste(Map.of(numbered, it => it), rows).waiting
}

fn sounds_like(a: Details, b: Details) -> Bool {
  (a.wording, a.is_shouted) == (b.wording, b.is_shouted)
}

// Tries every way to give each row a line of its own that has read like it.
fn have_own_lines(rows: [Details], lines: [List<Details>]) -> Bool {
  row = rows.first() else return true
  for i, versions in lines {
    is_like = versions.any(it => sounds_like(it, row))
    if is_like and have_own_lines(rows[1..], lines[..i] + lines[i + 1..]) { return true }
  }

  false
}

test "each row that's skipped has a line of its own, and current versions are paired first" (
  histories: [(Bark?, Bark?, Bark); 3],
  pasted: [Bark?; 6],
) {
  lines = histories.map(it => [it.0, it.1, some(it.2)].filter_map(bark => bark?.details("mara")))
  rows = pasted.filter_map(bark => bark?.details("mara"))
  added = added_to(lines, rows)
  var skipped = copy rows
  for row in added {
    _ = skipped.remove(skipped.find(row) else panic("it's one of the rows"))
  }

  expect have_own_lines(skipped, lines)
  for row in added {
    expect skipped.count(it => sounds_like(it, row))
      >= histories.count(it => sounds_like(it.2.details("mara"), row))
  }
}

test "of two rows that are like a line, the one that it has matched in every detail is skipped" {
  (plain, other) = (spoken("mara", "Ugh!", 10), spoken("mara", "Oof!", 10))
  (punched, falling) =
    (Details { ..plain, direction: "punched" }, Details { ..plain, direction: "falling" })
  versions = each([punched].list(), [punched, plain].list(), [punched, other].list())
  expect added_to([versions], [falling, punched]) == [falling]
}
