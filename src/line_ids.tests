// The IDs that the game gives its lines.
import calls { Edit }
import test_tabs { css }
import server/scenarios
import ./helpers { Studio, as_actor, cast_actor, cut, revise, set_id, shouted, spoken }
import ./history
import ./main { play }
import ./run_sheet
import ./saved/line { LineId }
import ./script

with scenarios

test "an ID is 1 to 64 ASCII letters, digits, underscores, hyphens and periods" {
  expect LineId.of(each("a", "Zz_09-x.y", "a".repeat(64))) is not none
  expect LineId.of(each("", "A 1", "é", "a/b", "a\n", "a".repeat(65))) is none
}

test "a writer enters an ID with a line, and the next line doesn't keep it" with test_tabs {
  play(() => {
    writer = Studio().writer
    tab = writer.open_tab("/script")
    tab.click("Add lines")
    tab.type(css("form select"), "Mara")
    for id in ["Isa_01", "", "ISA_01"] {
      expect tab.value("ID") == ""
      tab.type("Wording", "Hello.")
      tab.type("Seconds in the booth", "5")
      tab.type("ID", id)
      tab.click("Add this line")
    }

    expect tab.is_visible("Line 1 already has that ID.")
    expect writer.send(Server.history.of_line(1)).id == "Isa_01"
    expect writer.send(Server.history.of_line(2)).id is none
    expect writer.send(Server.history.of_line(3)) fails e and e.kind is :not_found
  })
}

test "an ID is changed, cleared and given again, and the line stays recorded" with test_tabs {
  play(() => {
    studio = Studio()
    _ = studio.four_lines()
    tab = studio.writer.open_tab("/script/1")
    expect tab.texts(css(".line-id")) == ["A1"]
    for (button, id) in [("Change ID", "a1"), ("Change ID", ""), ("Give it an ID", "B1")] {
      tab.click(button)
      tab.type("ID", id)
      tab.click("Save")
      expect tab.texts(css(".line-id")).join("") == id
      expect tab.texts(css(".standing")) == ["Recorded"] and tab.count(css(".history li")) == 1
    }

    tab.click("Change ID")
    tab.type("ID", "A 1")
    tab.click("Save")
    expect tab.has_text(css(".field-error"), "no accents or spaces")
    tab.type("ID", "a2")
    tab.click("Save")
    expect tab.has_text(css("dialog"), "Line 2 already has that ID.")
    expect studio.writer.send(Server.history.of_line(1)).id == "B1"
  })
}

test "another line's ID is refused, even once that line is cut" {
  play(() => {
    studio = Studio()
    _ = studio.four_lines()
    if each(false, true) { cut(studio.writer, 3) }
    expect set_id(studio.writer, 4, "a3") fails e and e.message == "Line 3 already has that ID."
    expect studio.writer.send(
      Server.script.add(spoken(studio.mara, "Hi.", 5), line_id: "a3")
    ) fails e and e.message == "Line 3 already has that ID."
    expect studio.writer.send(Server.history.of_line(4)).id == "A4"
  })
}

test "a screen that's behind doesn't replace a newer ID" {
  play(() => {
    studio = Studio()
    _ = studio.four_lines()
    set_id(studio.producer, 1, "B1")
    expect studio.writer.send(Server.script.set_id(1, Edit<LineId?>.of("A1", "C1"))) fails e
      and e.code == "changed_elsewhere"
  })
}

test "the script and an actor's list show IDs, and both searches find them" with test_tabs {
  play(() => {
    studio = Studio()
    Studio { producer, writer, mara } = studio
    today = studio.four_lines()
    set_id(writer, 1, "B1")
    list = as_actor(producer, mara, "mara").open_tab("/sessions/{today}")
    expect list.texts(css(".line-id")) == ["B1", "A2", "A4", "A3"]
    expect list.texts(css(".ticked .line-id")) == ["B1", "A2", "A3"]
    expect writer.open_tab("/script").texts(css("td .line-id")) == ["B1", "A2", "A3", "A4"]
    expect writer.open_tab("/script?search=b1").texts(css("td .wording")) == ["Go north."]

    revise(writer, 3, shouted(mara, "Too loud!", 20))
    cut(writer, 4)
    booth = producer.open_tab("/sessions/{today}")
    booth.click("Tick a line that isn't on this list")
    for (search, expected) in [("a3", "A3"), ("a4", "A4")] {
      booth.type("Find a line", search)
      expect booth.texts(css(".others .line-id")) == [expected]
    }
  })
}

test "an actor isn't shown the ID of a line that has gone to someone else" {
  play(() => {
    studio = Studio()
    Studio { producer, writer, mara } = studio
    listing = Server.run_sheet.of_session(studio.four_lines())
    revise(writer, 1, spoken(cast_actor(producer, "Theo"), "Go north.", 10))
    set_id(writer, 1, "king_dies")
    cut(writer, 2)
    expect producer.send(listing).superseded.map(it => it.id else "") == ["king_dies", "A2"]
    expect as_actor(producer, mara, "mara").send(listing).superseded.map(it => it.id else "")
      == ["", "A2"]
  })
}
