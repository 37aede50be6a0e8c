import calls { Seen }
import test_tabs { css }
import server/scenarios
import ./helpers { Studio, cast_actor, revise, shouted, spoken, write }
import ./main { play }
import ./script

with scenarios

test "a writer rewrites a line, and its history shows what each version changed" with test_tabs {
  play(() => {
    Studio { producer, writer, mara } = Studio()
    number = write(writer, spoken(mara, "Hold the north gate.", 10))
    tab = writer.open_tab("/script")
    tab.click("Hold the north gate.")
    tab.click("Edit")
    tab.type("Wording", "Hold the south gate.")
    tab.click("Save")
    expect tab.texts(css(".history del")) == ["north"]
      and tab.texts(css(".history ins")) == ["south"]

    revise(producer, number, shouted(cast_actor(producer, "Theo"), "Hold the south gate.", 15))
    tab.reload()
    expect tab.texts(css(".change"))
      == ["Actor: Mara → Theo", "Delivery: spoken → shouted", "Length: 10s → 15s"]
    expect tab.texts(css(".history small")).map(text => Text(text.cut_text(" · Mar").0))
      == ["Version 3 · Producer", "Version 2 · wren", "Version 1 · wren"]
  })
}

test "a stray space isn't a new version" {
  play(() => {
    Studio { writer, mara, .. } = Studio()
    number = write(writer, spoken(mara, "Hello.", 10))
    revise(writer, number, spoken(mara, " Hello.\n", 10))
    expect writer.send(Server.history.of_line(number)).versions.size == 1
  })
}

test "one writer's rewrite doesn't replace another's until they say so" with test_tabs {
  play(() => {
    Studio { producer, writer, mara } = Studio()
    number = write(writer, spoken(mara, "Hello.", 10))
    tab = writer.open_tab("/script/{number}")
    tab.click("Edit")
    tab.type("Wording", "Good morning.")
    revise(producer, number, spoken(mara, "Good evening.", 10))
    tab.click("Save")
    expect tab.has_text(css("dialog"), "“Good evening.” while you were editing")
    expect writer.send(Server.history.of_line(number)).details.wording == "Good evening."

    tab.click("Keep mine")
    tab.click("Save")
    expect writer.send(Server.history.of_line(number)).details.wording == "Good morning."
  })
}

test "a line is cut and brought back, but not from a screen that's behind" with test_tabs {
  play(() => {
    Studio { writer, mara, .. } = Studio()
    first = spoken(mara, "Hello.", 10)
    number = write(writer, first)
    revise(writer, number, spoken(mara, "Goodbye.", 10))
    expect writer.send(Server.script.set_cut(number, Seen.of(first), true)) fails e
      and e.code == "changed_elsewhere"

    tab = writer.open_tab("/script/{number}")
    tab.click("Cut this line")
    expect writer.send(Server.history.of_line(number)).is_cut
    tab.click("Bring it back")
    expect not writer.send(Server.history.of_line(number)).is_cut
  })
}
