import calls { Seen }
import test_tabs { css }
import server/scenarios { wait }
import ./helpers { Studio, as_actor, book, cast_actor, cut, revise, shouted, spoken, tick, write }
import ./main { play }
import ./script

with scenarios

test "a writer rewrites a line, and its history shows what each version changed" with test_tabs {
  play(() => {
    Studio { producer, writer, mara } = Studio()
    number = write(writer, spoken(mara, "Hold the north gate.", 10))
    tab = writer.open_tab("/script")
    tab.click("Hold the north gate.")
    tab.click("Edit")
    tab.type("Wording", "Hold the south gate.")
    tab.click("Save")
    expect tab.texts(css(".history del")) == ["north"]
      and tab.texts(css(".history ins")) == ["south"]

    revise(producer, number, shouted(cast_actor(producer, "Theo"), "Hold the south gate.", 15))
    tab.reload()
    expect tab.texts(css(".change"))
      == ["Actor: Mara → Theo", "Delivery: spoken → shouted", "Length: 10s → 15s"]
    expect tab.texts(css(".history small")).map(text => Text(text.cut_text(" · Mar").0))
      == ["Version 3 · Producer", "Version 2 · wren", "Version 1 · wren"]
  })
}

test "a line that's mostly rewritten is shown as from and to, on its page and on a list"
    with test_tabs {
  play(() => {
    Studio { producer, writer, mara } = Studio()
    today = book(producer, mara, 0m, 120)
    long = "Hello, dear friend. I never thought I would see you on this side of the river again."
    (was, now) = each(("Hello.", long), (long, "Run!"), ("Hello.\nSit.", "Hello.\nWho goes there?"))
    number = write(writer, spoken(mara, was, 10))
    if each(false, true) { _ = tick(producer, today, number) }
    revise(writer, number, spoken(mara, now, 10))
    list = as_actor(producer, mara, "mara").open_tab("/sessions/{today}")
    for tab in [list, writer.open_tab("/script/{number}")] {
      expect tab.texts(css(".was > *")) == ["From", was.replace("\n", " ")]
      expect tab.texts(css(".now > *")) == ["To", now.replace("\n", " ")]
      expect not tab.screen().contains("Paragraph")
    }
  })
}

test "a stray space isn't a new version" {
  play(() => {
    Studio { writer, mara, .. } = Studio()
    number = write(writer, spoken(mara, "Hello.", 10))
    revise(writer, number, spoken(mara, " Hello.\n", 10))
    expect writer.send(Server.history.of_line(number)).versions.size == 1
  })
}

test "one writer's rewrite doesn't replace another's until they say so" with test_tabs {
  play(() => {
    Studio { producer, writer, mara } = Studio()
    number = write(writer, spoken(mara, "Hello.", 10))
    tab = writer.open_tab("/script/{number}")
    tab.click("Edit")
    tab.type("Wording", "Good morning.")
    revise(producer, number, spoken(mara, "Good evening.", 10))
    tab.click("Save")
    expect tab.has_text(css("dialog"), "“Good evening.” while you were editing")
    expect writer.send(Server.history.of_line(number)).details.wording == "Good evening."

    tab.click("Keep mine")
    tab.click("Save")
    expect writer.send(Server.history.of_line(number)).details.wording == "Good morning."
  })
}

test "a line is cut and brought back, but not from a screen that's behind" with test_tabs {
  play(() => {
    Studio { writer, mara, .. } = Studio()
    first = spoken(mara, "Hello.", 10)
    number = write(writer, first)
    revise(writer, number, spoken(mara, "Goodbye.", 10))
    expect writer.send(Server.script.set_cut(number, Seen.of(first), true)) fails e
      and e.code == "changed_elsewhere"

    tab = writer.open_tab("/script/{number}")
    tab.click("Cut this line")
    expect tab.is_visible("Cut") and writer.send(Server.history.of_line(number)).status is :cut
    tab.click("Bring it back")
    expect writer.send(Server.history.of_line(number)).status is :to_record
  })
}

test "a cut line stays cut when it's rewritten" {
  play(() => {
    Studio { writer, mara, .. } = Studio()
    number = write(writer, spoken(mara, "Hello.", 10))
    cut(writer, number)
    revise(writer, number, spoken(mara, "Goodbye.", 10))
    line = writer.send(Server.history.of_line(number))
    expect line.status is :cut and line.details.wording == "Goodbye."
  })
}

test "a writer is warned before rewriting a recorded line, and sees when its retake is"
    with test_tabs {
  play(() => {
    Studio { producer, writer, mara } = Studio()
    _ = tick(producer, book(producer, mara, 0m, 5), write(writer, spoken(mara, "Hello.", 10)))
    wait(6m)
    tab = writer.open_tab("/script/1")
    expect tab.texts(css(".standing")) == ["Recorded"]
      and tab.texts(css(".takes .badge")) == ["Current"]
    tab.click("Edit")
    expect tab.has_text(css("dialog .alert"), "This line has been recorded.")
    tab.type("Wording", "Goodbye.")
    tab.click("Save")
    expect tab.has_text(css(".standing"), "Retake")
      and tab.is_visible("Won't fit in a booked session")
    expect tab.texts(css(".takes .wording")) == ["Hello."]
      and tab.texts(css(".takes .badge")) == ["Out of date"]

    later = book(producer, mara, 48h, 5)
    wait(3s)
    tab.click("Planned for Mar 3, 2027")
    expect tab.address() == "/sessions/{later}"
  })
}
