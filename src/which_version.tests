// The question that the page asks before it ticks a line that has changed lately.
import test_tabs { BrowserTab, css }
import server/scenarios { wait }
import ./helpers { Studio, book, press, recorded_wordings, revise, shouted, spoken, tick, write }
import ./history
import ./main { play }
import ./saved/line { Details }

with scenarios, test_tabs

fn offered(tab: BrowserTab) -> List<Text> { tab.texts(css("dialog .choice")) }

fn choose(tab: BrowserTab, words: Str) { tab.click(css("dialog .choice", showing: words)) }

test "a rewritten line asks at every press, however long ago, and after a reload" {
  set_time_limit(120s)
  play(() => {
    Studio { producer, writer, mara } = Studio()
    for wording in ["One.", "Two.", "Go north."] { _ = write(writer, spoken(mara, wording, 10)) }
    today = book(producer, mara, 0m, 120)
    tab = producer.open_tab("/sessions/{today}")
    revise(writer, 3, spoken(mara, "Go south.", 10))
    wait(11m)
    reloads = each(false, true)
    if reloads { tab.reload() }
    press(tab, "Line 1 recorded")
    expect offered(tab) == [] and recorded_wordings(producer, today) == ["One."]

    for is_canceled in [true, false] {
      if reloads { tab.reload() }
      press(tab, "Line 3 recorded")
      expect offered(tab) == ["Go north. Spoken", "Go south. Spoken Current"]
      if is_canceled { tab.click("Cancel") }
      expect recorded_wordings(producer, today) == ["One."]
    }

    choose(tab, "Go north.")
    expect tab.texts(css(".superseded .read")) == ["Go north."]
    expect tab.texts(css(".talk:not(.ticked) .read")) == ["Two.", "Go south."]

    if reloads { tab.reload() }
    press(tab, "Line 3 recorded")
    expect offered(tab) == ["Go south. Spoken Current"]
    expect recorded_wordings(producer, today) == ["One.", "Go north."]
    choose(tab, "Go south.")
    expect offered(tab) == [] and tab.texts(css(".ticked .read")) == ["One.", "Go south."]
  })
}

test "only a change that can be heard, from the day before the session on, is asked about" {
  play(() => {
    Studio { producer, writer, mara } = Studio()
    for wording in ["One.", "Two.", "Three."] { _ = write(writer, spoken(mara, wording, 10)) }
    today = book(producer, mara, 168h, 120)
    wait(168h - 25h)
    revise(writer, 1, spoken(mara, "First.", 10))
    wait(2h)
    revise(writer, 2, shouted(mara, "Two.", 10))
    wait(23h + 10m)
    tab = producer.open_tab("/sessions/{today}")
    revise(writer, 3, Details { ..spoken(mara, "Three.", 15), direction: "Slowly" })
    wait(1m)

    for number in [1, 3] { press(tab, "Line {number} recorded") }
    press(tab, "Line 2 recorded")
    expect offered(tab) == ["Two. Spoken", "Two. Shouted Current"]
    expect recorded_wordings(producer, today) == ["First.", "Three."]
    choose(tab, "Shouted")
    expect tab.texts(css(".loud.ticked .read")) == ["Two."]
  })
}

test "an answer never ticks a version that arrived while the question was open" {
  play(() => {
    Studio { producer, writer, mara } = Studio()
    (number, today) = (write(writer, spoken(mara, "Go north.", 10)), book(producer, mara, 0m, 120))
    revise(writer, number, spoken(mara, "Go south.", 10))
    tab = producer.open_tab("/sessions/{today}")
    press(tab, "Line {number} recorded")

    // The line keeps its place, moves among the shouts, or is too loud to stay on the list.
    revise(
      writer,
      number,
      each(
        spoken(mara, "Go west.", 10),
        shouted(mara, "Go west.", 10),
        shouted(mara, "Go west.", 31),
      ),
    )
    wait(5s)
    choose(tab, "Go south.")
    expect recorded_wordings(producer, today) == ["Go south."]
    expect writer.send(Server.history.of_line(number)).status.is_outstanding()
    expect tab.is_visible("That was an old version of line 1, so it doesn't count as recorded.")
  })
}

test "a line asks even if its change hasn't reached the page" {
  play(() => {
    Studio { producer, writer, mara } = Studio()
    (number, today) = (write(writer, spoken(mara, "Go north.", 10)), book(producer, mara, 0m, 120))
    tab = producer.open_tab("/sessions/{today}")
    tab.set_network(:offline)
    revise(writer, number, spoken(mara, "Go south.", 10))
    press(tab, "Line {number} recorded")
    expect tab.texts(css(".read")) == ["Go north."]
    tab.set_network(:ok)
    wait(20s)
    expect offered(tab) == ["Go north. Spoken", "Go south. Spoken Current"]
    expect recorded_wordings(producer, today) == []
  })
}

test "two lines that are pressed before either is answered are asked about in turn" {
  play(() => {
    Studio { producer, writer, mara } = Studio()
    for it in ["One", "Two"] {
      revise(writer, write(writer, spoken(mara, "{it}.", 10)), spoken(mara, "{it}?", 10))
    }

    today = book(producer, mara, 0m, 120)
    tab = producer.open_tab("/sessions/{today}")
    tab.set_network(:offline)
    for number in [1, 2] { press(tab, "Line {number} recorded") }
    tab.set_network(:ok)
    for _ in 0..2 {
      wait(20s)
      choose(tab, "Current")
    }

    expect offered(tab) == [] and recorded_wordings(producer, today) == ["One?", "Two?"]
  })
}

test "a stray key or a double click chooses nothing, and the question stays with its session" {
  play(() => {
    Studio { producer, writer, mara } = Studio()
    (number, today) = (write(writer, spoken(mara, "Go north.", 10)), book(producer, mara, 0m, 120))
    revise(writer, number, spoken(mara, "Go south.", 10))
    tab = producer.open_tab("/sessions")
    tab.click(css("a.session"))
    tab.double_click("Line 1 recorded")
    tab.press("enter")
    expect offered(tab).size == 2
    if each(true, false) {
      tab.press("escape")
    } else {
      tab.back()
      tab.forward()
    }

    expect offered(tab) == [] and recorded_wordings(producer, today) == []
  })
}

test "a version that's chosen still has to fit the shouting limit" {
  play(() => {
    Studio { producer, writer, mara } = Studio()
    today = book(producer, mara, 0m, 120)
    _ = tick(producer, today, write(writer, shouted(mara, "Hey!", 25)))
    revise(writer, write(writer, shouted(mara, "Run!", 10)), spoken(mara, "Walk.", 10))
    tab = producer.open_tab("/sessions/{today}")
    press(tab, "Line 2 recorded")
    choose(tab, "Run!")
    expect tab.is_visible("That's 10s of shouting, and Mara has 5s left in this session.")
    expect recorded_wordings(producer, today) == ["Hey!"]
  })
}

test "an old version's button takes one press, even just after the line has changed again" {
  play(() => {
    Studio { producer, writer, mara } = Studio()
    (first, today) = (spoken(mara, "Go north.", 10), book(producer, mara, 0m, 120))
    revise(writer, write(writer, first), spoken(mara, "Go south.", 10))
    tab = producer.open_tab("/sessions/{today}")
    revise(writer, 1, first)
    wait(5s)
    tab.click("Tick the old version of line 1")
    expect offered(tab) == [] and recorded_wordings(producer, today) == ["Go south."]
  })
}

test "each older version is shown in full, with its own words marked" {
  play(() => {
    studio = Studio()
    today = studio.four_lines()
    for wording in ["Hello, old friend.", "Hello, dear friend."] {
      revise(studio.writer, 4, spoken(studio.mara, wording, 10))
    }

    tab = studio.producer.open_tab("/sessions/{today}")
    press(tab, "Line 4 recorded")
    expect tab.texts(css(".choice .wording"))
      == ["Hello.", "Hello, old friend.", "Hello, dear friend."]
    expect tab.texts(css(".choice mark")) == ["old"]
    expect tab.count(css(".choice .gap")) == 1 and tab.count(css(".choice:first-child .gap")) == 1
  })
}

test "the longest wordings fit both questions on a phone" {
  set_time_limit(120s)
  play(() => {
    Studio { producer, writer, mara } = Studio()
    (first, second) = ("Run on. ".repeat(249) + "Run now.", "A".repeat(2_000))
    revise(writer, write(writer, spoken(mara, first, 10)), shouted(mara, second, 10))
    tab = producer.open_tab("/sessions/{book(producer, mara, 0m, 120)}")
    tab.resize(360, 740)
    press(tab, "Line 1 recorded")
    expect offered(tab) == ["{first} Spoken", "{second} Shouted Current"]
    expect not tab.overflows_horizontally(css("dialog"))
    choose(tab, "Current")
    press(tab, "Line 1 recorded")
    expect tab.has_text(css("dialog"), second) and not tab.overflows_horizontally(css("dialog"))
  })
}
