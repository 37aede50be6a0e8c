import calls { Seen }
import test_tabs { css }
import server/scenarios { wait }
import ./helpers {
  Studio, book, cast_actor, cut, not_needed, revise, set_limit, shouted, spoken, tick, write,
}
import ./main { play }
import ./saved/line { Revision }
import ./saved/session { Booking }
import ./script

with scenarios

test "a session lists its talk and then its shouting, and leaves the rest for the next"
    with test_tabs {
  play(() => {
    Studio { producer, writer, mara } = Studio()
    _ = write(writer, shouted(mara, "Fire!", 20))
    _ = write(writer, Details {
      ..spoken(mara, "Is that smoke?", 15),
      scene: "Inn",
      character: "Isa",
      direction: "Sleepy",
    })

    _ = write(writer, shouted(mara, "Get out!", 11))
    _ = write(writer, spoken(mara, "We made it.", 8))
    _ = write(writer, shouted(mara, "Now!", 10))
    (first, second) = (book(producer, mara, 1h, 5), book(producer, mara, 25h, 5))

    tab = writer.open_tab("/sessions/{first}")
    expect tab.texts(css(".read")) == ["Is that smoke?", "We made it.", "Fire!", "Now!"]
    expect tab.texts(css(".loud .read")) == ["Fire!", "Now!"]
    expect tab.texts(css(".talk .character")) == ["No. 2 · Isa · Inn", "No. 4"]
      and tab.is_visible("Sleepy")
    expect tab.texts(css(".marks .number")) == ["15s", "8s", "20s", "10s"]
    expect tab.texts(css(".meter b")) == ["53s of 5m", "30s of 30s"]
    expect not tab.is_visible("Start now")
    tab.visit("/sessions/{second}")
    expect tab.texts(css(".read")) == ["Get out!"]
  })
}

test "a recording that's rewritten, recast or cut stays on its session, and its retake shows the change"
    with test_tabs {
  play(() => {
    Studio { producer, writer, mara } = Studio()
    today = book(producer, mara, 0m, 5)
    for wording in ["Go north.", "Stay here.", "Wait.", "Fine."] {
      _ = tick(producer, today, write(writer, spoken(mara, wording, 10)))
    }

    wait(6m)
    revise(writer, 1, spoken(mara, "Go south.", 25))
    revise(writer, 2, spoken(cast_actor(producer, "Theo"), "Stay put.", 10))
    cut(writer, 3)
    tab = writer.open_tab("/sessions/{today}")
    expect tab.texts(css(".ticked .read")) == ["Fine."]
    expect tab.texts(css(".superseded .read")) == ["Go north.", "Stay here.", "Wait."]
    expect tab.texts(css(".fate")) == ["Since rewritten", "Since recast", "Since cut"]
    expect tab.texts(css(".meter b")) == ["40s of 5m", "0s"]

    tab.visit("/sessions/{book(producer, mara, 1h, 5)}")
    expect tab.texts(css(".read")) == ["Go south."] and tab.is_visible("Retake")
    expect tab.is_visible("Changed since it was recorded")
    expect tab.texts(css("del")) == ["north"] and tab.texts(css("ins")) == ["south"]
  })
}

test "a line that was recorded spoken and is now shouted isn't ticked, and nor is the reverse" {
  play(() => {
    Studio { producer, writer, mara } = Studio()
    (quiet, loud) = (spoken(mara, "Run.", 10), shouted(mara, "Run.", 10))
    (recorded, wanted) = if each(true, false) { (quiet, loud) } else { (loud, quiet) }
    today = book(producer, mara, 0m, 5)
    _ = tick(producer, today, write(writer, recorded))
    revise(writer, 1, wanted)

    sheet = writer.send(Server.run_sheet.of_session(today))
    expect (sheet.spoken + sheet.shouted).map(line => (line.details, line.is_ticked))
      == [(wanted, false)]
    expect sheet.superseded.map(row => (row.details, row.fate)) == [(recorded, :rewritten)]
  })
}

test "a change is pointed out from a day before the session, but not another actor's words" {
  play(() => {
    Studio { producer, writer, mara } = Studio()
    _ = write(writer, spoken(mara, "One.", 10))
    _ = write(writer, spoken(cast_actor(producer, "Theo"), "Theo's secret.", 10))
    revise(writer, 1, spoken(mara, "Two.", 10))
    revise(writer, 1, spoken(mara, "Two.", 12))
    revise(writer, 2, spoken(mara, "Three.", 10))
    cases: List<(Duration, List<Text>)> = [(25h, []), (23h, ["One."])]
    for (delay, expected) in cases {
      sheet = writer.send(Server.run_sheet.of_session(book(producer, mara, delay, 5)))
      expect sheet.spoken.map(line => line.replaced.map(it => it.wording)) == [expected, []]
    }
  })
}

test "a second change doesn't hide the first from someone who has learned the line" with test_tabs {
  play(() => {
    Studio { producer, writer, mara } = Studio()
    (number, today) = (write(writer, spoken(mara, "Go north.", 10)), book(producer, mara, 0m, 5))
    slip = each(spoken(mara, "Go south", 10), spoken(cast_actor(producer, "Theo"), "Go south.", 10))
    revise(writer, number, slip)
    revise(writer, number, spoken(mara, "Go south.", 10))
    expect producer.open_tab("/sessions/{today}").texts(css("del")) == ["north"]
  })
}

test "a producer starts a session early, lengthens it, finishes it, reopens it and cancels it"
    with test_tabs {
  play(() => {
    Studio { producer, writer, mara } = Studio()
    _ = write(writer, spoken(mara, "Hello.", 10))
    tab = producer.open_tab("/sessions/{book(producer, mara, 24h, 5)}")
    tab.click("Start now")
    tab.click("Start it")
    expect tab.is_visible("Recording now")
    tab.click("Change time")
    tab.type("Minutes", "20")
    tab.click("Save")
    expect tab.is_visible("Monday, March 1, 2027 · 9:00 AM – 9:20 AM")

    wait(3m)
    tab.click("Finish")
    tab.click("Finish it")
    expect tab.is_visible("Monday, March 1, 2027 · 9:00 AM – 9:03 AM")
    expect tab.is_visible("Nothing was ticked in this session.")
    tab.click("Reopen")
    tab.click("Save")
    expect tab.texts(css(".read")) == ["Hello."]

    tab.click("Cancel session")
    tab.click("Cancel it")
    expect tab.address() == "/sessions" and tab.is_visible("No sessions are booked.")
  })
}

test "a lower limit takes shouting off the list at once, even partway through a session"
    with test_tabs {
  play(() => {
    Studio { producer, writer, mara } = Studio()
    for wording in ["One!", "Two!"] { _ = write(writer, shouted(mara, wording, 15)) }
    today = book(producer, mara, 0m, 5)
    _ = tick(producer, today, 1)
    tab = writer.open_tab("/sessions/{today}")
    expect tab.texts(css(".read")) == ["One!", "Two!"]

    set_limit(producer, mara, 10)
    wait(3s)
    expect tab.texts(css(".read")) == ["One!"]
      and tab.has_text(css(".alert"), "The limit was lowered")
    expect tick(producer, today, 2) fails e and e.message.contains("has 0s left")
  })
}

test "a session that runs late is reopened, and gets its unticked lines back" with test_tabs {
  play(() => {
    Studio { producer, writer, mara } = Studio()
    for wording in ["One.", "Two."] { _ = write(writer, spoken(mara, wording, 10)) }
    wait(17s)  // so that its start isn't a time that the form's field can show exactly
    (today, tomorrow) = (book(producer, mara, 0m, 1), book(producer, mara, 24h, 5))
    tab = producer.open_tab("/sessions/{today}")
    tab.click("Line 1 recorded")
    wait(65s)
    expect tab.texts(css(".read")) == ["One."]
    expect writer.send(Server.run_sheet.of_session(tomorrow)).summary.planned_count == 1

    tab.click("Reopen")
    tab.type("Minutes", "10")
    tab.click("Save")
    expect tab.texts(css(".read")) == ["One.", "Two."]
    expect writer.send(Server.run_sheet.of_session(tomorrow)).summary.planned_count == 0
  })
}

test "a retake is compared with its latest recording" with test_tabs {
  play(() => {
    Studio { producer, writer, mara } = Studio()
    _ = tick(producer, book(producer, mara, 0m, 5), write(writer, spoken(mara, "One.", 10)))
    wait(6m)
    today = book(producer, mara, 0m, 120)
    revise(writer, 1, spoken(mara, "Two.", 10))
    _ = tick(producer, today, 1)
    revise(writer, 1, spoken(mara, "Three.", 10))

    tab = producer.open_tab("/sessions/{today}")
    expect tab.texts(css(".changed small")) == ["Changed since it was recorded", "Changed recently"]
    expect tab.texts(css(".changed del")) == ["Two", "One"]
    expect tab.texts(css(".changed ins")) == ["Three", "Three"]
  })
}

test "the search finds lines that are no longer needed" with test_tabs {
  play(() => {
    Studio { producer, writer, mara } = Studio()
    today = book(producer, mara, 0m, 120)
    for wording in ["Run!", "Hide!"] { cut(writer, write(writer, shouted(mara, wording, 10))) }
    tab = producer.open_tab("/sessions/{today}")
    tab.click("Tick a line that isn't on this list")
    expect tab.is_visible("No longer needed")
    expect tab.texts(css(".others .read")) == ["Run!", "Hide!"]
    tab.type("Find a line", "Hide")
    expect tab.texts(css(".others .read")) == ["Hide!"]
  })
}

test "a cut line that's ticked in one session isn't offered in another" with test_tabs {
  play(() => {
    Studio { producer, writer, mara } = Studio()
    _ = tick(producer, book(producer, mara, 0m, 5), write(writer, shouted(mara, "Duck!", 10)))
    wait(6m)
    cut(writer, 1)
    tab = producer.open_tab("/sessions/{book(producer, mara, 0m, 120)}")
    tab.click("Tick a line that isn't on this list")
    expect tab.is_visible("There are no outstanding lines to show.")
    expect not tab.is_visible("No longer needed") and tab.count(css(".others .read")) == 0
  })
}

test "old cuts don't crowd out today's, and a search still finds them" {
  play(() => {
    Studio { producer, writer, mara } = Studio()
    for _ in 0..31 { cut(writer, write(writer, spoken(mara, "Old.", 10))) }
    later = book(producer, mara, 25h, 120)
    wait(2h)
    cut(writer, write(writer, spoken(mara, "New.", 10)))
    wait(24h + 10m)  // It's the session's start that counts, and not the time now.
    expect not_needed(producer, later, search: each("", " ")) == [(32, "New.")]
    expect not_needed(producer, later, search: "31") == [(31, "Old.")]
    expect tick(producer, later, 31) is :recorded
  })
}

test "a cut is as old as the last time that the line left the script" {
  play(() => {
    Studio { producer, writer, mara } = Studio()
    line = spoken(mara, "Hello.", 10)
    for _ in 0..4 { cut(writer, write(writer, line)) }
    wait(25h)
    cut(writer, 1)
    revise(writer, 2, spoken(mara, "Hi.", 10))
    for number in [3, 4] {
      writer.send(Server.script.set_cut(number, Seen.of(line), false))
    }

    cut(writer, 3)
    revise(writer, 4, spoken(cast_actor(producer, "Theo"), "Hello.", 10))
    expect not_needed(producer, book(producer, mara, 0m, 120)) == [(3, "Hello."), (4, "Hello.")]
  })
}

test "a cut is old if it was over a day before the session, or has no time" {
  session = Session { actor_id: "mara", booking: Booking { starts: Moment.epoch() + 24h } }
  current =
    Frozen.of(Revision { details: spoken("mara", "Hi.", 5), author_id: "ann", at: Moment.epoch() })
  cut_line = Line { current, is_cut: true }
  expect session.is_long_after_cut(cut_line) and not session.is_long_after_cut(Line { current })
  expect session.is_long_after_cut(Line { ..cut_line, cut_at: Moment.epoch() - 1ms })
  expect not session.is_long_after_cut(Line { ..cut_line, cut_at: Moment.epoch() })
}
