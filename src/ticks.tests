import calls { Edit }
import test_tabs { css }
import server/scenarios { move_clock, wait }
import ./bookings
import ./helpers { Studio, book, cast_actor, cut, revise, shouted, spoken, tick, write }
import ./history
import ./main { play }
import ./run_sheet
import ./saved/line { Details }
import ./saved/session { Booking }

with scenarios

test "a tick of an old wording is outdated, and still uses up shouting" {
  play(() => {
    Studio { producer, writer, mara } = Studio()
    first = shouted(mara, "Run!", 20)
    (number, today) = (write(writer, first), book(producer, mara, 0m, 30))
    revise(writer, number, shouted(mara, "Hide!", 20))
    expect producer.send(Server.ticks.tick(today, number, Seen.of(first.reading()))) is :outdated
    expect tick(producer, today, number) fails e
      and e.message == "That's 20s of shouting, and Mara has 10s left in this session."

    producer.send(Server.ticks.untick(today, number, first.reading()))
    expect tick(producer, today, number) is :recorded
  })
}

test "unticking takes back just the version that it names" {
  play(() => {
    Studio { producer, writer, mara } = Studio()
    (first, second) =
      (spoken(mara, "Run.", 5), each(spoken(mara, "Hide.", 5), shouted(mara, "Run.", 5)))
    (number, today) = (write(writer, first), book(producer, mara, 0m, 30))
    _ = tick(producer, today, number)
    revise(writer, number, second)
    _ = tick(producer, today, number)

    // The second call finds nothing to take back, and mustn't settle for the other version.
    for _ in 0..2 {
      producer.send(Server.ticks.untick(today, number, second.reading()))
    }

    expect writer.send(Server.history.of_line(number)).status is :retake
    sheet = producer.send(Server.run_sheet.of_session(today))
    expect sheet.superseded.map(row => row.details) == [first]
  })
}

test "shouting can reach the limit exactly, and ticking a line twice counts it once" {
  play(() => {
    Studio { producer, writer, mara } = Studio()
    today = book(producer, mara, 0m, 30)
    for seconds in [20, 10] {
      number = write(writer, shouted(mara, "Run!", seconds))
      expect tick(producer, today, number) is :recorded
        and tick(producer, today, number) is :recorded
    }

    expect tick(producer, today, write(writer, shouted(mara, "Ow!", 1))) fails e
      and e.message.contains("has 0s left")
    expect tick(producer, today, write(writer, spoken(mara, "Phew.", 100))) is :recorded
  })
}

test "a tick uses the latest estimate, whatever the screen showed" {
  play(() => {
    Studio { producer, writer, mara } = Studio()
    (number, today) = (write(writer, shouted(mara, "Run!", 5)), book(producer, mara, 0m, 30))
    revise(writer, number, shouted(mara, "Run!", 31))
    expect tick(producer, today, number) fails e and e.message.starts_with("That's 31s of shouting")
  })
}

test "a line can be ticked after its session, unless it was rewritten since" {
  play(() => {
    Studio { producer, writer, mara } = Studio()
    (kept, rewritten) =
      (write(writer, spoken(mara, "Hi.", 5)), write(writer, spoken(mara, "Bye.", 5)))
    yesterday = book(producer, mara, 0m, 30)
    wait(24h)
    revise(writer, kept, spoken(mara, "Hi.", 8))
    revise(writer, rewritten, spoken(mara, "Farewell.", 5))
    expect tick(producer, yesterday, kept) is :recorded
    expect tick(producer, yesterday, rewritten) fails e
      and e.message == "Line 2 was written this way after the session ended."
  })
}

test "a line that's changed back overnight can't be ticked in a session that never had those words" {
  play(() => {
    Studio { producer, writer, mara } = Studio()
    first = spoken(mara, "Go north.", 5)
    number = write(writer, first)
    revise(writer, number, spoken(mara, "Go south.", 5))
    yesterday = book(producer, mara, 25h, 30)
    wait(40h)
    expect producer.send(Server.ticks.tick(yesterday, number, Seen.of(first.reading()))) fails e
      and e.message == "That version of line 1 was replaced over a day before the session."

    revise(writer, number, first)
    expect tick(producer, yesterday, number) fails e
      and e.message == "Line 1 was written this way after the session ended."
    expect producer.send(Server.run_sheet.other_lines(yesterday, "")).lines == []
  })
}

test "a tick is refused too early, for another actor, twice over, or for words nobody wrote" {
  play(() => {
    Studio { producer, writer, mara } = Studio()
    number = write(writer, spoken(mara, "Hello.", 5))
    (today, later) = (book(producer, mara, 0m, 30), book(producer, mara, 1h, 30))
    expect tick(producer, later, number) fails e and e.message.contains("hasn't started yet")
    expect tick(producer, book(producer, cast_actor(producer, "Theo"), 0m, 30), number) fails e
      and e.message == "Line 1 is for a different actor."
    made_up = Seen.of(spoken(mara, "Goodbye.", 5).reading())
    expect producer.send(Server.ticks.tick(today, number, made_up)) fails e
      and e.message == "Line 1 has never read like that."

    _ = tick(producer, today, number)
    wait(61m)
    expect tick(producer, later, number) fails e and e.message.contains("in another session")
  })
}

test "a line has changed lately only if its actor had another version in the day before" {
  play(() => {
    Studio { producer, writer, mara } = Studio()
    (first, second) = (spoken(mara, "Go north.", 10), spoken(mara, "Go south.", 10))
    _ = write(writer, first)
    _ = write(writer, spoken(cast_actor(producer, "Theo"), "Go north.", 10))
    for number in [1, 2] { revise(writer, number, second) }
    (soon, later) = (book(producer, mara, 24h - 1m, 1), book(producer, mara, 24h + 1m, 1))
    expect producer.send(Server.ticks.question(soon, 1))
      == Question { number: 1, others: [first.reading()], current: second.reading() }
    expect producer.send(Server.ticks.question(later, 1)) is none
    expect producer.send(Server.ticks.question(soon, 2)) is none
  })
}

test "a line that's changed and changed back has changed lately, unless its session was over" {
  play(() => {
    Studio { producer, writer, mara } = Studio()
    (first, second) = (spoken(mara, "Go north.", 10), spoken(mara, "Go south.", 10))
    (number, over) = (write(writer, first), book(producer, mara, 0m, 1))
    wait(2m)
    for details in [second, first, second, first] { revise(writer, number, details) }
    expect producer.send(Server.ticks.question(over, number)) is none
    expect producer.send(Server.ticks.question(book(producer, mara, 0m, 1), number))
      == Question { number, others: [second.reading()], current: first.reading() }
  })
}

test "a version that's ticked in another session raises the question, and isn't offered" {
  play(() => {
    Studio { producer, writer, mara } = Studio()
    _ = tick(producer, book(producer, mara, 0m, 1), write(writer, spoken(mara, "Go north.", 10)))
    retake = spoken(mara, "Go south.", 10)
    revise(writer, 1, retake)
    expect producer.send(Server.ticks.question(book(producer, mara, 1h, 1), 1))
      == Question { number: 1, others: [], current: retake.reading() }

    // A retake is like any other line once its rewrite is a day old.
    expect producer.send(Server.ticks.question(book(producer, mara, 25h, 1), 1)) is none
  })
}

test "a session that has recordings can't be moved or canceled" {
  play(() => {
    Studio { producer, writer, mara } = Studio()
    today = book(producer, mara, 0m, 30)
    _ = tick(producer, today, write(writer, spoken(mara, "Hello.", 5)))
    booking = producer.send(Server.run_sheet.of_session(today)).summary.booking
    moved = Edit.of(booking, Booking { ..booking, starts: booking.starts + 24h })
    expect producer.send(Server.bookings.change(today, moved)) fails e
      and e.message.ends_with("so its start can't move.")
    expect producer.send(Server.bookings.cancel(today, Seen.of(booking))) fails e
      and e.message.ends_with("so it can't be canceled.")
  })
}

test "a session that has recordings can't be started again after the clock is set back" {
  play(() => {
    Studio { producer, writer, mara } = Studio()
    today = book(producer, mara, 0m, 30)
    _ = tick(producer, today, write(writer, spoken(mara, "Hello.", 5)))
    move_clock(-10m)
    summary = producer.send(Server.run_sheet.of_session(today)).summary
    expect summary.phase is :upcoming
    expect producer.send(Server.bookings.start_now(today, Seen.of(summary.booking))) fails e
      and e.message.ends_with("so its start can't move.")
  })
}

// ## Through the page

test "ticking shouts never makes room for more, and a ticked line keeps its place" with test_tabs {
  play(() => {
    Studio { producer, writer, mara } = Studio()
    for wording in ["One!", "Two!", "Three!"] { _ = write(writer, shouted(mara, wording, 15)) }
    tab = producer.open_tab("/sessions/{book(producer, mara, 0m, 30)}")
    tab.click("Line 2 recorded")
    expect tab.texts(css(".read")) == ["One!", "Two!"]
      and tab.texts(css(".ticked .read")) == ["Two!"]
    expect tab.is_visible("1 recorded, 1 to go")
    expect tab.texts(css(".meter b")) == ["30s of 30m", "30s of 30s"]

    wait(1s)
    tab.click("Line 2 recorded")
    tab.click("Untick it")
    expect tab.count(css(".ticked")) == 0 and tab.is_visible("2 lines to record")
  })
}

test "a tick that's overtaken by a rewrite says so, and the line is still to record"
    with test_tabs {
  play(() => {
    Studio { producer, writer, mara } = Studio()
    number = write(writer, spoken(mara, "Go north.", 10))
    tab = producer.open_tab("/sessions/{book(producer, mara, 0m, 30)}")
    tab.set_network(:late_request(2s))
    tab.click("Line 1 recorded")
    revise(writer, number, spoken(mara, "Go south.", 10))
    tab.set_network(:ok)
    wait(5s)
    expect tab.is_visible("That was an old version of line 1, so it doesn't count as recorded.")
    expect tab.texts(css(".talk:not(.ticked) .read")) == ["Go south."]
    expect tab.texts(css(".superseded .read")) == ["Go north."]

    tab.click("Untick the old version of line 1")
    tab.click("Untick it")
    expect tab.count(css(".superseded")) == 0
  })
}

test "a rewrite that arrives unnoticed is asked about, and either version can be ticked"
    with test_tabs {
  play(() => {
    Studio { producer, writer, mara } = Studio()
    number = write(writer, spoken(mara, "Go north.", 10))
    tab = producer.open_tab("/sessions/{book(producer, mara, 0m, 30)}")
    revise(writer, number, spoken(mara, "Go south.", 10))
    wait(5s)
    tab.click("Line 1 recorded")
    expect tab.is_visible("Which version of line 1 was read?") and tab.count(css(".ticked")) == 0
    tab.click("Cancel")

    tab.click("Tick the old version of line 1")
    expect tab.texts(css(".superseded .read")) == ["Go north."] and tab.count(css(".ticked")) == 0
    wait(1s)
    tab.click("Line 1 recorded")
    tab.click(css(".choice .wording", text: "Go south."))
    expect tab.texts(css(".ticked .read")) == ["Go south."]
  })
}

test "a line that was rewritten twice can be ticked as it was first shouted" with test_tabs {
  play(() => {
    Studio { producer, writer, mara } = Studio()
    (number, today) = (write(writer, shouted(mara, "Run!", 20)), book(producer, mara, 0m, 30))
    for wording in ["Walk.", "Stroll."] { revise(writer, number, spoken(mara, wording, 5)) }
    tab = producer.open_tab("/sessions/{today}")
    tab.click("Tick old version 1 of line 1")
    expect tab.texts(css(".superseded .read")) == ["Run!"]
    expect tab.texts(css(".meter b")) == ["25s of 30m", "20s of 30s"]
  })
}

test "every change that can be heard is asked about, wherever the line is shown" with test_tabs {
  set_time_limit(120s)
  play(() => {
    Studio { producer, writer, mara } = Studio()
    _ = write(writer, shouted(mara, "Hey!", 5))
    today = book(producer, mara, 0m, 1)

    // After 55 seconds there's no room for the next line, so it's found among the other lines.
    _ = tick(producer, today, write(writer, spoken(mara, "Well.", each(5, 55))))
    was = Details { ..spoken(mara, "Go north.", 10), is_shouted: each(false, true) }
    number = write(writer, was)
    tab = producer.open_tab("/sessions/{today}")
    tab.click("Tick a line that isn't on this list")

    (wording, is_switched) = each(("Go south.", false), ("Go south.", true), ("Go north.", true))
    revise(writer, number, Details { ..was, wording, is_shouted: was.is_shouted != is_switched })

    for is_recorded in [false, true] {
      wait(5s)
      tab.click("Line {number} recorded")
      expect tab.texts(css(".choice .wording")) == ["Go north.", wording]
      tab.click(if is_recorded { css(".choice", showing: "Current") } else { "Cancel" })
      expect (writer.send(Server.history.of_line(number)).status is :recorded) == is_recorded
    }
  })
}

test "a session that runs ahead can take a later line, but no more shouting" with test_tabs {
  play(() => {
    Studio { producer, writer, mara } = Studio()
    for line in [
      spoken(mara, "Planned.", 60),
      spoken(mara, "Extra.", 60),
      shouted(mara, "Loud!", 31),
    ] {
      _ = write(writer, line)
    }

    tab = producer.open_tab("/sessions/{book(producer, mara, 0m, 1)}")
    tab.click("Tick a line that isn't on this list")
    expect tab.texts(css(".others .read")) == ["Extra.", "Loud!"]
    tab.click("Line 3 recorded")
    expect tab.is_visible("That's 31s of shouting, and Mara has 30s left in this session.")
    tab.type("Find a line", "extra")
    expect tab.texts(css(".others .read")) == ["Extra."]
    tab.click("Line 2 recorded")
    expect tab.texts(css(".ticked .read")) == ["Extra."]
  })
}

test "a shout that's cut or recast before it's ticked can still be counted" with test_tabs {
  play(() => {
    Studio { producer, writer, mara } = Studio()
    for wording in ["Run!", "Hide!"] { _ = write(writer, shouted(mara, wording, 30)) }
    tab = producer.open_tab("/sessions/{book(producer, mara, 0m, 30)}")
    if each(true, false) {
      cut(writer, 1)
    } else {
      revise(writer, 1, shouted(cast_actor(producer, "Theo"), "Run!", 30))
    }

    wait(5s)
    expect tab.texts(css(".loud .read")) == ["Hide!"]
    tab.click("Tick a line that isn't on this list")
    expect tab.texts(css(".others .read")) == ["Run!"]
    tab.click(css(".others li button"))
    expect tab.texts(css(".superseded .read")) == ["Run!"] and tab.is_visible("1 recorded, 0 to go")
    expect tab.texts(css(".others .read")) == ["Hide!"]
  })
}

test "the morning after, the producer is offered only what could have been recorded"
    with test_tabs {
  play(() => {
    Studio { producer, writer, mara } = Studio()
    for wording in ["Hi.", "Bye."] { _ = write(writer, spoken(mara, wording, 5)) }
    yesterday = book(producer, mara, 0m, 30)
    wait(24h)
    revise(writer, 2, spoken(mara, "Farewell.", 5))
    tab = producer.open_tab("/sessions/{yesterday}")
    tab.click("Tick a line that was missed")
    expect tab.texts(css(".others .read")) == ["Hi.", "Bye."]
    expect tab.texts(css(".others .fate")) == ["Since rewritten"]
    tab.click("Line 1 recorded")
    expect tab.is_visible("1 line recorded")

    // Its row already says that it's no longer needed, so no warning follows.
    tab.click("Tick line 2 as “Bye.”")
    expect tab.texts(css(".superseded .read")) == ["Bye."] and tab.count(css(".toast")) == 0
  })
}

test "a long list of other lines says how many more there are" with test_tabs {
  play(() => {
    Studio { producer, writer, mara } = Studio()
    for _ in 0..32 { _ = write(writer, spoken(mara, "Hello.", 60)) }
    tab = producer.open_tab("/sessions/{book(producer, mara, 0m, 1)}")
    tab.click("Tick a line that isn't on this list")
    expect tab.count(css(".others li")) == 30
    expect tab.is_visible("These are the first 30 of 31. Search for the rest.")
  })
}
