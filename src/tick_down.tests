// The button that ticks a session's list down to a line.
import test_tabs { BrowserTab, css }
import server/scenarios { TestClient, kill, start, wait }
import ./helpers {
  Studio, as_actor, book, press, question, recorded, revise, shouted, spoken, tick, write,
}
import ./main { play }
import ./run_sheet
import ./saved/line { Details }
import ./shortfall
import ./ticks
import ./pasting

with scenarios, test_tabs

// Presses the button on that line, and returns its question.
fn tick_down_to(tab: BrowserTab, number: Int) -> List<Text> {
  press(tab, "Tick down to here, line {number}")
  question(tab)
}

// The lines in the question, each as "No. 1 Go north.".
fn asked(tab: BrowserTab) -> List<Text> { tab.texts(css("dialog label")) }

fn buttons(tab: BrowserTab) -> Int { tab.count(css("button", text: "Tick down to here")) }

test "it asks about the unticked lines down to that one, and canceling saves nothing" {
  play(() => {
    studio = Studio()
    (producer, today) = (studio.producer, studio.six_lines())
    _ = tick(producer, today, 1)
    tab = producer.open_tab("/sessions/{today}")
    expect buttons(tab) == 4
    expect tick_down_to(tab, 4)
      == ["Tick 2 lines, down to line 4?", "That's 20s, with no shouting."]
    if each(true, false) { tab.click("Cancel") } else { tab.press("escape") }
    expect recorded(producer, today) == [1]

    _ = tick_down_to(tab, 4)
    tab.click("Tick them")
    expect tab.is_visible("Ticked 2 lines.") and recorded(producer, today) == [1, 3, 4]
    expect tab.texts(css("li:not(.ticked) .read")) == ["Run!", "Stop!"] and buttons(tab) == 2
  })
}

test "it stays in its own part of the list, so a new spoken line isn't ticked with the shouts" {
  play(() => {
    studio = Studio()
    (producer, today) = (studio.producer, studio.six_lines())
    _ = write(studio.writer, spoken(studio.mara, "New.", 10))
    tab = producer.open_tab("/sessions/{today}")
    expect tick_down_to(tab, 5)
      == ["Tick 2 lines, down to line 5?", "That's 30s, of which 30s is shouting."]
    expect asked(tab) == ["No. 2 Run!", "No. 5 Stop!"]
    tab.click("Tick them")
    expect recorded(producer, today) == [2, 5]

    _ = tick_down_to(tab, 4)
    expect asked(tab) == ["No. 1 Go north.", "No. 3 Wait.", "No. 4 Hello."]
    tab.click("Tick them")
    expect tab.texts(css("li:not(.ticked) .read")) == ["New."]
  })
}

test "a line that's left out is neither counted, ticked nor named, and all start chosen each time" {
  play(() => {
    studio = Studio()
    (producer, today) = (studio.producer, studio.six_lines())
    tab = producer.open_tab("/sessions/{today}")
    expect tick_down_to(tab, 4)
      == ["Tick 3 lines, down to line 4?", "That's 30s, with no shouting."]
    for line in asked(tab) { tab.click(line) }
    expect tab.is_disabled("Tick them")
    if each(true, false) { tab.click("Cancel") } else { tab.reload() }

    _ = tick_down_to(tab, 4)
    expect asked(tab).map(line => tab.is_checked(line)) == [true, true, true]
    tab.click("No. 3 Wait.")
    expect question(tab) == ["Tick 2 lines, down to line 4?", "That's 20s, with no shouting."]
    tab.click("Tick them")
    expect tab.is_visible("Ticked 2 lines.") and recorded(producer, today) == [1, 4]
    expect tab.texts(css("li:not(.ticked) .read")) == ["Wait.", "Run!", "Stop!"]
  })
}

type Pick = Int where 0 <= it <= 9

// `joins` adds a line while the question is open, and says whether it's shouted.
data Press { line: Pick, left_out: [Pick?; 3], joins: Bool? }

test "whatever the list, it ticks just the lines that it showed and that were left chosen" (
  are_shouted: [Bool; 10],
  presses: [Press; 4],
) {
  set_time_limit(120s)
  play(() => {
    Studio { producer, writer, mara } = Studio()
    var script = List<Details>(), ticked = List<Int>()
    for is_shouted in are_shouted { add_line(writer, mara, is_shouted, edit script) }
    today = book(producer, mara, 0m, 120)
    tab = producer.open_tab("/sessions/{today}")
    for it in presses {
      unticked = List.filled_by(script.size, i => i + 1).filter(number => not ticked.has(number))
      if unticked.is_empty() { return }
      pressed = unticked[it.line % unticked.size]
      is_shouted = script[pressed - 1].is_shouted
      shown = unticked.filter(n => n <= pressed and script[n - 1].is_shouted == is_shouted)
      _ = tick_down_to(tab, pressed)
      labels = asked(tab)
      expect labels == shown.map(number => "No. {number} {script[number - 1].wording}")

      var chosen = Set.of(shown)
      for position in it.left_out.filter_map(pick => (try pick) % shown.size) {
        tab.click(labels[position])
        if not chosen.swap_remove(shown[position]) { chosen.add(shown[position]) }
      }

      if it.joins is some(as_shout) { add_line(writer, mara, as_shout, edit script) }
      wait(5s)
      agree = css("dialog .primary")
      expect tab.is_disabled(agree) == chosen.is_empty()
      tab.click(if chosen.is_empty() { "Cancel" } else { agree })
      for number in chosen { ticked.push(number) }
      expect recorded(producer, today) == ticked.sorted()
    }
  })
}

// It's so short that every shout fits.
fn add_line(writer: TestClient, actor_id: Str, is_shouted: Bool, edit script: List<Details>) {
  details = Details { ..spoken(actor_id, "Words {100 - script.size}.", 2), is_shouted }
  _ = write(writer, details)
  script.push(details)
}

test "each line that it ticks can be unticked by itself" {
  play(() => {
    studio = Studio()
    (producer, today) = (studio.producer, studio.six_lines())
    tab = producer.open_tab("/sessions/{today}")
    _ = tick_down_to(tab, 4)
    tab.click("Tick them")
    expect tick_down_to(tab, 2)
      == ["Tick 1 line, down to line 2?", "That's 20s, of which 20s is shouting."]
    tab.click("Tick it")
    expect recorded(producer, today) == [1, 2, 3, 4]

    tab.click("Line 3 recorded")
    expect tab.is_visible("Untick line 3?")
    tab.click("Untick it")
    expect recorded(producer, today) == [1, 2, 4]

    expect tick_down_to(tab, 3) == ["Tick 1 line, down to line 3?", "That's 10s, with no shouting."]
    tab.click("Tick it")
    expect tab.is_visible("Ticked 1 line.") and recorded(producer, today) == [1, 2, 3, 4]
  })
}

test "a press in each part ticks the whole list, and the counts are right whatever the network does" {
  play(() => {
    studio = Studio()
    (producer, today) = (studio.producer, studio.six_lines())
    tab = producer.open_tab("/sessions/{today}")
    for (last, count) in [(4, 3), (5, 2)] {
      _ = tick_down_to(tab, last)
      tab.set_network(each(:ok, :lost_request(1), :lost_reply(1), :repeat(5s)))
      tab.click("Tick them")
      wait(10s)
      expect tab.is_visible("Ticked {count} lines.")
    }

    expect recorded(producer, today) == [1, 2, 3, 4, 5]
    summary = producer.send(Server.run_sheet.of_session(today)).summary
    expect (summary.time.recorded, summary.shouting.recorded) == (60, 30)
    expect producer.send(Server.shortfall.of_actor(studio.mara)).left_out.map(it => it.number)
      == [6]
  })
}

test "on a phone it ticks 700 lines with no scrolling, and they're recorded after a restart" {
  set_time_limit(120s)
  play(() => {
    Studio { producer, writer, mara } = Studio()
    rows = List.filled_by(700, i => "\nMara\tLine {i}.\t10\tno")
    _ = writer.send(Server.pasting.add("Actor\tWording\tSeconds\tShouted{rows.join("")}"))
    today = book(producer, mara, 0m, 120)
    tab = producer.open_tab("/sessions/{today}")
    tab.resize(360, 740)
    expect tick_down_to(tab, 700)
      == ["Tick 700 lines, down to line 700?", "That's 1h 56m 40s, with no shouting."]
    expect asked(tab).size == 700
    for distance in [0.0, 5_000.0] {
      tab.scroll_by(css(".asked"), 0.0, distance)
      for box in tab.bounding_boxes(css("dialog :is(h2, p, button)")) {
        expect 0.0 <= box.y and box.y + box.height <= 740.0
      }
    }

    tab.click("Tick them")
    expect tab.is_visible("Ticked 700 lines.") and buttons(tab) == 0
    kill()
    start([])
    expect recorded(producer, today) == List.filled_by(700, i => i + 1)
  })
}

test "it leaves the lines that have changed lately, and their numbers stay on the screen" {
  play(() => {
    studio = Studio()
    Studio { producer, writer, mara } = studio
    today = studio.six_lines()
    revise(writer, 3, spoken(mara, "Wait here.", 10))
    tab = producer.open_tab("/sessions/{today}")
    _ = tick_down_to(tab, 4)
    revise(writer, 1, spoken(mara, "Go south.", 10))
    wait(each(0s, 5s))
    tab.click("Tick them")
    wait(10m)
    expect tab.is_visible(
      "Ticked 1 line. Lines 1, 3 are still to tick, and each needs its own press."
    )

    _ = tick_down_to(tab, 5)
    revise(writer, 2, shouted(mara, "Run now!", 20))
    tab.click("Tick them")
    expect tab.is_visible("Ticked 1 line. Line 2 is still to tick, and needs its own press.")
    expect recorded(producer, today) == [4, 5]

    _ = tick_down_to(tab, 3)
    tab.click("No. 1 Go south.")
    tab.click("Tick it")
    expect tab.is_visible("Ticked 0 lines. Line 3 is still to tick, and needs its own press.")
    tab.click("Line 3 recorded")
    expect tab.is_visible("Which version of line 3 was read?")
  })
}

test "an answer is only for the lines that were asked about, however the list moves meanwhile" {
  play(() => {
    studio = Studio()
    Studio { producer, writer, mara } = studio
    today = studio.six_lines()
    _ = tick(producer, today, 1)
    tab = producer.open_tab("/sessions/{today}")
    expect tick_down_to(tab, 4)[0] == "Tick 2 lines, down to line 4?"

    // Line 1 is now unticked and above line 4, which someone else has ticked.
    _ = write(writer, spoken(mara, "New.", 10))
    producer.send(Server.ticks.untick(today, 1, spoken(mara, "Go north.", 10).reading()))
    _ = tick(producer, today, 4)
    wait(5s)
    expect asked(tab) == ["No. 3 Wait.", "No. 4 Hello."]
    tab.click("Tick them")
    expect tab.is_visible("Ticked 1 line.") and recorded(producer, today) == [3, 4]
  })
}

test "an answer still counts if the session ends while it's being asked" {
  play(() => {
    studio = Studio()
    (producer, today) = (studio.producer, studio.six_lines())
    wait(119m)
    tab = producer.open_tab("/sessions/{today}")
    _ = tick_down_to(tab, 4)
    wait(2m)
    _ = write(studio.writer, spoken(studio.mara, "Late.", 10))
    wait(5s)
    expect tab.count(css(".read")) == 0
    tab.click("Tick them")
    expect tab.is_visible("Ticked 3 lines.") and recorded(producer, today) == [1, 3, 4]
  })
}

test "a stray key or a double click ticks nothing, and the question stays with its session" {
  play(() => {
    studio = Studio()
    today = studio.six_lines()
    tab = studio.producer.open_tab("/sessions")
    tab.click(css("a.session"))
    tab.double_click("Tick down to here, line 4")
    tab.press("enter")
    expect tab.is_visible("Tick them")
    tab.back()
    tab.forward()
    expect not tab.is_visible("Tick them") and recorded(studio.producer, today) == []
  })
}

test "only a producer has the button, and only on the list of a session that's under way" {
  play(() => {
    studio = Studio()
    Studio { producer, writer, mara } = studio
    today = studio.six_lines()
    for reader in [writer, as_actor(producer, mara, "mara")] {
      theirs = reader.open_tab("/sessions/{today}")
      expect theirs.count(css(".read")) == 5 and buttons(theirs) == 0
    }

    tab = producer.open_tab("/sessions/{today}")
    tab.click("Tick a line that isn't on this list")
    expect tab.texts(css(".others .read")) == ["Charge!"] and buttons(tab) == 5
    tab.visit("/sessions/{book(producer, mara, 24h, 120)}")
    expect tab.texts(css(".read")) == ["Charge!"] and buttons(tab) == 0
  })
}

test "on a phone it's far from every tick and leaves no gap behind, and it isn't printed" {
  set_time_limit(120s)
  play(() => {
    studio = Studio()
    tab = studio.producer.open_tab("/sessions/{studio.six_lines()}")
    tab.resize(360, 740)
    ticks = tab.bounding_boxes(css("button.tick"))
    boxes = tab.bounding_boxes(css("button", text: "Tick down to here"))
    expect boxes.size == 5
    expect boxes.all(box => ticks.all(it => box.x > it.x + it.width + 100.0))

    // Otherwise each tick would move the next one from under the producer's finger.
    heights = tab.bounding_boxes(css(".sheet > li")).map(it => it.height)
    tab.click("Line 1 recorded")
    expect buttons(tab) == 4
    expect tab.bounding_boxes(css(".sheet > li")).map(it => it.height) == heights

    tab.set_printing(true)
    expect tab.is_visible("Wait.") and buttons(tab) == 0
  })
}
