// The question that the page asks before it removes a recording.
import test_tabs { css }
import server/scenarios { wait }
import ./helpers {
  Studio, book, press, question, recorded, revise, set_limit, shouted, spoken, tick, write,
}
import ./main { play }
import ./people { invited }

with scenarios, test_tabs

test "unticking a shout says what's given back, and warns if it may not fit again" {
  play(() => {
    Studio { producer, writer, mara } = Studio()
    today = book(producer, mara, 0m, 120)
    _ = tick(producer, today, write(writer, shouted(mara, "Run!", 30)))
    tab = producer.open_tab("/sessions/{today}")
    tab.click("Line 1 recorded")
    refund = "This removes the recording of “Run!”, and gives back 30s of shouting."
    expect question(tab) == ["Untick line 1?", refund]
    if each(true, false) { tab.click("Cancel") } else { tab.press("escape") }
    expect tab.texts(css(".ticked .read")) == ["Run!"] and recorded(producer, today) == [1]

    set_limit(producer, mara, 10)
    wait(3s)
    tab.click("Line 1 recorded")
    expect question(tab) == [
      "Untick line 1?",
      "{refund} The session is over the actor's present limit, so the shout may not fit again.",
    ]
    tab.click("Untick it")
    expect recorded(producer, today) == [] and tab.count(css(".read")) == 0
    tab.visit("/cast/{mara}")
    expect tab.texts(css("td.reason")) == ["Longer than the shouting limit"]
  })
}

test "unticking an old version asks too, and goes by what was recorded" {
  play(() => {
    Studio { producer, writer, mara } = Studio()
    today = book(producer, mara, 0m, 120)
    for line in [shouted(mara, "Go!", 10), shouted(mara, "Run!", 15)] {
      _ = tick(producer, today, write(writer, line))
    }

    revise(writer, 2, spoken(mara, "Walk.", 5))

    // The shout would fit by itself, but the session as a whole is over the limit.
    set_limit(producer, mara, 24)
    tab = producer.open_tab("/sessions/{today}")
    for (answer, left) in [("Cancel", 2), ("Untick it", 1)] {
      press(tab, "Untick the old version of line 2")
      expect question(tab) == [
        "Untick line 2?",
        "This removes the recording of “Run!”, and gives back 15s of shouting. The session is over the actor's present limit, so the shout may not fit again.",
      ]
      tab.click(answer)
      expect recorded(producer, today).size == left
    }

    expect tab.texts(css(".ticked .read")) == ["Go!"]
  })
}

test "unticking a spoken line says nothing of shouting, even in a session that's over the limit" {
  play(() => {
    Studio { producer, writer, mara } = Studio()
    today = book(producer, mara, 0m, 120)
    for line in [shouted(mara, "Run!", 30), spoken(mara, "Phew.", 10)] {
      _ = tick(producer, today, write(writer, line))
    }

    set_limit(producer, mara, 10)
    tab = producer.open_tab("/sessions/{today}")
    tab.click("Line 2 recorded")
    expect question(tab) == ["Untick line 2?", "This removes the recording of “Phew.”."]
  })
}

test "a second producer who presses the same tick doesn't take back the first's" {
  play(() => {
    Studio { producer, writer, mara } = Studio()
    _ = write(writer, spoken(mara, "One.", 10))
    today = book(producer, mara, 0m, 120)
    first = producer.open_tab("/sessions/{today}")
    second = invited("pat", :producer).0.open_tab("/sessions/{today}")
    first.click("Line 1 recorded")
    wait(3s)
    second.click("Line 1 recorded")
    expect second.is_visible("Untick line 1?") and recorded(producer, today) == [1]

    // Nor does a stray key, which lands on Cancel.
    wait(1s)
    second.press("enter")
    expect question(second) == [] and recorded(producer, today) == [1]
  })
}

test "a yes removes the recording that was named, and not one that was made meanwhile" {
  play(() => {
    Studio { producer, writer, mara } = Studio()
    today = book(producer, mara, 0m, 120)
    _ = tick(producer, today, write(writer, spoken(mara, "Go north.", 10)))
    tab = producer.open_tab("/sessions/{today}")
    tab.click("Line 1 recorded")
    revise(writer, 1, spoken(mara, "Go south.", 10))
    _ = tick(producer, today, 1)
    wait(3s)
    tab.click("Untick it")
    expect tab.texts(css(".ticked .read")) == ["Go south."] and recorded(producer, today) == [1]
  })
}
