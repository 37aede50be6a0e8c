import test_tabs { BrowserTab, css, open_blank_tab }
import server/scenarios { wait }
import ./account { sign_in_by_form }
import ./helpers { Studio, book, cast_actor, shouted, spoken, tick, write }
import ./main { play }

with scenarios

fn book_by_form(tab: BrowserTab, starts: Str) {
  tab.click("Book a session")
  tab.type("Actor", "Mara")
  tab.type("Starts", starts)
  tab.type("Minutes", "2")
  tab.type("Place", "Booth B")
  tab.click("Book it")
}

test "a producer books a session in their own time zone, and it fills at once" with test_tabs {
  play(() => {
    Studio { writer, mara, .. } = Studio()
    for line in [spoken(mara, "One.", 45), shouted(mara, "Two!", 25), shouted(mara, "Three!", 10)] {
      _ = write(writer, line)
    }

    tab = open_blank_tab()
    tab.set_time_zone("Asia/Tokyo")
    tab.visit("/sessions")
    sign_in_by_form(tab, "producer", "a-password")
    expect tab.is_visible("No sessions are booked.")
    book_by_form(tab, "2027-03-03T08:00")
    expect tab.texts(css(".agenda h3")) == ["Wednesday, March 3, 2027"]
    expect tab.texts(css(".when b")) == ["8:00 AM – 8:02 AM"] and tab.is_visible("Booth B")
    expect tab.texts(css(".counts")) == ["2 lines to record"]
    expect tab.texts(css(".meter b")) == ["1m 10s of 2m", "25s of 30s"]
    expect writer.open_tab("/sessions").texts(css(".agenda h3")) == ["Tuesday, March 2, 2027"]
  })
}

test "a clash or a day that has passed is explained, and what was typed stays" with test_tabs {
  play(() => {
    tab = Studio().producer.open_tab("/sessions")
    book_by_form(tab, "2027-03-03T08:00")
    wait(1s)
    book_by_form(tab, "2027-03-03T08:01")
    expect tab.is_visible("Mara has another session at that time.")
    tab.type("Starts", "2026-03-03T08:00")
    tab.click("Book it")
    expect tab.is_visible("That session would already be over. Check the date and the length.")
    expect tab.value("Place") == "Booth B"
  })
}

test "sessions are filled and listed by their times, and leave the list once they're over"
    with test_tabs {
  play(() => {
    Studio { producer, writer, mara } = Studio()
    for _ in 0..4 { _ = write(writer, spoken(mara, "Hello.", 20)) }
    _ = book(producer, mara, 48h, 1)
    _ = book(producer, cast_actor(producer, "Theo"), 24h, 1)
    _ = tick(producer, book(producer, mara, 0m, 1), 1)

    tab = writer.open_tab("/sessions")
    expect tab.texts(css(".who b")) == ["Mara", "Theo", "Mara"]
    expect tab.texts(css(".counts"))
      == ["1 recorded, 2 to go", "0 lines to record", "1 line to record"]
    expect tab.is_visible("Recording now") and not tab.is_visible("Book a session")

    expect tab.attribute(css(".live .meter:not(.loud) .done"), "style")?.contains("33%") == true
    expect tab.attribute(css(".live .meter:not(.loud) .planned"), "style")?.contains("67%") == true

    wait(70s)
    expect tab.texts(css(".counts")) == ["0 lines to record", "3 lines to record"]
    tab.click("Past")
    expect tab.texts(css(".counts")) == ["1 line recorded"]
    expect tab.texts(css(".meter b")) == ["20s of 1m", "0s"]
    tab.close()
    wait(25h)
    expect writer.open_tab("/sessions?period=past").texts(css(".who b")) == ["Theo", "Mara"]
  })
}
