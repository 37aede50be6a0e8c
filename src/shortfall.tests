import test_tabs { css }
import server/scenarios { wait }
import ./helpers { Studio, book, cast_actor, shouted, spoken, write }
import ./main { play }

with scenarios

test "each line that won't fit has its reason, and booking what's advised makes room"
    with test_tabs {
  play(() => {
    Studio { producer, writer, mara } = Studio()
    for seconds in [20, 20, 20, 20, 31] { _ = write(writer, shouted(mara, "Run!", seconds)) }
    for seconds in [40, 1] { _ = write(writer, spoken(mara, "Rest.", seconds)) }
    _ = write(writer, spoken(cast_actor(producer, "Theo"), "Not Mara's.", 5))
    _ = book(producer, mara, 1h, 1)

    tab = producer.open_tab("/cast/{mara}")
    expect tab.texts(css(".stats dd:first-of-type")) == ["0", "7", "2", "5"]
    no_shouting = "Not enough shouting left"
    expect tab.texts(css("td.reason")) == [
      no_shouting,
      no_shouting,
      no_shouting,
      "Longer than the shouting limit",
      "Not enough time left",
    ]
    expect tab.is_visible(
      "To fit 4 lines, book at least 3 more sessions, with at least 1m 1s of booth time in all."
    )
    expect tab.has_text(css(".alert.danger"), "1 line is longer than the whole shouting limit")

    for day in ["02", "03", "04"] {
      wait(1s)
      tab.click("Book a session")
      tab.type("Starts", "2027-03-{day}T10:00")
      tab.click("Book it")
    }

    expect tab.texts(css(".session .counts"))
      == ["2 lines to record", "2 lines to record", "1 line to record", "1 line to record"]
    expect tab.texts(css("td.reason")) == ["Longer than the shouting limit"]
    expect tab.count(css(".alert")) == 1
  })
}

test "a shout can lack time as well as allowance, and nothing fits without a session" {
  play(() => {
    Studio { producer, writer, .. } = Studio()
    theo = cast_actor(producer, "Theo", shouting_limit: 100)
    for line in [shouted(theo, "Run!", 50), shouted(theo, "Hide!", 50)] { _ = write(writer, line) }
    outlook = writer.send(Server.shortfall.of_actor(theo))
    expect outlook.left_out.map(line => line.reason) == [:no_session, :no_session]
    expect outlook.remedy == Remedy { line_count: 2, session_count: 1, seconds: 100 }

    _ = book(producer, theo, 1h, 1)
    expect writer.send(Server.shortfall.of_actor(theo)).left_out.map(line => line.reason)
      == [:no_time_left]
  })
}

test "the advice never asks for more time than that many sessions can have" {
  play(() => {
    Studio { writer, mara, .. } = Studio()
    for _ in 0..12 { _ = write(writer, spoken(mara, "A long speech.", 3_600)) }
    expect writer.send(Server.shortfall.of_actor(mara)).remedy.session_count == 1
    _ = write(writer, spoken(mara, "Oh.", 1))
    expect writer.send(Server.shortfall.of_actor(mara)).remedy
      == Remedy { line_count: 13, session_count: 2, seconds: 43_201 }
  })
}

// A session holds only 12 of these lines, so they need a fourth.
test "the advice says that its count of sessions is the least that could do" with test_tabs {
  play(() => {
    Studio { producer, writer, .. } = Studio()
    theo = cast_actor(producer, "Theo")
    for _ in 0..37 { _ = write(writer, spoken(theo, "A long speech.", 3_500)) }
    expect producer.open_tab("/cast/{theo}").texts(css(".wont-fit .alert")) == [
      "To fit 37 lines, book at least 3 more sessions, with at least 35h 58m 20s of booth time in all.",
    ]
  })
}
