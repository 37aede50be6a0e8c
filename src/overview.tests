import test_tabs { css }
import server/scenarios { wait }
import ./account { signed_in }
import ./helpers { Studio, book, cast_actor, cut, revise, shouted, spoken, tick, write }
import ./main { play }

with scenarios

test "the overview counts each actor's lines, and leaves out those that are cut" with test_tabs {
  play(() => {
    Studio { producer, writer, mara } = Studio()
    ada = cast_actor(producer, "Ada", shouting_limit: 0)
    past = book(producer, mara, 0m, 5)
    for _ in 0..5 {
      _ = tick(producer, past, write(writer, spoken(mara, "Hello.", 10)))
    }

    wait(6m)
    revise(writer, 1, spoken(mara, "Goodbye.", 10))
    cut(writer, 2)
    for _ in 0..4 { _ = write(writer, shouted(mara, "Run!", 20)) }
    for _ in 0..2 { _ = write(writer, spoken(ada, "Hush.", 5)) }
    _ = book(producer, mara, 48h, 5)

    tab = writer.open_tab("/")
    expect tab.texts(css(".stats dd")) == [
      "3",
      "of 10 lines",
      "7",
      "including 1 retake",
      "2",
      "in booked sessions",
      "5",
      "in any booked session",
    ]
    expect tab.texts(css(".actor h3")) == ["Ada", "Mara"] and tab.is_visible("Doesn't shout")
    expect tab.texts(css(".actor .counts"))
      == ["0 of 2 recorded · 0 planned", "3 of 8 recorded · 2 planned"]
    expect tab.texts(css(".actor .badge")) == ["2 won't fit", "1 retake", "3 won't fit"]
    expect tab.texts(css(".actor .next")) == ["No session booked", "Next on Mar 3"]
    expect tab.attribute(css(".actor:last-of-type .done"), "style")?.contains("37%") == true
    expect tab.attribute(css(".actor:last-of-type .planned"), "style")?.contains("25%") == true
    expect tab.texts(css(".session .counts")) == ["2 lines to record"]
    expect not tab.is_visible("Add an actor")
  })
}

test "a new server says how to begin" with test_tabs {
  play(() => {
    tab = signed_in("producer").open_tab("/")
    expect tab.has_text(css(".empty"), "It all starts with the cast.")
    tab.click("Script")
    expect tab.has_text(css(".empty"), "a producer has to add the cast first")
  })
}
