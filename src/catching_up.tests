import calls { Seen }
import server/scenarios { TestClient, anonymous, wait }
import ./bookings
import ./helpers {
  Studio, as_actor, as_shown, book, cast_actor, cut, recorded, revise, set_limit, shouted, spoken,
  tick, write,
}
import ./main { play }
import ./run_sheet

with scenarios

fn tick_all_of(producer: TestClient, session_id: Str, lines: List<Asked>) -> (Int, List<Int>) {
  report = producer.send(Server.catching_up.tick_all(session_id, lines))
  (report.ticked, report.still_to_tick)
}

test "the count leaves out a line that someone else ticked first, or that's sent twice" {
  play(() => {
    studio = Studio()
    (producer, today) = (studio.producer, studio.six_lines())
    lines = as_shown(producer, [1, 3, 3, 4])
    _ = tick(producer, today, 4)
    expect tick_all_of(producer, today, lines) == (2, [])
    expect tick_all_of(producer, today, lines) == (0, [])
    expect tick_all_of(producer, today, []) == (0, [])
    expect recorded(producer, today) == [1, 3, 4]
  })
}

test "a line that has changed lately is passed over, whichever version was on the screen" {
  play(() => {
    studio = Studio()
    Studio { producer, writer, mara } = studio
    today = studio.six_lines()
    old_screen = as_shown(producer, [1, 3, 4])
    revise(writer, 3, each(spoken(mara, "Wait here.", 10), shouted(mara, "Wait.", 10)))
    if each(false, true) { revise(writer, 3, spoken(mara, "Wait.", 10)) }
    revise(writer, 4, spoken(mara, "Hello.", 15))
    lines = each(old_screen, as_shown(producer, [1, 3, 4]))
    expect tick_all_of(producer, today, lines) == (2, [3])
    expect recorded(producer, today) == [1, 4]
    expect producer.send(Server.run_sheet.of_session(today)).summary.time.recorded == 25
  })
}

test "a retake is ticked only if its rewrite was over a day before the session" {
  play(() => {
    Studio { producer, writer, mara } = Studio()
    first = book(producer, mara, 0m, 5)
    for it in ["One.", "Two."] {
      _ = tick(producer, first, write(writer, spoken(mara, it, 10)))
    }

    today = book(producer, mara, 26h, 120)
    wait(1h)
    revise(writer, 1, spoken(mara, "First.", 10))
    old_screen = as_shown(producer, [1])
    revise(writer, 1, spoken(mara, "Firstly.", 10))
    wait(2h)
    revise(writer, 2, spoken(mara, "Second.", 10))
    wait(23h + 1m)
    expect tick_all_of(producer, today, old_screen) == (0, [1])
    expect tick_all_of(producer, today, as_shown(producer, [1, 2])) == (1, [2])
  })
}

test "a shout that no longer fits is passed over, and a shorter one after it is ticked" {
  play(() => {
    studio = Studio()
    (producer, today) = (studio.producer, studio.six_lines())
    if each(true, false) {
      set_limit(producer, studio.mara, 10)
    } else {
      _ = tick(producer, today, 6)
    }

    expect tick_all_of(producer, today, as_shown(producer, [1, 3, 4, 2, 5])) == (4, [2])
    expect recorded(producer, today).filter(it => it != 6) == [1, 3, 4, 5]
  })
}

test "a line that has been cut is still ticked, and one that has been recast is passed over" {
  play(() => {
    studio = Studio()
    Studio { producer, writer, .. } = studio
    (today, theo) = (studio.six_lines(), cast_actor(producer, "Theo"))
    lines = as_shown(producer, [1, 3, 4, 2])
    _ = tick(producer, today, 4)
    for number in [3, 4] { revise(writer, number, spoken(theo, "Mine.", 10)) }
    cut(writer, 2)
    expect tick_all_of(producer, today, lines) == (2, [3])
    expect recorded(producer, today) == [1, 2, 4]
  })
}

test "lines are still ticked once the session is over, but not if the next one has them" {
  play(() => {
    studio = Studio()
    (producer, today) = (studio.producer, studio.six_lines())
    booking = producer.send(Server.run_sheet.of_session(today)).summary.booking
    producer.send(Server.bookings.finish(today, Seen.of(booking)))
    _ = tick(producer, book(producer, studio.mara, 0m, 60), 3)
    expect tick_all_of(producer, today, as_shown(producer, [1, 3, 4])) == (2, [])
    expect recorded(producer, today) == [1, 4]
  })
}

test "only a producer can tick many lines, and only once the session has started" {
  play(() => {
    studio = Studio()
    Studio { producer, writer, mara } = studio
    (today, tomorrow) = (studio.six_lines(), book(producer, mara, 24h, 120))
    lines = as_shown(producer, [1, 3])
    for caller in [writer, as_actor(producer, mara, "mara")] {
      expect tick_all_of(caller, today, lines) fails e and e.kind is :forbidden
    }

    expect tick_all_of(anonymous(), today, lines) fails e and e.kind is :signed_out
    expect tick_all_of(producer, tomorrow, lines) fails e
      and e.message.contains("hasn't started yet")
    expect recorded(producer, today) == [] and recorded(producer, tomorrow) == []
  })
}
