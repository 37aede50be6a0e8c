import calls { Edit }
import server/scenarios { wait }
import ./bookings
import ./helpers { Studio, book, cast_actor, revise, shouted, spoken, tick, write }
import ./main { play }
import ./run_sheet
import ./saved/session { Booking }

with scenarios

test "a tick of an old wording is outdated, and still uses up shouting" {
  play(() => {
    Studio { producer, writer, mara } = Studio()
    first = shouted(mara, "Run!", 20)
    (number, today) = (write(writer, first), book(producer, mara, 0m, 30))
    revise(writer, number, shouted(mara, "Hide!", 20))
    expect producer.send(Server.ticks.tick(today, number, Seen.of(first.reading()))) is :outdated
    expect tick(producer, today, number) fails e
      and e.message == "That's 20s of shouting, and Mara has 10s left in this session."

    producer.send(Server.ticks.untick(today, number, first.reading()))
    expect tick(producer, today, number) is :recorded
  })
}

test "shouting can reach the limit exactly, and ticking a line twice counts it once" {
  play(() => {
    Studio { producer, writer, mara } = Studio()
    today = book(producer, mara, 0m, 30)
    for seconds in [20, 10] {
      number = write(writer, shouted(mara, "Run!", seconds))
      expect tick(producer, today, number) is :recorded
        and tick(producer, today, number) is :recorded
    }

    expect tick(producer, today, write(writer, shouted(mara, "Ow!", 1))) fails e
      and e.message.contains("has 0s left")
    expect tick(producer, today, write(writer, spoken(mara, "Phew.", 100))) is :recorded
  })
}

test "a tick uses the latest estimate, whatever the screen showed" {
  play(() => {
    Studio { producer, writer, mara } = Studio()
    (number, today) = (write(writer, shouted(mara, "Run!", 5)), book(producer, mara, 0m, 30))
    revise(writer, number, shouted(mara, "Run!", 31))
    expect tick(producer, today, number) fails e and e.message.starts_with("That's 31s of shouting")
  })
}

test "a line can be ticked after its session, unless it was rewritten since" {
  play(() => {
    Studio { producer, writer, mara } = Studio()
    (kept, rewritten) =
      (write(writer, spoken(mara, "Hi.", 5)), write(writer, spoken(mara, "Bye.", 5)))
    yesterday = book(producer, mara, 0m, 30)
    wait(24h)
    revise(writer, kept, spoken(mara, "Hi.", 8))
    revise(writer, rewritten, spoken(mara, "Farewell.", 5))
    expect tick(producer, yesterday, kept) is :recorded
    expect tick(producer, yesterday, rewritten) fails e
      and e.message == "Line 2 was written this way after the session ended."
  })
}

test "a tick is refused too early, for another actor, twice over, or for words nobody wrote" {
  play(() => {
    Studio { producer, writer, mara } = Studio()
    number = write(writer, spoken(mara, "Hello.", 5))
    (today, later) = (book(producer, mara, 0m, 30), book(producer, mara, 1h, 30))
    expect tick(producer, later, number) fails e and e.message.contains("hasn't started yet")
    expect tick(producer, book(producer, cast_actor(producer, "Theo"), 0m, 30), number) fails e
      and e.message == "Line 1 is for a different actor."
    made_up = Seen.of(spoken(mara, "Goodbye.", 5).reading())
    expect producer.send(Server.ticks.tick(today, number, made_up)) fails e
      and e.message == "Line 1 has never read like that."

    _ = tick(producer, today, number)
    wait(61m)
    expect tick(producer, later, number) fails e and e.message.contains("in another session")
  })
}

test "a session that has recordings can't be moved or canceled" {
  play(() => {
    Studio { producer, writer, mara } = Studio()
    today = book(producer, mara, 0m, 30)
    _ = tick(producer, today, write(writer, spoken(mara, "Hello.", 5)))
    booking = producer.send(Server.run_sheet.of_session(today)).summary.booking
    moved = Edit.of(booking, Booking { ..booking, starts: booking.starts + 24h })
    expect producer.send(Server.bookings.change(today, moved)) fails e
      and e.message.ends_with("so its start can't move.")
    expect producer.send(Server.bookings.cancel(today, Seen.of(booking))) fails e
      and e.message.ends_with("so it can't be canceled.")
  })
}
