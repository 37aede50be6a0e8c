import server/scenarios { TestClient, wait }
import ./helpers { Studio, book, cast_actor, spoken, write }
import ./main { play }
import ./run_sheet
import ./sessions { Summary }

with scenarios

fn summary(reader: TestClient, id: Str) -> Summary {
  reader.send(Server.run_sheet.of_session(id)).summary
}

test "an actor's sessions may touch but not overlap, and other actors' don't matter" {
  play(() => {
    Studio { producer, mara, .. } = Studio()
    first = summary(producer, book(producer, mara, 1h, 60)).booking
    overlapping = Booking { starts: first.starts + each(-59m, 0m, 59m), minutes: 60 }
    expect producer.send(Server.bookings.book(mara, overlapping)) fails e
      and e.message == "Mara has another session at that time."

    _ = producer.send(Server.bookings.book(cast_actor(producer, "Theo"), overlapping))
    touching = Booking { starts: first.ends(), minutes: 60 }
    second = producer.send(Server.bookings.book(mara, touching))
    expect producer.send(Server.bookings.change(second, Edit.of(touching, overlapping))) fails e
      and e.message == "Mara has another session at that time."
  })
}

test "a session can't be booked wholly in the past, but may have just begun" {
  play(() => {
    Studio { producer, mara, .. } = Studio()
    expect book(producer, mara, -61m, 60) fails e and e.message.contains("would already be over")
    expect summary(producer, book(producer, mara, -5m, 60)).phase is :under_way
  })
}

test "a session starts and ends by the clock, and can be extended once it's over" {
  play(() => {
    Studio { producer, mara, .. } = Studio()
    id = book(producer, mara, 10m, 30)
    wait(9m)
    expect summary(producer, id).phase is :upcoming
    wait(2m)
    expect summary(producer, id).phase is :under_way
    wait(30m)
    Summary { booking, phase, .. } = summary(producer, id)
    expect phase is :over

    _ = producer.send(Server.bookings.change(id, Edit.of(booking, Booking {
      ..booking,
      minutes: 45,
    })))

    expect summary(producer, id).phase is :under_way
  })
}

test "a session can be started and finished early, each only once" {
  play(() => {
    Studio { producer, mara, .. } = Studio()
    id = book(producer, mara, 24h, 30)
    as_booked = Seen.of(summary(producer, id).booking)
    expect producer.send(Server.bookings.finish(id, as_booked)) fails e
      and e.message == "This session hasn't started yet."

    producer.send(Server.bookings.start_now(id, as_booked))
    expect producer.send(Server.bookings.cancel(id, as_booked)) fails e
      and e.code == "changed_elsewhere"
    expect producer.send(Server.bookings.finish(id, as_booked)) fails e
      and e.code == "changed_elsewhere"
    as_started = Seen.of(summary(producer, id).booking)
    expect producer.send(Server.bookings.start_now(id, as_started)) fails e
      and e.message == "This session has already started."

    producer.send(Server.bookings.finish(id, as_started))
    finished = summary(producer, id)
    wait(1m)
    producer.send(Server.bookings.finish(id, as_started))
    expect finished.phase is :over and summary(producer, id) == finished
  })
}

test "a later session that's started now takes the lines of the one that was first" {
  play(() => {
    Studio { producer, writer, mara } = Studio()
    for wording in ["One.", "Two."] { _ = write(writer, spoken(mara, wording, 60)) }
    both = [book(producer, mara, 24h, 1), book(producer, mara, 48h, 1)]
    expect both.map(id => listed(producer, id)) == [[1], [2]]
    producer.send(Server.bookings.start_now(both[1], Seen.of(summary(producer, both[1]).booking)))
    expect both.map(id => listed(producer, id)) == [[2], [1]]
  })
}

fn listed(reader: TestClient, id: Str) -> List<Int> {
  reader.send(Server.run_sheet.of_session(id)).spoken.map(it => it.number)
}
