// What someone is told at a limit. state.tests has the store's rules for the limits, and
// slow/at_the_limits.py reaches each of them on the built server.
import tasks
import test_tabs { css }
import server/scenarios
import ./bookings
import ./helpers { Studio, book, cast_actor, previewing }
import ./history
import ./main { play }
import ./people { invited }
import ./saved/session { Booking }
import ./sessions

with scenarios, test_tabs

test "a draft or a paste that's too large is refused in a writer's words, beside its cells" {
  set_time_limit(120s)
  play(() => {
    writer = Studio().writer
    long_row = "\nMara\t{"A".repeat(2_000)}\t10"
    (rows, limit) = each(
      ("\tID" + "\nA".repeat(150_001), "150,000 rows for one draft"),
      ("\tID" + long_row.repeat(8_000), "16 MB for one draft"),
      (long_row.repeat(1_100), "2 MB for a paste with no ID column"),
    )

    tab = previewing(writer, "Actor\tWording\tSeconds\tShouted{rows}")
    expect tab.has_text(css("dialog .field"), "That's past the limit of {limit}.")
    expect writer.send(Server.history.of_line(1)) fails e and e.kind is :not_found
  })
}

test "two producers book an actor's last session at once, and the next is told of the limit" {
  set_time_limit(120s)
  play(() => {
    Studio { producer, mara, .. } = Studio()
    for hour in 1..1_000 { _ = book(producer, mara, 1h * hour, 1) }
    producers = [copy producer, invited("pat", :producer).0]
    _ = tasks.map_index(2, i => {
      producers[i].post_call(Server.bookings.book(mara, Booking {
        starts: Clock.now() + 1h * (2_000 + i),
      }))
    })

    expect producer.send(Server.sessions.upcoming()).size == 1_000
    tab = producer.open_tab("/cast/{mara}")
    tab.click("Book a session")
    tab.type("Starts", "2028-03-01T10:00")
    tab.click("Book it")
    expect tab.has_text(css("dialog"), "That actor is at the limit of 1,000 sessions")
    _ = book(producer, cast_actor(producer, "Theo"), 1h, 1)
  })
}
