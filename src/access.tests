import server/access_test { Customer }
import server/scenarios { anonymous }
import server/two_worlds
import ./account { joined, signed_in }
import ./helpers { book, cast_actor, spoken, tick, write }
import ./main { play }
import ./people { invited }

// This finds each export by itself, and fails if an actor can see or change what's another's, or if
// anyone can use what isn't for their role.
test "each route keeps actors apart, and each role to its own work" with scenarios {
  set_time_limit(5m)
  access_test.run(play, set_up_users, [:shared("/_calls/account/join"), :shared("/_calls/reset/*")])
}

// This plays a scene twice, changing only a secret, and fails if any route then sends an outsider
// something different.
test "only a producer can tell what someone's email address is" with scenarios {
  set_time_limit(5m)
  two_worlds.run(play, worlds => {
    (producer, (bo, _)) = (signed_in("producer"), invited("bo"))
    _ = worlds.secretly_either(
      owner: producer,
      outsiders: [bo, anonymous()],
      () => producer.post_call(Server.people.invite("Ann", "ann@example.com", :actor)),
      () => producer.post_call(Server.people.invite("Ann", "amy@example.com", :actor)),
    )
  })
}

// Each role's own routes follow `except`, so that one that's added later is refused too.
const not_for_actors = """
  /_calls/* except /_calls/account/* /_calls/reset/* /_calls/session /_calls/sign_out
  /_calls/overview/standings
  """

const not_for_writers = """
  {not_for_actors} /_calls/cast/list /_calls/script/* /_calls/shortfall/* /_calls/run_sheet/of_session /_calls/script_table/* /_calls/history/* /_calls/sessions/*
  """

// This is called for each of two actors, on one server.
fn set_up_users(name: Str) -> Customer {
  (actor, signed_out, producer) = (joined(name), joined("old-{name}"), signed_in("producer"))
  expect signed_out.post("/_calls/sign_out", "").status() == 204
  ((writer, _), (leaver, leaver_id)) =
    (invited("writer-{name}", :writer), invited("left-{name}", :writer))
  actor_id = cast_actor(producer, name)
  number = write(writer, spoken(actor_id, "Hello from {name}.", 10))
  _ = tick(producer, book(producer, actor_id, 0m, 60), number)
  _ = book(producer, actor_id, 24h, 10)
  Customer {
    people: [copy actor],
    staff: [copy producer, copy writer],  // They may see every actor's work.
    staff_only: [
      "/_calls/people/*", "/_calls/cast/*", "/_calls/script/*", "/_calls/shortfall/*",
      "/_calls/run_sheet/*", "/_calls/script_table/*", "/_calls/history/*", "/_calls/bookings/*",
      "/_calls/sessions/*", "/_calls/ticks/*",
    ],
    refused: [
      (signed_out, "/_calls/account/me"),
      (actor, not_for_actors),
      (writer, not_for_writers),
    ],
    leavers: [(leaver, producer.new_call(Server.people.set_disabled(leaver_id, true)))],
  }
}
