import calls { Edit, Seen }
import time
import server/access_test { Customer }
import server/request_search
import server/scenarios { Reply, TestClient, anonymous, wait }
import server/two_worlds
import ./account { signed_in }
import ./bookings
import ./cast
import ./catching_up
import ./draft_plan { Choices }
import ./drafts
import ./helpers {
  Studio, as_actor, as_shown, book, bring_in, cast_actor, cut, revise, set_id, spoken, tick, write,
}
import ./main { play }
import ./pasting
import ./people { invited }
import ./run_sheet
import ./saved/actor { Profile }
import ./saved/line { Details }
import ./saved/session { Booking }
import ./script
import ./ticks

// This finds each export by itself, and fails if an actor can see or change what's another's, or if
// anyone can use what isn't for their role.
test "each route keeps actors apart, and each role to its own work" with scenarios {
  set_time_limit(5m)
  access_test.run(play, set_up_users, [:shared("/_calls/account/join"), :shared("/_calls/reset/*")])
}

// This sends thousands of made-up requests, and fails if any breaks a rule, panics or gets a 500.
test "no request breaks a rule" (seed: request_search.Seed) with scenarios {
  set_time_limit(5m)
  request_search.run(play, seed, set_up_users)
}

// This plays a scene twice, changing only a secret, and fails if any route then sends an outsider
// something different.
test "only a producer can tell what someone's email address is" with scenarios {
  set_time_limit(5m)
  two_worlds.run(play, worlds => {
    (producer, (bo, _)) = (signed_in("producer"), invited("bo"))
    _ = worlds.secretly_either(
      owner: producer,
      outsiders: [copy bo, anonymous()],
      () => producer.post_call(Server.people.invite("Ann", "ann@example.com", :actor)),
      () => producer.post_call(Server.people.invite("Ann", "amy@example.com", :actor)),
    )
    for outsider in [bo, anonymous()] {
      expect outsider.send(Server.pasting.add(cells_for("Ann", "Hello."))) fails _
      try_draft(outsider, draft_for("Ann", "Hello."))
    }
  })
}

test "an actor can't tell what another says, or what they've yet to be given themselves"
    with scenarios {
  set_time_limit(5m)
  two_worlds.run(play, worlds => {
    Studio { producer, writer, mara } = Studio()
    (actor, theo) = (as_actor(producer, mara, "mara"), cast_actor(producer, "Theo"))
    _ = write(writer, spoken(mara, "Hello.", 10))
    _ = book(producer, mara, 0m, 1)
    theirs = book(producer, theo, 0m, 1)

    // Mara's line is too long for the session, so it isn't on any list.
    _ = worlds.secretly_either(
      owner: writer,
      outsiders: [copy actor, anonymous()],
      () => write_for_both(writer, mara, theo, "The king dies."),
      () => write_for_both(writer, mara, theo, "The king lives."),
    )

    guess = Seen.of(spoken(theo, "The king dies.", 10).reading())
    for outsider in [actor, anonymous()] {
      expect outsider.send(Server.ticks.tick(theirs, 3, guess)) fails _
      expect outsider.send(Server.pasting.add(cells_for("Theo", "The king dies."))) fails _
      try_draft(outsider, draft_for("Theo", "The king dies."))
    }
  })
}

test "an actor can't tell that another has a session, or what's been ticked in it" with scenarios {
  set_time_limit(5m)
  is_tick = each(true, false)
  two_worlds.run(play, worlds => {
    Studio { producer, writer, mara } = Studio()
    (actor, theo) = (as_actor(producer, mara, "mara"), cast_actor(producer, "Theo"))

    // Mara recorded this line before it went to Theo, so it's still on her session's list.
    number = write(writer, spoken(mara, "Hello.", 10))
    _ = tick(producer, book(producer, mara, 0m, 1), number)
    revise(writer, number, spoken(theo, "Hello.", 10))
    theirs = book(producer, theo, 0m, 1)
    (heard, booking) = (spoken(theo, "Hello.", 10), Booking { starts: Clock.now() + 1h })
    _ = worlds.secretly(owner: producer, outsiders: [copy actor, anonymous()], () => if is_tick {
      producer.post_call(Server.ticks.tick(theirs, number, Seen.of(heard.reading())))
    } else {
      producer.post_call(Server.bookings.book(theo, booking))
    })

    guess_at_line(actor, number, heard)
  })
}

test "an actor can't tell what a line says while it's another's" with scenarios {
  set_time_limit(5m)
  comes_back = each(false, true)
  two_worlds.run(play, worlds => {
    Studio { producer, writer, mara } = Studio()
    (actor, theo) = (as_actor(producer, mara, "mara"), cast_actor(producer, "Theo"))
    first = spoken(mara, "Hello.", 10)
    number = write(writer, first)
    _ = tick(producer, book(producer, mara, 0m, 1), number)
    _ = worlds.secretly_either(
      owner: writer,
      outsiders: [copy actor, anonymous()],
      () => writer.post_call(
        Server.script.revise(number, Edit.of(first, spoken(theo, "The king dies.", 10)))
      ),
      () => writer.post_call(
        Server.script.revise(number, Edit.of(first, spoken(theo, "The king lives.", 10)))
      ),
    )

    guess_at_line(actor, number, spoken(theo, "The king dies.", 10))

    // Her list points out what a line used to say, so have it come back to her too.
    if comes_back { revise(writer, number, spoken(mara, "Goodbye.", 10)) }
  })
}

// The test can't make up these calls, and a refusal mustn't say whether the guess was right.
fn guess_at_line(actor: TestClient, number: Int, guess: Details) {
  for outsider in [copy actor, anonymous()] {
    expect outsider.send(Server.pasting.add(cells_for("Theo", guess.wording))) fails _
    try_draft(outsider, draft_for("Theo", guess.wording))
    expect outsider.send(Server.script.set_cut(number, Seen.of(guess), true)) fails _
  }
}

fn try_draft(outsider: TestClient, cells: Str) {
  expect outsider.send(Server.drafts.preview(cells, Choices {})) fails _
  expect outsider.send(Server.drafts.confirm(cells, Choices {}, Seen.of(""))) fails _
}

fn cells_for(actor: Str, wording: Str) -> Text {
  "Actor\tWording\tSeconds\tShouted\n{actor}\t{wording}\t5\tyes"
}

fn draft_for(actor: Str, wording: Str) -> Text {
  "ID\tActor\tWording\tSeconds\tShouted\nnew-{actor}\t{actor}\t{wording}\t5\tyes"
}

fn write_for_both(writer: TestClient, mara: Str, theo: Str, wording: Str) -> Reply {
  _ = write(writer, spoken(mara, wording, 100))
  writer.post_call(Server.script.add(spoken(theo, wording, 10)))
}

// Each role's own routes follow `except`, so that one that's added later is refused too.
const not_for_actors = """
  /_calls/* except /_calls/account/* /_calls/reset/* /_calls/session /_calls/sign_out
  /_calls/overview/standings /_calls/sessions/* /_calls/run_sheet/of_session
  """

const not_for_writers = """
  {not_for_actors} /_calls/cast/list /_calls/history/* /_calls/script/* /_calls/script_table/*
  /_calls/shortfall/* /_calls/pasting/* /_calls/drafts/*
  """

const for_writers_or_producers: List<Text> = [
  "/_calls/actor_accounts/*",
  "/_calls/bookings/*",
  "/_calls/cast/*",
  "/_calls/catching_up/*",
  "/_calls/drafts/*",
  "/_calls/history/*",
  "/_calls/pasting/*",
  "/_calls/people/*",
  "/_calls/run_sheet/other_lines",
  "/_calls/script/*",
  "/_calls/script_table/*",
  "/_calls/shortfall/*",
  "/_calls/ticks/*",
]

// This is called for each of two actors, on one server.
fn set_up_users(name: Str) -> Customer {
  (signed_out, producer) = (invited("old-{name}").0, signed_in("producer"))
  expect signed_out.post("/_calls/sign_out", "").status() == 204
  ((writer, _), (leaver, leaver_id)) =
    (invited("writer-{name}", :writer), invited("left-{name}", :writer))
  actor_id = cast_actor(producer, name)
  actor = as_actor(producer, actor_id, name)
  give_work(producer, actor_id, name)
  undo_mistakes(producer, actor_id, name)
  Customer {
    people: [copy actor],
    staff: [copy producer, copy writer],  // They may see every actor's work.
    staff_only: for_writers_or_producers,
    refused: [
      (signed_out, "/_calls/account/me"),
      (actor, not_for_actors),
      (writer, not_for_writers),
    ],
    leavers: [(leaver, producer.new_call(Server.people.set_disabled(leaver_id, true)))],
  }
}

// Leaves the actor with a session in each phase, and a line that's waiting for a retake.
fn give_work(producer: TestClient, actor_id: Str, name: Str) {
  line = spoken(actor_id, "Hello from {name}.", 10)
  number = write(producer, line)
  _ = tick(producer, book(producer, actor_id, -50s, 1), number)
  wait(11s)
  revise(producer, number, Details {
    ..line,
    wording: "Bye from {name}.",
    scene: name,
    character: name,
    direction: name,
  })

  set_id(producer, number, "id-{name}")
  cut(producer, write(producer, line))
  start_and_finish(producer, book(producer, actor_id, 1h, 10))
  today = book(producer, actor_id, 0m, 60)
  _ = producer.send(Server.catching_up.tick_all(today, as_shown(producer, [write(producer, line)])))
  _ = book(producer, actor_id, 24h, 10)
  cells = cells_for(name, "Hey from {name}!")
  _ = producer.send(Server.pasting.preview(cells))
  _ = producer.send(Server.pasting.add(cells))
  _ = bring_in(producer, draft_for(name, "Ho from {name}!"))
}

// The search can only replay a call that sends a time if that time is fixed.
fn undo_mistakes(producer: TestClient, actor_id: Str, name: Str) {
  booking = Booking { starts: time.parse("2028-01-10T10:00:00Z") else panic("that's a time") }
  (id, longer) =
    (producer.send(Server.bookings.book(actor_id, booking)), Booking { ..booking, minutes: 90 })
  _ = producer.send(Server.bookings.change(id, Edit.of(booking, longer)))
  producer.send(Server.bookings.cancel(id, Seen.of(longer)))

  spare = Profile { name: "spare-{name}", shouting_limit: 0 }
  producer.send(Server.cast.remove(producer.send(Server.cast.add(spare)), Seen.of(spare)))
}

fn start_and_finish(producer: TestClient, id: Str) {
  as_booked = producer.send(Server.run_sheet.of_session(id)).summary.booking
  producer.send(Server.bookings.start_now(id, Seen.of(as_booked)))
  as_started = producer.send(Server.run_sheet.of_session(id)).summary.booking
  producer.send(Server.bookings.finish(id, Seen.of(as_started)))
}
