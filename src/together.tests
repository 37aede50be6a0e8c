// What happens between people, and when the network or the server lets them down.
import calls { Edit, Seen }
import tasks
import test_tabs { css }
import time
import extra/data_table { Query }
import server/scenarios { TestClient, anonymous, kill, start, wait }
import ./bookings
import ./catching_up { Report }
import ./draft_plan { Choices }
import ./drafts
import ./helpers {
  Studio, as_actor, as_shown, book, cast_actor, draft_of, recorded, revise, shouted, spoken, tick,
  write,
}
import ./history
import ./main { play }
import ./people { invited }
import ./run_sheet
import ./saved/session { Booking }
import ./script
import ./script_table
import ./sessions
import ./ticks

with scenarios

test "five shouts are ticked at once, and only the three that fit are saved" {
  play(() => {
    Studio { producer, writer, mara } = Studio()
    (line, today) = (shouted(mara, "Run!", 10), book(producer, mara, 0m, 30))
    for _ in 0..5 { _ = write(writer, line) }
    producers = [copy producer, invited("pat", :producer).0]
    simulate(only: [], () => {
      replies = tasks.map_index(5, i => {
        producers[i % 2].post_call(Server.ticks.tick(today, i + 1, Seen.of(line.reading())))
      })

      expect replies.count(reply => reply.status() == 200) == 3
    })

    expect producer.send(Server.run_sheet.of_session(today)).summary.shouting.recorded == 30
  })
}

test "a tick and a rewrite race, and the line is a retake whichever wins" {
  play(() => {
    Studio { producer, writer, mara } = Studio()
    first = spoken(mara, "Go north.", 10)
    (number, today) = (write(writer, first), book(producer, mara, 0m, 30))
    rewriting = Server.script.revise(number, Edit.of(first, spoken(mara, "Go south.", 10)))
    simulate(only: [], () => {
      _ = tasks.map_index(2, i => if i == 0 {
        producer.post_call(Server.ticks.tick(today, number, Seen.of(first.reading())))
      } else {
        writer.post_call(rewriting)
      })
    })

    expect writer.send(Server.history.of_line(number)).status is :retake
  })
}

test "two producers tick down to one line at once, and each line is recorded and counted once" {
  play(() => {
    studio = Studio()
    (producer, today) = (studio.producer, studio.six_lines())
    producers = [copy producer, invited("pat", :producer).0]
    ticking = Server.catching_up.tick_all(today, as_shown(producer, [1, 3, 4, 2, 5]))
    simulate(only: [], () => {
      reports = tasks.map_index(2, i => producers[i].send(ticking))
      expect reports.sorted_by(it => it.ticked)
        == [Report { ticked: 0, still_to_tick: [] }, Report { ticked: 5, still_to_tick: [] }]
    })

    expect recorded(producer, today) == [1, 2, 3, 4, 5]
  })
}

test "ticking down races with a rewrite, and never covers it" {
  play(() => {
    studio = Studio()
    Studio { producer, writer, mara } = studio
    today = studio.six_lines()
    ticking = Server.catching_up.tick_all(today, as_shown(producer, [1, 3, 4]))
    change = Edit.of(spoken(mara, "Wait.", 10), spoken(mara, "Wait here.", 10))
    simulate(only: [], () => {
      _ = tasks.map_index(2, i => if i == 0 {
        expect producer.send(ticking).ticked == recorded(producer, today).size
      } else {
        _ = writer.send(Server.script.revise(3, change))
      })
    })

    expect writer.send(Server.history.of_line(3)).status.is_outstanding()
  })
}

test "ticking down is saved whole and counted right, even if the server crashes or its disk fails" {
  play(() => {
    studio = Studio()
    (producer, today) = (studio.producer, studio.six_lines())
    same_call = producer.with_header("idempotency-key", "first-break")
    ticking = Server.catching_up.tick_all(today, as_shown(producer, [1, 3, 4]))
    _ = simulate(() => same_call.post_call(ticking))
    expect recorded(producer, today) == [] or recorded(producer, today) == [1, 3, 4]
    expect same_call.send(ticking).ticked == 3 and recorded(producer, today) == [1, 3, 4]
  })
}

test "two producers book the same hour at once, and one of them gets it" {
  play(() => {
    Studio { producer, mara, .. } = Studio()
    producers = [copy producer, invited("pat", :producer).0]
    booking = Server.bookings.book(mara, Booking { starts: Clock.now() + 1h })
    simulate(only: [], () => { _ = tasks.map_index(2, i => producers[i].post_call(booking)) })
    expect producer.send(Server.sessions.upcoming()).size == 1
  })
}

test "writers who add lines at once each get a number of their own" {
  play(() => {
    Studio { writer, mara, .. } = Studio()
    simulate(only: [], () => {
      numbers = tasks.map_index(3, i => write(writer, spoken(mara, "Line {i}.", 5)))
      expect numbers.sorted() == [1, 2, 3]
    })
  })
}

test "two writers confirm one draft at once, and it's saved once" {
  play(() => {
    studio = Studio()
    _ = studio.four_lines()
    writers = [copy studio.writer, invited("will", :writer).0]
    confirming = confirmation(studio.writer, draft_of(["A4|Hi.|10", "A5|Goodbye.|10"]))
    simulate(only: [], () => {
      replies = tasks.map_index(2, i => writers[i].post_call(confirming))
      expect replies.count(reply => reply.status() < 300) == 1
    })

    expect studio.writer.send(Server.history.of_line(4)).versions.size == 2
    expect script_of(studio.writer)[3..] == ["A4 Hi.", "A5 Goodbye."]
  })
}

test "a draft races with a line that's given its new ID, and just one of them has it" {
  play(() => {
    Studio { producer, writer, mara } = Studio()
    confirming = confirmation(writer, draft_of(["A5|Goodbye.|10"]))
    adding = Server.script.add(spoken(mara, "Hello.", 10), line_id: "a5")
    simulate(only: [], () => {
      _ = tasks.map_index(2, i => if i == 0 {
        writer.post_call(confirming)
      } else {
        producer.post_call(adding)
      })
    })

    expect script_of(writer) == ["A5 Goodbye."] or script_of(writer) == ["a5 Hello."]
  })
}

test "a draft is saved whole or not at all, even if the server crashes or its disk fails" {
  play(() => {
    Studio { writer, mara, .. } = Studio()
    _ = writer.send(Server.script.add(spoken(mara, "Hello.", 10), line_id: "A4"))
    same_call = writer.with_header("idempotency-key", "first-draft")
    confirming = confirmation(writer, draft_of(["A4|Hi.|10", "A5|Goodbye.|10"]))
    _ = simulate(() => same_call.post_call(confirming))
    expect script_of(writer) == ["A4 Hello."] or script_of(writer) == ["A4 Hi.", "A5 Goodbye."]
    same_call.send(confirming)
    expect script_of(writer) == ["A4 Hi.", "A5 Goodbye."]
  })
}

fn confirmation(writer: TestClient, cells: Str) -> calls.ExportCall<()> {
  seen = Seen.of(writer.send(Server.drafts.preview(cells, Choices {})).fingerprint)
  Server.drafts.confirm(cells, Choices {}, seen)
}

fn script_of(reader: TestClient) -> List<Text> {
  reader.send(Server.script_table.page(Query {})).rows.map(it => "{it.id else ""} {it.wording}")
}

test "a tick is saved once, whatever the network does" with test_tabs {
  play(() => {
    Studio { producer, writer, mara } = Studio()
    _ = write(writer, shouted(mara, "Run!", 10))
    tab = producer.open_tab("/sessions/{book(producer, mara, 0m, 30)}")
    tab.set_network(each(:lost_request(1), :lost_reply(1), :repeat(5s)))
    tab.click("Line 1 recorded")
    wait(45s)
    expect tab.texts(css(".ticked .read")) == ["Run!"]
    expect tab.texts(css(".meter b")) == ["10s of 30m", "10s of 30s"]
  })
}

test "a line is added once, even if the server crashes or its disk fails" {
  play(() => {
    Studio { writer, mara, .. } = Studio()
    same_call = writer.with_header("idempotency-key", "first-line")
    adding = Server.script.add(spoken(mara, "Hello.", 5))
    _ = simulate(() => same_call.post_call(adding))
    expect same_call.send(adding) == 1
    expect write(writer, spoken(mara, "Goodbye.", 5)) == 2
  })
}

test "a restart keeps the script, the ticks and the plan" {
  play(() => {
    Studio { producer, writer, mara } = Studio()
    today = book(producer, mara, 0m, 30)
    for wording in ["One!", "Two!"] {
      _ = tick(producer, today, write(writer, shouted(mara, wording, 10)))
    }

    revise(writer, 1, shouted(mara, "Three!", 10))
    actor = as_actor(producer, mara, "mara")
    before = actor.send(Server.run_sheet.of_session(today))
    expect before.shouted.size == 2 and before.superseded.size == 1
    kill()
    start([])
    expect actor.send(Server.run_sheet.of_session(today)) == before
  })
}

test "a screen that's open on a canceled session says so" with test_tabs {
  play(() => {
    Studio { producer, mara, .. } = Studio()
    id = book(producer, mara, 1h, 30)
    tab = as_actor(producer, mara, "mara").open_tab("/sessions/{id}")
    booking = producer.send(Server.run_sheet.of_session(id)).summary.booking
    producer.send(Server.bookings.cancel(id, Seen.of(booking)))
    wait(3s)
    expect tab.has_text(css("body"), "There's no such session. It may have been canceled.")
  })
}

test "whoever calls for what their page hides is told why not" {
  play(() => {
    Studio { producer, writer, mara } = Studio()
    line = spoken(mara, "Hello.", 5)
    ticking =
      Server.ticks.tick(book(producer, mara, 0m, 30), write(writer, line), Seen.of(line.reading()))
    actor = as_actor(producer, mara, "mara")
    for caller in [copy writer, copy actor] {
      expect caller.send(ticking) fails e
        and e.message == "Only a producer can book sessions and tick off lines."
      expect cast_actor(caller, "Theo") fails e
        and e.message == "Only a producer can change the cast."
    }

    expect write(actor, line) fails e
      and e.message == "Only a writer or a producer can change the script."
    expect anonymous().send(ticking) fails e and e.kind is :signed_out
    expect anonymous().send(Server.sessions.upcoming()) fails e and e.kind is :signed_out
  })
}

test "a session that's booked absurdly far ahead breaks no screen" with test_tabs {
  play(() => {
    Studio { producer, writer, mara } = Studio()
    _ = write(writer, spoken(mara, "Hello.", 5))
    starts = time.parse("9999-12-31T23:30:00Z") else panic("that's a time")
    id = producer.send(Server.bookings.book(mara, Booking { starts }))
    for address in ["/", "/sessions", "/sessions/{id}"] {
      expect producer.open_tab(address).is_visible("1 line to record")
    }
  })
}
