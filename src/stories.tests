// Plays generated stories on the real server, and compares what its queries send with a notebook of
// what was done. The proofs stop at `Schedule`, and this covers the way from there to the page.
import calls { Edit, Seen }
import server/scenarios { TestClient, wait }
import ./account { signed_in }
import ./cast
import ./helpers { book, cast_actor, cut, revise, write }
import ./main { play }
import ./run_sheet { SheetLine }
import ./saved/actor { Profile }
import ./saved/line { Details }
import ./shortfall
import ./ticks

// There are few choices of each thing, so that stories often come back to the same line or words.
type Pick = Int where 0 <= it <= 5
type Length = Int where 5 <= it <= 40
data Words { for_theo: Bool, is_polite: Bool, is_shouted: Bool, seconds: Length }

type Step =
  | write(Words)
  | rewrite(Pick, Words)
  | cut(Pick)
  | book(for_theo: Bool, minutes_away: Pick)
  | tick(version: Pick, session: Pick)
  | untick(Pick)
  | set_limit(Length)
  | wait

data Version { number: Int, details: Details }
data Tick { session_id: Text, version: Version }

type Notebook {
  producer: TestClient,
  mara: Text,
  theo: Text,
  maras_limit: Int = 30,
  versions: List<Version> = [],
  lines: Map<Int, Details> = Map(),  // those that aren't cut
  session_ids: List<Text> = [],
  ticks: List<Tick> = [],
}

const opening: List<Step> = [
  :book(false, 0),
  :book(false, 3),
  :write(Words { for_theo: false, is_polite: false, is_shouted: true, seconds: 20 }),
  :write(Words { for_theo: false, is_polite: true, is_shouted: false, seconds: 30 }),
  :write(Words { for_theo: false, is_polite: true, is_shouted: true, seconds: 15 }),
]

test "whatever happens, the lists hold each outstanding line once, within the limit" (
  steps: [Step; 12],
) with scenarios {
  set_time_limit(120s)
  play(() => {
    producer = signed_in("producer")
    (mara, theo) = (cast_actor(producer, "Mara", 30), cast_actor(producer, "Theo", 30))
    var notebook = Notebook { producer, mara, theo }
    for step in opening { notebook.try_step(step) }
    for step in steps {
      notebook.try_step(step)
      notebook.compare()
    }
  })
}

// A step that's refused, with a reason, is left out of the notebook.
fn Notebook.try_step(edit self, step: Step) {
  @take_step(step) catch refusal { expect refusal.kind is :invalid }
}

fn Notebook.take_step(edit self, step: Step) {
  match step {
    :write(words) => @note(write(@producer, @details(words)), @details(words))
    :rewrite(pick, words) => if @lines.has(pick) {
      revise(@producer, pick, @details(words))
      @note(pick, @details(words))
    }
    :cut(pick) => if @lines.swap_remove(pick) is not none { cut(@producer, pick) }
    :book(for_theo, away) => @session_ids.push(book(@producer, @actor(for_theo), 1m * away, 1))
    :tick(version, session) => @tick(Tick {
      session_id: @session_ids[session % @session_ids.size],
      version: @versions[version % @versions.size],
    })
    :untick(pick) => if pick < @ticks.size {
      Tick { session_id, version } = @ticks.remove(pick)
      @producer.send(Server.ticks.untick(session_id, version.number, version.details.reading()))
    }
    :set_limit(limit) => {
      was = Profile { name: "Mara", shouting_limit: @maras_limit }
      _ = @producer.send(Server.cast.change(@mara, Edit.of(was, Profile {
        ..was,
        shouting_limit: limit,
      })))

      @maras_limit = limit
    }
    // This is far enough from a whole minute that no session ends in the middle of `compare`.
    :wait => wait(93s)
  }
}

fn Notebook.actor(self, is_theo: Bool) -> Text {
  if is_theo { @theo } else { @mara }
}

fn Notebook.details(self, words: Words) -> Details {
  Details {
    actor_id: @actor(words.for_theo),
    wording: if words.is_polite { "Please go." } else { "Go." },
    seconds: words.seconds,
    is_shouted: words.is_shouted,
  }
}

fn Notebook.note(edit self, number: Int, take details: Details) {
  @versions.push(Version { number, details })
  @lines[number] = details
}

fn sound_alike(a: Version, b: Version) -> Bool {
  a.number == b.number
    and a.details.wording == b.details.wording
    and a.details.actor_id == b.details.actor_id
    and a.details.is_shouted == b.details.is_shouted
}

fn Notebook.is_heard(self, version: Version) -> Bool {
  @ticks.any(it => sound_alike(it.version, version))
}

fn Notebook.tick(edit self, tick: Tick) {
  Version { number, details } = tick.version
  _ = @producer.send(Server.ticks.tick(tick.session_id, number, Seen.of(details.reading())))
  latest = @versions.last_where(it => sound_alike(it, tick.version)) else panic("it's one of them")
  if not @is_heard(latest) { @ticks.push(Tick { ..tick, version: latest }) }
}

fn Notebook.compare(self) {
  var shown = List<Int>()
  for id in @session_ids { shown.append(@checked_list(id).map(line => line.number)) }
  for actor_id in [@mara, @theo] {
    shown.append(
      @producer.send(Server.shortfall.of_actor(actor_id)).left_out.map(line => line.number)
    )
  }

  outstanding =
    @lines.keys().filter(number => not @is_heard(Version { number, details: @lines[number] }))
  expect shown.sorted() == outstanding.sorted()
}

// Returns the lines that are still to be read in a session.
fn Notebook.checked_list(self, id: Str) -> List<SheetLine> {
  sheet = @producer.send(Server.run_sheet.of_session(id))
  expect not sheet.spoken.any(line => line.details.is_shouted)
  to_read = (sheet.spoken + sheet.shouted).filter(line => not line.is_ticked)
  for line in to_read {
    expect line.details == @lines[line.number] and line.details.actor_id == sheet.summary.actor_id
  }

  done = shouting_in(@ticks.filter(it => it.session_id == id).map(it => it.version.details))
  to_come = shouting_in(to_read.map(line => line.details))
  limit = if sheet.summary.actor_id == @mara { @maras_limit } else { 30 }
  expect to_come == 0 or done + to_come <= limit
  expect (sheet.summary.shouting.recorded, sheet.summary.shouting.planned) == (done, to_come)
  to_read
}

fn shouting_in(lines: [Details]) -> Int { lines.filter(it => it.is_shouted).sum(it => it.seconds) }
