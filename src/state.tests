// These tests break each rule on purpose. The mutations never do, so nothing else would notice if a
// rule were weakened or removed.
import ./saved/actor { Profile }
import ./saved/line { Details, LineId, Revision, Wording }
import ./saved/session { Booking, Recording }

fn sample_state() -> State {
  var sample = State {}
  sample.actors.insert("mara", actor_called("Mara", 30))
  sample.lines.insert(1, Private("mara", line_for("mara", "Run!")))
  sample.lines.insert(3, Private("mara", Line { ..line_for("mara", "Run!"), is_cut: true }))
  sample.sessions.insert("first", Private("mara", session_after(0m)))
  sample.sessions.insert("loud", with_shouts([20, 15, 5]))  // from before the limit was lowered
  sample
}

// It lasts for an hour.
fn session_after(delay: Duration) -> Session {
  Session { actor_id: "mara", booking: Booking { starts: Moment.epoch() + delay } }
}

fn with_shouts(lengths: [Int]) -> Private<Session> {
  details = line_for("mara", "Run!").current.details
  recordings = lengths.map(seconds => Recording {
    number: 1,
    details: Frozen.of(Details { ..details, seconds }),
  })

  Private("mara", Session { ..session_after(24h), recordings })
}

fn line_for(actor_id: Str, wording: Wording) -> Line {
  details = Details { actor_id, wording, seconds: 20, is_shouted: true }
  Line { current: Frozen.of(Revision { details, author_id: "ann", at: Moment.epoch() }) }
}

fn actor_called(name: Name, shouting_limit: Int) -> Actor {
  Actor { profile: Profile { name, shouting_limit } }
}

// Returns the rule that stops someone with this role from making the edit, if any does.
fn broken_rule(role: Role, make_edit: fn(edit State)) -> Text? {
  broken_rule_in(sample_state(), role, make_edit)
}

fn broken_rule_in(before: State, role: Role, make_edit: fn(edit State)) -> Text? {
  var after = copy before, tx = saved_state.fake_tx("ann", Moment.epoch(), role.rank())
  make_edit(edit after)
  saved_state.run_rules(before, after, edit tx)
  tx.broken_rule.map(rule => "{rule.text()}")
}

test "only a producer can set someone else's name" {
  expect broken_rule(:actor, db => db.names.put("ann", "Ann")) is none
  expect broken_rule(:producer, db => db.names.put("bo", "Bo")) is none
  expect broken_rule(:writer, db => db.names.put("bo", "Bo"))
    == "only a producer can set someone else's name"
}

test "only a producer changes the cast or a shouting limit" {
  louder = actor_called("Mara", 60)
  expect broken_rule(:producer, db => db.actors.put("mara", louder)) is none
  expect broken_rule(each(:actor, :writer), db => db.actors.put("mara", louder))
    == "only a producer changes the cast or a shouting limit"
}

test "only a writer or a producer changes the script" {
  line = Private("mara", line_for("mara", "Hide!"))
  expect broken_rule(each(:writer, :producer), db => db.lines.put(2, line)) is none
  expect broken_rule(:actor, db => db.lines.put(2, line))
    == "only a writer or a producer changes the script"
}

test "a line belongs to its actor, who is in the cast" {
  line = Private(each("mara", "nobody"), line_for("nobody", "Hide!"))
  expect broken_rule(:writer, db => db.lines.put(2, line)) == "a line belongs to its actor"
}

test "no two lines share an ID, whatever its case, and even if one is cut" {
  var db = sample_state()
  db.lines.put(2, Private("mara", Line { ..line_for("mara", "Hide!"), id: "A1", is_cut: true }))
  (id, is_taken) = each((LineId("A1"), true), (LineId("a1"), true), (LineId("A2"), false))
  expect db.lines.has_conflict(4, Private("mara", Line { ..line_for("mara", "Go!"), id }))
    == is_taken
}

test "a line's history is never lost or changed" {
  (first, rewrite) = (line_for("mara", "Run!"), line_for("mara", "Hide!"))
  revised = Line { ..rewrite, earlier: Frozen.of(first.revisions()) }
  expect broken_rule(:writer, db => db.lines.put(1, Private("mara", revised))) is none

  rule = "a line's history is never lost or changed"
  expect broken_rule(:writer, db => db.lines.put(1, Private("mara", rewrite))) == rule
  expect broken_rule(:producer, db => db.lines.remove(1)) == rule
}

test "a rewrite never cuts a line, or brings back one that has no ID" {
  first = line_for("mara", "Run!")
  expect broken_rule(:writer, db => db.lines.put(1, Private("mara", Line {
    ..first,
    is_cut: true,
  }))) is none

  rule = "a rewrite never cuts a line, or brings back one that has no ID"
  (number, is_cut) = each((1, true), (3, false))
  revised = Line { ..line_for("mara", "Hide!"), earlier: Frozen.of(first.revisions()), is_cut }
  expect broken_rule(:writer, db => db.lines.put(number, Private("mara", revised))) == rule

  with_id = Private("mara", Line { ..revised, id: "A1" })
  expect broken_rule(:writer, db => db.lines.put(number, with_id))
    == if is_cut { some(rule) } else { none }
}

test "only a producer books a session or ticks a line" {
  expect broken_rule(:producer, db => db.sessions.remove("first")) is none
  expect broken_rule(each(:actor, :writer), db => db.sessions.remove("first"))
    == "only a producer books a session or ticks a line"
}

test "a session belongs to its actor" {
  expect broken_rule(:producer, db => db.sessions.put("next", Private("theo", session_after(2h))))
    == "a session belongs to its actor"
}

test "an actor is never in two sessions at once" {
  expect broken_rule(:producer, db => db.sessions.put("next", Private("mara", session_after(60m))))
    is none
  expect broken_rule(:producer, db => db.sessions.put("next", Private("mara", session_after(59m))))
    == "an actor is never in two sessions at once"
}

test "no tick takes a session over the shouting limit" {
  expect broken_rule(:producer, db => db.sessions.put("loud", with_shouts([20, 15]))) is none
  expect broken_rule(:producer, db => db.sessions.put("loud", with_shouts([20, 15, 5, 1])))
    == "no tick takes a session over the shouting limit"
  expect broken_rule(:producer, db => db.sessions.put("first", with_shouts([31])))
    == "no tick takes a session over the shouting limit"
}

test "a session that has recordings stays" {
  expect broken_rule(:producer, db => db.sessions.remove("loud"))
    == "a session that has recordings stays"
}

// Edits the session that has three recordings, as a producer.
fn rule_against(make_edit: fn(edit Session)) -> Text? {
  var session = copy inside(with_shouts([20, 15, 5]))
  make_edit(edit session)
  broken_rule(:producer, db => db.sessions.put("loud", Private(session.actor_id, session)))
}

test "a session keeps its recordings when its time changes" {
  expect rule_against(it => { it.finished_at = it.booking.starts + 1m }) is none
  expect rule_against(it => { it.booking.minutes = 90 }) is none

  rule = "a session keeps its recordings when its time changes"
  expect rule_against(it => {
    it.finished_at = it.booking.starts + 1m
    it.recordings.clear()
  }) == rule

  expect rule_against(it => {
    it.booking.minutes = 90
    it.recordings.truncate(2)
  }) == rule
}

test "recordings are never altered, and are taken back one at a time" {
  expect rule_against(it => { _ = it.recordings.remove(each(0..3)) }) is none

  rule = "recordings are never altered, and are taken back one at a time"
  expect rule_against(it => it.recordings.clear()) == rule
  expect rule_against(it => it.recordings[each(0..3)].details.edit_value(was => {
    was.seconds = 1
  })) == rule
}

test "a session that has recordings keeps its actor and its start" {
  rule = "a session that has recordings keeps its actor and its start"
  expect rule_against(it => { it.booking.starts = it.booking.starts + 1m }) == rule
  expect rule_against(it => { it.actor_id = "theo" }) == rule
  expect broken_rule(:producer, db => db.sessions.put("first", Private("mara", session_after(1m))))
    is none
}

// Ticks a line in a new session, which starts after `delay`.
fn rule_against_tick(delay: Duration, number: Int, details: Details) -> Text? {
  session = Session {
    ..session_after(delay),
    recordings: [Recording { number, details: Frozen.of(details) }],
  }

  broken_rule(:producer, db => {
    db.sessions.remove("first")
    db.lines.put(2, Private("mara", line_for("mara", "Hide!")))
    db.lines.put(4, Private("theo", line_for("theo", "Hide!")))
    db.actors.put("theo", actor_called("Theo", 30))
    db.sessions.put("next", Private("mara", session))
  })
}

test "a tick is of a version that its session's actor could have read in it" {
  hide = line_for("mara", "Hide!").current.details
  expect rule_against_tick(each(0m, -60m), 2, hide) is none

  rule = "a tick is of a version that its session's actor could have read in it"
  expect rule_against_tick(each(1m, -61m), 2, hide) == rule  // before it starts, or was written
  expect rule_against_tick(0m, each(1, 9), hide) == rule
  expect rule_against_tick(0m, 2, Details { ..hide, seconds: 1 }) == rule
  expect rule_against_tick(0m, 4, Details { ..hide, actor_id: "theo" }) == rule
}

test "one wording of a line is ticked in at most one session" {
  expect rule_against_tick(0m, 1, line_for("mara", "Run!").current.details)
    == "one wording of a line is ticked in at most one session"
}

test "an actor who has lines or sessions stays in the cast" {
  expect broken_rule(:producer, db => db.actors.remove("mara"))
    == "an actor who has lines or sessions stays in the cast"
}

// ## Limits

test "the script grows to 250,000 lines, and no further" {
  set_time_limit(120s)
  line = Private("mara", line_for("mara", "Hide!"))
  var db = sample_state()
  for number in 4..=250_000 { db.lines.put(number, line) }
  expect broken_rule_in(db, :writer, it => it.lines.put(2, line)) is none
  db.lines.put(2, line)
  expect broken_rule_in(db, :writer, it => it.lines.put(250_001, line)) == Limit.lines.refusal
}

// Each of its versions counts as 2,000 bytes, since "é" takes two.
fn line_of_a_megabyte() -> Line {
  first = line_for("mara", "é".repeat(950))
  Line { ..first, earlier: Frozen.of(List.filled(499, first.current.value)) }
}

test "history grows to 300 MB, and a script that's past that can still be cut, but not rewritten" {
  set_time_limit(120s)
  line = line_of_a_megabyte()
  var db = State {}
  db.actors.insert("mara", actor_called("Mara", 30))
  for number in 1..300 { db.lines.put(number, Private("mara", line)) }
  expect broken_rule_in(db, :writer, it => it.lines.put(300, Private("mara", line))) is none

  for number in 300..=each(300, 301) { db.lines.put(number, Private("mara", line)) }
  var rewritten = copy line
  rewritten.revise(line_for("mara", "Hide!").current)
  expect broken_rule_in(db, :writer, it => it.lines.put(1, Private("mara", rewritten)))
    == Limit.history_bytes.refusal
  cut = Line { ..line, is_cut: true }
  expect broken_rule_in(db, :writer, it => it.lines.put(1, Private("mara", cut))) is none
}

test "the cast grows to 2,000 actors and their sessions to 20,000, and no further" {
  set_time_limit(120s)
  var db = State {}
  for i in 0..1_999 { db.actors.put("{i}", actor_called("Actor {i}", 30)) }
  for i in 0..19_999 {
    actor_id = "{i % 1_999}"
    db.sessions.put("{i}", Private(actor_id, Session { ..session_after(1h * i), actor_id }))
  }

  expect broken_rule_in(db, :producer, it => {
    it.actors.put("mara", actor_called("Mara", 30))
    it.sessions.put("first", Private("mara", session_after(0m)))
  }) is none

  db.actors.put("mara", actor_called("Mara", 30))
  db.sessions.put("first", Private("mara", session_after(0m)))
  expect broken_rule_in(db, :producer, it => it.actors.put("theo", actor_called("Theo", 30)))
    == Limit.cast.refusal
  expect broken_rule_in(
    db,
    :producer,
    it => it.sessions.put("next", Private("mara", session_after(2h))),
  ) == Limit.sessions.refusal
}

test "an actor who is past the limit on sessions gets no more, but theirs can still be changed" {
  set_time_limit(120s)
  var db = sample_state()
  for i in 0..1_000 {
    db.sessions.put("{i}", Private("mara", session_after(48h + 1h * i)))
  }

  expect broken_rule_in(
    db,
    :producer,
    it => it.sessions.put("next", Private("mara", session_after(2h))),
  ) == Limit.own_sessions.refusal
  expect broken_rule_in(db, :producer, it => it.sessions.put("loud", with_shouts([20, 15]))) is none
}
