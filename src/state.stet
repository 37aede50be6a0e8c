// What the server saves, and the rules that every change has to follow. The rows' types are in
// src/saved/, and access.stet says who may see them.
part state_claims

import server/members
import server/private_rows { Private }
import server/saved_state
import server/store
import ../share/limits { Limit }
import ./roles { Role }
import ./saved/actor { Actor, ActorIndexes, Name }
import ./saved/line { Line, id_key }
import ./saved/session { Recording, Session }

// A private row belongs to an actor, and its owner is their id in `actors`. A line's key is its
// number.
pub type State {
  pub names: store.Table<Text, Name> = store.Table(),  // by account id
  pub actors: store.Table<Text, Actor, store.InMemory, ActorIndexes> = store.Table(),  // by id
  pub lines: store.Table<Int, Private<Line>, store.InMemory, LineIndexes> = store.Table(),
  pub sessions: store.Table<Text, Private<Session>, store.InMemory, ByActor> = store.Table(),
}

pub data LineIndexes { actor: store.Index<Text>, id: store.Index<Text>, bytes: store.Index<Text> }

// The store refuses any change that would leave two lines with one ID.
pub LineIndexes is store.Indexes<Int, Private<Line>> {
  fn add_keys(edit self, _number: Int, row: Private<Line>) {
    @actor.add(row.owner)
    if row.read_for_index(@id).id is some(id) { @id.add_unique(id_key(id)) }
    @bytes.add_amount("", row.read_for_index(@bytes).saved_bytes())  // One key has the whole total.
  }
}

pub data ByActor { actor: store.Index<Text> }

pub ByActor is store.Indexes<Text, Private<Session>> {
  fn add_keys(edit self, _id: Text, row: Private<Session>) { @actor.add(row.owner) }
}

pub State is store.Tables

pub fn State.history_bytes(self) -> Int { @lines.sum_by(it => it.bytes, "") }

pub const database = saved_state.Database<State>.new()

// People sign in with an email address that they've shown is theirs. Their session is in a cookie.
pub const store_options: saved_state.Options = saved_state.Options {
  members: members.Options {
    token_transport: :cookie,
    names: :confirmed_emails,
    top_role: Role.producer.rank(),  // so that a producer who leaves can be removed by another
  },
  max_change_bytes: limits.largest_change,
}

pub State is saved_state.Stored {
  keeps_members = true
  keeps_jobs = true
  staff_role = Role.producer.rank()

  // This runs after every change, and nothing is saved if a rule is broken. `proved require` also
  // has `stet prove` show that no mutation can break it.
  fn rules(before: State, after: State, edit tx: saved_state.Tx) {
    State { names, actors, lines, sessions } = after
    is_producer = tx.role >= Role.producer.rank()

    only_own_name = names.all_changes(before.names, (member_id, _, _) => member_id == tx.user_id)
    tx.guard_rule("only a producer can set someone else's name", only_own_name or is_producer)

    kept_cast = tx.keeps_rule(
      "only a producer changes the cast or a shouting limit",
      actors.all_changes(before.actors, (_, _, _) => is_producer),
    )
    proved require kept_cast

    kept_writers = tx.keeps_rule(
      "only a writer or a producer changes the script",
      lines.all_changes(before.lines, (_, _, _) => tx.role >= Role.writer.rank()),
    )
    proved require kept_writers

    only_added_to = lines.all_changes(before.lines, (_, old_row, new_row) => {
      was = old_row else return true
      new_row is some(row) and keeps_history(inside(was), inside(row))
    })

    kept_history = tx.keeps_rule("a line's history is never lost or changed", only_added_to)
    proved require kept_history

    // Only a draft's accepted row does both at once, and that line has an ID.
    cut_alone = lines.all_changes(before.lines, (_, old_row, new_row) => {
      (some(was), some(now)) = (old_row, new_row) else return true
      inside(now).is_cut == inside(was).is_cut
        or inside(now).earlier == inside(was).earlier
        or (inside(was).is_cut and inside(now).id is not none)
    })

    kept_cuts =
      tx.keeps_rule("a rewrite never cuts a line, or brings back one that has no ID", cut_alone)
    proved require kept_cuts

    kept_bookings = tx.keeps_rule(
      "only a producer books a session or ticks a line",
      sessions.all_changes(before.sessions, (_, _, _) => is_producer),
    )
    proved require kept_bookings

    // A limit may be lowered below what a session has had, so only a total that goes up is tested.
    within_limits = sessions.all_changes(before.sessions, (_, old_row, new_row) => {
      row = new_row else return true
      was_shouted = if old_row is some(was) { inside(was).shouted_seconds() } else { 0 }
      limit = actors.get(inside(row).actor_id)?.profile.shouting_limit else 0
      inside(row).shouted_seconds() <= max(was_shouted, limit)
    })

    kept_limits = tx.keeps_rule("no tick takes a session over the shouting limit", within_limits)
    proved require kept_limits

    only_empty_ones_go = sessions.all_changes(before.sessions, (_, old_row, new_row) => {
      was = old_row else return true
      new_row is not none or inside(was).recordings.is_empty()
    })

    kept_recordings = tx.keeps_rule("a session that has recordings stays", only_empty_ones_go)
    proved require kept_recordings

    kept_when_timed = tx.keeps_rule(
      "a session keeps its recordings when its time changes",
      all_edits(before.sessions, sessions, (was, now) => {
        now.recordings == was.recordings
          or (now.booking == was.booking and now.finished_at == was.finished_at)
      }),
    )
    proved require kept_when_timed

    kept_others = tx.keeps_rule(
      "recordings are never altered, and are taken back one at a time",
      all_edits(before.sessions, sessions, (was, now) => {
        loses_one_at_most(was.recordings, now.recordings)
      }),
    )
    proved require kept_others

    kept_start = tx.keeps_rule(
      "a session that has recordings keeps its actor and its start",
      all_edits(before.sessions, sessions, (was, now) => {
        was.recordings.is_empty()
          or (now.actor_id == was.actor_id and now.booking.starts == was.booking.starts)
      }),
    )
    proved require kept_start

    kept_real_ticks = tx.keeps_rule(
      "a tick is of a version that its session's actor could have read in it",
      all_new_recordings(before.sessions, sessions, (_, session, recording) => {
        session.phase(tx.now) is not :upcoming
          and recording.details.actor_id == session.actor_id
          and lines.get(recording.number) is some(row)
          and inside(row).revisions().any(it => it.details == recording.details.value)
          and session.could_have_heard(inside(row), recording.details.reading())
      }),
    )
    proved require kept_real_ticks

    kept_once = tx.keeps_rule(
      "one wording of a line is ticked in at most one session",
      all_new_recordings(before.sessions, sessions, (id, session, recording) => {
        not after.is_ticked_elsewhere(id, session.actor_id, recording)
      }),
    )
    proved require kept_once

    // An honest change can break this one, so it has a message for the person who made it.
    passed = limit_passed(before, after)
    tx.guard_rule("nothing grows past its limit", passed is none, message: passed?.refusal)

    // No mutation relies on the guards in `invariants` to keep the rows valid.
    if not tx.skips_proof {
      proved require if before.is_valid() { after.is_valid() }
    }
  }

  // These hold of all the rows, and a new release also tests them on those that it starts with.
  fn invariants(before: State, after: State, edit checks: saved_state.Checks) {
    State { actors, lines, sessions, .. } = after

    lines_have_actors = lines.all_new_values(before.lines, row => row.owner, id => actors.has(id))
      and lines.all_changes(before.lines, (_, _, new_row) => {
        row = new_row else return true
        inside(row).actor_id() == row.owner
      })

    kept_line_actors = checks.keeps_rule("a line belongs to its actor", lines_have_actors)
    proved require kept_line_actors

    sessions_have_actors = sessions.all_new_values(
      before.sessions,
      row => (row.owner, inside(row).actor_id),
      ((owner, actor_id)) => owner == actor_id and actors.has(owner),
    )
    checks.guard_rule("a session belongs to its actor", sessions_have_actors)

    only_idle_ones_go = actors.all_changes(before.actors, (id, _, actor) => {
      actor is not none or not after.has_work_for(id)
    })

    checks.guard_rule("an actor who has lines or sessions stays in the cast", only_idle_ones_go)

    no_clashes = sessions.all_changes(before.sessions, (id, _, row) => {
      saved = row else return true
      not after.has_clash(id, inside(saved))
    })

    checks.guard_rule("an actor is never in two sessions at once", no_clashes)
  }
}

// Keep this out of `rules`. With a loop over the limits in there, the prover could no longer show
// that a paste keeps the other rules.
fn limit_passed(before: State, after: State) -> Limit? {
  if not Limit.lines.allows(after.lines.size(), was: before.lines.size()) { return :lines }
  if not Limit.history_bytes.allows(after.history_bytes(), was: before.history_bytes()) {
    return :history_bytes
  }

  if not Limit.cast.allows(after.actors.size(), was: before.actors.size()) { return :cast }
  if not Limit.sessions.allows(after.sessions.size(), was: before.sessions.size()) {
    return :sessions
  }

  // This tests only the actors who have a new session, so it needs no `was`.
  has_room = after.sessions.all_new_values(
    before.sessions,
    row => row.owner,
    id => Limit.own_sessions.allows(after.sessions.count_by(it => it.actor, id)),
  )

  if has_room { none } else { :own_sessions }
}

fn keeps_history(was: Line, now: Line) -> Bool {
  (now.earlier == was.earlier and now.current == was.current)
    or now.earlier.value == was.revisions()
}

// Either `now` begins with all of `was`, or it's `was` with one left out.
fn loses_one_at_most(was: [Recording], now: [Recording]) -> Bool {
  same = was.common_prefix(now).size
  same == was.size or now[same..] == was[same + 1..]
}

type Sessions = store.Table<Text, Private<Session>, store.InMemory, ByActor>

// Tests each session that was edited, and none that was added or removed.
fn all_edits(before: Sessions, after: Sessions, holds: fn(Session, Session) -> Bool) -> Bool {
  after.all_changes(before, (_, old_row, new_row) => {
    (some(was), some(now)) = (old_row, new_row) else return true
    holds(inside(was), inside(now))
  })
}

// Tests each recording that was added, with its session and that session's id.
fn all_new_recordings(
  before: Sessions,
  after: Sessions,
  holds: fn(Str, Session, Recording) -> Bool,
) -> Bool {
  after.all_changes(before, (id, old_row, new_row) => {
    row = new_row else return true
    old_count = if old_row is some(was) { inside(was).recordings.size } else { 0 }
    recordings = inside(row).recordings
    recordings.size <= old_count or recordings[old_count..].all(it => holds(id, inside(row), it))
  })
}

fn State.is_ticked_elsewhere(self, id: Str, actor_id: Str, recording: Recording) -> Bool {
  claim result == any other_id: Text {
    other_id != id
      and @session_of(actor_id, other_id) is some(other)
      and other.has_recorded(recording.number, recording.details.reading())
  }

  // This runs for each of a change's recordings, which may be thousands, so it copies no session.
  (number, reading) = (recording.number, recording.details.reading())
  for row in @sessions.all_with_key(it => it.actor, actor_id) {
    invariant every other_id: Text {
      other_id == id
        or _rest.rows_left().has(other_id)
        or @session_of(actor_id, other_id)?.has_recorded(number, reading) != true
    }

    if row.key() != id and row.read(it => inside(it).has_recorded(number, reading)) { return true }
  }

  false
}

pub fn State.has_work_for(self, actor_id: Str) -> Bool {
  @lines.count_by(it => it.actor, actor_id) > 0 or @sessions.count_by(it => it.actor, actor_id) > 0
}

fn State.has_clash(self, id: Str, session: Session) -> Bool {
  claim result == any other_id: Text {
    other_id != id
      and @session_of(session.actor_id, other_id) is some(other)
      and other.overlaps(session)
  }

  @sessions
    .all_with_key(it => it.actor, session.actor_id)
    .to_list()
    .any(((other_id, other)) => other_id != id and inside(other).overlaps(session))
}

// The rules have to see every actor's rows. main.stet claims that nothing else reads one this way.
fn inside<T>(row: Private<T>) -> read T {
  from row

  row.read(private_rows.read_as(row.owner)) else panic("a row's owner can read it")
}
