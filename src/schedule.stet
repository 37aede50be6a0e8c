// All that's known of one actor's work at a moment. Every screen is drawn from this, so they agree.
// It's worked out afresh each time, so no rewrite, booking or new limit can leave a plan behind.
import server/backend { User }
import ../share/status { Status }
import ./access
import ./planner { Cue, Plan, copies, is_full, suits }
import ./progress { was_recorded }
import ./saved/actor { Profile }
import ./saved/line { Line }
import ./saved/session { Session }
import ./state { State }

// A session, and the lines that are still to be read in it.
pub data Slot { id: Text, session: Session, planned: List<Cue> }

// `slots` has all of the actor's sessions, earliest first. No other module can make or change a
// Schedule, and every one that a screen is given keeps these claims.
pub type Schedule {
  pub readonly now: Moment,
  pub readonly profile: Profile,
  pub readonly lines: Map<Int, Line>,
  pub readonly statuses: Map<Int, Status>,
  pub readonly slots: List<Slot>,
  pub readonly left_over: List<Cue>,
}
  claim progress.are_true(@statuses, @lines, sessions_in(@slots))

  // A line that's outstanding is in exactly one place, as it reads now. No other line is in any.
  claim every cue: Cue {
    is_outstanding = @lines.get(cue.number) is some(line)
      and cue == Cue(cue.number, line.current.details)
      and not line.is_cut
      and not was_recorded(cue.number, line, sessions_in(@slots))
    places = @slots.sum(slot => copies(slot.planned, cue)) + copies(@left_over, cue)
    places == if is_outstanding { 1 } else { 0 }
  }

  claim every slot in @slots { suits(slot.planned, slot.session, @profile.shouting_limit) }

  // A session that's over gets no lines, and any other has no room for those that are left over.
  claim every slot in @slots {
    if slot.session.ends() <= @now {
      slot.planned.is_empty()
    } else {
      is_full(slot.planned, slot.session, @profile.shouting_limit, @left_over)
    }
  }

pub spec fn sessions_in(slots: [Slot]) -> [Session] { slots.map(slot => slot.session) }

// It has the actor's saved limit, all of their lines and sessions, and nobody else's.
pub spec fn Schedule.is_of(self, db: State, actor_id: Str) -> Bool {
  has_lines = every number: Int { @lines.get(number) == db.line_of(actor_id, number) }
  has_no_others = every slot in @slots { db.session_of(actor_id, slot.id) == slot.session }
  has_each_session = every id: Text {
    if db.session_of(actor_id, id) is not none {
      any slot in @slots { slot.id == id }
    }
  }

  has_none_twice = every i in 0..@slots.size {
    every j in 0..i { @slots[i].id != @slots[j].id }
  }

  is_in_order = every i in 1..@slots.size {
    @slots[i - 1].session.booking.starts <= @slots[i].session.booking.starts
  }

  db.actors.row(actor_id)?.profile == @profile
    and has_lines
    and has_no_others
    and has_each_session
    and has_none_twice
    and is_in_order
}

pub fn load(db: State, user: User, now: Moment, actor_id: Str) -> Schedule {
  claim succeeds == (db.actors.has(actor_id) and access.is_trusted_with(db, user, actor_id))
  claim if succeeds { result.now == now and result.is_of(db, actor_id) }

  profile = access.actor(db, user, actor_id).profile
  sessions = access.sessions_of(db, user, actor_id).map((id, session) => (id, session))
  in_order = sessions.sorted_by(((_, session)) => session.booking.starts)
  Schedule(profile, access.lines_of(db, user, actor_id), in_order, now)
}

// For each actor whose work the user may see, by id.
pub fn load_all(db: State, user: User, now: Moment) -> Map<Text, Schedule> {
  Map.of(access.cast(db, user).keys(), id => (id, load(db, user, now, id)))
}

pub fn Schedule.new(
  profile: Profile,
  take lines: Map<Int, Line>,
  booked: [(Text, Session)],
  now: Moment,
) -> Schedule {
  claim result.now == now and result.profile == profile and identical(result.lines, old lines)
  claim result.slots.map(slot => (slot.id, slot.session)) == booked

  sessions = booked.map(((_, session)) => session)
  statuses = progress.statuses(lines, sessions)
  Plan { lists, left_over } =
    planner.plan(outstanding(lines, statuses), sessions, profile.shouting_limit, now)
  slots = List.filled_by(booked.size, i => Slot {
    id: booked[i].0,
    session: booked[i].1,
    planned: lists[i],
  })

  Schedule { now, profile, lines, statuses, slots, left_over }
}

pub fn Schedule.status(self, number: Int) -> Status {
  @statuses.get(number) else panic("each of the actor's lines has a status")
}

pub fn Schedule.line(self, number: Int) -> read Line {
  @lines.get(number) else panic("only the actor's own lines are planned")
}

pub fn Schedule.slot(self, session_id: Str) -> read Slot {
  @slots.first_where(slot => slot.id == session_id)
    else panic("each of the actor's sessions has a slot")
}

fn outstanding(lines: Map<Int, Line>, statuses: Map<Int, Status>) -> List<Cue> {
  claim every cue: Cue {
    copies(result, cue) == if is_wanted(cue, lines, statuses) { 1 } else { 0 }
  }

  var cues = List<Cue>()
  for number, line in lines {
    invariant every cue: Cue {
      is_found = is_wanted(cue, lines, statuses) and not _rest.has(cue.number)
      copies(cues, cue) == if is_found { 1 } else { 0 }
    }

    if statuses.get(number) is some(status) and status.is_outstanding() {
      cues.push(Cue(number, line.current.details))
    }
  }

  cues
}

spec fn is_wanted(cue: Cue, lines: Map<Int, Line>, statuses: Map<Int, Status>) -> Bool {
  lines.get(cue.number) is some(line)
    and cue == Cue(cue.number, line.current.details)
    and statuses.get(cue.number)?.is_outstanding() == true
}
