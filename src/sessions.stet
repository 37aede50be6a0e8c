// The sessions, and how full each one is.
import server/backend { Now, User }
import ./saved/actor { Profile }
import ./saved/session { Booking, Phase }
import ./schedule { Slot }
import ./state { State }

// Seconds of a session's time, or of its shouting.
pub data Load { recorded: Int, planned: Int, most: Int }

pub data Summary {
  key id: Text,
  actor_id: Text,
  actor: Text,
  booking: Booking,
  ends: Moment,
  phase: Phase,
  recorded_count: Int,
  planned_count: Int,
  time: Load,
  shouting: Load,
}

// Those that are under way or to come, soonest first.
export query upcoming(user: User, now: Now, db: State) -> List<Summary> {
  summaries(db, user, now).filter(summary => summary.phase is not :over)
}

// Latest first.
export query past(user: User, now: Now, db: State) -> List<Summary> {
  summaries(db, user, now).filter(summary => summary.phase is :over).reversed()
}

fn summaries(db: State, user: User, now: Moment) -> List<Summary> {
  var found = List<Summary>()
  for _, work in schedule.load_all(db, user, now) {
    for slot in work.slots { found.push(summarize(slot, work.profile, now)) }
  }

  found.sorted_by(summary => summary.booking.starts)
}

pub fn summarize(slot: Slot, actor: Profile, now: Moment) -> Summary {
  Slot { id, session, planned } = slot
  Summary {
    id,
    actor_id: session.actor_id,
    actor: actor.name,
    booking: session.booking,
    ends: session.ends(),
    phase: session.phase(now),
    recorded_count: session.recordings.size,
    planned_count: planned.size,
    time: Load {
      recorded: session.recorded_seconds(),
      planned: planned.sum(cue => cue.seconds),
      most: session.booking.minutes * 60,
    },
    shouting: Load {
      recorded: session.shouted_seconds(),
      planned: planned.filter(cue => cue.is_shouted).sum(cue => cue.seconds),
      most: actor.shouting_limit,
    },
  }
}
