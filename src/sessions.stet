// The sessions, as the page shows them.
import server/backend { Now, User }
import ./access
import ./saved/actor { Actor }
import ./saved/session { Booking, Phase, Session }
import ./state { State }

pub data Summary {
  key id: Text,
  actor_id: Text,
  actor: Text,
  booking: Booking,
  ends: Moment,
  phase: Phase,
}

// Those that are under way or to come, soonest first.
export query upcoming(user: User, now: Now, db: State) -> List<Summary> {
  summaries(user, now, db).filter(summary => summary.phase is not :over)
}

// Latest first.
export query past(user: User, now: Now, db: State) -> List<Summary> {
  summaries(user, now, db).filter(summary => summary.phase is :over).reversed()
}

export query one(user: User, now: Now, db: State, id: Text) -> Summary {
  session = access.session(db, user, id)
  summarize(id, session, access.actor(db, user, session.actor_id), now)
}

fn summaries(user: User, now: Moment, db: State) -> List<Summary> {
  var found = List<Summary>()
  for actor_id, actor in access.cast(db, user) {
    for id, session in access.sessions_of(db, user, actor_id) {
      found.push(summarize(id, session, actor, now))
    }
  }

  found.sorted_by(summary => summary.booking.starts)
}

fn summarize(id: Str, session: Session, actor: Actor, now: Moment) -> Summary {
  Summary {
    id,
    actor_id: session.actor_id,
    actor: actor.profile.name,
    booking: session.booking,
    ends: session.ends(),
    phase: session.phase(now),
  }
}
