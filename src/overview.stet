// How far each actor has got.
import extra/text_order
import server/backend { Now, User }
import ./access
import ./saved/actor { Profile }
import ./schedule { Schedule }
import ./state { State }

// Each line that isn't cut is counted in one of the first three. `retakes` are among the last two.
pub data Tally { recorded: Int, planned: Int, wont_fit: Int, retakes: Int }

pub data Standing { key id: Text, profile: Profile, tally: Tally, next_session: Moment? }

// In the order of their names. It's none for an actor, whose first screen has their sessions.
export query standings(user: User, now: Now, db: State) -> List<Standing>? {
  if not access.allowed(user).has(:see_everything) { return none }
  var found = schedule.load_all(db, user, now).map((id, work) => standing(id, work, now))
  text_order.sort_by(edit found, it => it.profile.name)
  found
}

pub fn standing(id: Str, work: Schedule, now: Moment) -> Standing {
  next = work.slots.first_where(slot => slot.session.phase(now) is not :over)
  Standing {
    id,
    profile: work.profile,
    tally: Tally {
      recorded: work.statuses.count((_, status) => status is :recorded),
      planned: work.slots.sum(slot => slot.planned.size),
      wont_fit: work.left_over.size,
      retakes: work.statuses.count((_, status) => status is :retake),
    },
    next_session: next?.session.booking.starts,
  }
}
