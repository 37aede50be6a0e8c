// The lines that won't fit in an actor's sessions, why not, and what would make room for them.
import fields
import server/backend { Now, User }
import ./access
import ./overview { Standing }
import ./saved/line { Details }
import ./saved/session { Minutes }
import ./schedule { Schedule }
import ./sessions { Load, Summary }
import ./state { State }

// No booking can help a line that's `over_limit`, since it's longer than the whole shouting limit.
pub type Reason = over_limit | no_session | no_shouting_left | no_time_left

pub data LeftOut {
  key number: Int,
  wording: Text,
  character: Text,
  seconds: Int,
  is_shouted: Bool,
  reason: Reason,
}

pub LeftOut is fields.Fields

// What to book, for all the lines that a booking can help.
pub data Remedy { line_count: Int, session_count: Int, seconds: Int }

pub data Outlook {
  standing: Standing,
  upcoming: List<Summary>,
  left_out: List<LeftOut>,
  remedy: Remedy,
}

export query of_actor(user: User, now: Now, db: State, id: Text) -> Outlook {
  access.permit(user.role, :see_everything)
  work = schedule.load(db, user, now, id)
  limit = work.profile.shouting_limit
  upcoming = work.slots
    .map(slot => sessions.summarize(slot, work.profile, now))
    .filter(summary => summary.phase is not :over)
  left_out = work.left_over.map(cue => {
    details = work.line(cue.number).current.details
    Details { wording, character, seconds, is_shouted, .. } = details
    reason = reason_for(details, limit, upcoming)
    LeftOut { number: cue.number, wording, character, seconds, is_shouted, reason }
  })

  Outlook {
    standing: overview.standing(id, work, now),
    upcoming,
    remedy: remedy(left_out, limit),
    left_out,
  }
}

fn reason_for(line: Details, limit: Int, upcoming: [Summary]) -> Reason {
  if line.shouted_seconds() > limit { return :over_limit }
  if upcoming.is_empty() { return :no_session }
  has_shouting_left = upcoming.any(it => spare(it.shouting) >= line.seconds)
  if line.is_shouted and not has_shouting_left { :no_shouting_left } else { :no_time_left }
}

fn spare(load: Load) -> Int { load.most - load.recorded - load.planned }

const most_minutes = 720
expect Minutes.of(most_minutes) is not none and Minutes.of(most_minutes + 1) is none

fn remedy(left_out: [LeftOut], limit: Int) -> Remedy {
  lines = left_out.filter(line => line.reason is not :over_limit)
  shouts = lines.filter(line => line.is_shouted).map(line => line.seconds)
  seconds = lines.sum(line => line.seconds)
  Remedy {
    line_count: lines.size,
    session_count: max(sessions_to_shout(shouts, limit), seconds.ceil_div(most_minutes * 60)),
    seconds,
  }
}

// Packs the shouts as the planner would, since a line can't be split between two sessions.
fn sessions_to_shout(lengths: [Int], limit: Int) -> Int {
  var totals = List<Int>()
  for length in lengths {
    match totals.find_where(total => total + length <= limit) {
      some(position) => totals[position] += length
      none => totals.push(length)
    }
  }

  totals.size
}
