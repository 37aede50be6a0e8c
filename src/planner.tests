import ./saved/session { Booking, Recording }

type Length = Int where 1 <= it <= 70
type SmallLimit = Int where 0 <= it <= 90

// Numbers the lines from 1. Each is its seconds, and whether it's shouted.
fn cues_of(lines: [(Length, Bool)]) -> List<Cue> {
  List.filled_by(lines.size, i => Cue {
    number: i + 1,
    seconds: lines[i].0,
    is_shouted: lines[i].1,
  })
}

fn recording_of(cue: Cue) -> Recording {
  Cue { number, seconds, is_shouted } = cue
  details = Details { actor_id: "mara", wording: "Hey", seconds, is_shouted }
  Recording { number, details: Frozen.of(details) }
}

fn one_minute(done: [Cue] = []) -> Session {
  Session {
    actor_id: "mara",
    booking: Booking { starts: Moment.epoch(), minutes: 1 },
    recordings: done.map(recording_of),
  }
}

fn plan_now(cues: [Cue], sessions: [Session], limit: ShoutingLimit) -> Plan {
  plan(cues, sessions, limit, Moment.epoch())
}

// Gives each session's numbers, and then those that are left over.
fn numbers(planned: Plan) -> List<List<Int>> {
  (planned.lists + [planned.left_over]).map(list => list.map(cue => cue.number))
}

test "shouting is spread over the sessions, and comes last in each" {
  cues = cues_of([(20, true), (20, true), (40, false), (40, false)])
  expect numbers(plan_now(cues, [one_minute(), one_minute()], 20)) == [[3, 1], [4, 2], []]
}

test "talk doesn't crowd out a session's shouting" {
  cues = cues_of([(30, false), (30, false), (30, true), (30, true)])
  expect numbers(plan_now(cues, [one_minute(), one_minute()], 30)) == [[1, 3], [2, 4], []]
}

test "a line that's too long for any session doesn't hold up those behind it" {
  cues = cues_of([(61, false), (31, true), (5, true), (55, false)])
  expect numbers(plan_now(cues, [one_minute()], 30)) == [[4, 3], [1, 2]]
}

test "with no sessions nothing fits, and with a limit of 0 no shouting does" {
  cues = cues_of([(1, true), (1, false)])
  expect numbers(plan_now(cues, [], 30)) == [[1, 2]]
  expect numbers(plan_now(cues, [one_minute()], 0)) == [[2], [1]]
}

test "what's been recorded in a session uses up its time and its shouting" {
  session = one_minute(done: cues_of([(25, true), (20, false)]))
  cues = cues_of([(6, true), (5, true), (11, false), (10, false)])
  expect numbers(plan_now(cues, [session], 30)) == [[4, 2], [1, 3]]
  expect numbers(plan_now(cues, [session], 10)) == [[3], [1, 2, 4]]
}

test "a session keeps its lines until the moment that it ends" {
  cues = cues_of([(5, false)])
  expect numbers(plan(cues, [one_minute()], 30, Moment.epoch() + 59s)) == [[1], []]
  expect numbers(plan(cues, [one_minute()], 30, Moment.epoch() + 60s)) == [[], [1]]
}

test "a tick leaves the rest of the plan as it was" (
  lines: List<(Length, Bool)>,
  limit: SmallLimit,
) {
  cues = cues_of(lines)
  before = plan_now(cues, [one_minute(), one_minute()], limit)
  for ticked in before.lists[0] {
    after =
      plan_now(cues.filter(cue => cue != ticked), [one_minute(done: [ticked]), one_minute()], limit)
    expect after.lists == [before.lists[0].filter(cue => cue != ticked), before.lists[1]]
  }
}

test "a new line of talk displaces nothing" (
  lines: List<(Length, Bool)>,
  added: Length,
  limit: SmallLimit,
) {
  sessions = [one_minute(), one_minute()]
  after = numbers(plan_now(cues_of(lines + [(added, false)]), sessions, limit))
  expect after.map(list => list.filter(number => number <= lines.size))
    == numbers(plan_now(cues_of(lines), sessions, limit))
}
