// What run_sheet.stet's claims mean, and the proof that no line is on two lists. None of it runs.
part of run_sheet

// It shows that session's part of its actor's schedule.
spec fn is_sheet_for(sheet: RunSheet, db: State, user: User, now: Moment, id: Str) -> Bool {
  session = db.saved_session(id) else return false
  work = loaded(db, user, now, session.actor_id) else return false
  work.now == now
    and work.is_of(db, session.actor_id)
    and any slot in work.slots { slot.id == id and sheet.shows(work, slot) }
}

spec fn loaded(db: State, user: User, now: Moment, actor_id: Str) -> Schedule? {
  if schedule.load(db, user, now, actor_id) returns work { work } else { none }
}

spec fn RunSheet.shows(self, work: Schedule, slot: Slot) -> Bool {
  has_plan(@spoken + @shouted, slot.planned)
    and are_current(@spoken + @shouted, work.lines)
    and has_recordings(@spoken + @shouted, @superseded, slot.session.recordings, work.lines)
    and sends_what_it_shows(@spoken + @shouted, @superseded)
    and @spoken.all(line => not line.details.is_shouted)
    and @shouted.all(line => line.details.is_shouted)
}

// The lines that aren't ticked are the ones that are planned.
spec fn has_plan(lines: [SheetLine], planned: [Cue]) -> Bool {
  every cue: Cue { to_read_in(lines, cue) == copies(planned, cue) }
}

// They're shown as the script has them now.
spec fn are_current(lines: [SheetLine], script: Map<Int, Line>) -> Bool {
  lines.all(it => it.is_ticked or script.get(it.number)?.current.details == it.details)
}

// Each recording is shown once, and as a ticked line only if the script still reads that way.
spec fn has_recordings(
  lines: [SheetLine],
  superseded: [Superseded],
  recordings: [Recording],
  script: Map<Int, Line>,
) -> Bool {
  every recording: Recording {
    made = recordings.count(it => it == recording)
    is_current = still_reads_as(script.get(recording.number), recording.details.reading())
    ticked_in(lines, recording) == (if is_current { made } else { 0 })
      and superseded_in(superseded, recording) == (if is_current { 0 } else { made })
  }
}

// A tick or an untick sends `reading` back, so that has to be what's shown.
spec fn sends_what_it_shows(lines: [SheetLine], superseded: [Superseded]) -> Bool {
  lines.all(line => line.reading == line.details.reading())
    and superseded.all(row => row.reading == row.details.reading())
}

spec fn still_reads_as(line: Line?, reading: Reading) -> Bool {
  line is some(found) and not found.is_cut and found.current.details.reading() == reading
}

spec fn to_read_in(lines: [SheetLine], cue: Cue) -> Int {
  lines.count(it => not it.is_ticked and Cue(it.number, it.details) == cue)
}

spec fn shouting_to_read(lines: [SheetLine]) -> Int {
  lines.sum(it => if it.details.is_shouted and not it.is_ticked { it.details.seconds } else { 0 })
}

spec fn ticked_in(lines: [SheetLine], recording: Recording) -> Int {
  lines.count(
    it => it.is_ticked and it.number == recording.number and it.details == recording.details.value
  )
}

spec fn superseded_in(rows: [Superseded], recording: Recording) -> Int {
  rows.count(it => it.number == recording.number and it.details == recording.details.value)
}

spec fn RunSheet.asks_for(self, number: Int) -> Bool {
  any line in @spoken + @shouted { line.number == number and not line.is_ticked }
}

// Nothing calls this. It proves that two sessions' lists never both ask for the same line.
pub fn no_line_is_on_two_lists(
  user: User,
  now: Now,
  db: State,
  first: Text,
  second: Text,
  number: Int,
) -> ProofOnly<Bool> fails nothing {
  claim result

  if first == second { return proof_only(true) }
  one = of_session(user, now, db, first) catch _ { return proof_only(true) }
  other = of_session(user, now, db, second) catch _ { return proof_only(true) }
  proof {
    asked_line_is_planned(one, db, user, now, first, number)
    asked_line_is_planned(other, db, user, now, second, number)
  }

  proof_only(not (one.asks_for(number) and other.asks_for(number)))
}

proof fn asked_line_is_planned(
  sheet: RunSheet,
  db: State,
  user: User,
  now: Moment,
  id: Str,
  number: Int,
) {
  require is_sheet_for(sheet, db, user, now, id)
  claim if sheet.asks_for(number) { planned_in(db, user, now, number) == id }

  if not sheet.asks_for(number) { return }
  session = db.saved_session(id) else return
  work = loaded(db, user, now, session.actor_id) else return
  slot = work.slots.first_where(it => it.id == id and sheet.shows(work, it)) else return
  line = (sheet.spoken + sheet.shouted).first_where(it => it.number == number and not it.is_ticked)
    else return
  cue = Cue(number, line.details)
  prove to_read_in(sheet.spoken + sheet.shouted, cue) >= 1
  prove copies(slot.planned, cue) >= 1
  prove work.slots.sum(it => copies(it.planned, cue)) == 1
  prove db.lines.row(number)?.owner == session.actor_id
  prove every it in work.slots { it.id == id or copies(it.planned, cue) == 0 }
}

spec fn planned_in(db: State, user: User, now: Moment, number: Int) -> Text? {
  row = try db.lines.row(number)
  work = try loaded(db, user, now, row.owner)
  cue = Cue(number, (try work.lines.get(number)).current.details)
  work.slots.first_where(slot => copies(slot.planned, cue) > 0)?.id
}
