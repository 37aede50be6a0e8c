// Plays stories on the real server, and in the notebook of notebook.tests. A step has to be refused
// just when the notebook refuses it, and after each one the queries have to send what it expects.
import calls { CallError, Edit, Seen }
import extra/data_table { Query }
import server/scenarios { TestClient, wait }
import ./bookings
import ./cast
import ./catching_up { Asked, Report }
import ./draft_plan { Choices }
import ./draft_preview { Changes }
import ./drafts
import ./expected_screens { Screens, reading }
import ./history
import ./overview
import ./script_table
import ./sessions
import ./helpers { Studio, as_actor, cast_actor, revise, write }
import ./main { play }
import ./notebook {
  NotedSession, Notebook, Refusal, Version, same_id, shouting_in, sound_alike, time_in,
}
import ./noted_drafts { NotedColumns, NotedDraft }
import ./pasting
import ./run_sheet { RunSheet }
import ./saved/actor { Profile }
import ./saved/line { Details, LineId, Reading }
import ./saved/session { Booking }
import ./script
import ./shortfall
import ./ticks

// There are few choices of each thing, so that stories often come back to the same line or words,
// and lengths often add up to a limit exactly. A Pick wraps around the list that it picks from.
type Pick = Int where 0 <= it <= 11
type Away = Int where -2 <= it <= 5      // minutes from the start of this one
type Span = Int where 1 <= it <= 3       // minutes
type Tens = Int where 1 <= it <= 4       // of seconds
type Allowance = Int where 0 <= it <= 5  // tens of seconds of shouting

table Who | called: Str {
  mara    | "Mara"
  theo    | "Theo"
}

table Saying | wording: Str {
  go         | "Go."
  stay       | "Stay."
  hide       | "Hide."
}

table Id   | text: LineId {
  a1       | "A1"
  a1_again | "a1"
  b2       | "B2"
  c3       | "c3"
  d4       | "D4"
}

data Words { who: Who, saying: Saying, is_shouted: Bool, length: Tens }

// A draft's row is a line as it once read, or new words. `labels` says which details aren't blank.
type Source = version(Pick) | current(line: Pick) | fresh(Words)
data Row { id: Id, source: Source, labels: NotedColumns?, is_accepted: Bool }
data Draft { rows: [Row; 3], columns: NotedColumns, is_whole_part: Bool }

type Step =
  | write(Words)
  | paste(Words, Words)
  | rewrite(line: Pick, words: Words)
  | switch_delivery(line: Pick)
  | label(line: Pick, labels: NotedColumns)
  | draft(Draft)
  | preview(Draft)
  | confirm
  | set_id(line: Pick, id: Id?)
  | cut(line: Pick)
  | bring_back(line: Pick)
  | book(Who, Away, Span)
  | move(session: Pick, away: Away)
  | resize(session: Pick, span: Span)
  | start(session: Pick)
  | finish(session: Pick)
  | cancel(session: Pick)
  | tick(session: Pick, version: Pick)
  | tick_from_list(session: Pick, line: Pick)
  | press_tick_down(session: Pick, line: Pick)
  | agree_to_tick_down
  | untick(session: Pick, tick: Pick)
  | set_limit(Who, Allowance)
  | wait(Span)

fn said(saying: Saying, length: Tens) -> Words {
  Words { who: :mara, saying, is_shouted: false, length }
}

fn yelled(saying: Saying, length: Tens) -> Words {
  Words { ..said(saying, length), is_shouted: true }
}

// Leaves Mara with more lines than fit, in one session that's under way and one that's to come.
const opening: List<Step> = [
  :book(:mara, 0, 1),
  :book(:mara, 3, 1),
  :book(:theo, 0, 2),
  :write(yelled(:go, 2)),
  :write(said(:stay, 3)),
  :write(yelled(:stay, 2)),
  :write(said(:go, 4)),
  :write(Words { ..yelled(:go, 1), who: :theo }),
  :write(yelled(:go, 2)),
]

test "whatever happens, the lists hold each outstanding line once, within the limit" (
  steps: [Step; 24],
) with scenarios {
  set_time_limit(120s)
  play(() => { _ = tell(steps) })
}

// A draft meets more of its rules if the story is mostly about the script.
data Round { draft: Draft, rewritten: Pick, words: Words, ticked: Pick, other: Step, waits: Bool }

test "a draft makes the changes that its preview showed, or none" (rounds: [Round; 5])
    with scenarios {
  set_time_limit(120s)
  steps = rounds.flat_map(it => {
    around: List<Step> = [:rewrite(it.rewritten, it.words), :tick_from_list(0, it.ticked), it.other]
    if it.waits {
      [Step.preview(it.draft)] + around + [Step.confirm]
    } else {
      around + [Step.draft(it.draft)]
    }
  })

  play(() => { _ = tell(steps) })
}

// Something happens while each question is open, as it may while an old screen is.
data Break { session: Pick, line: Pick, rewritten: Pick, words: Words, other: Step }

test "ticking down to a line ticks just those asked for that one press would, and counts them" (
  breaks: [Break; 5],
) with scenarios {
  set_time_limit(120s)
  steps = breaks.flat_map(
    it => [
      Step.write(it.words),
      Step.press_tick_down(it.session, it.line),
      Step.rewrite(it.rewritten, it.words),
      it.other,
      Step.agree_to_tick_down,
    ].list()
  )

  play(() => { _ = tell(steps) })
}

fn row_of(id: Id, source: Source) -> Row { Row { id, source, labels: none, is_accepted: true } }

// In the story below, it brings back a cut line, takes one over, adds one and cuts one.
const whole_part = Draft {
  rows: [row_of(:b2, :version(2)), row_of(:c3, :current(1)), row_of(:d4, :fresh(yelled(:hide, 1)))],
  columns: NotedColumns { scene: true, character: false, direction: false },
  is_whole_part: true,
}

// A generated story may miss any of these, so this one is sure to meet them all.
test "a story in which every kind of step is taken, and every refusal is given" with scenarios {
  set_time_limit(120s)
  play(() => {
    refusals = tell([
      :book(:mara, -2, 1),
      :book(:mara, 2, 2),
      :tick_from_list(0, 0),
      :tick(0, 2),
      :tick(0, 4),
      :tick(1, 3),
      :switch_delivery(0),
      :tick(0, 6),
      :untick(0, 1),
      :move(0, 1),
      :cancel(0),
      :start(0),
      :finish(1),
      :finish(0),
      :rewrite(1, said(:hide, 1)),
      :tick(0, 7),
      :tick(0, 1),
      :start(1),
      :tick(1, 0),
      :set_id(0, :a1),
      :set_id(2, :a1_again),
      :set_id(2, :b2),
      :cut(2),
      :rewrite(2, yelled(:hide, 3)),
      :paste(said(:stay, 1), Words { ..said(:hide, 4), who: :theo }),
      :bring_back(2),
      :tick_from_list(1, 0),
      :set_limit(:mara, 1),
      :rewrite(0, Words { ..yelled(:go, 2), who: :theo }),
      :wait(2),
      :resize(1, 3),
      :move(2, 4),
      :cancel(2),
      :label(1, NotedColumns { scene: true, character: true, direction: true }),
      :set_id(0, none),
      :set_id(3, :a1),
      :preview(whole_part),
      :cut(2),
      :confirm,
      :draft(whole_part),
      :draft(Draft { ..whole_part, rows: [row_of(:a1, :version(0)); 3] }),
      :write(said(:hide, 1)),
      :press_tick_down(1, 11),
      :agree_to_tick_down,
    ])

    expect Refusal.all.filter(refusal => not refusals.has(refusal)) == []
  })
}

type Story {
  producer: TestClient,
  writer: TestClient,
  actor: TestClient,      // Mara
  actor_ids: List<Text>,  // in the order of Who
  notes: Notebook,
  refusals: List<Refusal> = [],
  open_preview: OpenPreview? = none,
  open_question: (Text, List<Version>)? = none,  // the session and the lines to tick down
}

data OpenPreview { draft: NotedDraft, changes: Changes, fingerprint: Text }

// Returns the refusals that were given.
fn tell(steps: [Step]) -> List<Refusal> {
  Studio { producer, writer, mara } = Studio()
  (actor, theo) = (as_actor(producer, mara, "mara"), cast_actor(producer, "Theo"))
  notes = Notebook { now: Clock.now().round_up(1m), limits: Map.of([mara, theo], id => (id, 30)) }
  var story = Story { producer, writer, actor, actor_ids: [mara, theo], notes }
  for step in opening { story.take_step(step) }
  for step in steps {
    story.take_step(step)
    story.check_lists()
    story.check_versions()
    story.compare_screens()
    expect Clock.now() < story.notes.now.round_down(1s) + 1s
  }

  story.refusals
}

// Each step has a second of the minute to itself, and lengths are whole minutes. So no session
// starts or ends between a step and the queries that follow it, and the notebook needs no leeway.
fn Story.take_step(edit self, step: Step) {
  @notes.now = @notes.now.round_down(1s) + 1s + if step is :wait(span) { 1m * span } else { 0s }
  wait(@notes.now - Clock.now())
  match step {
    :write(words) => @write(@details(words))
    :paste(first, second) => @paste([@details(first), @details(second)])
    :rewrite(line, words) => @rewrite(@line(line).number, @details(words))
    :switch_delivery(line) => {
      Version { number, details, .. } = @line(line)
      @rewrite(number, Details { ..details, is_shouted: not details.is_shouted })
    }
    :label(line, labels) => @rewrite(@line(line).number, labeled(@line(line).details, labels))
    :draft(drawn) => {
      @preview(drawn)
      @confirm()
    }
    :preview(drawn) => @preview(drawn)
    :confirm => @confirm()
    :set_id(line, id) => @set_id(@line(line).number, id?.text)
    :cut(line) => @set_cut(@line(line), true)
    :bring_back(pick) => @set_cut(
      if @notes.cut.is_empty() { @line(pick) } else { @notes.line(picked(@notes.cut, pick)) },
      false,
    )
    :book(who, away, span) =>
      @book(@actor_ids[Int(who)], Booking { starts: @minute(away), minutes: span })
    :move(pick, away) => if @session(pick) is some(it) {
      @change(it, Booking { ..it.booking, starts: @minute(away) })
    }
    :resize(pick, span) => if @session(pick) is some(it) {
      @change(it, Booking { ..it.booking, minutes: span })
    }
    :start(pick) => if @session(pick) is some(it) { @start(it) }
    :finish(pick) => if @session(pick) is some(it) { @finish(it) }
    :cancel(pick) => if @session(pick) is some(it) { @cancel(it) }
    :tick(pick, version) => if @session(pick) is some(it) {
      @tick(it, picked(@notes.versions, version))
    }
    :tick_from_list(pick, line) => if @session(pick) is some(it) {
      list = @notes.plan()[it.id]
      if not list.is_empty() { @tick(it, picked(list, line)) }
    }
    :press_tick_down(pick, line) => if @session(pick) is some(it) { @press_tick_down(it, line) }
    :agree_to_tick_down => @agree_to_tick_down()
    // One pick in each round is of a version that may never have been ticked here.
    :untick(pick, tick) => if @session(pick) is some(it) {
      @untick(it, picked(it.ticks + [@line(tick)], tick))
    }
    :set_limit(who, limit) => @set_limit(who, 10 * limit)
    :wait(_) => {}
  }

  @notes.now = Clock.now()
}

fn picked<T: Copy>(choices: [T], pick: Pick) -> T { choices[pick % choices.size] }

fn Story.line(self, pick: Pick) -> Version { picked(@notes.lines(), pick) }

fn Story.session(self, pick: Pick) -> NotedSession? {
  if @notes.sessions.is_empty() { none } else { picked(@notes.sessions, pick) }
}

fn Story.minute(self, away: Away) -> Moment { @notes.now.round_down(1m) + 1m * away }

fn Story.details(self, words: Words) -> Details {
  Details {
    actor_id: @actor_ids[Int(words.who)],
    wording: words.saying.wording,
    seconds: 10 * words.length,
    is_shouted: words.is_shouted,
  }
}

fn labeled(details: Details, labels: NotedColumns) -> Details {
  Details {
    ..details,
    scene: if labels.scene { "Cave" } else { "" },
    character: if labels.character { "Isa" } else { "" },
    direction: if labels.direction { "Flat" } else { "" },
  }
}

fn Story.row_details(self, row: Row) -> Details {
  details = match row.source {
    :version(pick) => picked(@notes.versions, pick).details
    :current(pick) => @line(pick).details
    :fresh(words) => @details(words)
  }

  if row.labels is some(labels) { labeled(details, labels) } else { details }
}

fn Story.names(self) -> Map<Text, Text> {
  Map.of(Who.all, who => (@actor_ids[Int(who)], Text(who.called)))
}

// ## Taking each step in both

// A call has to succeed if there are no reasons against it, and otherwise give one of them.
fn Story.attempt<T: Owned>(edit self, against: [Refusal], call: calls.ExportCall<T>) -> T? {
  reply = @producer.send(call) catch error {
    given = against.filter(refusal => error.message.contains(refusal.words))
    expect error.kind is :invalid and given.size == 1
    @refusals.append(given)
    return none
  }

  expect against == []
  reply
}

fn Story.write(edit self, details: Details) {
  number = @notes.line_count() + 1
  expect write(@writer, details) == number
  @notes.write(number, details)
}

fn Story.paste(edit self, rows: [Details]) {
  var cells = "Actor\tWording\tSeconds\tShouted"
  for row in rows {
    name = if row.actor_id == @actor_ids[0] { "Mara" } else { "Theo" }
    cells.add("\n{name}\t{row.wording}\t{row.seconds}\t{row.is_shouted}")
  }

  added = @notes.paste(rows)
  expect @writer.send(Server.pasting.add(cells))
    == pasting.Counts { added, known: rows.size - added }
}

fn Story.cells(self, draft: NotedDraft) -> Text {
  var table: List<[Text; 8]> = [
    ["ID", "Actor", "Wording", "Seconds", "Shouted", "Scene", "Character", "Direction"],
  ]
  for (id, it) in draft.rows {
    name = @names()[it.actor_id]
    table.push([
      id,
      name,
      it.wording,
      "{it.seconds}",
      "{it.is_shouted}",
      it.scene,
      it.character,
      it.direction,
    ])
  }

  NotedColumns { scene, character, direction } = draft.columns
  kept = [0, 1, 2, 3, 4, 5, 6, 7].filter(i => i < 5 or [scene, character, direction][i - 5])
  table.map(row => kept.map(i => row[i]).join("\t")).join("\n")
}

// A draft that repeats an ID is refused, and the writer then tries it without the repeats.
fn Story.preview(edit self, drawn: Draft) {
  accepted =
    Id.all.filter(id => drawn.rows.any(it => it.is_accepted and same_id(it.id.text, id.text)))
  choices = Choices {
    accepted: Set.of(accepted.map(id => Text(id.text))),
    is_whole_part: drawn.is_whole_part,
  }

  rows = drawn.rows.map(it => (it.id.text, @row_details(it)))
  var draft = NotedDraft { rows: [], columns: drawn.columns, choices }
  for row in rows {
    if not draft.rows.any(it => same_id(it.0, row.0)) { draft.rows.push(row) }
  }

  if draft.rows != rows {
    _ = @attempt(
      [:repeated_id],
      Server.drafts.preview(@cells(NotedDraft { ..draft, rows }), choices),
    )
  }

  shown = @writer.send(Server.drafts.preview(@cells(draft), choices))
  expected = noted_drafts.brought_in(@notes, draft, @names())
  expect (shown.changes, shown.fits) == (expected.changes, expected.fits)
  @open_preview = OpenPreview { draft, changes: shown.changes, fingerprint: shown.fingerprint }
}

fn Story.confirm(edit self) {
  OpenPreview { draft, changes, fingerprint } = @open_preview.take() else return
  expected = noted_drafts.brought_in(@notes, draft, @names())
  against: List<Refusal> = if expected.changes == changes { [] } else { [:old_preview] }
  call = Server.drafts.confirm(@cells(draft), draft.choices, Seen.of(fingerprint))
  if @attempt(against, call) is not none { @notes = expected.notes }
}

fn Story.rewrite(edit self, number: Int, details: Details) {
  revise(@writer, number, details)
  if details != @notes.line(number).details { @notes.write(number, details) }
}

fn Story.set_id(edit self, number: Int, id: LineId?) {
  call = Server.script.set_id(number, Edit.of(@notes.ids.get(number), id))
  if @attempt(@notes.against_id(number, id), call) is none { return }
  _ = @notes.ids.swap_remove(number)
  if id is some(text) { @notes.ids[number] = text }
}

fn Story.set_cut(edit self, line: Version, is_cut: Bool) {
  @writer.send(Server.script.set_cut(line.number, Seen.of(line.details), is_cut))
  @notes.cut.retain(number => number != line.number)
  if is_cut { @notes.cut.push(line.number) }
}

fn Story.set_limit(edit self, who: Who, limit: Int) {
  id = @actor_ids[Int(who)]
  was = Profile { name: who.called, shouting_limit: @notes.limits[id] }

  _ = @producer.send(Server.cast.change(id, Edit.of(was, Profile { ..was, shouting_limit: limit })))
  @notes.limits[id] = limit
}

fn Story.note(edit self, session: NotedSession) {
  for edit it in @notes.sessions {
    if it.id == session.id { it = session }
  }
}

fn Story.book(edit self, actor_id: Text, booking: Booking) {
  session = NotedSession { id: "", actor_id, booking }
  id = @attempt(@notes.against_time(session), Server.bookings.book(actor_id, booking)) else return
  @notes.sessions.push(NotedSession { ..session, id })
}

fn Story.change(edit self, was: NotedSession, booking: Booking) {
  next = NotedSession { ..was, booking, finished_at: none }
  call = Server.bookings.change(was.id, Edit.of(was.booking, booking))
  if @attempt(@notes.against_time(next), call) is not none { @note(next) }
}

// Only the server knows the very millisecond at which it started or finished a session.
fn Story.in_this_step(self, moment: Moment) -> Moment {
  expect @notes.now <= moment <= Clock.now()
  moment
}

fn Story.start(edit self, was: NotedSession) {
  var next = copy was
  next.booking.starts = @notes.now
  against = if was.booking.starts <= @notes.now {
    [Refusal.started].list()
  } else {
    @notes.against_time(next)
  }

  if @attempt(against, Server.bookings.start_now(was.id, Seen.of(was.booking))) is none { return }
  next.booking.starts = @in_this_step(@sheet(was.id).summary.booking.starts)
  @note(next)
}

fn Story.finish(edit self, was: NotedSession) {
  against: List<Refusal> = if @notes.now < was.booking.starts { [:not_started] } else { [] }
  if @attempt(against, Server.bookings.finish(was.id, Seen.of(was.booking))) is none { return }
  if @notes.now < was.ends() {
    @note(NotedSession { ..was, finished_at: @in_this_step(@sheet(was.id).summary.ends) })
  }
}

fn Story.cancel(edit self, was: NotedSession) {
  against: List<Refusal> = if was.ticks.is_empty() { [] } else { [:cannot_cancel] }
  if @attempt(against, Server.bookings.cancel(was.id, Seen.of(was.booking))) is none { return }
  @notes.sessions.retain(it => it.id != was.id)
  expect @sheet(was.id) fails e and e.kind is :not_found
}

fn Story.tick(edit self, was: NotedSession, version: Version) {
  call = Server.ticks.tick(was.id, version.number, Seen.of(version.details.reading()))
  outcome = @attempt(@notes.against_tick(was, version), call) else return
  expect (outcome is :recorded) == sound_alike(version, @notes.line(version.number))
  if not was.has_heard(version) {
    @note(NotedSession { ..was, ticks: was.ticks + [@notes.as_ticked(version)] })
  }
}

fn Story.press_tick_down(edit self, session: NotedSession, pick: Pick) {
  list = @notes.plan()[session.id].sorted_by(it => (it.details.is_shouted, it.number))
  if list.is_empty() { return }
  is_shouted = picked(list, pick).details.is_shouted
  @open_question =
    (session.id, list[..=pick % list.size].filter(it => it.details.is_shouted == is_shouted))
}

fn Story.agree_to_tick_down(edit self) {
  (id, asked) = @open_question.take() else return
  lines = asked.map(it => Asked { number: it.number, heard: reading(it) })
  call = Server.catching_up.tick_all(id, lines)
  was = @notes.sessions.first_where(it => it.id == id) else {
    expect @producer.send(call) fails e and e.kind is :not_found
    return
  }

  against: List<Refusal> = if @notes.now < was.booking.starts { [:not_started] } else { [] }
  report = @attempt(against, call) else return
  next = @notes.ticked_down(was, asked)
  @note(next)
  expect report == Report {
    ticked: next.ticks.size - was.ticks.size,
    still_to_tick: asked.filter(it => @notes.is_still_to_tick(it)).map(it => it.number),
  }
}

fn Story.untick(edit self, was: NotedSession, version: Version) {
  @producer.send(Server.ticks.untick(was.id, version.number, version.details.reading()))
  @note(NotedSession { ..was, ticks: was.ticks.filter(it => not sound_alike(it, version)) })
}

// ## Comparing

fn Story.sheet(self, id: Str) -> RunSheet { @producer.send(Server.run_sheet.of_session(id)) }

// These are the notes' rules for planning, which any other planner would have to keep too.
fn Story.check_lists(self) {
  var shown = Map<Text, List<Version>>()
  for session in @notes.sessions { shown[session.id] = @checked_list(session) }
  shown[""] = @actor_ids.flat_map(id => {
    @producer.send(Server.shortfall.of_actor(id)).left_out.map(line => @notes.line(line.number))
  })

  outstanding = @notes.lines().filter(line => @notes.is_outstanding(line))
  expect numbers(shown.values().flatten()) == numbers(outstanding)
  for line in shown[""] {
    for session in @notes.sessions_of(line.details.actor_id) {
      expect not @notes.has_room(session, shown[session.id], line)
    }
  }
}

fn numbers(lines: [Version]) -> List<Int> { lines.map(it => it.number).sorted() }

// Returns the lines that are still to be read in a session.
fn Story.checked_list(self, session: NotedSession) -> List<Version> {
  sheet = @sheet(session.id)
  expect not sheet.spoken.any(line => line.details.is_shouted)
  expect sheet.shouted.all(line => line.details.is_shouted)
  to_read = (sheet.spoken + sheet.shouted).filter(line => not line.is_ticked)
  planned = to_read.map(line => @notes.line(line.number))
  expect to_read.map(line => line.details) == planned.map(line => line.details)
  expect planned.all(line => line.details.actor_id == session.actor_id)

  all = session.ticks + planned
  expect planned.is_empty()
    or (@notes.now < session.ends() and time_in(all) <= 60 * session.booking.minutes)
  expect shouting_in(planned) == 0 or shouting_in(all) <= @notes.limits[session.actor_id]
  planned
}

// Whatever an actor may have read in a session has to be there to tick, or its shouting would go
// uncounted. Nothing that they can't have read may be.
fn Story.check_versions(self) {
  unrecorded =
    @notes.versions.filter(version => not @notes.sessions.any(it => it.has_heard(version)))
  for session in @notes.sessions {
    offered = @offered_in(session.id)
    for version in unrecorded {
      may_have_read = version.details.actor_id == session.actor_id
        and unrecorded.any(it => sound_alike(it, version) and it.at <= session.ends())
      expect offered.has((version.number, reading(version))) == may_have_read
    }
  }
}

fn Story.offered_in(self, id: Str) -> List<(Int, Reading)> {
  (sheet, others) = (@sheet(id), @producer.send(Server.run_sheet.other_lines(id, "")))
  var offered = others.superseded.map(it => (it.number, it.reading))
  for row in sheet.spoken + sheet.shouted + others.lines {
    for it in row.replaced + [row.reading] { offered.push((row.number, it)) }
  }

  offered
}

fn Story.compare_screens(self) {
  screens = Screens { notes: @notes, plan: @notes.plan(), names: @names() }
  @compare_sessions(screens)
  @compare_questions(screens)
  @compare_script(screens)
  @compare_actors(screens)
}

// Mara is sent her own sessions, and nothing of Theo's.
fn Story.compare_sessions(self, screens: Screens) {
  for session in @notes.sessions {
    expect @sheet(session.id) == screens.sheet(session)
    expect @producer.send(Server.run_sheet.other_lines(session.id, "")).lines
      == screens.other_lines(session)
    if session.actor_id == @actor_ids[0] {
      expect @actor.send(Server.run_sheet.of_session(session.id)) == screens.actors_sheet(session)
    } else {
      expect @actor.send(Server.run_sheet.of_session(session.id)) fails e and e.kind is :not_found
    }
  }

  all = @actor_ids.flat_map(id => @notes.sessions_of(id)).map(it => screens.summary(it))
  maras = all.filter(it => it.actor_id == @actor_ids[0])
  for (reader, expected) in [(copy @writer, all), (copy @actor, maras)] {
    in_order = expected.sorted_by(it => it.booking.starts)
    expect reader.send(Server.sessions.upcoming()) == in_order.filter(it => it.phase is not :over)
    expect reader.send(Server.sessions.past())
      == in_order.filter(it => it.phase is :over).reversed()
  }
}

// Any line may be pressed in a session that has started, since the page may be behind.
fn Story.compare_questions(self, screens: Screens) {
  for session in @notes.sessions.filter(it => it.booking.starts <= @notes.now) {
    for line in @notes.lines() {
      expect @producer.send(Server.ticks.question(session.id, line.number))
        == screens.question(session, line)
    }
  }
}

fn Story.compare_script(self, screens: Screens) {
  lines = @notes.lines()
  rows = @writer.send(Server.script_table.page(Query { page_size: 100 })).rows
  expect rows.map(row => (row.number, row.wording, row.status, row.session_starts)) == lines.map(
    it => (it.number, Text(it.details.wording), screens.status(it), screens.planned_for(it)?.starts)
  )
  expect rows.map(row => row.id) == lines.map(it => @notes.ids.get(it.number))
  for line in lines {
    shown = @writer.send(Server.history.of_line(line.number))
    expect (shown.details, shown.status) == (line.details, screens.status(line))
    expect shown.id == @notes.ids.get(line.number)
    expect (shown.planned_for, shown.takes) == (screens.planned_for(line), screens.takes(line))
    expect shown.versions.reversed().map(it => it.wording)
      == @notes.versions.filter(it => it.number == line.number).map(it => it.details.wording)
  }
}

fn Story.compare_actors(self, screens: Screens) {
  expect @writer.send(Server.overview.standings())?.map(it => it.tally)
    == @actor_ids.map(id => screens.tally(id))
  expect @actor.send(Server.overview.standings()) is none
  for id in @actor_ids {
    left_out = screens.plan[""].filter(it => it.details.actor_id == id).sorted_by(it => it.number)
    expect @writer.send(Server.shortfall.of_actor(id)).left_out.map(it => (it.number, it.reason))
      == left_out.map(it => (it.number, screens.reason(it)))
  }
}
