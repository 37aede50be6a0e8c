// What the scenes share.
import calls { Edit, Seen }
import test_tabs { BrowserTab, css }
import server/scenarios { TestClient, anonymous, checkpoint, wait }
import ./account { mailed_code, signed_in }
import ./actor_accounts
import ./bookings
import ./cast
import ./catching_up { Asked }
import ./draft_plan { Choices }
import ./drafts { Preview }
import ./history
import ./people { invited }
import ./reset
import ./run_sheet
import ./saved/actor { Profile }
import ./saved/line { Details, Line, LineId, Revision }
import ./saved/session { Booking }
import ./script
import ./ticks { Outcome }

// ## The cast

// Most scenes begin with a producer, a writer called Wren, and Mara, who shouts for up to 30
// seconds.
pub data Studio { producer: TestClient, writer: TestClient, mara: Text }

pub fn Studio.new() -> Studio {
  producer = signed_in("producer")
  Studio { producer, writer: invited("wren", :writer).0, mara: cast_actor(producer, "Mara") }
}

// Returns the actor's id.
pub fn cast_actor(producer: TestClient, name: Str, shouting_limit: Int = 30) -> Text {
  producer.send(Server.cast.add(Profile { name, shouting_limit }))
}

// Changes an actor's shouting limit, from an up-to-date screen.
pub fn set_limit(producer: TestClient, actor_id: Str, shouting_limit: Int) {
  member = producer.send(Server.cast.list()).first_where(it => it.id == actor_id)
  was = member?.profile else panic("they're in the cast")
  _ = producer.send(Server.cast.change(actor_id, Edit.of(was, Profile { ..was, shouting_limit })))
}

// Invites an actor, who accepts and signs in.
pub fn as_actor(producer: TestClient, actor_id: Str, name: Str) -> TestClient {
  since = checkpoint()
  producer.send(Server.actor_accounts.invite(actor_id, "{name}@example.com"))
  anonymous().send(Server.reset.set_password(mailed_code(name, since), "a-password"))
  signed_in(name)
}

// ## The script

pub fn spoken(actor_id: Str, wording: Str, seconds: Int) -> Details {
  Details { actor_id, wording, seconds }
}

pub fn shouted(actor_id: Str, wording: Str, seconds: Int) -> Details {
  Details { actor_id, wording, seconds, is_shouted: true }
}

// The last version is the current one.
pub fn line_of(versions: [Details], id: LineId? = none, is_cut: Bool = false) -> Line {
  all = versions.map(details => Revision { details, author_id: "wren", at: Moment.epoch() })
  Line {
    current: Frozen.of(all[all.size - 1]),
    earlier: Frozen.of(all[..all.size - 1].list()),
    id,
    is_cut,
  }
}

// Returns the line's number.
pub fn write(writer: TestClient, details: Details) -> Int {
  writer.send(Server.script.add(details))
}

// Saves new details for a line, from an up-to-date screen.
pub fn revise(writer: TestClient, number: Int, details: Details) {
  seen = writer.send(Server.history.of_line(number)).details
  _ = writer.send(Server.script.revise(number, Edit.of(seen, details)))
}

pub fn set_id(writer: TestClient, number: Int, id: LineId?) {
  seen = writer.send(Server.history.of_line(number)).id
  _ = writer.send(Server.script.set_id(number, Edit.of(seen, id)))
}

pub fn cut(writer: TestClient, number: Int) {
  seen = writer.send(Server.history.of_line(number)).details
  writer.send(Server.script.set_cut(number, Seen.of(seen), true))
}

// Previews a draft and confirms it. Returns the preview.
pub fn bring_in(writer: TestClient, cells: Str, choices: Choices = Choices {}) -> Preview {
  preview = writer.send(Server.drafts.preview(cells, choices))
  writer.send(Server.drafts.confirm(cells, choices, Seen.of(preview.fingerprint)))
  preview
}

// Takes rows as "ID|Wording|Seconds|Shouted", and then a cell for each heading in `more`. They're
// all Mara's.
pub fn draft_of(rows: [Text], more: Str = "") -> Text {
  headings = "Actor|ID|Wording|Seconds|Shouted{if more.is_empty() { "" } else { "|{more}" }}"
  (headings + rows.map(row => "\nMara|{row}").join("")).replace("|", "\t")
}

// ## Sessions

// Mara's session of two hours is under way. She has the lines A1 to A4, and has recorded all but
// the last. Returns the session's id.
pub fn Studio.four_lines(self) -> Text {
  today = book(@producer, @mara, 0m, 120)
  lines = [
    spoken(@mara, "Go north.", 10),
    spoken(@mara, "Wait.", 10),
    shouted(@mara, "Run!", 20),
    spoken(@mara, "Hello.", 10),
  ]

  for i, details in lines {
    _ = @writer.send(Server.script.add(details, line_id: "A{i + 1}"))
  }

  for number in 1..=3 { _ = tick(@producer, today, number) }
  today
}

// Mara's session of two hours is under way. Its list is lines 1, 3, 4, 2 and 5, and line 6 won't
// fit. Returns the session's id.
pub fn Studio.six_lines(self) -> Text {
  lines = [
    spoken(@mara, "Go north.", 10),
    shouted(@mara, "Run!", 20),
    spoken(@mara, "Wait.", 10),
    spoken(@mara, "Hello.", 10),
    shouted(@mara, "Stop!", 10),
    shouted(@mara, "Charge!", 20),
  ]

  for details in lines { _ = write(@writer, details) }
  book(@producer, @mara, 0m, 120)
}

// Books a session that starts after `delay`, and returns its id.
pub fn book(producer: TestClient, actor_id: Str, delay: Duration, minutes: Int) -> Text {
  producer.send(Server.bookings.book(actor_id, Booking { starts: Clock.now() + delay, minutes }))
}

// Ticks a line from an up-to-date screen.
pub fn tick(producer: TestClient, session_id: Str, number: Int) -> Outcome {
  reading = producer.send(Server.history.of_line(number)).details.reading()
  producer.send(Server.ticks.tick(session_id, number, Seen.of(reading)))
}

// These lines as an up-to-date screen would send them, to tick them all.
pub fn as_shown(producer: TestClient, numbers: [Int]) -> List<Asked> {
  numbers.map(number => Asked {
    number,
    heard: producer.send(Server.history.of_line(number)).details.reading(),
  })
}

// ## Reading a session back

// The number and the wording of each of a session's recordings, with the old versions last.
fn recordings(producer: TestClient, session_id: Str) -> List<(Int, Text)> {
  sheet = producer.send(Server.run_sheet.of_session(session_id))
  ticked = (sheet.spoken + sheet.shouted).filter(it => it.is_ticked)
  expect sheet.summary.recorded_count == ticked.size + sheet.superseded.size
  ticked.map(it => (it.number, it.reading.wording))
    + sheet.superseded.map(it => (it.number, it.reading.wording))
}

// Their numbers, lowest first.
pub fn recorded(producer: TestClient, session_id: Str) -> List<Int> {
  recordings(producer, session_id).map(((number, _)) => number).sorted()
}

pub fn recorded_wordings(producer: TestClient, session_id: Str) -> List<Text> {
  recordings(producer, session_id).map(((_, wording)) => wording)
}

// The number and the wording of each row under "No longer needed", which have to be all that's
// counted.
pub fn not_needed(producer: TestClient, session_id: Str, search: Str = "") -> List<(Int, Text)> {
  found = producer.send(Server.run_sheet.other_lines(session_id, search))
  expect found.total == found.superseded.size
  found.superseded.map(it => (it.number, it.reading.wording))
}

// ## In the page

// Opens a draft's preview in a new tab.
pub fn previewing(writer: TestClient, cells: Str) -> BrowserTab {
  tab = writer.open_tab("/script")
  tab.click("Paste from a spreadsheet")
  tab.paste("Cells", cells)
  tab.click("Check them")
  tab
}

// Waits first, or the page could take it for the second half of a double click.
pub fn press(tab: BrowserTab, button: Str) {
  wait(1s)
  tab.click(button)
}

// The title and the paragraphs of the dialog that's open.
pub fn question(tab: BrowserTab) -> List<Text> { tab.texts(css("dialog :is(h2, p)")) }
