// Where the producer finds a line that was recorded in a session without being on its list.
import calls
import ../../src/run_sheet { Superseded }
import ../../src/ticks { Question }
import ./sheet_rows { LineRow, SupersededList }
import ./ticking

pub view OtherLines(session_id: Text, is_over: Bool, on.ask: Question) {
  var is_open = false

  <section class="others screen-only">
    <div class="row">
      <button aria-expanded={@is_open} on.click={@is_open = not @is_open}>
        if is_over { "Tick a line that was missed" } else { "Tick a line that isn't on this list" }
      </button>
    </div>
    if @is_open {
      <Finder session_id={session_id} on.ask={await on.ask(value)}/>
    }
  </section>
}

view Finder(session_id: Text, on.ask: Question) {
  var search = ""
  live found = Server.run_sheet.other_lines(session_id, @search)

  <input
    type="search"
    aria-label="Find a line"
    placeholder="Find a line"
    value={edit @search}
    autofocus
  />
  if @found is some(others) {
    if others.total == 0 {
      <p class="empty">"There are no outstanding lines to show."</p>
    }
    <ol class="sheet">
      for line in others.lines {
        <LineRow line={line} ticks_in={some(session_id)} on.ask={await on.ask(value)}/>
      }
    </ol>
    if not others.superseded.is_empty() {
      <NoLongerNeeded session_id={session_id} rows={others.superseded}/>
    }
    shown = others.lines.size + others.superseded.size
    if others.total > shown {
      <p class="muted">"These are the first {shown} of {others.total}. Search for the rest."</p>
    }
    if @search.is_blank() {
      <p class="muted">
        "To find a line that was cut over a day before this session, search for it."
      </p>
    }
  }
}

view NoLongerNeeded(session_id: Text, rows: List<Superseded>) {
  <hgroup>
    <h3>"No longer needed"</h3>
    <p>"Tick one if it was recorded anyway, so that its time and shouting are counted."</p>
  </hgroup>
  <SupersededList rows={rows}>
    view button(row) { <TickSuperseded session_id={session_id} row={row}/> }
  </SupersededList>
}

view TickSuperseded(session_id: Text, row: Superseded) {
  live decision = calls.deciding_on(row.reading)

  <button
    class="small"
    aria-label="Tick line {row.number} as “{row.reading.wording}”"
    on.click={await ticking.tick_superseded(session_id, row.number, @decision.seen)}
  >
    "Tick"
  </button>
}
