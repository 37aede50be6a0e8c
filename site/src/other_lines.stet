// Where the producer finds a line that was recorded in a session without being on its list.
import ../../src/run_sheet
import ./sheet_rows { LineRow }

pub view OtherLines(session_id: Text, is_over: Bool) {
  var is_open = false

  <section class="others screen-only">
    <div class="row">
      <button aria-expanded={@is_open} on.click={@is_open = not @is_open}>
        if is_over { "Tick a line that was missed" } else { "Tick a line that isn't on this list" }
      </button>
    </div>
    if @is_open { <Finder session_id={session_id}/> }
  </section>
}

view Finder(session_id: Text) {
  var search = ""
  live found = Server.run_sheet.other_lines(session_id, @search)

  <input
    type="search"
    aria-label="Find a line"
    placeholder="Find a line"
    value={edit @search}
    autofocus
  />
  if @found is some(others) {
    if others.total == 0 {
      <p class="empty">"There are no outstanding lines to show."</p>
    }
    <ol class="sheet">
      for line in others.lines { <LineRow line={line} ticks_in={some(session_id)}/> }
    </ol>
    if others.total > others.lines.size {
      <p class="muted">
        "These are the first {others.lines.size} of {others.total}. Search for the rest."
      </p>
    }
  }
}
