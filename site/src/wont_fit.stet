// The lines that no session has room for, and what to do about them.
import extra/data_table
import ../../share/lengths { length_text }
import ../../src/shortfall { LeftOut, Reason, Remedy }
import ./badges { Delivery }
import ./paging { Paging }

table reason_text(reason: Reason) -> Str {
  :over_limit       => "Longer than the shouting limit"
  :no_session       => "No session is booked"
  :no_shouting_left => "Not enough shouting left"
  :no_time_left     => "Not enough time left"
}

pub view WontFit(lines: List<LeftOut>, remedy: Remedy) {
  live columns = [
    data_table.column("wording", "Line", sortable: false, cell_class: "wrap"),
    data_table.column("number", "No."),
    data_table.column("is_shouted", "Delivery"),
    data_table.column("seconds", "Length"),
    data_table.column("reason", "Why", cell_class: "reason"),
  ]
  live table = data_table.table(lines, line => "{line.number}", @columns, default_sort: "number")
  live over_limit = lines.size - remedy.line_count

  <section class="wont-fit">
    <h2>"Won't fit"</h2>
    if remedy.line_count > 0 { <p class="alert">{remedy_text(remedy)}</p> }
    if @over_limit > 0 {
      <p class="alert danger">
        "{@over_limit.with_noun("line is", "lines are")} longer than the whole shouting limit, so booking more won't help. Ask a writer to split, shorten or recast."
      </p>
    }
    <data_table.Table table={@table} label="Lines that won't fit">
      view cell(line, field) { <Cell line={line} field={field}/> }
    </data_table.Table>
    <Paging table={@table}/>
  </section>
}

fn remedy_text(remedy: Remedy) -> Text {
  sessions = remedy.session_count.with_noun("more session", "more sessions")
  lines = remedy.line_count.with_noun("line", "lines")
  "To fit {lines}, book at least {sessions}, with at least {length_text(remedy.seconds)} of booth time in all."
}

view Cell(line: LeftOut, field: Str) {
  match field {
    "wording" => <div>
      if not line.character.is_empty() { <span class="character">{line.character}</span> }
      <a class="row-link wording" href="/script/{line.number}">{line.wording}</a>
    </div>
    "number" => "{line.number}"
    "is_shouted" => <Delivery is_shouted={line.is_shouted}/>
    "seconds" => "{length_text(line.seconds)}"
    else => "{reason_text(line.reason)}"
  }
}
