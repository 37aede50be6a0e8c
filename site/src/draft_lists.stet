// The tables in a draft's preview.
import extra/data_table
import ../../src/draft_preview { Entry, Fit }
import ./paging { Paging }
import ./rewrite { FromTo }

pub view FitTable(fits: List<Fit>) {
  live columns = [
    data_table.column("actor", "Actor", sortable: false),
    data_table.column("before", "Before", sortable: false),
    data_table.column("after", "After", sortable: false),
  ]
  live table = data_table.table(fits, fit => fit.actor, @columns)

  <section class="fits">
    <h3>"Lines that won't fit"</h3>
    <data_table.Table table={@table} label="Lines that won't fit" cards={false}/>
    <Paging table={@table}/>
  </section>
}

// `may_accept` gives each row a box, which is ticked if its ID is in `accepted`.
pub view Entries(
  title: Str,
  entries: List<Entry>,
  may_accept: Bool = false,
  accepted: Set<Text> = Set(),
  on.accept: (Text, Bool),
  ...section,
) {
  live columns = [
    data_table.column("wording", "Line", sortable: false, cell_class: "wrap"),
    data_table.column("number", "No.", sortable: false),
    data_table.column("actor", "Actor", sortable: false),
  ]
  live table = data_table.table(entries, entry => entry.id, @columns)

  if not entries.is_empty() {
    <section ...>
      <h3>{title}</h3>
      <data_table.Table table={@table} label={title}>
        view cell(entry, field) {
          match field {
            "wording" => <div class="entry">
              <EntryText entry={entry}/>
              if may_accept {
                <Accept
                  entry={entry}
                  is_checked={accepted.has(entry.id)}
                  on.change={on.accept((entry.id, value))}
                />
              }
            </div>
            "number" => if entry.number is some(number) { "{number}" } else { "New" }
            else => "{entry.actor}"
          }
        }
      </data_table.Table>
      <Paging table={@table}/>
    </section>
  }
}

view Accept(entry: Entry, is_checked: Bool, on.change: Bool) {
  <div class="row">
    <label>
      <input
        type="checkbox"
        aria-label="Accept {entry.id}"
        checked={is_checked}
        on.change={on.change(checked)}
      />
      "Accept"
    </label>
    <small class="muted">
      if entry.brings_back { "This line is cut." } else { "This is an earlier version." }
    </small>
  </div>
}

view EntryText(entry: Entry) {
  <span class="character"><span class="line-id">{entry.id}</span></span>
  if entry.old_wording is some(was) {
    <FromTo was={was} now={entry.wording}/>
  } else {
    <p class="wording">{entry.wording}</p>
  }
  for note in entry.notes { <p class="change">{note}</p> }
  if entry.becomes_outstanding { <span class="badge warning">"Becomes outstanding"</span> }
  if entry.brings_back and entry.is_accepted { <span class="badge">"Brought back"</span> }
}
