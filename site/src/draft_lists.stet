// The tables in a draft's preview.
import extra/data_table
import ../../src/draft_preview { Entry, Fit }
import ./rewrite { Marked }

pub view FitTable(fits: List<Fit>) {
  live columns = [
    data_table.column("actor", "Actor", sortable: false),
    data_table.column("before", "Before", sortable: false),
    data_table.column("after", "After", sortable: false),
  ]
  live table = data_table.table(fits, fit => fit.actor, @columns)

  <section class="fits">
    <h3>"Lines that won't fit"</h3>
    <data_table.Table table={@table} label="Lines that won't fit" cards={false}/>
    if fits.size > 25 { <data_table.Footer table={@table}/> }
  </section>
}

// `control` is drawn under each line.
pub view Entries(title: Str, entries: List<Entry>, control: view(Entry) = view(_) {}, ...section) {
  live columns = [
    data_table.column("wording", "Line", sortable: false, cell_class: "wrap"),
    data_table.column("number", "No.", sortable: false),
    data_table.column("actor", "Actor", sortable: false),
  ]
  live table = data_table.table(entries, entry => entry.id, @columns)

  if not entries.is_empty() {
    <section ...>
      <h3>{title}</h3>
      <data_table.Table table={@table} label={title}>
        view cell(entry, field) {
          match field {
            "wording" => <div class="entry">
              <EntryText entry={entry}/>
              <div class="row">control(entry)</div>
            </div>
            "number" => if entry.number is some(number) { "{number}" } else { "New" }
            else => "{entry.actor}"
          }
        }
      </data_table.Table>
      if entries.size > 25 { <data_table.Footer table={@table}/> }
    </section>
  }
}

view EntryText(entry: Entry) {
  <span class="character"><span class="line-id">{entry.id}</span></span>
  if entry.old_wording is some(was) {
    <p class="was"><small>"From"</small><Marked wording={was} against={entry.wording}/></p>
    <p class="now"><small>"To"</small><Marked wording={entry.wording} against={was}/></p>
  } else {
    <p class="wording">{entry.wording}</p>
  }
  for note in entry.notes { <p class="change">{note}</p> }
  if entry.becomes_outstanding { <span class="badge warning">"Becomes outstanding"</span> }
  if entry.brings_back and entry.is_accepted { <span class="badge">"Brought back"</span> }
}
