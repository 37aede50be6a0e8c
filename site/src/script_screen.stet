// The whole script, a page at a time. The search, the filters and the order are in the address.
import locale
import extra/data_table { FilterOption, Query }
import ../../share/lengths { length_text }
import ../../share/status { Status }
import ../../src/cast { CastMember }
import ../../src/script_table { ScriptRow }
import ./badges { Delivery, IdTag, StatusBadge }
import ./layout { Shell }
import ./line_forms { AddLinesDialog }
import ./paste_dialog { PasteDialog }

view ScriptScreen(
  edit search: Text = "",
  edit filter: Text = "",
  edit sort: Text = "",
  edit page: Int = 1,
  edit page_size: Int = 25,
) at "/script" in Shell {
  live members = await Server.cast.list()
  live found = await Server.script_table.page(Query {
    search: @search,
    filter: @filter,
    sort: @sort,
    page: @page,
    page_size: @page_size,
  })

  live query = Query {
    search: @search,
    filter: @filter,
    sort: @sort,
    page: @page,
    page_size: @page_size,
  }

  live columns = script_columns(@members)
  live table = data_table.table(
    @found.rows,
    row => "{row.number}",
    @columns,
    @query,
    default_sort: "number",
    server_total: @found.total,
    is_loading: @found.query != @query,
    on.query: (@search, @filter, @sort, @page, @page_size) = value.parts(),
  )
  var is_adding = false
  var is_pasting = false

  <title>"Script"</title>
  <header>
    <hgroup><h1>"Script"</h1><p>"Every line, as it's worded now."</p></hgroup>
    if not @members.is_empty() {
      <div class="row">
        <button on.click={@is_pasting = true}>"Paste from a spreadsheet"</button>
        <button class="primary" on.click={@is_adding = true}>"Add lines"</button>
      </div>
    }
  </header>
  if @members.is_empty() {
    <p class="empty">"Each line needs an actor, so a producer has to add the cast first."</p>
  } else {
    <data_table.DataTable table={@table} label="Script" empty="No lines have been written yet.">
      view cell(row, field) { <ScriptCell row={row} field={field}/> }
    </data_table.DataTable>
  }
  if @is_pasting { <PasteDialog on.close={@is_pasting = false}/> }
  if @is_adding {
    <AddLinesDialog members={@members} on.close={@is_adding = false}/>
  }
}

fn script_columns(members: [CastMember]) -> List<data_table.Column> {
  actors = members.map(member => FilterOption { value: member.id, label: member.profile.name })
  statuses = Status.all.map(status => FilterOption { value: status.name, label: status.label })
  deliveries = [
    FilterOption { value: "false", label: "Spoken" },
    FilterOption { value: "true", label: "Shouted" },
  ]

  [
    data_table.column("wording", "Line", sortable: false, cell_class: "wrap"),
    data_table.column("number", "No."),
    data_table.column("scene", "Scene", cell_class: "scene"),
    data_table.column("actor", "Actor", options: actors),
    data_table.column("is_shouted", "Delivery", options: deliveries, cell_class: "delivery"),
    data_table.column("seconds", "Length", cell_class: "length"),
    data_table.column("status", "Status", options: statuses, cell_class: "progress"),
    data_table.column("session_starts", "Planned", sortable: false, cell_class: "planned"),
  ]
}

view ScriptCell(row: ScriptRow, field: Str) {
  match field {
    "wording" => <div>
      if row.id is not none or not row.character.is_empty() {
        <span class="character"><IdTag id={row.id}/>{row.character}</span>
      }
      <a class="row-link wording" class.cut={row.status is :cut} href="/script/{row.number}">
        {row.wording}
      </a>
    </div>
    "number" => "{row.number}"
    "scene" => "{row.scene}"
    "actor" => "{row.actor}"
    "is_shouted" => <Delivery is_shouted={row.is_shouted}/>
    "status" => <StatusBadge status={row.status}/>
    "session_starts" => if row.session_starts is some(starts) {
      {locale.moment_date(starts, :month_and_day)}
    } else if row.status.is_outstanding() {
      <span class="danger">"Won't fit"</span>
    }
    else => "{length_text(row.seconds)}"
  }
}
