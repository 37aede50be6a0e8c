// Every row of a table can be reached, however the table is paged and however its rows change.
import test_tabs { BrowserTab, css }
import server/scenarios { wait }
import ./helpers { Studio, book, bring_in, cut, draft_of, previewing, spoken, write }
import ./main { play }

with scenarios, test_tabs

// Presses one of the paging buttons in `section`, and returns false if there's none to press.
fn turn(tab: BrowserTab, section: Str, label: Str) -> Bool {
  button = css("{section} [aria-label='{label}']")
  if tab.count(button) == 0 or tab.is_disabled(button) { return false }
  wait(1s)  // or the page could take it for the second half of a double click
  tab.click(button)
  true
}

// The text of `cell` in each row, from the first page to the last.
fn within_reach(tab: BrowserTab, section: Str, cell: Str) -> List<Text> {
  while turn(tab, section, "Previous page") {}
  var found = tab.texts(css("{section} {cell}"))
  while turn(tab, section, "Next page") { found.append(tab.texts(css("{section} {cell}"))) }
  found
}

fn numbered(prefix: Str, first: Int, last: Int) -> List<Text> {
  List.filled_by(last - first + 1, i => "{prefix}{first + i}")
}

test "at 10 rows a page, the 24 lines that still won't fit after a booking can all be reached" {
  play(() => {
    Studio { producer, writer, mara } = Studio()
    for wording in numbered("Line ", 1, 30) { _ = write(writer, spoken(mara, wording, 10)) }
    tab = producer.open_tab("/cast/{mara}")
    tab.type(css(".wont-fit select"), "10")
    _ = book(producer, mara, 24h, 1)
    wait(5s)
    expect within_reach(tab, ".wont-fit", ".wording") == numbered("Line ", 7, 30)
    expect tab.is_visible("Rows per page")
  })
}

test "at 10 rows a page, a draft's 25 changes can all be reached once a 26th is taken back" {
  play(() => {
    writer = Studio().writer
    ids = numbered("A", 1, 26)
    _ = bring_in(writer, draft_of(ids.map(id => "{id}|Old.|10").map(it => it[..])))
    cut(writer, 26)
    tab = previewing(writer, draft_of(ids.map(id => "{id}|New.|10").map(it => it[..])))
    tab.click("Accept A26")
    tab.type(css(".to-change select"), "10")
    expect within_reach(tab, ".to-change", ".line-id") == ids
    tab.click("Accept A26")
    expect within_reach(tab, ".to-change", ".line-id") == ids[..25]
  })
}
