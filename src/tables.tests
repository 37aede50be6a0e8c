// Every row of a table can be reached, however the table is paged and however its rows change.
import test_tabs { BrowserTab, css }
import server/scenarios { wait }
import ./account { signed_in }
import ./helpers {
  Studio, book, bring_in, cast_actor, cut, draft_of, press, previewing, spoken, write,
}
import ./main { play }
import ./people

with scenarios, test_tabs

// Presses one of the paging buttons in `section`, and returns false if there's none to press.
fn turn(tab: BrowserTab, section: Str, label: Str) -> Bool {
  button = css("{section} [aria-label='{label}']")
  if tab.count(button) == 0 or tab.is_disabled(button) { return false }
  press(tab, button)
  true
}

// The text of `cell` in each row, from the first page to the last.
fn within_reach(tab: BrowserTab, section: Str, cell: Str) -> List<Text> {
  while turn(tab, section, "Previous page") {}
  var found = tab.texts(css("{section} {cell}"))
  while turn(tab, section, "Next page") { found.append(tab.texts(css("{section} {cell}"))) }
  found
}

fn numbered(prefix: Str, first: Int, last: Int) -> List<Text> {
  List.filled_by(last - first + 1, i => "{prefix}{first + i}")
}

test "at 10 rows a page, the 24 lines that still won't fit after a booking can all be reached" {
  play(() => {
    Studio { producer, writer, mara } = Studio()
    for wording in numbered("Line ", 1, 30) { _ = write(writer, spoken(mara, wording, 10)) }
    tab = producer.open_tab("/cast/{mara}")
    tab.type(css(".wont-fit select"), "10")
    _ = book(producer, mara, 24h, 1)
    wait(5s)
    expect within_reach(tab, ".wont-fit", ".wording") == numbered("Line ", 7, 30)
    expect tab.is_visible("Rows per page")
  })
}

test "at 10 rows a page, a draft's 25 changes can all be reached once a 26th is taken back" {
  play(() => {
    writer = Studio().writer
    ids = numbered("A", 1, 26)
    _ = bring_in(writer, draft_of(ids.map(id => "{id}|Old.|10")))
    cut(writer, 26)
    tab = previewing(writer, draft_of(ids.map(id => "{id}|New.|10")))
    tab.click("Accept A26")
    tab.type(css(".to-change select"), "10")
    expect within_reach(tab, ".to-change", ".line-id") == ids
    tab.click("Accept A26")
    expect within_reach(tab, ".to-change", ".line-id") == ids[..25]
  })
}

// ## Every table, at every page size and length

// A table of this many rows offers its page sizes.
const longest = 26

// Takes a table's rows away one at a time, from the first, and looks for the rest after each.
fn check_shrinking(
  tab: BrowserTab,
  sections: [(Str, Str)],
  rows: [Text],
  page_size: Int,
  remove: fn(Int),
) {
  for (section, _) in sections { tab.type(css("{section} select"), "{page_size}") }
  for gone in 0..rows.size - 1 {
    remove(gone)
    wait(5s)
    for (section, cell) in sections { expect within_reach(tab, section, cell) == rows[gone + 1..] }
  }
}

test "every line that won't fit can be reached" {
  set_time_limit(120s)
  play(() => {
    Studio { writer, mara, .. } = Studio()
    wordings = numbered("Line ", 1, longest)
    for wording in wordings { _ = write(writer, spoken(mara, wording, 10)) }
    tab = writer.open_tab("/cast/{mara}")
    sections: [(Str, Str)] = [(".wont-fit", ".wording")]
    check_shrinking(tab, sections, wordings, each(10, 25, 50), i => cut(writer, i + 1))
  })
}

test "every line and actor in a draft's preview can be reached" {
  set_time_limit(120s)
  play(() => {
    Studio { producer, writer, .. } = Studio()
    names = numbered("A", 1, longest)
    for name in names { _ = cast_actor(producer, name) }
    cells = "ID\tActor\tWording\tSeconds\tShouted"
      + names.map(name => "\n{name}\t{name}\tOld.\t10").join("")
    _ = bring_in(writer, cells)
    for number in 1..longest { cut(writer, number) }
    tab = previewing(writer, cells.replace("Old.", "New."))
    for id in names[..longest - 1] { tab.click("Accept {id}") }
    sections: [(Str, Str)] = [(".to-change", ".line-id"), (".fits", "td:first-child")]
    check_shrinking(tab, sections, names, each(10, 25, 50), i => tab.click("Accept {names[i]}"))
  })
}

test "every person can be reached" {
  set_time_limit(120s)
  play(() => {
    producer = signed_in("producer")
    names = numbered("Ann ", 1, longest - 1)
    for i, name in names {
      producer.send(Server.people.invite(name, "{i}@example.com", :writer))
    }

    everyone = producer.send(Server.people.list())
    tab = producer.open_tab("/people")
    sections: [(Str, Str)] = [("main", "td:first-child")]
    check_shrinking(tab, sections, names + ["Producer"], each(10, 25, 50), i => {
      person = everyone.first_where(it => it.name == names[i]) else panic("they were invited")
      producer.send(Server.people.withdraw(person.id))
    })
  })
}
