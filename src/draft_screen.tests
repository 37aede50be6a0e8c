// A draft's preview, as the writer sees it.
import test_tabs { BrowserTab, css }
import server/scenarios { TestClient, wait }
import ./helpers {
  Studio, book, cast_actor, cut, draft_of, previewing, revise, spoken, tick, write,
}
import ./history
import ./main { play }
import ./saved/line { Details }

with scenarios, test_tabs

// Those that aren't 0.
fn counts(tab: BrowserTab) -> List<Text> {
  tab.texts(css(".draft .stats > div")).filter(it => not it.ends_with(" 0"))
}

fn ids_in(tab: BrowserTab, list: Str) -> List<Text> { tab.texts(css("{list} .line-id")) }

fn marked(tab: BrowserTab) -> List<Text> { ids_in(tab, ".to-change tr:has(.badge.warning)") }

fn wording(reader: TestClient, number: Int) -> Text {
  reader.send(Server.history.of_line(number)).details.wording
}

test "a writer previews a draft, confirms it, and is told that a second time changes nothing" {
  play(() => {
    studio = Studio()
    _ = studio.four_lines()
    rows: List<Text> = [
      "a1|Go south.|10", "A2|Wait.|10||Softly", "A3|Run now!|20|yes", "A4|Hello.|10",
      "A5|Goodbye.|10",
    ]
    tab = previewing(studio.writer, draft_of(rows, more: "Direction"))
    expect counts(tab) == ["Added 1", "Changed 3", "Unchanged 1"]
    expect tab.is_visible("2 recorded lines would become outstanding.")
    expect ids_in(tab, ".to-change") == ["A1", "A2", "A3"] and marked(tab) == ["A1", "A3"]
    expect tab.texts(css(".was .wording")) == ["Go north.", "Run!"]
    expect tab.texts(css(".now .wording")) == ["Go south.", "Run now!"]
    expect tab.texts(css(".to-change .change")) == ["Direction: none → Softly"]
    expect tab.texts(css(".to-add .entry p")) == ["Goodbye.", "Delivery: spoken", "Length: 10s"]
    expect tab.texts(css(".fits td")) == ["Mara", "0", "1"]
    expect wording(studio.writer, 1) == "Go north."

    tab.click("Confirm")
    expect tab.count(css("dialog")) == 0 and tab.is_visible("The draft is in the script.")
    expect tab.texts(css("td.progress"))
      == ["Retake", "Recorded", "Retake", "To record", "To record"]
    if each(false, true) { tab.reload() }
    tab.click("Paste from a spreadsheet")
    expect tab.value("Cells") == ""
    tab.type("Cells", draft_of(rows, more: "Direction"))
    tab.click("Check them")
    expect tab.is_visible("There's nothing to change.") and tab.is_disabled("Confirm")
    expect counts(tab) == ["Unchanged 5"]
  })
}

test "the preview follows the writer's choices, which start off each time" {
  play(() => {
    studio = Studio()
    Studio { producer, writer, mara } = studio
    today = studio.four_lines()
    cut(writer, 2)
    revise(writer, 4, spoken(mara, "Hi.", 10))
    _ = tick(producer, today, 4)
    tab = previewing(writer, draft_of(["A1|Go north.|10", "A2|Wait here.|10", "A4|Hello.|10"]))
    for is_first in [true, false] {
      expect counts(tab) == ["Held back 2", "Unchanged 1"] and tab.is_disabled("Confirm")
      expect tab.texts(css(".held .row small"))
        == ["This line is cut.", "This is an earlier version."]
      tab.click("Accept A2")
      expect ids_in(tab, ".to-change") == ["A2"] and tab.has_text(css(".to-change"), "Brought back")
      tab.click("This is these actors' whole part")
      expect ids_in(tab, ".to-cut") == ["A3"]
      if is_first {
        tab.click("Back")
        tab.click("Check them")
      }
    }

    tab.click("Accept A4")
    tab.click("Accept A2")
    expect counts(tab) == ["Changed 1", "Cut 1", "Held back 1", "Unchanged 1"]
    expect tab.is_visible("1 recorded line would become outstanding.")
    expect marked(tab) == ["A4"]
    tab.click("Confirm")
    expect tab.texts(css("td.progress")) == ["Recorded", "Cut", "Cut", "Retake"]
  })
}

test "a preview that has gone out of date saves nothing, and the new one is shown" {
  play(() => {
    studio = Studio()
    Studio { producer, writer, mara } = studio
    today = studio.four_lines()
    tab = previewing(writer, draft_of(["A4|Hi.|10", "A5|Goodbye.|10"]))
    is_ticked = each(false, true)
    if is_ticked {
      _ = tick(producer, today, 4)
    } else {
      revise(producer, 4, spoken(mara, "Hey.", 10))
    }

    wait(5s)
    if each(false, true) { tab.double_click("Confirm") } else { tab.click("Confirm") }
    expect tab.has_text(css(".draft [role=alert]"), "Nothing was saved")
    expect wording(writer, 5) fails e and e.kind is :not_found
    was = if is_ticked { "Hello." } else { "Hey." }
    expect wording(writer, 4) == was
      and tab.texts(css(".entry :is(.was, .now) .wording")) == [was, "Hi."]
    expect marked(tab).has("A4") == is_ticked

    wait(1s)
    tab.click("Confirm")
    expect (wording(writer, 4), wording(writer, 5)) == ("Hi.", "Goodbye.")
  })
}

test "changes that the preview wouldn't show don't stop it, and aren't undone" {
  play(() => {
    studio = Studio()
    Studio { producer, writer, mara } = studio
    _ = studio.four_lines()
    tab = previewing(writer, draft_of(["A4|Hi.|10", "A5|Goodbye!|20|yes"]))
    expect tab.texts(css(".fits td")) == ["Mara", "0", "1"]
    revise(producer, 2, spoken(mara, "Stay.", 10))
    _ = book(producer, mara, 24h, 60)
    revise(producer, 4, Details { ..spoken(mara, "Hello.", 10), scene: "Inn" })
    _ = write(producer, spoken(mara, "Another.", 10))
    tab.click("Confirm")
    expect tab.texts(css("td .wording"))
      == ["Go north.", "Stay.", "Run!", "Hi.", "Another.", "Goodbye!"]
    expect writer.send(Server.history.of_line(4)).details.scene == "Inn"
  })
}

test "a recast shows both actors, and what won't fit for each" {
  play(() => {
    studio = Studio()
    _ = studio.four_lines()
    for name in ["Theo", "Ingrid"] { _ = cast_actor(studio.producer, name) }
    tab = previewing(studio.writer, draft_of(["A3|Run!|25"]).replace("Mara", "Theo"))
    expect tab.texts(css(".change"))
      == ["Actor: Mara → Theo", "Delivery: shouted → spoken", "Length: 20s → 25s"]
    expect tab.texts(css(".fits td")) == ["Mara", "0", "0", "Theo", "0", "1"]
      and marked(tab) == ["A3"]
  })
}

test "a mistake is shown with the cells" {
  play(() => {
    tab = previewing(Studio().writer, draft_of(["A1|One.|10", "A2|Two.|10", "a1|Three.|10"]))
    expect tab.is_visible("Row 4: row 2 already has the ID “a1”. Nothing was changed.")
  })
}

test "a long list is paged, and a row can be accepted on any page" {
  play(() => {
    Studio { writer, mara, .. } = Studio()
    for _ in 0..27 { cut(writer, write(writer, spoken(mara, "Ugh!", 10))) }
    rows = List.filled_by(27, i => "U{i + 1}|Ugh!|10")
    tab = previewing(writer, draft_of(rows))
    expect counts(tab) == ["Given an ID 27", "Held back 27"] and ids_in(tab, ".held").size == 25
    tab.click(css(".held [aria-label='Next page']"))
    tab.click("Accept U27")
    expect ids_in(tab, ".held") == ["U26", "U27"] and ids_in(tab, ".to-change") == ["U27"]
  })
}

test "a choice whose preview can't be fetched is taken back" {
  play(() => {
    studio = Studio()
    _ = studio.four_lines()
    tab = previewing(studio.writer, draft_of(["A1|Go south.|10"]))
    tab.set_network(:offline)
    tab.click("This is these actors' whole part")
    expect tab.is_disabled("Confirm")
    wait(1m)
    expect not tab.is_checked("This is these actors' whole part") and ids_in(tab, ".to-cut") == []
  })
}

test "the longest ID and wording fit a phone, in the preview and afterward" {
  set_time_limit(120s)
  play(() => {
    studio = Studio()
    today = studio.four_lines()
    rows = ["A1|{"A".repeat(2_000)}|10", "{"W".repeat(64)}|Hi.|10"]
    tab = previewing(studio.writer, draft_of(rows))
    tab.resize(360, 740)
    expect marked(tab) == ["A1"] and not tab.overflows_horizontally(css("dialog.draft"))
    tab.click("Confirm")
    for address in ["/script", "/script/5", "/sessions/{today}"] {
      tab.visit(address)
      expect tab.is_visible("W".repeat(64)) and not tab.overflows_horizontally(css("html"))
    }
  })
}
