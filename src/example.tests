// The example in README.md, step by step. Change both together.
import test_tabs { css, open_tab }
import server/scenarios
import ./account { sign_in_by_form }
import ./helpers { press }
import ./main { play }

const cells = """
  Actor|Wording|Seconds|Shouted
  Mara|Run!|20|yes
  Mara|Go north.|10|no
  Mara|Charge!|20|yes
  """

test "a newcomer goes from an empty server to a retake" with scenarios, test_tabs {
  play(() => {
    tab = open_tab("/")
    sign_in_by_form(tab, "producer", "a-password")
    tab.click("Add an actor")
    tab.type("Name", "Mara")
    tab.type("Shouting limit, in seconds", "30")
    tab.click("Add to the cast")

    tab.click("Script")
    tab.click("Paste from a spreadsheet")
    tab.paste("Cells", cells.replace("|", "\t"))
    tab.click("Check them")
    tab.click("Add them")
    expect tab.texts(css("td.planned")) == ["Won't fit", "Won't fit", "Won't fit"]

    tab.click("Sessions")
    tab.click("Book a session")
    tab.type("Actor", "Mara")
    tab.type("Starts", "2027-03-02T10:00")
    tab.type("Minutes", "30")
    tab.click("Book it")
    tab.click(css("a.session"))
    expect tab.texts(css(".read")) == ["Go north.", "Run!"]

    tab.click("Start now")
    tab.click("Start it")
    press(tab, "Line 2 recorded")
    expect tab.is_visible("1 recorded, 1 to go")

    tab.click("Script")
    tab.click("Go north.")
    tab.click("Edit")
    tab.type("Wording", "Go south.")
    tab.click("Save")
    expect tab.texts(css(".standing")) == ["Retake Planned for Mar 1, 2027"]

    tab.click("Sessions")
    tab.click(css("a.session"))
    expect tab.texts(css(".talk:not(.ticked) .read")) == ["Go south."] and tab.is_visible("Retake")
    expect (tab.texts(css("del")), tab.texts(css("ins"))) == (["north"], ["south"])
    expect tab.is_visible("Recorded, but changed since")
      and tab.texts(css(".superseded .read")) == ["Go north."]
  })
}
