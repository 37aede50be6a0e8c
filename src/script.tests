import test_tabs { css }
import server/scenarios
import ./helpers { Studio, spoken }
import ./main { play }

with scenarios

test "a writer enters a run of lines, and keeps the actor and scene between them" with test_tabs {
  play(() => {
    Studio { writer, .. } = Studio()
    tab = writer.open_tab("/script")
    tab.click("Add lines")
    tab.type("Scene", "Harbor")
    tab.type("Character", "Isa")
    tab.type(css("form select"), "Mara")
    tab.type("Wording", "Cast off!")
    tab.type("Seconds in the booth", "0")
    tab.click(css("form [type=checkbox]"))
    tab.click("Add this line")
    expect tab.is_visible("Enter from 1 to 3,600 seconds.")
    tab.type("Seconds in the booth", "12")
    tab.click("Add this line")
    expect tab.value("Wording") == ""

    tab.type("Wording", "That was close.")
    tab.type("Seconds in the booth", "75")
    tab.click("Add this line")
    tab.click("Done")
    expect tab.texts(css("td .wording")) == ["Cast off!", "That was close."]
    expect tab.texts(css("td.scene")) == ["Harbor", "Harbor"]
    expect tab.texts(css("td.length")) == ["12s", "1m 15s"]
    expect tab.texts(css("td.delivery")) == ["Shouted", "Spoken"]
  })
}

test "a line needs an actor who is in the cast" {
  play(() => {
    expect Studio().writer.send(Server.script.add(spoken("nobody", "Hello.", 5))) fails e
      and e.message == "Choose an actor who is in the cast."
  })
}
