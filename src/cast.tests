import test_tabs { css }
import server/scenarios
import ./account { signed_in }
import ./main { play }

with scenarios

test "a producer adds an actor and changes their limit" with test_tabs {
  play(() => {
    tab = signed_in("producer").open_tab("/")
    tab.click("Add an actor")
    tab.type("Name", "Mara")
    tab.type("Shouting limit, in seconds", "-1")
    tab.click("Add to the cast")
    expect tab.is_visible("Enter from 0 to 7,200 seconds.")
    tab.type("Shouting limit, in seconds", "90")
    tab.click("Add to the cast")
    expect tab.is_visible("Shouts up to 1m 30s a session")

    tab.click(css("a.actor"))
    tab.click("Edit")
    tab.type("Shouting limit, in seconds", "45")
    tab.click("Save")
    expect tab.is_visible("Shouts up to 45s a session")
  })
}

test "no two actors share a name" {
  play(() => {
    producer = signed_in("producer")
    (mara, theo) =
      (Profile { name: "Mara", shouting_limit: 30 }, Profile { name: "Theo", shouting_limit: 0 })
    _ = producer.send(Server.cast.add(mara))
    theo_id = producer.send(Server.cast.add(theo))
    expect producer.send(Server.cast.add(Profile { ..mara, name: " MARA" })) fails e
      and e.message == "Mara is already in the cast."
    expect producer.send(Server.cast.change(theo_id, Edit.of(theo, mara))) fails e
      and e.message == "Mara is already in the cast."
  })
}
