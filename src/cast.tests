import test_tabs { css }
import server/scenarios
import ./account { signed_in }
import ./helpers { Studio, book, cast_actor, spoken, write }
import ./main { play }

with scenarios

test "a producer adds an actor and changes their limit" with test_tabs {
  play(() => {
    tab = signed_in("producer").open_tab("/")
    tab.click("Add an actor")
    tab.type("Name", "Mara")
    tab.type("Shouting limit, in seconds", "-1")
    tab.click("Add to the cast")
    expect tab.is_visible("Enter from 0 to 7,200 seconds.")
    tab.type("Shouting limit, in seconds", "90")
    tab.click("Add to the cast")
    expect tab.is_visible("Shouts up to 1m 30s a session")

    tab.click(css("a.actor"))
    tab.click("Edit")
    tab.type("Shouting limit, in seconds", "45")
    tab.click("Save")
    expect tab.is_visible("Shouts up to 45s a session")
  })
}

test "no two actors share a name" {
  play(() => {
    producer = signed_in("producer")
    (mara, theo) =
      (Profile { name: "Mara", shouting_limit: 30 }, Profile { name: "Theo", shouting_limit: 0 })
    _ = producer.send(Server.cast.add(mara))
    theo_id = producer.send(Server.cast.add(theo))
    expect producer.send(Server.cast.add(Profile { ..mara, name: " MARA" })) fails e
      and e.message == "Mara is already in the cast."
    expect producer.send(Server.cast.change(theo_id, Edit.of(theo, mara))) fails e
      and e.message == "Mara is already in the cast."
  })
}

test "an actor can be removed, unless they have lines or sessions" with test_tabs {
  play(() => {
    Studio { producer, writer, mara } = Studio()
    (theo, ada) = (cast_actor(producer, "Theo"), cast_actor(producer, "Ada"))
    _ = write(writer, spoken(mara, "Hello.", 5))
    _ = book(producer, theo, 1h, 5)
    tab = producer.open_tab("/")
    for id in [mara, theo, ada] {
      tab.visit("/cast/{id}")
      tab.click("Edit")
      tab.click("Remove from the cast")
      tab.click("Remove")
      expect tab.has_text(css("body"), "has to stay in the cast") == (id != ada)
    }

    expect tab.texts(css(".actor h3")) == ["Mara", "Theo"]
  })
}
