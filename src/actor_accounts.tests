import test_tabs { css }
import server/scenarios { anonymous, checkpoint, wait }
import ./account { mailed_code, signed_in }
import ./helpers { Studio, as_actor, book, cast_actor, revise, shouted, spoken, tick, write }
import ./main { play }
import ./people
import ./reset
import ./run_sheet
import ./sessions

with scenarios

test "an invited actor sees their own sessions and lists, which follow the script" with test_tabs {
  play(() => {
    Studio { producer, writer, mara } = Studio()
    theo = cast_actor(producer, "Theo")
    for line in [shouted(mara, "Run!", 10), spoken(theo, "Why?", 5), spoken(mara, "Hush.", 5)] {
      _ = write(writer, line)
    }

    (today, theirs) = (book(producer, mara, 0m, 30), book(producer, theo, 0m, 30))
    (office, since) = (producer.open_tab("/cast/{mara}"), checkpoint())
    office.type("Their email", "mara@example.com")
    office.click("Invite them")
    expect office.is_visible("An invitation has gone to mara@example.com.")
    anonymous().send(Server.reset.set_password(mailed_code("mara", since), "a-password"))

    tab = signed_in("mara").open_tab("/")
    expect tab.texts(css("nav a")) == ["Your sessions"] and tab.texts(css(".who b")) == ["Mara"]
    tab.click(css("a.session"))
    expect tab.texts(css(".read")) == ["Hush.", "Run!"] and tab.count(css("button.tick")) == 0
    revise(writer, 3, spoken(mara, "Quiet.", 5))
    _ = tick(producer, today, 1)
    wait(3s)
    expect tab.texts(css(".read")) == ["Quiet.", "Run!"]
      and tab.texts(css(".ticked .read")) == ["Run!"]

    tab.visit("/sessions/{theirs}")
    expect tab.is_visible("There's no such session. It may have been canceled.")
    tab.visit("/script/1")
    expect tab.is_visible("Actors can only see their own sessions.")
  })
}

test "an actor whose access is removed sees nothing at once" with test_tabs {
  play(() => {
    Studio { producer, mara, .. } = Studio()
    (actor, id) = (as_actor(producer, mara, "mara"), book(producer, mara, 1h, 30))
    expect actor.send(Server.sessions.upcoming()).size == 1
    office = producer.open_tab("/cast/{mara}")
    expect office.is_visible("They sign in as mara@example.com.")
    office.click("Remove access")
    expect actor.send(Server.sessions.upcoming()).is_empty()
    expect actor.send(Server.run_sheet.of_session(id)) fails e and e.kind is :not_found
  })
}

test "an invitation to the wrong address can be ended from either screen, and another sent" {
  play(() => {
    Studio { producer, mara, .. } = Studio()
    since = checkpoint()
    producer.send(Server.actor_accounts.invite(mara, "mata@example.com"))
    code = mailed_code("mata", since)
    expect producer.send(Server.actor_accounts.invite(mara, "mara@example.com")) fails e
      and e.message == "Mara already has an account. Remove its access first."

    id = producer.send(Server.actor_accounts.of_actor(mara))?.id else panic("Mara was invited")
    producer.send(
      each(Server.actor_accounts.remove_access(mara, Seen.of(id)), Server.people.withdraw(id))
    )
    expect anonymous().send(Server.reset.set_password(code, "a-password")) fails _
    _ = as_actor(producer, mara, "mara")
  })
}

test "a writer can have a part and keep their role, but no account is two actors" {
  play(() => {
    Studio { producer, mara, .. } = Studio()
    producer.send(Server.actor_accounts.invite(mara, "wren@example.com"))
    expect signed_in("wren").send(Server.account.me()).role is :writer
    inviting = Server.actor_accounts.invite(cast_actor(producer, "Theo"), "WREN@example.com")
    expect producer.send(inviting) fails e
      and e.message == "That's the address that Mara signs in with."
  })
}
